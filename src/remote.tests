// These tests run the real main, and look at the requests that reach the service.
import server/scenarios { CommandResult, FakeResponse, Peers, peer_address, run_command }
import ./main
import ./testing/shop { Shop }

with scenarios

with Peers = Shop { authorization: none }

fn with_tool(scene: fn()) {
  described = shop.describe([:status]).json()
  scenarios.run(main.main, autostart: false, files: [("shop.json", described)], scene)
}

// `variables` is for the environment, as in a shell.
fn test_shop(variables: Str = "", options: Str = "") -> CommandResult {
  run_command("{variables} {peer_address("shop")}/products shop.json --random 0 {options}")
}

test "every request has the token and the key that are set, and no others" {
  (has_token, has_key) = (each(false, true), each(false, true))
  var variables = ""
  if has_token {
    variables += "FILTERS_TOKEN=made-up-token "
    Peers.authorization = "Bearer made-up-token"
  }

  if has_key {
    variables += "FILTERS_API_KEY=made-up-key"
    Peers.api_key = "made-up-key"
  }

  // One request with the wrong headers would get a 401, which stops the run.
  with_tool(() => { expect test_shop(variables).exit_code == 0 })
}

test "a wrong key gives no verdict, and isn't printed" {
  Peers.api_key = "another-key"
  with_tool(() => {
    expect test_shop("FILTERS_API_KEY=made-up-key") == CommandResult {
      exit_code: 3,
      stdout: "Stopped early: the service answered 401, so it needs a valid FILTERS_TOKEN or "
        + "FILTERS_API_KEY.\nNo verdict.\n",
    }
  })
}

test "a token or a key isn't sent to another machine over plain http" {
  name = each("FILTERS_TOKEN", "FILTERS_API_KEY")
  with_tool(() => {
    result = run_command("{name}=made-up http://shop.example/products shop.json")
    expect result.exit_code == 2 and result.stdout == ""
    expect result.stderr
      == "filters-agree: {name}: a secret can only be sent to an https address or to this machine\n"
  })
}

test "a redirect isn't followed, so the key stays with its service" {
  with_tool(() => {
    elsewhere = "{peer_address("elsewhere")}/products"
    Peers.respond.answer_next(FakeResponse { status: 307, headers: [("location", elsewhere)] })
    result = test_shop("FILTERS_API_KEY=made-up-key")
    expect result.exit_code == 3 and result.stdout.contains("a redirect")
    expect Peers.respond.calls.map(call => call.args.request.peer) == ["shop"]
  })
}

fn arrivals() -> List<Moment> { Peers.respond.calls.map(call => call.args.request.at) }

fn most_in_a_second(times: [Moment]) -> Int {
  times.map(start => times.count(time => start <= time < start + 1s)).max() else 0
}

test "--rate is the most requests in any second, and the run goes at nearly that pace" {
  rate = each(1, 3, 20)
  with_tool(() => {
    expect test_shop(options: "--rate {rate}").exit_code == 0
    times = arrivals()
    expect most_in_a_second(times) == rate

    // The client leaves a tenth of a second to spare in each second.
    expect times[times.size - 1] - times[0] < 1.1s * times.size.ceil_div(rate)
  })
}

test "a reused answer doesn't wait for --rate, and still counts for --max-pages" {
  with_tool(() => {
    start = Clock.now()
    expect test_shop(options: "--rate 1").exit_code == 0
    sent = Peers.requests
    expect Clock.now() - start < 1.1s * sent
    expect test_shop(options: "--fresh").exit_code == 0 and Peers.requests - sent > sent

    limit = "--max-pages {each(2, 3, 14, 15, 16)}"
    expect test_shop(options: limit) == test_shop(options: "{limit} --fresh")
  })
}

test "without --rate, no request waits" {
  with_tool(() => {
    expect test_shop().exit_code == 0
    expect most_in_a_second(arrivals()) == Peers.requests and Peers.requests > 40
  })
}

test "a busy service is asked four times, and those tries count toward --rate" {
  status = each(408, 429, 500, 502, 503, 504)
  with_tool(() => {
    for _ in 0..4 { Peers.respond.answer_next(FakeResponse { status }) }
    result = test_shop(options: "--rate 1")
    expect result.exit_code == 3 and result.stdout.contains("{status}")
    expect arrivals().size == 4 and most_in_a_second(arrivals()) == 1
  })
}

test "a slow service is waited for as long as --timeout says, and is never accused" {
  Peers.delay_ms = 15_000
  with_tool(() => {
    expect test_shop().exit_code == 0
    result = test_shop(options: "--timeout 14s")
    expect result.exit_code == 3 and result.stdout.contains("the service didn't answer")
  })
}
