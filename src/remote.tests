// These tests run the real main, and look at the requests that reach the service.
import server/scenarios { CommandResult, FakeResponse, Peers, peer_address, run_command }
import ./testing/catalog { Catalog, Flaw, Links }
import ./testing/command { test_shop, with_machine }
import ./testing/shop { Shop }

with scenarios

with Peers = Shop { authorization: none }

fn with_tool(scene: fn()) { with_machine(shop.describe([:status]), [], scene) }

test "every request has the token and the key that are set, and no others" {
  (has_token, has_key) = (each(false, true), each(false, true))
  var variables = ""
  if has_token {
    variables += "FILTERS_TOKEN=made-up-token "
    Peers.authorization = "Bearer made-up-token"
  }

  if has_key {
    variables += "FILTERS_API_KEY=made-up-key"
    Peers.api_key = "made-up-key"
  }

  // One request with the wrong headers would get a 401, which stops the run.
  with_tool(() => { expect test_shop(variables: variables).exit_code == 0 })
}

test "a wrong key gives no verdict, and isn't printed" {
  Peers.api_key = "another-key"
  with_tool(() => {
    expect test_shop(variables: "FILTERS_API_KEY=made-up-key") == CommandResult {
      exit_code: 3,
      stdout: "Stopped early: the service answered 401, so it needs a valid FILTERS_TOKEN or "
        + "FILTERS_API_KEY.\nNo verdict.\n",
    }
  })
}

test "a token or a key isn't sent to another machine over plain http" {
  name = each("FILTERS_TOKEN", "FILTERS_API_KEY")
  with_tool(() => {
    result = run_command("{name}=made-up http://shop.example/products shop.json")
    expect result.exit_code == 2 and result.stdout == ""
    expect result.stderr
      == "filters-agree: {name}: a secret can only be sent to an https address or to this machine\n"
  })
}

test "a redirect isn't followed, so the key stays with its service" {
  with_tool(() => {
    elsewhere = "{peer_address("elsewhere")}/products"
    Peers.respond.answer_next(FakeResponse { status: 307, headers: [("location", elsewhere)] })
    result = test_shop(variables: "FILTERS_API_KEY=made-up-key")
    expect result.exit_code == 3 and result.stdout.contains("a redirect")
    expect Peers.respond.calls.map(call => call.args.request.peer) == ["shop"]
  })
}

fn arrivals() -> List<Moment> { Peers.respond.calls.map(call => call.args.request.at) }

fn most_in_a_second(times: [Moment]) -> Int {
  times.map(start => times.count(time => start <= time < start + 1s)).max() else 0
}

test "--rate is the most requests in any second, and the run goes at nearly that pace" {
  rate = each(1, 3, 20)
  with_tool(() => {
    expect test_shop("--rate {rate}").exit_code == 0
    times = arrivals()
    expect most_in_a_second(times) == rate

    // The client leaves a tenth of a second to spare in each second.
    expect times[times.size - 1] - times[0] < 1.1s * times.size.ceil_div(rate)
  })
}

test "a reused answer doesn't wait for --rate, and still counts for --max-pages" {
  with_tool(() => {
    start = Clock.now()
    expect test_shop("--rate 1").exit_code == 0
    sent = Peers.requests
    expect Clock.now() - start < 1.1s * sent
    expect test_shop("--fresh").exit_code == 0 and Peers.requests - sent > sent

    limit = "--max-pages {each(2, 3, 14, 15, 16)}"
    expect test_shop(limit) == test_shop("{limit} --fresh")
  })
}

test "without --rate, no request waits" {
  with_tool(() => {
    expect test_shop().exit_code == 0
    expect most_in_a_second(arrivals()) == Peers.requests and Peers.requests > 40
  })
}

test "a busy service is asked four times, and those tries count toward --rate" {
  status = each(408, 429, 500, 502, 503, 504)
  with_tool(() => {
    for _ in 0..4 { Peers.respond.answer_next(FakeResponse { status }) }
    result = test_shop("--rate 1")
    expect result.exit_code == 3 and result.stdout.contains("{status}")
    expect arrivals().size == 4 and most_in_a_second(arrivals()) == 1
  })
}

test "a slow service is waited for as long as --timeout says, and is never accused" {
  Peers.delay_ms = 15_000
  with_tool(() => {
    expect test_shop().exit_code == 0
    result = test_shop("--timeout 14s")
    expect result.exit_code == 3 and result.stdout.contains("the service didn't answer")
  })
}

fn linked(flaws: List<Flaw> = []) -> Catalog {
  Catalog {
    params: [:status, :min_price],
    has_sort: true,
    links: Links { start: "/products" },
    flaws,
  }
}

const secrets: [Str] = ["FILTERS_TOKEN=made-up-token", "FILTERS_API_KEY=made-up-key"]

test "no link sends a request to another address" with Peers = linked() {
  with_machine(Peers.outline(), secrets, () => {
    elsewhere = peer_address("elsewhere")
    start = each("{elsewhere}/v2/items", "{elsewhere}"["http:".size..], "/v2/items", "../admin")
    Peers.links = Links { start }
    expect test_shop().exit_code == 0
    expect Peers.respond.calls.all(call => {
      call.args.request.peer == "shop" and call.args.request.route == ["GET", "products"]
    })
  })
}

test "the URL's own query may have characters that need encoding" with Peers = linked() {
  with_machine(Peers.outline(), secrets, () => {
    expect test_shop(query: `'?where=a<"b"'`).exit_code == 0
    expect Peers.respond.calls[0].args.request.query["where"] == `a<"b"`
  })
}

test "the URL's own query isn't added to a link, and each request is printed as it was sent"
    with Peers = linked([:link_forgets("shop"), :link_forgets("status")]) {
  with_machine(Peers.outline(), secrets, () => {
    result = test_shop(query: "?shop=7")
    expect result.exit_code == 1
    expect Peers.respond.calls.all(call => {
      call.args.request.query.has("shop") != call.args.request.query.has("after")
    })

    printed = result.stdout.lines().filter_map(line => line.strip_prefix("  GET SHOP?"))
    expect printed.any(query => Peers.given.has(query))
    expect printed.all(query => Peers.given.has(query) or query.starts_with("shop=7&"))
  })
}
