// These tests run the real main against the fake catalog's links.
import server/scenarios { CommandResult, Peers, peer_address, run_command }
import ./main
import ./testing/catalog { Catalog, Links }

with scenarios

with Peers = Catalog { params: [:status, :min_price], has_sort: true, links: Links {} }

fn with_tool(scene: fn()) {
  scenarios.run(
    main.main,
    autostart: false,
    settings: ["FILTERS_TOKEN=made-up-token", "FILTERS_API_KEY=made-up-key"],
    files: [("d.json", Peers.outline().json())],
    scene,
  )
}

// `rest` follows the list's path. In what it prints, LIST stands for the address up to there.
fn test_catalog(rest: Str = "") -> CommandResult {
  address = "{peer_address("catalog")}/items"
  result = run_command("{address}{rest} d.json --random 0")
  CommandResult { ..result, stdout: result.stdout.replace(address, "LIST") }
}

test "no link sends a request to another address" {
  with_tool(() => {
    elsewhere = peer_address("elsewhere")
    start = each("{elsewhere}/v2/items", "{elsewhere}"["http:".size..], "/v2/items", "../admin")
    Peers.links = Links { start }
    expect test_catalog().exit_code == 0
    expect Peers.respond.calls.all(call => {
      call.args.request.peer == "catalog" and call.args.request.route == ["GET", "items"]
    })
  })
}

test "the URL's own query may have characters that need encoding" {
  with_tool(() => {
    expect test_catalog(`'?where=a<"b"'`).exit_code == 0
    expect Peers.respond.calls[0].args.request.query["where"] == `a<"b"`
  })
}

test "the URL's own query isn't added to a link, and each request is printed as it was sent" {
  Peers.flaws = [:link_forgets("shop"), :link_forgets("status")]
  with_tool(() => {
    result = test_catalog("?shop=7")
    expect result.exit_code == 1
    expect Peers.respond.calls.all(call => {
      call.args.request.query.has("shop") != call.args.request.query.has("after")
    })

    printed = result.stdout.lines().filter_map(line => line.strip_prefix("  GET LIST?"))
    expect printed.any(query => Peers.given.has(query))
    expect printed.all(query => Peers.given.has(query) or query.starts_with("shop=7&"))
  })
}
