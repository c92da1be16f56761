// Runs the real main on a simulated machine, where a fake service is the peer "shop".
import server/scenarios { CommandResult, peer_address, run_command }
import /src/main
import ./outline { Outline }

// The description is in shop.json. `settings` is the environment, as in "FILTERS_TOKEN=a".
pub fn with_machine(described: Outline, settings: [Str], scene: fn()) {
  source = described.json()
  scenarios.run(
    main.main,
    autostart: false,
    settings: settings,
    files: [("shop.json", source)],
    scene,
  )
}

// `variables` is for the environment, as in a shell, and `query` follows the list's path. In what
// it prints, SHOP stands for the address up to there.
pub fn test_shop(options: Str = "", variables: Str = "", query: Str = "") -> CommandResult {
  address = "{peer_address("shop")}/products"
  result = run_command("{variables} {address}{query} shop.json --random 0 {options}")
  CommandResult { ..result, stdout: result.stdout.replace(address, "SHOP") }
}
