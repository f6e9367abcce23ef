// These tests run the real main on a simulated machine.
import server/scenarios { CommandResult, run_command }

const small_menu =
  `{"decorations": [{"name": "nude", "kind": "color", "price": 500, "minutes": 3}]}`

fn with_tool(scene: fn()) {
  files = [("menu", small_menu), ("negative", small_menu.replace("500", "-1"))]
  scenarios.run(main, autostart: false, files: files.map(x => (x.0, x.1.bytes)), scene)
}

fn refusal(exit_code: u8, message: Str) -> CommandResult {
  CommandResult { exit_code, stderr: "nailprice: {message}\n" }
}

test "an order is priced" with scenarios {
  with_tool(() => {
    expect run_command("menu -", input: `{"left": {"ring": {"layers": ["nude"]}}}`)
      == CommandResult { stdout: "550\n" }
  })
}

test "what can't be priced is refused, with the reason" with scenarios {
  with_tool(() => {
    expect run_command("menu -", input: `{"left": {"ring": {"layers": ["gold"]}}}`)
      == refusal(1, `the menu has no decoration "gold"`)
    expect run_command("menu -", input: `{"left": {"pinky": {}}}`)
      == refusal(1, `in the order, at left.pinky: line 1: the name at column 11 isn't allowed here`)
    expect run_command("negative -", input: `{}`)
      == refusal(1, `in the menu, at decorations[0].price: must be at least 0`)
    expect run_command("menu x") == refusal(2, `"x": no such file or folder`)
  })
}
