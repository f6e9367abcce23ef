// These tests run the real main on a simulated machine.
import server/scenarios { CommandResult, run_command }

const sample_menu: Str = embed "../../sample/menu.json"
const sample_order: Str = embed "../../sample/order.json"
const sample_receipt: Str = embed "../../sample/receipt.txt"

// Runs the command once, on a machine that has just the files "menu" and "order". If the last
// argument is -, the order is on standard input.
fn run_on(menu: Str, order: Str, arguments: Str = "menu -") -> CommandResult {
  files: List<(Str, [u8])> = [("menu", menu.bytes), ("order", order.bytes)]
  input = if arguments.ends_with("-") { order } else { "" }
  var outcome = CommandResult {}
  scenarios.run(main, autostart: false, files: files, () => {
    outcome = run_command(arguments, input: input)
  })

  outcome
}

fn refusal(exit_code: u8, message: Str) -> CommandResult {
  CommandResult { exit_code, stderr: "nailprice: {message}\n" }
}

test "the sample order gets the sample receipt" with scenarios {
  expect run_on(sample_menu, sample_order, "menu order") == CommandResult { stdout: sample_receipt }
}

const nude_menu: Str =
  `{"decorations": [{"name": "nude", "kind": "color", "price": 500, "minutes": 3}]}`

test "a menu with no sets gives individual prices" with scenarios {
  expected = """
    left ring    nude   ¥500

    Subtotal            ¥500
    Tax                  ¥50
    Total               ¥550
    Appointment        3 min

    """

  expect run_on(nude_menu, `{"left": {"ring": {"layers": ["nude"]}}}`)
    == CommandResult { stdout: expected }
}

test "what can't be priced is refused, with the reason" with scenarios {
  expect run_on(sample_menu, `{"left": {"ring": {"layers": ["gold"]}}}`)
    == refusal(1, `the menu has no decoration "gold"`)
  expect run_on(sample_menu, `{"left": {"pinky": {}}}`)
    == refusal(1, `in the order, at left.pinky: line 1: the name at column 11 isn't allowed here`)
  expect run_on(sample_menu.replace("550", "-1"), `{}`)
    == refusal(1, `in the menu, at decorations[0].price: must be at least 0`)
  expect run_on(sample_menu.replace(`, "decorations": ["french"]`, ""), sample_order)
    == refusal(1, "in the menu, at sets[2].includes[1]: must list kinds or decorations")
  expect run_on(sample_menu.replace("Office", "Trial"), sample_order)
    == refusal(1, `the menu lists the set "Trial" twice`)
  expect run_on(sample_menu.replace(`["french"]`, `["frensh"]`), sample_order)
    == refusal(1, `the set "Office" names "frensh", which isn't among the menu's decorations`)
  expect run_on(nude_menu, `{"extra_minutes": 1}`)
    == refusal(1, "the menu has no price for extra time")
  expect run_on(sample_menu, sample_order, "menu x") == refusal(2, `"x": no such file or folder`)
}

test "JSON that could lose a layer or a condition unnoticed is refused" with scenarios {
  expect run_on(sample_menu, `{"left": {"ring": {"layers": ["nude"]}}, "left": {}}`)
    == refusal(1, "in the order, at left: appears twice")
  expect run_on(sample_menu, `{} {"artist": "Aoi"}`)
    == refusal(1, "in the order: must be JSON, but has a syntax error at byte 3")
  expect run_on(sample_menu, "") == refusal(1, "in the order: must be JSON, but is empty")
  expect run_on(sample_menu, `{"left": {"ring": {"layers": ["nude"`)
    == refusal(1, "in the order: must be JSON, but ends too soon")
  expect run_on(sample_menu.replace("not_with", "never_with"), sample_order) == refusal(
    1,
    "in the menu, at sets[2].never_with: line 14: the name at column 39 isn't allowed here",
  )
  expect run_on(sample_menu.replace(`"tax_percent": 10`, `"tax_percent": 101`), sample_order)
    == refusal(1, "in the menu, at tax_percent: must be 0 to 100")
}

test "a menu that leaves out a price, a time or a count is refused" with scenarios {
  (field, path) = each(
    (`"price": 550, `, "decorations[0].price"),
    (`, "minutes": 4`, "decorations[2].minutes"),
    (`"price": 3500, `, "sets[0].price"),
    (`"count": 4, `, "sets[2].includes[1].count"),
    (`"price": 300, `, "removals[1].price"),
    (`, "minutes": 6`, "repairs[0].minutes"),
    (`, "surcharge": 500`, "artists[0].surcharge"),
    (`"minutes": 15, `, "extra_time.minutes"),
    (`, "price": 800`, "extra_time.price"),
  )

  salon = sample_menu.replace(field, "")
  expect run_on(salon, `{}`) == refusal(1, "in the menu, at {path}: is needed")
}

test "a first visit gets the set that's kept for one" with scenarios {
  order = sample_order.replace(`"artist"`, `"first_visit": true, "artist"`)
  expect run_on(sample_menu, order).stdout.lines()[0].words().list() == ["Set", "Trial", "¥3,500"]
}

const posted_menu: Str = `
  {
    SETTINGS
    "decorations": [
      {"name": "red", "kind": "color", "price": 660, "minutes": 3},
      {"name": "pearl", "kind": "stone", "price": 100, "minutes": 1}
    ],
    "sets": [{"name": "Plain", "price": 4980, "includes": [{"count": 10, "kinds": ["color"]}]}]
  }
  `

const red_with_pearls: Str = `
  {
    "thumb": {"layers": ["red"]},
    "index": {"layers": ["red"]},
    "middle": {"layers": ["red"]},
    "ring": {"layers": ["red", "pearl", "pearl", "pearl"]},
    "little": {"layers": ["red"]}
  }
  `

// `settings` are the menu's other fields, each with a comma after it.
fn posted_menu_with(settings: Str) -> Text { posted_menu.replace("SETTINGS", settings) }

test "the receipt shows prices that include tax as they're posted" with scenarios {
  expected = """
    left thumb    red     ¥660
    left thumb    pearl   ¥100

    Subtotal              ¥760
    Tax included           ¥69
    Total                 ¥760
    Appointment          4 min

    This design under each set, with tax:
    Plain  ¥5,080

    """

  salon = posted_menu_with(`"prices_include_tax": true,`)
  expect run_on(salon, `{"left": {"thumb": {"layers": ["red", "pearl"]}}}`)
    == CommandResult { stdout: expected }
}

// The receipt's last lines, with one space between their columns.
fn last_rows(printed: Str, count: Size) -> List<Text> {
  printed.lines().last_items(count).map(line => line.words().list().join(" "))
}

test "the receipt says whether tax is included, even when there's none" with scenarios {
  (settings, tax, total, basis) = each(
    (`"prices_include_tax": true,`, "Tax included ¥507", "¥5,580", "with tax"),
    (`"prices_include_tax": true, "tax_percent": 8,`, "Tax included ¥413", "¥5,580", "with tax"),
    (`"prices_include_tax": true, "tax_percent": 0,`, "Tax included ¥0", "¥5,580", "with tax"),
    (`"prices_include_tax": false,`, "Tax ¥558", "¥6,138", "before tax"),
    ("", "Tax ¥558", "¥6,138", "before tax"),
  )

  order = `{"left": HAND, "right": HAND}`.replace("HAND", red_with_pearls)
  printed = run_on(posted_menu_with(settings), order).stdout
  expect last_rows(printed, 7) == [
    "Subtotal ¥5,580",
    tax,
    "Total {total}",
    "Appointment 36 min",
    "",
    "This design under each set, {basis}:",
    "Plain ¥5,580",
  ]
}

test "the sample order has the same lines when the sample prices include tax" with scenarios {
  salon = sample_menu.replace(`"tax_percent"`, `"prices_include_tax": true, "tax_percent"`)
  printed = run_on(salon, sample_order).stdout
  expect printed.lines()[..21] == sample_receipt.lines()[..21]
  expect last_rows(printed, 10)[..4]
    == ["Subtotal ¥9,850", "Tax included ¥895", "Total ¥9,850", "Appointment 120 min"]
}

test "prices_include_tax has to be true or false" with scenarios {
  (value, reason) = each(
    (`"yes"`, "must be true or false"),
    (`"true"`, "must be true or false"),
    ("1", "must be true or false"),
    ("null", "is null"),
  )

  salon = posted_menu_with("\"prices_include_tax\": {value},")
  expect run_on(salon, `{}`) == refusal(1, "in the menu, at prices_include_tax: {reason}")
}

const two_art: Str = `
  {"name": "Two Art", "price": 6500, "art_nails": 2, "includes": [
    {"count": 1, "kinds": ["color"], "per": "nail"},
    {"count": 1, "kinds": ["painting"], "per": "art_nail"},
    {"count": 3, "kinds": ["stone"], "per": "art_nail"}
  ]}
  `

const plain: Str = `
  {"name": "Plain", "price": 4500, "includes": [{"count": 1, "kinds": ["color"], "per": "nail"}]}
  `

fn flower_menu_with(set: Str) -> Text {
  flower = `{"name": "flower", "kind": "painting", "price": 900, "minutes": 12}`
  `{"decorations": [FLOWER], "sets": [SET]}`.replace("FLOWER", flower).replace("SET", set)
}

test "a set with art nails or their allowance, but not both, is refused by name" with scenarios {
  (set, message) = each(
    (
      two_art.replace(`"art_nails": 2,`, ""),
      `the set "Two Art" has an allowance per art_nail, but no art_nails`,
    ),
    (
      plain.replace(`"price"`, `"art_nails": 2, "price"`),
      `the set "Plain" has art_nails, but no allowance per art_nail`,
    ),
  )

  expect run_on(flower_menu_with(set), `{}`) == refusal(1, message)
}

test "art_nails has to be a whole number from 0 to 10" with scenarios {
  (value, reason) = each(
    ("11", "must be 0 to 10"),
    ("-1", "must be 0 to 10"),
    ("1.5", "must be a whole number"),
    (`"2"`, "must be a whole number"),
    ("null", "is null"),
  )

  salon = flower_menu_with(two_art.replace(`"art_nails": 2`, "\"art_nails\": {value}"))
  expect run_on(salon, `{}`) == refusal(1, "in the menu, at sets[0].art_nails: {reason}")
}

test "per has to be design, nail or art_nail" with scenarios {
  (value, reason) = each(
    (`"hand"`, "must be design, nail or art_nail"),
    (`"Nail"`, "must be design, nail or art_nail"),
    ("1", "must be design, nail or art_nail"),
    (`{"nail": null}`, "must be design, nail or art_nail"),
    ("null", "is null"),
  )

  salon = flower_menu_with(plain.replace(`"nail"`, value))
  expect run_on(salon, `{}`) == refusal(1, "in the menu, at sets[0].includes[0].per: {reason}")
}

test "the receipt lists the art nails straight after the set" with scenarios {
  accent = `
    {"name": "Accent", "price": 1000, "art_nails": 2, "includes": [
      {"count": 3, "kinds": ["painting", "stone"], "per": "art_nail"},
      {"count": 1, "decorations": ["flower"], "per": "design"}
    ]}
    `
  order = `{"left": {"ring": {"layers": ["flower"]}}, "right": {"ring": {"layers": ["flower"]}}}`
  expected = """
    Set          Accent     ¥1,000
    Art nail     left ring  in set
    left ring    flower     in set
    right ring   flower     in set

    Subtotal                ¥1,000
    Tax                       ¥100
    Total                   ¥1,100
    Appointment             24 min

    This design under each set, before tax:
    Accent  ¥1,000

    """

  expect run_on(flower_menu_with(accent), order) == CommandResult { stdout: expected }
}

const refill_menu: Str = `
  {
    "decorations": [{"name": "nude", "kind": "color", "price": 550, "minutes": 3}],
    "sets": [
      {"name": "Refill", "price": 4500, "free_removals": ["our gel"],
       "includes": [{"count": 1, "kinds": ["color"], "per": "nail"}]}
    ],
    "removals": [
      {"name": "our gel", "price": 150, "minutes": 2},
      {"name": "acrylic", "price": 400, "minutes": 5}
    ],
    "repairs": [{"name": "crack", "price": 500, "minutes": 6}]
  }
  `

test "free_removals has to be a list of the menu's removals" with scenarios {
  (value, message) = each(
    (
      `["crack"], "first_visit_only": true`,
      `the set "Refill" names "crack", which isn't among the menu's removals`,
    ),
    (`"our gel"`, "in the menu, at sets[0].free_removals: must be a list"),
    ("null", "in the menu, at sets[0].free_removals: is null"),
  )

  salon = refill_menu.replace(`["our gel"]`, value)
  expect run_on(salon, `{}`) == refusal(1, message)
}

test "each free removal keeps its row, and is in the set" with scenarios {
  fingers = ["thumb", "index", "middle", "ring", "little"]
  nail = `{"layers": ["nude"], "existing": "our gel"}`
  nails = fingers.map(finger => "\"{finger}\": {nail}").join(", ")
  order = `{"left": {NAILS}, "right": {NAILS}}`.replace("NAILS", nails)
  removals = ["left", "right"].flat_map(
    side => fingers.map(finger => "{side} {finger} removal: our gel in set")
  )

  rows = last_rows(run_on(refill_menu, order).stdout, 18)
  expect rows[..10] == removals
  expect rows[11..15] == ["Subtotal ¥4,500", "Tax ¥450", "Total ¥4,950", "Appointment 50 min"]
}

test "a decoration that's named beside its own kind is refused, with no receipt" with scenarios {
  salon = sample_menu.replace(`["french"]`, `["french"], "kinds": ["painting"]`)
  message = `the set "Office" names "french" in an allowance that already covers any painting`
  expect run_on(salon, sample_order) == refusal(1, message)
}
