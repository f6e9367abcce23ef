# Ten Nail Price Builder

This is a library that prices a manicure finger by finger, and a small command that drives it. It's
for a nail salon where every finger can carry a different stack of color, painting and stones.

You give it the salon's menu and a customer's order. It tries each of the salon's sets, uses the
included decorations where they save most, and prices the rest individually. The customer gets the
cheapest set that they're eligible for, or individual prices if those are lower. Then it adds removal,
repairs, extensions, extra time, the artist's surcharge and any tax that the prices don't already
include, and says how long an appointment to book.

## Pricing an order

Build the command once, from the top of this folder:

```sh
stet build src/nailprice/main.stet -o tmp/nailprice
```

It takes a menu and an order, both in JSON. This salon sells three decorations and two sets. Its
customer wants nude on every nail and art on the ring fingers, and has old gel on one thumb.

```sh
cat > tmp/menu.json <<'END'
{
  "decorations": [
    {"name": "nude", "kind": "color", "price": 550, "minutes": 3},
    {"name": "flower", "kind": "painting", "price": 900, "minutes": 12},
    {"name": "pearl", "kind": "stone", "price": 150, "minutes": 1}
  ],
  "sets": [
    {"name": "Plain", "price": 4500, "includes": [{"count": 1, "kinds": ["color"], "per": "nail"}]},
    {"name": "Bloom", "price": 5800, "includes": [
      {"count": 1, "kinds": ["color"], "per": "nail"},
      {"count": 2, "kinds": ["painting"]}
    ]}
  ],
  "removals": [{"name": "gel", "price": 150, "minutes": 2}]
}
END

cat > tmp/order.json <<'END'
{
  "left": {
    "thumb": {"layers": ["nude"], "existing": "gel"},
    "index": {"layers": ["nude"]},
    "middle": {"layers": ["nude"]},
    "ring": {"layers": ["nude", "flower", "pearl"]},
    "little": {"layers": ["nude"]}
  },
  "right": {
    "thumb": {"layers": ["nude"]},
    "index": {"layers": ["nude"]},
    "middle": {"layers": ["nude"]},
    "ring": {"layers": ["nude", "flower"]},
    "little": {"layers": ["nude"]}
  }
}
END

tmp/nailprice tmp/menu.json tmp/order.json
```

That prints this receipt. Bloom is the cheaper set for this design, so only the pearl and the removal
are charged on top of it.

```text
Set           Bloom         ¥5,800
left thumb    nude          in set
left index    nude          in set
left middle   nude          in set
left ring     nude          in set
left ring     flower        in set
left ring     pearl           ¥150
left little   nude          in set
right thumb   nude          in set
right index   nude          in set
right middle  nude          in set
right ring    nude          in set
right ring    flower        in set
right little  nude          in set
left thumb    removal: gel    ¥150

Subtotal                    ¥6,100
Tax                           ¥610
Total                       ¥6,710
Appointment                 57 min

This design under each set, before tax:
Plain  ¥6,450
Bloom  ¥5,950
```

The folder [sample](sample) has a fuller menu, with an order and its receipt.

Give `-` as the order to read it from standard input. The exit code is 1 if the menu or the order is
refused, 2 for a wrong argument or a file that can't be read, and 3 if output was lost.

## Calling the library

Add it to your own Stet project with `stet add PATH_TO_THIS_FOLDER salon/nailprice`.
`nailprice.quote(menu, order)` returns a `Quote`, or fails with a `MenuError` or an `OrderError`.
`nailprice.receipt(quote)` writes a quote out as it's given, so if you change its amounts, they aren't
added up again. [nailprice.stet](nailprice.stet) lists the types. Only Stet can call the library, and
other languages use the command.

```stet
import salon/nailprice { Allowance, Decoration, Hand, Menu, Nail, Order, SetMenu }

test "ten red nails and a pearl" {
  salon = Menu {
    decorations: [
      Decoration { name: "red", kind: :color, price: 600, minutes: 3 },
      Decoration { name: "pearl", kind: :stone, price: 150, minutes: 1 },
    ],
    sets: [
      SetMenu { name: "Plain", price: 4500, includes: [Allowance { count: 10, kinds: [:color] }] },
    ],
  }

  red = Hand.all(Nail { layers: ["red"] })
  left = Hand { ..red, ring: Nail { layers: ["red", "pearl"] } }
  quote = nailprice.quote(salon, Order { left, right: red })
  expect quote.total == 5115  // The set and the pearl, with 10% tax.
  expect quote.minutes == 31
}
```

## Menus and orders

The JSON has the same fields as the library's types. Prices are whole yen, and before tax unless the
menu says otherwise. Only a menu's `decorations` is required.

| Menu | |
|-|-|
| `decorations` | Each has a `name`, a `kind` (`color`, `painting` or `stone`), a `price` and `minutes`, for one layer on one nail. |
| `sets` | Each has a `name`, a `price` and what it `includes`. It may add the conditions `first_visit_only`, `max_colors` and `not_with`, which lists the decorations that rule it out. Its `art_nails`, from 0 (the default) to 10, is the most nails on both hands together that may be its art nails. Its `free_removals`, empty by default, names the `removals` that are free with it. |
| a set's `includes` | Each allowance covers up to `count` layers that are of one of its `kinds` or among its `decorations`. It can't name a decoration of one of its own `kinds`. Separate allowances may overlap. |
| an allowance's `per` | It says what the `count` applies to: `design` is both hands together (the default), `nail` is each of the ten nails, and `art_nail` is each of the set's art nails. |
| `removals`, `repairs`, `extensions` | Each has a `name`, a `price` and `minutes`, for one nail. |
| `artists` | Each has a `name` and a `surcharge`. |
| `extra_time` | It has the `minutes` and `price` of one block. |
| `tax_percent` | It's from 0 to 100, and is 10 if it's left out. |
| `prices_include_tax` | If it's true, every price on the menu includes tax, and the total equals the subtotal. The tax is then the part of the total that is tax, total × rate ÷ (100 + rate), and the receipt calls it "Tax included". It's false if it's left out, and tax is added to the subtotal. |
| `base_minutes`, `slot_minutes` | Every visit takes `base_minutes`, which is 0 by default. Time is booked in multiples of `slot_minutes`, which is 1 by default. |

| Order | |
|-|-|
| `left`, `right` | Each has a `thumb`, `index`, `middle`, `ring` and `little` nail. One that's left out gets nothing. |
| a nail | It lists its `layers` from the bottom up, with one for each stone. A layer is one thing that the salon sells, and an allowance's `count` counts layers, so don't enter a second coat that the salon doesn't charge for. `existing` names a removal, `damage` a repair, and `extension` an extension. |
| `first_visit`, `artist`, `extra_minutes` | These are for the whole visit. They say whether it's the customer's first, name the artist, and ask for extra time. |

Names have to match exactly, in case and in character width. Two that look alike but are encoded
differently, such as ゴ as one character and as コ with a mark, are different names.

There are three limits to know when you enter a set:

- "A color on every nail" needs `"per": "nail"`. Without it, a `count` of 1 covers one layer in all.
- `max_colors` counts a color even when it's paid for, so one accent can rule a set out.
- An order gets one set at most, so a removal package that's entered as a set can't be had with another
  set.

## Sets that include only certain decorations

For "ten colors and two paintings, French only", name the decoration and leave out its kind:

```json
{"name": "Office", "price": 4500, "includes": [
  {"count": 10, "kinds": ["color"]},
  {"count": 2, "decorations": ["french"]}
]}
```

An allowance with both `kinds` and `decorations` covers either, so `"kinds": ["stone"]` beside french
would cover any stone too. With `"kinds": ["painting"]` beside french, the menu is refused, since that
could mean any painting or French only.

## Sets that are sold by the nail

This is "a color on every nail, and art on any two: a painting and three stones each":

```json
{"name": "Two Art", "price": 6500, "art_nails": 2, "includes": [
  {"count": 1, "kinds": ["color"], "per": "nail"},
  {"count": 1, "kinds": ["painting"], "per": "art_nail"},
  {"count": 3, "kinds": ["stone"], "per": "art_nail"}
]}
```

All of a set's `art_nail` allowances share the same art nails, and what one nail doesn't use is lost.
A menu is refused if a set has such an allowance and no art nails, or art nails and no such allowance.

The order doesn't name the art nails. The library picks those that make the set cheapest, which aren't
always the dearest nails. Of equally cheap choices it takes the fewest nails, and then the earliest,
from the left thumb to the right little finger. The receipt has a row "Art nail" for each, and a
caller finds the same list in `quote.bill.design.art_nails`.

Every choice is tried, so a set with two art nails is priced 56 times, and one with five 638 times.
An order of 60 layers against 20 sets with five art nails each takes about 0.2 s.

## Sets that come with free removal

This is "a color on every nail, and removal of our own gel is free":

```json
{"name": "Refill", "price": 4500, "free_removals": ["our gel"], "includes": [
  {"count": 1, "kinds": ["color"], "per": "nail"}
]}
```

Each name has to be among the menu's `removals`, or the menu is refused. Enter the removal on the order
as usual, so that its time is booked. When the set is on the bill, that removal is free on any number
of nails. Its row says "in set", and a caller finds `is_free` on each of `quote.bill.removals`.

Free removals count toward which set is cheapest. The comparison shows each set's price for the design
alone, and beside it anything that the set would save on removal, which is an offer's `removal_saving`.
With our gel on ten nails, Refill wins here:

    Plain   ¥4,000
    Refill  ¥4,500  saves ¥1,500 on removal

## What's proved, and what's tested

Stet's prover checks the claims in the code for every possible input, and `stet prove` runs it. A test
only tries some inputs, and `stet test --scripts` runs them all.

These are proved of `quote`, for every menu and order:

- It always ends and never panics, so an order gets either a price or a refusal. No amount overflows.
- An order is refused just when it asks for something that isn't on the menu, or the menu has one of
  these mistakes:
  - One of its lists has the same name twice. Two lists, such as removals and extensions, may share one.
  - A set names a decoration or a removal that isn't on the menu.
  - A set has art nails but no `art_nail` allowance, or such an allowance but no art nails.
  - An allowance names a decoration whose kind is among that same allowance's `kinds`.
- The bill lists each layer, removal, repair and extension once, on its own finger and at the menu's
  price. Each layer is either covered or charged.
- A removal is free just when the set on the bill names it. A repair or an extension never is.
- The customer is eligible for the set on the bill.
- The set covers no more than it includes. Each allowance covers only its own kinds and decorations, up
  to its count. An `art_nail` allowance is used only on the art nails, and there are never more of those
  than the set sells.
- An allowance that names some decorations of a kind never covers any other of that kind.
- The bill is the cheapest, counting free removals. No other eligible set, choice of art nails or use of
  allowances costs less, and nor do individual prices. A set wins a tie with individual prices, and the
  earlier set wins a tie with a later one.
- Of equally cheap choices of art nails, the bill has the fewest, and then the earliest. They're listed
  once each and in order, and there are none at individual prices.
- With those art nails, the dearest layers are covered first, and the earliest of equally priced ones.
- The comparison has each set once. It gives either a true reason that rules the set out, or the set's
  lowest price for the design and what it would save on the order's removals.
- The subtotal is the sum of the set's price, the layers and removals that are charged, the repairs, the
  extensions, the extra time and the surcharge. It's never more than it would be with no set.
- If prices include tax, the total is the subtotal, and the tax is total × rate ÷ (100 + rate). If they
  don't, the tax is subtotal × rate ÷ 100, and is added on. Either way, a fraction of a yen is dropped
  once, and the tax is never negative.
- The appointment is the fewest whole slots that hold all the work, free removals included.
- Swapping the hands doesn't change the total, the tax, the appointment's length, or whether the order
  is refused.

These are proved of the receipt's lines (src/lines.stet), before they're written out as text:

- The set, each art nail, layer, removal, repair and extension, the extra time and the artist have one
  line each, with the bill's finger, name and price.
- An art nail, a covered layer or a free removal has no charge.
- The lines add up to the subtotal, unless a caller has changed the quote. `receipt` doesn't add it up
  again.

A search decides which layers a set covers, and a check (src/certificate.stet) confirms on every call
that its answer is valid and the cheapest. The check is proved right, and the search is proved to pass
it. The proofs rely on what Stet's standard library says of itself, and on memory not running out. They
don't say how long a call takes.

These are only tested:

- The receipt's text (src/receipt.stet) has the right wording, totals and comparison, and its kinds of
  row come in the right order. Whole receipts are compared with those of a model that tries every
  possibility.
- A menu gives the same bill, comparison and length with `prices_include_tax` true as with it false.
  The rules above are proved for both.
- The command reads JSON correctly, and gives the right messages and exit codes. It refuses a misspelled
  field. If you read the JSON yourself, use `json.decode_strict`, since `json.decode` skips one.
- Another project can add the library and call it, and the example at the top runs as it's shown.
- A refusal names the right one of several mistakes, and the right reason is shown when several rule a
  set out. [NOTES.md](NOTES.md) says which those are.
- It's quick enough against 20 sets, with 200,000 layers if they have no art nails, and with 60 layers
  if each has five.
