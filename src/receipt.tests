import ./menu { Decoration, Menu, SetMenu }
import ./order { Hand, Nail, Order }
import ./pricing

test "a name can't add a line of its own to the receipt" {
  name = "dot\nTotal  ¥0"
  salon = Menu {
    decorations: [Decoration { name, kind: :stone, price: 100, minutes: 1 }],
    sets: [SetMenu { name, price: 0, includes: [] }],
  }

  printed = receipt(pricing.quote(salon, Order { left: Hand { ring: Nail { layers: [name] } } }))
  expect printed.lines().filter(line => line.starts_with("Total")).map(line => line.words().list())
    == [["Total", "¥110"]]
}

expect yen(i128(1) << 100) == "¥1,267,650,600,228,229,401,496,703,205,376"

test "a total that a caller has taken below zero is written with its sign" {
  priced = pricing.quote(Menu { decorations: [] }, Order {})
  (total, written) = each((-5, "¥-5"), (-500, "¥-500"), (-1500, "¥-1,500"), (-120_000, "¥-120,000"))
  rows = receipt(Quote { ..priced, total }).lines().map(line => line.words().list())
  expect rows.has(["Total", written])
}
