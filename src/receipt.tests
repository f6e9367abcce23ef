import ./helpers {
  a_color_each, charged, nude_hand, nude_with, nude_with_ring, plain, salon, summary,
}
import ./menu { Allowance, Decoration, Menu, SetMenu }
import ./order { Hand, Nail, Order }
import ./pricing

test "a name can't add a line of its own to the receipt" {
  name = "dot\nTotal  ¥0"
  menu = Menu {
    decorations: [Decoration { name, kind: :stone, price: 100, minutes: 1 }],
    sets: [SetMenu { name, price: 0, includes: [] }],
  }

  printed = receipt(pricing.quote(menu, Order { left: Hand { ring: Nail { layers: [name] } } }))
  expect printed.lines().filter(line => line.starts_with("Total")).map(line => line.words().list())
    == [["Total", "¥110"]]
}

expect yen(i128(1) << 100) == "¥1,267,650,600,228,229,401,496,703,205,376"

test "a total that a caller has taken below zero is written with its sign" {
  priced = pricing.quote(Menu { decorations: [] }, Order {})
  (total, written) = each((-5, "¥-5"), (-500, "¥-500"), (-1500, "¥-1,500"), (-120_000, "¥-120,000"))
  rows = receipt(Quote { ..priced, total }).lines().map(line => line.words().list())
  expect rows.has(["Total", written])
}

const art = SetMenu {
  name: "Art",
  price: 6000,
  art_nails: 2,
  free_removals: ["gel"],
  includes: [
    a_color_each,
    Allowance { count: 1, kinds: [:painting], per: :art_nail },
    Allowance { count: 2, kinds: [:stone], per: :art_nail },
  ],
}

test "a visit that has every kind of row" {
  menu = Menu {
    ..salon([SetMenu { ..plain, price: 4000 }, art]),
    prices_include_tax: true,
    base_minutes: 20,
    slot_minutes: 15,
  }

  over_gel = Hand.all(Nail { layers: ["nude"], existing: "gel" })
  var order = Order { left: over_gel, right: over_gel, artist: "Aoi", extra_minutes: 16 }
  order.left.ring.layers += ["flower", "pearl", "pearl", "pearl"]
  order.right.thumb.layers += ["flower"]
  order.right.ring.layers += ["french", "pearl"]
  order.left.index.damage = "crack"
  order.right.little.extension = "tip"

  priced = pricing.quote(menu, order)
  expect charged(priced) == ["left ring pearl", "right ring french", "right ring pearl"]

  rows = receipt(priced).lines().map(line => line.words().list().join(" "))
  expect rows[..3] == ["Set Art ¥6,000", "Art nail left ring in set", "Art nail right thumb in set"]
  expect rows[8..11] == ["left ring pearl in set", "left ring pearl in set", "left ring pearl ¥150"]
  expect rows[20..30].all(line => line.ends_with("removal: gel in set"))
  expect rows[30..] == [
    "left index repair: crack ¥500",
    "right little extension: tip ¥1,200",
    "Extra time 30 min ¥1,600",
    "Artist Aoi ¥500",
    "",
    "Subtotal ¥10,500",
    "Tax included ¥954",
    "Total ¥10,500",
    "Appointment 150 min",
    "",
    "This design under each set, with tax:",
    "Plain ¥6,800",
    "Art ¥6,700 saves ¥1,500 on removal",
  ]
}

test "a decoration in not_with rules a set out, even if one of its allowances names it" {
  french = Allowance { count: 2, decorations: ["french"] }
  set = SetMenu { ..plain, includes: [a_color_each, french], not_with: ["french"] }
  priced = pricing.quote(salon([set]), Order { left: nude_with_ring(["french"]), right: nude_hand })
  expect receipt(priced).lines().last() == "Plain  not with french"
  expect summary(priced) == "no set: 5900, 6490 with tax, 34 min"
}

test "the reason shown is the first visit, or else the colors, or else the first excluded layer" {
  c = SetMenu { ..plain, name: "C", not_with: ["flower", "pearl"] }
  b = SetMenu { ..c, name: "B", max_colors: 0 }
  a = SetMenu { ..b, name: "A", first_visit_only: true }
  priced = pricing.quote(salon([a, b, c]), Order {
    left: nude_with_ring(["pearl"]),
    right: Hand { ..nude_hand, thumb: nude_with(["flower"]) },
  })

  expect receipt(priced).lines().last_items(3)
    == ["A  only for a first visit", "B  at most 0 colors", "C  not with pearl"]
  expect summary(priced) == "no set: 6550, 7205 with tax, 43 min"
}
