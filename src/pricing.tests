import ./helpers { nude_hand, nude_with, plain, salon, summary }
import ./menu { Allowance, Artist, Decoration, Section, Service, SetMenu, TimeBlock }
import ./order { Hand, Nail }

// No two of its prices are the same, so that a sum shows what was charged.
const boutique = Menu {
  decorations: [
    Decoration { name: "nude", kind: :color, price: 500, minutes: 3 },
    Decoration { name: "red", kind: :color, price: 600, minutes: 3 },
    Decoration { name: "french", kind: :painting, price: 300, minutes: 4 },
    Decoration { name: "flower", kind: :painting, price: 800, minutes: 12 },
    Decoration { name: "pearl", kind: :stone, price: 100, minutes: 1 },
  ],
  sets: [
    SetMenu {
      name: "one color",
      price: 4000,
      includes: [Allowance { count: 10, kinds: [:color] }],
    },
  ],
  removals: [
    Service { name: "gel", price: 200, minutes: 2 },
    Service { name: "acrylic", price: 450, minutes: 6 },
  ],
  repairs: [Service { name: "crack", price: 550, minutes: 7 }],
  extensions: [Service { name: "tip", price: 1000, minutes: 11 }],
  artists: [Artist { name: "Aoi", surcharge: 1500 }],
  extra_time: TimeBlock { minutes: 15, price: 700 },
  base_minutes: 20,
}

fn on_thumb(layers: List<Text>) -> Order { Order { left: Hand { thumb: Nail { layers } } } }

test "each layer is charged at its own price, on its own finger" {
  priced = quote(boutique, Order {
    left: Hand { ring: Nail { layers: ["nude", "pearl", "pearl"] } },
    right: Hand { thumb: Nail { layers: ["red"] } },
  })

  expect priced.subtotal == 1300
  expect priced.bill.design.layers.map(
    layer => "{layer.side.name} {layer.finger.name} {layer.decoration.name}"
  ) == ["left ring nude", "left ring pearl", "left ring pearl", "right thumb red"]
}

expect quote(boutique, Order {}).total == 0

expect quote(boutique, on_thumb(["nude", "gold"])) fails :not_on_menu(:decoration, "gold")

test "a set covers both hands, and the rest is charged on top" {
  red = Hand.all(Nail { layers: ["red"] })
  priced = quote(boutique, Order {
    left: red,
    right: Hand { ..red, ring: Nail { layers: ["red", "flower"] } },
  })

  expect priced.bill.design.set?.name == "one color"
  expect priced.subtotal == 4800
}

test "a free set that includes nothing wins its tie with an empty order" {
  gift = SetMenu { name: "Gift", price: 0, includes: [] }
  expect summary(quote(salon([gift]), Order {})) == "Gift: 0, 0 with tax, 0 min"
}

const full_visit = Order {
  left: Hand.all(Nail { layers: ["red"], existing: "gel" }),
  right: Hand {
    ..Hand.all(Nail { layers: ["red"] }),
    index: Nail { layers: ["red"], existing: "acrylic", damage: "crack", extension: "tip" },
  },
  artist: "Aoi",
  extra_minutes: 20,
}

test "care, extra time and the surcharge are added to the set, and then tax" {
  priced = quote(boutique, full_visit)
  expect priced.subtotal == 4000 + 5 * 200 + 450 + 550 + 1000 + 1500 + 2 * 700
  expect priced.tax == 990
  expect priced.total == 10_890
}

test "extra time is charged by the started block" {
  (minutes, price) = each((0, 0), (1, 700), (15, 700), (16, 1400))
  expect quote(boutique, Order { extra_minutes: minutes }).subtotal == price
}

test "tax is rounded down once, on the whole bill" {
  odd = Menu { decorations: [Decoration { name: "dot", kind: :stone, price: 19, minutes: 1 }] }
  expect quote(odd, on_thumb(["dot", "dot"])).total == 38 + 3
  expect quote(Menu { ..odd, tax_percent: 0 }, on_thumb(["dot", "dot"])).total == 38
}

// Its prices include 10% tax.
const posted = Menu {
  decorations: [
    Decoration { name: "red", kind: :color, price: 660, minutes: 3 },
    Decoration { name: "pearl", kind: :stone, price: 100, minutes: 1 },
  ],
  sets: [
    SetMenu { name: "Plain", price: 4980, includes: [Allowance { count: 10, kinds: [:color] }] },
  ],
  prices_include_tax: true,
}

const red_with_pearls = Hand {
  ..Hand.all(Nail { layers: ["red"] }),
  ring: Nail { layers: ["red", "pearl", "pearl", "pearl"] },
}

test "prices that include tax are paid as posted, and others have it added" {
  (menu, tax, total) = each(
    (posted, 507, 5580),
    (Menu { ..posted, tax_percent: 8 }, 413, 5580),
    (Menu { ..posted, tax_percent: 0 }, 0, 5580),
    (Menu { ..posted, tax_percent: 100 }, 2790, 5580),
    (Menu { ..posted, prices_include_tax: false }, 558, 6138),
    (Menu { decorations: posted.decorations, sets: posted.sets }, 558, 6138),
  )

  priced = quote(menu, Order { left: red_with_pearls, right: red_with_pearls })
  expect priced.bill.design.set?.name == "Plain"
  expect priced.offers == [Offer { set: "Plain", outcome: :priced(5580) }]
  expect priced.subtotal == 5580
  expect priced.tax == tax
  expect priced.total == total
  expect priced.minutes == 36
}

test "the tax that's included is rounded down once, on the whole bill" {
  (pearls, tax) = each((0, 0), (1, 9), (10, 90), (11, 100), (12, 109))
  priced = quote(posted, on_thumb(List.filled(pearls, "pearl")))
  expect priced.total == 100 * pearls
  expect priced.tax == tax
}

test "care, an artist or time that the salon doesn't offer is refused" {
  expect quote(Menu { ..boutique, removals: [] }, full_visit) fails :not_on_menu(:removal, "gel")
  expect quote(Menu { ..boutique, repairs: [] }, full_visit) fails :not_on_menu(:repair, "crack")
  expect quote(Menu { ..boutique, extensions: [] }, full_visit) fails :not_on_menu(
    :extension,
    "tip",
  )
  expect quote(Menu { ..boutique, artists: [] }, full_visit) fails :not_on_menu(:artist, "Aoi")
  expect quote(Menu { ..boutique, extra_time: none }, full_visit) fails :no_extra_time
}

test "a refusal names the care that's missing, among care that isn't" {
  known = Nail { existing: "gel", damage: "crack", extension: "tip" }
  (odd, section) = each(
    (Nail { ..known, existing: "silk" }, Section.removal),
    (Nail { ..known, damage: "silk" }, Section.repair),
    (Nail { ..known, extension: "silk" }, Section.extension),
  )

  order = Order { left: Hand { ..Hand.all(known), middle: odd } }
  expect quote(boutique, order) fails :not_on_menu(section, "silk")
}

test "of several things that aren't on the menu, the kind of work decides which is named" {
  menu = Menu { ..salon([]), extra_time: none }
  var order = Order { left: nude_hand, right: nude_hand, artist: "Ren", extra_minutes: 5 }
  order.right.little = nude_with(["opal"])
  order.right.ring.existing = "silk"
  order.left.index.damage = "chip"
  order.left.thumb.extension = "long"

  unsound = Menu { ..menu, sets: [SetMenu { ..plain, name: "A", free_removals: ["silk"] }] }
  expect quote(unsound, order) fails :unknown_removal("A", "silk")

  expect quote(menu, order) fails :not_on_menu(:decoration, "opal")
  order.right.little = nude_with([])
  expect quote(menu, order) fails :not_on_menu(:removal, "silk")
  order.right.ring.existing = none
  expect quote(menu, order) fails :not_on_menu(:repair, "chip")
  order.left.index.damage = none
  expect quote(menu, order) fails :not_on_menu(:extension, "long")
  order.left.thumb.extension = none
  expect quote(menu, order) fails :not_on_menu(:artist, "Ren")
  order.artist = none
  expect quote(menu, order) fails :no_extra_time
}

test "the largest prices add up exactly" {
  dearest = Menu {
    decorations: [
      Decoration { name: "gem", kind: :stone, price: Int.max_value(), minutes: 1 << 56 },
    ],
    extra_time: TimeBlock { minutes: 1, price: Int.max_value() },
    tax_percent: 100,
  }

  order = Order { ..on_thumb(["gem", "gem"]), extra_minutes: 1 << 56 }
  expect quote(dearest, order).total == i128(Int.max_value()) * ((1 << 56) + 2) * 2

  included = quote(Menu { ..dearest, prices_include_tax: true }, order)
  expect included.total == i128(Int.max_value()) * ((1 << 56) + 2)
  expect included.tax * 2 == included.total
}

test "the appointment has time for every layer, all the care and the blocks that were bought" {
  expect quote(boutique, full_visit).minutes == 20 + 10 * 3 + 5 * 2 + 6 + 7 + 11 + 30
  expect quote(Menu { ..boutique, sets: [] }, full_visit).minutes
    == quote(boutique, full_visit).minutes
}

test "the appointment is rounded up to whole slots" {
  (base_minutes, booked) = each((0, 0), (1, 15), (15, 15), (16, 30))
  expect quote(Menu { ..boutique, base_minutes, slot_minutes: 15 }, Order {}).minutes == booked
}
