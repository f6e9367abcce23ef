// Sets that are sold by the nail, as a caller of the library sees them.
import nailprice { Allowance, Hand, Menu, Nail, Order, Quote, SetMenu, quote }
import ./helpers {
  a_color_each, charged, nude_hand, nude_with, nude_with_ring, plain, salon, summary,
}

const two_art = SetMenu {
  name: "Two Art",
  price: 6500,
  art_nails: 2,
  includes: [
    a_color_each,
    Allowance { count: 1, kinds: [:painting], per: :art_nail },
    Allowance { count: 3, kinds: [:stone], per: :art_nail },
  ],
}

const accent = SetMenu {
  name: "Accent",
  price: 1000,
  art_nails: 1,
  includes: [
    Allowance { count: 3, kinds: [:painting, :stone], per: :art_nail },
    Allowance { count: 1, decorations: ["flower"] },
  ],
}

fn pearls(count: Size) -> List<Text> { List.filled(count, "pearl") }

fn art_nails(priced: Quote) -> List<Text> {
  priced.bill.design.art_nails.map(nail => "{nail.side.name} {nail.finger.name}")
}

test "what one nail doesn't use never moves to another" {
  priced = quote(salon([plain]), Order {
    left: Hand { ..nude_hand, thumb: nude_with(["nude"]) },
    right: Hand { ..nude_hand, little: Nail {} },
  })

  expect charged(priced) == ["left thumb nude"]
  expect priced.bill.design.layers[1].covered_by is none
  expect summary(priced) == "Plain: 5050, 5555 with tax, 30 min"
}

test "a covered layer names its allowance, whichever nail it's on" {
  set = SetMenu { ..plain, includes: [a_color_each, Allowance { count: 1, kinds: [:stone] }] }
  priced = quote(salon([set]), Order {
    left: nude_hand,
    right: Hand { ..nude_hand, little: nude_with(["pearl"]) },
  })

  expect priced.bill.design.layers.filter_map(layer => layer.covered_by)
    == [0, 0, 0, 0, 0, 0, 0, 0, 0, 0, 1]
}

fn flower_on_ring(pearl_count: Size) -> Hand { nude_with_ring(["flower"] + pearls(pearl_count)) }

test "art on two nails is all in the set" {
  priced = quote(salon([two_art]), Order { left: flower_on_ring(3), right: flower_on_ring(3) })
  expect art_nails(priced) == ["left ring", "right ring"]
  expect charged(priced).is_empty()
  expect summary(priced) == "Two Art: 6500, 7150 with tax, 60 min"
}

test "one art nail can't use the other's stones" {
  priced = quote(salon([two_art]), Order { left: flower_on_ring(5), right: flower_on_ring(1) })
  expect charged(priced) == ["left ring pearl", "left ring pearl"]
  expect priced.bill.design.layers[8..10].all(layer => layer.covered_by is none)  // The last two.
  expect summary(priced) == "Two Art: 6800, 7480 with tax, 60 min"
}

test "art that's spread over eight nails is covered on two" {
  dotted = nude_with(["pearl"])
  hand = Hand { ..flower_on_ring(0), thumb: dotted, index: dotted, middle: dotted }
  priced = quote(salon([two_art]), Order { left: hand, right: hand })
  expect art_nails(priced) == ["left ring", "right ring"]
  expect charged(priced).map(layer => layer.ends_with("pearl")) == [true; 6]
  expect summary(priced) == "Two Art: 7400, 8140 with tax, 60 min"
}

test "the dearest nail needn't be an art nail, on either hand" {
  wanted = Order {
    left: Hand {
      ..nude_hand,
      thumb: nude_with(["flower"]),
      ring: nude_with(["french"] + pearls(5)),
    },
    right: flower_on_ring(1),
  }

  priced = quote(salon([two_art]), wanted)
  expect art_nails(priced) == ["left thumb", "right ring"]
  expect charged(priced) == (["french"] + pearls(5)).map(name => "left ring {name}")
  expect summary(priced) == "Two Art: 7650, 8415 with tax, 64 min"

  swapped = quote(salon([two_art]), wanted.with_hands_swapped())
  expect art_nails(swapped) == ["left ring", "right thumb"]
  expect summary(swapped) == summary(priced)
}

test "an art nail isn't spent on what another allowance can cover" {
  priced = quote(salon([accent]), Order {
    left: Hand { thumb: Nail { layers: ["flower"] } },
    right: Hand { index: Nail { layers: ["french", "pearl", "pearl"] } },
  })

  expect art_nails(priced) == ["right index"]
  expect charged(priced).is_empty()
  expect summary(priced) == "Accent: 1000, 1100 with tax, 18 min"
}

test "of equally cheap choices, the fewest art nails are taken, and then the earliest" {
  menu = salon([SetMenu { ..accent, price: 500, art_nails: each(2, 10) }])
  flower = Nail { layers: ["flower"] }
  one = Hand { ring: flower }
  expect art_nails(quote(menu, Order { right: one })).is_empty()
  expect art_nails(quote(menu, Order { left: one, right: one })) == ["left ring"]
  expect art_nails(quote(menu, Order { left: one, right: Hand { ..one, thumb: flower } }))
    == ["left ring", "right thumb"]
}

const french_tips = Order {
  left: Hand.all(nude_with(["french"])),
  right: Hand.all(nude_with(["french"])),
}

test "all ten nails can be art nails" {
  priced = quote(salon([SetMenu { ..two_art, art_nails: 10 }]), french_tips)
  expect art_nails(priced).size == 10
  expect priced.subtotal == 6500
}

test "a set with art nails competes at its lowest price" {
  alone = quote(salon([two_art]), french_tips)
  expect alone.bill.design.set is none and art_nails(alone).is_empty()
  expect summary(alone) == "no set: 9500, 10450 with tax, 70 min"
  expect alone.offers.map(offer => offer.outcome) == [:priced(9700)]

  both = quote(Menu { ..salon([two_art, plain]), prices_include_tax: true }, french_tips)
  expect both.bill.design.set == plain and art_nails(both).is_empty()
  expect both.total == 8500 and both.tax == 772
}
