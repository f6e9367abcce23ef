// The example in README.md.
import nailprice { Allowance, Decoration, Hand, Menu, Nail, Order, SetMenu }

test "ten red nails and a pearl" {
  salon = Menu {
    decorations: [
      Decoration { name: "red", kind: :color, price: 600, minutes: 3 },
      Decoration { name: "pearl", kind: :stone, price: 150, minutes: 1 },
    ],
    sets: [
      SetMenu { name: "Plain", price: 4500, includes: [Allowance { count: 10, kinds: [:color] }] },
    ],
  }

  red = Hand.all(Nail { layers: ["red"] })
  left = Hand { ..red, ring: Nail { layers: ["red", "pearl"] } }
  quote = nailprice.quote(salon, Order { left, right: red })
  expect quote.total == 5115  // The set and the pearl, with 10% tax.
  expect quote.minutes == 31
}
