// Allowances that name decorations, with or without kinds, as a caller of the library sees them.
import nailprice { Allowance, Decoration, Hand, Menu, MenuError, Nail, Order, SetMenu, quote }

fn salon(sets: List<SetMenu>) -> Menu {
  Menu {
    decorations: [
      Decoration { name: "nude", kind: :color, price: 550, minutes: 3 },
      Decoration { name: "french", kind: :painting, price: 400, minutes: 4 },
      Decoration { name: "flower", kind: :painting, price: 900, minutes: 12 },
      Decoration { name: "pearl", kind: :stone, price: 150, minutes: 1 },
    ],
    sets,
  }
}

fn office(art: List<Allowance>) -> SetMenu {
  ten_colors = Allowance { count: 10, kinds: [:color] }
  SetMenu { name: "Office", price: 4500, includes: [ten_colors] + art }
}

fn nude_with_ring(art: List<Text>) -> Hand {
  Hand { ..Hand.all(Nail { layers: ["nude"] }), ring: Nail { layers: ["nude"] + art } }
}

const two_flowers = Order { left: nude_with_ring(["flower"]), right: nude_with_ring(["flower"]) }
const paintings_and_french = Allowance { count: 2, kinds: [:painting], decorations: ["french"] }

test "an allowance that names a decoration of one of its own kinds is refused" {
  expect quote(salon([office([paintings_and_french])]), two_flowers) fails MenuError
}
