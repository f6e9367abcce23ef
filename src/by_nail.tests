// Sets that are sold by the nail, as a caller of the library sees them.
import nailprice { Allowance, Decoration, Hand, Menu, Nail, Order, Quote, SetMenu, quote }

fn salon(sets: List<SetMenu>) -> Menu {
  Menu {
    decorations: [
      Decoration { name: "nude", kind: :color, price: 550, minutes: 3 },
      Decoration { name: "french", kind: :painting, price: 400, minutes: 4 },
      Decoration { name: "flower", kind: :painting, price: 900, minutes: 12 },
      Decoration { name: "pearl", kind: :stone, price: 150, minutes: 1 },
    ],
    sets,
  }
}

const a_color_each = Allowance { count: 1, kinds: [:color], per: :nail }
const plain = SetMenu { name: "Plain", price: 4500, includes: [a_color_each] }

fn nude_with(art: List<Text>) -> Nail { Nail { layers: ["nude"] + art } }

const nude = Hand.all(nude_with([]))

fn charged(priced: Quote) -> List<Text> {
  priced.bill.design.layers
    .filter(layer => layer.covered_by is none)
    .map(layer => "{layer.side.name} {layer.finger.name} {layer.decoration.name}")
}

fn amounts(priced: Quote) -> Text {
  "{priced.subtotal}, {priced.total} with tax, {priced.minutes} min"
}

test "what one nail doesn't use never moves to another" {
  priced = quote(salon([plain]), Order {
    left: Hand { ..nude, thumb: nude_with(["nude"]) },
    right: Hand { ..nude, little: Nail {} },
  })

  expect charged(priced) == ["left thumb nude"]
  expect priced.bill.design.layers[1].covered_by is none
  expect amounts(priced) == "5050, 5555 with tax, 30 min"
}

test "a covered layer names its allowance, whichever nail it's on" {
  set = SetMenu { ..plain, includes: [a_color_each, Allowance { count: 1, kinds: [:stone] }] }
  priced =
    quote(salon([set]), Order { left: nude, right: Hand { ..nude, little: nude_with(["pearl"]) } })
  expect priced.bill.design.layers.filter_map(layer => layer.covered_by)
    == [0, 0, 0, 0, 0, 0, 0, 0, 0, 0, 1]
}
