import ./menu { Allowance, Decoration, SetMenu }
import ./order { Hand, Nail }

const salon = Menu {
  decorations: [
    Decoration { name: "nude", kind: :color, price: 500 },
    Decoration { name: "red", kind: :color, price: 600 },
    Decoration { name: "french", kind: :painting, price: 300 },
    Decoration { name: "flower", kind: :painting, price: 800 },
    Decoration { name: "pearl", kind: :stone, price: 100 },
  ],
  sets: [
    SetMenu {
      name: "one color",
      price: 4000,
      includes: [Allowance { count: 10, kinds: [:color] }],
    },
  ],
}

fn on_thumb(layers: List<Text>) -> Order { Order { left: Hand { thumb: Nail { layers } } } }

test "each layer is charged at its own price, on its own finger" {
  priced = quote(salon, Order {
    left: Hand { ring: Nail { layers: ["nude", "pearl", "pearl"] } },
    right: Hand { thumb: Nail { layers: ["red"] } },
  })

  expect priced.total == 1300
  expect priced.design.layers.map(
    layer => "{layer.side.name} {layer.finger.name} {layer.decoration.name}"
  ) == ["left ring nude", "left ring pearl", "left ring pearl", "right thumb red"]
}

expect quote(salon, Order {}).total == 0

expect quote(salon, on_thumb(["nude", "gold"])) fails NotOnMenu {
  section: :decoration,
  name: "gold",
}

test "a menu with two prices for one name is refused" {
  var twice = salon
  twice.decorations.push(Decoration { name: "red", kind: :color, price: 1 })
  expect quote(twice, Order {}) fails :listed_twice(:decoration, "red")
}

test "a set covers both hands, and the rest is charged on top" {
  red = Hand.all(Nail { layers: ["red"] })
  priced = quote(salon, Order {
    left: red,
    right: Hand { ..red, ring: Nail { layers: ["red", "flower"] } },
  })

  expect priced.design.set?.name == "one color"
  expect priced.total == 4800
}

test "a set that misspells a decoration is refused" {
  var misspelled = salon
  misspelled.sets[0].not_with.push("flour")
  expect quote(misspelled, Order {}) fails :unknown_in_set("one color", "flour")
  misspelled.sets[0].includes[0].decorations.push("perl")
  expect quote(misspelled, Order {}) fails :unknown_in_set("one color", "perl")
}
