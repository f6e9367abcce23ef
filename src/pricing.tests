import ./menu { Decoration }
import ./order { Hand, Nail }

const salon = Menu {
  decorations: [
    Decoration { name: "nude", kind: :color, price: 500 },
    Decoration { name: "red", kind: :color, price: 600 },
    Decoration { name: "french", kind: :painting, price: 300 },
    Decoration { name: "flower", kind: :painting, price: 800 },
    Decoration { name: "pearl", kind: :stone, price: 100 },
  ],
}

fn on_thumb(layers: List<Text>) -> Order { Order { left: Hand { thumb: Nail { layers } } } }

test "each layer is charged at its own price, on its own finger" {
  priced = quote(salon, Order {
    left: Hand { ring: Nail { layers: ["nude", "pearl", "pearl"] } },
    right: Hand { thumb: Nail { layers: ["red"] } },
  })

  expect priced.total == 1300
  expect priced.layers.map(layer => "{layer.side.name} {layer.finger.name} {layer.decoration.name}")
    == ["left ring nude", "left ring pearl", "left ring pearl", "right thumb red"]
}

expect quote(salon, Order {}).total == 0

expect quote(salon, on_thumb(["nude", "gold"])) fails NotOnMenu {
  section: :decoration,
  name: "gold",
}

test "a menu with two prices for one name is refused" {
  var twice = salon
  twice.decorations.push(Decoration { name: "red", kind: :color, price: 1 })
  expect quote(twice, Order {}) fails :listed_twice(:decoration, "red")
}
