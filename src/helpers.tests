// What several files of tests share.
import nailprice {
  Allowance, Artist, Decoration, Hand, Kind, Layer, Menu, Nail, Quote, Service, SetMenu, TimeBlock,
  Yen,
}

// Its prices are before 10% tax. A removal and an extension share the name "acrylic".
pub fn salon(sets: List<SetMenu>) -> Menu {
  Menu {
    decorations: [
      Decoration { name: "nude", kind: :color, price: 550, minutes: 3 },
      Decoration { name: "french", kind: :painting, price: 400, minutes: 4 },
      Decoration { name: "flower", kind: :painting, price: 900, minutes: 12 },
      Decoration { name: "pearl", kind: :stone, price: 150, minutes: 1 },
    ],
    sets,
    removals: [
      Service { name: "gel", price: 150, minutes: 2 },
      Service { name: "acrylic", price: 400, minutes: 5 },
    ],
    repairs: [Service { name: "crack", price: 500, minutes: 6 }],
    extensions: [
      Service { name: "tip", price: 1200, minutes: 12 },
      Service { name: "acrylic", price: 1200, minutes: 12 },
    ],
    artists: [Artist { name: "Aoi", surcharge: 500 }],
    extra_time: TimeBlock { minutes: 15, price: 800 },
  }
}

pub const a_color_each = Allowance { count: 1, kinds: [:color], per: :nail }
pub const plain = SetMenu { name: "Plain", price: 4500, includes: [a_color_each] }

pub fn nude_with(art: List<Text>) -> Nail { Nail { layers: ["nude"] + art } }

pub const nude_hand = Hand.all(nude_with([]))

pub fn nude_with_ring(art: List<Text>) -> Hand { Hand { ..nude_hand, ring: nude_with(art) } }

// A layer for a test in which the finger doesn't matter.
pub fn layer_of(name: Str, kind: Kind, price: Yen) -> Layer {
  Layer { side: :left, finger: :ring, decoration: Decoration { name, kind, price, minutes: 1 } }
}

// The set, the subtotal, the total and the appointment's length.
pub fn summary(priced: Quote) -> Text {
  set = priced.bill.design.set?.name else "no set"
  "{set}: {priced.subtotal}, {priced.total} with tax, {priced.minutes} min"
}

// The layers that the set doesn't cover, as in "left ring pearl".
pub fn charged(priced: Quote) -> List<Text> {
  priced.bill.design.layers
    .filter(layer => layer.covered_by is none)
    .map(layer => "{layer.side.name} {layer.finger.name} {layer.decoration.name}")
}
