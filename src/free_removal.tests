// Sets that come with free removal, as a caller of the library sees them.
import nailprice { Allowance, Decoration, Menu, Order, Service, SetMenu, quote }

fn salon(sets: List<SetMenu>) -> Menu {
  Menu {
    decorations: [Decoration { name: "nude", kind: :color, price: 550, minutes: 3 }],
    sets,
    removals: [
      Service { name: "our gel", price: 150, minutes: 2 },
      Service { name: "acrylic", price: 400, minutes: 5 },
    ],
    repairs: [Service { name: "crack", price: 500, minutes: 6 }],
    extensions: [Service { name: "acrylic", price: 1200, minutes: 12 }],
  }
}

const refill = SetMenu {
  name: "Refill",
  price: 4500,
  includes: [Allowance { count: 1, kinds: [:color], per: :nail }],
  free_removals: ["our gel"],
}

const plain = SetMenu { name: "Plain", price: 4000, includes: refill.includes }

test "a free removal has to be a removal, even in a set that the customer can't have" {
  name = each("crack", "nude", "Our gel", "")
  set = SetMenu { ..refill, free_removals: ["our gel", name], first_visit_only: each(false, true) }
  expect quote(salon([plain, set]), Order {}) fails :unknown_removal("Refill", name)
}
