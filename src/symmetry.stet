// The proof that it doesn't matter which hand is which. The program doesn't call this.
import ./cover { Layer, same_decorations }
import ./menu { Menu }
import ./order { Order }
import ./pricing { quote }
import ./rules { lists_every_layer, minutes_of_work, price_of_extras }

// Either both ways round are refused, or both have the same price, tax and length.
pub fn swapping_hands_changes_nothing(menu: Menu, order: Order) -> Bool {
  claim result

  swapped = order.with_hands_swapped()
  first = quote(menu, order) catch _ {
    _ = quote(menu, swapped) catch _ { return true }
    return false
  }

  second = quote(menu, swapped) catch _ { return false }

  // Each design is a rival of the other, and both are the cheapest.
  proof decorations_are_the_same(
    first.bill.design.layers, second.bill.design.layers, menu, order, swapped,
  )
  prove price_of_extras(menu, order) == price_of_extras(menu, swapped)
  prove minutes_of_work(menu, order) == minutes_of_work(menu, swapped)
  first.total == second.total and first.tax == second.tax and first.minutes == second.minutes
}

proof fn decorations_are_the_same(
  a: [Layer],
  b: [Layer],
  menu: Menu,
  order: Order,
  swapped: Order,
) {
  require swapped.left == order.right, swapped.right == order.left
  require lists_every_layer(a, menu, order), lists_every_layer(b, menu, swapped)
  claim same_decorations(a, b) and same_decorations(b, a)

  spec left = order.left.wanted(:layers).size
  spec first = a.map(layer => layer.decoration)
  spec second = b.map(layer => layer.decoration)

  // So the two lists have the same two parts, in opposite orders.
  prove second == first[left..] + first[..left]
}
