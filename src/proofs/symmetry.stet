// The proof that it doesn't matter which hand is which. The program doesn't call this.
import ../cover { Layer, fits, is_within, owed, same_decorations, uncovered }
import ../menu { Allowance, Menu }
import ../order { NailId, Order, Side, are_in_order, names_at }
import ../pricing { quote }
import ../promises { are_from_menu, lists_every_layer, requests_for }
import ../rules { minutes_of_work, price_of_extras, removals_of }
import ../sets {
  Design, eligibility_ignores_fingers, is_allowed, is_cheapest_design, net_cost, waived,
}

// Either both ways round are refused, or both have the same price, tax and length.
pub fn swapping_hands_changes_nothing(menu: Menu, order: Order) -> Bool {
  claim result

  swapped = order.with_hands_swapped()
  first = quote(menu, order) catch _ {
    _ = quote(menu, swapped) catch _ { return true }
    return false
  }

  second = quote(menu, swapped) catch _ { return false }

  proof costs_no_more(first.bill.design, second.bill.design, menu, order, swapped)
  proof costs_no_more(second.bill.design, first.bill.design, menu, swapped, order)
  prove price_of_extras(menu, order) == price_of_extras(menu, swapped)
  prove minutes_of_work(menu, order) == minutes_of_work(menu, swapped)
  first.total == second.total and first.tax == second.tax and first.minutes == second.minutes
}

// The second design's mirror image is a rival of the first, which is the cheapest.
proof fn costs_no_more(a: Design, b: Design, menu: Menu, order: Order, swapped: Order) {
  require swapped.left == order.right, swapped.right == order.left
  require lists_every_layer(a.layers, menu, order), lists_every_layer(b.layers, menu, swapped)
  require is_cheapest_design(a, menu.sets, removals_of(menu, order), order.first_visit)
  require is_allowed(b, menu.sets, order.first_visit)
  claim net_cost(a, removals_of(menu, order)) <= net_cost(b, removals_of(menu, swapped))

  nails_can_be_mirrored(b.art_nails)
  rival = Design {
    set: b.set,
    layers: mirror_layers(b.layers),
    art_nails: mirror_nails(b.art_nails),
  }

  mirror_has_the_same_layers(a.layers, b.layers, menu, order, swapped)
  if b.set is some(set) {
    mirror_fits(b.layers, set.includes, b.art_nails, rival.art_nails)
    prove rival.layers.map(layer => layer.decoration) == b.layers.map(layer => layer.decoration)
    eligibility_ignores_fingers(set, rival.layers, b.layers, order.first_visit)
  }

  prove owed(rival.layers) == owed(b.layers)
  prove waived(b.set, removals_of(menu, order)) == waived(b.set, removals_of(menu, swapped))
  prove is_allowed(rival, menu.sets, order.first_visit)
}

spec fn opposite(side: Side) -> Side {
  if side == :left { :right } else { :left }
}

spec fn mirror_nail(nail: NailId) -> NailId { NailId { ..nail, side: opposite(nail.side) } }

spec fn mirror_layer(layer: Layer) -> Layer { Layer { ..layer, side: opposite(layer.side) } }

spec fn mirror_layers(layers: [Layer]) -> [Layer] { layers.map(layer => mirror_layer(layer)) }

spec fn mirror_nails(nails: [NailId]) -> [NailId] {
  mirror_hand(nails, :right) + mirror_hand(nails, :left)
}

spec fn mirror_hand(nails: [NailId], side: Side) -> [NailId] {
  nails.filter(nail => nail.side == side).map(nail => mirror_nail(nail))
}

proof fn nails_can_be_mirrored(nails: [NailId]) {
  require are_in_order(nails)
  claim mirror_nails(nails).size == nails.size
  claim are_in_order(mirror_nails(nails))
  claim every nail: NailId {
    mirror_nails(nails).has(nail) == nails.has(mirror_nail(nail))
  }

  hand_can_be_mirrored(nails, :left)
  hand_can_be_mirrored(nails, :right)
}

proof fn hand_can_be_mirrored(nails: [NailId], side: Side) {
  require are_in_order(nails)
  claim are_in_order(mirror_hand(nails, side))
  claim every nail: NailId {
    mirror_hand(nails, side).has(nail) == (nail.side != side and nails.has(mirror_nail(nail)))
  }

  if nails.size > 0 { hand_can_be_mirrored(nails[..nails.size - 1], side) }
}

proof fn mirror_fits(
  layers: [Layer],
  allowances: [Allowance],
  nails: [NailId],
  mirrored: [NailId],
) {
  require fits(layers, allowances, nails)
  require every nail: NailId { mirrored.has(nail) == nails.has(mirror_nail(nail)) }
  claim fits(mirror_layers(layers), allowances, mirrored)

  prove every at in 0..allowances.size {
    is_within(mirror_layers(layers), at, allowances[at], mirrored)
  }
}

proof fn mirror_has_the_same_layers(
  a: [Layer],
  b: [Layer],
  menu: Menu,
  order: Order,
  swapped: Order,
) {
  require swapped.left == order.right, swapped.right == order.left
  require lists_every_layer(a, menu, order), lists_every_layer(b, menu, swapped)
  claim is_permutation(bare(mirror_layers(b)), bare(a))
  claim same_decorations(mirror_layers(b), a)

  prove every layer: Layer {
    bare(mirror_layers(b)).count_of(layer) == bare(a).count_of(layer)
  } by {
    mirror_keeps_counts(b, layer)
    counts_by_name(a, menu, layer)
    counts_by_name(b, menu, mirror_layer(layer))
    prove names_at(requests_for(a), layer.side, layer.finger)
      == names_at(requests_for(b), opposite(layer.side), layer.finger)
  }

  permutation_map(bare(mirror_layers(b)), bare(a), layer => layer.decoration)
  prove bare(a).map(layer => layer.decoration) == a.map(layer => layer.decoration)
  prove bare(mirror_layers(b)).map(layer => layer.decoration)
    == mirror_layers(b).map(layer => layer.decoration)
}

spec fn bare(layers: [Layer]) -> [Layer] { layers.map(layer => uncovered(layer)) }

proof fn mirror_keeps_counts(layers: [Layer], layer: Layer) {
  claim bare(mirror_layers(layers)).count_of(layer) == bare(layers).count_of(mirror_layer(layer))

  if layers.size > 0 { mirror_keeps_counts(layers[..layers.size - 1], layer) }
}

proof fn counts_by_name(layers: [Layer], menu: Menu, layer: Layer) {
  require are_from_menu(layers, menu)
  claim bare(layers).count_of(layer)
    == if layer.covered_by is none
        and menu.decoration(layer.decoration.name) == some(layer.decoration) {
          names_at(requests_for(layers), layer.side, layer.finger).count_of(layer.decoration.name)
        } else {
          0
        }

  if layers.size > 0 { counts_by_name(layers[..layers.size - 1], menu, layer) }
}
