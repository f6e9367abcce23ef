// The proof that the search covers the dearest layers first, and the earliest of equally dear ones.
//
// Take a charged layer, and the allowances that had turned a layer away by its turn. They're full
// of layers that outrank it, and neither it nor those can go anywhere else. So one has to be left
// out.
import ./certificate { no_rival_pays_more_rent, rent, total_rent }
import ./cover {
  Layer, drawn, fits, is_covered_in_turn, is_left_out, loses_a_better_layer, same_layers,
}
import ./menu { Yen }
import ./search { Search, outranks }
import ./seating { seated }

pub spec fn is_cover_of(search: Search, layers: [Layer]) -> Bool {
  search.is_finished()
    and layers.map(layer => layer.decoration) == search.seating.decorations
    and layers.map(layer => layer.covered_by) == search.seating.homes
    and every at in 0..search.allowances.size {
      drawn(layers, at) == seated(search.seating.homes, at)
    }
}

pub proof fn search_covers_in_turn(search: Search, layers: [Layer]) {
  require is_cover_of(search, layers)
  claim is_covered_in_turn(layers, search.allowances)

  prove every rival: List<Layer> {
    if same_layers(rival, layers) and fits(rival, search.allowances) {
      every at in 0..layers.size {
        if is_left_out(layers, rival, at) { loses_a_better_layer(rival, layers, at) }
      }
    }
  } by {
    prove every at in 0..layers.size {
      if is_left_out(layers, rival, at) { loses_a_better_layer(rival, layers, at) }
    } by {
      no_room_for_both(search, layers, rival, at)
    }
  }
}

// A rent of 1 on just those allowances counts the layers that are in them.
spec fn rate(search: Search, loser: Size?, charged: Int) -> Yen {
  if loser is some(first)
      and (first == charged or outranks(search.seating.decorations, first, charged)) {
    1
  } else {
    0
  }
}

proof fn no_room_for_both(search: Search, layers: [Layer], rival: [Layer], charged: Int) {
  require is_cover_of(search, layers)
  require same_layers(rival, layers),
    fits(rival, search.allowances),
    is_left_out(layers, rival, charged)
  claim loses_a_better_layer(rival, layers, charged)

  if not loses_a_better_layer(rival, layers, charged) {
    rates = search.turned_away.map(loser => rate(search, loser, charged))
    no_rival_pays_more_rent(layers, rival, search.allowances, rates, rates.size)

    // Yet this rival would have all of their layers in them, and the charged one too.
    prove rent(layers[charged], rates, rates.size) < rent(rival[charged], rates, rates.size)
    rent_adds_up(layers, rival, rates, charged)
  }
}

proof fn rent_adds_up(layers: [Layer], rival: [Layer], rates: [Yen], dearer: Int) {
  require layers.size == rival.size, 0 <= dearer
  require every at in 0..layers.size {
    rent(layers[at], rates, rates.size) + Int(at == dearer) <= rent(rival[at], rates, rates.size)
  }

  claim total_rent(layers, rates, rates.size) + Int(dearer < layers.size)
    <= total_rent(rival, rates, rates.size)

  if layers.size > 0 {
    rent_adds_up(layers[..layers.size - 1], rival[..rival.size - 1], rates, dearer)
  }
}
