// Decides which layers a set's allowances pay for.
//
// Allowances may overlap, so giving each layer the first one that fits can waste money. With "any
// one painting" and "one flower", the flower has to leave the first for the French tip.
import ./menu { Allowance, Decoration, Total, Yen }
import ./order { Finger, Side }

pub data Layer {
  side: Side,
  finger: Finger,
  decoration: Decoration,
  covered_by: Size? = none,  // A position among the set's allowances, or none if it's charged.
}

pub fn Layer.charge(self) -> Yen {
  if @covered_by is none { @decoration.price } else { 0 }
}

pub fn total_charge(layers: [Layer]) -> Total { layers.sum(layer => i128(layer.charge())) }

// Returns the same layers, covered so that the least is left to pay.
pub fn best_cover(layers: [Layer], allowances: [Allowance]) -> List<Layer> {
  search = run_search(layers.map(layer => layer.decoration), allowances)
  var covered = List<Layer>()
  for at, layer in layers {
    covered.push(Layer { ..layer, covered_by: search.homes[at] })
  }

  covered
}

// A cover under construction. Layers and allowances are named by their positions.
type Search {
  homes: List<Size?>,  // For each layer, the allowance that covers it.
  // For each allowance, the layers that it covers. Layers of one decoration can make the same
  // moves, so they're grouped, and the search only tries the last of each group.
  members: List<Map<Decoration, List<Size>>>,
  // For each allowance, the price of the dearest layer that it had no way to make room for. Once
  // that has happened it can never make room, so later layers pass it by.
  turned_away: List<Yen?>,
}

// Places the dearest layers first. A layer that has a place may be moved, but never loses it.
fn run_search(decorations: [Decoration], allowances: [Allowance]) -> Search {
  var search = Search {
    homes: List.filled(decorations.size, none),
    members: List.filled(allowances.size, Map()),
    turned_away: List.filled(allowances.size, none),
  }

  var dearest_first = List.filled_by(decorations.size, at => at)
  dearest_first.sort_by_int(at => -decorations[at].price)
  for layer in dearest_first { search.place(layer, decorations, allowances) }
  search
}

// Looks, breadth first, for a chain of moves that ends at an allowance with room to spare.
fn Search.place(edit self, layer: Size, decorations: [Decoration], allowances: [Allowance]) {
  // For each allowance that has been reached, the layer that would move into it.
  var arrivals: List<Size?> = List.filled(allowances.size, none)
  var movers: List<Size> = [layer]
  while not movers.is_empty() {
    var full = List<Size>()
    for mover in movers {
      for at, allowance in allowances {
        if @turned_away[at] is not none or arrivals[at] is not none { continue }
        if not allowance.admits(decorations[mover]) { continue }
        arrivals[at] = mover
        if @used(at) < allowance.count { return @shift_into(at, arrivals, decorations) }
        full.push(at)
      }
    }

    movers = full.flat_map(at => @members[at].filter_map((_, group) => group.last()))
  }

  for at, arrival in arrivals {
    if arrival is not none { @turned_away[at] = decorations[layer].price }
  }
}

fn Search.used(self, allowance: Size) -> Int {
  @members[allowance].map((_, group) => group.size).sum()
}

// Makes a chain's moves, from the allowance that has room back to the layer that had no place.
fn Search.shift_into(edit self, roomy: Size, arrivals: [Size?], decorations: [Decoration]) {
  var target = roomy
  loop {
    mover = arrivals[target] else panic("every allowance in a chain was reached by a layer")
    @members[target].get_or_insert(decorations[mover], []).push(mover)
    target = replace(edit @homes[mover], some(target)) else return
    edit group = @members[target].get(decorations[mover]) else panic("a covered layer is a member")
    _ = group.pop()
  }
}
