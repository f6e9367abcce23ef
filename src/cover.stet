// Decides which layers a set's allowances pay for.
//
// Allowances may overlap, so giving each layer the first one that fits can waste money. With "any
// one painting" and "one flower", the flower has to leave the first for the French tip.
import ./certificate
import ./menu { Allowance, Decoration, Total, Yen }
import ./order { Finger, Side }

pub data Layer {
  side: Side,
  finger: Finger,
  decoration: Decoration,
  covered_by: Size? = none,  // A position among the set's allowances, or none if it's charged.
}

pub fn Layer.charge(self) -> Yen {
  if @covered_by is none { @decoration.price } else { 0 }
}

pub fn total_charge(layers: [Layer]) -> Total {
  claim result == owed(layers)
  claim 0 <= result <= 1 << 111

  layers.sum(layer => i128(layer.charge()))
}

// A covered layer costs nothing, and any other costs its price, once.
pub spec fn owed(layers: [Layer]) -> Int {
  layers.sum(layer => if layer.covered_by is none { layer.decoration.price } else { 0 })
}

// Each covered layer is one that its allowance is for, and no allowance is overdrawn.
pub spec fn fits(layers: [Layer], allowances: [Allowance]) -> Bool {
  (every layer in layers {
    if layer.covered_by is some(at) {
      at < allowances.size and allowances[at].is_for(layer.decoration)
    }
  }) and every at in 0..allowances.size { drawn(layers, at) <= allowances[at].count }
}

pub spec fn drawn(layers: [Layer], allowance: Int) -> Int {
  layers.count(layer => layer.covered_by is some(at) and at == allowance)
}

// The same decorations on the same fingers, whoever pays for them.
pub spec fn same_layers(a: [Layer], b: [Layer]) -> Bool {
  a.size == b.size and every at in 0..a.size {
    a[at].side == b[at].side
      and a[at].finger == b[at].finger
      and a[at].decoration == b[at].decoration
  }
}

// The same decorations, as many times each, on any fingers.
pub spec fn same_decorations(a: [Layer], b: [Layer]) -> Bool {
  is_permutation(a.map(layer => layer.decoration), b.map(layer => layer.decoration))
}

// Returns the same layers, covered so that the least is left to pay.
pub fn best_cover(layers: [Layer], allowances: [Allowance]) -> List<Layer> {
  claim same_layers(result, layers) and fits(result, allowances)
  claim every rival: List<Layer> {
    if same_decorations(rival, layers) and fits(rival, allowances) { owed(result) <= owed(rival) }
  }

  search = run_search(layers.map(layer => layer.decoration), allowances)
  var covered = List<Layer>()
  for at, layer in layers {
    covered.push(Layer { ..layer, covered_by: search.homes[at] })
  }

  prove covered.map(layer => layer.decoration) == layers.map(layer => layer.decoration)
  rates: List<Yen> = search.turned_away.map(price => price else 0)
  if not certificate.shows_cheapest(covered, allowances, rates) {
    panic("the search always finds a cheapest cover")
  }

  covered
}

// A cover under construction. Layers and allowances are named by their positions.
type Search {
  homes: List<Size?>,  // For each layer, the allowance that covers it.
  // For each allowance, the layers that it covers. Layers of one decoration can make the same
  // moves, so they're grouped, and the search only tries the last of each group.
  members: List<Map<Decoration, List<Size>>>,
  // For each allowance, the price of the dearest layer that it had no way to make room for. Once
  // that has happened it can never make room, so later layers pass it by.
  turned_away: List<Yen?>,
}

// Places the dearest layers first. A layer that has a place may be moved, but never loses it.
fn run_search(decorations: [Decoration], allowances: [Allowance]) -> Search {
  var search = Search {
    homes: List.filled(decorations.size, none),
    members: List.filled(allowances.size, Map()),
    turned_away: List.filled(allowances.size, none),
  }

  var dearest_first = List.filled_by(decorations.size, at => at)
  dearest_first.sort_by_int(at => -decorations[at].price)
  for layer in dearest_first { search.place(layer, decorations, allowances) }
  search
}

// Looks, breadth first, for a chain of moves that ends at an allowance with room to spare.
fn Search.place(edit self, layer: Size, decorations: [Decoration], allowances: [Allowance]) {
  // For each allowance that has been reached, the layer that would move into it.
  var arrivals: List<Size?> = List.filled(allowances.size, none)
  var movers: List<Size> = [layer]
  while not movers.is_empty() {
    var full = List<Size>()
    for mover in movers {
      for at, allowance in allowances {
        if @turned_away[at] is not none or arrivals[at] is not none { continue }
        if not allowance.admits(decorations[mover]) { continue }
        arrivals[at] = mover
        if @used(at) < allowance.count { return @shift_into(at, arrivals, decorations) }
        full.push(at)
      }
    }

    movers = full.flat_map(at => @members[at].filter_map((_, group) => group.last()))
  }

  for at, arrival in arrivals {
    if arrival is not none { @turned_away[at] = decorations[layer].price }
  }
}

fn Search.used(self, allowance: Size) -> Int {
  @members[allowance].map((_, group) => group.size).sum()
}

// Makes a chain's moves, from the allowance that has room back to the layer that had no place.
fn Search.shift_into(edit self, roomy: Size, arrivals: [Size?], decorations: [Decoration]) {
  var target = roomy
  loop {
    mover = arrivals[target] else panic("every allowance in a chain was reached by a layer")
    @members[target].get_or_insert(decorations[mover], []).push(mover)
    target = replace(edit @homes[mover], some(target)) else return
    edit group = @members[target].get(decorations[mover]) else panic("a covered layer is a member")
    _ = group.pop()
  }
}
