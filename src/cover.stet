// Says which layers a set's allowances may pay for, and which they should.
//
// Allowances may overlap, so giving each layer the first one that fits can waste money. With "any
// one painting" and "one flower", the flower has to leave the first for the French tip.
import ./bounds { max_sum }
import ./menu { Allowance, Decoration, Total, Yen }
import ./order { Finger, NailId, Side }

pub data Layer {
  side: Side,
  finger: Finger,
  decoration: Decoration,
  covered_by: Size? = none,  // A position among the set's allowances, or none if it's charged.
}

pub fn Layer.nail(self) -> NailId { NailId { side: @side, finger: @finger } }

pub fn Layer.charge(self) -> Yen {
  if @covered_by is none { @decoration.price } else { 0 }
}

pub fn total_charge(layers: [Layer]) -> Total {
  claim result == owed(layers)
  claim 0 <= result <= max_sum

  layers.sum(layer => i128(layer.charge()))
}

// A covered layer costs nothing, and any other costs its price, once.
pub spec fn owed(layers: [Layer]) -> Int {
  layers.sum(layer => if layer.covered_by is none { layer.decoration.price } else { 0 })
}

// Each covered layer is one that its allowance is for, and no allowance is overdrawn.
pub spec fn fits(layers: [Layer], allowances: [Allowance], art_nails: [NailId]) -> Bool {
  (every layer in layers {
    if layer.covered_by is some(at) {
      at < allowances.size and allowances[at].is_for(layer.decoration)
    }
  }) and every at in 0..allowances.size { is_within(layers, at, allowances[at], art_nails) }
}

pub spec fn is_within(layers: [Layer], at: Int, allowance: Allowance, art_nails: [NailId]) -> Bool {
  match allowance.per {
    :design => drawn(layers, at) <= allowance.count
    :nail => every nail: NailId { drawn_on(layers, at, nail) <= allowance.count }
    :art_nail => every nail: NailId {
      drawn_on(layers, at, nail) <= if art_nails.has(nail) { allowance.count } else { 0 }
    }
  }
}

pub spec fn drawn(layers: [Layer], allowance_index: Int) -> Int {
  layers.count(layer => layer.covered_by is some(at) and at == allowance_index)
}

pub spec fn drawn_on(layers: [Layer], allowance_index: Int, nail: NailId) -> Int {
  layers.count(
    layer => layer.covered_by is some(at)
      and at == allowance_index
      and layer.side == nail.side
      and layer.finger == nail.finger
  )
}

// The same decorations on the same fingers, whoever pays for them.
pub spec fn same_layers(a: [Layer], b: [Layer]) -> Bool {
  a.size == b.size and every at in 0..a.size {
    a[at].side == b[at].side
      and a[at].finger == b[at].finger
      and a[at].decoration == b[at].decoration
  }
}

// The same decorations, as many times each, on any fingers.
pub spec fn same_decorations(a: [Layer], b: [Layer]) -> Bool {
  is_permutation(a.map(layer => layer.decoration), b.map(layer => layer.decoration))
}

// The allowances can't tell the two designs apart. Fingers only matter if one counts by the nail.
pub spec fn are_alike(a: [Layer], b: [Layer], allowances: [Allowance]) -> Bool {
  same_decorations(a, b)
    and if counts_by_nail(allowances) {
      is_permutation(a.map(layer => uncovered(layer)), b.map(layer => uncovered(layer)))
    } else {
      true
    }
}

pub spec fn counts_by_nail(allowances: [Allowance]) -> Bool {
  any allowance in allowances { allowance.per != :design }
}

pub spec fn uncovered(layer: Layer) -> Layer { Layer { ..layer, covered_by: none } }

// Another cover can only take in a charged layer by leaving out one that has a better right to its
// place: a dearer one, or an earlier one of the same price.
pub spec fn is_covered_in_turn(
  layers: [Layer],
  allowances: [Allowance],
  art_nails: [NailId],
) -> Bool {
  opaque

  every rival: List<Layer> {
    if same_layers(rival, layers) and fits(rival, allowances, art_nails) {
      every at in 0..layers.size {
        if is_left_out(layers, rival, at) { loses_a_better_layer(rival, layers, at) }
      }
    }
  }
}

// The first cover charges for a layer that the second covers.
pub spec fn is_left_out(a: [Layer], b: [Layer], at: Int) -> Bool {
  0 <= at < min(a.size, b.size) and a[at].covered_by is none and b[at].covered_by is not none
}

pub spec fn loses_a_better_layer(rival: [Layer], layers: [Layer], than: Int) -> Bool {
  require 0 <= than < layers.size

  price = layers[than].decoration.price
  any at in 0..layers.size {
    is_left_out(rival, layers, at)
      and (layers[at].decoration.price > price
        or (layers[at].decoration.price == price and at < than))
  }
}

pub proof fn likeness_ignores_cover(a: [Layer], b: [Layer]) {
  require same_layers(a, b)
  claim a.map(layer => layer.decoration) == b.map(layer => layer.decoration)
  claim a.map(layer => uncovered(layer)) == b.map(layer => uncovered(layer))
}
