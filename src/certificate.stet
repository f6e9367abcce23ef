// Checks that a cover is the cheapest there is, without trying the others.
//
// Imagine that each allowance rents out its places at some rate. If every layer has taken its
// cheapest option, counting rent, and every allowance that asks any rent is full, then no other
// cover can have a lower bill plus rent, or pay more rent. So none has a lower bill. (The rates are
// the dual solution of the assignment problem.)
import ./cover { Layer, drawn, fits, owed, same_decorations }
import ./menu { Allowance, Decoration, Yen }

pub fn shows_cheapest(layers: [Layer], allowances: [Allowance], rates: [Yen]) -> Bool {
  claim never panics
  claim if is_in_balance(layers, allowances, rates) { result }
  claim if result { fits(layers, allowances) }
  claim every rival: List<Layer> {
    if result and same_decorations(rival, layers) and fits(rival, allowances) {
      owed(layers) <= owed(rival)
    }
  } by {
    no_rival_is_cheaper(layers, rival, allowances, rates)
  }

  if rates.size != allowances.size { return false }
  for done, layer in layers {
    invariant every earlier in layers[..done] { is_settled(earlier, allowances, rates) }

    var outlay = layer.decoration.price
    if layer.covered_by is some(at) {
      if at >= allowances.size or not allowances[at].admits(layer.decoration) { return false }
      outlay = rates[at]
    }

    if outlay != cheapest_option(layer.decoration, allowances, rates) { return false }
  }

  for at, allowance in allowances {
    used = layers.count(layer => layer.covered_by is some(home) and home == at)
    if used > allowance.count or (used < allowance.count and rates[at] > 0) { return false }
  }

  true
}

// Every layer has its cheapest option, and every allowance that asks any rent is full.
pub spec fn is_in_balance(layers: [Layer], allowances: [Allowance], rates: [Yen]) -> Bool {
  rates.size == allowances.size
    and (every layer in layers { is_settled(layer, allowances, rates) })
    and every at in 0..allowances.size { is_used_well(layers, at, allowances[at], rates[at]) }
}

fn cheapest_option(decoration: Decoration, allowances: [Allowance], rates: [Yen]) -> Yen {
  require rates.size == allowances.size
  claim result == least_outlay(decoration, allowances, rates, allowances.size)

  var least = decoration.price
  for at, allowance in allowances {
    if allowance.admits(decoration) { least = min(least, rates[at]) }
  }

  least
}

// The least that a decoration can cost, at its own price or in one of the first `count` allowances.
spec fn least_outlay(
  decoration: Decoration,
  allowances: [Allowance],
  rates: [Yen],
  count: Int,
) -> Int {
  claim result <= decoration.price
  claim result == decoration.price or any at in 0..min(allowances.size, rates.size) {
    allowances[at].is_for(decoration) and result == rates[at]
  }

  claim if count <= allowances.size and count <= rates.size {
    every at in 0..count {
      if allowances[at].is_for(decoration) { result <= rates[at] }
    }
  }

  if count <= 0 or count > allowances.size or count > rates.size { return decoration.price }
  before = least_outlay(decoration, allowances, rates, count - 1)
  if allowances[count - 1].is_for(decoration) { min(before, rates[count - 1]) } else { before }
}

// What a layer pays to the first `count` allowances.
pub spec fn rent(layer: Layer, rates: [Yen], count: Int) -> Int {
  if layer.covered_by is some(at) and at < count and at < rates.size { rates[at] } else { 0 }
}

pub spec fn total_rent(layers: [Layer], rates: [Yen], count: Int) -> Int {
  layers.sum(layer => rent(layer, rates, count))
}

spec fn outlay_of(layer: Layer, rates: [Yen]) -> Int {
  if layer.covered_by is none { layer.decoration.price } else { rent(layer, rates, rates.size) }
}

spec fn is_settled(layer: Layer, allowances: [Allowance], rates: [Yen]) -> Bool {
  outlay_of(layer, rates) == least_outlay(layer.decoration, allowances, rates, allowances.size)
    and if layer.covered_by is some(at) {
      at < allowances.size and allowances[at].is_for(layer.decoration)
    } else {
      true
    }
}

spec fn is_used_well(layers: [Layer], at: Int, allowance: Allowance, rate: Yen) -> Bool {
  drawn(layers, at) <= allowance.count and (rate == 0 or drawn(layers, at) == allowance.count)
}

proof fn no_rival_is_cheaper(
  layers: [Layer],
  rival: [Layer],
  allowances: [Allowance],
  rates: [Yen],
) {
  require rates.size == allowances.size
  require every layer in layers { is_settled(layer, allowances, rates) }
  require every at in 0..allowances.size { is_used_well(layers, at, allowances[at], rates[at]) }
  require same_decorations(rival, layers), fits(rival, allowances)
  claim owed(layers) <= owed(rival)

  permutation_sum(
    rival.map(layer => layer.decoration),
    layers.map(layer => layer.decoration),
    decoration => least_outlay(decoration, allowances, rates, allowances.size),
  )
  sum_same(
    layers,
    layer => outlay_of(layer, rates),
    layer => least_outlay(layer.decoration, allowances, rates, allowances.size),
  )
  sum_le(
    rival,
    layer => least_outlay(layer.decoration, allowances, rates, allowances.size),
    layer => outlay_of(layer, rates),
  )
  outlay_is_bill_plus_rent(layers, rates)
  outlay_is_bill_plus_rent(rival, rates)
  no_rival_pays_more_rent(layers, rival, allowances, rates, rates.size)
}

proof fn outlay_is_bill_plus_rent(layers: [Layer], rates: [Yen]) {
  claim layers.sum(layer => outlay_of(layer, rates))
    == owed(layers) + total_rent(layers, rates, rates.size)

  if layers.size > 0 { outlay_is_bill_plus_rent(layers[..layers.size - 1], rates) }
}

pub proof fn no_rival_pays_more_rent(
  layers: [Layer],
  rival: [Layer],
  allowances: [Allowance],
  rates: [Yen],
  count: Int,
) {
  require 0 <= count <= rates.size, rates.size == allowances.size
  require every at in 0..allowances.size { is_used_well(layers, at, allowances[at], rates[at]) }
  require fits(rival, allowances)
  claim total_rent(rival, rates, count) <= total_rent(layers, rates, count)

  if count > 0 {
    no_rival_pays_more_rent(layers, rival, allowances, rates, count - 1)
    rent_of_one_allowance(layers, rates, count - 1)
    rent_of_one_allowance(rival, rates, count - 1)
  }
}

proof fn rent_of_one_allowance(layers: [Layer], rates: [Yen], at: Int) {
  require 0 <= at < rates.size
  claim total_rent(layers, rates, at + 1)
    == total_rent(layers, rates, at) + rates[at] * drawn(layers, at)

  if layers.size > 0 { rent_of_one_allowance(layers[..layers.size - 1], rates, at) }
}
