// Picks a set's art nails. This is step 2 of the search that sets.stet lays out.
//
// What a nail saves as an art nail depends on which others are, since they compete for the set's
// other allowances. So every choice is tried. Ten nails give at most 1,024.
import ./chart { Chart }
import ./cover {
  Layer, are_alike, drawn_on, fits, is_covered_in_turn, likeness_ignores_cover, owed, same_layers,
  total_charge,
}
import ./menu { NailCount, SetMenu }
import ./order { NailId, all_nails, are_in_order }

// Returns the art nails that leave the least to pay, and the layers as they're then covered.
pub fn best_art(set: SetMenu, layers: [Layer]) -> (List<NailId>, List<Layer>) {
  claim never panics
  claim terminates
  claim is_choice_of(result.0, set.art_nails)
  claim same_layers(result.1, layers) and fits(result.1, set.includes, result.0)
  claim is_covered_in_turn(result.1, set.includes, result.0)
  claim is_first_choice(result.0, result.1, set)
  claim every rival: List<Layer>, art_nails: List<NailId> {
    if is_use_of(set, rival, art_nails, layers) { owed(result.1) <= owed(rival) }
  }

  chart = Chart.new(layers, set.includes)
  var art_nails = List<NailId>(), covered = chart.best_cover(art_nails)
  options = choices(set.art_nails)
  for done, choice in options {
    invariant every rival: List<Layer>, others: List<NailId> {
      if is_use_of(set, rival, others, layers)
          and (others.is_empty() or options[..done].has(others)) {
        owed(covered) < owed(rival)
          or (owed(covered) == owed(rival) and not is_preferred(others, art_nails))
      }
    }

    other = chart.best_cover(choice)
    saving = total_charge(covered) - total_charge(other)
    if saving > 0 or (saving == 0 and wins_tie(choice, art_nails)) {
      art_nails = choice
      covered = other
    }
  }

  proof likeness_ignores_cover(covered, layers)
  (art_nails, covered)
}

// Every way to pick from one to `most` nails.
fn choices(most: NailCount) -> List<List<NailId>> {
  claim never panics
  claim every choice in result { is_choice_of(choice, most) }
  claim every choice: List<NailId> {
    if choice.size > 0 and is_choice_of(choice, most) { result.has(choice) }
  }

  var found = List<List<NailId>>()
  if most == 0 { return found }
  for at, nail in all_nails {
    invariant every choice in found { is_choice_among(choice, most, at) }
    invariant every choice: List<NailId> {
      if is_choice_among(choice, most, at) { found.has(choice) }
    }

    spec before = found
    found += found.filter(choice => choice.size < most).map(choice => choice + [nail])
    found.push([nail])
    prove every choice: List<NailId> {
      if is_choice_among(choice, most, at + 1) { found.has(choice) }
    } by {
      if choice.size > 1 and choice[choice.size - 1] == nail {
        rest = choice[..choice.size - 1]
        prove is_choice_among(rest, most, at) and before.has(rest)
      }
    }
  }

  found
}

expect [0, 1, 2, 5, 10].map(most => choices(most).size) == [0, 10, 55, 637, 1023]

fn wins_tie(a: [NailId], b: [NailId]) -> Bool {
  claim result == is_preferred(a, b)

  if a.size != b.size { return a.size < b.size }
  for at, nail in a {
    if nail != b[at] { return nail.position() < b[at].position() }
  }

  false
}

pub spec fn is_choice_of(nails: [NailId], most: Int) -> Bool {
  nails.size <= most and are_in_order(nails)
}

// With these art nails, `covered` is a way to have the design `layers` under the set.
pub spec fn is_use_of(
  set: SetMenu,
  covered: [Layer],
  art_nails: [NailId],
  layers: [Layer],
) -> Bool {
  are_alike(covered, layers, set.includes)
    and is_choice_of(art_nails, set.art_nails)
    and fits(covered, set.includes, art_nails)
}

// Any other art nails that are as cheap are more in number, or come later.
pub spec fn is_first_choice(art_nails: [NailId], layers: [Layer], set: SetMenu) -> Bool {
  opaque

  every rival: List<Layer>, others: List<NailId> {
    if is_use_of(set, rival, others, layers) and owed(rival) <= owed(layers) {
      not is_preferred(others, art_nails)
    }
  }
}

// The first choice has fewer nails, or as many and the earlier one where they first differ.
spec fn is_preferred(a: [NailId], b: [NailId]) -> Bool {
  opaque

  a.size < b.size
    or (a.size == b.size and any at in 0..a.size {
      a[at].is_before(b[at]) and every earlier in 0..at { a[earlier] == b[earlier] }
    })
}

// The nails on which an `art_nail` allowance pays for something.
pub spec fn nails_with_art(layers: [Layer], set: SetMenu) -> [NailId] {
  all_nails.filter(nail => has_art(nail, layers, set))
}

spec fn has_art(nail: NailId, layers: [Layer], set: SetMenu) -> Bool {
  any layer in layers {
    layer.side == nail.side
      and layer.finger == nail.finger
      and layer.covered_by is some(at)
      and set.includes.get(at)?.per == :art_nail
  }
}

pub proof fn art_stays_on_its_nails(layers: [Layer], set: SetMenu, art_nails: [NailId]) {
  require fits(layers, set.includes, art_nails)
  claim nails_with_art(layers, set).size <= art_nails.size

  prove every layer in layers {
    if layer.covered_by is some(at) { drawn_on(layers, at, layer.nail()) > 0 }
  }

  pigeonhole(nails_with_art(layers, set), nail => nail, art_nails)
}

proof fn preference_is_transitive(a: [NailId], b: [NailId], c: [NailId]) {
  about is_preferred(a, b), is_preferred(b, c)
  claim if is_preferred(a, b) and is_preferred(b, c) { is_preferred(a, c) }
}

// It has some of the first `count` nails, and no others.
spec fn is_choice_among(nails: [NailId], most: Int, count: Int) -> Bool {
  nails.size > 0 and is_choice_of(nails, most) and every nail in nails { nail.position() < count }
}
