// Chooses between the menu's sets and individual prices.
//
// The search for the cheapest bill starts here, and each step calls the ones below it:
//
// 1. `sets.choose` tries each set that the customer is eligible for, and keeps the cheapest.
// 2. `art.best_art` tries each choice of one set's art nails.
// 3. `Chart.best_cover`, in chart.stet, covers the layers for one such choice. It turns each layer
//    into a piece and each allowance into quotas, and reads the answer back.
// 4. `quotas.solve` seats the pieces in the quotas, in two steps:
//    - `search.run_search` finds the seats, and keeps track of them in a `seating.Seating`.
//    - `certificate.shows_cheapest` checks that no other seats are cheaper.
//
// Steps 1 to 3 speak of layers and allowances, in the terms of cover.stet. Step 4 knows only
// pieces, quotas and seats, in the terms of quotas.stet. proofs/chart.stet shows that the two
// agree.
must only panic explicitly

import ./art { best_art, is_choice_of, is_first_choice, is_use_of }
import ./bounds { max_sum }
import ./cover {
  Layer, are_alike, fits, is_covered_in_turn, likeness_ignores_cover, owed, same_decorations,
  same_layers, total_charge,
}
import ./menu { Service, SetMenu, Total, is_free_with }
import ./order { NailId }

// One way to bill the layers: under a set, or at individual prices if there's none.
pub data Design { set: SetMenu?, layers: List<Layer>, art_nails: List<NailId> = [] }

pub fn Design.price(self) -> Total {
  claim result == cost(self)

  i128(@set?.price else 0) + total_charge(@layers)
}

pub spec fn cost(design: Design) -> Int {
  if design.set is some(set) { set.price + owed(design.layers) } else { owed(design.layers) }
}

pub spec fn waived(set: SetMenu?, removals: [Service]) -> Int {
  removals.sum(removal => if is_free_with(set, removal) { removal.price } else { 0 })
}

// The part of the subtotal that depends on how the design is billed.
pub spec fn net_cost(design: Design, removals: [Service]) -> Int {
  cost(design) - waived(design.set, removals)
}

// The salon may bill a customer this way.
pub spec fn is_allowed(design: Design, sets: [SetMenu], is_first_visit: Bool) -> Bool {
  if design.set is some(set) {
    sets.has(set)
      and is_eligible(set, design.layers, is_first_visit)
      and is_choice_of(design.art_nails, set.art_nails)
      and fits(design.layers, set.includes, design.art_nails)
  } else {
    design.art_nails.is_empty() and every layer in design.layers { layer.covered_by is none }
  }
}

// No allowed way to bill the same design costs less, and a set wins a tie with no set.
pub spec fn is_cheapest_design(
  design: Design,
  sets: [SetMenu],
  removals: [Service],
  is_first_visit: Bool,
) -> Bool {
  every rival: Design {
    if is_bill_for(rival, design.layers) and is_allowed(rival, sets, is_first_visit) {
      beats(design, rival, removals)
    }
  }
}

pub spec fn is_bill_for(design: Design, layers: [Layer]) -> Bool {
  if design.set is some(set) {
    are_alike(design.layers, layers, set.includes)
  } else {
    same_decorations(design.layers, layers)
  }
}

pub spec fn is_in_turn(design: Design) -> Bool {
  if design.set is some(set) {
    is_first_choice(design.art_nails, design.layers, set)
      and is_covered_in_turn(design.layers, set.includes, design.art_nails)
  } else {
    true
  }
}

spec fn beats(design: Design, rival: Design, removals: [Service]) -> Bool {
  if design.set is none and rival.set is not none {
    net_cost(design, removals) < net_cost(rival, removals)
  } else {
    net_cost(design, removals) <= net_cost(rival, removals)
  }
}

spec fn is_eligible(set: SetMenu, layers: [Layer], is_first_visit: Bool) -> Bool {
  (is_first_visit or not set.first_visit_only)
    and (if set.max_colors is some(most) { colors_in(layers).size() <= most } else { true })
    and every layer in layers { not set.not_with.has(layer.decoration.name) }
}

spec fn colors_in(layers: [Layer]) -> SpecSet<Text> {
  SpecSet.of(
    layers.filter(layer => layer.decoration.kind == :color).map(layer => layer.decoration.name)
  )
}

// Why a customer can't have a set.
pub type Obstacle = first_visit_only | too_many_colors(allowed: Size) | not_with(Text)

// What came of trying a set, so that the artist can explain the choice.
pub data Offer {
  set: Text,
  outcome: Outcome,           // Its price is the design's alone.
  removal_saving: Total = 0,  // What the removals that it would make free cost otherwise.
}

pub type Outcome = priced(Total) | ineligible(Obstacle)

// The reason that's given is a true one.
spec fn rules_out(obstacle: Obstacle, set: SetMenu, layers: [Layer], is_first_visit: Bool) -> Bool {
  match obstacle {
    :first_visit_only => set.first_visit_only and not is_first_visit
    :too_many_colors(most) => set.max_colors == some(most) and colors_in(layers).size() > most
    :not_with(name) => set.not_with.has(name)
      and any layer in layers { layer.decoration.name == name }
  }
}

// The layers can be had for this price under the set, and not for less.
spec fn is_price_under(price: Int, set: SetMenu, layers: [Layer]) -> Bool {
  (any covered: List<Layer>, art_nails: List<NailId> {
    same_layers(covered, layers)
      and is_choice_of(art_nails, set.art_nails)
      and fits(covered, set.includes, art_nails)
      and price == set.price + owed(covered)
  })
    and every rival: List<Layer>, art_nails: List<NailId> {
      if is_use_of(set, rival, art_nails, layers) { price <= set.price + owed(rival) }
    }
}

spec fn is_offer_for(offer: Offer, set: SetMenu, layers: [Layer], is_first_visit: Bool) -> Bool {
  offer.set == set.name and match offer.outcome {
    :priced(price) =>
      is_eligible(set, layers, is_first_visit) and is_price_under(price, set, layers)
    :ineligible(reason) => rules_out(reason, set, layers, is_first_visit)
  }
}

// Each set is shown once, in the menu's order, with its own lowest price or why it's ruled out.
pub spec fn compares(
  offers: [Offer],
  sets: [SetMenu],
  layers: [Layer],
  is_first_visit: Bool,
) -> Bool {
  offers.size == sets.size
    and every at in 0..sets.size { is_offer_for(offers[at], sets[at], layers, is_first_visit) }
}

// Each set is shown with what it would save on the removals, which is nothing if it's ruled out.
pub spec fn shows_savings(offers: [Offer], sets: [SetMenu], removals: [Service]) -> Bool {
  offers.size == sets.size and every at in 0..sets.size {
    offers[at].removal_saving
      == if offers[at].outcome is :priced(_) { waived(sets[at], removals) } else { 0 }
  }
}

// With the savings taken off, the comparison agrees with the bill: it shows nothing lower, and the
// chosen set is the first that's shown at the price that's billed.
pub spec fn agrees_with(offers: [Offer], design: Design, removals: [Service]) -> Bool {
  billed = net_cost(design, removals)
  (every offer in offers {
    if offer.outcome is :priced(price) { billed <= price - offer.removal_saving }
  }) and offers.first_where(offer => is_priced_at(offer, billed))?.set == design.set?.name
}

spec fn is_priced_at(offer: Offer, price: Int) -> Bool {
  offer.outcome is :priced(shown) and shown - offer.removal_saving == price
}

pub fn obstacle(set: SetMenu, layers: [Layer], is_first_visit: Bool) -> Obstacle? {
  claim (result is none) == is_eligible(set, layers, is_first_visit)
  claim if result is some(reason) { rules_out(reason, set, layers, is_first_visit) }

  if set.first_visit_only and not is_first_visit { return :first_visit_only }
  if set.max_colors is some(allowed) and color_count(layers) > allowed {
    return :too_many_colors(allowed)
  }

  excluded = try layers.first_where(layer => set.not_with.has(layer.decoration.name))
  :not_with(excluded.decoration.name)
}

fn color_count(layers: [Layer]) -> Size {
  claim result == colors_in(layers).size()

  colors = layers.filter(layer => layer.decoration.kind == :color)
  Set.of(colors.map(layer => layer.decoration.name)).size
}

fn saving_on(removals: [Service], set: SetMenu) -> Total {
  claim result == waived(set, removals)
  claim 0 <= result <= max_sum

  removals.sum(removal => if set.waives(removal) { i128(removal.price) } else { 0 })
}

// Returns the way to bill the layers that leaves the least to pay for them and the removals, and an
// offer for each set. A set wins a tie with individual prices, and the earlier set wins a tie with
// a later one.
pub fn choose(
  sets: [SetMenu],
  layers: [Layer],
  removals: [Service],
  is_first_visit: Bool,
) -> (Design, List<Offer>) {
  proved require every layer in layers { layer.covered_by is none }
  claim same_layers(result.0.layers, layers) and net_cost(result.0, removals) <= owed(layers)
  claim is_allowed(result.0, sets, is_first_visit)
  claim is_cheapest_design(result.0, sets, removals, is_first_visit)
  claim compares(result.1, sets, result.0.layers, is_first_visit)
  claim shows_savings(result.1, sets, removals)
  claim agrees_with(result.1, result.0, removals) and is_in_turn(result.0)

  var best = Design { set: none, layers }, offers = List<Offer>()
  var lowest = best.price()  // The best design's price, less what it saves on removals.
  proof individual_prices_are_fixed(layers)
  for at, set in sets {
    invariant compares(offers, sets[..at], layers, is_first_visit)
    invariant shows_savings(offers, sets[..at], removals)
    invariant lowest == net_cost(best, removals)
    invariant every rival: Design {
      if is_bill_for(rival, layers) and is_allowed(rival, sets[..at], is_first_visit) {
        beats(best, rival, removals)
      }
    }

    prove every rival: Design {
      if same_decorations(rival.layers, layers) {
        is_eligible(set, rival.layers, is_first_visit) == is_eligible(set, layers, is_first_visit)
      }
    } by {
      eligibility_ignores_fingers(set, rival.layers, layers, is_first_visit)
    }

    if obstacle(set, layers, is_first_visit) is some(reason) {
      offers.push(Offer { set: set.name, outcome: :ineligible(reason) })
      continue
    }

    (art_nails, covered) = best_art(set, layers)
    design = Design { set, layers: covered, art_nails }
    proof likeness_ignores_cover(design.layers, layers)
    price = design.price()
    removal_saving = saving_on(removals, set)
    offers.push(Offer { set: set.name, outcome: :priced(price), removal_saving })
    net = price - removal_saving
    if net < lowest or (net == lowest and best.set is none) {
      best = design
      lowest = net
    }
  }

  prove every at in 0..sets.size {
    is_offer_for(offers[at], sets[at], best.layers, is_first_visit)
  } by {
    offer_ignores_cover(offers[at], sets[at], best.layers, layers, is_first_visit)
  }

  proof likeness_ignores_cover(best.layers, layers)
  (best, offers)
}

proof fn offer_ignores_cover(
  offer: Offer,
  set: SetMenu,
  a: [Layer],
  b: [Layer],
  is_first_visit: Bool,
) {
  require same_layers(a, b)
  require is_offer_for(offer, set, b, is_first_visit)
  claim is_offer_for(offer, set, a, is_first_visit)

  likeness_ignores_cover(a, b)
  eligibility_ignores_fingers(set, a, b, is_first_visit)
  has_no_more_colors(b, a)
}

proof fn individual_prices_are_fixed(layers: [Layer]) {
  require every layer in layers { layer.covered_by is none }
  claim every rival: Design {
    if same_decorations(rival.layers, layers)
        and (every layer in rival.layers { layer.covered_by is none }) {
      owed(rival.layers) == owed(layers)
    }
  } by {
    permutation_sum(
      rival.layers.map(layer => layer.decoration),
      layers.map(layer => layer.decoration),
      decoration => decoration.price,
    )
  }
}

pub proof fn eligibility_ignores_fingers(
  set: SetMenu,
  a: [Layer],
  b: [Layer],
  is_first_visit: Bool,
) {
  require same_decorations(a, b)
  claim is_eligible(set, a, is_first_visit) == is_eligible(set, b, is_first_visit)

  has_no_more_colors(a, b)
  has_no_more_colors(b, a)
}

proof fn has_no_more_colors(a: [Layer], b: [Layer]) {
  require every layer in a {
    any other in b { other.decoration == layer.decoration }
  }

  claim colors_in(a).size() <= colors_in(b).size()

  prove every name in colors_in(a).keys() { colors_in(b).has(name) }

  pigeonhole(colors_in(a).keys(), name => name, colors_in(b).keys())
}
