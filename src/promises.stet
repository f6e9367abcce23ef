// What `pricing.quote` promises, subject by subject, and then the terms that those promises use.
// Each judges some part of a quote against the menu and the order. None of this is built into the
// program.
import ./art { nails_with_art }
import ./bill { Bill, Care, sum_of }
import ./cover { Layer }
import ./menu { Allowance, Kind, Menu, Service, is_free_with }
import ./order { Finger, Order, Request, Side, Work, names_at }
import ./pricing { Quote }
import ./rules { blocks, list_price, minutes_of_work, price_of_extras, removals_of }
import ./sets {
  Design, agrees_with, compares, cost, is_allowed, is_cheapest_design, is_in_turn, net_cost,
  shows_savings,
}

// The bill has just what was ordered, at the menu's prices, and the right removals are free.
pub spec fn lists_the_order(bill: Bill, menu: Menu, order: Order) -> Bool {
  lists_every_layer(bill.design.layers, menu, order)
    and lists_every_extra(bill, menu, order)
    and frees_named_removals(bill)
}

// The customer may have this design, none is cheaper, and ties are settled by the rules.
pub spec fn has_the_best_design(bill: Bill, menu: Menu, order: Order) -> Bool {
  is_allowed(bill.design, menu.sets, order.first_visit)
    and is_cheapest_design(bill.design, menu.sets, removals_of(menu, order), order.first_visit)
    and is_in_turn(bill.design)
}

// The salon never gives away art on more nails than the set sells. And an allowance that names one
// painting never gives away another that it doesn't name, and the same goes for colors and stones.
pub spec fn gives_nothing_away(design: Design, menu: Menu) -> Bool {
  set = design.set else return true
  nails_with_art(design.layers, set).size <= set.art_nails
    and keeps_to_names(design.layers, set.includes, menu)
}

// Each set is shown at its own lowest price or with a true reason against it, and the bill agrees.
pub spec fn compares_the_sets(quote: Quote, menu: Menu, order: Order) -> Bool {
  compares(quote.offers, menu.sets, quote.bill.design.layers, order.first_visit)
    and shows_savings(quote.offers, menu.sets, removals_of(menu, order))
    and agrees_with(quote.offers, quote.bill.design, removals_of(menu, order))
}

// The subtotal is what's on the bill, and is what the menu asks for this design and the extras.
// Whatever the sets say, the salon never pays the customer, and a set never costs extra.
pub spec fn has_the_right_subtotal(quote: Quote, menu: Menu, order: Order) -> Bool {
  design = quote.bill.design
  extras = price_of_extras(menu, order)
  quote.subtotal == sum_of(quote.bill)
    and quote.subtotal == net_cost(design, removals_of(menu, order)) + extras
    and 0 <= cost(design) <= quote.subtotal <= list_price(menu, order) + extras
}

// The tax is part of the posted prices or is added to them, as the menu says. Either way, it's
// never negative, nor more than the rate on what the salon keeps.
pub spec fn has_the_right_tax(quote: Quote, menu: Menu) -> Bool {
  rate = menu.tax_percent
  follows_the_rate = if menu.prices_include_tax {
    quote.total == quote.subtotal and quote.tax == quote.total * rate / (100 + rate)
  } else {
    quote.total == quote.subtotal * (100 + rate) / 100 and quote.total == quote.subtotal + quote.tax
  }

  follows_the_rate
    and quote.prices_include_tax == menu.prices_include_tax
    and 0 <= 100 * quote.tax <= rate * (quote.total - quote.tax)
}

// The appointment is the fewest whole slots that hold all the work.
pub spec fn is_booked_for(minutes: Int, menu: Menu, order: Order) -> Bool {
  work = minutes_of_work(menu, order)
  work <= minutes < work + menu.slot_minutes and minutes % menu.slot_minutes == 0
}

// The bill has each nail's layers, once each and in order, as the menu describes them.
pub spec fn lists_every_layer(layers: [Layer], menu: Menu, order: Order) -> Bool {
  layers.map(layer => layer.decoration.name) == order.wanted(:layers)
    and are_from_menu(layers, menu)
    and every side: Side, finger: Finger {
      names_at(requests_for(layers), side, finger) == order.nail(side, finger).layers
    }
}

pub spec fn are_from_menu(layers: [Layer], menu: Menu) -> Bool {
  every layer in layers {
    menu.decoration(layer.decoration.name) == some(layer.decoration)
  }
}

pub spec fn requests_for(layers: [Layer]) -> [Request] {
  layers.map(layer => Request {
    side: layer.side,
    finger: layer.finger,
    name: layer.decoration.name,
  })
}

// A covered layer's allowance either names it, or names nothing of its kind.
spec fn keeps_to_names(layers: [Layer], allowances: [Allowance], menu: Menu) -> Bool {
  every layer in layers {
    if layer.covered_by is some(at) and allowances.get(at) is some(allowance) {
      allowance.decorations.has(layer.decoration.name)
        or not names_one_of(allowance, layer.decoration.kind, menu)
    }
  }
}

spec fn names_one_of(allowance: Allowance, kind: Kind, menu: Menu) -> Bool {
  any entry in menu.decorations { entry.kind == kind and allowance.decorations.has(entry.name) }
}

// The bill has all that was asked for besides the design, as the menu describes it, and no more.
spec fn lists_every_extra(bill: Bill, menu: Menu, order: Order) -> Bool {
  lists_care(bill.removals, menu.removals, order, :removal)
    and lists_care(bill.repairs, menu.repairs, order, :repair)
    and lists_care(bill.extensions, menu.extensions, order, :extension)
    and bill.artist?.name == order.artist
    and (if bill.artist is some(artist) { menu.artists.has(artist) } else { true })
    and bill.extra_time.minutes == blocks(menu, order) * (menu.extra_time?.minutes else 0)
    and bill.extra_time.price == blocks(menu, order) * (menu.extra_time?.price else 0)
}

spec fn lists_care(care: [Care], services: [Service], order: Order, work: Work) -> Bool {
  (every item in care { services.has(item.service) }) and every side: Side, finger: Finger {
    names_at(care_requests(care), side, finger) == order.nail(side, finger).wanted(work)
  }
}

pub spec fn care_requests(care: [Care]) -> [Request] {
  care.map(item => Request { side: item.side, finger: item.finger, name: item.service.name })
}

// A removal is free just when the bill's set names it. A repair or an extension never is.
spec fn frees_named_removals(bill: Bill) -> Bool {
  (every item in bill.removals { item.is_free == is_free_with(bill.design.set, item.service) })
    and every item in bill.repairs + bill.extensions { not item.is_free }
}
