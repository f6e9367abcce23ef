// Prices an order from a menu.
must only panic explicitly

import ./appointment { minutes_to_book }
import ./art
import ./bill { Bill, mark_free, sum_of }
import ./cover { owed }
import ./lookup { buy_extra_time, look_up_artist, look_up_care, look_up_layers }
import ./menu { Menu, Total }
import ./order { Order }
import ./promises
import ./rules
import ./sets {
  Design, Offer, agrees_with, compares, cost, is_allowed, is_cheapest, is_in_turn, net_cost,
  shows_savings,
}
import ./tax { tax_and_total }

pub data Quote {
  bill: Bill,
  offers: List<Offer>,  // One for each of the menu's sets.
  subtotal: Total,
  tax: Total,
  total: Total,    // What the customer pays, with tax.
  minutes: Total,  // How long an appointment to book.

  // If so, the tax is already in the bill, the offers and the subtotal.
  prices_include_tax: Bool = false,
}

// Fails with a MenuError if the menu contradicts itself, or with an OrderError.
pub fn quote(menu: Menu, order: Order) -> Quote {
  spec to_remove = rules.removals_of(menu, order)
  claim never panics
  claim terminates
  claim succeeds == (menu.is_sound() and rules.sells_everything(menu, order))
  claim if succeeds {
    promises.lists_every_layer(result.bill.design.layers, menu, order)
  }

  claim if succeeds { promises.lists_every_extra(result.bill, menu, order) }
  claim if succeeds { promises.frees_named_removals(result.bill) }
  claim if succeeds { result.subtotal == sum_of(result.bill) }
  claim if succeeds { is_allowed(result.bill.design, menu.sets, order.first_visit) }
  claim if succeeds {
    is_cheapest(result.bill.design, menu.sets, to_remove, order.first_visit)
  }

  claim if succeeds {
    compares(result.offers, menu.sets, result.bill.design.layers, order.first_visit)
  }

  claim if succeeds { shows_savings(result.offers, menu.sets, to_remove) }
  claim if succeeds { agrees_with(result.offers, result.bill.design, to_remove) }
  claim if succeeds { is_in_turn(result.bill.design) }

  claim if succeeds {
    result.subtotal == net_cost(result.bill.design, to_remove) + rules.price_of_extras(menu, order)
  }

  claim if succeeds and not menu.prices_include_tax {
    result.total == result.subtotal * (100 + menu.tax_percent) / 100
      and result.total == result.subtotal + result.tax
  }

  claim if succeeds and menu.prices_include_tax {
    result.total == result.subtotal
      and result.tax == result.total * menu.tax_percent / (100 + menu.tax_percent)
  }

  claim if succeeds { result.prices_include_tax == menu.prices_include_tax }
  claim if succeeds { promises.is_booked_for(result.minutes, menu, order) }

  // Whatever the sets say, the salon never pays the customer, and a set never costs extra.
  claim if succeeds {
    0 <= cost(result.bill.design) <= result.subtotal
      and result.subtotal <= rules.list_price(menu, order) + rules.price_of_extras(menu, order)
  }

  // The salon never gives away art on more nails than the set sells.
  claim if succeeds and result.bill.design.set is some(set) {
    art.nails_with_art(result.bill.design.layers, set).size <= set.art_nails
  } by {
    if result.bill.design.set is some(chosen) {
      art.art_stays_on_its_nails(result.bill.design.layers, chosen, result.bill.design.art_nails)
    }
  }

  // An allowance that names one painting never gives away another that it doesn't name, and the
  // same goes for colors and stones.
  claim if succeeds and result.bill.design.set is some(set) {
    promises.keeps_to_names(result.bill.design.layers, set.includes, menu)
  } by {
    if result.bill.design.set is some(chosen) {
      promises.sound_menu_keeps_to_names(result.bill.design, chosen, menu)
    }
  }

  // Either way, the tax is never negative, nor more than the rate on what the salon keeps.
  claim if succeeds {
    0 <= 100 * result.tax <= menu.tax_percent * (result.total - result.tax)
  }

  if menu.mistake() is some(mistake) { fail mistake }
  layers = look_up_layers(menu, order.requests(:layers))
  prove owed(layers) == rules.list_price(menu, order) by {
    sum_same(
      layers,
      layer => if layer.covered_by is none { layer.decoration.price } else { 0 },
      layer => menu.decoration(layer.decoration.name)?.price else 0,
    )
  }

  removals = look_up_care(:removal, menu.removals, order.requests(:removal))
  services = removals.map(item => item.service)
  (design, offers) = sets.choose(menu.sets, layers, services, order.first_visit)
  prove promises.requests_for(design.layers) == promises.requests_for(layers)
  prove promises.lists_every_layer(design.layers, menu, order)
  prove design.layers.sum(layer => layer.decoration.minutes)
      == order.wanted(:layers).sum(name => menu.decoration(name)?.minutes else 0) by {
    sum_same(
      design.layers,
      layer => layer.decoration.minutes,
      layer => menu.decoration(layer.decoration.name)?.minutes else 0,
    )
  }

  bill = Bill {
    removals: mark_free(removals, design.set),
    design,
    repairs: look_up_care(:repair, menu.repairs, order.requests(:repair)),
    extensions: look_up_care(:extension, menu.extensions, order.requests(:extension)),
    artist: look_up_artist(menu, order.artist),
    extra_time: buy_extra_time(menu, order.extra_minutes),
  }

  subtotal = bill.subtotal()
  (tax, total) = tax_and_total(subtotal, menu)
  minutes = minutes_to_book(bill, menu)
  Quote { bill, offers, subtotal, tax, total, minutes, prices_include_tax: menu.prices_include_tax }
}
