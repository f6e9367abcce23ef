// Prices an order from a menu.
must only panic explicitly

part proofs/pricing

import ./appointment { minutes_to_book }
import ./art
import ./bill { Bill, mark_free }
import ./cover { Layer, same_layers }
import ./lookup { buy_extra_time, look_up_artist, look_up_care, look_up_layers }
import ./menu { Menu, Total }
import ./order { Order }
import ./promises
import ./rules
import ./sets { Design, Offer, is_allowed }
import ./tax { tax_and_total }

pub data Quote {
  bill: Bill,
  offers: List<Offer>,  // One for each of the menu's sets.
  subtotal: Total,
  tax: Total,
  total: Total,    // What the customer pays, with tax.
  minutes: Total,  // How long an appointment to book.

  // If so, the tax is already in the bill, the offers and the subtotal.
  prices_include_tax: Bool = false,
}

// Fails with a MenuError if the menu contradicts itself, or with an OrderError.
pub fn quote(menu: Menu, order: Order) -> Quote {
  claim never panics
  claim terminates
  claim succeeds == (menu.is_sound() and rules.sells_everything(menu, order))
  claim if succeeds { promises.lists_the_order(result.bill, menu, order) }
  claim if succeeds { promises.has_the_best_design(result.bill, menu, order) }
  claim if succeeds { promises.gives_nothing_away(result.bill.design, menu) }
  claim if succeeds { promises.compares_the_sets(result, menu, order) }
  claim if succeeds { promises.has_the_right_subtotal(result, menu, order) }
  claim if succeeds { promises.has_the_right_tax(result, menu) }
  claim if succeeds { promises.is_booked_for(result.minutes, menu, order) }

  if menu.mistake() is some(mistake) { fail mistake }
  layers = look_up_layers(menu, order.requests(:layers))
  removals = look_up_care(:removal, menu.removals, order.requests(:removal))
  services = removals.map(item => item.service)
  (design, offers) = sets.choose(menu.sets, layers, services, order.first_visit)
  bill = Bill {
    removals: mark_free(removals, design.set),
    design,
    repairs: look_up_care(:repair, menu.repairs, order.requests(:repair)),
    extensions: look_up_care(:extension, menu.extensions, order.requests(:extension)),
    artist: look_up_artist(menu, order.artist),
    extra_time: buy_extra_time(menu, order.extra_minutes),
  }

  subtotal = bill.subtotal()
  (tax, total) = tax_and_total(subtotal, menu)
  minutes = minutes_to_book(bill, menu)

  proof design_is_as_ordered(bill.design, layers, menu, order)
  proof allowed_design_gives_nothing_away(bill.design, menu, order.first_visit)
  Quote { bill, offers, subtotal, tax, total, minutes, prices_include_tax: menu.prices_include_tax }
}
