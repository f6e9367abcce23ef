// Prices an order from a menu.
must only panic explicitly

import ./art
import ./cover { Layer, owed }
import ./menu { Artist, Menu, Minutes, Period, Section, Service, SetMenu, Total, is_free_with }
import ./order { Finger, Order, Request, Side }
import ./rules
import ./sets {
  Design, Offer, agrees_with, compares, cost, is_allowed, is_cheapest, is_in_turn, net_cost,
  shows_savings, waived,
}

// A removal, a repair or an extension on one nail.
pub data Care {
  side: Side,
  finger: Finger,
  service: Service,
  is_free: Bool = false,  // It's a removal that comes with the set.
}

// The whole blocks of time that were bought.
pub data ExtraTime { minutes: Total = 0, price: Total = 0 }
  where 0 <= minutes <= 1 << 57 and 0 <= price <= 1 << 119,  // All that Minutes and Yen allow.
    minutes > 0 or price == 0

// Everything that the customer pays for.
pub data Bill {
  design: Design,
  removals: List<Care>,
  repairs: List<Care>,
  extensions: List<Care>,
  artist: Artist?,
  extra_time: ExtraTime,
}

pub data Quote {
  bill: Bill,
  offers: List<Offer>,  // One for each of the menu's sets.
  subtotal: Total,
  tax: Total,
  total: Total,    // What the customer pays, with tax.
  minutes: Total,  // How long an appointment to book.

  // If so, the tax is already in the bill, the offers and the subtotal.
  prices_include_tax: Bool = false,
}

// The order asks for something that the salon doesn't sell.
pub type OrderError = not_on_menu(Section, Text) | no_extra_time

pub OrderError is Shown {
  fn text(self) -> Text {
    match self {
      :not_on_menu(section, name) => "the menu has no {section.name} \"{name}\""
      :no_extra_time => "the menu has no price for extra time"
    }
  }
}

// Fails with a MenuError if the menu contradicts itself, or with an OrderError.
pub fn quote(menu: Menu, order: Order) -> Quote {
  spec to_remove = rules.removals_of(menu, order)
  claim never panics
  claim terminates
  claim succeeds == (menu.is_sound() and rules.sells_everything(menu, order))
  claim if succeeds {
    rules.lists_every_layer(result.bill.design.layers, menu, order)
  }

  claim if succeeds { rules.lists_every_extra(result.bill, menu, order) }
  claim if succeeds { rules.frees_named_removals(result.bill) }
  claim if succeeds { result.subtotal == rules.sum_of(result.bill) }
  claim if succeeds { is_allowed(result.bill.design, menu.sets, order.first_visit) }
  claim if succeeds {
    is_cheapest(result.bill.design, menu.sets, to_remove, order.first_visit)
  }

  claim if succeeds {
    compares(result.offers, menu.sets, result.bill.design.layers, order.first_visit)
  }

  claim if succeeds { shows_savings(result.offers, menu.sets, to_remove) }
  claim if succeeds { agrees_with(result.offers, result.bill.design, to_remove) }
  claim if succeeds { is_in_turn(result.bill.design) }

  claim if succeeds {
    result.subtotal == net_cost(result.bill.design, to_remove) + rules.price_of_extras(menu, order)
  }

  claim if succeeds and not menu.prices_include_tax {
    result.total == result.subtotal * (100 + menu.tax_percent) / 100
      and result.total == result.subtotal + result.tax
  }

  claim if succeeds and menu.prices_include_tax {
    result.total == result.subtotal
      and result.tax == result.total * menu.tax_percent / (100 + menu.tax_percent)
  }

  claim if succeeds { result.prices_include_tax == menu.prices_include_tax }
  claim if succeeds { rules.is_booked_for(result.minutes, menu, order) }

  // Whatever the sets say, the salon never pays the customer, and a set never costs extra.
  claim if succeeds {
    0 <= cost(result.bill.design) <= result.subtotal
      and result.subtotal <= rules.list_price(menu, order) + rules.price_of_extras(menu, order)
  }

  // The salon never gives away art on more nails than the set sells.
  claim if succeeds and result.bill.design.set is some(set) {
    art.nails_with_art(result.bill.design.layers, set).size <= set.art_nails
  } by {
    if result.bill.design.set is some(chosen) {
      art.art_stays_on_its_nails(result.bill.design.layers, chosen, result.bill.design.art_nails)
    }
  }

  // An allowance that names one painting never gives away another that it doesn't name, and the
  // same goes for colors and stones.
  claim if succeeds and result.bill.design.set is some(set) {
    rules.keeps_to_names(result.bill.design.layers, set.includes, menu)
  } by {
    if result.bill.design.set is some(chosen) {
      rules.sound_menu_keeps_to_names(result.bill.design, chosen, menu)
    }
  }

  // Either way, the tax is never negative, nor more than the rate on what the salon keeps.
  claim if succeeds {
    0 <= 100 * result.tax <= menu.tax_percent * (result.total - result.tax)
  }

  if menu.mistake() is some(mistake) { fail mistake }
  layers = look_up_layers(menu, order.requests(:layers))
  prove owed(layers) == rules.list_price(menu, order) by {
    sum_same(
      layers,
      layer => if layer.covered_by is none { layer.decoration.price } else { 0 },
      layer => menu.decoration(layer.decoration.name)?.price else 0,
    )
  }

  removals = look_up_care(:removal, menu.removals, order.requests(:removal))
  services = removals.map(item => item.service)
  (design, offers) = sets.choose(menu.sets, layers, services, order.first_visit)
  prove rules.requests_for(design.layers) == rules.requests_for(layers)
  prove rules.lists_every_layer(design.layers, menu, order)
  prove design.layers.sum(layer => layer.decoration.minutes)
      == order.wanted(:layers).sum(name => menu.decoration(name)?.minutes else 0) by {
    sum_same(
      design.layers,
      layer => layer.decoration.minutes,
      layer => menu.decoration(layer.decoration.name)?.minutes else 0,
    )
  }

  bill = Bill {
    removals: mark_free(removals, design.set),
    design,
    repairs: look_up_care(:repair, menu.repairs, order.requests(:repair)),
    extensions: look_up_care(:extension, menu.extensions, order.requests(:extension)),
    artist: look_up_artist(menu, order.artist),
    extra_time: buy_extra_time(menu, order.extra_minutes),
  }

  subtotal = bill.subtotal()
  (tax, total) = tax_and_total(subtotal, menu)
  minutes = whole_slots(menu.base_minutes + bill.minutes(), menu.slot_minutes)
  Quote { bill, offers, subtotal, tax, total, minutes, prices_include_tax: menu.prices_include_tax }
}

fn mark_free(removals: [Care], chosen: SetMenu?) -> List<Care> {
  spec services = removals.map(item => item.service)
  claim result.map(item => item.service) == services
  claim rules.care_requests(result) == rules.care_requests(removals)
  claim every item in result { item.is_free == is_free_with(chosen, item.service) }
  claim rules.owed_for(result)
    == removals.sum(item => item.service.price) - waived(chosen, services)
  claim result.sum(item => item.service.minutes) == removals.sum(item => item.service.minutes)

  removals.map(item => Care { ..item, is_free: chosen is some(set) and set.waives(item.service) })
}

fn Bill.subtotal(self) -> Total {
  claim 0 <= result <= 1 << 120

  care = care_price(@removals) + care_price(@repairs) + care_price(@extensions)
  @design.price() + care + (@artist?.surcharge else 0) + @extra_time.price
}

fn care_price(care: [Care]) -> Total {
  claim result == rules.owed_for(care)
  claim 0 <= result <= 1 << 111

  care.sum(item => if item.is_free { 0 } else { i128(item.service.price) })
}

fn tax_and_total(subtotal: Total, menu: Menu) -> (Total, Total) {
  require 0 <= subtotal <= 1 << 120

  percent = menu.tax_percent
  if menu.prices_include_tax { return (subtotal * percent / (100 + percent), subtotal) }
  tax = subtotal * percent / 100
  (tax, subtotal + tax)
}

// A layer or a removal takes just as long when a set pays for it.
fn Bill.minutes(self) -> Total {
  care = care_minutes(@removals) + care_minutes(@repairs) + care_minutes(@extensions)
  @design.layers.sum(layer => i128(layer.decoration.minutes)) + care + @extra_time.minutes
}

fn care_minutes(care: [Care]) -> Total {
  claim 0 <= result <= 1 << 111

  care.sum(item => i128(item.service.minutes))
}

fn whole_slots(minutes: Total, slot: Period) -> Total { (minutes + slot - 1) / slot * slot }

fn look_up_layers(menu: Menu, requests: [Request]) -> List<Layer> {
  claim succeeds == every request in requests { menu.sells(request.name) }
  claim if succeeds {
    rules.requests_for(result) == requests and rules.are_from_menu(result, menu)
  }

  claim if succeeds {
    every layer in result { layer.covered_by is none }
  }

  var layers = List<Layer>()
  for request in requests {
    decoration =
      menu.decoration(request.name) else fail OrderError.not_on_menu(:decoration, request.name)
    layers.push(Layer { side: request.side, finger: request.finger, decoration })
  }

  layers
}

fn look_up_care(section: Section, services: [Service], requests: [Request]) -> List<Care> {
  spec names = requests.map(request => request.name)
  claim succeeds == rules.offers_all(services, names)
  claim if succeeds {
    rules.care_requests(result) == requests and every item in result { services.has(item.service) }
  }

  claim if succeeds {
    result.map(item => item.service) == rules.services_named(services, names)
      and every item in result { not item.is_free }
  }

  claim if succeeds {
    result.sum(item => item.service.price) == rules.price_of(services, names)
      and rules.owed_for(result) == rules.price_of(services, names)
  }

  claim if succeeds {
    result.sum(item => item.service.minutes) == rules.minutes_of(services, names)
  }

  var care = List<Care>()
  for request in requests {
    service = services.first_where(entry => entry.name == request.name)
      else fail OrderError.not_on_menu(section, request.name)
    care.push(Care { side: request.side, finger: request.finger, service })
  }

  care
}

fn look_up_artist(menu: Menu, requested: Text?) -> Artist? {
  name = try requested
  artist = menu.artists.first_where(entry => entry.name == name)
    else fail OrderError.not_on_menu(:artist, name)
  artist
}

fn buy_extra_time(menu: Menu, wanted: Minutes) -> ExtraTime {
  if wanted == 0 { return ExtraTime {} }
  block = menu.extra_time else fail OrderError.no_extra_time
  count = i128(wanted.ceil_div(block.minutes))
  ExtraTime { minutes: count * block.minutes, price: count * block.price }
}
