// What an order comes to, worked out from the menu and the order alone. Claims judge the code by
// these terms, and none of this is built into the program. Those that read a quote are in
// promises.stet.
import ./menu { Menu, Service }
import ./order { Order }

pub spec fn sells_everything(menu: Menu, order: Order) -> Bool {
  (every name in order.wanted(:layers) { menu.sells(name) })
    and offers_all(menu.removals, order.wanted(:removal))
    and offers_all(menu.repairs, order.wanted(:repair))
    and offers_all(menu.extensions, order.wanted(:extension))
    and (order.artist is none or any artist in menu.artists { order.artist == some(artist.name) })
    and (order.extra_minutes == 0 or menu.extra_time is not none)
}

pub spec fn offers_all(services: [Service], names: [Text]) -> Bool {
  every name in names {
    any service in services { service.name == name }
  }
}

// The removals that are ordered, as the menu describes them.
pub spec fn removals_of(menu: Menu, order: Order) -> [Service] {
  services_named(menu.removals, order.wanted(:removal))
}

pub spec fn services_named(services: [Service], names: [Text]) -> [Service] {
  names.filter_map(name => services.first_where(service => service.name == name))
}

// The design at individual prices.
pub spec fn list_price(menu: Menu, order: Order) -> Int {
  order.wanted(:layers).sum(name => menu.decoration(name)?.price else 0)
}

// All that's added to the design's price, at the menu's prices, if no removal is free.
pub spec fn price_of_extras(menu: Menu, order: Order) -> Int {
  price_of(menu.removals, order.wanted(:removal))
    + price_of(menu.repairs, order.wanted(:repair))
    + price_of(menu.extensions, order.wanted(:extension))
    + (menu.artists.first_where(artist => order.artist == some(artist.name))?.surcharge else 0)
    + blocks(menu, order) * (menu.extra_time?.price else 0)
}

pub spec fn price_of(services: [Service], names: [Text]) -> Int {
  names.sum(name => services.first_where(service => service.name == name)?.price else 0)
}

pub spec fn minutes_of(services: [Service], names: [Text]) -> Int {
  names.sum(name => services.first_where(service => service.name == name)?.minutes else 0)
}

// The fewest blocks that hold the extra time.
pub spec fn blocks(menu: Menu, order: Order) -> Int {
  block = menu.extra_time else return 0
  (order.extra_minutes + block.minutes - 1) / block.minutes
}

pub spec fn minutes_of_work(menu: Menu, order: Order) -> Int {
  menu.base_minutes
    + order.wanted(:layers).sum(name => menu.decoration(name)?.minutes else 0)
    + minutes_of(menu.removals, order.wanted(:removal))
    + minutes_of(menu.repairs, order.wanted(:repair))
    + minutes_of(menu.extensions, order.wanted(:extension))
    + blocks(menu, order) * (menu.extra_time?.minutes else 0)
}
