// Finds each thing that an order asks for on the menu, or refuses the order.
must only panic explicitly

import ./bill { Care, ExtraTime, owed_for_care }
import ./cover { Layer }
import ./menu { Artist, Menu, Minutes, Section, Service }
import ./order { Request }
import ./promises
import ./rules

// The order asks for something that the salon doesn't sell.
pub type OrderError = not_on_menu(Section, Text) | no_extra_time

pub OrderError is Shown {
  fn text(self) -> Text {
    match self {
      :not_on_menu(section, name) => "the menu has no {section.name} \"{name}\""
      :no_extra_time => "the menu has no price for extra time"
    }
  }
}

pub fn look_up_layers(menu: Menu, requests: [Request]) -> List<Layer> {
  claim succeeds == every request in requests { menu.sells(request.name) }
  claim if succeeds {
    promises.requests_for(result) == requests and promises.are_from_menu(result, menu)
  }

  claim if succeeds {
    every layer in result { layer.covered_by is none }
  }

  var layers = List<Layer>()
  for request in requests {
    decoration =
      menu.decoration(request.name) else fail OrderError.not_on_menu(:decoration, request.name)
    layers.push(Layer { side: request.side, finger: request.finger, decoration })
  }

  layers
}

pub fn look_up_care(section: Section, services: [Service], requests: [Request]) -> List<Care> {
  spec names = requests.map(request => request.name)
  claim succeeds == rules.offers_all(services, names)
  claim if succeeds {
    promises.care_requests(result) == requests
      and every item in result { services.has(item.service) }
  }

  claim if succeeds {
    result.map(item => item.service) == rules.services_named(services, names)
      and every item in result { not item.is_free }
  }

  claim if succeeds {
    result.sum(item => item.service.price) == rules.price_of(services, names)
      and owed_for_care(result) == rules.price_of(services, names)
  }

  claim if succeeds {
    result.sum(item => item.service.minutes) == rules.minutes_of(services, names)
  }

  var care = List<Care>()
  for request in requests {
    service = services.first_where(entry => entry.name == request.name)
      else fail OrderError.not_on_menu(section, request.name)
    care.push(Care { side: request.side, finger: request.finger, service })
  }

  care
}

pub fn look_up_artist(menu: Menu, requested: Text?) -> Artist? {
  name = try requested
  artist = menu.artists.first_where(entry => entry.name == name)
    else fail OrderError.not_on_menu(:artist, name)
  artist
}

pub fn buy_extra_time(menu: Menu, wanted: Minutes) -> ExtraTime {
  if wanted == 0 { return ExtraTime {} }
  block = menu.extra_time else fail OrderError.no_extra_time
  count = i128(wanted.ceil_div(block.minutes))
  ExtraTime { minutes: count * block.minutes, price: count * block.price }
}
