// What `pricing.quote` promises. Each term here judges some part of a quote against the menu and
// the order. None of this is built into the program.
import ./bill { Bill, Care }
import ./cover { Layer, fits }
import ./menu { Allowance, Kind, Menu, Service, SetMenu, is_free_with }
import ./order { Finger, Order, Request, Side, Work, names_at }
import ./rules { blocks, minutes_of_work }
import ./sets { Design }

// The bill has each nail's layers, once each and in order, as the menu describes them.
pub spec fn lists_every_layer(layers: [Layer], menu: Menu, order: Order) -> Bool {
  layers.map(layer => layer.decoration.name) == order.wanted(:layers)
    and are_from_menu(layers, menu)
    and every side: Side, finger: Finger {
      names_at(requests_for(layers), side, finger) == order.nail(side, finger).layers
    }
}

pub spec fn are_from_menu(layers: [Layer], menu: Menu) -> Bool {
  every layer in layers {
    menu.decoration(layer.decoration.name) == some(layer.decoration)
  }
}

pub spec fn requests_for(layers: [Layer]) -> [Request] {
  layers.map(layer => Request {
    side: layer.side,
    finger: layer.finger,
    name: layer.decoration.name,
  })
}

// A covered layer's allowance either names it, or names nothing of its kind.
pub spec fn keeps_to_names(layers: [Layer], allowances: [Allowance], menu: Menu) -> Bool {
  every layer in layers {
    if layer.covered_by is some(at) and allowances.get(at) is some(allowance) {
      allowance.decorations.has(layer.decoration.name)
        or not names_one_of(allowance, layer.decoration.kind, menu)
    }
  }
}

spec fn names_one_of(allowance: Allowance, kind: Kind, menu: Menu) -> Bool {
  any entry in menu.decorations { entry.kind == kind and allowance.decorations.has(entry.name) }
}

pub proof fn sound_menu_keeps_to_names(design: Design, set: SetMenu, menu: Menu) {
  require menu.is_sound(), menu.sets.has(set)
  require are_from_menu(design.layers, menu), fits(design.layers, set.includes, design.art_nails)
  claim keeps_to_names(design.layers, set.includes, menu)
}

// The bill has all that was asked for besides the design, as the menu describes it, and no more.
pub spec fn lists_every_extra(bill: Bill, menu: Menu, order: Order) -> Bool {
  lists_care(bill.removals, menu.removals, order, :removal)
    and lists_care(bill.repairs, menu.repairs, order, :repair)
    and lists_care(bill.extensions, menu.extensions, order, :extension)
    and bill.artist?.name == order.artist
    and (if bill.artist is some(artist) { menu.artists.has(artist) } else { true })
    and bill.extra_time.minutes == blocks(menu, order) * (menu.extra_time?.minutes else 0)
    and bill.extra_time.price == blocks(menu, order) * (menu.extra_time?.price else 0)
}

spec fn lists_care(care: [Care], services: [Service], order: Order, work: Work) -> Bool {
  (every item in care { services.has(item.service) }) and every side: Side, finger: Finger {
    names_at(care_requests(care), side, finger) == order.nail(side, finger).wanted(work)
  }
}

pub spec fn care_requests(care: [Care]) -> [Request] {
  care.map(item => Request { side: item.side, finger: item.finger, name: item.service.name })
}

// A removal is free just when the bill's set names it. A repair or an extension never is.
pub spec fn frees_named_removals(bill: Bill) -> Bool {
  (every item in bill.removals { item.is_free == is_free_with(bill.design.set, item.service) })
    and every item in bill.repairs + bill.extensions { not item.is_free }
}

// The appointment is the fewest whole slots that hold all the work.
pub spec fn is_booked_for(minutes: Int, menu: Menu, order: Order) -> Bool {
  work = minutes_of_work(menu, order)
  work <= minutes < work + menu.slot_minutes and minutes % menu.slot_minutes == 0
}
