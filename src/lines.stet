// Turns a bill into the lines of its receipt.
must only panic explicitly

import ./bill { Bill, Care, owed_for_care, sum_of }
import ./cover { Layer, owed }
import ./menu { Total }
import ./order { Finger, NailId, Request, Side, Work }

pub type Item =
  | set(Text)
  | art_nail(NailId)
  | nail(Work, Request)
  | extra_time(minutes: Total)
  | artist(Text)

pub data Line {
  item: Item,
  charge: Total?,  // It's none for an art nail, a layer that the set covers, or a free removal.
}

type Topic = set | art_nails | nail(Work) | extra_time | artist

// In the receipt's order.
const topics: List<Topic> = [
  :set,
  :art_nails,
  :nail(:layers),
  :nail(:removal),
  :nail(:repair),
  :nail(:extension),
  :extra_time,
  :artist,
]

pub fn itemize(bill: Bill) -> List<Line> {
  claim charged(result) == sum_of(bill)  // That's a quote's subtotal.
  claim every topic: Topic { shows(about(result, topic), bill, topic) }

  var lines = List<Line>()
  for done, next in topics {
    invariant charged(lines) == topics[..done].sum(topic => share(bill, topic))
    invariant every topic: Topic {
      if topics[..done].has(topic) {
        shows(about(lines, topic), bill, topic)
      } else {
        about(lines, topic).is_empty()
      }
    }

    lines += lines_about(bill, next)
  }

  lines
}

fn lines_about(bill: Bill, topic: Topic) -> List<Line> {
  claim shows(result, bill, topic) and charged(result) == share(bill, topic)
  claim every other: Topic {
    about(result, other) == if other == topic { result[..] } else { [] }
  }

  match topic {
    :set => {
      set = bill.design.set else return []
      [Line { item: :set(set.name), charge: set.price }]
    }
    :art_nails => bill.design.art_nails.map(nail => Line { item: :art_nail(nail), charge: none })
    :nail(:layers) => layer_lines(bill.design.layers)
    :nail(:removal) => care_lines(:removal, bill.removals)
    :nail(:repair) => care_lines(:repair, bill.repairs)
    :nail(:extension) => care_lines(:extension, bill.extensions)
    :extra_time => {
      if bill.extra_time.minutes == 0 { return [] }
      [Line { item: :extra_time(bill.extra_time.minutes), charge: bill.extra_time.price }]
    }
    :artist => {
      artist = bill.artist else return []
      [Line { item: :artist(artist.name), charge: artist.surcharge }]
    }
  }
}

fn layer_lines(layers: [Layer]) -> List<Line> {
  claim charged(result) == owed(layers) and shows_layers(result, layers)

  layers.map(layer => Line {
    item: :nail(:layers, Request {
      side: layer.side,
      finger: layer.finger,
      name: layer.decoration.name,
    }),
    charge: if layer.covered_by is none { i128(layer.decoration.price) } else { none },
  })
}

fn care_lines(work: Work, care: [Care]) -> List<Line> {
  claim charged(result) == owed_for_care(care) and shows_care(result, care)

  care.map(item => Line {
    item: :nail(work, Request { side: item.side, finger: item.finger, name: item.service.name }),
    charge: if item.is_free { none } else { i128(item.service.price) },
  })
}

spec fn charged(lines: [Line]) -> Int { lines.sum(line => line.charge else 0) }

spec fn topic_of(line: Line) -> Topic {
  match line.item {
    :set(_) => :set
    :art_nail(_) => :art_nails
    :nail(work, _) => :nail(work)
    :extra_time(_) => :extra_time
    :artist(_) => :artist
  }
}

spec fn about(lines: [Line], topic: Topic) -> [Line] {
  lines.filter(line => topic_of(line) == topic)
}

// These lines are the bill's entries on one topic: each once, on its own finger and at its own
// price, with nothing to pay for a covered layer or a free removal.
spec fn shows(lines: [Line], bill: Bill, topic: Topic) -> Bool {
  opaque

  match topic {
    :set => if bill.design.set is some(set) {
      is_one(lines, :set(set.name), set.price)
    } else {
      lines.is_empty()
    }
    :art_nails => shows_art_nails(lines, bill.design.art_nails)
    :nail(:layers) => shows_layers(lines, bill.design.layers)
    :nail(:removal) => shows_care(lines, bill.removals)
    :nail(:repair) => shows_care(lines, bill.repairs)
    :nail(:extension) => shows_care(lines, bill.extensions)
    :extra_time => if bill.extra_time.minutes > 0 {
      is_one(lines, :extra_time(bill.extra_time.minutes), bill.extra_time.price)
    } else {
      lines.is_empty()
    }
    :artist => if bill.artist is some(artist) {
      is_one(lines, :artist(artist.name), artist.surcharge)
    } else {
      lines.is_empty()
    }
  }
}

spec fn is_one(lines: [Line], item: Item, price: Int) -> Bool {
  lines.size == 1 and lines[0].item == item and lines[0].charge is some(charge) and charge == price
}

spec fn shows_art_nails(lines: [Line], nails: [NailId]) -> Bool {
  lines.size == nails.size and every at, nail in nails {
    lines[at].item == :art_nail(nail) and lines[at].charge is none
  }
}

spec fn shows_layers(lines: [Line], layers: [Layer]) -> Bool {
  lines.size == layers.size and every at, layer in layers {
    is_on(lines[at], layer.side, layer.finger, layer.decoration.name)
      and if lines[at].charge is some(charge) {
        layer.covered_by is none and charge == layer.decoration.price
      } else {
        layer.covered_by is not none
      }
  }
}

spec fn shows_care(lines: [Line], care: [Care]) -> Bool {
  lines.size == care.size and every at, item in care {
    is_on(lines[at], item.side, item.finger, item.service.name)
      and if lines[at].charge is some(charge) {
        not item.is_free and charge == item.service.price
      } else {
        item.is_free
      }
  }
}

spec fn is_on(line: Line, side: Side, finger: Finger, name: Text) -> Bool {
  line.item is :nail(_, request) and request == Request { side, finger, name }
}

spec fn share(bill: Bill, topic: Topic) -> Int {
  match topic {
    :set => bill.design.set?.price else 0
    :art_nails => 0
    :nail(:layers) => owed(bill.design.layers)
    :nail(:removal) => owed_for_care(bill.removals)
    :nail(:repair) => owed_for_care(bill.repairs)
    :nail(:extension) => owed_for_care(bill.extensions)
    :extra_time => bill.extra_time.price
    :artist => bill.artist?.surcharge else 0
  }
}
