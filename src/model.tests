// Compares whole quotes with a slow model that tries every way to bill a design. The model is
// written from the rules, and calls none of the library's functions.
import random { Rng }
import ./menu { Allowance, Artist, Decoration, Kind, Menu, Service, SetMenu, TimeBlock }
import ./order { Hand, Nail, Order }
import ./pricing { quote }

// There are few names and few prices, so that overlaps and ties are common.
const names: List<Text> = ["a", "b", "c", "d", "e"]

fn some_names(edit rng: Rng, one_in: Int) -> List<Text> {
  names.filter(_ => rng.below(one_in) == 0)
}

fn maybe_name(edit rng: Rng) -> Text? {
  if rng.below(4) == 0 { names[rng.below(5)] } else { none }
}

fn random_services(edit rng: Rng) -> List<Service> {
  names.map(name => Service { name, price: rng.below(999), minutes: rng.below(9) })
}

fn random_set(edit rng: Rng, name: Str) -> SetMenu {
  SetMenu {
    name,
    price: rng.below(8) * 100,
    includes: List.filled_by(rng.below(4), _ => Allowance {
      count: rng.below(4),
      kinds: Kind.all.filter(_ => rng.below(4) == 0),
      decorations: some_names(edit rng, 4) + [names[rng.below(5)]],
    }),
    first_visit_only: rng.below(4) == 0,
    max_colors: if rng.below(3) == 0 { rng.below(3) } else { none },
    not_with: some_names(edit rng, 12),
  }
}

fn random_menu(edit rng: Rng) -> Menu {
  Menu {
    decorations: names.map(name => Decoration {
      name,
      kind: Kind.all[rng.below(3)],
      price: rng.below(6) * 100,
      minutes: rng.below(9),
    }),
    sets: some_names(edit rng, 2).map(name => random_set(edit rng, name)),
    removals: random_services(edit rng),
    repairs: random_services(edit rng),
    extensions: random_services(edit rng),
    artists: names.map(name => Artist { name, surcharge: rng.below(999) }),
    extra_time: TimeBlock { minutes: 1 + rng.below(20), price: rng.below(999) },
    tax_percent: rng.below(21),
    base_minutes: rng.below(30),
    slot_minutes: 1 + rng.below(30),
  }
}

fn random_order(edit rng: Rng) -> Order {
  var nails = List.filled_by(10, _ => Nail {
    existing: maybe_name(edit rng),
    damage: maybe_name(edit rng),
    extension: maybe_name(edit rng),
  })

  for _ in 0..rng.below(9) { nails[rng.below(10)].layers.push(names[rng.below(5)]) }
  Order {
    left: hand_of(nails[..5]),
    right: hand_of(nails[5..]),
    first_visit: rng.below(2) == 0,
    artist: maybe_name(edit rng),
    extra_minutes: rng.below(3) * rng.below(20),
  }
}

fn hand_of(nails: [Nail]) -> Hand {
  Hand { thumb: nails[0], index: nails[1], middle: nails[2], ring: nails[3], little: nails[4] }
}

fn nails_of(hand: Hand) -> List<Nail> {
  [hand.thumb, hand.index, hand.middle, hand.ring, hand.little]
}

fn position(name: Str) -> Size {
  names.find_where(known => known == name) else panic("a known name")
}

fn least_left_to_pay(design: [Decoration], allowances: [Allowance]) -> Int {
  first = design.first() else return 0
  var least = first.price + least_left_to_pay(design[1..], allowances)
  for at, allowance in allowances {
    is_listed = allowance.kinds.has(first.kind) or allowance.decorations.has(first.name)
    if allowance.count == 0 or not is_listed { continue }
    var left = copy allowances
    left[at].count -= 1
    least = min(least, least_left_to_pay(design[1..], left))
  }

  least
}

data Expected { set: Text?, total: Int, minutes: Int }

fn model(salon: Menu, wanted: Order) -> Expected {
  nails = nails_of(wanted.left) + nails_of(wanted.right)
  design = nails.flat_map(nail => nail.layers).map(name => salon.decorations[position(name)])
  colors = salon.decorations.count(entry => entry.kind == :color and design.has(entry))

  var options = List<(Text?, Int)>()
  for set in salon.sets {
    if set.first_visit_only and not wanted.first_visit { continue }
    if set.max_colors is some(most) and colors > most { continue }
    if design.any(entry => set.not_with.has(entry.name)) { continue }
    options.push((set.name, set.price + least_left_to_pay(design, set.includes)))
  }

  options.push((none, design.sum(entry => entry.price)))
  options.sort_by(option => option.1)

  var services = List<Service>()
  for nail in nails {
    if nail.existing is some(name) { services.push(salon.removals[position(name)]) }
    if nail.damage is some(name) { services.push(salon.repairs[position(name)]) }
    if nail.extension is some(name) { services.push(salon.extensions[position(name)]) }
  }

  var price = options[0].1 + services.sum(service => service.price), extra = 0
  if wanted.artist is some(name) { price += salon.artists[position(name)].surcharge }
  block = salon.extra_time else panic("every random menu sells extra time")
  while extra < wanted.extra_minutes {
    extra += block.minutes
    price += block.price
  }

  var minutes = salon.base_minutes + extra + design.sum(entry => entry.minutes)
  minutes += services.sum(service => service.minutes)
  while minutes % salon.slot_minutes != 0 { minutes += 1 }
  Expected { set: options[0].0, total: price * (100 + salon.tax_percent) / 100, minutes }
}

test "a quote matches the model, with the hands either way round" {
  var rng = random.new(7)
  for _ in 0..2000 {
    salon = random_menu(edit rng)
    wanted = random_order(edit rng)
    expected = model(salon, wanted)
    for either in [wanted, wanted.with_hands_swapped()] {
      priced = quote(salon, either)
      expect priced.bill.design.set?.name == expected.set
      expect priced.total == expected.total
      expect priced.minutes == expected.minutes
    }
  }
}
