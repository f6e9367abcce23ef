// Draws the menus and orders on which model.tests compares the library with the model.
import random { Rng }
import ./menu { Allowance, Artist, Decoration, Kind, Menu, Per, Service, SetMenu, TimeBlock }
import ./order { Hand, Nail, Order }

// There are few names and few prices, so that overlaps and ties are common.
const names: List<Text> = ["a", "b", "c", "d", "e"]

// Menus that only count over both hands, and menus that count in any way.
pub const sorts_of_allowance: List<List<Per>> = [[:design], Per.all.map(per => per)]

pub fn any_name(edit rng: Rng) -> Text { names[rng.below(names.size)] }

pub fn some_names(edit rng: Rng, one_in: Int) -> List<Text> {
  names.filter(_ => rng.below(one_in) == 0)
}

fn maybe_name(edit rng: Rng) -> Text? {
  if rng.below(4) == 0 { any_name(edit rng) } else { none }
}

// Half of the lists have round prices, so that what a set saves on removal can bring about a tie.
fn random_services(edit rng: Rng) -> List<Service> {
  are_round = rng.below(2) == 0
  names.map(name => Service {
    name,
    price: if are_round { rng.below(6) * 100 } else { rng.below(999) },
    minutes: rng.below(9),
  })
}

// One set in three has none. The others may list a name twice.
fn random_free_removals(edit rng: Rng) -> List<Text> {
  if rng.below(3) == 0 { [] } else { some_names(edit rng, 3) + some_names(edit rng, 3) }
}

fn random_set(edit rng: Rng, name: Str, sorts: [Per]) -> SetMenu {
  includes = List.filled_by(rng.below(4), _ => Allowance {
    count: rng.below(4),
    kinds: Kind.all.filter(_ => rng.below(4) == 0),
    decorations: some_names(edit rng, 4) + [any_name(edit rng)],
    per: sorts[rng.below(sorts.size)],
  })

  has_art = includes.any(allowance => allowance.per == :art_nail)
  SetMenu {
    name,
    price: rng.below(8) * 100,
    includes,
    art_nails: if has_art { [1, 1, 2, 2, 3, 10][rng.below(6)] } else { 0 },
    first_visit_only: rng.below(4) == 0,
    max_colors: if rng.below(3) == 0 { rng.below(3) } else { none },
    not_with: some_names(edit rng, 12),
    free_removals: random_free_removals(edit rng),
  }
}

// A menu as a salon might first write it. An allowance's kinds and names are drawn separately, so
// it may name a decoration of one of its own kinds, and be refused. It has no other mistake.
pub fn random_draft(edit rng: Rng, prices_include_tax: Bool, sorts: [Per]) -> Menu {
  Menu {
    decorations: names.map(name => Decoration {
      name,
      kind: Kind.all[rng.below(3)],
      price: rng.below(6) * 100,
      minutes: rng.below(9),
    }),
    sets: some_names(edit rng, 2).map(name => random_set(edit rng, name, sorts)),
    removals: random_services(edit rng),
    repairs: random_services(edit rng),
    extensions: random_services(edit rng),
    artists: names.map(name => Artist { name, surcharge: rng.below(999) }),
    extra_time: TimeBlock { minutes: 1 + rng.below(20), price: rng.below(999) },
    tax_percent: rng.below(21),
    prices_include_tax,
    base_minutes: rng.below(30),
    slot_minutes: 1 + rng.below(30),
  }
}

// A draft with those names taken out, so that it's always accepted. Tests that need a price use
// this.
pub fn random_menu(edit rng: Rng, prices_include_tax: Bool, sorts: [Per]) -> Menu {
  var salon = random_draft(edit rng, prices_include_tax, sorts)
  kind_of = Map.of(salon.decorations, entry => (entry.name, entry.kind))
  for edit set in salon.sets {
    for edit allowance in set.includes {
      allowance.decorations = allowance.decorations.filter(
        name => not allowance.kinds.any(kind => kind_of.get(name) == kind)
      )
    }
  }

  salon
}

pub fn random_order(edit rng: Rng) -> Order {
  var nails = List.filled_by(10, _ => Nail {
    existing: maybe_name(edit rng),
    damage: maybe_name(edit rng),
    extension: maybe_name(edit rng),
  })

  // Half of the designs are crowded onto a few nails.
  used = if rng.below(2) == 0 {
    List.filled_by(10, at => at)
  } else {
    List.filled_by(3, _ => rng.below(10))
  }

  for _ in 0..rng.below(9) {
    nails[used[rng.below(used.size)]].layers.push(any_name(edit rng))
  }

  Order {
    left: hand_of(nails[..5]),
    right: hand_of(nails[5..]),
    first_visit: rng.below(2) == 0,
    artist: maybe_name(edit rng),
    extra_minutes: rng.below(3) * rng.below(20),
  }
}

fn hand_of(nails: [Nail]) -> Hand {
  Hand { thumb: nails[0], index: nails[1], middle: nails[2], ring: nails[3], little: nails[4] }
}
