// Compares whole quotes with a slow model that tries every way to bill a design. The model is
// written from the rules, and calls none of the library's functions.
import random { Rng }
import ./menu { Allowance, Artist, Decoration, Kind, Menu, Per, Service, SetMenu, TimeBlock }
import ./order { Hand, Nail, Order }
import ./pricing { Quote, quote }
import ./receipt { receipt }

// There are few names and few prices, so that overlaps and ties are common.
const names: List<Text> = ["a", "b", "c", "d", "e"]

// Menus that only count over both hands, and menus that count in any way.
const sorts_of_allowance: List<List<Per>> = [[:design], Per.all.map(per => per)]

fn some_names(edit rng: Rng, one_in: Int) -> List<Text> {
  names.filter(_ => rng.below(one_in) == 0)
}

fn maybe_name(edit rng: Rng) -> Text? {
  if rng.below(4) == 0 { names[rng.below(5)] } else { none }
}

fn random_services(edit rng: Rng) -> List<Service> {
  names.map(name => Service { name, price: rng.below(999), minutes: rng.below(9) })
}

fn random_set(edit rng: Rng, name: Str, sorts: [Per]) -> SetMenu {
  includes = List.filled_by(rng.below(4), _ => Allowance {
    count: rng.below(4),
    kinds: Kind.all.filter(_ => rng.below(4) == 0),
    decorations: some_names(edit rng, 4) + [names[rng.below(5)]],
    per: sorts[rng.below(sorts.size)],
  })

  has_art = includes.any(allowance => allowance.per == :art_nail)
  SetMenu {
    name,
    price: rng.below(8) * 100,
    includes,
    art_nails: if has_art { [1, 1, 2, 2, 3, 10][rng.below(6)] } else { 0 },
    first_visit_only: rng.below(4) == 0,
    max_colors: if rng.below(3) == 0 { rng.below(3) } else { none },
    not_with: some_names(edit rng, 12),
  }
}

// Its allowances may name decorations of their own kinds.
fn random_draft(edit rng: Rng, prices_include_tax: Bool, sorts: [Per]) -> Menu {
  Menu {
    decorations: names.map(name => Decoration {
      name,
      kind: Kind.all[rng.below(3)],
      price: rng.below(6) * 100,
      minutes: rng.below(9),
    }),
    sets: some_names(edit rng, 2).map(name => random_set(edit rng, name, sorts)),
    removals: random_services(edit rng),
    repairs: random_services(edit rng),
    extensions: random_services(edit rng),
    artists: names.map(name => Artist { name, surcharge: rng.below(999) }),
    extra_time: TimeBlock { minutes: 1 + rng.below(20), price: rng.below(999) },
    tax_percent: rng.below(21),
    prices_include_tax,
    base_minutes: rng.below(30),
    slot_minutes: 1 + rng.below(30),
  }
}

fn random_menu(edit rng: Rng, prices_include_tax: Bool, sorts: [Per]) -> Menu {
  var salon = random_draft(edit rng, prices_include_tax, sorts)
  for edit set in salon.sets {
    for edit allowance in set.includes {
      allowance.decorations = allowance.decorations.filter(
        name => not allowance.kinds.has(salon.decorations[position(name)].kind)
      )
    }
  }

  salon
}

fn random_order(edit rng: Rng) -> Order {
  var nails = List.filled_by(10, _ => Nail {
    existing: maybe_name(edit rng),
    damage: maybe_name(edit rng),
    extension: maybe_name(edit rng),
  })

  // Half of the designs are crowded onto a few nails.
  used = if rng.below(2) == 0 {
    List.filled_by(10, at => at)
  } else {
    List.filled_by(3, _ => rng.below(10))
  }

  for _ in 0..rng.below(9) {
    nails[used[rng.below(used.size)]].layers.push(names[rng.below(5)])
  }

  Order {
    left: hand_of(nails[..5]),
    right: hand_of(nails[5..]),
    first_visit: rng.below(2) == 0,
    artist: maybe_name(edit rng),
    extra_minutes: rng.below(3) * rng.below(20),
  }
}

fn hand_of(nails: [Nail]) -> Hand {
  Hand { thumb: nails[0], index: nails[1], middle: nails[2], ring: nails[3], little: nails[4] }
}

fn nails_of(hand: Hand) -> List<Nail> {
  [hand.thumb, hand.index, hand.middle, hand.ring, hand.little]
}

fn position(name: Str) -> Size {
  names.find_where(known => known == name) else panic("a known name")
}

// A layer, on a nail from 0 to 9.
data Placed { nail: Int, entry: Decoration }

// What's left of an allowance, for these nails to share.
data Pool { nails: List<Int>, allowance: Allowance }

const ten_nails: List<Int> = List.filled_by(10, at => at)

fn pools_of(allowances: [Allowance], art_nails: [Int]) -> List<Pool> {
  var pools = List<Pool>()
  for allowance in allowances {
    match allowance.per {
      :design => pools.push(Pool { nails: ten_nails, allowance })
      :nail => pools += ten_nails.map(nail => Pool { nails: [nail], allowance })
      :art_nail => pools += art_nails.map(nail => Pool { nails: [nail], allowance })
    }
  }

  pools
}

fn least_left_to_pay(design: [Placed], take pools: List<Pool>) -> Int {
  try_all(design, edit pools)
}

fn try_all(design: [Placed], edit pools: List<Pool>) -> Int {
  first = design.first() else return 0
  var least = first.entry.price + try_all(design[1..], edit pools)
  for at in 0..pools.size {
    if not pools[at].can_take(first) { continue }
    pools[at].allowance.count -= 1
    least = min(least, try_all(design[1..], edit pools))
    pools[at].allowance.count += 1
  }

  least
}

fn Pool.can_take(self, layer: Placed) -> Bool {
  @allowance.count > 0
    and @nails.has(layer.nail)
    and (@allowance.kinds.has(layer.entry.kind) or @allowance.decorations.has(layer.entry.name))
}

// Returns what's left to pay, and the art nails. A bare nail is never among the fewest.
fn best_choice(design: [Placed], set: SetMenu) -> (Int, List<Int>) {
  used = ten_nails.filter(nail => design.any(layer => layer.nail == nail))
  var tried = List<(Int, Int, List<Int>)>()
  for bits in 0..(1 << used.size) {
    art_nails = ten_nails.filter(at => ((bits >> at) & 1) == 1).map(at => used[at])
    if art_nails.size > set.art_nails { continue }
    left = least_left_to_pay(design, pools_of(set.includes, art_nails))
    tried.push((left, art_nails.size, art_nails))
  }

  tried.sort()
  (tried[0].0, tried[0].2)
}

fn can_cover(design: [Placed], pools: List<Pool>) -> Bool {
  at_one_yen =
    design.map(layer => Placed { ..layer, entry: Decoration { ..layer.entry, price: 1 } })
  least_left_to_pay(at_one_yen, pools) == 0
}

// Covers each layer that can still be covered, taking the dearest first, and then the earliest.
fn covered_positions(design: [Placed], pools: List<Pool>) -> List<Int> {
  var covered = List<Int>()
  for at in List.filled_by(design.size, at => at).sorted_by(at => (-design[at].entry.price, at)) {
    if can_cover((covered + [at]).map(other => design[other]), pools) { covered.push(at) }
  }

  covered
}

fn reason_against(set: SetMenu, design: [Decoration], is_first_visit: Bool) -> Text? {
  colors = names.count(name => design.any(entry => entry.kind == :color and entry.name == name))
  if set.first_visit_only and not is_first_visit { return "only for a first visit" }
  if set.max_colors is some(most) and colors > most {
    return if most == 1 { "at most 1 color" } else { "at most {most} colors" }
  }

  design.first_where(entry => set.not_with.has(entry.name)).map(entry => "not with {entry.name}")
}

const places: List<Text> = ["left", "right"].flat_map(
  side => ["thumb", "index", "middle", "ring", "little"].map(finger => "{side} {finger}")
)

fn yen(amount: Int) -> Text { "¥{amount.with_commas()}" }

fn is_free(removal: Text, chosen: SetMenu?) -> Bool {
  chosen is some(set) and set.free_removals.any(name => name == removal)
}

fn removal_charge(salon: Menu, nails: [Nail], set: SetMenu?) -> Int {
  charged = nails.filter_map(nail => nail.existing).filter(name => not is_free(name, set))
  charged.sum(name => salon.removals[position(name)].price)
}

// The receipt has " | " between its columns.
data Expected { set: Text?, tax: Int, total: Int, minutes: Int, receipt: List<Text> }

fn model(salon: Menu, wanted: Order) -> Expected {
  nails = nails_of(wanted.left) + nails_of(wanted.right)
  design = nails.flat_map(nail => nail.layers).map(name => salon.decorations[position(name)])
  var placed = List<Placed>()
  for at, nail in nails {
    for name in nail.layers {
      placed.push(Placed { nail: at, entry: salon.decorations[position(name)] })
    }
  }

  var options = List<(SetMenu?, Int)>(), comparison = List<Text>()
  for set in salon.sets {
    if reason_against(set, design, wanted.first_visit) is some(reason) {
      comparison.push("{set.name} | {reason}")
      continue
    }

    under_set = set.price + best_choice(placed, set).0
    options.push((set, under_set))
    saved = removal_charge(salon, nails, none) - removal_charge(salon, nails, set)
    note = if saved == 0 { "" } else { " | saves {yen(saved)} on removal" }
    comparison.push("{set.name} | {yen(under_set)}{note}")
  }

  options.push((none, design.sum(entry => entry.price)))
  options.sort_by(option => option.1 + removal_charge(salon, nails, option.0))
  chosen = options[0].0

  var rows = List<Text>()
  if chosen is some(set) { rows.push("Set | {set.name} | {yen(set.price)}") }
  art_nails: List<Int> = if chosen is some(set) { best_choice(placed, set).1 } else { [] }
  rows += art_nails.map(nail => "Art nail | {places[nail]} | in set")
  covered = covered_positions(placed, pools_of(chosen?.includes else [], art_nails))
  var next = 0
  for at, nail in nails {
    for name in nail.layers {
      amount = if covered.has(next) { "in set" } else { yen(design[next].price) }
      rows.push("{places[at]} | {name} | {amount}")
      next += 1
    }
  }

  var services = List<Service>()
  for (label, listed, asked) in [
    ("removal", salon.removals, nails.map(nail => nail.existing)),
    ("repair", salon.repairs, nails.map(nail => nail.damage)),
    ("extension", salon.extensions, nails.map(nail => nail.extension)),
  ] {
    for at, request in asked {
      name = request else continue
      service = listed[position(name)]
      if label == "removal" and is_free(name, chosen) {
        services.push(Service { ..service, price: 0 })
        rows.push("{places[at]} | {label}: {name} | in set")
      } else {
        services.push(service)
        rows.push("{places[at]} | {label}: {name} | {yen(service.price)}")
      }
    }
  }

  block = salon.extra_time else panic("every random menu sells extra time")
  var extra = 0, extra_price = 0
  while extra < wanted.extra_minutes {
    extra += block.minutes
    extra_price += block.price
  }

  if extra > 0 { rows.push("Extra time | {extra} min | {yen(extra_price)}") }
  var price = options[0].1 + services.sum(service => service.price) + extra_price
  if wanted.artist is some(name) {
    price += salon.artists[position(name)].surcharge
    rows.push("Artist | {name} | {yen(salon.artists[position(name)].surcharge)}")
  }

  var minutes = salon.base_minutes + extra + design.sum(entry => entry.minutes)
  minutes += services.sum(service => service.minutes)
  while minutes % salon.slot_minutes != 0 { minutes += 1 }

  rate = salon.tax_percent
  total = if salon.prices_include_tax { price } else { price * (100 + rate) / 100 }
  tax = if salon.prices_include_tax { total * rate / (100 + rate) } else { total - price }
  (tax_label, heading) = if salon.prices_include_tax {
    ("Tax included", "This design under each set, with tax:")
  } else {
    ("Tax", "This design under each set, before tax:")
  }

  rows += ["", "Subtotal | {yen(price)}", "{tax_label} | {yen(tax)}", "Total | {yen(total)}"]
  rows.push("Appointment | {minutes} min")
  if not comparison.is_empty() { rows += ["", heading] }
  Expected { set: chosen?.name, tax, total, minutes, receipt: rows + comparison }
}

fn columns(line: Str) -> Text {
  line.split_text("  ").map(cell => cell.trim()).filter(cell => not cell.is_empty()).join(" | ")
}

test "a quote matches the model, with the hands either way round" {
  prices_include_tax = each(false, true)
  sorts = each(sorts_of_allowance)
  var rng = random.new(7)
  for _ in 0..2000 {
    salon = random_menu(edit rng, prices_include_tax, sorts)
    wanted = random_order(edit rng)
    expected = model(salon, wanted)
    for either in [wanted, wanted.with_hands_swapped()] {
      priced = quote(salon, either)
      expect priced.bill.design.set?.name == expected.set
      expect priced.tax == expected.tax
      expect priced.total == expected.total
      expect priced.minutes == expected.minutes
    }
  }
}

test "whether prices include tax has no bearing on the bill, the comparison or the appointment" {
  sorts = each(sorts_of_allowance)
  var rng = random.new(9)
  for _ in 0..500 {
    salon = random_menu(edit rng, prices_include_tax: false, sorts: sorts)
    wanted = random_order(edit rng)
    added = quote(salon, wanted)
    included = quote(Menu { ..salon, prices_include_tax: true }, wanted)
    expect included
      == Quote { ..added, tax: included.tax, total: added.subtotal, prices_include_tax: true }
  }
}

test "every line of the printed receipt matches the model" {
  prices_include_tax = each(false, true)
  sorts = each(sorts_of_allowance)
  var rng = random.new(8)
  for _ in 0..1000 {
    salon = random_menu(edit rng, prices_include_tax, sorts)
    wanted = random_order(edit rng)
    expect receipt(quote(salon, wanted)).lines().map(columns) == model(salon, wanted).receipt
  }
}

test "the art nails match the model's where their allowances overlap with others" {
  var rng = random.new(10), with_several = 0
  for _ in 0..1000 {
    includes = [Per.art_nail, :design, Per.all[rng.below(3)]].map(per => Allowance {
      count: 1 + rng.below(2),
      decorations: some_names(edit rng, 2) + [names[rng.below(5)]],
      per,
    })

    set = SetMenu { name: "art", price: 0, includes, art_nails: 1 + rng.below(5) }
    salon = Menu { ..random_menu(edit rng, false, [:design]), sets: [set] }
    wanted = random_order(edit rng)
    priced = quote(salon, wanted)
    expect receipt(priced).lines().map(columns) == model(salon, wanted).receipt
    with_several += Int(priced.bill.design.art_nails.size > 1)
  }

  expect with_several > 50
}

test "sets with free removals match the model, with the hands either way round" {
  prices_include_tax = each(false, true)
  sorts = each(sorts_of_allowance)
  var rng = random.new(11), won_by_removals = 0
  for _ in 0..500 {
    without = random_menu(edit rng, prices_include_tax, sorts)
    var salon = copy without
    for edit removal in salon.removals { removal.price = rng.below(6) * 100 }
    for edit set in salon.sets {
      set.free_removals = some_names(edit rng, 3) + some_names(edit rng, 3)
    }

    wanted = random_order(edit rng)
    priced = quote(salon, wanted)
    expect receipt(priced).lines().map(columns) == model(salon, wanted).receipt
    expect quote(salon, wanted.with_hands_swapped()).total == priced.total

    all_charged = quote(without, wanted)
    expect priced.minutes == all_charged.minutes
    won_by_removals += Int(priced.bill.design.set?.name != all_charged.bill.design.set?.name)
  }

  expect won_by_removals > 50
}

// Each decoration that's named beside its own kind, in the order written.
fn needless_names(salon: Menu) -> List<(Text, Text, Kind)> {
  var found = List<(Text, Text, Kind)>()
  for set in salon.sets {
    for allowance in set.includes {
      for name in allowance.decorations {
        kind = salon.decorations[position(name)].kind
        if allowance.kinds.has(kind) { found.push((set.name, name, kind)) }
      }
    }
  }

  found
}

test "a menu is refused for the first name that's beside its own kind, or else is priced" {
  var rng = random.new(12), refused = 0
  for _ in 0..1000 {
    salon = random_draft(edit rng, false, Per.all)
    wanted = random_order(edit rng)
    if needless_names(salon).first() is some((set, name, kind)) {
      expect quote(salon, wanted) fails :covered_by_kind(set, name, kind)
      refused += 1
    } else {
      expect quote(salon, wanted).total == model(salon, wanted).total
    }
  }

  expect 100 < refused < 900
}
