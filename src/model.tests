// Compares whole quotes with a slow model that tries every way to bill a design. The model is
// written from the rules, and calls none of the library's functions.
import random
import ./menu { Allowance, Artist, Decoration, Kind, Menu, Per, Service, SetMenu, TimeBlock }
import ./order { Hand, Nail, Order }
import ./pricing { Quote, quote }
import ./random_cases {
  any_name, random_draft, random_menu, random_order, some_names, sorts_of_allowance,
}
import ./receipt { receipt }

// The receipt has " | " between its columns.
data Expected { set: Text?, tax: Int, total: Int, minutes: Int, receipt: List<Text> }

fn model(salon: Menu, wanted: Order) -> Expected {
  visit = look_up(salon, wanted)
  options = options_for(visit, salon)
  chosen = cheapest(options, visit)
  extras = extra_rows(visit, chosen.set)
  subtotal = chosen.price + extras.sum(row => row.charge else 0)
  (tax, total) = tax_and_total(subtotal, salon)
  minutes = minutes_to_book(visit, salon)

  printed = (design_rows(visit.layers, chosen) + extras).map(row => row.printed())
    + [
      "",
      "Subtotal | {yen(subtotal)}",
      "{if salon.prices_include_tax { "Tax included" } else { "Tax" }} | {yen(tax)}",
      "Total | {yen(total)}",
      "Appointment | {minutes} min",
    ]
    + comparison(options, visit, salon)
  Expected { set: chosen.set?.name, tax, total, minutes, receipt: printed }
}

// An order, with each name looked up on the menu.
data Visit {
  layers: List<Placed>,
  removals: List<Job>,
  repairs: List<Job>,
  extensions: List<Job>,
  blocks: List<TimeBlock>,
  artist: Artist?,
  is_first: Bool,
}

// A layer or a service, on a nail from 0 to 9.
data Placed { nail: Int, entry: Decoration }
data Job { nail: Int, service: Service }

const ten_nails: List<Int> = List.filled_by(10, at => at)

fn look_up(salon: Menu, wanted: Order) -> Visit {
  nails = nails_of(wanted.left) + nails_of(wanted.right)
  Visit {
    layers: ten_nails.flat_map(nail => nails[nail].layers.map(name => Placed {
      nail,
      entry: decoration_named(salon, name),
    })),
    removals: jobs(nails.map(nail => nail.existing), salon.removals),
    repairs: jobs(nails.map(nail => nail.damage), salon.repairs),
    extensions: jobs(nails.map(nail => nail.extension), salon.extensions),
    blocks: blocks_for(wanted.extra_minutes, salon),
    artist: salon.artists.first_where(artist => wanted.artist == artist.name),
    is_first: wanted.first_visit,
  }
}

fn nails_of(hand: Hand) -> List<Nail> {
  [hand.thumb, hand.index, hand.middle, hand.ring, hand.little]
}

fn decoration_named(salon: Menu, name: Str) -> Decoration {
  salon.decorations.first_where(entry => entry.name == name) else panic("a known decoration")
}

// `asked` has what each nail needs, if anything.
fn jobs(asked: [Text?], services: [Service]) -> List<Job> {
  ten_nails.filter_map(nail => {
    name = try asked[nail]
    service = services.first_where(entry => entry.name == name) else panic("a known service")
    Job { nail, service }
  })
}

// Blocks are bought until they hold the extra time.
fn blocks_for(minutes: Int, salon: Menu) -> List<TimeBlock> {
  block = salon.extra_time else panic("every random menu sells extra time")
  var blocks = List<TimeBlock>()
  while blocks.size * block.minutes < minutes { blocks.push(block) }
  blocks
}

// One way to bill the design, at its lowest price.
data Option { set: SetMenu?, art_nails: List<Int>, price: Int }

// The eligible sets in the menu's order, and then individual prices.
fn options_for(visit: Visit, salon: Menu) -> List<Option> {
  eligible = salon.sets.filter(set => reason_against(set, visit, salon) is none)
  list_price = visit.layers.sum(layer => layer.entry.price)
  eligible.map(set => best_use(set, visit.layers))
    + [Option { set: none, art_nails: [], price: list_price }]
}

// The cheapest leaves the least to pay for the design and the removals. The earlier wins a tie.
fn cheapest(options: [Option], visit: Visit) -> Option {
  options.sorted_by(option => option.price + removal_charge(visit, option.set))[0]
}

fn reason_against(set: SetMenu, visit: Visit, salon: Menu) -> Text? {
  colors = salon.decorations.count(
    entry => entry.kind == :color and visit.layers.any(layer => layer.entry == entry)
  )

  if set.first_visit_only and not visit.is_first { return "only for a first visit" }
  if set.max_colors is some(most) and colors > most {
    return if most == 1 { "at most 1 color" } else { "at most {most} colors" }
  }

  excluded = try visit.layers.first_where(layer => set.not_with.has(layer.entry.name))
  "not with {excluded.entry.name}"
}

fn is_free(removal: Job, chosen: SetMenu?) -> Bool {
  chosen is some(set) and set.free_removals.any(name => name == removal.service.name)
}

fn removal_charge(visit: Visit, set: SetMenu?) -> Int {
  visit.removals.filter(job => not is_free(job, set)).sum(job => job.service.price)
}

// Tries every choice of art nails, and takes the cheapest, then the fewest, then the earliest. A
// bare nail is never among the fewest.
fn best_use(set: SetMenu, layers: [Placed]) -> Option {
  used = ten_nails.filter(nail => layers.any(layer => layer.nail == nail))
  var tried = List<(Int, Int, List<Int>)>()
  for bits in 0..(1 << used.size) {
    art_nails = ten_nails.filter(at => ((bits >> at) & 1) == 1).map(at => used[at])
    if art_nails.size > set.art_nails { continue }
    left = least_left_to_pay(layers, pools_of(set.includes, art_nails))
    tried.push((left, art_nails.size, art_nails))
  }

  tried.sort()
  Option { set, art_nails: tried[0].2, price: set.price + tried[0].0 }
}

// What's left of an allowance, for these nails to share.
data Pool { nails: List<Int>, allowance: Allowance }

fn pools_of(allowances: [Allowance], art_nails: [Int]) -> List<Pool> {
  var pools = List<Pool>()
  for allowance in allowances {
    match allowance.per {
      :design => pools.push(Pool { nails: ten_nails, allowance })
      :nail => pools += ten_nails.map(nail => Pool { nails: [nail], allowance })
      :art_nail => pools += art_nails.map(nail => Pool { nails: [nail], allowance })
    }
  }

  pools
}

fn Pool.can_take(self, layer: Placed) -> Bool {
  @allowance.count > 0
    and @nails.has(layer.nail)
    and (@allowance.kinds.has(layer.entry.kind) or @allowance.decorations.has(layer.entry.name))
}

fn least_left_to_pay(layers: [Placed], take pools: List<Pool>) -> Int {
  try_all(layers, edit pools)
}

fn try_all(layers: [Placed], edit pools: List<Pool>) -> Int {
  first = layers.first() else return 0
  var least = first.entry.price + try_all(layers[1..], edit pools)
  for at in 0..pools.size {
    if not pools[at].can_take(first) { continue }
    pools[at].allowance.count -= 1
    least = min(least, try_all(layers[1..], edit pools))
    pools[at].allowance.count += 1
  }

  least
}

// Covers each layer that can still be covered, taking the dearest first, and then the earliest.
fn covered_positions(layers: [Placed], pools: List<Pool>) -> List<Int> {
  var covered = List<Int>()
  for at in List.filled_by(layers.size, at => at).sorted_by(at => (-layers[at].entry.price, at)) {
    if can_cover((covered + [at]).map(other => layers[other]), pools) { covered.push(at) }
  }

  covered
}

fn can_cover(layers: [Placed], pools: List<Pool>) -> Bool {
  at_one_yen =
    layers.map(layer => Placed { ..layer, entry: Decoration { ..layer.entry, price: 1 } })
  least_left_to_pay(at_one_yen, pools) == 0
}

fn tax_and_total(subtotal: Int, salon: Menu) -> (Int, Int) {
  rate = salon.tax_percent
  if salon.prices_include_tax { return (subtotal * rate / (100 + rate), subtotal) }
  total = subtotal * (100 + rate) / 100
  (total - subtotal, total)
}

// All the work takes its time, whoever pays for it.
fn minutes_to_book(visit: Visit, salon: Menu) -> Int {
  var minutes = salon.base_minutes
    + visit.layers.sum(layer => layer.entry.minutes)
    + (visit.removals + visit.repairs + visit.extensions).sum(job => job.service.minutes)
    + visit.blocks.sum(block => block.minutes)
  while minutes % salon.slot_minutes != 0 { minutes += 1 }
  minutes
}

// A row of the bill. It has no charge if it's in the set.
data Row { heading: Text, detail: Text, charge: Int? }

fn Row.printed(self) -> Text {
  "{@heading} | {@detail} | {if @charge is some(amount) { yen(amount) } else { "in set" }}"
}

fn design_rows(layers: [Placed], chosen: Option) -> List<Row> {
  var rows = List<Row>()
  if chosen.set is some(set) {
    rows.push(Row { heading: "Set", detail: set.name, charge: set.price })
  }

  for nail in chosen.art_nails {
    rows.push(Row { heading: "Art nail", detail: places[nail], charge: none })
  }

  covered = covered_positions(layers, pools_of(chosen.set?.includes else [], chosen.art_nails))
  for at, layer in layers {
    charge: Int? = if covered.has(at) { none } else { layer.entry.price }
    rows.push(Row { heading: places[layer.nail], detail: layer.entry.name, charge })
  }

  rows
}

// Everything on the bill besides the design.
fn extra_rows(visit: Visit, chosen: SetMenu?) -> List<Row> {
  var rows = visit.removals.map(job => job_row("removal", job, is_in_set: is_free(job, chosen)))
    + visit.repairs.map(job => job_row("repair", job))
    + visit.extensions.map(job => job_row("extension", job))
  if not visit.blocks.is_empty() {
    detail = "{visit.blocks.sum(block => block.minutes)} min"
    rows.push(Row { heading: "Extra time", detail, charge: visit.blocks.sum(block => block.price) })
  }

  if visit.artist is some(artist) {
    rows.push(Row { heading: "Artist", detail: artist.name, charge: artist.surcharge })
  }

  rows
}

fn job_row(label: Str, job: Job, is_in_set: Bool = false) -> Row {
  charge: Int? = if is_in_set { none } else { job.service.price }
  Row { heading: places[job.nail], detail: "{label}: {job.service.name}", charge }
}

fn comparison(options: [Option], visit: Visit, salon: Menu) -> List<Text> {
  if salon.sets.is_empty() { return [] }
  basis = if salon.prices_include_tax { "with tax" } else { "before tax" }
  ["", "This design under each set, {basis}:"] + salon.sets.map(set => {
    if reason_against(set, visit, salon) is some(reason) { return "{set.name} | {reason}" }
    option = options.first_where(one => one.set == set) else panic("an eligible set is an option")
    saved = removal_charge(visit, none) - removal_charge(visit, set)
    note = if saved == 0 { "" } else { " | saves {yen(saved)} on removal" }
    "{set.name} | {yen(option.price)}{note}"
  })
}

const places: List<Text> = ["left", "right"].flat_map(
  side => ["thumb", "index", "middle", "ring", "little"].map(finger => "{side} {finger}")
)

fn yen(amount: Int) -> Text { "¥{amount.with_commas()}" }

fn columns(line: Str) -> Text {
  line.split_text("  ").map(cell => cell.trim()).filter(cell => not cell.is_empty()).join(" | ")
}

test "a quote matches the model, with the hands either way round" {
  prices_include_tax = each(false, true)
  sorts = each(sorts_of_allowance)
  var rng = random.new(7)
  for _ in 0..2000 {
    salon = random_menu(edit rng, prices_include_tax, sorts)
    wanted = random_order(edit rng)
    expected = model(salon, wanted)
    for either in [wanted, wanted.with_hands_swapped()] {
      priced = quote(salon, either)
      expect priced.bill.design.set?.name == expected.set
      expect priced.tax == expected.tax
      expect priced.total == expected.total
      expect priced.minutes == expected.minutes
    }
  }
}

test "whether prices include tax has no bearing on the bill, the comparison or the appointment" {
  sorts = each(sorts_of_allowance)
  var rng = random.new(9)
  for _ in 0..500 {
    salon = random_menu(edit rng, prices_include_tax: false, sorts: sorts)
    wanted = random_order(edit rng)
    added = quote(salon, wanted)
    included = quote(Menu { ..salon, prices_include_tax: true }, wanted)
    expect included
      == Quote { ..added, tax: included.tax, total: added.subtotal, prices_include_tax: true }
  }
}

test "every line of the printed receipt matches the model" {
  prices_include_tax = each(false, true)
  sorts = each(sorts_of_allowance)
  var rng = random.new(8)
  for _ in 0..1000 {
    salon = random_menu(edit rng, prices_include_tax, sorts)
    wanted = random_order(edit rng)
    expect receipt(quote(salon, wanted)).lines().map(columns) == model(salon, wanted).receipt
  }
}

test "the art nails match the model's where their allowances overlap with others" {
  var rng = random.new(10), with_several = 0
  for _ in 0..1000 {
    includes = [Per.art_nail, :design, Per.all[rng.below(3)]].map(per => Allowance {
      count: 1 + rng.below(2),
      decorations: some_names(edit rng, 2) + [any_name(edit rng)],
      per,
    })

    set = SetMenu { name: "art", price: 0, includes, art_nails: 1 + rng.below(5) }
    salon = Menu { ..random_menu(edit rng, false, [:design]), sets: [set] }
    wanted = random_order(edit rng)
    priced = quote(salon, wanted)
    expect receipt(priced).lines().map(columns) == model(salon, wanted).receipt
    with_several += Int(priced.bill.design.art_nails.size > 1)
  }

  expect with_several > 50
}

test "sets with free removals match the model, with the hands either way round" {
  prices_include_tax = each(false, true)
  sorts = each(sorts_of_allowance)
  var rng = random.new(11), won_by_removals = 0
  for _ in 0..500 {
    salon = random_menu(edit rng, prices_include_tax, sorts)
    wanted = random_order(edit rng)
    priced = quote(salon, wanted)
    expect receipt(priced).lines().map(columns) == model(salon, wanted).receipt
    expect quote(salon, wanted.with_hands_swapped()).total == priced.total

    sets = salon.sets.map(set => SetMenu { ..set, free_removals: [] })
    all_charged = quote(Menu { ..salon, sets }, wanted)
    expect priced.minutes == all_charged.minutes
    won_by_removals += Int(priced.bill.design.set?.name != all_charged.bill.design.set?.name)
  }

  expect won_by_removals > 50
}

// Each decoration that's named beside its own kind, in the order written.
fn needless_names(salon: Menu) -> List<(Text, Text, Kind)> {
  var found = List<(Text, Text, Kind)>()
  for set in salon.sets {
    for allowance in set.includes {
      for name in allowance.decorations {
        kind = decoration_named(salon, name).kind
        if allowance.kinds.has(kind) { found.push((set.name, name, kind)) }
      }
    }
  }

  found
}

test "a menu is refused for the first name that's beside its own kind, or else is priced" {
  var rng = random.new(12), refused = 0
  for _ in 0..1000 {
    salon = random_draft(edit rng, false, Per.all)
    wanted = random_order(edit rng)
    if needless_names(salon).first() is some((set, name, kind)) {
      expect quote(salon, wanted) fails :covered_by_kind(set, name, kind)
      refused += 1
    } else {
      expect quote(salon, wanted).total == model(salon, wanted).total
    }
  }

  expect 100 < refused < 900
}
