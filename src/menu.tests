// What an allowance admits, and which menus are refused. nailprice/main.tests has the wording of
// the refusals, and the JSON that can't be read as a menu.
import nailprice { Order, quote }
import ./helpers { a_color_each, nude_with_ring, plain, salon }

fn item(name: Str, kind: Kind) -> Decoration { Decoration { name, kind, price: 100, minutes: 1 } }

test "an allowance admits each of its kinds and each of its decorations, and nothing else" {
  mixed = Allowance { count: 1, kinds: [:color, :painting], decorations: ["pearl", "opal", "ruby"] }
  expect mixed.admits(item("red", :color)) and mixed.admits(item("flower", :painting))
  expect mixed.admits(item(each("pearl", "opal", "ruby"), :stone))
  expect not mixed.admits(item(each("jade", "Pearl", "ｐｅａｒｌ", "pear", "pearls", ""), :stone))
}

test "a menu with two prices for one name is refused" {
  var twice = salon([plain])
  twice.decorations.push(Decoration { name: "french", kind: :painting, price: 1, minutes: 4 })
  expect quote(twice, Order {}) fails :listed_twice(:decoration, "french")
}

test "every section of the menu is checked for a repeated name" {
  sound = salon([plain])
  cracks = sound.repairs + sound.repairs
  (twice, section, name) = each(
    (salon([plain, plain]), Section.set, "Plain"),
    (Menu { ..sound, removals: cracks }, Section.removal, "crack"),
    (Menu { ..sound, repairs: cracks }, Section.repair, "crack"),
    (Menu { ..sound, extensions: cracks }, Section.extension, "crack"),
    (Menu { ..sound, artists: sound.artists + sound.artists }, Section.artist, "Aoi"),
  )

  expect quote(twice, Order {}) fails :listed_twice(section, name)
}

test "the first name to come round again is reported, and a decoration ahead of a set" {
  var twice = salon([plain, plain])
  twice.decorations += [twice.decorations[3], twice.decorations[0]]
  expect quote(twice, Order {}) fails :listed_twice(:decoration, "pearl")
}

test "repeated names are reported section by section" {
  sound = salon([plain])
  var twice = Menu {
    ..salon([plain, plain]),
    removals: sound.removals + sound.removals,
    repairs: sound.repairs + sound.repairs,
    extensions: sound.extensions + sound.extensions,
    artists: sound.artists + sound.artists,
  }

  expect quote(twice, Order {}) fails :listed_twice(:set, "Plain")
  twice.sets = [SetMenu { ..plain, not_with: ["opal"] }]
  expect quote(twice, Order {}) fails :listed_twice(:removal, "gel")
  twice.removals = sound.removals
  expect quote(twice, Order {}) fails :listed_twice(:repair, "crack")
  twice.repairs = sound.repairs
  expect quote(twice, Order {}) fails :listed_twice(:extension, "tip")
  twice.extensions = sound.extensions
  expect quote(twice, Order {}) fails :listed_twice(:artist, "Aoi")
  twice.artists = sound.artists
  expect quote(twice, Order {}) fails :unknown_in_set("Plain", "opal")
}

test "a set that misspells a decoration is refused" {
  var misspelled = salon([plain])
  misspelled.sets[0].not_with.push("flour")
  expect quote(misspelled, Order {}) fails :unknown_in_set("Plain", "flour")
  misspelled.sets[0].includes[0].decorations.push("perl")
  expect quote(misspelled, Order {}) fails :unknown_in_set("Plain", "perl")
}

test "art nails and their allowance need each other, even in a set that the customer can't have" {
  first_visit_only = each(false, true)
  painting = Allowance { count: 1, kinds: [:painting], per: :art_nail }
  art = SetMenu { name: "Art", price: 6500, art_nails: 2, includes: [a_color_each, painting] }
  no_nails = SetMenu { ..art, art_nails: 0, first_visit_only }
  no_allowance = SetMenu { ..plain, art_nails: 2, first_visit_only }
  expect quote(salon([plain, no_nails]), Order {}) fails :no_art_nails("Art")
  expect quote(salon([art, no_allowance]), Order {}) fails :no_art_allowance("Plain")
}

test "a free removal has to be a removal, even in a set that the customer can't have" {
  name = each("crack", "nude", "Gel", "")
  first_visit_only = each(false, true)
  refill = SetMenu { ..plain, name: "Refill", free_removals: ["gel", name], first_visit_only }
  expect quote(salon([plain, refill]), Order {}) fails :unknown_removal("Refill", name)
}

const two_flowers = Order { left: nude_with_ring(["flower"]), right: nude_with_ring(["flower"]) }

const unclear = SetMenu {
  name: "Office",
  price: 4500,
  includes: [a_color_each, Allowance { count: 2, kinds: [:painting], decorations: ["french"] }],
}

test "an allowance that names a decoration of one of its own kinds is refused" {
  expect quote(salon([unclear]), two_flowers) fails :covered_by_kind("Office", "french", :painting)
}

test "the first such name is reported, whatever the count, even if the customer can't have the set" {
  allowance = Allowance {
    count: each(0, 2),
    kinds: [:color, :painting],
    decorations: ["pearl", "flower", "nude"],
    per: each(Per.all),
  }

  art_nails = if allowance.per == :art_nail { 2 } else { 0 }
  set = SetMenu {
    ..unclear,
    includes: [a_color_each, allowance],
    first_visit_only: true,
    art_nails,
  }

  expect quote(salon([set]), two_flowers) fails :covered_by_kind("Office", "flower", :painting)
}

test "any other mistake in the menu is reported first, even in a later set" {
  with_opal = SetMenu { ..unclear, not_with: ["opal"] }
  expect quote(salon([with_opal]), two_flowers) fails :unknown_in_set("Office", "opal")

  later = SetMenu { name: "Later", price: 100, includes: [] }
  opals = SetMenu { ..later, includes: [Allowance { count: 1, decorations: ["opal"] }] }
  artless = SetMenu { ..later, art_nails: 1 }
  refill = SetMenu { ..later, free_removals: ["gel"] }
  expect quote(salon([unclear, later, later]), two_flowers) fails :listed_twice(:set, "Later")
  expect quote(salon([unclear, opals]), two_flowers) fails :unknown_in_set("Later", "opal")
  expect quote(salon([unclear, artless]), two_flowers) fails :no_art_allowance("Later")
  without_gel = Menu { ..salon([unclear, refill]), removals: [] }
  expect quote(without_gel, two_flowers) fails :unknown_removal("Later", "gel")
}

test "an unknown decoration is reported ahead of unmatched art, and that ahead of an unknown removal" {
  a = SetMenu { ..plain, name: "A", free_removals: ["silk"] }
  b = SetMenu { ..plain, name: "B", art_nails: 1 }
  c = SetMenu { ..plain, name: "C", not_with: ["opal"] }
  expect quote(salon([a, b, c]), Order {}) fails :unknown_in_set("C", "opal")
  expect quote(salon([a, b]), Order {}) fails :no_art_allowance("B")
  expect quote(salon([a]), Order {}) fails :unknown_removal("A", "silk")
}
