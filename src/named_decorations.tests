// Allowances that name decorations, with or without kinds, as a caller of the library sees them.
import nailprice { Allowance, Hand, Menu, Nail, Order, Service, SetMenu, quote }
import ./helpers { charged, nude_with_ring, salon, summary }

fn office(art: List<Allowance>) -> SetMenu {
  ten_colors = Allowance { count: 10, kinds: [:color] }
  SetMenu { name: "Office", price: 4500, includes: [ten_colors] + art }
}

const two_flowers = Order { left: nude_with_ring(["flower"]), right: nude_with_ring(["flower"]) }
const paintings_and_french = Allowance { count: 2, kinds: [:painting], decorations: ["french"] }

test "an allowance that names a decoration of one of its own kinds is refused" {
  expect quote(salon([office([paintings_and_french])]), two_flowers) fails :covered_by_kind(
    "Office",
    "french",
    :painting,
  )
}

test "the first such name is reported, whatever the count, even if the customer can't have the set" {
  allowance = Allowance {
    count: each(0, 2),
    kinds: [:color, :painting],
    decorations: ["pearl", "flower", "nude"],
    per: each(nailprice.Per.all),
  }

  art_nails = if allowance.per == :art_nail { 2 } else { 0 }
  set = SetMenu { ..office([allowance]), first_visit_only: true, art_nails }
  expect quote(salon([set]), two_flowers) fails :covered_by_kind("Office", "flower", :painting)
}

test "any other mistake in the menu is reported first, even in a later set" {
  unclear = office([paintings_and_french])
  with_opal = SetMenu { ..unclear, not_with: ["opal"] }
  expect quote(salon([with_opal]), two_flowers) fails :unknown_in_set("Office", "opal")

  later = SetMenu { name: "Later", price: 100, includes: [] }
  opals = SetMenu { ..later, includes: [Allowance { count: 1, decorations: ["opal"] }] }
  artless = SetMenu { ..later, art_nails: 1 }
  refill = SetMenu { ..later, free_removals: ["silk"] }
  expect quote(salon([unclear, later, later]), two_flowers) fails :listed_twice(:set, "Later")
  expect quote(salon([unclear, opals]), two_flowers) fails :unknown_in_set("Later", "opal")
  expect quote(salon([unclear, artless]), two_flowers) fails :no_art_allowance("Later")
  expect quote(salon([unclear, refill]), two_flowers) fails :unknown_removal("Later", "silk")
}

const french_only = Allowance { count: 2, decorations: ["french"] }
const any_paintings = Allowance { count: 2, kinds: [:painting] }

test "an allowance for French only covers no flower" {
  priced = quote(salon([office([french_only])]), two_flowers)
  expect charged(priced) == ["left ring flower", "right ring flower"]
  expect summary(priced) == "Office: 6300, 6930 with tax, 54 min"
}

test "an allowance for any painting covers flowers" {
  priced = quote(salon([office([any_paintings])]), two_flowers)
  expect charged(priced).is_empty()
  expect summary(priced) == "Office: 4500, 4950 with tax, 54 min"
}

test "an allowance with a kind and a decoration of another kind covers either" {
  set = office([Allowance { ..french_only, kinds: [:stone] }])
  priced = quote(salon([set]), Order { ..two_flowers, left: nude_with_ring(["french", "pearl"]) })
  expect charged(priced) == ["right ring flower"]
  expect summary(priced) == "Office: 5400, 5940 with tax, 47 min"
}

test "separate allowances may overlap" {
  set = office([Allowance { ..any_paintings, count: 1 }, Allowance { ..french_only, count: 1 }])
  priced = quote(salon([set]), Order { ..two_flowers, left: nude_with_ring(["french"]) })
  expect charged(priced).is_empty()
  expect summary(priced) == "Office: 4500, 4950 with tax, 46 min"
}

test "a set whose allowances go unused can win on removals, and the comparison shows why" {
  set = SetMenu { ..office([french_only]), free_removals: ["acrylic"] }
  menu = Menu { ..salon([set]), removals: [Service { name: "acrylic", price: 500, minutes: 5 }] }
  bare = Hand.all(Nail { existing: "acrylic" })
  priced = quote(menu, Order { left: bare, right: bare })
  expect summary(priced) == "Office: 4500, 4950 with tax, 50 min"
  expect nailprice.receipt(priced).lines().last() == "Office  ¥4,500  saves ¥5,000 on removal"
}
