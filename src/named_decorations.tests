// Allowances that name decorations, with or without kinds, as a caller of the library sees them.
import nailprice { Allowance, Hand, Menu, Nail, Order, Service, SetMenu, quote }
import ./helpers { charged, nude_with_ring, salon, summary }

fn office(art: List<Allowance>) -> SetMenu {
  ten_colors = Allowance { count: 10, kinds: [:color] }
  SetMenu { name: "Office", price: 4500, includes: [ten_colors] + art }
}

const two_flowers = Order { left: nude_with_ring(["flower"]), right: nude_with_ring(["flower"]) }

const french_only = Allowance { count: 2, decorations: ["french"] }
const any_paintings = Allowance { count: 2, kinds: [:painting] }

test "an allowance for French only covers no flower" {
  priced = quote(salon([office([french_only])]), two_flowers)
  expect charged(priced) == ["left ring flower", "right ring flower"]
  expect summary(priced) == "Office: 6300, 6930 with tax, 54 min"
}

test "an allowance for any painting covers flowers" {
  priced = quote(salon([office([any_paintings])]), two_flowers)
  expect charged(priced).is_empty()
  expect summary(priced) == "Office: 4500, 4950 with tax, 54 min"
}

test "an allowance with a kind and a decoration of another kind covers either" {
  set = office([Allowance { ..french_only, kinds: [:stone] }])
  priced = quote(salon([set]), Order { ..two_flowers, left: nude_with_ring(["french", "pearl"]) })
  expect charged(priced) == ["right ring flower"]
  expect summary(priced) == "Office: 5400, 5940 with tax, 47 min"
}

test "separate allowances may overlap" {
  set = office([Allowance { ..any_paintings, count: 1 }, Allowance { ..french_only, count: 1 }])
  priced = quote(salon([set]), Order { ..two_flowers, left: nude_with_ring(["french"]) })
  expect charged(priced).is_empty()
  expect summary(priced) == "Office: 4500, 4950 with tax, 46 min"
}

test "a set whose allowances go unused can win on removals, and the comparison shows why" {
  set = SetMenu { ..office([french_only]), free_removals: ["acrylic"] }
  menu = Menu { ..salon([set]), removals: [Service { name: "acrylic", price: 500, minutes: 5 }] }
  bare = Hand.all(Nail { existing: "acrylic" })
  priced = quote(menu, Order { left: bare, right: bare })
  expect summary(priced) == "Office: 4500, 4950 with tax, 50 min"
  expect nailprice.receipt(priced).lines().last() == "Office  ¥4,500  saves ¥5,000 on removal"
}
