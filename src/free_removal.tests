// Sets that come with free removal, as a caller of the library sees them.
import nailprice { Allowance, Hand, Menu, Nail, Order, Quote, Service, SetMenu, quote }
import ./helpers { nude_hand, plain, salon, summary }

const refill = SetMenu { ..plain, name: "Refill", free_removals: ["gel"] }
const cheaper = SetMenu { ..plain, price: 4000 }

const over_gel = Nail { layers: ["nude"], existing: "gel" }
const over_acrylic = Nail { layers: ["nude"], existing: "acrylic" }
const all_gel = Order { left: Hand.all(over_gel), right: Hand.all(over_gel) }

const gel_and_acrylic = Order {
  left: Hand.all(over_gel),
  right: Hand {
    ..Hand.all(over_acrylic),
    thumb: Nail { ..over_acrylic, damage: "crack", extension: "acrylic" },
  },
}

fn which_are_free(priced: Quote) -> List<Bool> { priced.bill.removals.map(item => item.is_free) }

test "a removal that the set names is free on every nail, and still takes its time" {
  priced = quote(salon([refill]), all_gel)
  expect which_are_free(priced) == [true; 10]
  expect summary(priced) == "Refill: 4500, 4950 with tax, 50 min"
}

test "a removal is free on a nail that gets no layers" {
  right = Hand { ..all_gel.right, little: Nail { existing: "gel" } }
  priced = quote(salon([refill]), Order { ..all_gel, right })
  expect which_are_free(priced) == [true; 10]
  expect summary(priced) == "Refill: 4500, 4950 with tax, 47 min"
}

test "a removal that the set doesn't name is charged" {
  priced = quote(salon([refill]), gel_and_acrylic)
  expect which_are_free(priced) == List.filled(5, true) + List.filled(5, false)
  expect summary(priced) == "Refill: 8200, 9020 with tax, 83 min"
}

test "a name that's listed twice counts once, and an extension of that name is charged" {
  set = SetMenu { ..refill, free_removals: ["acrylic", "gel", "acrylic"] }
  priced = quote(Menu { ..salon([set]), prices_include_tax: true }, gel_and_acrylic)
  expect which_are_free(priced) == [true; 10]
  expect (priced.bill.repairs + priced.bill.extensions).map(item => item.is_free) == [false, false]
  expect summary(priced) == "Refill: 6200, 6200 with tax, 83 min"
  expect priced.tax == 563
}

test "removal is charged at individual prices" {
  priced = quote(salon([refill]), Order { left: Hand { thumb: over_gel } })
  expect which_are_free(priced) == [false]
  expect summary(priced) == "no set: 700, 770 with tax, 5 min"
}

test "removal is charged if the customer can't have the set" {
  priced = quote(salon([SetMenu { ..refill, first_visit_only: true }]), all_gel)
  expect which_are_free(priced) == [false; 10]
  expect summary(priced) == "no set: 7000, 7700 with tax, 50 min"
}

test "a free removal uses no allowance, and makes no art nail" {
  includes: List<Allowance> = [Allowance { count: 1, kinds: [:color], per: :art_nail }]
  priced = quote(salon([SetMenu { ..refill, price: 500, art_nails: 2, includes }]), Order {
    left: Hand.all(Nail { existing: "gel" }),
    right: Hand { ring: over_gel },
  })

  expect priced.bill.design.art_nails == [nailprice.NailId { side: :right, finger: :ring }]
  expect summary(priced) == "Refill: 500, 550 with tax, 15 min"
}

test "a set is chosen if its free removals make it cheaper than individual prices" {
  four = Hand { ..Hand.all(over_gel), little: Nail {} }  // Eight layers are only ¥4,400.
  expect summary(quote(salon([refill]), Order { left: four, right: four }))
    == "Refill: 4500, 4950 with tax, 40 min"
}

test "a dearer set is chosen just if its free removals make up the difference" {
  menu = salon(if each(false, true) { [cheaper, refill] } else { [refill, cheaper] })
  expect summary(quote(menu, all_gel)) == "Refill: 4500, 4950 with tax, 50 min"

  priced = quote(menu, Order { left: Hand { ..nude_hand, thumb: over_gel }, right: nude_hand })
  expect which_are_free(priced) == [false]
  expect summary(priced) == "Plain: 4150, 4565 with tax, 32 min"
}

test "ties are judged with the removals counted" {
  tied = SetMenu { ..refill, price: 5500 }
  expect quote(salon([cheaper, tied]), all_gel).bill.design.set == cheaper
  expect quote(salon([tied, cheaper]), all_gel).bill.design.set == tied

  twice = SetMenu { ..refill, price: 7000, free_removals: ["gel", "gel"] }
  expect quote(salon([twice]), all_gel).bill.design.set == twice
  expect quote(salon([SetMenu { ..twice, price: 7001 }]), all_gel).bill.design.set is none
}

test "a set can win on its removals alone, however dear they are" {
  removals: List<Service> = [Service { name: "gel", price: each(450, Int.max_value()), minutes: 2 }]
  bare = Hand.all(Nail { existing: "gel" })
  expect summary(quote(Menu { ..salon([refill]), removals }, Order { left: bare, right: bare }))
    == "Refill: 4500, 4950 with tax, 20 min"
}

test "the comparison shows each design's price, and what the set would save on removal" {
  trial = SetMenu { ..refill, name: "Trial", first_visit_only: true }
  restart = SetMenu { ..refill, name: "Restart", free_removals: ["acrylic"] }
  deluxe = SetMenu { ..refill, name: "Deluxe", price: 9000 }
  priced = quote(salon([cheaper, refill, trial, restart, deluxe]), all_gel)
  expect priced.offers.map(offer => offer.removal_saving) == [0, 1500, 0, 0, 1500]
  expect nailprice.receipt(priced).lines().last_items(5) == [
    "Plain    ¥4,000",
    "Refill   ¥4,500                  saves ¥1,500 on removal",
    "Trial    only for a first visit",
    "Restart  ¥4,500",
    "Deluxe   ¥9,000                  saves ¥1,500 on removal",
  ]
}
