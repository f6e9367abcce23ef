import ./helpers { layer_of }
import ./menu { Allowance, Yen }

const red = layer_of("red", :color, 600)
const nude = layer_of("nude", :color, 500)
const pearl = layer_of("pearl", :stone, 100)

fn two_colors(name: Str, price: Yen) -> SetMenu {
  SetMenu { name, price, includes: [Allowance { count: 2, kinds: [:color] }] }
}

fn chosen(sets: [SetMenu], layers: [Layer]) -> Text {
  design = choose(sets, layers, [], false).0
  "{design.set?.name else "individual"} {design.price()}"
}

test "individual prices are used only if they're lower" {
  expect chosen([two_colors("a", 1099)], [red, nude]) == "a 1099"
  expect chosen([two_colors("a", 1100)], [red, nude]) == "a 1100"
  expect chosen([two_colors("a", 1101)], [red, nude]) == "individual 1100"
}

test "the earlier of two equal sets is chosen" {
  expect chosen([two_colors("a", 950), two_colors("b", 900), two_colors("c", 900)], [red, nude])
    == "b 900"
}

test "sets are compared with what they leave uncovered" {
  stones = SetMenu { name: "b", price: 50, includes: [Allowance { count: 9, kinds: [:stone] }] }
  expect chosen([stones, two_colors("a", 900)], [red, nude, pearl]) == "a 1000"
}

test "a set that the customer can't have is passed over, however cheap" {
  sets = [SetMenu { ..two_colors("trial", 1), first_visit_only: true }, two_colors("a", 900)]
  expect chosen(sets, [red, nude]) == "a 900"
  expect choose(sets, [red, nude], [], false).1.map(offer => offer.outcome)
    == [:ineligible(:first_visit_only), :priced(900)]
  expect choose(sets, [red, nude], [], true).0.price() == 1
}

test "a limit on colors counts different colors, and no other kind of layer" {
  set = SetMenu { ..two_colors("a", 1), max_colors: 1 }
  expect obstacle(set, [red, red, pearl], false) is none
  expect obstacle(set, [red, nude], false) == :too_many_colors(1)
}

test "one excluded decoration rules a set out" {
  set = SetMenu { ..two_colors("a", 1), not_with: ["pearl"] }
  expect obstacle(set, [red], false) is none
  expect obstacle(set, [red, pearl], false) == :not_with("pearl")
}

test "each set is shown at its own price, wherever the cheapest comes" {
  sets = [two_colors("a", 950), two_colors("b", 900), two_colors("c", 2000)]
  expect choose(sets, [red, nude, pearl], [], false).1.map(offer => (offer.set, offer.outcome))
    == [("a", :priced(1050)), ("b", :priced(1000)), ("c", :priced(2100))]
}
