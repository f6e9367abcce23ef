fn stone(price: Yen, covered_by: Size?) -> Layer {
  decoration = Decoration { name: "{price}", kind: :stone, price, minutes: 1 }
  Layer { side: :left, finger: :ring, decoration, covered_by }
}

const one_stone = [Allowance { count: 1, kinds: [:stone] }]

expect shows_cheapest([stone(9, 0), stone(5, none)], one_stone, [5])

test "no rate makes a wasteful or an overdrawn cover pass" {
  rate = each(0..12)
  expect not shows_cheapest([stone(9, none), stone(5, 0)], one_stone, [rate])
  expect not shows_cheapest([stone(9, none)], one_stone, [rate])
  expect not shows_cheapest([stone(9, 0), stone(5, 0)], one_stone, [rate])
  expect not shows_cheapest([stone(9, 1)], one_stone, [rate])
  expect not shows_cheapest([stone(9, 0)], [Allowance { count: 1, kinds: [:color] }], [rate])
}
