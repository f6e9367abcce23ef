fn stone(price: Yen, home: Size?) -> Seat {
  Seat { piece: Piece { decoration_index: 0, price }, home }
}

fn one(takes: [Bool]) -> Quota { Quota { allowance_index: 0, nail: none, count: 1, takes } }

const stones = [true, false]
const colors = [false, true]

expect shows_cheapest([stone(9, 0), stone(5, none)], [one(stones)], [5])

test "no rate makes a wasteful or an overdrawn cover pass" {
  rate = each(0..12)
  expect not shows_cheapest([stone(9, none), stone(5, 0)], [one(stones)], [rate])
  expect not shows_cheapest([stone(9, none)], [one(stones)], [rate])
  expect not shows_cheapest([stone(9, 0), stone(5, 0)], [one(stones)], [rate])
  expect not shows_cheapest([stone(9, 1)], [one(stones)], [rate])
  expect not shows_cheapest([stone(9, 0)], [one(colors)], [rate])
}
