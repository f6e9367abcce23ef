import random
import ./menu { Kind }

fn layer_of(name: Str, kind: Kind, price: Yen) -> Layer {
  Layer { side: :left, finger: :ring, decoration: Decoration { name, kind, price, minutes: 1 } }
}

const french = layer_of("french", :painting, 300)
const flower = layer_of("flower", :painting, 800)
const pearl = layer_of("pearl", :stone, 100)

fn one_of(decorations: List<Text>) -> Allowance { Allowance { count: 1, decorations } }

fn homes(layers: [Layer], allowances: [Allowance]) -> List<Size?> {
  best_cover(layers, allowances).map(layer => layer.covered_by)
}

test "an allowance goes to the dearest layer that it admits" {
  paintings = Allowance { count: 1, kinds: [:painting] }
  expect homes([pearl, french, flower], [paintings]) == [none, none, some(0)]
}

test "a layer moves aside when that lets another be covered" {
  expect homes([flower, french], [one_of(["flower", "french"]), one_of(["flower"])])
    == [some(1), some(0)]
}

test "several layers move in a chain" {
  allowances = [one_of(["flower", "pearl"]), one_of(["flower", "french"]), one_of(["french"])]
  expect homes([flower, french, pearl], allowances) == [some(1), some(2), some(0)]
}

test "among equal layers, the first is covered" {
  expect homes([pearl, pearl], [one_of(["pearl"])]) == [some(0), none]
}

expect homes([pearl], [Allowance { count: 0, kinds: [:stone] }]) == [none]
expect homes([pearl], []) == [none]
expect homes([], [one_of(["pearl"])]).is_empty()

// Tries every way to pay for each layer. `room` is what's left of each allowance.
fn least_by_trying_all(names: [Size], prices: [Int], admitted: [List<Bool>], room: [Int]) -> Int {
  name = names.first() else return 0
  var least = prices[name] + least_by_trying_all(names[1..], prices, admitted, room)
  for at in 0..room.size {
    if room[at] == 0 or not admitted[at][name] { continue }
    var left = copy room
    left[at] -= 1
    least = min(least, least_by_trying_all(names[1..], prices, admitted, left))
  }

  least
}

test "the cover is as cheap as the best that trying everything finds" {
  var rng = random.new(1)
  for _ in 0..3000 {
    prices = List.filled_by(4, _ => rng.below(5))
    names: List<Size> = List.filled_by(rng.below(8), _ => rng.below(4))
    room = List.filled_by(rng.below(5), _ => rng.below(3))
    admitted = room.map(_ => List.filled_by(4, _ => rng.below(2) == 0))
    allowances = List.filled_by(room.size, at => Allowance {
      count: room[at],
      decorations: [0, 1, 2, 3].filter(name => admitted[at][name]).map(name => "{name}")
        + ["unused"],
    })

    covered = best_cover(names.map(name => layer_of("{name}", :stone, prices[name])), allowances)
    expect total_charge(covered) == least_by_trying_all(names, prices, admitted, room)
  }
}
