// Which layers `Chart.best_cover` covers, which tries the search behind it too.
import random
import ./cover { total_charge }
import ./helpers { layer_of }
import ./menu { Kind }

const french = layer_of("french", :painting, 300)
const flower = layer_of("flower", :painting, 800)
const pearl = layer_of("pearl", :stone, 100)

fn one_of(decorations: List<Text>) -> Allowance { Allowance { count: 1, decorations } }

fn best_cover(layers: [Layer], allowances: [Allowance]) -> List<Layer> {
  Chart.new(layers, allowances).best_cover([])
}

fn homes(layers: [Layer], allowances: [Allowance]) -> List<Size?> {
  best_cover(layers, allowances).map(layer => layer.covered_by)
}

test "an allowance goes to the dearest layer that it admits" {
  paintings = Allowance { count: 1, kinds: [:painting] }
  expect homes([pearl, french, flower], [paintings]) == [none, none, some(0)]
}

test "a layer moves aside when that lets another be covered" {
  expect homes([flower, french], [one_of(["flower", "french"]), one_of(["flower"])])
    == [some(1), some(0)]
}

test "several layers move in a chain" {
  allowances = [one_of(["flower", "pearl"]), one_of(["flower", "french"]), one_of(["french"])]
  expect homes([flower, french, pearl], allowances) == [some(1), some(2), some(0)]
}

test "among equal layers, the first is covered" {
  expect homes([pearl, pearl], [one_of(["pearl"])]) == [some(0), none]
}

test "of two decorations with one price, the earlier is covered" {
  quick = layer_of("dot", :painting, 300)
  slow = Layer { ..quick, decoration: Decoration { ..french.decoration, minutes: 30 } }
  either = each(one_of(["dot", "french"]), one_of(["french", "dot"]))
  expect homes([quick, slow], [either]) == [some(0), none]
  expect homes([slow, quick], [either]) == [some(0), none]
}

expect homes([pearl], [Allowance { count: 0, kinds: [:stone] }]) == [none]
expect homes([pearl], []) == [none]
expect homes([], [one_of(["pearl"])]).is_empty()

// Tries every way to pay for each layer. `room` is what's left of each allowance.
fn least_by_trying_all(names: [Size], prices: [Int], admitted: [List<Bool>], room: [Int]) -> Int {
  name = names.first() else return 0
  var least = prices[name] + least_by_trying_all(names[1..], prices, admitted, room)
  for at in 0..room.size {
    if room[at] == 0 or not admitted[at][name] { continue }
    var left = copy room
    left[at] -= 1
    least = min(least, least_by_trying_all(names[1..], prices, admitted, left))
  }

  least
}

test "the cover is as cheap as the best that trying everything finds" {
  var rng = random.new(1)
  for _ in 0..3000 {
    prices = List.filled_by(4, _ => rng.below(5))
    names: List<Size> = List.filled_by(rng.below(8), _ => rng.below(4))
    room = List.filled_by(rng.below(5), _ => rng.below(3))
    admitted = room.map(_ => List.filled_by(4, _ => rng.below(2) == 0))
    allowances = List.filled_by(room.size, at => Allowance {
      count: room[at],
      decorations: [0, 1, 2, 3].filter(name => admitted[at][name]).map(name => "{name}")
        + ["unused"],
    })

    covered = best_cover(names.map(name => layer_of("{name}", :stone, prices[name])), allowances)
    expect total_charge(covered) == least_by_trying_all(names, prices, admitted, room)
  }
}

// Takes the dearest layers first, and then the earliest, and covers each one that still can be. By
// Hall's theorem, layers can all be covered unless some group of allowances has too little room for
// those that have nowhere else to go. Each of `options` has a bit for each allowance that's for it.
fn covered_by_counting(prices: [Int], options: [Int], room: [Int]) -> List<Bool> {
  var spare = List.filled_by(
    1 << room.size,
    group => List.filled_by(room.size, at => room[at] * ((group >> at) & 1)).sum(),
  )
  var covered = List.filled(prices.size, false)
  for next in List.filled_by(prices.size, at => at).sorted_by(at => (-prices[at], at)) {
    groups =
      List.filled_by(spare.size, group => group).filter(group => (options[next] & ~group) == 0)
    if groups.any(group => spare[group] == 0) { continue }
    for group in groups { spare[group] -= 1 }
    covered[next] = true
  }

  covered
}

test "a design of a real size has the right layers covered, ties included" (seed: u32) {
  var rng = random.new(seed)
  for _ in 0..10 {
    sold = List.filled_by(2 + rng.below(14), at => Decoration {
      name: "{at}",
      kind: Kind.all[rng.below(3)],
      price: rng.below(5) * 100,
      minutes: rng.below(9),
    })

    allowances = List.filled_by(1 + rng.below(7), _ => Allowance {
      count: rng.below(13),
      kinds: Kind.all.filter(_ => rng.below(8) == 0),
      decorations: sold.filter(_ => rng.below(4) == 0).map(entry => entry.name) + ["unused"],
    })

    design = List.filled_by(10 + rng.below(71), _ => sold[rng.below(sold.size)])
    options = design.map(
      entry => List
        .filled_by(allowances.size, at => {
          listed =
            allowances[at].kinds.has(entry.kind) or allowances[at].decorations.has(entry.name)
          Int(listed) << at
        })
        .sum()
    )

    layers = design.map(decoration => Layer { ..pearl, decoration })
    expect homes(layers, allowances).map(home => home is not none) == covered_by_counting(
      design.map(entry => entry.price),
      options,
      allowances.map(one => one.count),
    )
  }
}

test "the cheapest of sixty layers is covered by moving all the others" {
  layers = List.filled_by(60, at => layer_of("{at}", :stone, 1000 - at))
  allowances =
    List.filled_by(60, at => one_of(["{(at + 59) % 60}"] + if at < 59 { ["{at}"] } else { [] }))
  for at, home in homes(layers, allowances) { expect home == (at + 1) % 60 }
}
