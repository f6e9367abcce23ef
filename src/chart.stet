// Puts a design and a set's allowances into the search's terms, and reads its answer back.
import ./cover { Layer }
import ./menu { Allowance, Decoration }
import ./quotas { Piece, Quota, Seat }

// Names are compared once, as the chart is made.
pub type Chart {
  pub readonly layers: [Layer],
  pub readonly allowances: [Allowance],
  pieces: List<Piece>,  // One for each layer.
  // For each allowance, whether it's for each of the design's decorations.
  takes: List<List<Bool>>,
}

pub fn Chart.new(layers: [Layer], allowances: [Allowance]) -> Chart {
  var decorations = Set<Decoration>()
  for layer in layers { decorations.add(layer.decoration) }
  pieces = layers.map(layer => Piece {
    decoration: decorations.position(layer.decoration) else panic("every decoration was added"),
    price: layer.decoration.price,
  })

  takes = allowances.map(allowance => decorations.map(decoration => allowance.admits(decoration)))
  Chart { layers, allowances, pieces, takes }
}

pub fn Chart.best_seats(self) -> List<Seat> { quotas.solve(@pieces, @quotas()) }

fn Chart.quotas(self) -> List<Quota> {
  var all = List<Quota>()
  for at, allowance in @allowances {
    all.push(Quota { count: allowance.count, takes: @takes[at] })
  }

  all
}

pub fn Chart.cover(self, seats: [Seat]) -> List<Layer> {
  List.filled_by(@layers.size, at => Layer { ..@layers[at], covered_by: seats[at].home })
}
