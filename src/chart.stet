// Puts a design and a set's allowances into the search's terms, and reads its answer back.
import ./cover { Layer }
import ./menu { Allowance, Decoration, Per }
import ./order { NailId, all_nails }
import ./quotas { Piece, Quota, solve }

// Names are compared once, as the chart is made.
pub type Chart {
  pub readonly layers: [Layer],
  pub readonly allowances: [Allowance],
  pieces: List<Piece>,  // One for each layer.
  // For each allowance, whether it's for each of the design's decorations.
  takes: List<List<Bool>>,
}

pub fn Chart.new(layers: [Layer], allowances: [Allowance]) -> Chart {
  var decorations = Set<Decoration>()
  for layer in layers { decorations.add(layer.decoration) }
  is_by_nail = allowances.any(allowance => allowance.per != :design)
  pieces = layers.map(layer => Piece {
    decoration: decorations.position(layer.decoration) else panic("every decoration was added"),
    price: layer.decoration.price,
    nail: if is_by_nail { layer.nail() } else { none },
  })

  takes = allowances.map(allowance => decorations.map(decoration => allowance.admits(decoration)))
  Chart { layers, allowances, pieces, takes }
}

// Returns the same layers, covered so that the least is left to pay.
pub fn Chart.best_cover(self, art_nails: [NailId]) -> List<Layer> {
  room = @quotas(art_nails)
  seats = solve(@pieces, room)
  List.filled_by(@layers.size, at => Layer {
    ..@layers[at],
    covered_by: seats[at].home.map(home => room[home].allowance),
  })
}

fn Chart.quotas(self, art_nails: [NailId]) -> List<Quota> {
  var room = List<Quota>()
  for at, allowance in @allowances {
    for nail in reach(allowance.per, art_nails) {
      room.push(Quota { allowance: at, nail, count: allowance.count, takes: @takes[at] })
    }
  }

  room
}

// The nail of each of an allowance's quotas.
fn reach(per: Per, art_nails: [NailId]) -> List<NailId?> {
  match per {
    :design => [none]
    :nail => all_nails.map(nail => some(nail))
    :art_nail => art_nails.map(nail => some(nail))
  }
}
