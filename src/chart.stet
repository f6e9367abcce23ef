// Puts a design and a set's allowances into the search's terms, and reads its answer back. This is
// step 3 of the search that sets.stet lays out.
part proofs/chart

import ./bounds { max_items }
import ./cover {
  Layer, are_alike, counts_by_nail, drawn, drawn_on, fits, is_covered_in_turn, is_left_out,
  is_within, loses_a_better_layer, owed, same_layers, uncovered,
}
import ./menu { Allowance, Decoration, Per }
import ./order { NailId, all_nails, are_in_order }
import ./quotas {
  Piece, Quota, Seat, is_cheapest_seating, is_left_unseated, is_seated_in_turn, owed_for_seats,
  pieces_of, seats_fit, seats_taken, solve, unseats_a_better_piece,
}

// Names are compared once, as the chart is made, and not for each choice of art nails.
pub type Chart {
  pub readonly layers: [Layer],
  pub readonly allowances: [Allowance],
  decorations: Set<Decoration>,  // A piece names its decoration by a position in this.
  pieces: List<Piece>,           // One for each layer.
  takes: List<List<Bool>>,       // For each allowance, whether it's for each decoration.
}
  claim every layer in @layers { @decorations.has(layer.decoration) }
  claim @pieces == @layers.map(layer => piece_of(layer, @decorations, counts_by_nail(@allowances)))
  claim @takes.size == @allowances.size
    and every at, allowance in @allowances { is_row_for(@takes[at], allowance, @decorations) }

pub fn Chart.new(layers: [Layer], allowances: [Allowance]) -> Chart {
  claim never panics
  claim result.layers == layers and result.allowances == allowances

  is_by_nail = allowances.any(allowance => allowance.per != :design)
  var decorations = Set<Decoration>(), pieces = List<Piece>()
  for done, layer in layers {
    invariant every earlier in layers[..done] { decorations.has(earlier.decoration) }
    invariant pieces.size == done
      and every at in 0..done { pieces[at] == piece_of(layers[at], decorations, is_by_nail) }

    decoration_index = decorations.position(layer.decoration) else decorations.size
    if decoration_index == decorations.size { decorations.add(layer.decoration) }
    nail: NailId? = if is_by_nail { layer.nail() } else { none }
    pieces.push(Piece { decoration_index, price: layer.decoration.price, nail })
  }

  takes = allowances.map(allowance => row_for(allowance, decorations))
  Chart { layers, allowances, decorations, pieces, takes }
}

fn row_for(allowance: Allowance, decorations: Set<Decoration>) -> List<Bool> {
  claim never panics
  claim is_row_for(result, allowance, decorations)

  decorations.map(decoration => allowance.admits(decoration))
}

// Returns the same layers, covered so that the least is left to pay with these art nails.
pub fn Chart.best_cover(self, art_nails: [NailId]) -> List<Layer> {
  proved require are_in_order(art_nails)
  claim never panics
  claim terminates
  claim same_layers(result, @layers) and fits(result, @allowances, art_nails)
  claim is_covered_in_turn(result, @allowances, art_nails)
  claim every rival: List<Layer> {
    if are_alike(rival, @layers, @allowances) and fits(rival, @allowances, art_nails) {
      owed(result) <= owed(rival)
    }
  }

  quotas = @quotas_for(art_nails)
  seats = solve(@pieces, quotas)
  covered = @read_back(seats, quotas)
  proof cover_fits(self, covered, seats, quotas, art_nails)
  proof cover_is_in_turn(self, covered, seats, quotas, art_nails)
  prove every rival: List<Layer> {
    if are_alike(rival, @layers, @allowances) and fits(rival, @allowances, art_nails) {
      owed(covered) <= owed(rival)
    }
  } by {
    cover_is_cheapest(self, covered, rival, seats, quotas, art_nails)
  }

  covered
}

fn Chart.read_back(self, seats: [Seat], quotas: [Quota]) -> List<Layer> {
  proved require pieces_of(seats) == @pieces and seats_fit(seats, quotas)
  claim never panics
  claim same_layers(result, @layers) and @matches(result, seats, quotas)

  List.filled_by(@layers.size, at => Layer {
    ..@layers[at],
    covered_by: seats[at].home.map(home => quotas[home].allowance_index),
  })
}

fn Chart.quotas_for(self, art_nails: [NailId]) -> List<Quota> {
  proved require are_in_order(art_nails)
  claim never panics
  claim @are_quotas(result, art_nails, @allowances.size)

  var quotas = List<Quota>()
  for at, allowance in @allowances {
    invariant @are_quotas(quotas, art_nails, at)

    quotas += reach(allowance.per, art_nails)
      .map(nail => Quota { allowance_index: at, nail, count: allowance.count, takes: @takes[at] })
  }

  quotas
}

// The nail of each of an allowance's quotas.
fn reach(per: Per, art_nails: [NailId]) -> List<NailId?> {
  proved require are_in_order(art_nails)
  claim never panics
  claim result.all_distinct(nail => nail)
  claim every nail: NailId? { result.has(nail) == has_quota(per, nail, art_nails) }

  match per {
    :design => [none]
    :nail => all_nails.map(nail => some(nail))
    :art_nail => art_nails.map(nail => some(nail))
  }
}
