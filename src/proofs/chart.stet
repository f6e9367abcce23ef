// The proof that nothing is lost in the search's terms: each cover of the layers matches a way to
// seat the pieces, which costs the same, and one fits just if the other does.
part of chart

spec fn piece_of(layer: Layer, decorations: Set<Decoration>, is_by_nail: Bool) -> Piece {
  piece_on(layer.decoration, if is_by_nail { layer.nail() } else { none }, decorations)
}

spec fn piece_on(decoration: Decoration, nail: NailId?, decorations: Set<Decoration>) -> Piece {
  Piece { decoration_index: decorations.position(decoration) else 0, price: decoration.price, nail }
}

spec fn Chart.piece(self, layer: Layer) -> Piece {
  piece_of(layer, @decorations, counts_by_nail(@allowances))
}

spec fn is_row_for(row: [Bool], allowance: Allowance, decorations: Set<Decoration>) -> Bool {
  every decoration: Decoration {
    if decorations.position(decoration) is some(at) {
      at < row.size and row[at] == allowance.is_for(decoration)
    }
  }
}

spec fn has_quota(per: Per, nail: NailId?, art_nails: [NailId]) -> Bool {
  match per {
    :design => nail is none
    :nail => nail is not none
    :art_nail => nail is some(one) and art_nails.has(one)
  }
}

// These are the quotas of the first `count` allowances, once each.
spec fn Chart.are_quotas(self, quotas: [Quota], art_nails: [NailId], count: Int) -> Bool {
  count <= @allowances.size
    and (every quota in quotas {
      quota.allowance_index < count
        and quota.count == @allowances[quota.allowance_index].count
        and quota.takes == @takes[quota.allowance_index]
        and has_quota(@allowances[quota.allowance_index].per, quota.nail, art_nails)
    })
    and quotas.all_distinct(quota => (quota.allowance_index, quota.nail))
    and every at in 0..count {
      every nail: NailId? {
        if has_quota(@allowances[at].per, nail, art_nails) {
          find_quota(quotas, at, nail) is not none
        }
      }
    }
}

spec fn find_quota(quotas: [Quota], allowance_index: Int, nail: NailId?) -> Int? {
  quotas.find_where(quota => quota.allowance_index == allowance_index and quota.nail == nail)
}

spec fn Chart.matches(self, layers: [Layer], seats: [Seat], quotas: [Quota]) -> Bool {
  layers.size == seats.size
    and every at in 0..layers.size { @is_seat_of(seats[at], layers[at], quotas) }
}

spec fn Chart.is_seat_of(self, seat: Seat, layer: Layer, quotas: [Quota]) -> Bool {
  seat.piece == @piece(layer)
    and if seat.home is some(home) {
      home < quotas.size
        and quotas[home].is_for(seat.piece)
        and layer.covered_by == some(quotas[home].allowance_index)
    } else {
      layer.covered_by is none
    }
}

spec fn Chart.seat_of(self, layer: Layer, quotas: [Quota]) -> Seat {
  if layer.covered_by is some(at) and at < @allowances.size {
    nail: NailId? = if @allowances[at].per == :design { none } else { layer.nail() }
    if find_quota(quotas, at, nail) is some(home) {
      return Seat { piece: @piece(layer), home: Size.of(home) }
    }
  }

  Seat { piece: @piece(layer), home: none }
}

spec fn drawn_from(layers: [Layer], quota: Quota) -> Int {
  if quota.nail is some(nail) {
    drawn_on(layers, quota.allowance_index, nail)
  } else {
    drawn(layers, quota.allowance_index)
  }
}

proof fn same_is_owed(chart: Chart, layers: [Layer], seats: [Seat], quotas: [Quota]) {
  require chart.matches(layers, seats, quotas)
  claim owed(layers) == owed_for_seats(seats)

  if layers.size > 0 {
    same_is_owed(chart, layers[..layers.size - 1], seats[..seats.size - 1], quotas)
  }
}

proof fn same_is_drawn(
  chart: Chart,
  layers: [Layer],
  seats: [Seat],
  quotas: [Quota],
  art_nails: [NailId],
  home: Int,
) {
  require chart.are_quotas(quotas, art_nails, chart.allowances.size)
  require chart.matches(layers, seats, quotas), 0 <= home < quotas.size
  claim drawn_from(layers, quotas[home]) == seats_taken(seats, home)

  if layers.size > 0 {
    same_is_drawn(
      chart,
      layers[..layers.size - 1],
      seats[..seats.size - 1],
      quotas,
      art_nails,
      home,
    )
  }
}

proof fn cover_fits(
  chart: Chart,
  layers: [Layer],
  seats: [Seat],
  quotas: [Quota],
  art_nails: [NailId],
) {
  require chart.are_quotas(quotas, art_nails, chart.allowances.size)
  require same_layers(layers, chart.layers),
    chart.matches(layers, seats, quotas),
    seats_fit(seats, quotas)
  claim fits(layers, chart.allowances, art_nails)

  prove every home in 0..quotas.size { drawn_from(layers, quotas[home]) <= quotas[home].count } by {
    same_is_drawn(chart, layers, seats, quotas, art_nails, home)
  }

  prove every at in 0..chart.allowances.size {
    is_within(layers, at, chart.allowances[at], art_nails)
  } by {
    allowance_is_kept(chart, layers, seats, quotas, art_nails, at)
  }
}

proof fn allowance_is_kept(
  chart: Chart,
  layers: [Layer],
  seats: [Seat],
  quotas: [Quota],
  art_nails: [NailId],
  at: Int,
) {
  require chart.are_quotas(quotas, art_nails, chart.allowances.size)
  require chart.matches(layers, seats, quotas), 0 <= at < chart.allowances.size
  require every quota in quotas { drawn_from(layers, quota) <= quota.count }
  claim is_within(layers, at, chart.allowances[at], art_nails)

  allowance = chart.allowances[at]
  prove if allowance.per == :design {
    find_quota(quotas, at, none) is not none and drawn(layers, at) <= allowance.count
  }
}

proof fn rival_can_be_seated(
  chart: Chart,
  rival: [Layer],
  seats: [Seat],
  quotas: [Quota],
  art_nails: [NailId],
) {
  require chart.are_quotas(quotas, art_nails, chart.allowances.size), quotas.size <= max_items
  require every layer in rival { chart.decorations.has(layer.decoration) }
  require fits(rival, chart.allowances, art_nails)
  require seats == rival.map(layer => chart.seat_of(layer, quotas))
  claim chart.matches(rival, seats, quotas) and seats_fit(seats, quotas)

  prove every at in 0..rival.size { chart.is_seat_of(seats[at], rival[at], quotas) }

  // A quota holds just what the rival draws from its allowance on its nail.
  prove every home in 0..quotas.size { seats_taken(seats, home) <= quotas[home].count }
}

proof fn cover_is_cheapest(
  chart: Chart,
  layers: [Layer],
  rival: [Layer],
  seats: [Seat],
  quotas: [Quota],
  art_nails: [NailId],
) {
  require chart.are_quotas(quotas, art_nails, chart.allowances.size),
    quotas.size <= max_items,
    rival.size <= max_items
  require chart.matches(layers, seats, quotas), pieces_of(seats) == chart.pieces
  require is_cheapest_seating(seats, quotas)
  require are_alike(rival, chart.layers, chart.allowances), fits(rival, chart.allowances, art_nails)
  claim owed(layers) <= owed(rival)

  others = rival.map(layer => chart.seat_of(layer, quotas))
  pieces_are_the_same(chart, rival)
  rival_can_be_seated(chart, rival, others, quotas, art_nails)
  prove pieces_of(others) == rival.map(layer => chart.piece(layer))

  // The seats are the cheapest, and each cover costs what its seats do.
  same_is_owed(chart, rival, others, quotas)
  same_is_owed(chart, layers, seats, quotas)
}

proof fn pieces_are_the_same(chart: Chart, rival: [Layer]) {
  require are_alike(rival, chart.layers, chart.allowances)
  claim every layer in rival { chart.decorations.has(layer.decoration) }
  claim is_permutation(rival.map(layer => chart.piece(layer)), chart.pieces)

  if counts_by_nail(chart.allowances) {
    a = rival.map(layer => uncovered(layer))
    b = chart.layers.map(layer => uncovered(layer))
    permutation_map(a, b, layer => chart.piece(layer))
    prove a.map(layer => chart.piece(layer)) == rival.map(layer => chart.piece(layer))
    prove b.map(layer => chart.piece(layer)) == chart.pieces
  } else {
    a = rival.map(layer => layer.decoration)
    b = chart.layers.map(layer => layer.decoration)
    permutation_map(a, b, decoration => piece_on(decoration, none, chart.decorations))
    prove a.map(decoration => piece_on(decoration, none, chart.decorations))
      == rival.map(layer => chart.piece(layer))
    prove b.map(decoration => piece_on(decoration, none, chart.decorations)) == chart.pieces
  }
}

proof fn cover_is_in_turn(
  chart: Chart,
  layers: [Layer],
  seats: [Seat],
  quotas: [Quota],
  art_nails: [NailId],
) {
  require chart.are_quotas(quotas, art_nails, chart.allowances.size), quotas.size <= max_items
  require same_layers(layers, chart.layers), chart.matches(layers, seats, quotas)
  require is_seated_in_turn(seats, quotas)
  claim is_covered_in_turn(layers, chart.allowances, art_nails)

  prove every rival: List<Layer> {
    if same_layers(rival, layers) and fits(rival, chart.allowances, art_nails) {
      every at in 0..layers.size {
        if is_left_out(layers, rival, at) { loses_a_better_layer(rival, layers, at) }
      }
    }
  } by {
    others = rival.map(layer => chart.seat_of(layer, quotas))
    rival_can_be_seated(chart, rival, others, quotas, art_nails)
    prove pieces_of(others) == pieces_of(seats)
    prove every at in 0..layers.size {
      if is_left_out(layers, rival, at) {
        is_left_unseated(seats, others, at) and unseats_a_better_piece(others, seats, at)
      }
    }
  }
}
