// Searches for the cheapest cover. Layers and quotas are named by their positions.
part proofs/search

import ./quotas { Piece, Quota }
import ./seating { Seating, seated }

// A cover under construction.
pub data Search {
  quotas: [Quota],
  seating: Seating,
  // For each quota, the first layer that it had no way to make room for. Once that has
  // happened it can never make room, so later layers pass it by.
  turned_away: List<Size?>,
}

// How the search for one layer's place reached a quota.
data Arrival {
  mover: Size,  // The layer that would move into it.
  turn: Size,   // Its position in the queue.
}

// The quotas that have been reached: how each one was, and in what order.
data Trail { arrivals: List<Arrival?>, queue: List<Size> }

// Places the dearest layers first. A layer that has a place may be moved, but never loses it.
pub fn run_search(pieces: [Piece], quotas: [Quota]) -> Search {
  claim never panics
  claim terminates
  claim result.seating.pieces == pieces and result.quotas == quotas
  claim result.is_finished()

  var search = Search {
    quotas,
    seating: Seating.new(pieces, quotas.size),
    turned_away: List.filled(quotas.size, none),
  }

  order = dearest_first(pieces)
  for done, layer in order {
    // The layers that have been tried are settled, and outrank all the rest.
    invariant search.is_valid()
    invariant every at in 0..done { search.is_decided(order[at]) }
    invariant every at in done..order.size { search.is_ready_for(order[at]) }

    search.place(layer)
  }

  search
}

fn dearest_first(pieces: [Piece]) -> List<Size> {
  claim never panics
  claim every layer in result { layer < pieces.size }
  claim every layer in 0..pieces.size { result.has(layer) }
  claim every j in 0..result.size {
    every i in 0..j { outranks(pieces, result[i], result[j]) }
  }

  var order: List<Size> = List.filled_by(pieces.size, at => at)
  order.sort_by_int(at => -pieces[at].price)
  order
}

fn Search.place(edit self, layer: Size) {
  proved require @is_valid() and @is_ready_for(layer)
  claim never panics
  claim terminates
  claim @seating.pieces == old @seating.pieces and @quotas == old @quotas
  claim @is_valid() and @is_decided(layer)
  claim every other: Size {
    if (old self).is_decided(other) { @is_decided(other) }
  }

  claim every other: Size {
    if (old self).is_ready_for(other) and outranks(@seating.pieces, layer, other) {
      @is_ready_for(other)
    }
  }

  var trail = Trail { arrivals: List.filled(@quotas.size, none), queue: [] }
  if @find_room(layer, edit trail) is some(roomy) {
    @shift_into(roomy, trail, layer)
  } else {
    @turn_away(layer, trail)
  }
}

// Looks, breadth first, for a chain of moves that ends at a quota with room to spare.
fn Search.find_room(self, layer: Size, edit trail: Trail) -> Size? {
  proved require @is_valid() and @is_ready_for(layer)
  proved require @is_trail(trail, layer) and trail.queue.is_empty()
  claim never panics
  claim terminates
  claim @is_trail(trail, layer)
  claim if result is some(roomy) { @has_room_in(trail, roomy) } else { @is_dead_end(trail, layer) }

  if @try_moving(layer, edit trail, layer) is some(roomy) { return roomy }

  // The layer has been tried, and so has each member of the quotas before `turn`. So if the queue
  // runs out, it's a dead end.
  var turn: Size = 0
  while turn < trail.queue.size {
    invariant @is_trail(trail, layer) and @are_full(trail) and turn <= trail.queue.size
    invariant @has_tried_members(trail, turn)
    decreases @quotas.size - turn

    full = trail.queue[turn]
    movers = @seating.movers(full)
    for done, mover in movers {
      invariant @is_trail(trail, layer) and @are_full(trail)
      invariant turn < trail.queue.size and trail.queue[turn] == full
      invariant @has_tried(trail, @seating.pieces[layer])
      invariant @has_tried_members(trail, turn)
      invariant every at in 0..done { @has_tried(trail, @seating.pieces[movers[at]]) }

      if @try_moving(mover, edit trail, layer) is some(roomy) { return roomy }
    }

    turn += 1
  }

  none
}

// Adds each quota that the mover could go to, and stops at one that has room. The mover would
// be making way for `layer`, or is `layer` itself.
fn Search.try_moving(self, mover: Size, edit trail: Trail, layer: Size) -> Size? {
  proved require @is_valid() and @is_trail(trail, layer) and @are_full(trail)
  proved require @can_arrive(trail, layer, mover, trail.queue.size)
  claim never panics
  claim terminates
  claim @is_trail(trail, layer) and extends(trail, old trail)
  claim if result is some(roomy) {
    @has_room_in(trail, roomy)
  } else {
    @are_full(trail) and @has_tried(trail, @seating.pieces[mover])
  }

  for at, quota in @quotas {
    invariant @is_trail(trail, layer) and extends(trail, old trail) and @are_full(trail)
    invariant every earlier in 0..at {
      if @quotas[earlier].is_for(@seating.pieces[mover]) {
        @turned_away[earlier] is not none or trail.arrivals[earlier] is not none
      }
    }

    if @turned_away[at] is not none or trail.arrivals[at] is not none { continue }
    if not quota.admits(@seating.pieces[mover]) { continue }
    trail.arrivals[at] = Arrival { mover, turn: trail.queue.size }
    trail.queue.push(at)
    if @seating.used(at) < quota.count { return at }
  }

  none
}

// Makes a chain's moves, from the quota that has room back to the layer that had no place.
fn Search.shift_into(edit self, roomy: Size, trail: Trail, layer: Size) {
  proved require @is_valid() and @is_trail(trail, layer) and @has_room_in(trail, roomy)
  claim never panics
  claim terminates
  claim @seating.pieces == old @seating.pieces and @quotas == old @quotas
  claim @is_valid() and @turned_away == old @turned_away
  claim every other in 0..@seating.homes.size {
    (@seating.homes[other] is none) == ((old @seating.homes)[other] is none and other != layer)
  }

  var target = roomy
  loop {
    invariant @seating.pieces == old @seating.pieces and @quotas == old @quotas
    invariant @turned_away == old @turned_away
      and @is_shaped()
      and @homes_fit()
      and @has_room_in(trail, target)
    invariant every at in 0..@quotas.size {
      if @turned_away[at] is not none { seated(@seating.homes, at) == @quotas[at].count }
    }

    invariant every other in 0..@seating.homes.size {
      (@seating.homes[other] is none) == ((old @seating.homes)[other] is none)
        and (@seating.homes[other] == (old @seating.homes)[other]
          or @seating.homes[other] is some(at) and @turned_away[at] is none)
    }

    invariant every at in 0..@quotas.size {
      if trail.arrivals[at] is some(arrival) and arrival.turn <= turn_of(trail, target) {
        @can_arrive(trail, layer, arrival.mover, arrival.turn)
      }
    }

    decreases turn_of(trail, target)

    arrival = trail.arrivals[target] else panic("every quota in a chain was reached by a layer")
    target = @seating.move(arrival.mover, target) else return
  }
}

// No chain led to room, so every quota that was reached stays full for good.
fn Search.turn_away(edit self, layer: Size, trail: Trail) {
  proved require @is_valid() and @is_ready_for(layer)
  proved require @is_trail(trail, layer) and @is_dead_end(trail, layer)
  claim never panics
  claim identical(@seating, old @seating) and @quotas == old @quotas
  claim @is_valid() and @is_shut_out(@seating.pieces[layer], layer)
  claim every at in 0..@quotas.size {
    @turned_away[at] == (old @turned_away)[at]
      or ((old @turned_away)[at] is none and @turned_away[at] == some(layer))
  }

  for at, arrival in trail.arrivals {
    invariant identical(@seating, old @seating)
      and @quotas == old @quotas
      and @turned_away.size == @quotas.size
    invariant every other in 0..@quotas.size {
      @turned_away[other]
        == if other < at and trail.arrivals[other] is not none {
          some(layer)
        } else {
          (old @turned_away)[other]
        }
    }

    if arrival is not none { @turned_away[at] = layer }
  }
}

// The first layer is dearer than the second, or has the same price and is earlier.
pub spec fn outranks(pieces: [Piece], a: Int, b: Int) -> Bool {
  0 <= a < pieces.size
    and 0 <= b < pieces.size
    and (pieces[a].price > pieces[b].price or (pieces[a].price == pieces[b].price and a < b))
}

pub spec fn Search.is_finished(self) -> Bool {
  @is_valid() and every layer in 0..@seating.homes.size { @is_decided(layer) }
}

spec fn Search.is_shaped(self) -> Bool {
  @seating.quota_count() == @quotas.size and @turned_away.size == @quotas.size
}

spec fn Search.homes_fit(self) -> Bool {
  (every layer, home in @seating.homes {
    if home is some(at) {
      at < @quotas.size and @quotas[at].is_for(@seating.pieces[layer])
    }
  }) and every at, quota in @quotas { seated(@seating.homes, at) <= quota.count }
}

// A quota that turned a layer away is full, of layers that outrank that one and had nowhere
// else to go.
spec fn Search.is_valid(self) -> Bool {
  @is_shaped()
    and @homes_fit()
    and (every at in 0..@quotas.size {
      if @turned_away[at] is some(loser) {
        loser < @seating.homes.size and seated(@seating.homes, at) == @quotas[at].count
      }
    })
    and every layer, home in @seating.homes {
      if home is some(at) and @turned_away[at] is some(loser) {
        outranks(@seating.pieces, layer, loser) and @is_shut_out(@seating.pieces[layer], loser)
      }
    }
}

// Each quota that's for the piece had turned a layer away by the time that `layer` was
// tried.
spec fn Search.is_shut_out(self, piece: Piece, layer: Int) -> Bool {
  every at, quota in @quotas {
    if quota.is_for(piece) {
      at < @turned_away.size
        and @turned_away[at] is some(loser)
        and (loser == layer or outranks(@seating.pieces, loser, layer))
    }
  }
}

// The layer is covered, or never can be.
spec fn Search.is_decided(self, layer: Int) -> Bool {
  0 <= layer < @seating.homes.size
    and (@seating.homes[layer] is not none or @is_shut_out(@seating.pieces[layer], layer))
}

// All the layers that have been tried outrank this one.
spec fn Search.is_ready_for(self, layer: Int) -> Bool {
  0 <= layer < @seating.homes.size
    and (every other, home in @seating.homes {
      if home is not none { outranks(@seating.pieces, other, layer) }
    })
    and every entry in @turned_away {
      if entry is some(loser) { outranks(@seating.pieces, loser, layer) }
    }
}
