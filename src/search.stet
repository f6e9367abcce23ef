// Finds the cheapest seats for `quotas.solve`. Pieces and quotas are named by their positions.
part proofs/search

import ./quotas { Piece, PieceIndex, Quota, QuotaIndex }
import ./seating { Seating, seated }

// A seating under construction.
pub data Search {
  quotas: [Quota],
  seating: Seating,
  // For each quota, the first piece that it had no way to make room for. Once that has
  // happened it can never make room, so later pieces pass it by.
  turned_away: List<PieceIndex?>,
}

// How the search for the newcomer's place reached a quota.
data Arrival {
  mover: PieceIndex,  // The piece that would move into it.
  turn: Size,         // Its position in the queue.
}

// The quotas that have been reached: how each one was, and in what order.
data Trail { arrivals: List<Arrival?>, queue: List<QuotaIndex> }

// Places the dearest pieces first. A piece that has a place may be moved, but never loses it.
pub fn run_search(pieces: [Piece], quotas: [Quota]) -> Search {
  claim never panics
  claim terminates
  claim result.seating.pieces == pieces and result.quotas == quotas
  claim result.is_finished()

  var search = Search {
    quotas,
    seating: Seating.new(pieces, quotas.size),
    turned_away: List.filled(quotas.size, none),
  }

  ranking = dearest_first(pieces)
  for done, newcomer in ranking {
    // The pieces that have been tried are settled, and outrank all the rest.
    invariant search.is_valid()
    invariant every at in 0..done { search.is_decided(ranking[at]) }
    invariant every at in done..ranking.size { search.is_ready_for(ranking[at]) }

    search.place(newcomer)
  }

  search
}

fn dearest_first(pieces: [Piece]) -> List<PieceIndex> {
  claim never panics
  claim every piece_index in result { piece_index < pieces.size }
  claim every piece_index in 0..pieces.size { result.has(piece_index) }
  claim every j in 0..result.size {
    every i in 0..j { outranks(pieces, result[i], result[j]) }
  }

  var ranking: List<PieceIndex> = List.filled_by(pieces.size, at => at)
  ranking.sort_by_int(at => -pieces[at].price)
  ranking
}

// Seats the newcomer, moving others if that makes room, or else leaves it to be charged.
fn Search.place(edit self, newcomer: PieceIndex) {
  proved require @is_valid() and @is_ready_for(newcomer)
  claim never panics
  claim terminates
  claim @seating.pieces == old @seating.pieces and @quotas == old @quotas
  claim @is_valid() and @is_decided(newcomer)
  claim every other: PieceIndex {
    if (old self).is_decided(other) { @is_decided(other) }
  }

  claim every other: PieceIndex {
    if (old self).is_ready_for(other) and outranks(@seating.pieces, newcomer, other) {
      @is_ready_for(other)
    }
  }

  var trail = Trail { arrivals: List.filled(@quotas.size, none), queue: [] }
  if @find_room(newcomer, edit trail) is some(roomy) {
    @shift_into(roomy, trail, newcomer)
  } else {
    @turn_away(newcomer, trail)
  }
}

// Looks, breadth first, for a chain of moves that ends at a quota with room to spare.
fn Search.find_room(self, newcomer: PieceIndex, edit trail: Trail) -> QuotaIndex? {
  proved require @is_valid() and @is_ready_for(newcomer)
  proved require @is_trail(trail, newcomer) and trail.queue.is_empty()
  claim never panics
  claim terminates
  claim @is_trail(trail, newcomer)
  claim if result is some(roomy) {
    @has_room_in(trail, roomy)
  } else {
    @is_dead_end(trail, newcomer)
  }

  if @try_moving(newcomer, edit trail, newcomer) is some(roomy) { return roomy }

  var turn: Size = 0
  while turn < trail.queue.size {
    invariant @is_trail(trail, newcomer) and @are_full(trail) and turn <= trail.queue.size

    // Each member of the quotas before `turn` has been tried. So if the queue runs out, it's a dead
    // end.
    invariant @has_tried_members(trail, turn)
    decreases @quotas.size - turn

    full = trail.queue[turn]
    movers = @seating.movers(full)
    for done, mover in movers {
      invariant @is_trail(trail, newcomer) and @are_full(trail)
      invariant turn < trail.queue.size and trail.queue[turn] == full

      // A dead end also needs the newcomer itself to have been tried.
      invariant @has_tried(trail, @seating.pieces[newcomer])
      invariant @has_tried_members(trail, turn)
      invariant every at in 0..done { @has_tried(trail, @seating.pieces[movers[at]]) }

      if @try_moving(mover, edit trail, newcomer) is some(roomy) { return roomy }
    }

    turn += 1
  }

  none
}

// Adds each quota that the mover could go to, and stops at one that has room. The mover would
// be making way for the newcomer, or is the newcomer itself.
fn Search.try_moving(
  self,
  mover: PieceIndex,
  edit trail: Trail,
  newcomer: PieceIndex,
) -> QuotaIndex? {
  proved require @is_valid() and @is_trail(trail, newcomer) and @are_full(trail)
  proved require @can_arrive(trail, newcomer, mover, trail.queue.size)
  claim never panics
  claim terminates
  claim @is_trail(trail, newcomer) and extends(trail, old trail)
  claim if result is some(roomy) {
    @has_room_in(trail, roomy)
  } else {
    @are_full(trail) and @has_tried(trail, @seating.pieces[mover])
  }

  for at, quota in @quotas {
    invariant @is_trail(trail, newcomer) and extends(trail, old trail) and @are_full(trail)
    invariant every earlier in 0..at {
      if @quotas[earlier].is_for(@seating.pieces[mover]) {
        @turned_away[earlier] is not none or trail.arrivals[earlier] is not none
      }
    }

    if @turned_away[at] is not none or trail.arrivals[at] is not none { continue }
    if not quota.admits(@seating.pieces[mover]) { continue }
    trail.arrivals[at] = Arrival { mover, turn: trail.queue.size }
    trail.queue.push(at)
    if @seating.used(at) < quota.count { return at }
  }

  none
}

// Makes a chain's moves, from the quota that has room back to the newcomer.
fn Search.shift_into(edit self, roomy: QuotaIndex, trail: Trail, newcomer: PieceIndex) {
  proved require @is_valid() and @is_trail(trail, newcomer) and @has_room_in(trail, roomy)
  claim never panics
  claim terminates
  claim @seating.pieces == old @seating.pieces and @quotas == old @quotas
  claim @is_valid() and @turned_away == old @turned_away
  claim every other in 0..@seating.homes.size {
    (@seating.homes[other] is none) == ((old @seating.homes)[other] is none and other != newcomer)
  }

  var target = roomy
  loop {
    invariant @seating.pieces == old @seating.pieces and @quotas == old @quotas
    invariant @turned_away == old @turned_away
      and @is_shaped()
      and @homes_fit()
      and @has_room_in(trail, target)
    invariant every at in 0..@quotas.size {
      if @turned_away[at] is not none { seated(@seating.homes, at) == @quotas[at].count }
    }

    invariant every other in 0..@seating.homes.size {
      (@seating.homes[other] is none) == ((old @seating.homes)[other] is none)
        and (@seating.homes[other] == (old @seating.homes)[other]
          or @seating.homes[other] is some(at) and @turned_away[at] is none)
    }

    invariant every at in 0..@quotas.size {
      if trail.arrivals[at] is some(arrival) and arrival.turn <= turn_of(trail, target) {
        @can_arrive(trail, newcomer, arrival.mover, arrival.turn)
      }
    }

    decreases turn_of(trail, target)

    arrival = trail.arrivals[target] else panic("every quota in a chain was reached by a piece")
    target = @seating.move(arrival.mover, target) else return
  }
}

// No chain led to room, so every quota that was reached stays full for good.
fn Search.turn_away(edit self, newcomer: PieceIndex, trail: Trail) {
  proved require @is_valid() and @is_ready_for(newcomer)
  proved require @is_trail(trail, newcomer) and @is_dead_end(trail, newcomer)
  claim never panics
  claim identical(@seating, old @seating) and @quotas == old @quotas
  claim @is_valid() and @is_shut_out(@seating.pieces[newcomer], newcomer)
  claim every at in 0..@quotas.size {
    @turned_away[at] == (old @turned_away)[at]
      or ((old @turned_away)[at] is none and @turned_away[at] == some(newcomer))
  }

  for at, arrival in trail.arrivals {
    invariant identical(@seating, old @seating)
      and @quotas == old @quotas
      and @turned_away.size == @quotas.size
    invariant every other in 0..@quotas.size {
      @turned_away[other]
        == if other < at and trail.arrivals[other] is not none {
          some(newcomer)
        } else {
          (old @turned_away)[other]
        }
    }

    if arrival is not none { @turned_away[at] = newcomer }
  }
}

// The first piece is dearer than the second, or has the same price and is earlier.
pub spec fn outranks(pieces: [Piece], a: Int, b: Int) -> Bool {
  0 <= a < pieces.size
    and 0 <= b < pieces.size
    and (pieces[a].price > pieces[b].price or (pieces[a].price == pieces[b].price and a < b))
}

pub spec fn Search.is_finished(self) -> Bool {
  @is_valid() and every piece_index in 0..@seating.homes.size { @is_decided(piece_index) }
}

spec fn Search.is_shaped(self) -> Bool {
  @seating.quota_count() == @quotas.size and @turned_away.size == @quotas.size
}

spec fn Search.homes_fit(self) -> Bool {
  (every piece_index, home in @seating.homes {
    if home is some(at) {
      at < @quotas.size and @quotas[at].is_for(@seating.pieces[piece_index])
    }
  }) and every at, quota in @quotas { seated(@seating.homes, at) <= quota.count }
}

// A quota that turned a piece away is full, of pieces that outrank that one and had nowhere
// else to go.
spec fn Search.is_valid(self) -> Bool {
  @is_shaped()
    and @homes_fit()
    and (every at in 0..@quotas.size {
      if @turned_away[at] is some(loser) {
        loser < @seating.homes.size and seated(@seating.homes, at) == @quotas[at].count
      }
    })
    and every piece_index, home in @seating.homes {
      if home is some(at) and @turned_away[at] is some(loser) {
        outranks(@seating.pieces, piece_index, loser)
          and @is_shut_out(@seating.pieces[piece_index], loser)
      }
    }
}

// Each quota that's for the piece had turned a piece away by the time that `latest` was tried.
spec fn Search.is_shut_out(self, piece: Piece, latest: Int) -> Bool {
  every at, quota in @quotas {
    if quota.is_for(piece) {
      at < @turned_away.size
        and @turned_away[at] is some(loser)
        and (loser == latest or outranks(@seating.pieces, loser, latest))
    }
  }
}

// The piece is covered, or never can be.
spec fn Search.is_decided(self, piece_index: Int) -> Bool {
  0 <= piece_index < @seating.homes.size
    and (@seating.homes[piece_index] is not none
      or @is_shut_out(@seating.pieces[piece_index], piece_index))
}

// All the pieces that have been tried outrank this one.
spec fn Search.is_ready_for(self, piece_index: Int) -> Bool {
  0 <= piece_index < @seating.homes.size
    and (every other, home in @seating.homes {
      if home is not none { outranks(@seating.pieces, other, piece_index) }
    })
    and every entry in @turned_away {
      if entry is some(loser) { outranks(@seating.pieces, loser, piece_index) }
    }
}
