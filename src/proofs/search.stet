// What holds of a trail while the search looks for the newcomer's place.
part of search

// The queue lists the quotas that have been reached, and a chain leads back from each to the
// newcomer.
spec fn Search.is_trail(self, trail: Trail, newcomer: PieceIndex) -> Bool {
  @is_shaped()
    and trail.arrivals.size == @quotas.size
    and trail.queue.size == trail.arrivals.count(arrival => arrival is not none)
    and (every turn, at in trail.queue { at < trail.arrivals.size and turn_of(trail, at) == turn })
    and every at, entry in trail.arrivals {
      if entry is some(arrival) {
        arrival.turn < trail.queue.size
          and trail.queue[arrival.turn] == at
          and @turned_away[at] is none
          and @can_arrive(trail, newcomer, arrival.mover, arrival.turn)
          and @quotas[at].is_for(@seating.pieces[arrival.mover])
      }
    }
}

spec fn turn_of(trail: Trail, at: Int) -> Int {
  if 0 <= at < trail.arrivals.size and trail.arrivals[at] is some(arrival) {
    arrival.turn
  } else {
    -1
  }
}

// The mover is the newcomer, or is in a quota that was reached before this turn.
spec fn Search.can_arrive(
  self,
  trail: Trail,
  newcomer: PieceIndex,
  mover: PieceIndex,
  turn: Int,
) -> Bool {
  @seating.can_move(mover)
    and if @seating.homes[mover] is some(at) {
      0 <= turn_of(trail, at) < turn and @seating.homes.get(newcomer) is some(none)
    } else {
      mover == newcomer
    }
}

spec fn extends(trail: Trail, earlier: Trail) -> Bool {
  earlier.queue.is_prefix_of(trail.queue) and every at in 0..earlier.arrivals.size {
    if turn_of(earlier, at) >= 0 { turn_of(trail, at) == turn_of(earlier, at) }
  }
}

spec fn Search.has_room_in(self, trail: Trail, at: QuotaIndex) -> Bool {
  at < @quotas.size and turn_of(trail, at) >= 0 and seated(@seating.homes, at) < @quotas[at].count
}

spec fn Search.are_full(self, trail: Trail) -> Bool {
  every at, quota in @quotas {
    if turn_of(trail, at) >= 0 { seated(@seating.homes, at) == quota.count }
  }
}

spec fn Search.has_tried(self, trail: Trail, piece: Piece) -> Bool {
  every at, quota in @quotas {
    if quota.is_for(piece) {
      at < @turned_away.size and (@turned_away[at] is not none or turn_of(trail, at) >= 0)
    }
  }
}

spec fn Search.has_tried_members(self, trail: Trail, turns: Int) -> Bool {
  every piece_index, home in @seating.homes {
    if home is some(at) and 0 <= turn_of(trail, at) < turns {
      @has_tried(trail, @seating.pieces[piece_index])
    }
  }
}

// Every chain from the newcomer has been followed, and none led to room.
spec fn Search.is_dead_end(self, trail: Trail, newcomer: PieceIndex) -> Bool {
  newcomer < @seating.homes.size
    and @are_full(trail)
    and @has_tried(trail, @seating.pieces[newcomer])
    and @has_tried_members(trail, trail.queue.size)
}
