// The problem that the search solves. It has numbers in place of names, so that it's quick to solve
// many times over. chart.stet puts a design and a set into these terms, and `solve` is step 4 of
// the search that sets.stet lays out.
import ./certificate
import ./menu { Yen }
import ./order { NailId }
import ./search { outranks, run_search }
import ./seating { seated }
import ./proofs/ties

// Positions in the lists that `solve` is given.
pub type PieceIndex = Size
pub type QuotaIndex = Size

// All that matters to a set about one layer.
pub data Piece {
  decoration_index: Size,
  price: Yen,
  nail: NailId? = none,  // It's none if the set doesn't count anything by the nail.
}

// What one allowance has room for on one nail, or on both hands together.
pub data Quota {
  allowance_index: Size,
  nail: NailId?,
  count: Size,
  takes: [Bool],  // For each decoration, whether it may go here.
}

pub fn Quota.admits(self, piece: Piece) -> Bool {
  claim result == @is_for(piece)

  (@nail is none or @nail == piece.nail) and @takes.get(piece.decoration_index) == some(true)
}

pub spec fn Quota.is_for(self, piece: Piece) -> Bool {
  (@nail is none or @nail == piece.nail)
    and piece.decoration_index < @takes.size
    and @takes[piece.decoration_index]
}

// A piece, and the quota that covers it.
pub data Seat {
  piece: Piece,
  home: QuotaIndex?,  // It's none if the piece is charged.
}

pub spec fn owed_for_seats(seats: [Seat]) -> Int {
  seats.sum(seat => if seat.home is none { seat.piece.price } else { 0 })
}

pub spec fn seats_fit(seats: [Seat], quotas: [Quota]) -> Bool {
  (every seat in seats {
    if seat.home is some(at) { at < quotas.size and quotas[at].is_for(seat.piece) }
  }) and every at in 0..quotas.size { seats_taken(seats, at) <= quotas[at].count }
}

pub spec fn seats_taken(seats: [Seat], quota_index: Int) -> Int {
  seats.count(seat => seat.home is some(at) and at == quota_index)
}

pub spec fn pieces_of(seats: [Seat]) -> [Piece] { seats.map(seat => seat.piece) }

pub spec fn same_pieces(a: [Seat], b: [Seat]) -> Bool { is_permutation(pieces_of(a), pieces_of(b)) }

pub spec fn is_cheapest_seating(seats: [Seat], quotas: [Quota]) -> Bool {
  every rival: List<Seat> {
    if same_pieces(rival, seats) and seats_fit(rival, quotas) {
      owed_for_seats(seats) <= owed_for_seats(rival)
    }
  }
}

// This is `cover.is_covered_in_turn`, in the search's terms.
pub spec fn is_seated_in_turn(seats: [Seat], quotas: [Quota]) -> Bool {
  opaque

  every rival: List<Seat> {
    if pieces_of(rival) == pieces_of(seats) and seats_fit(rival, quotas) {
      every at in 0..seats.size {
        if is_left_unseated(seats, rival, at) { unseats_a_better_piece(rival, seats, at) }
      }
    }
  }
}

pub spec fn is_left_unseated(a: [Seat], b: [Seat], at: Int) -> Bool {
  0 <= at < min(a.size, b.size) and a[at].home is none and b[at].home is not none
}

pub spec fn unseats_a_better_piece(rival: [Seat], seats: [Seat], than: Int) -> Bool {
  any at in 0..seats.size {
    is_left_unseated(rival, seats, at) and outranks(pieces_of(seats), at, than)
  }
}

// Seats the pieces so that the least is left to pay. The certificate shows that it's the least, and
// the search's claims show that the certificate is always accepted.
pub fn solve(pieces: [Piece], quotas: [Quota]) -> List<Seat> {
  claim never panics
  claim terminates
  claim pieces_of(result) == pieces and seats_fit(result, quotas)
  claim is_cheapest_seating(result, quotas) and is_seated_in_turn(result, quotas)

  search = run_search(pieces, quotas)
  seats =
    List.filled_by(pieces.size, at => Seat { piece: pieces[at], home: search.seating.homes[at] })
  prove pieces_of(seats) == pieces
  prove seats.map(seat => seat.home) == search.seating.homes
  prove every at in 0..quotas.size { seats_taken(seats, at) == seated(search.seating.homes, at) }
  proof ties.search_covers_in_turn(search, seats)
  rates: List<Yen> =
    search.turned_away.map(loser => if loser is some(at) { pieces[at].price } else { 0 })
  prove certificate.is_in_balance(seats, quotas, rates)
  if not certificate.shows_cheapest(seats, quotas, rates) {
    panic("the search always finds a cheapest cover")
  }

  seats
}
