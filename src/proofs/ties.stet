// The proof that the search covers the dearest pieces first, and the earliest of equally dear ones.
//
// Take a charged piece, and the quotas that had turned a piece away by its turn. They're full
// of pieces that outrank it, and neither it nor those can go anywhere else. So one has to be left
// out.
import ../certificate { no_rival_pays_more_rent, rent, total_rent }
import ../menu { Yen }
import ../quotas {
  Seat, seats_taken, seats_fit, is_left_unseated, is_seated_in_turn, unseats_a_better_piece,
  pieces_of,
}
import ../search { Search, outranks }
import ../seating { seated }

pub spec fn is_cover_of(search: Search, seats: [Seat]) -> Bool {
  search.is_finished()
    and pieces_of(seats) == search.seating.pieces
    and seats.map(seat => seat.home) == search.seating.homes
    and every at in 0..search.quotas.size {
      seats_taken(seats, at) == seated(search.seating.homes, at)
    }
}

pub proof fn search_covers_in_turn(search: Search, seats: [Seat]) {
  require is_cover_of(search, seats)
  claim is_seated_in_turn(seats, search.quotas)

  prove every rival: List<Seat> {
    if pieces_of(rival) == pieces_of(seats) and seats_fit(rival, search.quotas) {
      every at in 0..seats.size {
        if is_left_unseated(seats, rival, at) { unseats_a_better_piece(rival, seats, at) }
      }
    }
  } by {
    prove every at in 0..seats.size {
      if is_left_unseated(seats, rival, at) { unseats_a_better_piece(rival, seats, at) }
    } by {
      no_room_for_both(search, seats, rival, at)
    }
  }
}

// A rent of 1 on just those quotas counts the pieces that are in them.
spec fn rate(search: Search, loser: Size?, charged: Int) -> Yen {
  if loser is some(first)
      and (first == charged or outranks(search.seating.pieces, first, charged)) {
    1
  } else {
    0
  }
}

proof fn no_room_for_both(search: Search, seats: [Seat], rival: [Seat], charged: Int) {
  require is_cover_of(search, seats)
  require pieces_of(rival) == pieces_of(seats),
    seats_fit(rival, search.quotas),
    is_left_unseated(seats, rival, charged)
  claim unseats_a_better_piece(rival, seats, charged)

  if not unseats_a_better_piece(rival, seats, charged) {
    rates = search.turned_away.map(loser => rate(search, loser, charged))
    no_rival_pays_more_rent(seats, rival, search.quotas, rates, rates.size)

    // Yet this rival would have all of their pieces in them, and the charged one too.
    prove rent(seats[charged], rates, rates.size) < rent(rival[charged], rates, rates.size)
    rent_adds_up(seats, rival, rates, charged)
  }
}

proof fn rent_adds_up(seats: [Seat], rival: [Seat], rates: [Yen], dearer: Int) {
  require seats.size == rival.size, 0 <= dearer
  require every at in 0..seats.size {
    rent(seats[at], rates, rates.size) + Int(at == dearer) <= rent(rival[at], rates, rates.size)
  }

  claim total_rent(seats, rates, rates.size) + Int(dearer < seats.size)
    <= total_rent(rival, rates, rates.size)

  if seats.size > 0 {
    rent_adds_up(seats[..seats.size - 1], rival[..rival.size - 1], rates, dearer)
  }
}
