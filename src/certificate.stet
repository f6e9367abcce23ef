// Checks for `quotas.solve` that the search's cover is the cheapest, without trying the others.
//
// Imagine that each quota rents out its places at some rate. If every piece has taken its
// cheapest option, counting rent, and every quota that asks any rent is full, then no other
// cover can have a lower bill plus rent, or pay more rent. So none has a lower bill. (The rates are
// the dual solution of the assignment problem.)
import ./menu { Yen }
import ./quotas { Piece, Quota, Seat, seats_taken, seats_fit, owed_for_seats, same_pieces }

pub fn shows_cheapest(seats: [Seat], quotas: [Quota], rates: [Yen]) -> Bool {
  claim never panics
  claim if is_in_balance(seats, quotas, rates) { result }
  claim if result { seats_fit(seats, quotas) }
  claim every rival: List<Seat> {
    if result and same_pieces(rival, seats) and seats_fit(rival, quotas) {
      owed_for_seats(seats) <= owed_for_seats(rival)
    }
  } by {
    no_rival_is_cheaper(seats, rival, quotas, rates)
  }

  if rates.size != quotas.size { return false }
  for done, seat in seats {
    invariant every earlier in seats[..done] { is_settled(earlier, quotas, rates) }

    var outlay = seat.piece.price
    if seat.home is some(at) {
      if at >= quotas.size or not quotas[at].admits(seat.piece) { return false }
      outlay = rates[at]
    }

    if outlay != cheapest_option(seat.piece, quotas, rates) { return false }
  }

  for at, quota in quotas {
    used = seats.count(seat => seat.home is some(home) and home == at)
    if used > quota.count or (used < quota.count and rates[at] > 0) { return false }
  }

  true
}

// Every piece has its cheapest option, and every quota that asks any rent is full.
pub spec fn is_in_balance(seats: [Seat], quotas: [Quota], rates: [Yen]) -> Bool {
  rates.size == quotas.size
    and (every seat in seats { is_settled(seat, quotas, rates) })
    and every at in 0..quotas.size { is_used_well(seats, at, quotas[at], rates[at]) }
}

fn cheapest_option(piece: Piece, quotas: [Quota], rates: [Yen]) -> Yen {
  require rates.size == quotas.size
  claim result == least_outlay(piece, quotas, rates, quotas.size)

  var least = piece.price
  for at, quota in quotas {
    if quota.admits(piece) { least = min(least, rates[at]) }
  }

  least
}

// The least that a piece can cost, at its own price or in one of the first `count` quotas.
spec fn least_outlay(piece: Piece, quotas: [Quota], rates: [Yen], count: Int) -> Int {
  claim result <= piece.price
  claim result == piece.price or any at in 0..min(quotas.size, rates.size) {
    quotas[at].is_for(piece) and result == rates[at]
  }

  claim if count <= quotas.size and count <= rates.size {
    every at in 0..count {
      if quotas[at].is_for(piece) { result <= rates[at] }
    }
  }

  if count <= 0 or count > quotas.size or count > rates.size { return piece.price }
  before = least_outlay(piece, quotas, rates, count - 1)
  if quotas[count - 1].is_for(piece) { min(before, rates[count - 1]) } else { before }
}

// What a piece pays to the first `count` quotas.
pub spec fn rent(seat: Seat, rates: [Yen], count: Int) -> Int {
  if seat.home is some(at) and at < count and at < rates.size { rates[at] } else { 0 }
}

pub spec fn total_rent(seats: [Seat], rates: [Yen], count: Int) -> Int {
  seats.sum(seat => rent(seat, rates, count))
}

spec fn outlay_of(seat: Seat, rates: [Yen]) -> Int {
  if seat.home is none { seat.piece.price } else { rent(seat, rates, rates.size) }
}

spec fn is_settled(seat: Seat, quotas: [Quota], rates: [Yen]) -> Bool {
  outlay_of(seat, rates) == least_outlay(seat.piece, quotas, rates, quotas.size)
    and if seat.home is some(at) {
      at < quotas.size and quotas[at].is_for(seat.piece)
    } else {
      true
    }
}

spec fn is_used_well(seats: [Seat], at: Int, quota: Quota, rate: Yen) -> Bool {
  seats_taken(seats, at) <= quota.count and (rate == 0 or seats_taken(seats, at) == quota.count)
}

proof fn no_rival_is_cheaper(seats: [Seat], rival: [Seat], quotas: [Quota], rates: [Yen]) {
  require rates.size == quotas.size
  require every seat in seats { is_settled(seat, quotas, rates) }
  require every at in 0..quotas.size { is_used_well(seats, at, quotas[at], rates[at]) }
  require same_pieces(rival, seats), seats_fit(rival, quotas)
  claim owed_for_seats(seats) <= owed_for_seats(rival)

  permutation_sum(
    rival.map(seat => seat.piece),
    seats.map(seat => seat.piece),
    piece => least_outlay(piece, quotas, rates, quotas.size),
  )
  sum_same(
    seats,
    seat => outlay_of(seat, rates),
    seat => least_outlay(seat.piece, quotas, rates, quotas.size),
  )
  sum_le(
    rival,
    seat => least_outlay(seat.piece, quotas, rates, quotas.size),
    seat => outlay_of(seat, rates),
  )
  outlay_is_bill_plus_rent(seats, rates)
  outlay_is_bill_plus_rent(rival, rates)
  no_rival_pays_more_rent(seats, rival, quotas, rates, rates.size)
}

proof fn outlay_is_bill_plus_rent(seats: [Seat], rates: [Yen]) {
  claim seats.sum(seat => outlay_of(seat, rates))
    == owed_for_seats(seats) + total_rent(seats, rates, rates.size)

  if seats.size > 0 { outlay_is_bill_plus_rent(seats[..seats.size - 1], rates) }
}

pub proof fn no_rival_pays_more_rent(
  seats: [Seat],
  rival: [Seat],
  quotas: [Quota],
  rates: [Yen],
  count: Int,
) {
  require 0 <= count <= rates.size, rates.size == quotas.size
  require every at in 0..quotas.size { is_used_well(seats, at, quotas[at], rates[at]) }
  require seats_fit(rival, quotas)
  claim total_rent(rival, rates, count) <= total_rent(seats, rates, count)

  if count > 0 {
    no_rival_pays_more_rent(seats, rival, quotas, rates, count - 1)
    rent_of_one_quota(seats, rates, count - 1)
    rent_of_one_quota(rival, rates, count - 1)
  }
}

proof fn rent_of_one_quota(seats: [Seat], rates: [Yen], at: Int) {
  require 0 <= at < rates.size
  claim total_rent(seats, rates, at + 1)
    == total_rent(seats, rates, at) + rates[at] * seats_taken(seats, at)

  if seats.size > 0 { rent_of_one_quota(seats[..seats.size - 1], rates, at) }
}
