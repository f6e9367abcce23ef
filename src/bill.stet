// What a customer is billed for, and what it adds up to.
must only panic explicitly

import ./bounds { max_extra_minutes, max_extra_price, max_subtotal, max_sum }
import ./menu { Artist, Service, SetMenu, Total, is_free_with }
import ./order { Finger, Side }
import ./promises
import ./sets { Design, cost, waived }

// A removal, a repair or an extension on one nail.
pub data Care {
  side: Side,
  finger: Finger,
  service: Service,
  is_free: Bool = false,  // It's a removal that comes with the set.
}

// The whole blocks of time that were bought.
pub data ExtraTime { minutes: Total = 0, price: Total = 0 }
  where 0 <= minutes <= max_extra_minutes and 0 <= price <= max_extra_price,
    minutes > 0 or price == 0

// Everything that the customer pays for.
pub data Bill {
  design: Design,
  removals: List<Care>,
  repairs: List<Care>,
  extensions: List<Care>,
  artist: Artist?,
  extra_time: ExtraTime,
}

internal fn Bill.subtotal(self) -> Total {
  claim 0 <= result <= max_subtotal

  care = care_price(@removals) + care_price(@repairs) + care_price(@extensions)
  @design.price() + care + (@artist?.surcharge else 0) + @extra_time.price
}

fn care_price(care: [Care]) -> Total {
  claim result == owed_for_care(care)
  claim 0 <= result <= max_sum

  care.sum(item => if item.is_free { 0 } else { i128(item.service.price) })
}

pub fn mark_free(removals: [Care], chosen: SetMenu?) -> List<Care> {
  spec services = removals.map(item => item.service)
  claim result.map(item => item.service) == services
  claim promises.care_requests(result) == promises.care_requests(removals)
  claim every item in result { item.is_free == is_free_with(chosen, item.service) }
  claim owed_for_care(result) == removals.sum(item => item.service.price) - waived(chosen, services)
  claim result.sum(item => item.service.minutes) == removals.sum(item => item.service.minutes)

  removals.map(item => Care { ..item, is_free: chosen is some(set) and set.waives(item.service) })
}

// What's on a bill, added up.
pub spec fn sum_of(bill: Bill) -> Int {
  cost(bill.design)
    + owed_for_care(bill.removals + bill.repairs + bill.extensions)
    + bill.extra_time.price
    + (bill.artist?.surcharge else 0)
}

// What's free costs nothing, and anything else costs its price, once.
pub spec fn owed_for_care(care: [Care]) -> Int {
  care.sum(item => if item.is_free { 0 } else { item.service.price })
}
