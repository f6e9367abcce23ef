// Works out how long an appointment to book.
must only panic explicitly

import ./bill { Bill, Care }
import ./bounds { max_sum }
import ./menu { Menu, Period, Total }

// A layer or a removal takes just as long when a set pays for it.
pub fn minutes_to_book(bill: Bill, menu: Menu) -> Total {
  layers = bill.design.layers.sum(layer => i128(layer.decoration.minutes))
  care = care_minutes(bill.removals) + care_minutes(bill.repairs) + care_minutes(bill.extensions)
  whole_slots(menu.base_minutes + layers + care + bill.extra_time.minutes, menu.slot_minutes)
}

fn care_minutes(care: [Care]) -> Total {
  claim 0 <= result <= max_sum

  care.sum(item => i128(item.service.minutes))
}

fn whole_slots(minutes: Total, slot: Period) -> Total {
  claim if minutes >= 0 { minutes <= result < minutes + slot and result % slot == 0 }

  (minutes + slot - 1) / slot * slot
}
