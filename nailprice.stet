// Prices a manicure finger by finger. This is all of the library that another project can use.
pub module

import ./src/bill
import ./src/cover
import ./src/lookup
import ./src/menu
import ./src/order
import ./src/pricing
import ./src/receipt as printing
import ./src/rules
import ./src/sets

// What a salon sells.
pub type Menu = menu.Menu
pub type Decoration = menu.Decoration
pub type Kind = menu.Kind
pub type SetMenu = menu.SetMenu
pub type Allowance = menu.Allowance
pub type Per = menu.Per
pub type NailCount = menu.NailCount
pub type Service = menu.Service
pub type Artist = menu.Artist
pub type TimeBlock = menu.TimeBlock

// What a customer asks for.
pub type Order = order.Order
pub type Hand = order.Hand
pub type Nail = order.Nail
pub type Side = order.Side
pub type Finger = order.Finger
pub type NailId = order.NailId
pub type Work = order.Work
pub type Request = order.Request

// What the customer pays, and how each set compared.
pub type Quote = pricing.Quote
pub type Bill = bill.Bill
pub type Design = sets.Design
pub type Layer = cover.Layer
pub type Care = bill.Care
pub type ExtraTime = bill.ExtraTime
pub type Offer = sets.Offer
pub type Outcome = sets.Outcome
pub type Obstacle = sets.Obstacle

// Why there's no quote.
pub type MenuError = menu.MenuError
pub type OrderError = lookup.OrderError
pub type Section = menu.Section

// Amounts of money and of time.
pub type Yen = menu.Yen
pub type Percent = menu.Percent
pub type Minutes = menu.Minutes
pub type Period = menu.Period
pub type Total = menu.Total

// Returns the lowest price for the order, with tax, and how long an appointment to book.
pub fn quote(salon: Menu, wanted: Order) -> Quote fails MenuError | OrderError {
  claim never panics
  claim terminates
  claim succeeds == (salon.is_sound() and rules.sells_everything(salon, wanted))
  claim if succeeds { pricing.quote(menu: salon, order: wanted) returned result }

  pricing.quote(salon, wanted)
}

// Writes out the bill, the appointment's length, and how each set compared.
pub fn receipt(priced: Quote) -> Text { printing.receipt(priced) }
