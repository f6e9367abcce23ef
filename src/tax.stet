// Works out the tax once, on the whole bill. A fraction of a yen is dropped.
must only panic explicitly

import ./bounds { max_subtotal }
import ./menu { Menu, Total }

pub fn tax_and_total(subtotal: Total, menu: Menu) -> (Total, Total) {
  require 0 <= subtotal <= max_subtotal

  percent = menu.tax_percent
  if menu.prices_include_tax { return (subtotal * percent / (100 + percent), subtotal) }
  tax = subtotal * percent / 100
  (tax, subtotal + tax)
}
