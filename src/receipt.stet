// Writes a quote out for the customer to read.
import unicode
import ./menu { Total }
import ./order { Finger, Side }
import ./pricing { Bill, Care, Quote }
import ./sets { Outcome }

type Row = List<Text>

// The bill, the appointment's length, and how each set compared.
pub fn receipt(quote: Quote) -> Text {
  totals: List<Row> = [
    [],
    ["Subtotal", "", yen(quote.subtotal)],
    ["Tax", "", yen(quote.tax)],
    ["Total", "", yen(quote.total)],
    ["Appointment", "", "{quote.minutes} min"],
  ]

  var text = unicode.format_table(bill_rows(quote.bill) + totals, [:left, :left, :right])
  if not quote.offers.is_empty() {
    offers: List<Row> = quote.offers.map(offer => [offer.set, describe(offer.outcome)])
    text += "\nThis design under each set, before tax:\n" + unicode.format_table(offers, [])
  }

  text
}

fn bill_rows(bill: Bill) -> List<Row> {
  var rows = List<Row>()
  if bill.design.set is some(set) { rows.push(["Set", set.name, yen(set.price)]) }
  for layer in bill.design.layers {
    amount = if layer.covered_by is none { yen(layer.charge()) } else { "in set" }
    rows.push([place(layer.side, layer.finger), layer.decoration.name, amount])
  }

  rows.append(care_rows("removal", bill.removals))
  rows.append(care_rows("repair", bill.repairs))
  rows.append(care_rows("extension", bill.extensions))
  if bill.extra_time.minutes > 0 {
    rows.push(["Extra time", "{bill.extra_time.minutes} min", yen(bill.extra_time.price)])
  }

  if bill.artist is some(artist) { rows.push(["Artist", artist.name, yen(artist.surcharge)]) }
  rows
}

fn care_rows(label: Str, care: [Care]) -> List<Row> {
  care.map(item => [
    place(item.side, item.finger),
    "{label}: {item.service.name}",
    yen(item.service.price),
  ])
}

fn place(side: Side, finger: Finger) -> Text { "{side.name} {finger.name}" }

fn describe(outcome: Outcome) -> Text {
  match outcome {
    :priced(price) => yen(price)
    :ineligible(:first_visit_only) => "only for a first visit"
    :ineligible(:too_many_colors(allowed)) => "at most {allowed.with_noun("color", "colors")}"
    :ineligible(:not_with(name)) => "not with {name}"
  }
}

// A Total may be too large for Int's `with_commas`.
fn yen(amount: Total) -> Text {
  var text = "¥"
  digits = "{amount}"
  for at, digit in digits.char_list() {
    if at > 0 and (digits.size - at) % 3 == 0 { text.add(",") }
    text.push_char(digit)
  }

  text
}

expect yen(0) == "¥0"
expect yen(999) == "¥999"
expect yen(1000) == "¥1,000"
expect yen(123_456_789) == "¥123,456,789"
