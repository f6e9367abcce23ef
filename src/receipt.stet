// Writes a quote out for the customer to read.
import unicode
import ./lines { Line, itemize }
import ./menu { Total }
import ./order { Finger, Side }
import ./pricing { Quote }
import ./sets { Offer, Outcome }

type Row = List<Text>

// The bill, the appointment's length, and how each set compared.
pub fn receipt(quote: Quote) -> Text {
  totals: List<Row> = [
    [],
    ["Subtotal", "", yen(quote.subtotal)],
    [if quote.prices_include_tax { "Tax included" } else { "Tax" }, "", yen(quote.tax)],
    ["Total", "", yen(quote.total)],
    ["Appointment", "", "{quote.minutes} min"],
  ]

  var text = unicode.format_table(itemize(quote.bill).map(row) + totals, [:left, :left, :right])
  if not quote.offers.is_empty() {
    offers = quote.offers.map(offer_row)
    basis = if quote.prices_include_tax { "with tax" } else { "before tax" }
    text += "\nThis design under each set, {basis}:\n" + unicode.format_table(offers, [])
  }

  text
}

fn row(line: Line) -> Row {
  amount = if line.charge is some(charge) { yen(charge) } else { "in set" }
  match line.item {
    :set(name) => ["Set", name, amount]
    :art_nail(nail) => ["Art nail", place(nail.side, nail.finger), amount]
    :nail(:layers, request) => [place(request.side, request.finger), request.name, amount]
    :nail(care, request) => [
      place(request.side, request.finger),
      "{care.name}: {request.name}",
      amount,
    ]
    :extra_time(minutes) => ["Extra time", "{minutes} min", amount]
    :artist(name) => ["Artist", name, amount]
  }
}

fn place(side: Side, finger: Finger) -> Text { "{side.name} {finger.name}" }

// The saving explains why a set may be on the bill when another's price is lower.
fn offer_row(offer: Offer) -> Row {
  var cells: Row = [offer.set, describe(offer.outcome)]
  if offer.removal_saving > 0 { cells.push("saves {yen(offer.removal_saving)} on removal") }
  cells
}

fn describe(outcome: Outcome) -> Text {
  match outcome {
    :priced(price) => yen(price)
    :ineligible(:first_visit_only) => "only for a first visit"
    :ineligible(:too_many_colors(allowed)) => "at most {allowed.with_noun("color", "colors")}"
    :ineligible(:not_with(name)) => "not with {name}"
  }
}

fn yen(amount: Total) -> Text { "¥{amount.text().with_commas()}" }

expect yen(0) == "¥0"
expect yen(999) == "¥999"
expect yen(1000) == "¥1,000"
expect yen(123_456_789) == "¥123,456,789"
