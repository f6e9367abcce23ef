#!/bin/sh
# Adds the library to a project of its own, as a salon's booking app would, and uses it from there.
set -eu

library=$(cd "$(dirname "$0")/.." && pwd)
cd "$DATA"  # An empty folder.

stet new booking tool empty
cd booking
stet add "$library" salon/nailprice
cp "$library"/sample/*.json src/

cat > src/main.stet <<'END'
import json
import salon/nailprice { Menu, MenuError, Order, OrderError }

const menu_json: Str = embed "menu.json"
const order_json: Str = embed "order.json"

fn answer(salon: Menu, wanted: Order) -> Text {
  quote = nailprice.quote(salon, wanted) catch e {
    return match e {
      MenuError(mistake) => "bad menu: {mistake}"
      OrderError(mistake) => "bad order: {mistake}"
    }
  }

  covered = quote.bill.design.layers.count(layer => layer.covered_by is not none)
  set = quote.bill.design.set?.name else "no set"
  "{quote.total} yen, {quote.minutes} min, {covered} layers in {set}"
}

fn main() {
  salon = json.decode_strict<Menu>(menu_json)
  wanted = json.decode_strict<Order>(order_json)
  Console.print(nailprice.receipt(nailprice.quote(salon, wanted)))
  Console.print(answer(salon, wanted))
  Console.print(answer(salon, Order { artist: "Ren" }))
  Console.print(answer(Menu { ..salon, sets: salon.sets + salon.sets }, wanted))
}
END

cat "$library/sample/receipt.txt" - > expected <<'END'

10835 yen, 120 min, 13 layers in Hanami
bad order: the menu has no artist "Ren"
bad menu: the menu lists the set "Trial" twice
END

stet run src/main.stet > printed
diff expected printed
