// Chooses between the menu's sets and individual prices.
import ./cover { Layer, best_cover, total_charge }
import ./menu { SetMenu, Total }

// One way to bill the layers: under a set, or at individual prices if there's none.
pub data Design { set: SetMenu?, layers: List<Layer> }

pub fn Design.price(self) -> Total { i128(@set?.price else 0) + total_charge(@layers) }

// Why a customer can't have a set.
pub type Obstacle = first_visit_only | too_many_colors(allowed: Size) | not_with(Text)

// What came of trying a set, so that the artist can explain the choice.
pub data Offer { set: Text, outcome: Outcome }
pub type Outcome = priced(Total) | ineligible(Obstacle)

pub fn obstacle(set: SetMenu, layers: [Layer], is_first_visit: Bool) -> Obstacle? {
  if set.first_visit_only and not is_first_visit { return :first_visit_only }
  if set.max_colors is some(allowed) and color_count(layers) > allowed {
    return :too_many_colors(allowed)
  }

  excluded = try layers.first_where(layer => set.not_with.has(layer.decoration.name))
  :not_with(excluded.decoration.name)
}

fn color_count(layers: [Layer]) -> Size {
  colors = layers.filter(layer => layer.decoration.kind == :color)
  Set.of(colors.map(layer => layer.decoration.name)).size
}

// Returns the cheapest way to bill the layers, and an offer for each set. A set wins a tie with
// individual prices, and the earlier set wins a tie with a later one.
pub fn choose(sets: [SetMenu], layers: [Layer], is_first_visit: Bool) -> (Design, List<Offer>) {
  var best = Design { set: none, layers }, offers = List<Offer>()
  for set in sets {
    if obstacle(set, layers, is_first_visit) is some(reason) {
      offers.push(Offer { set: set.name, outcome: :ineligible(reason) })
      continue
    }

    design = Design { set, layers: best_cover(layers, set.includes) }
    price = design.price()
    offers.push(Offer { set: set.name, outcome: :priced(price) })
    if price < best.price() or (price == best.price() and best.set is none) { best = design }
  }

  (best, offers)
}
