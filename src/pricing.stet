// Prices an order from a menu. `quote` is the library's entry point.
import ./cover { Layer }
import ./menu { Menu, Section, Total }
import ./order { Order, Request }
import ./sets { Design, Offer }

pub data Quote { design: Design, offers: List<Offer>, total: Total }

// The order names something that the salon doesn't sell.
pub data NotOnMenu { section: Section, name: Text }

pub NotOnMenu is Shown {
  fn text(self) -> Text { "the menu has no {@section.name} \"{@name}\"" }
}

pub fn quote(menu: Menu, order: Order) -> Quote {
  if menu.mistake() is some(mistake) { fail mistake }
  layers = look_up_layers(menu, order.requests(nail => nail.layers))
  (design, offers) = sets.choose(menu.sets, layers, order.first_visit)
  Quote { design, offers, total: design.price() }
}

fn look_up_layers(menu: Menu, requests: [Request]) -> List<Layer> {
  var layers = List<Layer>()
  for request in requests {
    decoration = menu.decoration(request.name)
      else fail NotOnMenu { section: :decoration, name: request.name }
    layers.push(Layer { side: request.side, finger: request.finger, decoration })
  }

  layers
}
