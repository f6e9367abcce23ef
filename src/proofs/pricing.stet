// The steps that `quote` needs, to get from the chosen design back to the menu and the order.
part of pricing

// `layers` are the order's, as they were looked up, and `design` is how they're billed.
proof fn design_is_as_ordered(design: Design, layers: [Layer], menu: Menu, order: Order) {
  require promises.lists_every_layer(layers, menu, order), same_layers(design.layers, layers)
  require every layer in layers { layer.covered_by is none }
  claim promises.lists_every_layer(design.layers, menu, order)
  claim cover.owed(layers) == rules.list_price(menu, order)
  claim design.layers.sum(layer => layer.decoration.minutes)
    == order.wanted(:layers).sum(name => menu.decoration(name)?.minutes else 0)

  prove promises.requests_for(design.layers) == promises.requests_for(layers)

  sum_same(
    design.layers,
    layer => layer.decoration.minutes,
    layer => menu.decoration(layer.decoration.name)?.minutes else 0,
  )
}

proof fn allowed_design_gives_nothing_away(design: Design, menu: Menu, is_first_visit: Bool) {
  require menu.is_sound(), promises.are_from_menu(design.layers, menu)
  require is_allowed(design, menu.sets, is_first_visit)
  claim promises.gives_nothing_away(design, menu)

  if design.set is some(set) {
    art.art_stays_on_its_nails(design.layers, set, design.art_nails)
  }
}
