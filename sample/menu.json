{
  "decorations": [
    {"name": "nude", "kind": "color", "price": 550, "minutes": 3},
    {"name": "桜", "kind": "color", "price": 600, "minutes": 3},
    {"name": "french", "kind": "painting", "price": 400, "minutes": 4},
    {"name": "flower", "kind": "painting", "price": 900, "minutes": 12},
    {"name": "pearl", "kind": "stone", "price": 150, "minutes": 1}
  ],
  "sets": [
    {"name": "Trial", "price": 3500, "first_visit_only": true,
     "includes": [{"count": 10, "kinds": ["color"]}]},
    {"name": "One Color", "price": 4500, "max_colors": 1,
     "includes": [{"count": 10, "kinds": ["color"]}]},
    {"name": "Office", "price": 5200, "not_with": ["flower"],
     "includes": [{"count": 10, "kinds": ["color"]}, {"count": 4, "decorations": ["french"]}]},
    {"name": "Hanami", "price": 6000,
     "includes": [
       {"count": 10, "kinds": ["color"]},
       {"count": 2, "kinds": ["painting", "stone"]},
       {"count": 1, "decorations": ["flower"]}
     ]}
  ],
  "removals": [
    {"name": "our gel", "price": 150, "minutes": 2},
    {"name": "other salon's gel", "price": 300, "minutes": 3}
  ],
  "repairs": [{"name": "crack", "price": 500, "minutes": 6}],
  "extensions": [{"name": "sculpture", "price": 1200, "minutes": 12}],
  "artists": [{"name": "Aoi", "surcharge": 500}],
  "extra_time": {"minutes": 15, "price": 800},
  "tax_percent": 10,
  "base_minutes": 20,
  "slot_minutes": 15
}
