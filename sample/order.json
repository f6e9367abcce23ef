{
  "left": {
    "thumb": {"layers": ["nude"], "existing": "our gel"},
    "index": {"layers": ["nude", "french"], "damage": "crack"},
    "middle": {"layers": ["nude"]},
    "ring": {"layers": ["桜", "flower", "pearl"]},
    "little": {"layers": ["nude"]}
  },
  "right": {
    "thumb": {"layers": ["nude"], "existing": "our gel"},
    "index": {"layers": ["nude", "french"], "extension": "sculpture"},
    "middle": {"layers": ["nude"]},
    "ring": {"layers": ["桜", "flower"]},
    "little": {"layers": ["nude"]}
  },
  "artist": "Aoi",
  "extra_minutes": 10
}
