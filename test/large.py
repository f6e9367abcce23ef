#!/usr/bin/env python3
# Prices 200,000 layers against 20 sets. Half of the layers can only be covered by moving another.
import json
import os
import subprocess

PAIRS_PER_NAIL = 10_000
PAIRS = 10 * PAIRS_PER_NAIL

menu = {
    "decorations": [
        {"name": "flower", "kind": "painting", "price": 900, "minutes": 2},
        {"name": "pearl", "kind": "stone", "price": 100, "minutes": 1},
    ],
    "sets": [
        {
            "name": f"set {number}",
            "price": 2000 - number,
            "includes": [
                {"count": PAIRS - 1, "kinds": ["painting", "stone"]},
                {"count": PAIRS, "kinds": ["painting"]},
            ],
        }
        for number in range(20)
    ],
}
nail = {"layers": ["flower", "pearl"] * PAIRS_PER_NAIL}
hand = {finger: nail for finger in ["thumb", "index", "middle", "ring", "little"]}
os.chdir(os.environ["DATA"])  # An empty folder.
with open("menu.json", "w") as file:
    json.dump(menu, file)

receipt = subprocess.run(
    [os.environ["PROGRAM"], "menu.json", "-"],
    input=json.dumps({"left": hand, "right": hand}).encode(),
    stdout=subprocess.PIPE,
    check=True,
    timeout=60,
).stdout.decode()

rows = [line.split() for line in receipt.splitlines()]
assert rows[0] == ["Set", "set", "19", "¥1,981"], rows[0]
assert receipt.count("in set") == 2 * PAIRS - 1
assert ["Total", "¥2,289"] in rows  # The set and one pearl, with tax.
assert ["Appointment", str(3 * PAIRS), "min"] in rows
