#!/usr/bin/env python3
# Prices 60 layers against 20 sets that each have five art nails and four allowances, within a second.
import json
import os
import random
import resource
import subprocess

KINDS = ["color", "painting", "stone"]
FINGERS = ["thumb", "index", "middle", "ring", "little"]

rng = random.Random(1)
decorations = [
    {"name": f"decoration {n:03}", "kind": KINDS[n % 3], "price": rng.randrange(100, 999), "minutes": 1}
    for n in range(200)
]
names = [entry["name"] for entry in decorations]
order = {
    side: {finger: {"layers": rng.sample(names, 6)} for finger in FINGERS} for side in ["left", "right"]
}


# Processor time doesn't count the waits on a busy machine.
def seconds_used():
    usage = resource.getrusage(resource.RUSAGE_CHILDREN)
    return usage.ru_utime + usage.ru_stime


os.chdir(os.environ["DATA"])  # An empty folder.

# The allowances have long lists that overlap, so layers often have to move to make room.
for allowances in [
    [("art_nail", 1), ("art_nail", 1), ("art_nail", 2), ("art_nail", 2)],
    [("nail", 1), ("nail", 2), ("nail", 1), ("art_nail", 2)],
    [("design", 25), ("nail", 1), ("nail", 1), ("art_nail", 3)],
    [("design", 15), ("design", 15), ("design", 15), ("art_nail", 3)],
]:
    sets = [
        {
            "name": f"set {number}",
            "price": 1000,
            "art_nails": 5,
            "includes": [
                {"count": count, "per": per, "decorations": rng.sample(names, 130)}
                for per, count in allowances
            ],
        }
        for number in range(20)
    ]
    with open("menu.json", "w") as file:
        json.dump({"decorations": decorations, "sets": sets}, file)

    before = seconds_used()
    receipt = subprocess.run(
        [os.environ["PROGRAM"], "menu.json", "-"],
        input=json.dumps(order).encode(),
        stdout=subprocess.PIPE,
        check=True,
        timeout=60,
    ).stdout.decode()
    seconds = seconds_used() - before

    print(f"{seconds:.2f} s for {allowances}")
    assert receipt.count("Art nail") == 5, receipt
    assert seconds < 1
