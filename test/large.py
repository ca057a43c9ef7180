#!/usr/bin/env python3
# Runs the built program over real sockets, on replies close to the 64 MiB that it accepts.
import os
import pathlib
import sys
import time

sys.dont_write_bytecode = True
sys.path.insert(0, str(pathlib.Path(__file__).resolve().parent.parent / "demo"))
import suppliers

HOTELS, ROOMS = 1000, 100
PENALTIES = {"type": "schedule", "penalties": [{"from": "2035-06-08T17:00:00Z", "cents": 10000}]}

# Each of Atlas's offers comes to 342.00. Borealis has the same room for a cent more or less.
changes = [
    suppliers.atlas_offer(f"a{hotel}-{room}", f"Loft {room}", "King", "BB", 100, suppliers.FLEXIBLE, (f"H{hotel}", "Inn"))
    for hotel in range(HOTELS) for room in range(ROOMS)
]
properties = [
    {"code": f"H{hotel}", "name": "Inn", "rates": [
        suppliers.borealis_rate(f"b{hotel}-{room}", f"LOFT {room}", "1 king", "Breakfast", 31799 + room % 2 * 2, PENALTIES)
        for room in range(ROOMS)
    ]}
    for hotel in range(HOTELS)
]

command = [os.environ["PROGRAM"], *"Lisbon --check-in 2035-06-10 --check-out 2035-06-13 --deadline 2m".split()]
start = time.monotonic()
result = suppliers.run(command, [changes], [properties], int(os.environ["PORT"]), capture_output=True, text=True)
print(f"{2 * HOTELS * ROOMS} offers took {time.monotonic() - start:.1f} s")

assert result.returncode == 0, result.stdout[:500] + result.stderr
assert f"Worth a look: {HOTELS * ROOMS:,} of {2 * HOTELS * ROOMS:,} offers." in result.stdout
assert result.stdout.count(". EUR 341.99 ") == result.stdout.count(". EUR 342.00 ") == HOTELS * ROOMS // 2
