#!/usr/bin/env python3
# Runs the built program over real sockets, on replies close to the 64 MiB that it accepts.
from harness import excerpt, search, suppliers

HOTELS, ROOMS = 1000, 100
PENALTIES = {"type": "schedule", "penalties": [{"from": "2035-06-08T17:00:00Z", "cents": 10000}]}

# Each of Atlas's offers comes to 342.00. Borealis has the same room for a cent more or less.
changes = [
    suppliers.atlas_offer(f"a{hotel}-{room}", f"Loft {room}", "King", "BB", 100, suppliers.FLEXIBLE, (f"H{hotel}", "Inn"))
    for hotel in range(HOTELS) for room in range(ROOMS)
]
properties = [
    {"code": f"H{hotel}", "name": "Inn", "rates": [
        suppliers.borealis_rate(f"b{hotel}-{room}", f"LOFT {room}", "1 king", "Breakfast", 31799 + room % 2 * 2, PENALTIES)
        for room in range(ROOMS)
    ]}
    for hotel in range(HOTELS)
]

result, took = search([changes], [properties], "--deadline", "2m")
print(f"{2 * HOTELS * ROOMS} offers took {took:.1f} s")

assert result.returncode == 0, excerpt(result)
assert f"Worth a look: {HOTELS * ROOMS:,} of {2 * HOTELS * ROOMS:,} offers." in result.stdout
assert result.stdout.count(". EUR 341.99 ") == result.stdout.count(". EUR 342.00 ") == HOTELS * ROOMS // 2
