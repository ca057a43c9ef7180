#!/usr/bin/env python3
# Huge cancellation policies mustn't keep the traveler waiting past the deadline. This needs the built
# program, since work takes no time on a test's clock.
import time

from harness import excerpt, search, suppliers

DEADLINE, PENALTIES = 2, 50_000

schedule = {"type": "schedule", "penalties": [
    {"from": time.strftime("%Y-%m-%dT%H:%M:%SZ", time.gmtime(2_060_000_000 + 60 * n)), "cents": n}
    for n in range(PENALTIES)
]}
rates = [suppliers.borealis_rate(id, "Standard", "1 king", "Room only", 30000, schedule) for id in ["b1", "b2"]]
changes = [suppliers.atlas_offer("a1", "Standard", "1 king", "RO", 110, [])]
hotels = [{"code": "H100", "name": "Inn", "rates": rates}]

result, took = search([changes], [hotels], "--deadline", f"{DEADLINE}s")

assert took < DEADLINE, f"it took {took:.1f} s, with a deadline of {DEADLINE} s"
assert result.returncode == 0 and "[Atlas a1]" in result.stdout, excerpt(result)
for id in ["b1", "b2"]:
    assert f"Borealis {id}: it has more than 100 cancellation rules" in result.stdout, excerpt(result)
