#!/usr/bin/env python3
# Huge cancellation policies mustn't keep the traveler waiting past the deadline. This needs the built
# program, since work takes no time on a test's clock.
import os
import pathlib
import sys
import time

sys.dont_write_bytecode = True
sys.path.insert(0, str(pathlib.Path(__file__).resolve().parent.parent / "demo"))
import suppliers

DEADLINE, PENALTIES = 2, 50_000
COMMAND = [os.environ["PROGRAM"], *f"Lisbon --check-in 2035-06-10 --check-out 2035-06-13 --deadline {DEADLINE}s".split()]

schedule = {"type": "schedule", "penalties": [
    {"from": time.strftime("%Y-%m-%dT%H:%M:%SZ", time.gmtime(2_060_000_000 + 60 * n)), "cents": n}
    for n in range(PENALTIES)
]}
rates = [suppliers.borealis_rate(id, "Standard", "1 king", "Room only", 30000, schedule) for id in ["b1", "b2"]]
changes = [suppliers.atlas_offer("a1", "Standard", "1 king", "RO", 110, [])]
hotels = [{"code": "H100", "name": "Inn", "rates": rates}]

start = time.monotonic()
result = suppliers.run(COMMAND, [changes], [hotels], int(os.environ["PORT"]), capture_output=True, text=True)
took = time.monotonic() - start

assert took < DEADLINE, f"it took {took:.1f} s, with a deadline of {DEADLINE} s"
assert result.returncode == 0 and "[Atlas a1]" in result.stdout, result.stdout[:500] + result.stderr
for id in ["b1", "b2"]:
    assert f"Borealis {id}: it has more than 100 cancellation rules" in result.stdout, result.stdout[:500]
