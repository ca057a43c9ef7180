#!/usr/bin/env python3
# A list of 50,000 rooms has to add less than a second to a search, however many hotels they're at.
# It counts processor time, so that other work on the machine doesn't decide the result.
import json
import os
import tempfile

from harness import excerpt, search, suppliers

ROOMS, OFFERED = 50_000, range(0, 50_000, 50)


def measure(hotels, *options):
    changes = [suppliers.atlas_offer(f"a{n}", f"LOFT {n}", "King", "RO", 100, [], (f"H{n % hotels}", "Inn")) for n in OFFERED]
    rates = {}
    for n in OFFERED:
        rate = suppliers.borealis_rate(f"b{n}", f"Sótão {n}", "King", "Room only", 40000, {"type": "nonRefundable"})
        rates.setdefault(f"H{n % hotels}", []).append(rate)
    properties = [{"code": code, "name": "Inn", "rates": rates[code]} for code in rates]

    before = os.times()
    result, _ = search([changes], [properties], *options)
    after = os.times()
    assert result.returncode == 0, excerpt(result)
    return result.stdout, after.children_user + after.children_system - before.children_user - before.children_system


for hotels in [1, 1000, ROOMS]:
    with tempfile.NamedTemporaryFile("w", suffix=".json") as file:
        json.dump([
            {"hotel": f"H{n % hotels}", "room": f"My Loft {n}", "atlas": [f"Loft {n}", f"Loft {n} with Sea View"], "borealis": [f"SÓTÃO {n}"]}
            for n in range(ROOMS)
        ], file)
        file.flush()
        _, without_list = measure(hotels)
        text, with_list = measure(hotels, "--rooms", file.name)

    print(f"{ROOMS} rooms at {hotels} hotels added {with_list - without_list:.2f} s")
    assert with_list - without_list < 1
    assert "Worth a look: 1,000 of 2,000 offers." in text and text.count("  My Loft ") == len(OFFERED), text[:500]
