#!/usr/bin/env python3
# A reply that takes long to read mustn't hold up the deadline or the other supplier. This needs the
# built program, since work takes no time on a test's clock.
from harness import excerpt, search, suppliers

DEADLINE, SLACK = 4, 3


def atlas(count, extras):
    return [
        suppliers.atlas_offer(f"a{n}", "Suite", "King", "RO", 100, suppliers.FLEXIBLE, extras=extras)
        for n in range(count)
    ]


def borealis(count, extras):
    rate = suppliers.borealis_rate("", "Studio", "King", "Room only", 30000, {"type": "nonRefundable"})
    return [{"code": "H100", "name": "Inn", "rates": [{**rate, "rateId": f"b{n}", "amenities": extras} for n in range(count)]}]


def check(changes, lists, *expected):
    result, took = search(changes, lists, "--deadline", f"{DEADLINE}s")
    assert took < DEADLINE + SLACK, f"it took {took:.0f} s, with a deadline of {DEADLINE} s"
    assert all(text in result.stdout for text in expected), excerpt(result)


# The work is either all in one offer, or spread over many. The sound supplier has its offer ready
# at the third poll.
for count, size in [(1, 150_000), (50, 20_000)]:
    extras = [f"x{n}" for n in range(size)]
    check([atlas(count, extras)], [[], [], borealis(1, [])], "Borealis finished.", "[Borealis b0]")
    check([[], [], atlas(1, [])], [borealis(count, extras)], "Atlas finished.", "[Atlas a0]")
