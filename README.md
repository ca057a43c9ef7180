# The Same Room Twice

A command that polls two hotel suppliers about one stay, until both finish or its deadline passes. It
works out each offer's full price, drops an offer only when another is at least as good in every
respect, and prints each hotel's choices with what paying more buys.

## Running it

Build it with `stet build`. This runs it against two pretend suppliers on your own machine:

    $ python3 demo/suppliers.py tmp/main Lisbon --check-in 2035-06-10 --check-out 2035-06-13 --child 8
    Lisbon, 2035-06-10 to 2035-06-13, for 2 adults and 1 child aged 8
    Atlas finished.
    Borealis finished.
    Worth a look: 3 of 5 offers.

    Casa Alfama (H200)
      1. EUR 278.40  STD  [Atlas a4]
         Pay:      254.40 at booking, 24.00 at the hotel (city tax)
         Beds:     "Double or twin" (unclear, so this room wasn't compared)
         Cancel:   254.40 at any time

    Hotel Miramar (H100)
      1. EUR 394.00  Deluxe Room with Sea View  [Borealis b1]
         Pay:      370.00 at booking, 24.00 at the hotel (Tourist tax)
         Beds:     1 king
         Cancel:   370.00 at any time
      2. EUR 453.30  DLX KNG OCEAN VW  [Atlas a3]
         Pay:      429.30 at booking, 24.00 at the hotel (city tax)
         Beds:     1 king
         Includes: breakfast
         Cancel:   free, then 125.00 from 2035-06-08 17:00 UTC
         Buys:     breakfast, cheaper cancellation at any time, for 59.30 more than choice 1

    Couldn't be compared
      Atlas a5: it has an amount in USD

To run it by itself, set `ATLAS_URL`, `ATLAS_TOKEN`, `BOREALIS_URL` and `BOREALIS_TOKEN`. The URLs
have to be https, or on this machine. SUPPLIERS.md describes the two APIs, which are this project's own.
The other options are `--adults` (2), `--currency` (EUR) and `--deadline` (30s). Repeat `--child AGE`
for each child.

| Exit code | Meaning |
|-|-|
| 0 | Both suppliers finished |
| 3 | One or both didn't, so the list may be incomplete |
| 1 | Neither finished, and there are no offers |
| 2 | An option or a setting is wrong |

## What's proved

These are about offers once they've been read. Reading them is only tested.

- An offer is dropped only for a kept one with the same hotel, beds and room features that costs no
  more, includes no less, and is no costlier to cancel at any moment from now on.
- None of a hotel's choices is at least as good as another of them in all those ways.
- A room that was found unclear is never dropped, and never causes another to be.
- When an offer gets a total, that's exactly the room, each child's rate and each charge due at booking
  or at the hotel, with each percentage rounded to the nearest cent.
- A replacement or a withdrawal removes the old offer and no other, and a repeated change or a stale
  list can't bring it back.

## What's only tested

- Reading the suppliers' JSON, amounts and deadlines, and that a valid offer does get a total.
- What the words for beds, rooms and meals mean, and so which rooms are alike or unclear.
- Polling, retries and the deadline, against fake suppliers that hang, fail and repeat themselves.
- The order of the choices, what paying more buys, and the printed text.
- Size. 200,000 offers at 1,000 hotels take about 5 s of processor time and 400 MB. Time grows with the
  square of one hotel's choices: 2,000 take 0.2 s, and 20,000 take 15 s.
