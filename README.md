# The Same Room Twice

A command that polls two hotel suppliers about one stay, until both finish or its deadline passes. It
works out each offer's full price, drops an offer only when another is at least as good in every
respect, and prints each hotel's choices with what paying more buys.

## Running it

Build it with `stet build`. This runs it against two pretend suppliers on your own machine:

    $ python3 demo/suppliers.py tmp/main Lisbon --check-in 2035-06-10 --check-out 2035-06-13 --child 8
    Lisbon, 2035-06-10 to 2035-06-13, for 2 adults and 1 child aged 8
    Atlas finished.
    Borealis finished.
    Worth a look: 5 of 7 offers.

    Casa Alfama (H200)
      1. EUR 278.40  STD  [Atlas a4]
         Pay:      254.40 at booking, 24.00 at the hotel (city tax)
         Beds:     "Double or twin" (unclear, so this room wasn't compared)
         Cancel:   non-refundable

    Hotel Miramar (H100)
      1. EUR 394.00  Deluxe Room with Sea View  [Borealis b1]
         Pay:      370.00 at booking, 24.00 at the hotel (Tourist tax)
         Beds:     1 king
         Cancel:   non-refundable
      2. EUR 453.30  DLX KNG OCEAN VW  [Atlas a3]
         Pay:      429.30 at booking, 24.00 at the hotel (city tax)
         Beds:     1 king
         Includes: breakfast
         Cancel:   free, then 125.00 from 2035-06-08 17:00 UTC
         Buys:     breakfast, cheaper cancellation at any time, for 59.30 more than choice 1
      3. EUR 501.00  LOFT WITH SEA VIEW  [Atlas a6]
         Pay:      477.00 at booking, 24.00 at the hotel (city tax)
         Beds:     1 king
         Cancel:   non-refundable
         Buys:     a room that may differ, for 107.00 more than choice 1
      4. EUR 519.00  Ocean Loft  [Borealis b3]
         Pay:      495.00 at booking, 24.00 at the hotel (Tourist tax)
         Beds:     1 king
         Cancel:   non-refundable
         Buys:     a room that may differ, for 125.00 more than choice 1

    Couldn't be compared
      Atlas a5: it has an amount in USD

To run it by itself, set `ATLAS_URL`, `ATLAS_TOKEN`, `BOREALIS_URL` and `BOREALIS_TOKEN`. The URLs
have to be https, or on this machine. SUPPLIERS.md describes the two APIs, which are this project's own.
The other options are `--adults` (2), `--currency` (EUR), `--deadline` (30s) and `--rooms` (see below).
Repeat `--child AGE` for each child.

| Exit code | Meaning |
|-|-|
| 0 | Both suppliers finished |
| 3 | One or both didn't, so the list may be incomplete |
| 1 | Neither finished, and there are no offers |
| 2 | An option, a setting or the room list is wrong |

If a supplier failed, or something was going wrong with it when the deadline passed, its choices are
marked `unconfirmed`. So they are if a call to it had been waiting for 2 s or more by then. They may be
gone, so they hide none of the other supplier's offers.

An offer is `non-refundable` while canceling costs exactly what's paid at booking, and that's more than
nothing. While two offers both are, neither buys or gives up cheaper cancellation. There's one exception.
A dearer offer that takes less at booking loses less if it's canceled, so it isn't dropped, and if it buys
nothing else, it's said to buy cheaper cancellation.

## Saying which rooms are the same

Choices 3 and 4 above are one room, but no vocabulary could tell. `--rooms FILE` reads your own list,
with an entry for each room. This is demo/rooms.json:

    [
      {"hotel": "H100", "room": "Sea Loft", "atlas": ["Loft with Sea View"], "borealis": ["Ocean Loft"]}
    ]

`hotel` is the hotel's exact code, and `room` is your name for the room. Either supplier's names may be
left out. Names are compared whole, in lower case, trimmed, with each run of spaces as one.

    $ python3 demo/suppliers.py tmp/main Lisbon --check-in 2035-06-10 --check-out 2035-06-13 --child 8 --rooms demo/rooms.json
    Lisbon, 2035-06-10 to 2035-06-13, for 2 adults and 1 child aged 8
    Atlas finished.
    Borealis finished.
    Worth a look: 4 of 7 offers.

    Casa Alfama (H200)
      1. EUR 278.40  STD  [Atlas a4]
         Pay:      254.40 at booking, 24.00 at the hotel (city tax)
         Beds:     "Double or twin" (unclear, so this room wasn't compared)
         Cancel:   non-refundable

    Hotel Miramar (H100)
      1. EUR 394.00  Deluxe Room with Sea View  [Borealis b1]
         Pay:      370.00 at booking, 24.00 at the hotel (Tourist tax)
         Beds:     1 king
         Cancel:   non-refundable
      2. EUR 453.30  DLX KNG OCEAN VW  [Atlas a3]
         Pay:      429.30 at booking, 24.00 at the hotel (city tax)
         Beds:     1 king
         Includes: breakfast
         Cancel:   free, then 125.00 from 2035-06-08 17:00 UTC
         Buys:     breakfast, cheaper cancellation at any time, for 59.30 more than choice 1
      3. EUR 501.00  Sea Loft  [Atlas a6]
         Sold as:  LOFT WITH SEA VIEW
         Pay:      477.00 at booking, 24.00 at the hotel (city tax)
         Beds:     1 king
         Cancel:   non-refundable
         Buys:     a room that may differ, for 107.00 more than choice 1

    Couldn't be compared
      Atlas a5: it has an amount in USD

    Not in the room list
      H100 Atlas: "dlx kng ocean vw"
      H100 Borealis: "deluxe room with sea view"

**The list is trusted.** If one entry has two rooms that really differ, and their beds are the same, an
offer for one can hide an offer for the other.

- Two listed offers are for the same room just if one entry lists both and their beds are the same.
- A listed offer and an unlisted one never are, and an unclear room is never listed.
- "Not in the room list" names the clear rooms that are on offer but unlisted, at the hotels that your
  list mentions. It doesn't affect the exit code.
- A list is refused if it can't be read, isn't of this form, has an unknown field or a blank code or name,
  or has two entries for one hotel that share your name, or a name under the same supplier.

## Limits

- The deadline ends the waiting and the reading. Comparing and printing come after it, so a very long
  list takes longer (see Size, below).
- An offer with more than 100 cancellation rules or penalties is listed under "Couldn't be compared".
- Wording is read with a small English vocabulary, and a hedge or a contradiction in other words isn't
  noticed. An unknown extra counts as a benefit, so a restriction in unknown words, such as "Windowless",
  isn't noticed either.
- A plain "Parking" or "WiFi" counts as included. An extra's price is noticed only in a few currencies
  (EUR, USD and GBP, or their signs), so "Parking 20 CHF" counts as a benefit.
- Wording can't always say what a word describes, so there's one rule. A grade or a view that stands next to
  a bed, a view, a balcony or a terrace is taken to describe it, and that name has to match word for word.
  Only a comma, "and" or "with" surely separates them. The grades and the type of bed that open a name are
  the room's, as in "Deluxe King" and "Deluxe Sea View Room".
  - So one room can be shown twice, as "Room - Sea View - Balcony" and "Sea View Room with Balcony" are.
  - And a word that was meant for a part can still be taken for the room's: the "Premium" of "Premium Sea
    View Room", the view of "King Bed - Sea View" or "Balcony, Sea View", and the second "Deluxe" of "Deluxe
    Room, Sea View (Deluxe)". But the view of "Balcony with Sea View" is the balcony's.
- Some sound wording is called unclear, such as "with a Full Kitchen", "A/C", "Double Room with 2 Single
  Beds", or beds with ", and".
- A stale reply counts as a recovery. If Borealis answers with an error and then only with an older list,
  its offers aren't marked unconfirmed.

## What's proved

The proofs begin once a reply's JSON and wording have been read, and end before anything is printed. So
they can't tell if a room's name, its beds or its extras were misread (see Limits, above), or if the
output or the exit code isn't what was worked out. Nor do they rule out a panic or a hang.

**The choices**
- An offer is dropped only for a kept one with the same hotel, beds, room and terms (such as "no window")
  that costs no more, includes no less, and is no costlier to cancel from now on. Here penalties are
  amounts, even if both offers are non-refundable. The room is the same if both are listed under one name
  of yours, or if neither is listed and they have the same features.
- No choice is at least as good as another in all those ways, unless it's unconfirmed and the two are from
  different suppliers.
- An offer is never dropped for the other supplier's unconfirmed one. A supplier is unconfirmed just if its
  search was found to have failed, or to be in trouble at the deadline. Noticing that is only tested, as is
  noticing a call that has waited for 2 s.
- Each hotel code has just one list, with no other hotel's offers in it. Hotels and their choices are
  cheapest first.
- A room that was found unclear is never dropped, and never causes another to be. One with a blank name
  is always found unclear.

**Cancellation,** given each offer's policy and price, and at every moment from now on
- A choice gives up cheaper cancellation just while its penalty is above that of the choice that it's
  measured against, and they aren't both non-refundable.
- It buys cheaper cancellation only while its penalty is the smaller. Such a saving is always listed, unless
  both are non-refundable. Whether it's listed then is only tested.
- The penalties worked out for the Cancel line are the policy's own. One counts as non-refundable just if
  it's exactly what's paid at booking, and more than nothing. Putting them into words is only tested.

**The room list,** given which entry matches each offer. Finding that entry is only tested.
- Offers that two different entries list never hide each other. Nor do a listed and an unlisted one.
- An offer gets your name for its room just if it's clear and an entry has it. The list changes nothing
  else about an offer, so it can't match other beds or make a room clear.
- The offers at a hotel that the list doesn't mention reach the comparison unchanged.

**The total,** given the room's price, the children's rates and the charges that were read
- It's exactly the room, one rate for each child and each charge due at booking or at the hotel, with
  each percentage rounded to the nearest cent.
- There's no total if a child has no rate or several. Otherwise there is one, up to a trillion cents.

**Replaced and withdrawn offers,** however the polling goes and ends
- Of the changes that were read for an Atlas offer, the one with the highest number counts. If two with
  that number disagree, the offer is set aside instead. What counts as disagreeing is only tested.
- Borealis's offers all come from one list, and no list that was read had a higher revision.
- Every current offer that could be priced is compared, and no other is.
- A supplier counts as finished only if its last reply said so, nothing in that reply was found unreadable
  and skipped, no change is missing and no newer list was seen. The exit code is worked out as 0 only if
  both finished. That a sound supplier does get to finish is only tested.

## What's only tested

- The way from a supplier's JSON to a total and a policy. Drawn terms are checked against a plain bill
  for each supplier, in three currencies, and Atlas's in three time zones.
- What the words for beds and rooms mean. Drawn rooms that differ in one way never match, the same room
  in known words does, and a name that lists beds that the room lacks makes it unclear. So does a list
  of beds with a comma and a missing number. A name is judged without a part that only repeats its beds.
  A drawn word about a part of a room isn't taken for the room's, and a repeated feature counts once.
- That an offer that denies a meal hides none that plainly includes it, on drawn wording.
- Reading the room list, which lists are refused, which spellings are one name, and "Not in the room
  list", against a plain model on drawn lists. On drawn offers, a hotel that the list doesn't mention is
  printed exactly as it is without the list.
- Splitting a reply into its changes or rates, with drawn repeats, reused numbers, gaps, stale lists and
  bad entries, and the limit of 100 cancellation rules.
- That the other supplier's choices are exactly those that it would have had without a broken one, even
  in a tie, and that each offer is credited to the supplier that sent it.
- Retries and the deadline, against fake suppliers that hang, fail, repeat themselves, answer slowly or
  send a reply that takes long to read. Drawn delays, errors and hangs give exactly the right status line.
- What the words for meals, extras and terms mean, which of two equal offers is shown, which choice
  another is measured against, what else paying more buys, and the printed text, including the Status line
  and the warning that the list may be incomplete.
- Size. 200,000 offers at 1,000 hotels take about 5 s of processor time and 400 MB. Time grows with the
  square of one hotel's choices: 2,000 take 0.2 s, and 20,000 take 15 s. With 100 penalties each, 1,000
  can take 8 s, and 2,000 can take 32 s. A list of 50,000 rooms adds about 0.1 s.
