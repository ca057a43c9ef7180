# The Same Room Twice

Hotel suppliers often sell the same room under different names, with different fees and cancellation
terms. This command asks two suppliers, Atlas and Borealis, about one stay. It works out the full price of
each offer, and prints the choices that are worth a look at each hotel, with what paying more buys.

It drops an offer only if another offer for the same room costs no more, includes no less and is never
costlier to cancel. If it can't tell whether two rooms are the same, it shows both.

## Running a search

Run `stet build` in this folder, which writes the program to tmp/main. Then try this search. The script in
demo/ starts two pretend suppliers on your own machine, and runs the program against them.

    $ python3 demo/suppliers.py tmp/main Lisbon --check-in 2035-06-10 --check-out 2035-06-13 --child 8
    Lisbon, 2035-06-10 to 2035-06-13, for 2 adults and 1 child aged 8
    Atlas finished.
    Borealis finished.
    Worth a look: 5 of 7 offers.

    Casa Alfama (H200)
      1. EUR 278.40  STD  [Atlas a4]
         Pay:      254.40 at booking, 24.00 at the hotel (city tax)
         Beds:     "Double or twin" (unclear, so this room wasn't compared)
         Cancel:   non-refundable

    Hotel Miramar (H100)
      1. EUR 394.00  Deluxe Room with Sea View  [Borealis b1]
         Pay:      370.00 at booking, 24.00 at the hotel (Tourist tax)
         Beds:     1 king
         Cancel:   non-refundable
      2. EUR 453.30  DLX KNG OCEAN VW  [Atlas a3]
         Pay:      429.30 at booking, 24.00 at the hotel (city tax)
         Beds:     1 king
         Includes: breakfast
         Cancel:   free, then 125.00 from 2035-06-08 17:00 UTC
         Buys:     breakfast, cheaper cancellation at any time, for 59.30 more than choice 1
      3. EUR 501.00  LOFT WITH SEA VIEW  [Atlas a6]
         Pay:      477.00 at booking, 24.00 at the hotel (city tax)
         Beds:     1 king
         Cancel:   non-refundable
         Buys:     a room that may differ, for 107.00 more than choice 1
      4. EUR 519.00  Ocean Loft  [Borealis b3]
         Pay:      495.00 at booking, 24.00 at the hotel (Tourist tax)
         Beds:     1 king
         Cancel:   non-refundable
         Buys:     a room that may differ, for 125.00 more than choice 1

    Couldn't be compared
      Atlas a5: it has an amount in USD

To search real suppliers, set `ATLAS_URL`, `ATLAS_TOKEN`, `BOREALIS_URL` and `BOREALIS_TOKEN`, and run
tmp/main without the script. Each URL has to use https, or be on your own machine. SUPPLIERS.md describes
the two APIs, which are this project's own.

A search needs a city, `--check-in` and `--check-out`. The other options can be left out.

| Option | Meaning |
|-|-|
| `--adults N` | The number of adults. The default is 2. |
| `--child AGE` | A child's age, from 0 to 17. Repeat it for each child. |
| `--currency CODE` | The currency of the prices. The default is EUR. |
| `--deadline TIME` | How long to wait for the suppliers. The default is 30s. |
| `--rooms FILE` | Your own list of which rooms are the same (see below). |

The suppliers' offers arrive slowly, so the program keeps asking until both have finished or the deadline
passes. The top of the output says how each supplier's search ended, and so does the exit code.

| Exit code | Meaning |
|-|-|
| 0 | Both suppliers finished. |
| 3 | One or both didn't finish, so the list may be incomplete. |
| 1 | Neither finished, and there are no offers. |
| 2 | An option, a setting or the room list is wrong. |

## Reading a choice

The cheapest hotel comes first, and so does each hotel's cheapest choice. A choice begins with its total,
the room's name, and the supplier and id of the offer. The total is all that you will pay, including the
children, the taxes and what the hotel collects. These lines follow in this order, where they apply.

| Line | What it tells you |
|-|-|
| Pay | How much you pay at booking, and how much you pay at the hotel. |
| Beds | The room's beds. If they or the room's name are unclear, the room is shown without being compared. |
| Includes | The meals and extras. Wording that the program doesn't know is in quotes. |
| Terms | Wording that may take something away or charge for it, such as "no window". An offer is only compared with others that have the same terms. |
| Cancel | What canceling costs now, and then each time that changes. |
| Status | The offer is `unconfirmed`, so it may no longer be there. |
| Buys | What you get over a cheaper choice, and how much more you pay for it. |
| Gives up | What that cheaper choice has and this one lacks. |

A choice is measured against the cheapest choice for the same room, or else against the hotel's cheapest.
In the example, choice 2 at Hotel Miramar is the same room as choice 1. For 59.30 more, it adds breakfast
and is cheaper to cancel.

An offer that can't be read or priced, such as one in another currency, is listed with the reason under
"Couldn't be compared". It isn't a choice, and no other offer is dropped for it.

### Unconfirmed choices

A supplier's offers are unconfirmed in three cases, and its line at the top then gives the reason:
- The supplier failed.
- Something was going wrong with it when the deadline passed.
- A call to it had been waiting for 2 s or more when the deadline passed.

These offers may be gone, so none of the other supplier's offers is dropped for them. They are still
compared with each other. A choice buys "a fallback" if it is measured against the other supplier's
unconfirmed choice for the same room.

### Non-refundable choices

A choice is `non-refundable` while canceling would lose exactly what you paid at booking, and that is more
than nothing. While two choices are both non-refundable, neither buys or gives up cheaper cancellation.

There is one exception. A dearer offer that takes less at booking loses less if you cancel, so it is kept.
If it buys nothing else, it is said to buy cheaper cancellation.

## Saying which rooms are the same

Choices 3 and 4 in the example are one room, but the program can't tell that from their names. You can
tell it with `--rooms FILE`, which reads a list with an entry for each room. This is demo/rooms.json:

    [
      {"hotel": "H100", "room": "Sea Loft", "atlas": ["Loft with Sea View"], "borealis": ["Ocean Loft"]}
    ]

`hotel` is the hotel's exact code, and `room` is your own name for the room. `atlas` and `borealis` are
the names that each supplier gives it, and either may be left out. Names are compared whole, in lower
case, trimmed, and with each run of spaces as one.

With this list, the dearer offer for the loft is dropped. The other is headed by your name for the room,
and "Sold as" gives the supplier's.

    $ python3 demo/suppliers.py tmp/main Lisbon --check-in 2035-06-10 --check-out 2035-06-13 --child 8 --rooms demo/rooms.json
    Lisbon, 2035-06-10 to 2035-06-13, for 2 adults and 1 child aged 8
    Atlas finished.
    Borealis finished.
    Worth a look: 4 of 7 offers.

    Casa Alfama (H200)
      1. EUR 278.40  STD  [Atlas a4]
         Pay:      254.40 at booking, 24.00 at the hotel (city tax)
         Beds:     "Double or twin" (unclear, so this room wasn't compared)
         Cancel:   non-refundable

    Hotel Miramar (H100)
      1. EUR 394.00  Deluxe Room with Sea View  [Borealis b1]
         Pay:      370.00 at booking, 24.00 at the hotel (Tourist tax)
         Beds:     1 king
         Cancel:   non-refundable
      2. EUR 453.30  DLX KNG OCEAN VW  [Atlas a3]
         Pay:      429.30 at booking, 24.00 at the hotel (city tax)
         Beds:     1 king
         Includes: breakfast
         Cancel:   free, then 125.00 from 2035-06-08 17:00 UTC
         Buys:     breakfast, cheaper cancellation at any time, for 59.30 more than choice 1
      3. EUR 501.00  Sea Loft  [Atlas a6]
         Sold as:  LOFT WITH SEA VIEW
         Pay:      477.00 at booking, 24.00 at the hotel (city tax)
         Beds:     1 king
         Cancel:   non-refundable
         Buys:     a room that may differ, for 107.00 more than choice 1

    Couldn't be compared
      Atlas a5: it has an amount in USD

    Not in the room list
      H100 Atlas: "dlx kng ocean vw"
      H100 Borealis: "deluxe room with sea view"

**The list is trusted.** If one entry has two rooms that really differ, and their beds are the same, an
offer for one can hide an offer for the other.

- Two listed offers are for the same room if one entry lists both and their beds are the same. Otherwise
  they are for different rooms.
- A listed offer is never taken for the same room as an unlisted one, and an unclear room is never listed.
- "Not in the room list" names the clear rooms that are on offer but unlisted, at the hotels that your
  list mentions. It doesn't affect the exit code.
- A list is refused if it can't be read, isn't of this form, or has an unknown field or a blank code or
  name. It is also refused if two entries for one hotel share your name, or a name under the same supplier.

## Limits

**Wording**
- The program has a small English vocabulary. It doesn't notice a hedge or a contradiction in other words.
- An unknown extra counts as a benefit, even if it is a restriction such as "Windowless".
- A plain "Parking" or "WiFi" counts as included. An extra's price is noticed only in EUR, USD and GBP, or
  their signs, so "Parking 20 CHF" counts as a benefit.
- Some sound wording makes a room unclear. Examples are "with a Full Kitchen", "with a Sofa", "(w/
  Balcony)", "A/C" and "Double Room with 2 Single Beds" in a name, and ", and" in a description of beds.
- A long dash isn't a separator, so "Deluxe Room – Sea View" doesn't match "Deluxe Room - Sea View".
- The room list tells a letter with a combining accent from the plain accented letter, though they look alike.

**Words about a part of a room**

A name doesn't always show whether a word describes the room or just a part of it, so the program has one
rule. A grade or a view that stands next to a bed, a view, a balcony or a terrace is taken to describe that
part. The name then only matches another with the same words in the same order.

Only a comma, "and" or "with" surely separates two words, though the view of "Balcony with Sea View" is
still the balcony's. The grades and the type of bed that open a name are the room's, as in "Deluxe King"
and "Deluxe Sea View Room". The rule can be wrong in either direction:
- One room can be shown twice, as "Room - Sea View - Balcony" and "Sea View Room with Balcony" are.
- A word that was meant for a part can be taken for the room's. That happens to the "Premium" of "Premium
  Sea View Room", the view of "King Bed - Sea View" or "Balcony, Sea View", and the second "Deluxe" of
  "Deluxe Room, Sea View (Deluxe)". A room with a "Terrace (Smoking)" is taken for a smoking room.

**Cancellation**
- Two non-refundable offers get no warning about canceling, even if they take very different sums at
  booking. Their Pay lines show how much each would lose.
- An offer is kept even if it is only cheaper to cancel after check-out.
- An offer with more than 100 cancellation rules or penalties is listed under "Couldn't be compared".

**Suppliers and the deadline**
- The deadline ends the waiting and the reading. Comparing and printing come after it, so a very long
  list takes longer (see Size, below).
- A stale reply counts as a recovery. If Borealis answers with an error and then only with an older list,
  its offers aren't marked unconfirmed.

## What's proved

`stet prove` shows that the rules below hold for every input. The proofs begin once a reply's JSON and
wording have been read, and end before anything is printed. So they can't tell if a room's name, its beds
or its extras were misread, or if the output or the exit code isn't what was worked out. They also don't
rule out a crash or a hang.

**The choices**
- An offer is dropped only for a kept one that has the same hotel, beds, room and terms, costs no more,
  includes no less, and is no costlier to cancel from now on. Penalties are compared as amounts here, even
  if both offers are non-refundable.
- Two rooms with the same beds count as the same if both are listed under one name of yours. If neither is
  listed, their names must have been read as the same features, or as the same words.
- No choice is at least as good as another in all those ways, unless it is unconfirmed and the two are
  from different suppliers.
- An offer is never dropped for the other supplier's unconfirmed one. A supplier is unconfirmed exactly
  when its search was found to have failed, or to be in trouble at the deadline. Noticing a failure,
  trouble or a call that has waited for 2 s is only tested.
- Each hotel code has just one list, with no other hotel's offers in it. Hotels and their choices are
  cheapest first.
- An offer whose room was found unclear is never dropped, and no other is dropped for it. A room with a
  blank name is always found unclear.

**Cancellation.** These take each offer's policy and price as given, and hold at every moment from now on.
- A choice gives up cheaper cancellation exactly while its penalty is above that of the choice that it is
  measured against, and they aren't both non-refundable.
- It buys cheaper cancellation only while its penalty is the smaller. Such a saving is always listed, unless
  both are non-refundable. Whether it's listed then is only tested.
- The penalties worked out for the Cancel line are the policy's own. One counts as non-refundable when,
  and only when, it equals what's paid at booking and is more than nothing. Putting them into words is
  only tested.

**The room list.** These take it as given which entry matches each offer. Finding that entry is only tested.
- Offers that two different entries list never hide each other. A listed offer and an unlisted one never
  hide each other either.
- An offer gets your name for its room exactly when the room is clear and an entry has it. The list
  changes nothing else about an offer, so it can't match other beds or make a room clear.
- The offers at a hotel that the list doesn't mention reach the comparison unchanged.

**The total.** These take the room's price, the children's rates and the charges as they were read.
- The total is exactly the room, one rate for each child and each charge due at booking or at the hotel,
  with each percentage rounded to the nearest cent.
- There is no total if a child has no rate or several. Otherwise there is one, up to a trillion cents.

**Replaced and withdrawn offers.** These hold however the polling goes and ends.
- Of the changes that were read for an Atlas offer, the one with the highest number counts. If two with
  that number disagree, the offer is set aside instead. What counts as disagreeing is only tested.
- Borealis's offers all come from one list, and no list that was read had a higher revision.
- Every current offer that could be priced is compared, and no other is.
- A supplier counts as finished only if its last reply said so, nothing in that reply was found unreadable
  and skipped, no change is missing and no newer list was seen. The exit code is worked out as 0 only if
  both finished. It is only tested that a sound supplier does get to finish.

## What's only tested

`stet test --scripts` runs the tests. Many of them draw their inputs at random. The tests of whole searches
are in src/main.tests and src/searches/, and the scripts in test/ run the built program.

- **Reading prices and policies.** Drawn offers from each supplier are checked against a plain bill, in
  three currencies. Atlas's are also checked in three time zones.
- **Reading rooms and beds.** Drawn rooms that differ in one way never match, and the same room in known
  words does. A room is unclear if its name lists beds that it lacks, or if its list of beds has a comma and
  a missing number. A name is judged without a part that only repeats its beds. A drawn word about a part
  of a room isn't taken for the room's, and a repeated feature counts once.
- **Reading meals, extras and terms.** Examples check what the words mean. On drawn wording, an offer that
  denies a meal hides none that plainly includes it.
- **Reading the room list.** Drawn lists are checked against a plain model, for which lists are refused,
  which spellings are one name, and what is under "Not in the room list". On drawn offers, a hotel that the
  list doesn't mention is printed exactly as it is without the list.
- **Reading replies.** Replies are split into their changes or rates, with drawn repeats, reused numbers,
  gaps, stale lists and bad entries. The limit of 100 cancellation rules is tested too.
- **Broken suppliers.** The other supplier's choices are exactly those that it would have had without the
  broken one, even in a tie. Each offer is credited to the supplier that sent it.
- **Retries and the deadline.** Fake suppliers hang, fail, repeat themselves, answer slowly or send a reply
  that takes long to read. Drawn delays, errors and hangs give exactly the right line for the supplier.
- **The output.** Tests check which of two equal offers is shown, which choice another is measured against,
  and what else paying more buys. They also check the printed text, including the Status line and the
  warning that the list may be incomplete.
- **Size.** 200,000 offers at 1,000 hotels take about 5 s of processor time and 400 MB. Time grows with the
  square of one hotel's choices: 2,000 take 0.2 s, and 20,000 take 15 s. With 100 penalties each, 1,000
  can take 8 s, and 2,000 can take 32 s. A list of 50,000 rooms adds about 0.1 s.
