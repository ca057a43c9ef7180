# Reviews

## 2027-01-09, at ca7be51

I ran the built program against fake suppliers, and tried:
- 3,000 drawn hotels against a separate model of totals, dropping, Cancel, Buys and Gives up, with ties,
  a child, charges at the hotel and penalties a cent from what's paid. All 6,577 choices agreed.
- Odd numbers, nulls and text, eight currencies, clock changes and far dates.
- Suppliers that hang, refuse, ask for a wait, skip or reuse numbers, or send stale, cut or oversized replies.
- About 100 pairs of room names, beds and extras, and room lists that are linked, piped, empty or cut short.
- 100,000 offers (under 4 s), and a reply that's too slow to read (it ends at the deadline).

I found no panic, no wrong total and no bug in the non-refundable rules.

Each case below is for Lisbon, 2035-06-10 to 2035-06-13, 2 adults, in EUR. Unless it says otherwise, both
suppliers finish, a1 is Atlas's at 300.00 and b1 is Borealis's at 330.00. Both are a "Standard" at one
hotel, with "1 king", room only, with no taxes and free to cancel.

### Bugs, worst first

**1. A word about the bed is taken for the room's grade, and the better room is lost.**
- Input: a1 is "Room with Deluxe King Bed", and b1 is "Deluxe Room".
- Right answer: both are shown, as they are if a1 is "Room with Deluxe Bed". Only a1's bed is deluxe.
  NOTES.md says that a name that describes a part of the room has to match word for word, and rule 1 lets
  an offer be dropped only for the same room.
- What it did: "Worth a look: 1 of 2 offers.", with only a1 and no warning. In the same way, "King Room
  with Premium King Bed" hid "Premium King Room", and "Suite with Executive King Bed" hid "Executive Suite".

**2. A name that says a feature twice is sold as "a different room".**
- Input: a1 is "Deluxe Room with Sea View", and b1 is "Deluxe Ocean View Room, 1 King Bed, Sea View".
- Right answer: only a1 is shown. Both are deluxe, with a sea view and one king, and NOTES.md says that
  rooms with the same beds and features are the same. At the least, b1 isn't known to be different.
- What it did: it showed both, and b1 buys "a different room, for 30.00 more than choice 1". So does
  "Deluxe Room, Sea View (Deluxe)", and so does "Suite (Junior Suite)" against "Junior Suite".

**3. A comma before "and" makes clear beds unclear.**
- Input: both are a "Family Room". a1 has "1 king, 2 singles and 1 sofa bed", and b1 has "1 king,
  2 singles, and 1 sofa bed".
- Right answer: only a1 is shown (rule 2). Every word is known, every bed has a number, and there's no
  choice, so none of NOTES.md's reasons for unclear beds applies.
- What it did: it showed both, and called b1's beds "unclear, so this room wasn't compared". A room list
  that has both names can't help, since an unclear room is never listed.

### For the owner to decide

I saw each of these. They follow the written rules or aren't covered by them, but could hurt a traveler.

1. **Two non-refundable offers can risk very different sums, with no warning.** a1 takes 30.00 at booking
   and 270.00 at the hotel. b1 takes 310.00 at booking, with breakfast. Both are non-refundable, so b1 has
   no "Gives up" line, though canceling it loses 280.00 more. Only the Pay lines show that. The ticket
   asks for this. Should the warning stay when the sums at risk differ by more than the totals do?
2. **"Buys" can still compare two non-refundable offers.** This is the open question in NOTES.md. a1 is
   non-refundable, and so is b1, at 286.00 at booking and 24.00 at the hotel. b1 buys "cheaper cancellation
   at any time", though the ticket says that neither has it. Dropping b1 would break SPEC.md.
3. **A supplier that has stopped answering can hide the other's offer.** Atlas sends a1 at 150.00, not
   done, and then hangs. With `--deadline 8s`, only a1 is shown, with no Status line. With 12s, a1 is
   unconfirmed and b1 is shown too. A hang only counts once a call's 10 s are up, so it never does with a
   shorter deadline. The output does say that the list may be incomplete. Is that enough for rule 7?
4. **A stale reply counts as a recovery.** Borealis lists b1 at revision 5, answers 500, and then sends
   only revision 2 until the deadline. b1 has no Status line, and hides a1 at 360.00, though nothing current
   was heard after the error. Here too the output says that the list may be incomplete.
5. **"Parking" is taken to be free.** a1 with the extra "Parking" hides b1 with "Free parking", and so it
   is with "WiFi". A hotel that lists parking may charge for it. Neither README.md nor NOTES.md says this.
6. **Any "/" but a plain "w/" or "w/o" makes a room unclear.** "Deluxe with A/C" and "Deluxe (w/ Balcony)"
   are never compared, even with a room list, and the Beds line calls their "1 king" unclear.

Two gaps that the owner has already accepted are as README.md says. A restriction in unknown words, such
as "Windowless", counts as a benefit and hides the offer without it. And 1,000 choices with 100 penalties
each take 8 s after the polling.

## 2027-01-09, a second look, at 618ddfd

The code is the same as at the review above, so its bugs are still open. I ran the built program against
fake suppliers, where that review hadn't looked:
- Totals from both suppliers in 157 currencies. All had the right number of decimal places.
- Deadlines in 598 time zones on seven dates, against Python. Only Morocco's, Western Sahara's and some of
  Canada's differed, by an hour. I put that down to Python's older zone data (2025b against 2026f).
- 300 drawn searches with shuffled, repeated, missing, stale and garbled replies. Each printed exactly
  what its final offers do when they're sent at once.
- Odd cities, search ids, URLs, statuses and Retry-After values, connections that are reused, dripped or
  stalled, odd JSON in unknown fields, and a reply that's slow to read on a single processor.
- About 50 pairs of room names and beds, and 20 wordings of meals and extras.

I found no panic, no wrong total, no missed deadline and no bug in the polling. The cases below have the
same stay and the same a1 and b1 as those above.

### Bugs, worst first

**1. A rate with "No meals" can hide the one with breakfast.**
- Input: a1 is 330.00 with the board `BB`. b1 is 300.00, with the meal plan "No meals" and the amenity
  "Breakfast", as for a hotel that serves it.
- Right answer: both are shown, and b1 has "no meals" under Terms. That's what happens with "No breakfast"
  or "Meals not included". NOTES.md leaves a denial out only if no other wording promises the meal, and
  rule 1 drops an offer only for one that includes no less.
- What it did: "Worth a look: 1 of 2 offers.", with only b1, as "Includes: breakfast". "No meals" is
  printed nowhere. The meal plan "Half board" with the amenity "No meals" hid a1 too.

**2. A balcony's view is taken for the room's, and the other room is lost.**
- Input: a1 is "Garden View Room with Sea View Balcony", and b1 is "Sea View Room with Garden View Balcony".
- Right answer: both are shown, since only b1 has the sea view from the room. NOTES.md says that a name
  that describes a part of the room has to match word for word.
- What it did: it showed only a1, with no warning. "Room with Sea View Balcony" hid "Sea View Room with
  Balcony" too.
- Other words about a part are lost in the same way, depending on the punctuation. "King Room-Premium Sea
  View" hid "Premium King Room with Sea View", though with spaces around the hyphen it doesn't. "King
  Room. Accessible Terrace" hid "Accessible King Room with Terrace".

**3. A name that counts one twin bed correctly makes the room unclear.**
- Input: both are "Family Room with 1 King Bed and 1 Twin Bed", with the beds "1 King Bed and 1 Twin Bed".
- Right answer: only a1 is shown (rule 2), as it is if the names say "1 Single Bed". Each bed in the name
  has a bed of its own, and each number is exact, which is all that NOTES.md asks.
- What it did: it showed both, with the beds "unclear, so this room wasn't compared", even with a room
  list that has the name. So it is with "Room with 1 Twin Bed" and the beds "1 Twin Bed".

**4. "A full kitchen" is taken for a bed.**
- Input: both are "Suite with a Full Kitchen".
- Right answer: only a1 is shown (rule 2), as it is for "Suite with Full Kitchen". The name mentions no bed.
- What it did: it showed both, and called "1 king" unclear, even with a room list. So it is with "Room
  with a Full Sea View", "Suite with 2 Full Baths" and "King Room with a Sofa".

### For the owner to decide

1. **Should "Room only" overrule an amenity?** Bug 1 happens with the meal plan "Room only" too. There
   "Breakfast" could be a free extra, but it could also be something that the hotel sells.
2. **A price is only noticed in a few currencies.** "Parking 20 EUR per night" is a term. But in a search
   in CHF, "Parking 20 CHF per night" is under Includes, hides the dearer offer without it, and can be what
   paying more buys. So it is with "Breakfast 20 euros" in EUR. README.md's limit on unknown words covers
   this, but should a price in the search's own currency be unknown?
3. **Is "Double Room with 2 Single Beds" a contradiction?** With the beds "2 single beds", it's unclear,
   even with a room list. So is "Single Room with Double Bed" with "1 double". Hotels use both, and
   NOTES.md says that such a first word "is only the type of room", which reads as if they'd be clear.
4. **Is a long dash a separator?** Two rooms named "—" count as the same, so one hides the other, while
   "-" is unclear. And "Deluxe Room – Sea View" doesn't match "Deluxe Room - Sea View".
