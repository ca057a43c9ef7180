# Reviews

## 2027-01-09, at ca7be51

I ran the built program against fake suppliers, and tried:
- 3,000 drawn hotels against a separate model of totals, dropping, Cancel, Buys and Gives up, with ties,
  a child, charges at the hotel and penalties a cent from what's paid. All 6,577 choices agreed.
- Odd numbers, nulls and text, eight currencies, clock changes and far dates.
- Suppliers that hang, refuse, ask for a wait, skip or reuse numbers, or send stale, cut or oversized replies.
- About 100 pairs of room names, beds and extras, and room lists that are linked, piped, empty or cut short.
- 100,000 offers (under 4 s), and a reply that's too slow to read (it ends at the deadline).

I found no panic, no wrong total and no bug in the non-refundable rules.

Each case below is for Lisbon, 2035-06-10 to 2035-06-13, 2 adults, in EUR. Unless it says otherwise, both
suppliers finish, a1 is Atlas's at 300.00 and b1 is Borealis's at 330.00. Both are a "Standard" at one
hotel, with "1 king", room only, with no taxes and free to cancel.

### Bugs, worst first

**1. A word about the bed is taken for the room's grade, and the better room is lost.**
- Input: a1 is "Room with Deluxe King Bed", and b1 is "Deluxe Room".
- Right answer: both are shown, as they are if a1 is "Room with Deluxe Bed". Only a1's bed is deluxe.
  NOTES.md says that a name that describes a part of the room has to match word for word, and rule 1 lets
  an offer be dropped only for the same room.
- What it did: "Worth a look: 1 of 2 offers.", with only a1 and no warning. In the same way, "King Room
  with Premium King Bed" hid "Premium King Room", and "Suite with Executive King Bed" hid "Executive Suite".

**2. A name that says a feature twice is sold as "a different room".**
- Input: a1 is "Deluxe Room with Sea View", and b1 is "Deluxe Ocean View Room, 1 King Bed, Sea View".
- Right answer: only a1 is shown. Both are deluxe, with a sea view and one king, and NOTES.md says that
  rooms with the same beds and features are the same. At the least, b1 isn't known to be different.
- What it did: it showed both, and b1 buys "a different room, for 30.00 more than choice 1". So does
  "Deluxe Room, Sea View (Deluxe)", and so does "Suite (Junior Suite)" against "Junior Suite".

**3. A comma before "and" makes clear beds unclear.**
- Input: both are a "Family Room". a1 has "1 king, 2 singles and 1 sofa bed", and b1 has "1 king,
  2 singles, and 1 sofa bed".
- Right answer: only a1 is shown (rule 2). Every word is known, every bed has a number, and there's no
  choice, so none of NOTES.md's reasons for unclear beds applies.
- What it did: it showed both, and called b1's beds "unclear, so this room wasn't compared". A room list
  that has both names can't help, since an unclear room is never listed.

### For the owner to decide

I saw each of these. They follow the written rules or aren't covered by them, but could hurt a traveler.

1. **Two non-refundable offers can risk very different sums, with no warning.** a1 takes 30.00 at booking
   and 270.00 at the hotel. b1 takes 310.00 at booking, with breakfast. Both are non-refundable, so b1 has
   no "Gives up" line, though canceling it loses 280.00 more. Only the Pay lines show that. The ticket
   asks for this. Should the warning stay when the sums at risk differ by more than the totals do?
2. **"Buys" can still compare two non-refundable offers.** This is the open question in NOTES.md. a1 is
   non-refundable, and so is b1, at 286.00 at booking and 24.00 at the hotel. b1 buys "cheaper cancellation
   at any time", though the ticket says that neither has it. Dropping b1 would break SPEC.md.
3. **A supplier that has stopped answering can hide the other's offer.** Atlas sends a1 at 150.00, not
   done, and then hangs. With `--deadline 8s`, only a1 is shown, with no Status line. With 12s, a1 is
   unconfirmed and b1 is shown too. A hang only counts once a call's 10 s are up, so it never does with a
   shorter deadline. The output does say that the list may be incomplete. Is that enough for rule 7?
4. **A stale reply counts as a recovery.** Borealis lists b1 at revision 5, answers 500, and then sends
   only revision 2 until the deadline. b1 has no Status line, and hides a1 at 360.00, though nothing current
   was heard after the error. Here too the output says that the list may be incomplete.
5. **"Parking" is taken to be free.** a1 with the extra "Parking" hides b1 with "Free parking", and so it
   is with "WiFi". A hotel that lists parking may charge for it. Neither README.md nor NOTES.md says this.
6. **Any "/" but a plain "w/" or "w/o" makes a room unclear.** "Deluxe with A/C" and "Deluxe (w/ Balcony)"
   are never compared, even with a room list, and the Beds line calls their "1 king" unclear.

Two gaps that the owner has already accepted are as README.md says. A restriction in unknown words, such
as "Windowless", counts as a benefit and hides the offer without it. And 1,000 choices with 100 penalties
each take 8 s after the polling.
