# Notes

## Open questions about the spec
None.

## What must always hold
1. I never lose an offer unless I'm shown one for the same room in the same hotel that costs no more,
   includes no less, and is no costlier to cancel at any moment from now on.
2. I'm never shown an offer when another that I'm shown is at least as good in all those ways, unless
   that other is unconfirmed and is the other supplier's.
3. The total is all that I'll pay, to the cent, with the children, the taxes and what the hotel collects.
4. A room whose beds or name are unclear is never taken to be the same as another, whatever my room list
   says.
5. Once a supplier has replaced or withdrawn an offer, I don't see the old one, and it hides no other.
6. A slow or broken supplier can't keep me waiting past the deadline or cost me the other's offers, and
   I'm told when the list may be incomplete. If it broke, or left a call unanswered for the last 2 s before
   the deadline, then whatever it had sent, I see every offer of the other's that I'd have seen without it.
7. Offers that my room list puts in different rooms never hide each other, and no list makes a room the
   same as one with other beds.
8. A hotel that my list doesn't mention is shown exactly as it is without the list.
9. A choice is called non-refundable just while canceling would lose exactly what I paid at booking, and
   that's more than nothing, however the supplier put it.
10. I'm never warned that a choice gives up cheaper cancellation just because it's the dearer of two
    non-refundable offers.
11. An offer whose own wording denies a meal never hides one that plainly includes it.
12. A room is never taken for another because of a word that describes only a part of it, as far as the
    name shows that. README.md's limits list the wordings where such a word is still taken for the room's,
    such as "Premium Sea View Room" and "Terrace (Smoking)".

## Other rules
These are the rules that neither SPEC.md nor README.md gives.

### Rooms' names
- Unlisted rooms are the same if their beds are, and their names have the same features once
  abbreviations are spelled out. Beds aren't features, and "Standard" isn't assumed.
- A name with an unknown word has to match word for word, apart from a closing "Room" that doesn't follow
  a number or "Dormitory". The "A" of "Suite A" and the "Bed" of "Standard Bed" or "Single Bed" are
  unknown words.
- A name with a "Smoking Terrace" or a "Double Balcony" has to match word for word too, as does one that
  adds a room, such as "with Family Room". Commas, hyphens, full stops and parentheses aren't words.
- A room is unclear if its name contradicts its beds or hedges, as "Double or Twin", "Run of House" and
  "bed type not guaranteed" do, or may mean more beds, as "Deluxe King 1 King Bed" does. So is one whose
  name has only separators, such as "-". A blank name is printed as "(no name)".
- If just one of a name's comma-separated parts gives exactly the room's beds, each with a number, and it
  isn't the first, the name is judged without it, but printed whole. The part is read as a description of
  beds is, so "a king bed" counts, and "(1 King Bed)" doesn't.

### Beds
- Beds are unclear if they're missing, offer a choice, or have an unknown word or a sofa that isn't
  called a bed. "King" is one king, but a plural or "Twin" needs a number. If the description has a
  comma, every bed that it lists needs one, and "a" and "one" count.
- Each bed that a name mentions needs a bed of its own, so "Double Double" needs two, and a number has to
  be exact. A first one before "Room", "Suite" or "with" is only the type of room. "Double" by itself is
  met by a king or a queen, but "Double Bed" isn't. "Single" with no number needs just one single bed.
  A counted "Twin Bed" is a single bed, and any other "Twin" needs two.

### Meals, extras and terms
- Half board is breakfast and dinner. An unknown meal plan or extra only matches the same wording.
- Wording that only denies a known meal or extra, such as "Breakfast not included", is left out of "Terms"
  unless other wording promises it. Unknown wording that names a meal, such as "Buffet breakfast",
  promises it, unless it's a term itself.
- "No meals", "Room only" and `RO` deny breakfast, lunch and dinner, as a meal plan or as an extra. Under
  "Terms" they're "no meals" and "room only", which aren't the same terms. A blank meal plan denies nothing.

### Prices and cancellation
- Paying later isn't better. Only the total is compared, however it's split between booking and the hotel.
- A percentage is taken once, on the whole stay, and half a cent goes up. An amount with a fraction of a
  cent, or above a trillion cents, can't be priced.
- Canceling is free before a policy's first rule, and then the rule that began last applies, or the
  costlier of two that begin together. A rule from booking begins before any deadline, even a past one.
  Penalties are compared from when the polling ends.
- A hotel's deadline that a clock change skips or repeats is taken at its earlier reading.

### The output
- A hotel is recognized by the code that both suppliers share, and never by its name. It goes by the name
  that its cheapest choice gives it, and may have any number of choices. Hotels that tie on price go by
  their codes as text.
- Of offers that are equal in every respect, one is shown: one that isn't unconfirmed, then Atlas's
  before Borealis's, then the first id. If both suppliers are unconfirmed, one of each is shown.
- A choice only buys "a different room" for other beds, if two entries of the room list have them, or if
  both names, as sold, are understood and differ in more than "standard" and "non-smoking".
- "A fallback" comes first among what a choice buys.
- The Cancel line has "non-refundable" in place of the amount, and no "at any time" after it.
- A non-refundable choice that's kept only because it loses less buys cheaper cancellation for the times
  when its penalty is the smaller amount.

### Polling
- A supplier is asked again after half a second, or after its Retry-After. A call has 10 s at first, and
  that doubles each time it isn't enough. Errors and garbled replies are retried until the deadline. A
  refusal such as 401, or a reply over 64 MiB, ends that supplier's polling.
- A call waits until its whole reply has come, but not while that's being read. One that has waited for
  2 s at the deadline gives the reason "no response arrived in time", unless there's one already.
- A reply that hasn't all been read by the deadline doesn't count.
- If part of a reply can't be read, the rest counts, the supplier is asked again, and the list is marked
  as incomplete until a reply is whole. An Atlas entry with no usable number or id says nothing. Nor does
  a reply that isn't UTF-8, or whose outer fields, such as `done` or `status`, can't be read.
- An Atlas change counts even if earlier ones are missing. If it has a number and an id but can't
  otherwise be read, its offer couldn't be compared.
- An Atlas offer whose highest-numbered changes disagree couldn't be compared until a higher-numbered
  change settles it. That doesn't keep Atlas from finishing. The order of extras, taxes and rules makes no
  difference to whether they agree, but the wording of a name or of beds does.
- A Borealis rate whose id or hotel can't be read is left out, and so is its earlier version.

### The room list
- Tabs, line breaks and no-break spaces count as spaces in a name. My own name is printed as I wrote it.
- "Not in the room list" ends the output. A room counts as on offer if it has a current, priced offer, even
  a dropped or unconfirmed one. Each comes once, as it's compared, by hotel code, supplier and name. An
  entry with no supplier's names still mentions its hotel.
- A bad list is refused before any call. The message gives the first fault, and a shared name as it's
  compared. A null or a repeated field is the wrong form.
