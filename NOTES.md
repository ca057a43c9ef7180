# Notes

## Open questions about the spec
None.

## What must always hold
1. I never lose an offer unless I'm shown one for the same room in the same hotel that costs no more,
   includes no less, and is no costlier to cancel at any moment from now on.
2. I'm never shown an offer when another that I'm shown is at least as good in all those ways, unless
   that other is unconfirmed and is the other supplier's.
3. The total is all that I'll pay, to the cent, with the children, the taxes and what the hotel collects.
4. A room whose beds or name are unclear is never taken to be the same as another, whatever my room list says.
5. Once a supplier has replaced or withdrawn an offer, I don't see the old one, and it hides no other.
6. A slow or broken supplier can't keep me waiting past the deadline or cost me the other's offers, and
   I'm told when the list may be incomplete. If it broke, or left a call unanswered for the last 2 s before
   the deadline, then whatever it had sent, I see every offer of the other's that I'd have seen without it.
7. Offers that my room list puts in different rooms never hide each other, and no list makes a room the
   same as one with other beds.
8. A hotel that my list doesn't mention is shown exactly as it is without the list.
9. A choice is called non-refundable just while canceling would lose exactly what I paid at booking, and
   that's more than nothing, however the supplier put it.
10. I'm never warned that a choice gives up cheaper cancellation just because it's the dearer of two
    non-refundable offers.
11. An offer whose own wording denies a meal never hides one that plainly includes it.
12. A room is never taken for another because of a word that describes only a part of it, as far as the
    name shows that. README.md's limits list the wordings where such a word is still taken for the room's,
    such as "Premium Sea View Room" and "Terrace (Smoking)".

## Other rules
- A hotel is recognized by the code that both suppliers share, and never by its name.
- An offer that can't be priced or read, such as one in another currency, is named in the output with the
  reason, and is neither a choice nor a cause to drop one.
- Paying later isn't better. Only the total is compared, however it's split between booking and the hotel.
- If part of a reply can't be read, the rest counts, the supplier is asked again, and the list is marked
  as incomplete until a reply is whole. An Atlas entry with no usable number or id says nothing. Nor does
  a reply that isn't UTF-8, or whose outer fields, such as `done` or `status`, can't be read.
- A supplier's offers are unconfirmed when its status line gives a reason: it failed, or something was
  going wrong when the deadline passed. They still hide each other, but none of the other supplier's.
- A call that has waited for 2 s or more at the deadline gives the reason "no response arrived in time",
  unless there's one already. It waits until its whole reply has come, but not while that's being read.
- An unconfirmed choice has the line "Status:   unconfirmed" just after its Cancel line. A choice that's
  measured against the other supplier's unconfirmed choice for the same room buys "a fallback" first.
- Unlisted rooms are the same if their beds are, and their names have the same features once
  abbreviations are spelled out. A feature that's given twice counts once, but beds aren't features.
  "Standard" isn't assumed. A name with an unknown word has to match word for word, apart from a closing
  "Room" that doesn't follow a number or "Dormitory". The "A" of "Suite A" and the "Bed" of "Standard
  Bed" or "Single Bed" are unknown words. A name that describes a part of the room, by the rule in
  README.md's limits, has to match word for word too, whatever its punctuation. So does one with a
  "Smoking Terrace" or a "Double Balcony", and one that adds a room, as in "with Family Room".
- Beds are unclear if they're missing, offer a choice, or have an unknown word or a sofa that isn't
  called a bed. "King" is one king, but a plural or "Twin" needs a number. If the description has a
  comma, every bed that it lists needs one, and "a" and "one" count.
- A room is unclear too if its name contradicts its beds or hedges, as "Double or Twin", "Run of House"
  and "bed type not guaranteed" do, or may mean more beds, as "Deluxe King 1 King Bed" does. So is one
  whose name is blank, which is printed as "(no name)", or has only separators, such as "-".
- If just one of a name's comma-separated parts gives exactly the room's beds, each with a number, and it
  isn't the first, the name is judged without it, but printed whole. The part is read as a description of
  beds is, so "a king bed" counts, and "(1 King Bed)" doesn't.
- Each bed that a name mentions needs a bed of its own, so "Double Double" needs two, and a number has to
  be exact. A first one before "Room", "Suite" or "with" is only the type of room. "Double" by itself is
  met by a king or a queen, but "Double Bed" isn't. "Single" with no number needs just one single bed.
  A counted "Twin Bed" is a single bed, and any other "Twin" needs two.
- Half board is breakfast and dinner. An unknown meal plan or extra only matches the same wording.
- Wording that may take something away or charge for it, such as "No window" or "Paid parking", is shown
  under "Terms", and such an offer is only compared with one that has the same terms. Wording that only
  denies a known meal or extra, such as "Breakfast not included", is left out unless another promises it.
- "No meals", "Room only" and `RO` deny breakfast, lunch and dinner, as a meal plan or as an extra. Under
  "Terms" they're "no meals" and "room only", which aren't the same terms. A blank meal plan denies nothing.
- Unknown wording that names a meal, such as "Buffet breakfast", promises it, unless it's a term itself.
- Of offers that are equal in every respect, one is shown: one that isn't unconfirmed, then Atlas's
  before Borealis's, then the first id. If both suppliers are unconfirmed, one of each is shown.
- A hotel goes by the name that its cheapest choice gives it. Hotels and choices are cheapest first.
- A choice is measured against the cheapest for the same room, or else the hotel's cheapest. It's
  only called a different room for other beds, if two entries of the room list have them, or if both
  names, as sold, are understood and differ in more than "standard" and "non-smoking".
- A hotel may have any number of choices.
- A child is 0 to 17. An offer needs exactly one rate for each child's age to be priced.
- A percentage is taken once, on the whole stay, and half a cent goes up. An amount with a fraction of a
  cent, or above a trillion cents, can't be priced.
- Canceling is free before a policy's first rule, and then the rule that began last applies, or the
  costlier of two that begin together. A rule from booking begins before any deadline, even a past one.
  Penalties are compared from when the polling ends. In deciding what to drop, they're always amounts, so a
  non-refundable offer never hides one that loses less if it's canceled.
- The Cancel line has "non-refundable" in place of the amount, and no "at any time" after it.
- Under "Buys" and "Gives up", neither offer has cheaper cancellation while both are non-refundable, and
  at other times their penalties are compared as amounts. The one exception is "Buys" for a choice that
  would then buy nothing, which has the times when its penalty is the smaller amount.
- A hotel's deadline that a clock change skips or repeats is taken at its earlier reading.
- An Atlas change counts even if earlier ones are missing, though Atlas hasn't finished until they come.
  If it has a number and an id but can't otherwise be read, its offer couldn't be compared.
- If two changes to an Atlas offer have its highest number and don't come to the same thing, it couldn't
  be compared, until a higher-numbered change settles it. That doesn't keep Atlas from finishing. The
  order of extras, taxes and rules makes no difference, but the wording of a name or of beds does.
- A Borealis rate whose id or hotel can't be read is left out, and so is its earlier version.
- A supplier is asked again after half a second, or after its Retry-After. A call has 10 s at first, and
  that doubles each time it isn't enough. Errors and garbled replies are retried until the deadline. A
  refusal such as 401, or a reply over 64 MiB, ends that supplier's polling.
- A reply that hasn't all been read by the deadline doesn't count.
- An offer is listed if its room is clear, and an entry of the room list for its hotel's exact code has
  its whole name under its own supplier. Names are compared in lower case, trimmed, with each run of
  spaces as one. Tabs, line breaks and no-break spaces count as spaces.
- Two listed offers are for the same room just if one entry lists both and their beds are the same. A
  listed offer and an unlisted one never are.
- A listed choice is headed by my name for it as I wrote it, and "Sold as:" gives the supplier's.
- "Not in the room list" ends the output, and names each clear, unlisted room with a current, priced
  offer, even a dropped or unconfirmed one, at a hotel that the list mentions. Each comes once, as it's
  compared, by hotel code, supplier and name. An entry with no supplier's names still mentions its hotel.
- A list is refused before any call if it can't be read, has the wrong form or an unknown field, has a
  blank code or name, or has two entries for a hotel that share my name or one supplier's. The message
  gives the first fault, and a shared name as it's compared. A null or a repeated field is the wrong form.
