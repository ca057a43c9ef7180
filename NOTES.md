# Notes

## Open questions about the spec
- **Which suppliers?** The spec names none and gives no API. This program defines two, Atlas and
  Borealis, that differ as real ones do. A real supplier would need its own reader in their place.
- **How is a hotel recognized at both?** By a code that both suppliers share. Hotels are never matched
  by name.
- **What about an offer that can't be priced or read,** such as one in another currency? It can't be
  compared, so it's named in the output with the reason, and is neither a choice nor a cause to drop one.
- **Do a supplier's offers count if it didn't finish?** Yes, as they last stood, and the output says
  that it didn't finish. So an offer that it would have withdrawn later can hide another.
- **Is paying later better?** No. Only the total is compared, however it's split between booking and
  the hotel.

## What must always hold
1. I never lose an offer unless I'm shown one for the same room in the same hotel that costs no more,
   includes no less, and is no costlier to cancel at any moment from now on.
2. I'm never shown an offer when another that I'm shown is at least as good in all those ways.
3. The total is all that I'll pay, to the cent, with the children, the taxes and what the hotel collects.
4. A room whose beds are unclear is never taken to be the same as another.
5. Once a supplier has replaced or withdrawn an offer, I don't see the old one, and it hides no other.
6. A slow or broken supplier can't keep me waiting past the deadline or cost me the other's offers,
   and I'm told when the list may be incomplete.
