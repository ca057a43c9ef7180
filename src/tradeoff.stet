// Works out what a dearer choice buys, and what it gives up.
import ./offer { Offer, Supplier }
import ./perks { Perk }

// `base` is the position of the cheaper choice that it's measured against.
pub data Tradeoff { base: Size, extra_cost: Int, gains: List<Advantage>, losses: List<Advantage> }

pub type Advantage =
  | fallback
  | other_room
  | maybe_other_room
  | other_caveats
  | perk(Perk)
  | cheaper_to_cancel(Period)

// With no `from` it has already begun, and with no `until` it never ends.
pub data Period { from: Moment?, until: Moment? }

// How two offers compare while both are non-refundable.
type NonRefundables = alike | by_amount

// A choice is measured against the cheapest one for the same room, or if it's that one itself,
// against the cheapest in the hotel. `cheaper` has the hotel's choices before it, cheapest first.
pub fn of(choice: Offer, cheaper: [Offer], unconfirmed: [Supplier], now: Moment) -> Tradeoff? {
  if cheaper.is_empty() { return none }
  base = cheaper.find_where(each => each.room.is_same_as(choice.room)) else 0
  rival = cheaper[base]

  var gains = fallback(choice, rival, unconfirmed)
    + room_change(choice, rival)
    + caveat_change(choice, rival)
    + advantages(choice, rival, now)

  // A non-refundable choice that takes less at booking loses less, so it's never dropped for its
  // rival. If that's the only reason that it's shown, the traveler has to be told.
  if gains.is_empty() { gains = cheaper_cancellation(choice, rival, :by_amount, now) }

  Tradeoff {
    base,
    extra_cost: choice.price.total - rival.price.total,
    gains,
    losses: advantages(rival, choice, now),
  }
}

// If the rival turns out to be gone, the same room can still be had from the other supplier.
fn fallback(choice: Offer, rival: Offer, unconfirmed: [Supplier]) -> List<Advantage> {
  is_backup = choice.supplier != rival.supplier and choice.room.is_same_as(rival.room)
  if is_backup and unconfirmed.has(rival.supplier) { [:fallback] } else { [] }
}

fn room_change(choice: Offer, rival: Offer) -> List<Advantage> {
  if choice.room.is_same_as(rival.room) { return [] }
  if choice.room.surely_differs_from(rival.room) { [:other_room] } else { [:maybe_other_room] }
}

fn caveat_change(choice: Offer, rival: Offer) -> List<Advantage> {
  if choice.caveats == rival.caveats { [] } else { [:other_caveats] }
}

fn advantages(offer: Offer, rival: Offer, now: Moment) -> List<Advantage> {
  offer.perks.filter(perk => not rival.perks.has(perk)).map(perk => Advantage.perk(perk))
    + cheaper_cancellation(offer, rival, :alike, now)
}

fn cheaper_cancellation(
  offer: Offer,
  rival: Offer,
  both: NonRefundables,
  now: Moment,
) -> List<Advantage> {
  cheaper_periods(offer, rival, both, now).map(each => Advantage.cheaper_to_cancel(each))
}

fn cheaper_periods(offer: Offer, rival: Offer, both: NonRefundables, now: Moment) -> List<Period> {
  changes =
    (offer.policy.schedule(now) + rival.policy.schedule(now)).map(step => step.from).sorted()
  var periods = List<Period>(), was_cheaper = false
  for moment in changes {
    is_cheaper = is_cheaper_at(offer, rival, both, moment)
    if is_cheaper and not was_cheaper {
      periods.push(Period { from: if moment == now { none } else { moment }, until: none })
    }

    if was_cheaper and not is_cheaper { periods[periods.size - 1].until = moment }
    was_cheaper = is_cheaper
  }

  periods
}

fn is_cheaper_at(offer: Offer, rival: Offer, both: NonRefundables, moment: Moment) -> Bool {
  (mine, theirs) = (offer.policy.penalty_at(moment), rival.policy.penalty_at(moment))
  if both is :alike and offer.is_non_refundable(mine) and rival.is_non_refundable(theirs) {
    return false
  }

  mine < theirs
}
