// Works out what a dearer choice buys, and what it gives up.
import ./cancellation { penalty }
import ./offer { Offer, Supplier, loses_all_paid }
import ./perks { Perk }

// `base` is the position of the cheaper choice that it's measured against.
pub data Tradeoff { base: Size, extra_cost: Int, gains: List<Advantage>, losses: List<Advantage> }

pub type Advantage =
  | fallback
  | other_room
  | maybe_other_room
  | other_terms
  | perk(Perk)
  | cheaper_to_cancel(Period)

// With no `from` it has already begun, and with no `until` it never ends.
pub data Period { from: Moment?, until: Moment? }

// How two offers compare while both are non-refundable.
type NonRefundables = alike | by_amount

// A choice is measured against the cheapest one for the same room, or if it's that one itself,
// against the cheapest in the hotel. `cheaper` has the hotel's choices before it, cheapest first.
pub fn of(choice: Offer, cheaper: [Offer], unconfirmed: [Supplier], now: Moment) -> Tradeoff? {
  claim (result is none) == cheaper.is_empty()
  claim if result is some(found) {
    found.base < cheaper.size and every moment: Moment {
      if moment >= now {
        says_cheaper(found.losses, moment)
          == costs_less(cheaper[found.base], choice, :alike, moment)
      }
    }
  }

  // Two non-refundable offers never set off the warning, whatever their prices.
  claim if result is some(found) {
    every moment: Moment {
      if moment >= now
          and loses_all_paid(choice, moment)
          and loses_all_paid(cheaper[found.base], moment) {
        not says_cheaper(found.losses, moment)
      }
    }
  }

  // A saving is never left out unless both are non-refundable, and is never made up.
  claim if result is some(found) {
    every moment: Moment {
      if moment >= now {
        if says_cheaper(found.gains, moment) {
          penalty(choice.policy, moment) < penalty(cheaper[found.base].policy, moment)
        } else {
          not costs_less(choice, cheaper[found.base], :alike, moment)
        }
      }
    }
  }

  if cheaper.is_empty() { return none }
  base = cheaper.find_where(each => each.room.is_same_as(choice.room)) else 0
  rival = cheaper[base]

  var gains = fallback(choice, rival, unconfirmed)
    + room_change(choice, rival)
    + terms_change(choice, rival)
    + advantages(choice, rival, now)

  // A non-refundable choice that takes less at booking loses less, so it's never dropped for its
  // rival. If that's the only reason that it's shown, the traveler has to be told.
  if gains.is_empty() { gains = cheaper_cancellation(choice, rival, :by_amount, now) }

  Tradeoff {
    base,
    extra_cost: choice.price.total - rival.price.total,
    gains,
    losses: advantages(rival, choice, now),
  }
}

// If the rival turns out to be gone, the same room can still be had from the other supplier.
fn fallback(choice: Offer, rival: Offer, unconfirmed: [Supplier]) -> List<Advantage> {
  is_backup = choice.supplier != rival.supplier and choice.room.is_same_as(rival.room)
  if is_backup and unconfirmed.has(rival.supplier) { [:fallback] } else { [] }
}

fn room_change(choice: Offer, rival: Offer) -> List<Advantage> {
  if choice.room.is_same_as(rival.room) { return [] }
  if choice.room.surely_differs_from(rival.room) { [:other_room] } else { [:maybe_other_room] }
}

fn terms_change(choice: Offer, rival: Offer) -> List<Advantage> {
  if choice.terms == rival.terms { [] } else { [:other_terms] }
}

fn advantages(offer: Offer, rival: Offer, now: Moment) -> List<Advantage> {
  claim every moment: Moment {
    if moment >= now {
      says_cheaper(result, moment) == costs_less(offer, rival, :alike, moment)
    }
  }

  offer.perks.filter(perk => not rival.perks.has(perk)).map(perk => Advantage.perk(perk))
    + cheaper_cancellation(offer, rival, :alike, now)
}

fn cheaper_cancellation(
  offer: Offer,
  rival: Offer,
  both: NonRefundables,
  now: Moment,
) -> List<Advantage> {
  claim every moment: Moment {
    if moment >= now {
      says_cheaper(result, moment) == costs_less(offer, rival, both, moment)
    }
  }

  cheaper_periods(offer, rival, both, now).map(each => Advantage.cheaper_to_cancel(each))
}

fn cheaper_periods(offer: Offer, rival: Offer, both: NonRefundables, now: Moment) -> List<Period> {
  claim every moment: Moment {
    if moment >= now {
      is_within(result, moment) == costs_less(offer, rival, both, moment)
    }
  }

  changes =
    (offer.policy.schedule(now) + rival.policy.schedule(now)).map(step => step.from).sorted()

  // Neither penalty moves between two changes, so no other moments need to be tried.
  prove every i in 0..changes.size {
    every later: Moment {
      if changes[i] <= later and (i + 1 == changes.size or later < changes[i + 1]) {
        costs_less(offer, rival, both, later) == costs_less(offer, rival, both, changes[i])
      }
    }
  } by {
    cancellation.unchanged_between(offer.policy.schedule(now), changes[i], later)
    cancellation.unchanged_between(rival.policy.schedule(now), changes[i], later)
  }

  var periods = List<Period>(), was_cheaper = false
  for at, moment in changes {
    // The periods are right until the next change, and only the last of them can still be open.
    invariant every earlier: Moment {
      if now <= earlier and (at == changes.size or earlier < changes[at]) {
        is_within(periods, earlier) == costs_less(offer, rival, both, earlier)
      }
    }

    invariant if was_cheaper { periods.size > 0 }
    invariant every i, period in periods {
      at > 0
        and (period.until is none) == (was_cheaper and i == periods.size - 1)
        and (period.from else now) <= changes[at - 1]
        and (period.until else now) <= changes[at - 1]
    }

    is_cheaper = is_cheaper_at(offer, rival, both, moment)
    if is_cheaper and not was_cheaper {
      periods.push(Period { from: if moment == now { none } else { moment }, until: none })
    }

    if was_cheaper and not is_cheaper { periods[periods.size - 1].until = moment }
    was_cheaper = is_cheaper

    prove every later: Moment {
      if moment <= later { is_within(periods, later) == is_cheaper }
    }
  }

  periods
}

fn is_cheaper_at(offer: Offer, rival: Offer, both: NonRefundables, moment: Moment) -> Bool {
  claim result == costs_less(offer, rival, both, moment)

  (mine, theirs) = (offer.policy.penalty_at(moment), rival.policy.penalty_at(moment))
  if both is :alike and offer.is_non_refundable(mine) and rival.is_non_refundable(theirs) {
    return false
  }

  mine < theirs
}

// ## What the claims mean

spec fn costs_less(offer: Offer, rival: Offer, both: NonRefundables, moment: Moment) -> Bool {
  penalty(offer.policy, moment) < penalty(rival.policy, moment)
    and (both is :by_amount
      or not loses_all_paid(offer, moment)
      or not loses_all_paid(rival, moment))
}

spec fn says_cheaper(listed: [Advantage], moment: Moment) -> Bool {
  any found in listed {
    found is :cheaper_to_cancel(period) and includes(period, moment)
  }
}

spec fn is_within(periods: [Period], moment: Moment) -> Bool {
  any period in periods { includes(period, moment) }
}

spec fn includes(period: Period, moment: Moment) -> Bool {
  (period.from else moment) <= moment and not (period.until is some(end) and end <= moment)
}
