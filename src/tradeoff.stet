// Works out what a dearer choice buys, and what it gives up.
import ./cancellation { Policy }
import ./offer { Offer, Supplier }
import ./perks { Perk }

// `base` is the position of the cheaper choice that it's measured against.
pub data Tradeoff { base: Size, extra_cost: Int, gains: List<Advantage>, losses: List<Advantage> }

pub type Advantage =
  | fallback
  | other_room
  | maybe_other_room
  | other_caveats
  | perk(Perk)
  | cheaper_to_cancel(Period)

// With no `from` it has already begun, and with no `until` it never ends.
pub data Period { from: Moment?, until: Moment? }

// A choice is measured against the cheapest one for the same room, or if it's that one itself,
// against the cheapest in the hotel. `cheaper` has the hotel's choices before it, cheapest first.
pub fn of(choice: Offer, cheaper: [Offer], unconfirmed: [Supplier], now: Moment) -> Tradeoff? {
  if cheaper.is_empty() { return none }
  base = cheaper.find_where(each => each.room.is_same_as(choice.room)) else 0
  rival = cheaper[base]

  Tradeoff {
    base,
    extra_cost: choice.price.total - rival.price.total,
    gains: fallback(choice, rival, unconfirmed)
      + room_change(choice, rival)
      + caveat_change(choice, rival)
      + advantages(choice, rival, now),
    losses: advantages(rival, choice, now),
  }
}

// If the rival turns out to be gone, the same room can still be had from the other supplier.
fn fallback(choice: Offer, rival: Offer, unconfirmed: [Supplier]) -> List<Advantage> {
  is_backup = choice.supplier != rival.supplier and choice.room.is_same_as(rival.room)
  if is_backup and unconfirmed.has(rival.supplier) { [:fallback] } else { [] }
}

fn room_change(choice: Offer, rival: Offer) -> List<Advantage> {
  if choice.room.is_same_as(rival.room) { return [] }
  if choice.room.surely_differs_from(rival.room) { [:other_room] } else { [:maybe_other_room] }
}

fn caveat_change(choice: Offer, rival: Offer) -> List<Advantage> {
  if choice.caveats == rival.caveats { [] } else { [:other_caveats] }
}

fn advantages(offer: Offer, rival: Offer, now: Moment) -> List<Advantage> {
  offer.perks.filter(perk => not rival.perks.has(perk)).map(perk => Advantage.perk(perk))
    + cheaper_periods(offer.policy, rival.policy, now)
      .map(each => Advantage.cheaper_to_cancel(each))
}

fn cheaper_periods(policy: Policy, rival: Policy, now: Moment) -> List<Period> {
  changes = (policy.schedule(now) + rival.schedule(now)).map(step => step.from).sorted()
  var periods = List<Period>(), was_cheaper = false
  for moment in changes {
    is_cheaper = policy.penalty_at(moment) < rival.penalty_at(moment)
    if is_cheaper and not was_cheaper {
      periods.push(Period { from: if moment == now { none } else { moment }, until: none })
    }

    if was_cheaper and not is_cheaper { periods[periods.size - 1].until = moment }
    was_cheaper = is_cheaper
  }

  periods
}
