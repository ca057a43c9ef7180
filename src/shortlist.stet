// Picks the offers that are worth showing.
import ./cancellation
import ./offer { Offer, Supplier, can_stand_in }

// Returns a list of choices for each hotel. The cheapest choice comes first, as does its hotel.
pub fn by_hotel(offers: [Offer], unconfirmed: [Supplier], now: Moment) -> List<List<Offer>> {
  claim every offer in offers {
    any choices in result { is_answered(offer, choices, unconfirmed, now) }
  }

  claim every choices in result {
    has_no_needless(choices, unconfirmed, now) and every choice in choices { offers.has(choice) }
  }

  // A hotel has just one list, and that has no other hotel's offers.
  claim every choices in result { is_one_hotel(choices) }
  claim has_no_hotel_twice(result)

  // So wherever two choices are in the output, neither can stand in for the other.
  claim every i, choices in result {
    every j, others in result {
      i == j or every choice in choices {
        every other in others { not can_stand_in(choice, other, unconfirmed, now) }
      }
    }
  }

  // Choices and hotels are both cheapest first.
  claim every choices in result { is_cheapest_first(choices) }
  claim every i in 1..result.size { result[i - 1][0].price.total <= result[i][0].price.total }

  groups = offers.group_by(offer => offer.hotel.code)
  var hotels = List<List<Offer>>()
  for _, at_hotel in groups {
    invariant every offer in offers {
      _rest.has(offer.hotel.code)
        or any choices in hotels { is_answered(offer, choices, unconfirmed, now) }
    }

    invariant every choices in hotels {
      is_one_hotel(choices) and not _rest.has(choices[0].hotel.code)
    }

    invariant has_no_hotel_twice(hotels)

    hotels.push(worthwhile(at_hotel.sorted_by(offer => offer.price.total), unconfirmed, now))
  }

  hotels.sorted_by(choices => (choices[0].price.total, choices[0].hotel.code[..]))
}

// Of offers that would hide each other, the first is kept.
pub fn worthwhile(offers: [Offer], unconfirmed: [Supplier], now: Moment) -> List<Offer> {
  // Nothing is made up.
  claim every choice in result { offers.has(choice) }

  // An offer is dropped only for one that can stand in for it, and that is itself kept.
  claim every offer in offers { is_answered(offer, result, unconfirmed, now) }

  // Nothing needless is kept.
  claim has_no_needless(result, unconfirmed, now)

  // The traveler never loses a room whose beds are unclear.
  claim every offer in offers {
    if offer.room.kind is none { result.has(offer) }
  }

  // Dropping offers keeps the rest in order.
  claim if is_cheapest_first(offers) { is_cheapest_first(result) }

  var kept = List<Offer>()
  for at, offer in offers {
    // When a choice is pushed out, the offer that hides it also hides all that it hid.
    invariant every earlier in offers[..at] { is_answered(earlier, kept, unconfirmed, now) }
    invariant if is_cheapest_first(offers) {
      is_cheapest_first(kept) and every choice in kept {
        every later in offers[at..] { choice.price.total <= later.price.total }
      }
    }

    if kept.any(choice => choice.hides(offer, unconfirmed, now)) { continue }
    kept.retain(choice => not offer.hides(choice, unconfirmed, now))
    kept.push(offer)
  }

  kept
}

spec fn is_answered(offer: Offer, choices: [Offer], unconfirmed: [Supplier], now: Moment) -> Bool {
  choices.has(offer) or any choice in choices { can_stand_in(choice, offer, unconfirmed, now) }
}

spec fn has_no_needless(choices: [Offer], unconfirmed: [Supplier], now: Moment) -> Bool {
  every i in 0..choices.size {
    every j in 0..choices.size {
      i == j or not can_stand_in(choices[i], choices[j], unconfirmed, now)
    }
  }
}

spec fn is_one_hotel(choices: [Offer]) -> Bool {
  choices.size > 0 and every choice in choices { choice.hotel.code == choices[0].hotel.code }
}

spec fn has_no_hotel_twice(hotels: [List<Offer>]) -> Bool {
  every i in 0..hotels.size {
    every j in 0..hotels.size {
      i == j or hotels[i].first()?.hotel.code != hotels[j].first()?.hotel.code
    }
  }
}

spec fn is_cheapest_first(offers: [Offer]) -> Bool {
  every j in 0..offers.size {
    every i in 0..j { offers[i].price.total <= offers[j].price.total }
  }
}

// The harm that dropping offers must never do. Whenever a traveler's plans change, and whether they
// then cancel or go, some choice would have served them as well as any offer did. That holds even
// if all that an unconfirmed supplier offered is gone.
pub proof fn nobody_pays_for_the_dropping(
  offers: [Offer],
  unconfirmed: [Supplier],
  now: Moment,
  later: Moment,
) {
  require now <= later
  claim every offer in offers {
    any choice in worthwhile(offers, unconfirmed, now) {
      choice.hotel.code == offer.hotel.code
        and (unconfirmed.has(offer.supplier) or not unconfirmed.has(choice.supplier))
        and choice.price.total <= offer.price.total
        and cancellation.penalty(choice.policy, later) <= cancellation.penalty(offer.policy, later)
        and gives_the_same_stay(choice, offer)
    }
  }
}

// The guest gets the same room on the same terms, and every perk. Only an unclear room's own offer
// is sure to be for that room.
spec fn gives_the_same_stay(choice: Offer, offer: Offer) -> Bool {
  wanted = offer.room.kind else return choice == offer
  given = choice.room.kind else return false
  given.beds == wanted.beds
    and given.listed_as == wanted.listed_as
    and (wanted.listed_as is not none or given.meaning == wanted.meaning)
    and choice.terms == offer.terms
    and every perk in offer.perks { choice.perks.has(perk) }
}
