// An offer in the one form that both suppliers' are put into, and when one makes another needless.
import ./cancellation { Policy }
import ./money { Cents }
import ./perks { Perk }
import ./price { Price }
import ./room { Room }

pub table Supplier | title: Str {
  atlas            | "Atlas"
  borealis         | "Borealis"
}

// Both suppliers give a hotel the same code, though not always the same name.
pub data Hotel { code: HotelCode, name: Text }
pub type HotelCode = Text where not it.is_blank(), "can't be blank"

pub data Offer {
  supplier: Supplier,
  id: Text,
  hotel: Hotel,
  room: Room,
  perks: List<Perk>,
  terms: List<Text> = [],  // in a fixed order
  price: Price,
  hotel_charges: List<Text> = [],  // the names of the charges that the hotel collects
  policy: Policy,
}

pub fn Offer.in_fixed_order(self) -> Offer {
  Offer {
    ..self,
    perks: @perks.sorted_by(perk => "{perk}"),
    hotel_charges: @hotel_charges.sorted(),
    policy: Policy { steps: @policy.steps.sorted_by(step => (step.from, step.penalty)) },
  }
}

// Whether this offer is non-refundable for as long as canceling it costs `penalty`.
pub fn Offer.is_non_refundable(self, penalty: Cents) -> Bool {
  claim every moment: Moment {
    if penalty == cancellation.penalty(@policy, moment) { result == loses_all_paid(self, moment) }
  }

  penalty > 0 and penalty == @price.at_booking()
}

// Whether this offer is at least as good as `other` in every respect.
fn Offer.covers(self, other: Offer, now: Moment) -> Bool {
  claim result == is_as_good(self, other, now)

  @price.total <= other.price.total
    and @room.is_same_as(other.room)
    and @hotel.code == other.hotel.code
    and other.perks.all(perk => @perks.has(perk))
    and @terms == other.terms
    and @policy.is_never_costlier(other.policy, now)
}

// Whether this offer makes `other` needless. A supplier in `unconfirmed` may no longer have its
// offers, so they can only stand in for each other.
pub fn Offer.hides(self, other: Offer, unconfirmed: [Supplier], now: Moment) -> Bool {
  claim result == can_stand_in(self, other, unconfirmed, now)

  // Whatever a room list says, it can't cost the traveler a room that it keeps apart, one with
  // other beds or one that's unclear.
  claim if @room.kind?.listed_as != other.room.kind?.listed_as { not result }
  claim if @room.kind?.beds != other.room.kind?.beds { not result }
  claim if @room.kind is none or other.room.kind is none { not result }

  @covers(other, now) and (@supplier == other.supplier or not unconfirmed.has(@supplier))
}

// The spec's rule with its one exception, for claims.
pub spec fn can_stand_in(offer: Offer, other: Offer, unconfirmed: [Supplier], now: Moment) -> Bool {
  is_as_good(offer, other, now)
    and not (unconfirmed.has(offer.supplier) and offer.supplier != other.supplier)
}

// The spec's rule, for claims.
pub spec fn is_as_good(offer: Offer, other: Offer, now: Moment) -> Bool {
  offer.hotel.code == other.hotel.code
    and is_same_room(offer.room, other.room)
    and offer.price.total <= other.price.total
    and (every perk in other.perks { offer.perks.has(perk) })
    and offer.terms == other.terms
    and cancellation.never_costlier(offer.policy, other.policy, now)
}

// What "non-refundable" means, for claims.
pub spec fn loses_all_paid(offer: Offer, moment: Moment) -> Bool {
  paid = offer.price.total - offer.price.at_hotel
  paid > 0 and cancellation.penalty(offer.policy, moment) == paid
}

spec fn is_same_room(one: Room, another: Room) -> Bool {
  (some(mine), some(theirs)) = (one.kind, another.kind) else return false
  match (mine.listed_as, theirs.listed_as) {
    (none, none) => mine == theirs
    (some(name), some(other_name)) => name == other_name and mine.beds == theirs.beds
    else => false
  }
}
