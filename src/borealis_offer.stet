// Reads an offer from Borealis, which prices the whole stay in cents, taxes included, and lists the
// fees on top of that.
import json { Json }
import ./book { Listing }
import ./cancellation { Policy, Step }
import ./money { Cents, Currency }
import ./offer { Hotel, Offer }
import ./perks
import ./price { Charge, ChildRate, Fixed, Quote }
import ./room { Room }
import ./stay { Stay }

// `fees` and `cancellation` have no default, so that silence is never taken to mean "free".
data Rate {
  room_name: Text,
  bedding: Text?,
  meal_plan: Text,
  amenities: List<Text> = [],
  price: Money,
  children: Children?,
  fees: List<Fee>,
  cancellation: Cancellation,
}

data Money { cents: Cents, currency: Currency }
data Children { free_under: Size, max_age: Size, cents_per_night: Cents }
data Fee { label: Text, price: Money, basis: Basis, from_age: Size?, pay_at_property: Bool }

table Basis            | unit: price.Unit {
  per_stay             | :stay
  per_night            | :night
  per_person           | :guest
  per_person_per_night | :guest_night
}

type Cancellation = non_refundable | schedule(Schedule)
data Schedule { penalties: List<Penalty> }
data Penalty { from: Moment, cents: Cents }

Rate is Json { casing = :camel }
Children is Json { casing = :camel }
Fee is Json { casing = :camel }
Basis is Json { casing = :camel }

Cancellation is Json {
  casing = :camel
  tag = :member("type")
}

pub fn read(id: Str, hotel: Hotel, source: Str, stay: Stay) -> Listing {
  :priced(json.decode<Rate>(source).offer(id, hotel, stay) catch e { return :unusable("{e}") })
}

fn Rate.offer(self, id: Str, hotel: Hotel, stay: Stay) -> Offer {
  if @cancellation is :schedule(schedule) {
    cancellation.require_few_rules(schedule.penalties.size)
  }

  quote = Quote {
    room: @price.cents_for(stay),
    child_rates: @children?.rates() else [],
    charges: @fees.map(fee => fee.charge(stay)),
  }

  full_price = quote.price(stay)
  included = perks.read([@meal_plan] + @amenities)

  Offer {
    supplier: :borealis,
    id,
    hotel,
    room: Room(@room_name, @bedding else ""),
    perks: included.perks,
    terms: included.terms,
    price: full_price,
    hotel_charges: quote.hotel_charges(),
    policy: Policy { steps: @cancellation.steps(full_price.at_booking()) },
  }
}

fn Money.cents_for(self, stay: Stay) -> Cents {
  stay.require_currency(@currency)
  @cents
}

fn Children.rates(self) -> List<ChildRate> {
  [
    ChildRate { min_age: 0, max_age: min(@free_under - 1, @max_age), per_night: 0 },
    ChildRate { min_age: @free_under, max_age: @max_age, per_night: @cents_per_night },
  ]
}

fn Fee.charge(self, stay: Stay) -> Charge {
  Charge {
    name: @label,
    amount: :fixed(Fixed {
      cents: @price.cents_for(stay),
      per: @basis.unit,
      min_age: @from_age else 0,
    }),
    due: if @pay_at_property { :at_hotel } else { :at_booking },
  }
}

fn Cancellation.steps(self, paid: Cents) -> List<Step> {
  match self {
    :non_refundable => [cancellation.from_booking(paid)]
    :schedule(schedule) =>
      schedule.penalties.map(each => Step { from: each.from, penalty: each.cents })
  }
}
