// Works out the full price of a stay from a supplier's room rate, children's rates, taxes and fees.
import ./money { Cents, Percent }
import ./stay { ChildAge, Stay }

// A supplier's prices, in a form that both suppliers' can be put into. `room` is for the whole
// stay.
pub data Quote { room: Cents, child_rates: List<ChildRate>, charges: List<Charge> }

// Both ages are included.
pub data ChildRate { min_age: Int, max_age: Int, per_night: Cents }

// A tax or a fee.
pub data Charge { name: Text, amount: Amount, due: Due }

pub type Due = included | at_booking | at_hotel

// A percentage is of the room and the children together, and not of other charges.
pub type Amount = fixed(Fixed) | percent(Percent)

// Children under `min_age` don't count as guests, and nights after `max_nights` aren't charged.
pub data Fixed { cents: Cents, per: Unit, min_age: Int = 0, max_nights: Size? = none }

pub type Unit = stay | night | guest | guest_night

pub data Price { total: Cents, at_hotel: Cents } where at_hotel <= total

pub fn Price.at_booking(self) -> Cents { @total - @at_hotel }

pub data NoChildRate { age: ChildAge }

NoChildRate is Shown {
  fn text(self) -> Text { "it doesn't have exactly one rate for a child aged {@age}" }
}

pub fn Quote.price(self, stay: Stay) -> Price {
  // Every child and every charge is counted once, whether it's paid now or at the hotel.
  claim if succeeds {
    result.total == exact_total(self, stay)
      and result.at_hotel == owed(@charges, :at_hotel, exact_lodging(self, stay), stay)
  }

  // No child stays free because the supplier left out its rate, or pays twice because two overlap.
  claim if succeeds { has_one_rate_each(@child_rates, stay.child_ages) }

  // Every other quote gets a total, unless that would be too large.
  claim if has_one_rate_each(@child_rates, stay.child_ages)
      and exact_total(self, stay) <= 1_000_000_000_000 {
    succeeds
  }

  lodging = money.to_cents(@room + children_cost(@child_rates, stay))
  at_booking = charges_cost(@charges, :at_booking, lodging, stay)
  at_hotel = charges_cost(@charges, :at_hotel, lodging, stay)
  Price { total: money.to_cents(lodging + at_booking + at_hotel), at_hotel }
}

pub fn Quote.hotel_charges(self) -> List<Text> {
  @charges.filter(charge => charge.due is :at_hotel).map(charge => charge.name)
}

fn ChildRate.is_for(self, age: Int) -> Bool { @min_age <= age <= @max_age }

fn children_cost(rates: [ChildRate], stay: Stay) -> Cents {
  spec exact = stay.nights() * stay.child_ages.sum(age => nightly_rate(rates, age))
  claim succeeds == (has_one_rate_each(rates, stay.child_ages) and exact <= 1_000_000_000_000)
  claim if succeeds { result == exact }

  var per_night: Cents = 0
  for at, age in stay.child_ages {
    invariant per_night == stay.child_ages[..at].sum(each => nightly_rate(rates, each))

    [rate] = rates.filter(each => each.is_for(age)) else fail NoChildRate { age }
    per_night = money.to_cents(per_night + rate.per_night)
  }

  money.times(per_night, stay.nights())
}

fn charges_cost(charges: [Charge], due: Due, lodging: Cents, stay: Stay) -> Cents {
  claim succeeds == (owed(charges, due, lodging, stay) <= 1_000_000_000_000)
  claim if succeeds { result == owed(charges, due, lodging, stay) }

  var sum: Cents = 0
  for charge in charges {
    if charge.due == due {
      sum = money.to_cents(sum + charge.amount.cost(lodging, stay))
    }
  }

  sum
}

fn Amount.cost(self, lodging: Cents, stay: Stay) -> Cents {
  claim succeeds == (exact_cost(self, lodging, stay) <= 1_000_000_000_000)
  claim if succeeds { result == exact_cost(self, lodging, stay) }

  match self {
    :percent(percent) => money.percent_of(lodging, percent)
    :fixed(fixed) => fixed.cost(stay)
  }
}

fn Fixed.cost(self, stay: Stay) -> Cents {
  nights = if @max_nights is some(most) { min(most, stay.nights()) } else { stay.nights() }
  guests = Int(stay.adults) + stay.child_ages.count(age => age >= @min_age)
  match @per {
    :stay => @cents
    :night => money.times(@cents, nights)
    :guest => money.times(@cents, guests)
    :guest_night => money.times(money.times(@cents, nights), guests)
  }
}

// ## The price as the claims state it, in exact arithmetic

spec fn exact_total(quote: Quote, stay: Stay) -> Int {
  lodging = exact_lodging(quote, stay)
  lodging
    + owed(quote.charges, :at_booking, lodging, stay)
    + owed(quote.charges, :at_hotel, lodging, stay)
}

spec fn exact_lodging(quote: Quote, stay: Stay) -> Int {
  quote.room + stay.nights() * stay.child_ages.sum(age => nightly_rate(quote.child_rates, age))
}

spec fn has_one_rate_each(rates: [ChildRate], ages: [ChildAge]) -> Bool {
  every age in ages {
    rates.count(rate => rate.min_age <= age <= rate.max_age) == 1
  }
}

// It's one rate and never a sum, so a child who was charged twice wouldn't match it.
spec fn nightly_rate(rates: [ChildRate], age: Int) -> Int {
  claim result >= 0

  rates.filter(rate => rate.min_age <= age <= rate.max_age).first()?.per_night else 0
}

spec fn owed(charges: [Charge], due: Due, lodging: Int, stay: Stay) -> Int {
  charges.sum(charge => if charge.due == due {
    exact_cost(charge.amount, lodging, stay)
  } else {
    0
  })
}

spec fn exact_cost(amount: Amount, lodging: Int, stay: Stay) -> Int {
  claim if lodging >= 0 { result >= 0 }

  match amount {
    :percent(percent) => (lodging * percent.units + 500_000) / 1_000_000
    :fixed(fixed) => {
      nights = min(stay.nights(), fixed.max_nights else stay.nights())
      guests = stay.adults + stay.child_ages.count(age => age >= fixed.min_age)
      fixed.cents * (if fixed.per is :night | :guest_night { nights } else { 1 })
        * (if fixed.per is :guest | :guest_night { guests } else { 1 })
    }
  }
}
