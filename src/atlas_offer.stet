// Reads an offer from Atlas, which prices each night and gives its deadlines in the hotel's time.
import json { Json }
import time
import tzdata
import zone
import ./book { Listing }
import ./cancellation { Policy, Step }
import ./money { Cents, Currency, Percent, Written }
import ./offer { Hotel, Offer }
import ./perks
import ./price { Charge, Due, Fixed, Quote, Unit }
import ./room { Room }
import ./stay { Stay }

// `taxes` and `cancellation` have no default, so that silence is never taken to mean "free".
data Details is Json {
  hotel: Property,
  room: Text,
  beds: Text?,
  board: Text,
  extras: List<Text> = [],
  currency: Currency,
  nightly_rates: List<Written>,
  child_rates: List<ChildRate> = [],
  taxes: List<Tax>,
  cancellation: List<Rule>,
}

data Property { code: offer.HotelCode, name: Text, time_zone: Text }
data ChildRate { min_age: Size, max_age: Size, per_night: Written }

// It has either `percent`, or `amount` and `per`.
data Tax {
  name: Text,
  due: Due,
  percent: Percent?,
  amount: Written?,
  per: Unit?,
  min_age: Size?,
  max_nights: Size?,
}

// With no `from`, it applies from the moment of booking.
data Rule { from: Deadline?, penalty: Penalty }
data Deadline { days_before: Size, at: time.TimeOfDay }

// It has just one of these. As a variant, it would be refused for having an unknown field.
data Penalty { nights: Size?, percent: Percent?, amount: Written? }

table Flaw        | message: Str {
  wrong_nights    | "it doesn't have one rate for each night"
  unclear_tax     | "a tax is neither a plain percentage nor an amount per something"
  unclear_penalty | "a penalty isn't just one of nights, a percentage or an amount"
  unknown_zone    | "its hotel's time zone is unknown"
  bad_deadline    | "a cancellation deadline is outside the calendar"
}

Flaw is Shown {
  fn text(self) -> Text { @message }
}

pub fn read(id: Str, source: Str, stay: Stay) -> Listing {
  :priced(json.decode<Details>(source).offer(id, stay) catch e { return :unusable("{e}") })
}

fn Details.offer(self, id: Str, stay: Stay) -> Offer {
  cancellation.require_few_rules(@cancellation.size)
  stay.require_currency(@currency)
  if @nightly_rates.size != stay.nights() { fail Flaw.wrong_nights }

  quote = Quote {
    room: @first_nights(stay.nights()),
    child_rates: @child_rates.map(rate => price.ChildRate {
      min_age: rate.min_age,
      max_age: rate.max_age,
      per_night: money.from_written(rate.per_night, @currency),
    }),
    charges: @taxes.map(tax => tax.charge(@currency)),
  }

  full_price = quote.price(stay)
  included = perks.read([@board] + @extras)

  Offer {
    supplier: :atlas,
    id,
    hotel: Hotel { code: @hotel.code, name: @hotel.name },
    room: Room(@room, @beds else ""),
    perks: included.perks,
    terms: included.terms,
    price: full_price,
    hotel_charges: quote.hotel_charges(),
    policy: Policy {
      steps: @cancellation.map(rule => @step(rule, full_price.at_booking(), stay.check_in)),
    },
  }
}

fn Details.first_nights(self, count: Size) -> Cents {
  var sum: Cents = 0
  for rate in @nightly_rates.first_items(count) {
    sum = money.to_cents(sum + money.from_written(rate, @currency))
  }

  sum
}

fn Tax.charge(self, currency: Currency) -> Charge {
  min_age = @min_age else 0
  amount: price.Amount = match (@percent, @amount, @per) {
    (some(percent), none, none) if min_age == 0 and @max_nights is none => :percent(percent)
    (none, some(written), some(per)) => :fixed(Fixed {
      cents: money.from_written(written, currency),
      per,
      min_age,
      max_nights: @max_nights,
    })
    else => fail Flaw.unclear_tax
  }

  Charge { name: @name, amount, due: @due }
}

fn Details.step(self, rule: Rule, paid: Cents, check_in: time.Date) -> Step {
  penalty = match (rule.penalty.nights, rule.penalty.percent, rule.penalty.amount) {
    (some(count), none, none) => @first_nights(count)
    (none, some(percent), none) => money.percent_of(paid, percent)
    (none, none, some(written)) => money.from_written(written, @currency)
    else => fail Flaw.unclear_penalty
  }

  deadline = rule.from else return cancellation.from_booking(penalty)
  Step { from: deadline.moment(check_in, @hotel.time_zone), penalty }
}

fn Deadline.moment(self, check_in: time.Date, time_zone: Str) -> Moment {
  hotel_zone = tzdata.load(time_zone) else fail Flaw.unknown_zone
  date = check_in.plus_days(-@days_before) else fail Flaw.bad_deadline

  // Where a clock change leaves two readings, the traveler is safe only with the earlier one.
  match hotel_zone.to_moment(zone.LocalTime { date, time: @at }) {
    :unique(moment) | :ambiguous(moment, _) | :skipped(moment, _) => moment
  }
}
