import ./price { Price }
import ./samples { Minor, Trip, borealis_rate, day, moment, stay_with }
import ./stay { ChildAge }

fn listing(source: Str, child_ages: List<ChildAge>) -> Listing {
  read("b1", Hotel { code: "H1", name: "Miramar" }, source, stay_with(child_ages))
}

fn priced(source: Str, child_ages: List<ChildAge> = []) -> Offer {
  match listing(source, child_ages) {
    :priced(found) => found
    :unusable(reason) => panic("{reason}")
  }
}

test "an offer gets its room, meals, full price and penalties" {
  found = priced(borealis_rate, [2, 3, 13])
  expect found.room.is_same_as(Room("DLX KNG", "King"))
  expect found.perks == [:breakfast, :wifi]

  // 340.00 + 72.00 for the two older children + 18.00 for the three guests of 13 or over
  expect found.price == Price { total: 430_00, at_hotel: 18_00 }
  expect found.policy.steps == [Step { from: moment("2027-03-27T18:00:00Z"), penalty: 100_00 }]
}

test "a fee is counted on its basis, and is paid when it says" {
  (basis, cents) = each(("perStay", 2_00), ("perNight", 6_00), ("perPerson", 4_00))
  source = borealis_rate.replace("perPersonPerNight", basis).replace("true", "false")
  expect priced(source).price == Price { total: 340_00 + cents, at_hotel: 0 }
}

test "canceling a non-refundable offer loses what was paid, but not the hotel's charges" {
  source = borealis_rate.replace("schedule", "nonRefundable")
  expect priced(source).policy.penalty_at(day(0)) == 340_00
}

test "an offer that can't be totaled or compared says why" {
  expect listing(borealis_rate, [16])
    == :unusable("it doesn't have exactly one rate for a child aged 16")
  expect listing(borealis_rate.replace(`"children"`, `"other"`), [0])
    == :unusable("it doesn't have exactly one rate for a child aged 0")
  expect listing(borealis_rate.replace(`200, "currency": "EUR"`, `200, "currency": "GBP"`), [])
    == :unusable("it has an amount in GBP")
  expect listing(borealis_rate.replace(`"fees"`, `"other"`), []) == :unusable(`"fees": is needed`)
  expect listing(borealis_rate.replace("34000", "-1"), []) is :unusable(_)
  expect listing(borealis_rate.replace("schedule", "askTheHotel"), []) is :unusable(_)
}

test "no rate can cause a panic" (rate: Rate, child_ages: List<ChildAge>) {
  var plausible = rate
  plausible.price.currency = "EUR"
  for edit fee in plausible.fees { fee.price.currency = "EUR" }
  _ = listing(json.encode(plausible), child_ages)
}

// ## Drawn rates, written out as JSON, against a bill that's worked out from SUPPLIERS.md alone

// With no `penalties`, it's non-refundable.
data Draft {
  cents: Minor,
  children: DraftChildren?,
  fees: List<DraftFee>,
  penalties: List<DraftPenalty>?,
} where fees.size <= 4 and (penalties?.size else 0) <= 4

data DraftChildren { free_under: Age, max_age: Age, per_night: Minor }
data DraftFee { cents: Minor, basis: DraftBasis, from_age: Age?, is_at_hotel: Bool }
type Age = Int where 0 <= it <= 18

table DraftBasis | word: Str           | is_per_person: Bool | is_per_night: Bool {
  stay           | "perStay"           | false               | false
  night          | "perNight"          | false               | true
  person         | "perPerson"         | true                | false
  person_night   | "perPersonPerNight" | true                | true
}

// It begins on this day of March 2027, at this hour of a clock that's `offset` hours ahead of UTC.
data DraftPenalty { date: Day, hour: Hour, offset: Offset, cents: Minor }
type Day = Int where 1 <= it <= 4
type Hour = Int where 0 <= it <= 23
type Offset = Int where -12 <= it <= 14

fn amount(cents: Int, trip: Trip) -> Text {
  json.object().put("cents", cents).put("currency", trip.currency.code).finish()
}

fn Draft.source(self, trip: Trip) -> Text {
  cancellation = match @penalties {
    none => json.object().put("type", "nonRefundable")
    some(penalties) => json.object()
      .put("type", "schedule")
      .raw_list("penalties", penalties.map(each => each.source()))
  }

  rate = json.object()
    .put("roomName", "Deluxe")
    .put("mealPlan", "Room only")
    .raw("price", amount(@cents, trip))
    .raw_list("fees", @fees.map(fee => fee.source(trip)))
    .raw("cancellation", cancellation.finish())

  children = @children else return rate.finish()
  ages = json.object().put("freeUnder", children.free_under).put("maxAge", children.max_age)
  rate.raw("children", ages.put("centsPerNight", children.per_night).finish()).finish()
}

fn DraftFee.source(self, trip: Trip) -> Text {
  fee = json.object()
    .put("label", if @is_at_hotel { "later" } else { "now" })
    .raw("price", amount(@cents, trip))
    .put("basis", @basis.word)
    .put("payAtProperty", @is_at_hotel)

  age = @from_age else return fee.finish()
  fee.put("fromAge", age).finish()
}

fn DraftPenalty.source(self) -> Text {
  offset = "{if @offset < 0 { "-" } else { "+" }}{@offset.abs().zero_pad(2)}:00"
  from = "2027-03-0{@date}T{@hour.zero_pad(2)}:00:00{offset}"
  json.object().put("from", from).put("cents", @cents).finish()
}

// What's paid at booking and at the hotel, counted night by night and guest by guest.
fn Draft.bill(self, trip: Trip) -> (Int, Int)? {
  var at_booking = Int(@cents), at_hotel = 0
  for age in trip.child_ages {
    children = try @children
    if age > children.max_age { return none }
    if age >= children.free_under { at_booking += children.per_night * trip.nights }
  }

  for fee in @fees {
    people = trip.adults + trip.child_ages.count(age => age >= (fee.from_age else 0))
    for _ in 0..(if fee.basis.is_per_night { trip.nights } else { 1 }) {
      for _ in 0..(if fee.basis.is_per_person { people } else { 1 }) {
        if fee.is_at_hotel { at_hotel += fee.cents } else { at_booking += fee.cents }
      }
    }
  }

  (at_booking, at_hotel)
}

// The hour is counted from the start of March, in UTC.
fn Draft.cost_to_cancel(self, paid: Int, hour: Int) -> Int {
  penalties = @penalties else return paid
  starts = penalties.map(each => ((each.date - 1) * 24 + each.hour - each.offset, each.cents))
  (_, cents) = starts.filter(((start, _)) => start <= hour).max() else return 0
  cents
}

test "drawn rates get the total and the penalties of a plain bill" (draft: Draft, trip: Trip) {
  listed = read("b1", Hotel { code: "H1", name: "Inn" }, draft.source(trip), trip.stay())
  (at_booking, at_hotel) = draft.bill(trip) else {
    expect listed is :unusable(reason) and reason.contains("exactly one rate")
    return
  }

  :priced(found) = listed else panic("{listed}")
  expect found.price.total == at_booking + at_hotel and found.price.at_hotel == at_hotel
  expect found.hotel_charges == List.filled(draft.fees.count(fee => fee.is_at_hotel), Text("later"))
  for hour in -24..120 {
    start = day(0) + 1h * hour
    expect found.policy.penalty_at(start) == draft.cost_to_cancel(at_booking, hour)
    expect found.policy.penalty_at(start - 1us) == draft.cost_to_cancel(at_booking, hour - 1)
  }
}

test "unknown fields, and nulls for optional ones, change nothing" (draft: Draft, trip: Trip) {
  (source, hotel) = (draft.source(trip), Hotel { code: "H1", name: "Inn" })
  padded = samples.padded(source, "bedding amenities children fromAge")
  expect read("b1", hotel, padded, trip.stay()) == read("b1", hotel, source, trip.stay())
}
