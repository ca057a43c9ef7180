import ./price { Price }
import ./samples { Minor, Trip, atlas_details, date, moment, stay_with }

fn priced(details: Str, stay: Stay = stay_with([])) -> Offer {
  match read("a1", details, stay) {
    :priced(found) => found
    :unusable(reason) => panic("{reason}")
  }
}

fn reason_after(before: Str, after: Str) -> Text {
  if read("a1", atlas_details.replace(before, after), stay_with([])) is :unusable(reason) {
    return reason
  }

  "priced"
}

test "an offer gets its room, meals and full price" {
  found = priced(atlas_details, stay_with([8]))
  expect found.room.is_same_as(Room("Deluxe", "1 king"))
  expect found.perks == [:breakfast, :wifi]

  // 330.00 + 31.50 for the child + 21.69 of VAT + 12.00, since the child pays no city tax
  expect found.price == Price { total: 395_19, at_hotel: 12_00 }
}

test "deadlines are in the hotel's time, across the change of its clocks on 28 March" {
  expect priced(atlas_details).policy.steps == [
    Step { from: moment("2027-03-27T18:00:00Z"), penalty: 100_00 },
    Step { from: moment("2027-03-29T17:00:00Z"), penalty: 349_80 },
  ]
}

test "a time that the clocks skip or repeat is taken at its earlier reading" {
  deadline = Deadline {
    days_before: 0,
    at: time.TimeOfDay { hour: 1, minute: 30, second: 0, ms: 0 },
  }

  expect deadline.moment(date("2027-03-28"), "Europe/Lisbon") == moment("2027-03-28T00:30:00Z")
  expect deadline.moment(date("2027-10-31"), "Europe/Lisbon") == moment("2027-10-31T00:30:00Z")
}

test "a penalty can be an amount, more nights than the stay has, or in force from booking" {
  expect priced(atlas_details.replace(`"nights": 1`, `"amount": 25.5`)).policy.steps[0].penalty
    == 25_50
  expect priced(atlas_details.replace(`"nights": 1`, `"nights": 9`)).policy.steps[0].penalty
    == 330_00

  at_once = priced(atlas_details.replace(`"from": {"days_before": 2, "at": "18:00"}, `, ""))
  expect at_once.policy.penalty_at(moment("2020-01-01T00:00:00Z")) == 100_00
}

test "a rule with a deadline follows the one from booking, however long ago the deadline was" {
  days = each(30, 9_999, 99_999, 700_000)
  details = atlas_details
    .replace(`"from": {"days_before": 2, "at": "18:00"}, `, "")
    .replace(`"days_before": 0`, "\"days_before\": {days}")
  expect priced(details).policy.penalty_at(samples.day(0)) == 349_80
}

test "an extra that may be a restriction is a term" {
  expect priced(atlas_details.replace("wifi", "No window")).terms == ["no window"]
}

test "an unknown field in a penalty, or a null for an optional age, doesn't cost the offer" {
  expect reason_after(`"nights": 1`, `"nights": 1, "note": "first night"`) == "priced"
  expect reason_after(`"min_age": 13`, `"min_age": null`) == "priced"
}

test "an offer with no beds is priced, but unclear" {
  expect priced(atlas_details.replace(`"beds": "King",`, "")).room.kind is none
}

test "an offer that can't be totaled or compared says why" {
  expect reason_after("EUR", "USD") == "it has an amount in USD"
  expect reason_after("110.00, ", "") == Flaw.wrong_nights.message
  expect reason_after("110.00", "-110.00") == "an amount is negative or too large"
  expect reason_after("110.00", "110.005") == "an amount has more decimal places than its currency"
  expect reason_after(`"percent": 6`, `"percent": 6, "amount": 1`) == Flaw.unclear_tax.message
  expect reason_after(`"percent": 6`, `"percent": 6, "max_nights": 1`) == Flaw.unclear_tax.message
  expect reason_after(`"per": "guest_night", `, "") == Flaw.unclear_tax.message
  expect reason_after(`"nights": 1`, `"nights": 1, "amount": 5`) == Flaw.unclear_penalty.message
  expect reason_after(`"nights": 1`, `"weeks": 1`) == Flaw.unclear_penalty.message
  expect reason_after("Europe/Lisbon", "Atlantis") == Flaw.unknown_zone.message
  expect reason_after(`"days_before": 2`, `"days_before": 9999999`) == Flaw.bad_deadline.message
  expect reason_after(`"taxes"`, `"other"`) == `"taxes": is needed`
  expect reason_after(`"cancellation"`, `"other"`) == `"cancellation": is needed`
  expect reason_after(`"H1"`, `""`) == `"hotel.code": can't be blank`
}

test "no details can cause a panic" (details: Details, nights: [Written; 3]) {
  plausible = Details {
    ..details,
    hotel: Property { ..details.hotel, time_zone: "Europe/Lisbon" },
    currency: "EUR",
    nightly_rates: nights.map(rate => rate),
  }

  _ = read("a1", json.encode(plausible), stay_with([8]))
}

// ## Drawn details, written out as JSON, against a bill that's worked out from SUPPLIERS.md alone

data Draft {
  place: Place,
  nightly: [Minor; 4],
  bands: Bands,
  taxes: List<DraftTax>,
  rules: List<DraftRule>,
} where taxes.size <= 4 and rules.size <= 4

// Two rates for children. Unless `gap` is 0, they overlap or leave out an age.
data Bands { last_young_age: stay.ChildAge, gap: Gap, young: Minor, older: Minor }
type Gap = Int where -1 <= it <= 1

data DraftTax { due: Due, levy: Levy }
type Levy = share(Share) | flat(Flat)
data Flat { amount: Minor, per: Unit, min_age: stay.ChildAge?, max_nights: NightCount? }
type Share = Int where 0 <= it <= 100_000  // in thousandths of a percent
type NightCount = Int where 0 <= it <= 5

data DraftRule { from: DraftDeadline?, forfeit: Forfeit }
data DraftDeadline { days_before: DaysBefore, hour: Hour, is_half_past: Bool }
type DaysBefore = Int where 0 <= it <= 16
type Hour = Int where 0 <= it <= 23
type Forfeit = nights(NightCount) | share(Share) | amount(Minor)

// In 2027, each place's clocks go forward by an hour at this local time.
table Place | time_zone: Str     | winter_offset: Duration | summer_from: Str {
  lisbon    | "Europe/Lisbon"    | 0h                      | "2027-03-28T01:00:00Z"
  new_york  | "America/New_York" | -5h                     | "2027-03-14T02:00:00Z"
  delhi     | "Asia/Kolkata"     | 330m                    | "2028-01-01T00:00:00Z"
}

fn decimal(units: Int, places: Int) -> Text {
  if places == 0 { return "{units}" }
  "{units / 10.pow(places)}.{(units % 10.pow(places)).zero_pad(places)}"
}

fn Draft.source(self, trip: Trip) -> Text {
  places = trip.currency.places
  hotel = json.object().put("code", "H1").put("name", "Inn").put("time_zone", @place.time_zone)
  json.object()
    .raw("hotel", hotel.finish())
    .put("room", "Deluxe")
    .put("board", "RO")
    .put("currency", trip.currency.code)
    .raw_list("nightly_rates", @nightly[..trip.nights].map(rate => decimal(rate, places)))
    .raw_list("child_rates", [
      band(0, @bands.last_young_age, decimal(@bands.young, places)),
      band(@bands.first_older_age(), 17, decimal(@bands.older, places)),
    ])
    .raw_list("taxes", @taxes.map(tax => tax.source(places)))
    .raw_list("cancellation", @rules.map(rule => rule.source(places)))
    .finish()
}

fn Bands.first_older_age(self) -> Int { @last_young_age + 1 + @gap }

fn band(min_age: Int, max_age: Int, per_night: Str) -> Text {
  json.object().put("min_age", min_age).put("max_age", max_age).raw("per_night", per_night).finish()
}

fn DraftTax.source(self, places: Int) -> Text {
  var fields = "\"name\": \"{@due.name} tax\", \"due\": \"{@due.name}\""
  match @levy {
    :share(share) => fields.add(", \"percent\": {decimal(share, 3)}")
    :flat(flat) => {
      fields.add(", \"amount\": {decimal(flat.amount, places)}, \"per\": \"{flat.per.name}\"")
      if flat.min_age is some(age) { fields.add(", \"min_age\": {age}") }
      if flat.max_nights is some(nights) { fields.add(", \"max_nights\": {nights}") }
    }
  }

  "\{{fields}\}"
}

fn DraftRule.source(self, places: Int) -> Text {
  penalty = match @forfeit {
    :nights(count) => json.object().put("nights", count)
    :share(share) => json.object().raw("percent", decimal(share, 3))
    :amount(amount) => json.object().raw("amount", decimal(amount, places))
  }

  rule = json.object().raw("penalty", penalty.finish())
  deadline = @from else return rule.finish()
  at = "{deadline.hour.zero_pad(2)}:{if deadline.is_half_past { "30" } else { "00" }}"
  from = json.object().put("days_before", deadline.days_before).put("at", at)
  rule.raw("from", from.finish()).finish()
}

fn share_of(amount: Int, share: Share) -> Int {
  exact = amount * share
  exact / 100_000 + if exact % 100_000 >= 50_000 { 1 } else { 0 }
}

// What's paid at booking and at the hotel, counted night by night and guest by guest.
fn Draft.bill(self, trip: Trip) -> (Int, Int)? {
  var lodging = 0
  for night in 0..trip.nights {
    lodging += @nightly[night]
    for age in trip.child_ages {
      is_young = age <= @bands.last_young_age
      if is_young == (age >= @bands.first_older_age()) { return none }
      lodging += if is_young { @bands.young } else { @bands.older }
    }
  }

  var at_booking = lodging, at_hotel = 0
  for tax in @taxes {
    cost = match tax.levy {
      :share(share) => share_of(lodging, share)
      :flat(flat) => flat.cost(trip)
    }

    if tax.due is :at_booking { at_booking += cost }
    if tax.due is :at_hotel { at_hotel += cost }
  }

  (at_booking, at_hotel)
}

fn Flat.cost(self, trip: Trip) -> Int {
  var nights = trip.nights, guests = Int(trip.adults)
  if @max_nights is some(most) and most < nights { nights = most }
  for age in trip.child_ages {
    if age >= (@min_age else 0) { guests += 1 }
  }

  match @per {
    :stay => @amount
    :night => @amount * nights
    :guest => @amount * guests
    :guest_night => @amount * guests * nights
  }
}

fn DraftRule.begins(self, place: Place) -> Moment {
  deadline = @from else return moment("2000-01-01T00:00:00Z")
  local = moment("2027-03-29T00:00:00Z")
    - 24h * deadline.days_before
    + 1h * deadline.hour
    + if deadline.is_half_past { 30m } else { 0m }
  local - place.winter_offset - if local >= moment(place.summer_from) { 1h } else { 0h }
}

fn Draft.cost_to_cancel(self, trip: Trip, paid: Int, when: Moment) -> Int {
  begun = @rules.filter(rule => rule.begins(@place) <= when).map(rule => {
    cost = match rule.forfeit {
      :nights(count) => @nightly[..min(count, trip.nights)].sum()
      :share(share) => share_of(paid, share)
      :amount(amount) => Int(amount)
    }

    (rule.begins(@place), cost)
  })

  (_, cost) = begun.max() else return 0
  cost
}

test "drawn details get the total and the penalties of a plain bill" (draft: Draft, trip: Trip) {
  listing = read("a1", draft.source(trip), trip.stay())
  (at_booking, at_hotel) = draft.bill(trip) else {
    expect listing is :unusable(reason) and reason.contains("exactly one rate")
    return
  }

  :priced(found) = listing else panic("{listing}")
  expect found.price.total == at_booking + at_hotel and found.price.at_hotel == at_hotel
  expect found.hotel_charges
    == List.filled(draft.taxes.count(tax => tax.due is :at_hotel), Text("at_hotel tax"))

  // These are all the moments at which either the model's penalty or the policy's can change.
  changes =
    draft.rules.map(rule => rule.begins(draft.place)) + found.policy.steps.map(step => step.from)
  today = samples.day(0)
  for when in ([today] + changes.flat_map(at => [at - 1us, at])).filter(at => at >= today) {
    expect found.policy.penalty_at(when) == draft.cost_to_cancel(trip, at_booking, when)
  }
}

test "unknown fields, and nulls for optional ones, change nothing" (draft: Draft, trip: Trip) {
  source = draft.source(trip)
  padded = samples.padded(source, "beds extras percent amount per min_age max_nights from nights")
  expect read("a1", padded, trip.stay()) == read("a1", source, trip.stay())
}
