import ./price { Price }
import ./samples { atlas_terms, date, moment, stay_with }

fn priced(terms: Str, stay: Stay = stay_with([])) -> Offer {
  match read("a1", terms, stay) {
    :priced(found) => found
    :unusable(reason) => panic("{reason}")
  }
}

fn reason_after(before: Str, after: Str) -> Text {
  if read("a1", atlas_terms.replace(before, after), stay_with([])) is :unusable(reason) {
    return reason
  }

  "priced"
}

test "an offer gets its room, meals and full price" {
  found = priced(atlas_terms, stay_with([8]))
  expect found.room.is_same_as(Room("Deluxe", "1 king"))
  expect found.perks == [:breakfast, :wifi]

  // 330.00 + 31.50 for the child + 21.69 of VAT + 12.00, since the child pays no city tax
  expect found.price == Price { total: 395_19, at_hotel: 12_00 }
}

test "deadlines are in the hotel's time, across the change of its clocks on 28 March" {
  expect priced(atlas_terms).policy.steps == [
    Step { from: moment("2027-03-27T18:00:00Z"), penalty: 100_00 },
    Step { from: moment("2027-03-29T17:00:00Z"), penalty: 349_80 },
  ]
}

test "a time that the clocks skip or repeat is taken at its earlier reading" {
  deadline = Deadline {
    days_before: 0,
    at: time.TimeOfDay { hour: 1, minute: 30, second: 0, ms: 0 },
  }

  expect deadline.moment(date("2027-03-28"), "Europe/Lisbon") == moment("2027-03-28T00:30:00Z")
  expect deadline.moment(date("2027-10-31"), "Europe/Lisbon") == moment("2027-10-31T00:30:00Z")
}

test "a penalty can be an amount, more nights than the stay has, or in force from booking" {
  expect priced(atlas_terms.replace(`"nights": 1`, `"amount": 25.5`)).policy.steps[0].penalty
    == 25_50
  expect priced(atlas_terms.replace(`"nights": 1`, `"nights": 9`)).policy.steps[0].penalty == 330_00

  at_once = priced(atlas_terms.replace(`"from": {"days_before": 2, "at": "18:00"}, `, ""))
  expect at_once.policy.penalty_at(moment("2020-01-01T00:00:00Z")) == 100_00
}

test "an offer with no beds is priced, but unclear" {
  expect priced(atlas_terms.replace(`"beds": "King",`, "")).room.kind is none
}

test "an offer that can't be totaled or compared says why" {
  expect reason_after("EUR", "USD") == "it has an amount in USD"
  expect reason_after("110.00, ", "") == Flaw.wrong_nights.message
  expect reason_after("110.00", "-110.00") == "an amount is negative or too large"
  expect reason_after("110.00", "110.005") == "an amount has more decimal places than its currency"
  expect reason_after(`"percent": 6`, `"percent": 6, "amount": 1`) == Flaw.unclear_tax.message
  expect reason_after(`"percent": 6`, `"percent": 6, "max_nights": 1`) == Flaw.unclear_tax.message
  expect reason_after(`"per": "guest_night", `, "") == Flaw.unclear_tax.message
  expect reason_after("Europe/Lisbon", "Atlantis") == Flaw.unknown_zone.message
  expect reason_after(`"days_before": 2`, `"days_before": 9999999`) == Flaw.bad_deadline.message
  expect reason_after(`"taxes"`, `"other"`) == `"taxes": is needed`
  expect reason_after(`"cancellation"`, `"other"`) == `"cancellation": is needed`
  expect reason_after(`"H1"`, `""`) == `"hotel.code": can't be blank`
}

test "no terms can cause a panic" (terms: Terms, nights: [Written; 3]) {
  plausible = Terms {
    ..terms,
    hotel: Property { ..terms.hotel, time_zone: "Europe/Lisbon" },
    currency: "EUR",
    nightly_rates: nights.map(rate => rate),
  }

  _ = read("a1", json.encode(plausible), stay_with([8]))
}
