import ./price { Price }
import ./samples { borealis_terms, day, moment, stay_with }
import ./stay { ChildAge }

fn listing(terms: Str, child_ages: List<ChildAge>) -> Listing {
  read("b1", Hotel { code: "H1", name: "Miramar" }, terms, stay_with(child_ages))
}

fn priced(terms: Str, child_ages: List<ChildAge> = []) -> Offer {
  match listing(terms, child_ages) {
    :priced(found) => found
    :unusable(reason) => panic("{reason}")
  }
}

test "an offer gets its room, meals, full price and penalties" {
  found = priced(borealis_terms, [2, 3, 13])
  expect found.room.is_same_as(Room("DLX KNG", "King"))
  expect found.perks == [:breakfast, :wifi]

  // 340.00 + 72.00 for the two older children + 18.00 for the three guests of 13 or over
  expect found.price == Price { total: 430_00, at_hotel: 18_00 }
  expect found.policy.steps == [Step { from: moment("2027-03-27T18:00:00Z"), penalty: 100_00 }]
}

test "a fee is counted on its basis, and is paid when it says" {
  (basis, cents) = each(("perStay", 2_00), ("perNight", 6_00), ("perPerson", 4_00))
  terms = borealis_terms.replace("perPersonPerNight", basis).replace("true", "false")
  expect priced(terms).price == Price { total: 340_00 + cents, at_hotel: 0 }
}

test "canceling a non-refundable offer loses what was paid, but not the hotel's charges" {
  terms = borealis_terms.replace("schedule", "nonRefundable")
  expect priced(terms).policy.penalty_at(day(0)) == 340_00
}

test "an offer that can't be totaled or compared says why" {
  expect listing(borealis_terms, [16])
    == :unusable("it doesn't have exactly one rate for a child aged 16")
  expect listing(borealis_terms.replace(`"children"`, `"other"`), [0])
    == :unusable("it doesn't have exactly one rate for a child aged 0")
  expect listing(borealis_terms.replace(`200, "currency": "EUR"`, `200, "currency": "GBP"`), [])
    == :unusable("it has an amount in GBP")
  expect listing(borealis_terms.replace(`"fees"`, `"other"`), []) == :unusable(`"fees": is needed`)
  expect listing(borealis_terms.replace("34000", "-1"), []) is :unusable(_)
  expect listing(borealis_terms.replace("schedule", "askTheHotel"), []) is :unusable(_)
}

test "no rate can cause a panic" (rate: Rate, child_ages: List<ChildAge>) {
  var plausible = rate
  plausible.price.currency = "EUR"
  for edit fee in plausible.fees { fee.price.currency = "EUR" }
  _ = listing(json.encode(plausible), child_ages)
}
