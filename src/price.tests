import ./samples { stay_with }

fn child_rates() -> List<ChildRate> {
  [
    ChildRate { min_age: 0, max_age: 5, per_night: 0 },
    ChildRate { min_age: 6, max_age: 15, per_night: 15_00 },
  ]
}

fn quote(charges: List<Charge>) -> Quote {
  Quote { room: 300_00, child_rates: child_rates(), charges }
}

// What the hotel collects from two adults and children of 5 and 12, for three nights.
fn collected(fixed: Fixed) -> Cents {
  charge = Charge { name: "fee", amount: :fixed(fixed), due: :at_hotel }
  quote([charge]).price(stay_with([5, 12])).at_hotel
}

test "a total has the room, the children, and what's added at booking and at the hotel" {
  city_tax = Fixed { cents: 2_00, per: :guest_night, min_age: 13 }
  charges = [
    Charge { name: "VAT", amount: :percent(6.5), due: :at_booking },
    Charge { name: "service", amount: :percent(10), due: :included },
    Charge { name: "city tax", amount: :fixed(city_tax), due: :at_hotel },
  ]

  // 300.00 + 45.00 for the older child + 22.43 (from 22.425) + 12.00
  price = quote(charges).price(stay_with([5, 6]))
  expect price == Price { total: 379_43, at_hotel: 12_00 }
  expect price.at_booking() == 367_43
}

test "a fixed charge counts the nights and the guests that it applies to" {
  expect collected(Fixed { cents: 100, per: :stay }) == 100
  expect collected(Fixed { cents: 100, per: :night }) == 300
  expect collected(Fixed { cents: 100, per: :guest }) == 400
  expect collected(Fixed { cents: 100, per: :guest_night }) == 1200
  expect collected(Fixed { cents: 100, per: :guest_night, min_age: 12 }) == 900
  expect collected(Fixed { cents: 100, per: :guest_night, min_age: 13, max_nights: 2 }) == 400
  expect collected(Fixed { cents: 100, per: :night, max_nights: 7 }) == 300
}

test "a child with no rate, or with two, can't be priced" {
  expect quote([]).price(stay_with([4, 16])) fails NoChildRate { age: 16 }

  overlapping = child_rates() + [ChildRate { min_age: 15, max_age: 17, per_night: 20_00 }]
  expect Quote { ..quote([]), child_rates: overlapping }.price(stay_with([15])) fails NoChildRate {
    age: 15,
  }
}

test "a total that's too large is refused" {
  expect collected(Fixed {
    cents: 1_000_000_000_000,
    per: :stay,
  }) fails money.MoneyError.out_of_range
}
