// Meals and extras, and wording that denies them.
import server/scenarios
import ./fakes { Atlas, Borealis, choices, compare }

with scenarios

// ## Denied meals

test "a rate with no meals and the amenity breakfast doesn't hide the one with breakfast" {
  b1 = Borealis { price: 300, meal_plan: "No meals", amenities: ["Breakfast"] }
  expect compare([Atlas { price: 330, board: "BB" }], [b1]).stdout.cut_text("(H1)\n").1 == """
      1. EUR 300.00  Standard  [Borealis b1]
         Pay:      300.00 at booking
         Beds:     1 king
         Includes: breakfast
         Terms:    "no meals"
         Cancel:   free at any time
      2. EUR 330.00  Standard  [Atlas a1]
         Pay:      330.00 at booking
         Beds:     1 king
         Includes: breakfast
         Cancel:   free at any time
         Buys:     terms that may differ, for 30.00 more than choice 1

    """
}

test "a denial counts as an extra too, and against a free meal" {
  (meal_plan, amenity, terms) =
    each(("Half board", "No meals", "no meals"), ("Room only", "Free breakfast", "room only"))
  b1 = Borealis { price: 300, meal_plan, amenities: [amenity] }
  run = compare([Atlas { price: 330, board: "BB" }], [b1])
  expect choices(run) == ["Borealis b1", "Atlas a1"]
  expect run.stdout.cut_text("[Atlas a1]").0.contains("Terms:    \"{terms}\"\n")
}

test "the board RO with the extra breakfast is only compared with an offer on the same terms" {
  a1 = Atlas { board: "RO", extras: ["Breakfast"] }
  plain = compare([a1], [Borealis { meal_plan: "Breakfast" }])
  expect choices(plain) == ["Atlas a1", "Borealis b1"]

  alike = compare([a1], [Borealis { meal_plan: "Room only", amenities: ["Breakfast"] }])
  expect choices(alike) == ["Atlas a1"]
  for run in [plain, alike] {
    expect run.stdout.cut_text("[Borealis b1]").0.contains("Terms:    \"room only\"\n")
  }
}

test "a blank meal plan denies nothing" {
  b1 = Borealis { price: 300, meal_plan: "", amenities: ["Breakfast"] }
  run = compare([Atlas { price: 330, board: "BB" }], [b1])
  expect choices(run) == ["Borealis b1"] and not run.stdout.contains("Terms:")
}

test "a denial is left out if no meal is promised" {
  a1 = Atlas { board: "RO", extras: ["Free WiFi"] }
  run = compare([a1], [Borealis { meal_plan: "No meals" }])
  expect choices(run) == ["Atlas a1"] and not run.stdout.contains("Terms:")
}

test "room only and no meals aren't the same terms" {
  a1 = Atlas { board: "RO", extras: ["Dinner"] }
  run = compare([a1], [Borealis { meal_plan: "No meals", amenities: ["Dinner"] }])
  expect choices(run) == ["Atlas a1", "Borealis b1"]
  expect run.stdout.cut_text("[Borealis b1]") is (first, some(second))
    and first.contains(`Terms:    "room only"`)
    and second.contains(`Terms:    "no meals"`)
  expect run.stdout.ends_with("Buys:     terms that may differ, for 30.00 more than choice 1\n")
}

// ## Extras

test "plain parking counts as free parking" {
  run = compare([Atlas { extras: ["Parking"] }], [Borealis { amenities: ["Free parking"] }])
  expect choices(run) == ["Atlas a1"] and run.stdout.contains("Includes: parking\n")
}

test "an extra with a price in an unknown currency counts as a benefit" {
  run = compare([Atlas { extras: ["Parking 20 CHF"] }], [Borealis {}])
  expect choices(run) == ["Atlas a1"] and run.stdout.contains("Includes: \"parking 20 chf\"\n")
}
