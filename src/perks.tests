import ./money { Cents }
import ./offer { Offer }
import ./samples { day, king }

test "a meal plan's code and its name include the same meals" {
  expect read([each("RO", "Room only", "")]).perks == []
  expect read([each("BB", "Breakfast included", "free  breakfast")]).perks == [:breakfast]
  expect read([each("HB", "Half-board")]).perks == [:breakfast, :dinner]
  expect read([each("FB", "Full Board")]).perks == [:breakfast, :lunch, :dinner]
  expect read([each("AI", "All-inclusive")]).perks == [:breakfast, :lunch, :dinner, :drinks]
}

test "extras join the meals, and nothing is listed twice" {
  expect read(["BB", "Free Wi-Fi", "breakfast", "wifi", "parking"]).perks
    == [:breakfast, :wifi, :parking]
}

test "wording that isn't understood is kept, and isn't taken for a meal" {
  expect read(["Breakfast for 1"]).perks == [:other("breakfast for 1")]
}

test "a single meal or extra stands for itself alone" {
  name = each("breakfast", "lunch", "dinner", "wifi", "parking")
  expect read([each(Text(name), "Free {name}", "{name} included")]).perks.map(perk => "{perk}")
    == [Text(name)]
}

test "a meal or an extra that's paid for or left out is never taken to be included" {
  name = each("breakfast", "half board", "all inclusive", "wifi", "parking")
  phrase =
    each("no {name}", "paid {name}", "{name} extra", "{name} not included", "{name} (10 EUR)")
  expect read([phrase]).perks == []
}

test "a term is kept, unless it only denies a meal or an extra that nothing promised" {
  expect read(["RO", "Paid parking", "No window", "no  window"]).terms
    == ["no window", "paid parking"]
  expect read(["Breakfast not included", "No Wi-Fi"]) == Inclusions { perks: [], terms: [] }
  expect read(["Lunch not included", "FB"]).terms == ["lunch not included"]
}

// ## Drawn wording, whose meaning is known

// Meals are given by their initials. `term` is how a denial is shown under Terms.
table Wording     | text: Str            | promises: Str | denies: Str | term: Str {
  blank           | ""                   | ""            | ""          | ""
  wifi            | "Free WiFi"          | ""            | ""          | ""
  spa             | "Spa access"         | ""            | ""          | ""
  bb              | "BB"                 | "b"           | ""          | ""
  free_breakfast  | "Free breakfast"     | "b"           | ""          | ""
  buffet          | "Buffet breakfast"   | "b"           | ""          | ""
  lunch           | "Lunch included"     | "l"           | ""          | ""
  dinner          | "Dinner"             | "d"           | ""          | ""
  gala            | "Gala dinner"        | "d"           | ""          | ""
  half_board      | "HB"                 | "bd"          | ""          | ""
  half_board_plus | "Half-board plus"    | "bd"          | ""          | ""
  all_inclusive   | "All inclusive"      | "bld"         | ""          | ""
  ro              | "RO"                 | ""            | "bld"       | "room only"
  room_only       | "Room only"          | ""            | "bld"       | "room only"
  hyphenated      | " ROOM-ONLY "        | ""            | "bld"       | "room only"
  no_meals        | "No meals"           | ""            | "bld"       | "no meals"
  none_included   | "No meals included"  | ""            | "bld"       | "no meals"
  no_breakfast    | "No breakfast"       | ""            | "b"         | "no breakfast"
  no_lunch        | "Lunch not included" | ""            | "l"         | "lunch not included"
  no_dinner       | "Without dinner"     | ""            | "d"         | "without dinner"
}

type Wordings = List<Wording> where it.size <= 4

fn Wording.contradicts(self, others: [Wording]) -> Bool {
  others.any(other => other.promises.bytes.any(meal => @denies.has(meal)))
}

fn worded(total: Cents, wordings: [Wording]) -> Offer {
  included = read(wordings.map(wording => Text(wording.text)))
  Offer { ..king("a", total), perks: included.perks, terms: included.terms }
}

test "an offer that denies a meal never hides one that plainly includes it" (drawn: Wordings) {
  plain = drawn.filter(wording => wording.denies == "")
  for denial in Wording.all.filter(wording => wording.contradicts(plain)) {
    for denying in [[denial] + drawn, drawn + [denial], List.filled(1, denial)] {
      expect not worded(100, denying).hides(worded(200, plain), [], day(0))
    }
  }
}

test "an offer's terms are just the denials that its other wording contradicts" (drawn: Wordings) {
  for added in Wording.all {
    wordings = drawn + [added]
    terms = wordings.filter(each => each.contradicts(wordings)).map(each => Text(each.term))
    expect worded(100, wordings).terms == Set.of(terms).keys().sorted()
  }
}
