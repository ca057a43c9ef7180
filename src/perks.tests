test "a meal plan's code and its name include the same meals" {
  expect read([each("RO", "Room only", "")]).perks == []
  expect read([each("BB", "Breakfast included", "free  breakfast")]).perks == [:breakfast]
  expect read([each("HB", "Half-board")]).perks == [:breakfast, :dinner]
  expect read([each("FB", "Full Board")]).perks == [:breakfast, :lunch, :dinner]
  expect read([each("AI", "All-inclusive")]).perks == [:breakfast, :lunch, :dinner, :drinks]
}

test "extras join the meals, and nothing is listed twice" {
  expect read(["BB", "Free Wi-Fi", "breakfast", "wifi", "parking"]).perks
    == [:breakfast, :wifi, :parking]
}

test "wording that isn't understood is kept, and isn't taken for a meal" {
  expect read(["Breakfast for 1"]).perks == [:other("breakfast for 1")]
}

test "a single meal or extra stands for itself alone" {
  name = each("breakfast", "lunch", "dinner", "wifi", "parking")
  expect read([each(Text(name), "Free {name}", "{name} included")]).perks.map(perk => "{perk}")
    == [Text(name)]
}

test "a meal or an extra that's paid for or left out is never taken to be included" {
  name = each("breakfast", "half board", "all inclusive", "wifi", "parking")
  phrase =
    each("no {name}", "paid {name}", "{name} extra", "{name} not included", "{name} (10 EUR)")
  expect read([phrase]).perks == []
}

test "a caveat is kept, unless it only denies a meal or an extra that nothing promised" {
  expect read(["RO", "Paid parking", "No window", "no  window"]).caveats
    == ["no window", "paid parking"]
  expect read(["Breakfast not included", "No Wi-Fi"]) == Inclusions { perks: [], caveats: [] }
  expect read(["Lunch not included", "FB"]).caveats == ["lunch not included"]
}
