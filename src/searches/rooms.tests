// Which rooms are the same, going by their names and beds. In a pair, Atlas's comes first.
import server/scenarios { CommandResult }
import ./fakes { Atlas, Borealis, choices, compare }

with scenarios

fn compare_names(name: Str, other: Str) -> CommandResult {
  compare([Atlas { room: name }], [Borealis { room: other }])
}

// ## Names that match

test "names match if they only describe the whole room, or have the same words" {
  (name, other) = each(
    ("DLX KNG OCEAN VW", "Deluxe Room with Sea View"),
    ("Sea-view deluxe", "Deluxe King w/ocean view"),
    ("Deluxe Room, Sea View, Balcony", "Deluxe Room with Balcony and Sea View"),
    ("Non-Smoking King Room", "King Room, Non Smoking"),
    ("Deluxe Room with King Bed", "Deluxe Room"),
    ("Room with Sea View Balcony", "ROOM WITH SEA VIEW BALCONY"),
  )
  expect choices(compare_names(name, other)) == ["Atlas a1"]
}

test "a feature that a name gives twice counts once" {
  (name, other) = each(
    ("Deluxe Room with Sea View", "Deluxe Ocean View Room, 1 King Bed, Sea View"),
    ("Junior Suite", "Suite (Junior Suite)"),
  )
  expect choices(compare_names(name, other)) == ["Atlas a1"]
}

test "a name that repeats its beds matches one that doesn't, and is printed whole" {
  (name, other) = each(
    ("Deluxe Room, 1 King Bed, Sea View", "Deluxe King w/ocean view"),
    ("Deluxe King, 1 King Bed", "Deluxe"),
    ("Alfama Loft, one king-size bed", "Alfama Loft"),
  )
  run = compare_names(name, other)
  expect choices(run) == ["Atlas a1"] and run.stdout.contains("300.00  {name}  [Atlas a1]")
}

test "a comma separates a view from a balcony, and smoking after a part is the room's" {
  (name, other) = each(
    ("Room, Balcony, Sea View", "Sea View Room with Balcony"),
    ("Room, Terrace (Smoking)", "Smoking Room with Terrace"),
  )
  expect choices(compare_names(name, other)) == ["Atlas a1"]
}

test "a long dash is a word, so it's enough for a name" {
  expect choices(compare_names("—", "—")) == ["Atlas a1"]
}

// ## Names that don't match

test "a room isn't hidden by one that has its grade or its view on just a part" {
  (name, other) = each(
    ("Room with Deluxe King Bed", "Deluxe Room"),
    ("Suite with Executive King Bed", "Executive Suite"),
    ("Room with Sea View Balcony", "Sea View Room with Balcony"),
    ("Garden View Room with Sea View Balcony", "Sea View Room with Garden View Balcony"),
    ("King Room-Premium Sea View", "Premium King Room with Sea View"),
    ("King Room. Accessible Terrace", "Accessible King Room with Terrace"),
  )
  run = compare_names(name, other)
  expect choices(run) == ["Atlas a1", "Borealis b1"] and not run.stdout.contains("unclear")
  expect run.stdout.ends_with("Buys:     a room that may differ, for 30.00 more than choice 1\n")
}

test "a hyphen may not separate a view from a balcony, and a long dash isn't a hyphen" {
  (name, other) = each(
    ("Room - Sea View - Balcony", "Sea View Room with Balcony"),
    ("Deluxe Room – Sea View", "Deluxe Room - Sea View"),
  )
  run = compare_names(name, other)
  expect choices(run) == ["Atlas a1", "Borealis b1"]
  expect run.stdout.ends_with("Buys:     a room that may differ, for 30.00 more than choice 1\n")
}

test "a repeated feature still tells rooms apart, and a room within a room isn't a repeat" {
  (name, other, gain) = each(
    ("Deluxe Room", "Deluxe Ocean View Room, Sea View", "a different room"),
    ("Family Suite", "Family Suite with Family Room", "a room that may differ"),
  )
  run = compare_names(name, other)
  expect choices(run) == ["Atlas a1", "Borealis b1"]
  expect run.stdout.ends_with("Buys:     {gain}, for 30.00 more than choice 1\n")
}

test "a name that does more than repeat its beds matches no shorter one" {
  (name, other, is_unclear) = each(
    ("Suite, 1 Bedroom", "Suite", false),
    ("Deluxe, 2 King Beds", "Deluxe", true),
    ("Deluxe Twin, 1 King Bed", "Deluxe", true),
    ("Deluxe, 1 King Bed, on request", "Deluxe", true),
    ("Suite, 1 King Bed, 1 King Bed", "Suite", true),
  )
  run = compare_names(name, other)
  expect choices(run) == ["Atlas a1", "Borealis b1"]
  expect run.stdout.cut_text("[Borealis b1]").0.contains("(unclear,") == is_unclear
}

test "a room with no name hides no other" {
  a1 = Atlas { room: " ", beds: "1 double" }
  run = compare([a1], [Borealis { room: "Double Room", beds: "1 double" }])
  expect choices(run) == ["Atlas a1", "Borealis b1"]
  expect run.stdout.contains("1. EUR 300.00  (no name)  [Atlas a1]")
  expect run.stdout.contains("Buys:     a room that may differ, for 30.00 more than choice 1")
}

test "a counted sofa, or a w/ that follows a bracket, makes a room unclear" {
  room = each("King Room with a Sofa", "Deluxe (w/ Balcony)")
  expect compare_names(room, room).stdout.count("(unclear,") == 2
}

// ## Beds

test "beds that may be a choice don't hide a room that has them all" {
  (vague, certain) =
    each(("King, Queen", "1 king and 1 queen"), ("King, 2 Twin", "1 king and 2 twin"))
  run = compare([Atlas { beds: vague }], [Borealis { beds: certain }])
  expect choices(run) == ["Atlas a1", "Borealis b1"]
  expect run.stdout.contains("\"{vague}\" (unclear, so this room wasn't compared)")
}

test "beds with a comma are clear if each has a number" {
  a1 = Atlas { beds: "1 king bed, a sofa bed" }
  expect choices(compare([a1], [Borealis { beds: "King and 1 sofa bed" }])) == ["Atlas a1"]
}

test "a name that counts one twin bed correctly leaves a room clear" {
  (room, beds) = each(
    ("Family Room with 1 King Bed and 1 Twin Bed", "1 King Bed and 1 Twin Bed"),
    ("Room with 1 Twin Bed", "1 Twin Bed"),
  )
  expect choices(compare([Atlas { room, beds }], [Borealis { room, beds }])) == ["Atlas a1"]
}

test "a twin bed's number has to be exact, and a twin room or a double double needs two beds" {
  (room, beds) = each(
    ("Room with 1 Twin Bed", "2 twin beds"),
    ("Twin Room", "1 Twin Bed"),
    ("Double Double", "1 double"),
  )
  run = compare([Atlas { room, beds }], [Borealis { room, beds }])
  expect choices(run) == ["Atlas a1", "Borealis b1"] and run.stdout.count("(unclear,") == 2
}
