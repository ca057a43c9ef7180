fn same_with_a_king(name: Str, other: Str) -> Bool {
  Room(name, "1 king bed").is_same_as(Room(other, "King"))
}

test "abbreviations, word order and words about the beds don't hide a match" {
  other = each(
    "DLX KNG OCEAN VW",
    "Sea-view deluxe room",
    "Deluxe Double w/ seaview",
    "Deluxe Room (Sea View)",
  )
  expect same_with_a_king("Deluxe King Room with Sea View", other)
}

test "another grade, view or feature is another room" {
  other = each(
    "Superior King, Sea View",
    "Deluxe King",
    "King, Sea View",
    "Deluxe King, City View",
    "Deluxe King, Partial Sea View",
    "Deluxe King w/o Sea View",
    "Deluxe+ King, Sea View",
    "Deluxe King Suite, Sea View",
    "Deluxe King, Sea View, Balcony",
  )
  expect not same_with_a_king("Deluxe King, Sea View", other)
  expect not same_with_a_king("Deluxe, non-smoking", "Deluxe, smoking")
}

test "a name with an unknown word has to match in order" {
  expect same_with_a_king("Alfama Loft Room", "ALFAMA LOFT")
  expect not same_with_a_king("Balcony, no sea view", "Sea view, no balcony")
  expect not same_with_a_king("Suite, 2 bedrooms, 1 bath", "Suite, 1 bedrooms, 2 bath")
  expect not same_with_a_king("海景房", "城景房")
}

test "the same name with other beds is another room" {
  expect not Room("Deluxe", "1 king").is_same_as(Room("Deluxe", each("1 queen", "2 kings")))
}

test "an unclear room isn't even the same as one that's described in the same words" {
  (name, bed_description) = each(
    ("Standard", "1 double or 2 singles"),
    ("Standard", ""),
    ("Standard Twin", "1 king"),
    ("Standard Double", "2 singles"),
    ("Standard King", "1 queen"),
    ("Standard Double or Twin", "1 double"),
    ("Standard Double/Twin", "2 singles"),
    ("Sea view/city view", "1 king"),
    ("Run of House", "1 king"),
    ("King (subject to availability)", "1 king"),
  )
  expect not Room(name, bed_description).is_same_as(Room(name, bed_description))
}

test "a room with no bed description is unclear, whatever its name" (name: Text) {
  expect Room(name, "").kind is none
  _ = Room(name, "1 king")
}
