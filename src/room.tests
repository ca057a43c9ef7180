import ./drawn_rooms {
  Beds, Phrasing, Sketch, Slot, SlotPicks, features, phrase, pick, same_with_a_king,
}
import ./samples { gains_over }

test "abbreviations, word order and words about the beds don't hide a match" {
  other = each(
    "DLX KNG OCEAN VW",
    "Sea-view deluxe room",
    "Deluxe Double w/ seaview",
    "Deluxe Room (Sea View)",
    "Deluxe w/ocean view",
    "Deluxe Room with a King-size Bed & a Sea View",
  )
  expect same_with_a_king("Deluxe King Room with Sea View", other)
}

test "another grade, view or feature is another room" {
  other = each(
    "Superior King, Sea View",
    "Deluxe King",
    "King, Sea View",
    "Deluxe King, City View",
    "Deluxe King, Partial Sea View",
    "Deluxe King w/o Sea View",
    "Deluxe+ King, Sea View",
    "Deluxe King Suite, Sea View",
    "Deluxe King, Sea View, Balcony",
  )
  expect not same_with_a_king("Deluxe King, Sea View", other)
  expect not same_with_a_king("Deluxe, non-smoking", "Deluxe, smoking")
}

test "a name with an unknown word has to match in order" {
  expect same_with_a_king("Alfama Loft Room", "ALFAMA LOFT")
  expect not same_with_a_king("Balcony, no sea view", "Sea view, no balcony")
  expect not same_with_a_king("Suite, 2 bedrooms, 1 bath", "Suite, 1 bedrooms, 2 bath")
  expect not same_with_a_king("海景房", "城景房")
}

test "a small word isn't dropped where it tells two rooms apart" {
  (name, other) = each(
    ("Suite A", "Suite"),
    ("Suite A with Balcony", "Suite with Balcony"),
    ("Loft A", "Loft"),
    ("Bed in dormitory", "Room in dormitory"),
    ("Dormitory Room", "Dormitory"),
    ("Standard Bed", "Standard Room"),
    ("Standard Single Bed", "Standard Single Room"),
    ("Family Size Room", "Family Room"),
    ("Garden Room with a View", "Garden View Room"),
    ("Apartment, 2 room", "Apartment 2"),
    ("Ocean Wing", "Sea Wing"),
    ("Studio, level -1", "Studio, level 1"),
    ("Suite 1-2", "Suite 1.2"),
  )
  expect Room(name, "1 single").kind is not none and Room(other, "1 single").kind is not none
  expect not Room(name, "1 single").is_same_as(Room(other, "1 single"))
}

test "the same name with other beds is another room" {
  expect not Room("Deluxe", "1 king").is_same_as(Room("Deluxe", each("1 queen", "2 kings")))
}

// ## Unclear rooms

test "an unclear room isn't even the same as one that's described in the same words" {
  (name, bed_description) = each(
    ("Standard", "1 double or 2 singles"),
    ("Standard", ""),
    ("Standard Twin", "1 king"),
    ("Standard Double", "2 singles"),
    ("Standard King", "1 queen"),
    ("Standard Double or Twin", "1 double"),
    ("Standard Double/Twin", "2 singles"),
    ("Sea view/city view", "1 king"),
    ("Run of House", "1 king"),
    ("King (subject to availability)", "1 king"),
    ("Sea view [on request]", "1 king"),
    ("Standard Twin; Sea View", "1 king"),
    ("Standard Double|Twin", "1 double"),
  )
  expect not Room(name, bed_description).is_same_as(Room(name, bed_description))
}

test "beds that are in doubt aren't taken as certain" {
  expect not Room("Deluxe", "1 king and a sofa").is_same_as(Room("Deluxe", "1 king and a sofa bed"))
  expect Room("Deluxe (bed type not guaranteed)", "1 king").kind is none
}

test "whatever a room's beds, a doubt about them makes it unclear" (
  actual: Beds,
  phrasing: Phrasing,
) {
  listed = phrase(actual, phrasing)
  expect Room("Deluxe", listed).kind is not none
  for doubt in [
    "bed type not guaranteed",
    "no guarantee of bed type",
    "beds may vary",
    "bedding varies",
    "subject to change",
    "if available",
    "as requested",
    "bed requests noted",
    "random bed type",
    "unspecified bedding",
    "bed type TBA",
    "hotel's choice",
  ] {
    expect Room("Deluxe ({doubt})", listed).kind is none
    expect Room("Deluxe", "{listed}, {doubt}").kind is none
  }

  for furniture in ["sofa", "a sofa", "2 sofas", "1 couch", "an armchair"] {
    expect Room("Deluxe", "{listed} and {furniture}").kind is none
  }
}

test "a room with no bed description is unclear, whatever its name" (name: Text) {
  expect Room(name, "").kind is none
  _ = Room(name, "1 king")
}

test "a name of nothing but spaces and separators makes a room unclear, whatever its beds" (
  marks: List<u8>,
  actual: Beds,
) {
  empty: [Str] = [
    " ",
    "\t",
    "\n",
    "\u{a0}",
    "\u{3000}",
    "\u{200b}",
    "\u{feff}",
    "-",
    ".",
    ",",
    "()",
  ]
  name = marks.map(mark => empty[mark % empty.size]).join("")
  expect Room(name, phrase(actual, :numbered)).kind is none
}

// ## Drawn rooms, whose meaning is known before they're put into words

test "rooms that differ in any one way are never the same, however they're worded" (
  meanings: SlotPicks,
  styles: SlotPicks,
  other_styles: SlotPicks,
) {
  sketch = Sketch(meanings)
  room = sketch.worded(styles).room()
  expect room.is_same_as(room)
  for changed in Slot.all.flat_map(slot => sketch.varied(slot)) {
    expect not room.is_same_as(changed.worded(styles).room())
    expect not room.is_same_as(changed.worded(other_styles).room())
  }
}

// With no comma between them, "Sea View Balcony" would describe the balcony.
fn with_view_set_apart(sketch: Sketch, styles: SlotPicks) -> Room {
  var wording = sketch.worded(styles)
  if sketch.meaning(:view) is not :no_view and sketch.meaning(:outdoors) is not :indoors {
    wording.pieces[Int(Slot.view)].add(",")
  }

  wording.room()
}

test "a room that's described in known words is the same, however it's worded" (
  meanings: SlotPicks,
  styles: SlotPicks,
  other_styles: SlotPicks,
) {
  var sketch = Sketch(meanings)
  for slot in Slot.all {
    if sketch.meaning(slot).status is :unknown { sketch = sketch.saying(slot.meanings()[0]) }
  }

  expect with_view_set_apart(sketch, styles).is_same_as(with_view_set_apart(sketch, other_styles))
}

test "a room is sold as different just when it's known to be" (
  meanings: SlotPicks,
  styles: SlotPicks,
  other_styles: SlotPicks,
) {
  sketch = Sketch(meanings)
  (room, reworded) = (sketch.worded(styles).room(), sketch.worded(other_styles).room())
  for remark in ["", "(renovated)", "1 bedroom", "- Best Rate", "Standard", "Non-smoking"] {
    same = Room("{reworded.name} {remark}", reworded.bed_description)
    expect gains_over(room, same) != [:other_room] and gains_over(same, room) != [:other_room]
  }

  for other_beds in sketch.varied(:beds) {
    expect gains_over(room, other_beds.worded(other_styles).room()) == [:other_room]
  }

  expect gains_over(Room("Deluxe, Sea View", "king"), Room("Deluxe", "king")) == [:other_room]
}

// ## A feature that a name gives more than once

// These pick a feature and the way to word it.
data Mention { feature: u8, style: u8 }
type Mentions = List<Mention> where it.size <= 5

fn Mention.is_of_same_feature(self, other: Mention) -> Bool {
  pick(features(), @feature) == pick(features(), other.feature)
}

fn mentioning(mentions: [Mention]) -> Room {
  said = mentions.map(each => pick(pick(features(), each.feature).plain_ways(), each.style))
  Room("Room, {said.join(", ")}", "1 king")
}

test "rooms are the same just if they have the same features, however often those are given" (
  mentions: Mentions,
  style: u8,
) {
  room = mentioning(mentions)
  for feature in 0..features().size {
    added = Mention { feature: u8(feature), style }
    for more in [mentions + mentions.reversed(), mentions + [added], [added] + mentions + [added]] {
      is_same = more.all(one => mentions.any(each => each.is_of_same_feature(one)))
      expect room.is_same_as(mentioning(more)) == is_same
      if is_same { expect gains_over(mentioning(more), room) != [:other_room] }
    }
  }
}

// ## Beds that a name repeats

test "a name is judged without the one later part that repeats its beds" (
  meanings: SlotPicks,
  styles: SlotPicks,
  actual: Beds,
) {
  pieces = Sketch(meanings).worded(styles).name_pieces()
  description = phrase(actual, :numbered)
  for repeated in [description, phrase(actual, :abbreviated)] {
    for at in 1..=pieces.size {
      var longer = copy pieces
      longer.insert(at, repeated)
      room = Room(longer.join(", "), description)
      expect room.kind == Room(pieces.join(", "), description).kind
      expect room.name == longer.join(", ")
    }
  }
}

test "beds stay in a name if they come first, come twice, have no number or are other beds" (
  actual: Beds,
  other: Beds,
) {
  description = phrase(actual, :numbered)

  // "Loft" is an unknown word, so any part that stays in the name prevents a match.
  loft = Room("Loft", description)
  expect not Room("{description}, Loft", description).is_same_as(loft)
  expect not Room("Loft, {phrase(actual, :one_by_one)}", description).is_same_as(loft)
  expect Room("Loft, {description}, {phrase(actual, :abbreviated)}", description).kind is none
  expect Room("{description}, Loft, {description}", description).kind is none

  for named in [other, List.filled(1, actual[0])] {
    part = phrase(named, :numbered)
    expect Room("Loft, {part}", description).is_same_as(loft) == (part == description)
  }
}

test "a name with nothing but a later part that repeats its beds is unclear" {
  expect Room(each(", 1 King Bed", " - , 1 King Bed,"), "1 king").kind is none
}
