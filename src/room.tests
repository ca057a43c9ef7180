import ./drawn_rooms { Sketch, Slot, SlotPicks, features, pick, same_with_a_king }
import ./samples { gains_over }

test "abbreviations, word order and words about the beds don't hide a match" {
  other = each(
    "DLX KNG OCEAN VW",
    "Sea-view deluxe room",
    "Deluxe Double w/ seaview",
    "Deluxe Room (Sea View)",
    "Deluxe w/ocean view",
    "Deluxe Room with a King-size Bed & a Sea View",
  )
  expect same_with_a_king("Deluxe King Room with Sea View", other)
}

test "another grade, view or feature is another room" {
  other = each(
    "Superior King, Sea View",
    "Deluxe King",
    "King, Sea View",
    "Deluxe King, City View",
    "Deluxe King, Partial Sea View",
    "Deluxe King w/o Sea View",
    "Deluxe+ King, Sea View",
    "Deluxe King Suite, Sea View",
    "Deluxe King, Sea View, Balcony",
  )
  expect not same_with_a_king("Deluxe King, Sea View", other)
  expect not same_with_a_king("Deluxe, non-smoking", "Deluxe, smoking")
}

test "a name with an unknown word has to match in order" {
  expect same_with_a_king("Alfama Loft Room", "ALFAMA LOFT")
  expect not same_with_a_king("Balcony, no sea view", "Sea view, no balcony")
  expect not same_with_a_king("Suite, 2 bedrooms, 1 bath", "Suite, 1 bedrooms, 2 bath")
  expect not same_with_a_king("海景房", "城景房")
}

test "a small word isn't dropped where it tells two rooms apart" {
  (name, other) = each(
    ("Suite A", "Suite"),
    ("Suite A with Balcony", "Suite with Balcony"),
    ("Loft A", "Loft"),
    ("Bed in dormitory", "Room in dormitory"),
    ("Dormitory Room", "Dormitory"),
    ("Standard Bed", "Standard Room"),
    ("Standard Single Bed", "Standard Single Room"),
    ("Family Size Room", "Family Room"),
    ("Garden Room with a View", "Garden View Room"),
    ("Apartment, 2 room", "Apartment 2"),
    ("Ocean Wing", "Sea Wing"),
    ("Studio, level -1", "Studio, level 1"),
    ("Suite 1-2", "Suite 1.2"),
  )
  expect Room(name, "1 single").kind is not none and Room(other, "1 single").kind is not none
  expect not Room(name, "1 single").is_same_as(Room(other, "1 single"))
}

test "a word about one part of a room isn't taken to be about all of it" {
  (name, other) = each(
    ("Room with Accessible Terrace", "Accessible Room with Terrace"),
    ("Standard Room with Deluxe Balcony", "Deluxe Room with Standard Balcony"),
    ("King, Premium Sea View", "Premium King, Sea View"),
    ("Suite with Double Balcony", "Suite with Balcony"),
    ("Suite with Family Room", "Family Suite"),
  )
  expect not same_with_a_king(name, other)
}

test "the same name with other beds is another room" {
  expect not Room("Deluxe", "1 king").is_same_as(Room("Deluxe", each("1 queen", "2 kings")))
}

test "an unclear room isn't even the same as one that's described in the same words" {
  (name, bed_description) = each(
    ("Standard", "1 double or 2 singles"),
    ("Standard", ""),
    ("Standard Twin", "1 king"),
    ("Standard Double", "2 singles"),
    ("Standard King", "1 queen"),
    ("Standard Double or Twin", "1 double"),
    ("Standard Double/Twin", "2 singles"),
    ("Sea view/city view", "1 king"),
    ("Run of House", "1 king"),
    ("King (subject to availability)", "1 king"),
    ("Sea view [on request]", "1 king"),
    ("Standard Twin; Sea View", "1 king"),
    ("Standard Double|Twin", "1 double"),
  )
  expect not Room(name, bed_description).is_same_as(Room(name, bed_description))
}

test "beds that are in doubt aren't taken as certain" {
  expect not Room("Deluxe", "1 king and a sofa").is_same_as(Room("Deluxe", "1 king and a sofa bed"))
  expect Room("Deluxe (bed type not guaranteed)", "1 king").kind is none
}

test "a name that promises other beds, or more of them, makes a room unclear" {
  (name, bed_description) = each(
    ("Double Double", "1 double"),
    ("DBL-DBL Room", "1 king"),
    ("Queen Queen Room", "1 queen"),
    ("Double Queen", "1 queen"),
    ("Deluxe, King Beds", "1 king"),
    ("Deluxe, Queens", "1 queen"),
    ("Deluxe, Two Queens", "1 king"),
    ("Deluxe 2QN", "1 queen"),
    ("Deluxe, 1 Queen", "2 queens"),
    ("Deluxe, 2 Beds", "1 king"),
    ("Deluxe, Double Bed", "1 king"),
    ("Deluxe, Full Bed", "1 queen"),
    ("King with Sofa Bed", "1 king"),
    ("Bunk Room", "2 singles"),
    ("Deluxe, 1 Single Bed", "2 singles"),
    ("1 x Single Room", "1 king and 1 single"),
    ("Dormitory, 8 bunk beds", "4 bunks"),
  )
  expect Room(name, bed_description).kind is none
}

test "a name that agrees with its beds leaves a room clear" {
  (name, bed_description) = each(
    ("Double Double", "2 doubles"),
    ("Double Room with Double Bed", "1 double"),
    ("Double with a King Bed", "1 king"),
    ("Queen Room", "2 queens"),
    ("Twin Room, 2 Beds", "2 singles"),
    ("King with Sofa", "1 king"),
    ("King, Full Sea View", "1 king"),
    ("Queen's Suite", "1 king"),
  )
  expect Room(name, bed_description).kind is not none
}

test "a name that counts its single beds correctly leaves a room clear" {
  expect Room("Twin Room with 2 Single Beds", "2 single beds").kind is not none
}

test "a twin that isn't a counted bed needs two single beds" {
  name = each("Twin", "Twin Bed", "1 Twin Room", "1 x Twin Suite", "Twin Room with 1 Twin Bed")
  expect Room(name, "1 twin bed").kind is none
}

test "a room with no bed description is unclear, whatever its name" (name: Text) {
  expect Room(name, "").kind is none
  _ = Room(name, "1 king")
}

test "a name of nothing but spaces and separators makes a room unclear, whatever its beds" (
  marks: List<u8>,
  actual: Beds,
) {
  empty: [Str] = [
    " ",
    "\t",
    "\n",
    "\u{a0}",
    "\u{3000}",
    "\u{200b}",
    "\u{feff}",
    "-",
    ".",
    ",",
    "()",
  ]
  name = marks.map(mark => empty[mark % empty.size]).join("")
  expect Room(name, phrase(actual, :numbered)).kind is none
}

// ## Drawn rooms, whose meaning is known before they're put into words

test "rooms that differ in any one way are never the same, however they're worded" (
  meanings: SlotPicks,
  styles: SlotPicks,
  other_styles: SlotPicks,
) {
  sketch = Sketch(meanings)
  room = sketch.worded(styles).room()
  expect room.is_same_as(room)
  for changed in Slot.all.flat_map(slot => sketch.varied(slot)) {
    expect not room.is_same_as(changed.worded(styles).room())
    expect not room.is_same_as(changed.worded(other_styles).room())
  }
}

// With no comma between them, "Sea View Balcony" would describe the balcony.
fn with_view_set_apart(sketch: Sketch, styles: SlotPicks) -> Room {
  var wording = sketch.worded(styles)
  if sketch.meaning(:view) is not :no_view and sketch.meaning(:outdoors) is not :indoors {
    wording.pieces[Int(Slot.view)].add(",")
  }

  wording.room()
}

test "a room that's described in known words is the same, however it's worded" (
  meanings: SlotPicks,
  styles: SlotPicks,
  other_styles: SlotPicks,
) {
  var sketch = Sketch(meanings)
  for slot in Slot.all {
    if sketch.meaning(slot).status is :unknown { sketch = sketch.saying(slot.meanings()[0]) }
  }

  expect with_view_set_apart(sketch, styles).is_same_as(with_view_set_apart(sketch, other_styles))
}

test "a room is sold as different just when it's known to be" (
  meanings: SlotPicks,
  styles: SlotPicks,
  other_styles: SlotPicks,
) {
  sketch = Sketch(meanings)
  (room, reworded) = (sketch.worded(styles).room(), sketch.worded(other_styles).room())
  for remark in ["", "(renovated)", "1 bedroom", "- Best Rate", "Standard", "Non-smoking"] {
    same = Room("{reworded.name} {remark}", reworded.bed_description)
    expect gains_over(room, same) != [:other_room] and gains_over(same, room) != [:other_room]
  }

  for other_beds in sketch.varied(:beds) {
    expect gains_over(room, other_beds.worded(other_styles).room()) == [:other_room]
  }

  expect gains_over(Room("Deluxe, Sea View", "king"), Room("Deluxe", "king")) == [:other_room]
}

// ## A feature that a name gives more than once

// These pick a feature and the way to word it.
data Mention { feature: u8, style: u8 }
type Mentions = List<Mention> where it.size <= 5

fn Mention.is_of_same_feature(self, other: Mention) -> Bool {
  pick(features(), @feature) == pick(features(), other.feature)
}

fn mentioning(mentions: [Mention]) -> Room {
  said = mentions.map(each => pick(pick(features(), each.feature).plain_ways(), each.style))
  Room("Room, {said.join(", ")}", "1 king")
}

test "rooms are the same just if they have the same features, however often those are given" (
  mentions: Mentions,
  style: u8,
) {
  room = mentioning(mentions)
  for feature in 0..features().size {
    added = Mention { feature: u8(feature), style }
    for more in [mentions + mentions.reversed(), mentions + [added], [added] + mentions + [added]] {
      is_same = more.all(one => mentions.any(each => each.is_of_same_feature(one)))
      expect room.is_same_as(mentioning(more)) == is_same
      if is_same { expect gains_over(mentioning(more), room) != [:other_room] }
    }
  }
}

test "a feature that's repeated in brackets is still the room's" {
  name = each("Deluxe Room, Sea View (Deluxe)", "Deluxe Room with Sea View (Ocean View)")
  expect same_with_a_king(name, "Deluxe Room with Sea View")
}

test "a grade that's repeated after a bed, a balcony or a terrace may be that part's" {
  part = each("King Bed", "Balcony", "Terrace")
  name = "Deluxe Room with {part}"
  expect not same_with_a_king("{name} (Deluxe)", name)
}

test "a quality means one thing for the room, and another for each part of it" {
  quality = each("Standard", "SUP", "Deluxe", "Premium", "Family", "Accessible", "Non-smoking")
  part = each("Balcony", "Terrace", "Sea View", "garden vw")
  (opening, closing) = each((" with ", ""), (" w/ a ", ""), (", ", ""), (" - ", ""), (" (", ")"))
  of_room = "{quality} Suite{opening}{part}{closing}"
  of_part = "Suite{opening}{quality} {part}{closing}"
  expect not same_with_a_king(of_room, of_part)
  expect same_with_a_king(of_part, of_part)

  // These can only be about the room.
  for name in ["{quality} {part} Suite", "Suite, {quality}, {part}", "{part} {quality} Suite"] {
    expect same_with_a_king(of_room, name)
  }
}

// ## A drawn word about one part of a room

// These go before and after the words that are added to a name.
const attachments: List<(Text, Text)> = [
  (" with ", ""),
  (" w/ a ", ""),
  (" & ", ""),
  (", ", ""),
  (",", ""),
  (" - ", ""),
  ("-", ""),
  (". ", ""),
  (".", ""),
  (" (", ")"),
]

// These pick the words for one of each.
data PartPicks { grade: u8, view: u8, bed: u8, outdoors: u8 }

fn king_beds() -> List<Text> { drawn_rooms.Meaning.king.plain_ways() }

// Each pair is a word and a part of the room that it can describe.
fn described_parts(room: Str, picks: PartPicks) -> List<(Text, Text)> {
  grade = pick(Slot.grade.feature_words(), picks.grade)
  view = pick(Slot.view.feature_words(), picks.view)
  outdoors = pick(Slot.outdoors.feature_words(), picks.outdoors)
  bed = pick(king_beds(), picks.bed)
  pairs: List<(Text, Text)> = [(grade, view), (grade, outdoors), (view, outdoors)]

  // A name with a second king may mean two beds, which would make the room unclear.
  if room.contains("King") { pairs } else { pairs + [(grade, bed), (view, bed)] }
}

// `name` says `word` of `part`. The others say it of the whole room, or don't say it.
fn expect_only_about_part(name: Str, room: Str, word: Str, part: Str) {
  expect same_with_a_king(name, name.upper_ascii())
  for other in ["{word} {room} with {part}", "{room} with {part}", "{room}, {word}, {part}"] {
    expect not same_with_a_king(name, other)
  }
}

test "a word before a part is never taken for the room's, however it's punctuated" (
  picks: PartPicks,
  room_pick: u8,
  gap_pick: u8,
) {
  rooms: List<Text> = ["Room", "Suite", "King", "King Room", "Deluxe Room", "Sea View Studio"]
  room = pick(rooms, room_pick)
  gap = pick([" ", "-", " - ", ". "], gap_pick)
  for (word, part) in described_parts(room, picks) {
    for (before, after) in attachments {
      expect_only_about_part("{room}{before}{word}{gap}{part}{after}", room, word, part)

      // The part may come first too, unless one mark makes a list of all three.
      if not before.contains("w") and not "{word}{gap}".contains(before.trim()) {
        expect_only_about_part("{word}{gap}{part}{before}{room}{after}", room, word, part)
      }
    }
  }
}

test "a word that's added to a part is never taken for the room's" (
  picks: PartPicks,
  room_pick: u8,
  attachment_pick: u8,
) {
  // No drawn word repeats these titles, which would make it the room's.
  room = pick(["Room", "Suite", "King Room", "Junior Room", "Lake View Studio"], room_pick)
  (before, after) = pick(attachments, attachment_pick)
  for (word, part) in described_parts(room, picks) {
    is_view = Slot.view.feature_words().has(word)

    // A view that follows a bed, as in "King Bed - Sea View", is the room's.
    if is_view and king_beds().has(part) { continue }

    var additions: List<Text> = [" ({word})", " - {word}", " {word}"]
    if is_view { additions.append([" with {word}", " with a {word}"]) }
    for added in additions {
      expect_only_about_part("{room}{before}{part}{added}{after}", room, word, part)
    }
  }
}

test "a grade and a part that are both the room's match, however they're punctuated" (
  grade_pick: u8,
  bed_pick: u8,
  part_pick: u8,
  room_pick: u8,
) {
  (grade, bed) = (pick(Slot.grade.feature_words(), grade_pick), pick(king_beds(), bed_pick))
  part = pick(Slot.view.feature_words() + Slot.outdoors.feature_words(), part_pick)
  room = pick(["Room", "King Room", "Double Room"], room_pick)
  for (before, after) in attachments {
    for name in [
      "{grade} {room}{before}{part}{after}",
      "{grade}{before}{part}{after}",
      "{grade} King{before}{part}{after}",
      "{grade} {part} {room}",
      // A full stop would leave "Terrace Sup." in doubt.
      "{part} {grade.trim_suffix(".")} {room}{before}{bed}{after}",
      "{grade} {room} with {bed}{before}{part}{after}",
    ] {
      expect same_with_a_king(name, "{grade} Room with {part}")
    }

    expect same_with_a_king("{room} with {part}{before}Non-Smoking{after}", "Nonsmoking, {part}")
  }
}

// ## Drawn beds, and a name that lists some too

type Beds = List<Bed> where 1 <= it.size <= 4

// The ways to name two singles: "2 single beds", "two x SGL", "single bed and single bed", "2 twin
// beds" and "two twin-size beds".
type Phrasing = numbered | abbreviated | one_by_one | american | by_size

fn phrase(listed: [Bed], phrasing: Phrasing) -> Text {
  Bed.all
    .filter(bed => listed.has(bed))
    .map(bed => {
      count = listed.count(each => each == bed)
      short = ["KNG", "QN", "DBL", "SGL", "sofabed", "bunk"][Int(bed)]
      american = ["king", "queen", "full", "twin", "sofa", "bunk"][Int(bed)]
      size = ["king-size", "queen-sized", "full-size", "twin-size", "sofa", "bunk"][Int(bed)]
      noun = if count == 1 { "bed" } else { "beds" }
      match phrasing {
        :numbered => "{count} {bed.name} {noun}"
        :american => "{count} {american} {noun}"
        :by_size => "{["a", "two", "three", "four"][count - 1]} {size} {noun}"
        :abbreviated => "{["one", "two", "three", "four"][count - 1]} x {short}"
        :one_by_one => List.filled(count, "{bed.name} bed").join(" and ")
      }
    })
    .join(" and ")
}

fn expect_judged(promised: [Bed], actual: [Bed], phrasing: Phrasing, opening: Str) {
  is_kept = promised.all(bed => {
    (asked, given) = (promised.count(each => each == bed), actual.count(each => each == bed))
    if phrasing is :one_by_one { asked <= given } else { asked == given }
  })

  // With no number, "Single Bed" is only trusted of a room for one.
  is_doubted = phrasing is :one_by_one and promised.has(:single) and actual.size > 1
  room = Room("{opening}{phrase(promised, phrasing)}", phrase(actual, :numbered))
  expect (room.kind is not none) == (is_kept and not is_doubted)
}

test "whatever a room's beds, a doubt about them makes it unclear" (
  actual: Beds,
  phrasing: Phrasing,
) {
  listed = phrase(actual, phrasing)
  expect Room("Deluxe", listed).kind is not none
  for doubt in [
    "bed type not guaranteed",
    "no guarantee of bed type",
    "beds may vary",
    "bedding varies",
    "subject to change",
    "if available",
    "as requested",
    "bed requests noted",
    "random bed type",
    "unspecified bedding",
    "bed type TBA",
    "hotel's choice",
  ] {
    expect Room("Deluxe ({doubt})", listed).kind is none
    expect Room("Deluxe", "{listed}, {doubt}").kind is none
  }

  for furniture in ["sofa", "a sofa", "2 sofas", "1 couch", "an armchair"] {
    expect Room("Deluxe", "{listed} and {furniture}").kind is none
  }
}

test "a room is unclear just when its name lists beds that it doesn't have" (
  actual: Beds,
  other: Beds,
  extra: Bed,
  phrasing: Phrasing,
) {
  opening = each("", "Deluxe Room with ", "Alfama Loft: ")
  for promised in [actual, other, actual[1..] + [extra], actual.first_items(3) + [extra]] {
    expect_judged(promised, actual, phrasing, opening)
  }
}

// ## Beds that a name repeats

test "a name is judged without the one later part that repeats its beds" (
  meanings: SlotPicks,
  styles: SlotPicks,
  actual: Beds,
) {
  pieces = Sketch(meanings).worded(styles).name_pieces()
  description = phrase(actual, :numbered)
  for repeated in [description, phrase(actual, :abbreviated)] {
    for at in 1..=pieces.size {
      var longer = copy pieces
      longer.insert(at, repeated)
      room = Room(longer.join(", "), description)
      expect room.kind == Room(pieces.join(", "), description).kind
      expect room.name == longer.join(", ")
    }
  }
}

test "beds stay in a name if they come first, come twice, have no number or are other beds" (
  actual: Beds,
  other: Beds,
) {
  description = phrase(actual, :numbered)

  // "Loft" is an unknown word, so any part that stays in the name prevents a match.
  loft = Room("Loft", description)
  expect not Room("{description}, Loft", description).is_same_as(loft)
  expect not Room("Loft, {phrase(actual, :one_by_one)}", description).is_same_as(loft)
  expect Room("Loft, {description}, {phrase(actual, :abbreviated)}", description).kind is none
  expect Room("{description}, Loft, {description}", description).kind is none

  for named in [other, List.filled(1, actual[0])] {
    part = phrase(named, :numbered)
    expect Room("Loft, {part}", description).is_same_as(loft) == (part == description)
  }
}

test "a name with nothing but a later part that repeats its beds is unclear" {
  expect Room(each(", 1 King Bed", " - , 1 King Bed,"), "1 king").kind is none
}
