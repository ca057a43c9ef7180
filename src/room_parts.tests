import ./drawn_rooms { Meaning, Slot, pick, same_with_a_king }

test "a word about one part of a room isn't taken to be about all of it" {
  (name, other) = each(
    ("Room with Accessible Terrace", "Accessible Room with Terrace"),
    ("Standard Room with Deluxe Balcony", "Deluxe Room with Standard Balcony"),
    ("King, Premium Sea View", "Premium King, Sea View"),
    ("Suite with Double Balcony", "Suite with Balcony"),
    ("Suite with Family Room", "Family Suite"),
  )
  expect not same_with_a_king(name, other)
}

test "a feature that's repeated in brackets is still the room's" {
  name = each("Deluxe Room, Sea View (Deluxe)", "Deluxe Room with Sea View (Ocean View)")
  expect same_with_a_king(name, "Deluxe Room with Sea View")
}

test "a grade that's repeated after a bed, a balcony or a terrace may be that part's" {
  part = each("King Bed", "Balcony", "Terrace")
  name = "Deluxe Room with {part}"
  expect not same_with_a_king("{name} (Deluxe)", name)
}

test "a quality means one thing for the room, and another for each part of it" {
  quality = each("Standard", "SUP", "Deluxe", "Premium", "Family", "Accessible", "Non-smoking")
  part = each("Balcony", "Terrace", "Sea View", "garden vw")
  (opening, closing) = each((" with ", ""), (" w/ a ", ""), (", ", ""), (" - ", ""), (" (", ")"))
  of_room = "{quality} Suite{opening}{part}{closing}"
  of_part = "Suite{opening}{quality} {part}{closing}"
  expect not same_with_a_king(of_room, of_part)
  expect same_with_a_king(of_part, of_part)

  // These can only be about the room.
  for name in ["{quality} {part} Suite", "Suite, {quality}, {part}", "{part} {quality} Suite"] {
    expect same_with_a_king(of_room, name)
  }
}

// ## A drawn word about one part of a room

// These go before and after the words that are added to a name.
const attachments: List<(Text, Text)> = [
  (" with ", ""),
  (" w/ a ", ""),
  (" & ", ""),
  (", ", ""),
  (",", ""),
  (" - ", ""),
  ("-", ""),
  (". ", ""),
  (".", ""),
  (" (", ")"),
]

// These pick the words for one of each.
data PartPicks { grade: u8, view: u8, bed: u8, outdoors: u8 }

fn king_beds() -> List<Text> { Meaning.king.plain_ways() }

// Each pair is a word and a part of the room that it can describe.
fn described_parts(room: Str, picks: PartPicks) -> List<(Text, Text)> {
  grade = pick(Slot.grade.feature_words(), picks.grade)
  view = pick(Slot.view.feature_words(), picks.view)
  outdoors = pick(Slot.outdoors.feature_words(), picks.outdoors)
  bed = pick(king_beds(), picks.bed)
  pairs: List<(Text, Text)> = [(grade, view), (grade, outdoors), (view, outdoors)]

  // A name with a second king may mean two beds, which would make the room unclear.
  if room.contains("King") { pairs } else { pairs + [(grade, bed), (view, bed)] }
}

// `name` says `word` of `part`. The others say it of the whole room, or don't say it.
fn expect_only_about_part(name: Str, room: Str, word: Str, part: Str) {
  expect same_with_a_king(name, name.upper_ascii())
  for other in ["{word} {room} with {part}", "{room} with {part}", "{room}, {word}, {part}"] {
    expect not same_with_a_king(name, other)
  }
}

test "a word before a part is never taken for the room's, however it's punctuated" (
  picks: PartPicks,
  room_pick: u8,
  gap_pick: u8,
) {
  rooms: List<Text> = ["Room", "Suite", "King", "King Room", "Deluxe Room", "Sea View Studio"]
  room = pick(rooms, room_pick)
  gap = pick([" ", "-", " - ", ". "], gap_pick)
  for (word, part) in described_parts(room, picks) {
    for (before, after) in attachments {
      expect_only_about_part("{room}{before}{word}{gap}{part}{after}", room, word, part)

      // The part may come first too, unless one mark makes a list of all three.
      if not before.contains("w") and not "{word}{gap}".contains(before.trim()) {
        expect_only_about_part("{word}{gap}{part}{before}{room}{after}", room, word, part)
      }
    }
  }
}

test "a word that's added to a part is never taken for the room's" (
  picks: PartPicks,
  room_pick: u8,
  attachment_pick: u8,
) {
  // No drawn word repeats these titles, which would make it the room's.
  room = pick(["Room", "Suite", "King Room", "Junior Room", "Lake View Studio"], room_pick)
  (before, after) = pick(attachments, attachment_pick)
  for (word, part) in described_parts(room, picks) {
    is_view = Slot.view.feature_words().has(word)

    // A view that follows a bed, as in "King Bed - Sea View", is the room's.
    if is_view and king_beds().has(part) { continue }

    var additions: List<Text> = [" ({word})", " - {word}", " {word}"]
    if is_view { additions.append([" with {word}", " with a {word}"]) }
    for added in additions {
      expect_only_about_part("{room}{before}{part}{added}{after}", room, word, part)
    }
  }
}

test "a grade and a part that are both the room's match, however they're punctuated" (
  grade_pick: u8,
  bed_pick: u8,
  part_pick: u8,
  room_pick: u8,
) {
  (grade, bed) = (pick(Slot.grade.feature_words(), grade_pick), pick(king_beds(), bed_pick))
  part = pick(Slot.view.feature_words() + Slot.outdoors.feature_words(), part_pick)
  room = pick(["Room", "King Room", "Double Room"], room_pick)
  for (before, after) in attachments {
    for name in [
      "{grade} {room}{before}{part}{after}",
      "{grade}{before}{part}{after}",
      "{grade} King{before}{part}{after}",
      "{grade} {part} {room}",
      // A full stop would leave "Terrace Sup." in doubt.
      "{part} {grade.trim_suffix(".")} {room}{before}{bed}{after}",
      "{grade} {room} with {bed}{before}{part}{after}",
    ] {
      expect same_with_a_king(name, "{grade} Room with {part}")
    }

    expect same_with_a_king("{room} with {part}{before}Non-Smoking{after}", "Nonsmoking, {part}")
  }
}
