import ./offer { Offer }
import ./samples { day, king }
import ./tradeoff

fn same_with_a_king(name: Str, other: Str) -> Bool {
  Room(name, "1 king bed").is_same_as(Room(other, "King"))
}

test "abbreviations, word order and words about the beds don't hide a match" {
  other = each(
    "DLX KNG OCEAN VW",
    "Sea-view deluxe room",
    "Deluxe Double w/ seaview",
    "Deluxe Room (Sea View)",
    "Deluxe w/ocean view",
    "Deluxe Room with a King-size Bed & a Sea View",
  )
  expect same_with_a_king("Deluxe King Room with Sea View", other)
}

test "another grade, view or feature is another room" {
  other = each(
    "Superior King, Sea View",
    "Deluxe King",
    "King, Sea View",
    "Deluxe King, City View",
    "Deluxe King, Partial Sea View",
    "Deluxe King w/o Sea View",
    "Deluxe+ King, Sea View",
    "Deluxe King Suite, Sea View",
    "Deluxe King, Sea View, Balcony",
  )
  expect not same_with_a_king("Deluxe King, Sea View", other)
  expect not same_with_a_king("Deluxe, non-smoking", "Deluxe, smoking")
}

test "a name with an unknown word has to match in order" {
  expect same_with_a_king("Alfama Loft Room", "ALFAMA LOFT")
  expect not same_with_a_king("Balcony, no sea view", "Sea view, no balcony")
  expect not same_with_a_king("Suite, 2 bedrooms, 1 bath", "Suite, 1 bedrooms, 2 bath")
  expect not same_with_a_king("海景房", "城景房")
}

test "a small word isn't dropped where it tells two rooms apart" {
  (name, other) = each(
    ("Suite A", "Suite"),
    ("Suite A with Balcony", "Suite with Balcony"),
    ("Loft A", "Loft"),
    ("Bed in dormitory", "Room in dormitory"),
    ("Dormitory Room", "Dormitory"),
    ("Standard Bed", "Standard Room"),
    ("Standard Single Bed", "Standard Single Room"),
    ("Family Size Room", "Family Room"),
    ("Garden Room with a View", "Garden View Room"),
    ("Apartment, 2 room", "Apartment 2"),
    ("Ocean Wing", "Sea Wing"),
    ("Studio, level -1", "Studio, level 1"),
    ("Suite 1-2", "Suite 1.2"),
  )
  expect Room(name, "1 single").kind is not none and Room(other, "1 single").kind is not none
  expect not Room(name, "1 single").is_same_as(Room(other, "1 single"))
}

test "a word about one part of a room isn't taken to be about all of it" {
  (name, other) = each(
    ("Room with Accessible Terrace", "Accessible Room with Terrace"),
    ("Standard Room with Deluxe Balcony", "Deluxe Room with Standard Balcony"),
    ("King, Premium Sea View", "Premium King, Sea View"),
    ("Suite with Double Balcony", "Suite with Balcony"),
    ("Suite with Family Room", "Family Suite"),
  )
  expect not same_with_a_king(name, other)
}

test "the same name with other beds is another room" {
  expect not Room("Deluxe", "1 king").is_same_as(Room("Deluxe", each("1 queen", "2 kings")))
}

test "an unclear room isn't even the same as one that's described in the same words" {
  (name, bed_description) = each(
    ("Standard", "1 double or 2 singles"),
    ("Standard", ""),
    ("Standard Twin", "1 king"),
    ("Standard Double", "2 singles"),
    ("Standard King", "1 queen"),
    ("Standard Double or Twin", "1 double"),
    ("Standard Double/Twin", "2 singles"),
    ("Sea view/city view", "1 king"),
    ("Run of House", "1 king"),
    ("King (subject to availability)", "1 king"),
    ("Sea view [on request]", "1 king"),
    ("Standard Twin; Sea View", "1 king"),
    ("Standard Double|Twin", "1 double"),
  )
  expect not Room(name, bed_description).is_same_as(Room(name, bed_description))
}

test "beds that are in doubt aren't taken as certain" {
  expect not Room("Deluxe", "1 king and a sofa").is_same_as(Room("Deluxe", "1 king and a sofa bed"))
  expect Room("Deluxe (bed type not guaranteed)", "1 king").kind is none
}

test "a name that promises other beds, or more of them, makes a room unclear" {
  (name, bed_description) = each(
    ("Double Double", "1 double"),
    ("DBL-DBL Room", "1 king"),
    ("Queen Queen Room", "1 queen"),
    ("Double Queen", "1 queen"),
    ("Deluxe, King Beds", "1 king"),
    ("Deluxe, Queens", "1 queen"),
    ("Deluxe, Two Queens", "1 king"),
    ("Deluxe 2QN", "1 queen"),
    ("Deluxe, 1 Queen", "2 queens"),
    ("Deluxe, 2 Beds", "1 king"),
    ("Deluxe, Double Bed", "1 king"),
    ("Deluxe, Full Bed", "1 queen"),
    ("King with Sofa Bed", "1 king"),
    ("Bunk Room", "2 singles"),
    ("Deluxe, 1 Single Bed", "2 singles"),
    ("1 x Single Room", "1 king and 1 single"),
    ("Dormitory, 8 bunk beds", "4 bunks"),
  )
  expect Room(name, bed_description).kind is none
}

test "a name that agrees with its beds leaves a room clear" {
  (name, bed_description) = each(
    ("Double Double", "2 doubles"),
    ("Double Room with Double Bed", "1 double"),
    ("Double with a King Bed", "1 king"),
    ("Queen Room", "2 queens"),
    ("Twin Room, 2 Beds", "2 singles"),
    ("King with Sofa", "1 king"),
    ("King, Full Sea View", "1 king"),
    ("Queen's Suite", "1 king"),
  )
  expect Room(name, bed_description).kind is not none
}

test "a name that counts its single beds correctly leaves a room clear" {
  expect Room("Twin Room with 2 Single Beds", "2 single beds").kind is not none
}

test "a twin that isn't a counted bed needs two single beds" {
  name = each("Twin", "Twin Bed", "1 Twin Room", "1 x Twin Suite", "Twin Room with 1 Twin Bed")
  expect Room(name, "1 twin bed").kind is none
}

test "a room with no bed description is unclear, whatever its name" (name: Text) {
  expect Room(name, "").kind is none
  _ = Room(name, "1 king")
}

test "a name of nothing but spaces and separators makes a room unclear, whatever its beds" (
  marks: List<u8>,
  actual: Beds,
) {
  empty: [Str] = [
    " ",
    "\t",
    "\n",
    "\u{a0}",
    "\u{3000}",
    "\u{200b}",
    "\u{feff}",
    "-",
    ".",
    ",",
    "()",
  ]
  name = marks.map(mark => empty[mark % empty.size]).join("")
  expect Room(name, phrase(actual, :numbered)).kind is none
}

// ## Drawn rooms, whose meaning is known before they're put into words

// Each part of a name has one of these meanings. A "|" separates the ways to word the same one, and
// a "?" marks those that the program isn't expected to understand.
const parts: List<List<Text>> = [
  ["", "Standard|STD", "Superior|sup.", "Deluxe|DLX", "Executive|Exec", "Classic", "?Deluxe+"],
  [
    "Room|RM|",
    "Suite|STE",
    "Junior Suite|Jr. Ste",
    "Studio",
    "?Loft",
    "?Bed",
    "?Dormitory",
    "?Bed in dormitory",
    "?Room in dormitory",
  ],
  ["", "?A", "?B", "?level 1", "?level -1", "?海景"],
  [
    "",
    "Sea View|OCEAN VW|with a seaview|(sea-view)",
    "City View|w/ city vw",
    "Garden View",
    "?Partial Sea View",
    "?w/o Sea View|?without ocean view",
    "?with a View",
  ],
  ["", "Balcony|w/balcony|and a balcony", "Terrace|& terrace", "?no balcony"],
  ["", "Smoking", "Non-smoking|NONSMOKING"],
]

const bed_choices: List<Text> = [
  "1 king|King bed",
  "1 queen|one QN",
  "2 queens|queen + queen",
  "1 double|a full-size bed",
  "1 single|SGL",
  "2 singles|2 x twin beds",
  "1 king and a sofa bed|Sofabed & KNG|a sofabed, 1 KNG",
]

// There's one for each part of the name, and the last is for the beds. Each wraps around.
type Picks = [u8; 7]

fn meanings_of(part: Int) -> List<Text> { parts.get(part) else bed_choices }

fn wording(meanings: Picks, styles: Picks, part: Int) -> Text {
  choices = meanings_of(part)
  ways = choices[meanings[part] % choices.size].split('|').list()
  ways[styles[part] % ways.size]
}

fn worded(meanings: Picks, styles: Picks, after_view: Str = "") -> Room {
  var pieces = [0, 1, 2, 3, 4, 5].map(part => wording(meanings, styles, part).replace("?", ""))
  pieces[3].add(after_view)
  name = pieces.join(" ")

  // The word "Room" can only be left out if the name has another.
  Room(if name.is_blank() { "Room" } else { name }, wording(meanings, styles, 6))
}

test "rooms that differ in any one way are never the same, however they're worded" (
  meanings: Picks,
  styles: Picks,
  other_styles: Picks,
) {
  room = worded(meanings, styles)
  expect room.is_same_as(room)
  for part in 0..meanings.size {
    count = meanings_of(part).size
    for meaning in 0..count {
      if meaning == meanings[part] % count { continue }
      var changed = meanings
      changed[part] = u8(meaning)
      expect not room.is_same_as(worded(changed, styles))
      expect not room.is_same_as(worded(changed, other_styles))
    }
  }
}

test "a room that's described in known words is the same, however it's worded" (
  drawn: Picks,
  styles: Picks,
  other_styles: Picks,
) {
  var meanings = drawn
  for part in 0..meanings.size {
    if wording(meanings, styles, part).starts_with("?") { meanings[part] = 0 }
  }

  // With no comma, "Sea View Balcony" describes the balcony.
  comma = if [3, 4].all(part => wording(meanings, styles, part) != "") { "," } else { "" }
  expect worded(meanings, styles, comma).is_same_as(worded(meanings, other_styles, comma))
}

fn is_sold_as_different(room: Room, rival: Room) -> Bool {
  (dear, cheap) = (Offer { ..king("b", 120), room }, Offer { ..king("a", 100), room: rival })
  tradeoff.of(dear, [cheap], [], day(0))?.gains == [:other_room]
}

test "a room is sold as different just when it's known to be" (
  meanings: Picks,
  styles: Picks,
  other_styles: Picks,
) {
  room = worded(meanings, styles)
  reworded = worded(meanings, other_styles)
  for remark in ["", "(renovated)", "1 bedroom", "- Best Rate", "Standard", "Non-smoking"] {
    same = Room("{reworded.name} {remark}", reworded.bed_description)
    expect not is_sold_as_different(room, same) and not is_sold_as_different(same, room)
  }

  var other_beds = meanings
  other_beds[6] = u8(meanings[6] % bed_choices.size + 1)
  expect is_sold_as_different(room, worded(other_beds, other_styles))
  expect is_sold_as_different(Room("Deluxe, Sea View", "king"), Room("Deluxe", "king"))
}

// Each is the ways to word one feature.
const feature_wordings: List<List<Text>> = [
  ["Deluxe", "DLX"],
  ["Superior", "sup."],
  ["Junior", "Jr"],
  ["Suite", "STE"],
  ["Sea View", "Ocean-view"],
  ["City View", "city vw"],
  ["Balcony", "balcony"],
  ["Non-smoking", "NONSMOKING"],
]

data Mention { feature: FeatureNumber, is_reworded: Bool }
type FeatureNumber = Size where it < 8
type Mentions = List<Mention> where it.size <= 5

fn mentioning(mentions: [Mention]) -> Room {
  said = mentions.map(each => feature_wordings[each.feature][if each.is_reworded { 1 } else { 0 }])
  Room("Room, {said.join(", ")}", "1 king")
}

test "rooms are the same just if they have the same features, however often those are given" (
  mentions: Mentions,
  added: Mention,
) {
  room = mentioning(mentions)
  for more in [mentions + mentions.reversed(), mentions + [added], [added] + mentions + [added]] {
    is_same = more.all(one => mentions.any(each => each.feature == one.feature))
    expect room.is_same_as(mentioning(more)) == is_same
    if is_same { expect not is_sold_as_different(mentioning(more), room) }
  }
}

test "a feature that's repeated in brackets is still the room's" {
  name = each("Deluxe Room, Sea View (Deluxe)", "Deluxe Room with Sea View (Ocean View)")
  expect same_with_a_king(name, "Deluxe Room with Sea View")
}

test "a grade that's repeated after a bed, a balcony or a terrace may be that part's" {
  part = each("King Bed", "Balcony", "Terrace")
  name = "Deluxe Room with {part}"
  expect not same_with_a_king("{name} (Deluxe)", name)
}

test "a quality means one thing for the room, and another for each part of it" {
  quality = each("Standard", "SUP", "Deluxe", "Premium", "Family", "Accessible", "Non-smoking")
  part = each("Balcony", "Terrace", "Sea View", "garden vw")
  (opening, closing) = each((" with ", ""), (" w/ a ", ""), (", ", ""), (" - ", ""), (" (", ")"))
  of_room = "{quality} Suite{opening}{part}{closing}"
  of_part = "Suite{opening}{quality} {part}{closing}"
  expect not same_with_a_king(of_room, of_part)
  expect same_with_a_king(of_part, of_part)

  // These can only be about the room.
  for name in ["{quality} {part} Suite", "Suite, {quality}, {part}", "{part} {quality} Suite"] {
    expect same_with_a_king(of_room, name)
  }
}

// ## A drawn word about one part of a room

const grade_words: List<Text> = ["Standard", "SUP.", "Deluxe", "Premium", "Family", "Accessible"]
const view_words: List<Text> = ["Sea View", "Ocean-View", "garden vw", "City-VW"]
const king_beds: List<Text> = ["King Bed", "King-Size Bed", "KNG Bed"]
const outdoor_words: List<Text> = ["Balcony", "Terrace"]

// These go before and after the words that are added to a name.
const attachments: List<(Text, Text)> = [
  (" with ", ""),
  (" w/ a ", ""),
  (" & ", ""),
  (", ", ""),
  (",", ""),
  (" - ", ""),
  ("-", ""),
  (". ", ""),
  (".", ""),
  (" (", ")"),
]

fn pick(words: [Text], number: u8) -> Text { words[number % words.size] }

// Each pair is a word and a part of the room that it can describe.
fn described_parts(room: Str, picks: Picks) -> List<(Text, Text)> {
  (grade, view) = (pick(grade_words, picks[0]), pick(view_words, picks[1]))
  (bed, outdoors) = (pick(king_beds, picks[2]), pick(outdoor_words, picks[3]))
  pairs: List<(Text, Text)> = [(grade, view), (grade, outdoors), (view, outdoors)]

  // A name with a second king may mean two beds, which would make the room unclear.
  if room.contains("King") { pairs } else { pairs + [(grade, bed), (view, bed)] }
}

// `name` says `word` of `part`. The others say it of the whole room, or don't say it.
fn expect_only_about_part(name: Str, room: Str, word: Str, part: Str) {
  expect same_with_a_king(name, name.upper_ascii())
  for other in ["{word} {room} with {part}", "{room} with {part}", "{room}, {word}, {part}"] {
    expect not same_with_a_king(name, other)
  }
}

test "a word before a part is never taken for the room's, however it's punctuated" (picks: Picks) {
  rooms: List<Text> = ["Room", "Suite", "King", "King Room", "Deluxe Room", "Sea View Studio"]
  room = pick(rooms, picks[4])
  gap = pick([" ", "-", " - ", ". "], picks[5])
  for (word, part) in described_parts(room, picks) {
    for (before, after) in attachments {
      expect_only_about_part("{room}{before}{word}{gap}{part}{after}", room, word, part)

      // The part may come first too, unless one mark makes a list of all three.
      if not before.contains("w") and not "{word}{gap}".contains(before.trim()) {
        expect_only_about_part("{word}{gap}{part}{before}{room}{after}", room, word, part)
      }
    }
  }
}

test "a word that's added to a part is never taken for the room's" (picks: Picks) {
  room = pick(["Room", "Suite", "King Room", "Classic Room", "Lake View Studio"], picks[4])
  (before, after) = attachments[picks[5] % attachments.size]
  for (word, part) in described_parts(room, picks) {
    // A view that follows a bed, as in "King Bed - Sea View", is the room's.
    if view_words.has(word) and king_beds.has(part) { continue }

    var additions: List<Text> = [" ({word})", " - {word}", " {word}"]
    if view_words.has(word) { additions.append([" with {word}", " with a {word}"]) }
    for added in additions {
      expect_only_about_part("{room}{before}{part}{added}{after}", room, word, part)
    }
  }
}

test "a grade and a part that are both the room's match, however they're punctuated" (
  picks: Picks,
) {
  (grade, bed) = (pick(grade_words, picks[0]), pick(king_beds, picks[1]))
  part = pick(view_words + outdoor_words, picks[2])
  room = pick(["Room", "King Room", "Double Room"], picks[3])
  for (before, after) in attachments {
    for name in [
      "{grade} {room}{before}{part}{after}",
      "{grade}{before}{part}{after}",
      "{grade} King{before}{part}{after}",
      "{grade} {part} {room}",
      // A full stop would leave "Terrace Sup." in doubt.
      "{part} {grade.trim_suffix(".")} {room}{before}{bed}{after}",
      "{grade} {room} with {bed}{before}{part}{after}",
    ] {
      expect same_with_a_king(name, "{grade} Room with {part}")
    }

    expect same_with_a_king("{room} with {part}{before}Non-Smoking{after}", "Nonsmoking, {part}")
  }
}

// ## Drawn beds, and a name that lists some too

type Beds = List<Bed> where 1 <= it.size <= 4

// The ways to name two singles: "2 single beds", "two x SGL", "single bed and single bed", "2 twin
// beds" and "two twin-size beds".
type Phrasing = numbered | abbreviated | one_by_one | american | by_size

fn phrase(listed: [Bed], phrasing: Phrasing) -> Text {
  Bed.all
    .filter(bed => listed.has(bed))
    .map(bed => {
      count = listed.count(each => each == bed)
      short = ["KNG", "QN", "DBL", "SGL", "sofabed", "bunk"][Int(bed)]
      american = ["king", "queen", "full", "twin", "sofa", "bunk"][Int(bed)]
      size = ["king-size", "queen-sized", "full-size", "twin-size", "sofa", "bunk"][Int(bed)]
      noun = if count == 1 { "bed" } else { "beds" }
      match phrasing {
        :numbered => "{count} {bed.name} {noun}"
        :american => "{count} {american} {noun}"
        :by_size => "{["a", "two", "three", "four"][count - 1]} {size} {noun}"
        :abbreviated => "{["one", "two", "three", "four"][count - 1]} x {short}"
        :one_by_one => List.filled(count, "{bed.name} bed").join(" and ")
      }
    })
    .join(" and ")
}

fn expect_judged(promised: [Bed], actual: [Bed], phrasing: Phrasing, opening: Str) {
  is_kept = promised.all(bed => {
    (asked, given) = (promised.count(each => each == bed), actual.count(each => each == bed))
    if phrasing is :one_by_one { asked <= given } else { asked == given }
  })

  // With no number, "Single Bed" is only trusted of a room for one.
  is_doubted = phrasing is :one_by_one and promised.has(:single) and actual.size > 1
  room = Room("{opening}{phrase(promised, phrasing)}", phrase(actual, :numbered))
  expect (room.kind is not none) == (is_kept and not is_doubted)
}

test "whatever a room's beds, a doubt about them makes it unclear" (
  actual: Beds,
  phrasing: Phrasing,
) {
  listed = phrase(actual, phrasing)
  expect Room("Deluxe", listed).kind is not none
  for doubt in [
    "bed type not guaranteed",
    "no guarantee of bed type",
    "beds may vary",
    "bedding varies",
    "subject to change",
    "if available",
    "as requested",
    "bed requests noted",
    "random bed type",
    "unspecified bedding",
    "bed type TBA",
    "hotel's choice",
  ] {
    expect Room("Deluxe ({doubt})", listed).kind is none
    expect Room("Deluxe", "{listed}, {doubt}").kind is none
  }

  for furniture in ["sofa", "a sofa", "2 sofas", "1 couch", "an armchair"] {
    expect Room("Deluxe", "{listed} and {furniture}").kind is none
  }
}

test "a room is unclear just when its name lists beds that it doesn't have" (
  actual: Beds,
  other: Beds,
  extra: Bed,
  phrasing: Phrasing,
) {
  opening = each("", "Deluxe Room with ", "Alfama Loft: ")
  for promised in [actual, other, actual[1..] + [extra], actual.first_items(3) + [extra]] {
    expect_judged(promised, actual, phrasing, opening)
  }
}

// ## Beds that a name repeats

test "a name is judged without the one later part that repeats its beds" (
  meanings: Picks,
  styles: Picks,
  actual: Beds,
) {
  pieces = [0, 1, 2, 3, 4, 5].map(part => wording(meanings, styles, part).replace("?", ""))
  description = phrase(actual, :numbered)
  for repeated in [description, phrase(actual, :abbreviated)] {
    for at in 1..=pieces.size {
      var longer = copy pieces
      longer.insert(at, repeated)
      room = Room(longer.join(", "), description)
      expect room.kind == Room(pieces.join(", "), description).kind
      expect room.name == longer.join(", ")
    }
  }
}

test "beds stay in a name if they come first, come twice, have no number or are other beds" (
  actual: Beds,
  other: Beds,
) {
  description = phrase(actual, :numbered)

  // "Loft" is an unknown word, so any part that stays in the name prevents a match.
  loft = Room("Loft", description)
  expect not Room("{description}, Loft", description).is_same_as(loft)
  expect not Room("Loft, {phrase(actual, :one_by_one)}", description).is_same_as(loft)
  expect Room("Loft, {description}, {phrase(actual, :abbreviated)}", description).kind is none
  expect Room("{description}, Loft, {description}", description).kind is none

  for named in [other, List.filled(1, actual[0])] {
    part = phrase(named, :numbered)
    expect Room("Loft, {part}", description).is_same_as(loft) == (part == description)
  }
}

test "a name with nothing but a later part that repeats its beds is unclear" {
  expect Room(each(", 1 King Bed", " - , 1 King Bed,"), "1 king").kind is none
}
