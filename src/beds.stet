// Reads a description of a room's beds, such as "1 king bed and a sofa bed".
import unicode

pub type Bed = king | queen | double | single | sofa | bunk

// Returns one item for each bed, in a fixed order. Returns none unless every word is understood,
// since the word that isn't may be the one that matters, as in "1 king on request".
pub fn read(description: Str) -> List<Bed>? {
  text = unicode.lower(description)
    .replace(",", " and ")
    .replace("+", " and ")
    .replace("&", " and ")
    .replace("-", " ")

  var beds = List<Bed>()
  for group in unicode.words(text).split_where(word => word == "and") {
    (count, bed) = try read_group(group)
    beds.grow_by(count, bed)
  }

  if beds.is_empty() { return none }
  beds.sorted_by(bed => Int(bed))
}

// Reads the beds of one kind, as in "2 x single beds" or "king size".
fn read_group(words: [Str]) -> (Size, Bed)? {
  count = count_named(try words.first())
  var rest = if count is none { words } else { words[1..] }
  if count is not none and rest.first() == "x" { rest = rest[1..] }

  name = try rest.first()
  bed = try bed_named(name.trim_suffix("s"))
  ending = rest[1..]
  if ending is not [] | ["bed" | "beds"] | ["size" | "sized"] | ["size" | "sized", "bed" | "beds"] {
    return none
  }

  // Without a number, "twin" may be one bed or a pair, and a plural may be any number of them.
  if count is none and (name == "twin" or name.ends_with("s") or ending.last() == "beds") {
    return none
  }

  (count else 1, bed)
}

// Reads a number in a room's name, where it may be any size.
pub fn number(word: Str) -> Int? {
  count_named(word) else word.trim_suffix("x").parse_digits(10)
}

table count_named(word: Str) -> Size? {
  "1" or "1x" or "one" or "a" => 1
  "2" or "2x" or "two"        => 2
  "3" or "3x" or "three"      => 3
  "4" or "4x" or "four"       => 4
  "5" or "5x" or "five"       => 5
  "6" or "6x" or "six"        => 6
  else                        => none
}

table bed_named(word: Str) -> Bed? {
  "king" or "kng"             => :king
  "queen" or "qn"             => :queen
  "double" or "dbl" or "full" => :double
  "single" or "sgl" or "twin" => :single
  "sofa" or "sofabed"         => :sofa
  "bunk"                      => :bunk
  else                        => none
}

// Returns words such as "1 king + 2 single".
pub fn describe(beds: [Bed]) -> Text {
  beds.chunks_by(bed => bed).map(same => "{same.size} {same[0].name}").join(" + ")
}
