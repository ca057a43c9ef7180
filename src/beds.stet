// Reads a description of a room's beds, such as "1 king bed and a sofa bed".
import unicode
import ./bed_words { Bed }

// Returns one item for each bed, in a fixed order. Returns none unless every word is understood,
// since the word that isn't may be the one that matters, as in "1 king on request".
pub fn read(description: Str) -> List<Bed>? {
  // A comma may separate choices, as in "King, Queen", unless each kind of bed is counted.
  read_groups(description, needs_numbers: description.contains(","))
}

// Whether a part of a room's name gives exactly the beds that were found, each with a number.
pub fn are_repeated(found: List<Bed>, part: Str) -> Bool {
  read_groups(part, needs_numbers: true) == found
}

fn read_groups(description: Str, needs_numbers: Bool) -> List<Bed>? {
  text = unicode.lower(description)
    .replace(",", " and ")
    .replace("+", " and ")
    .replace("&", " and ")
    .replace("-", " ")

  var beds = List<Bed>()
  for group in unicode.words(text).split_where(word => word == "and") {
    (count, bed) = try read_group(group, needs_numbers)
    beds.grow_by(count, bed)
  }

  if beds.is_empty() { return none }
  beds.sorted_by(bed => Int(bed))
}

// Reads the beds of one kind, as in "2 x single beds" or "king size".
fn read_group(words: [Str], needs_number: Bool) -> (Size, Bed)? {
  count = bed_words.count(try words.first())
  if count is none and needs_number { return none }

  var rest = if count is none { words } else { words[1..] }
  if count is not none and rest.first() == "x" { rest = rest[1..] }

  written = try rest.first()
  word = try bed_words.read(written)
  ending = rest[1..]
  if ending is not [] | ["bed" | "beds"] | ["size" | "sized"] | ["size" | "sized", "bed" | "beds"] {
    return none
  }

  // Without a number, "twin" may be one bed or a pair, and a plural may be any number of them.
  is_plural = bed_words.is_plural(written) or ending.last() == "beds"
  if count is none and (word is :twin or is_plural) { return none }

  // A sofa needn't be a bed.
  if word is :sofa and ending.last() is not some("bed" | "beds") { return none }

  (count else 1, word.bed)
}

// Returns words such as "2 single + 1 sofa bed".
pub fn describe(beds: [Bed]) -> Text {
  beds.chunks_by(bed => bed).map(same => "{same.size} {title(same[0])}").join(" + ")
}

fn title(bed: Bed) -> Str {
  if bed is :sofa { "sofa bed" } else { bed.name }
}
