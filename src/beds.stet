// Reads a description of a room's beds, such as "1 king bed and a sofa bed", and checks the room's
// name against it.
import unicode
import ./bed_words { Bed }

// Returns one item for each bed, in a fixed order. Returns none unless every word is understood,
// since the word that isn't may be the one that matters, as in "1 king on request".
pub fn read(description: Str) -> List<Bed>? {
  // A comma may separate choices, as in "King, Queen", unless each kind of bed is counted.
  read_groups(description, needs_numbers: description.contains(","))
}

// Whether a part of a room's name gives exactly the beds that were found, each with a number.
pub fn are_repeated(found: List<Bed>, part: Str) -> Bool {
  read_groups(part, needs_numbers: true) == found
}

fn read_groups(description: Str, needs_numbers: Bool) -> List<Bed>? {
  text = unicode.lower(description)
    .replace(",", " and ")
    .replace("+", " and ")
    .replace("&", " and ")
    .replace("-", " ")

  var beds = List<Bed>()
  for group in unicode.words(text).split_where(word => word == "and") {
    (count, bed) = try read_group(group, needs_numbers)
    beds.grow_by(count, bed)
  }

  if beds.is_empty() { return none }
  beds.sorted_by(bed => Int(bed))
}

// Reads the beds of one kind, as in "2 x single beds" or "king size".
fn read_group(words: [Str], needs_number: Bool) -> (Size, Bed)? {
  count = bed_words.count(try words.first())
  if count is none and needs_number { return none }

  var rest = if count is none { words } else { words[1..] }
  if count is not none and rest.first() == "x" { rest = rest[1..] }

  written = try rest.first()
  word = try bed_words.read(written)
  ending = rest[1..]
  if ending is not [] | ["bed" | "beds"] | ["size" | "sized"] | ["size" | "sized", "bed" | "beds"] {
    return none
  }

  // Without a number, "twin" may be one bed or a pair, and a plural may be any number of them.
  is_plural = bed_words.is_plural(written) or ending.last() == "beds"
  if count is none and (word is :twin or is_plural) { return none }

  // A sofa needn't be a bed.
  if word is :sofa and ending.last() is not some("bed" | "beds") { return none }

  (count else 1, word.bed)
}

// Returns words such as "2 single + 1 sofa bed".
pub fn describe(beds: [Bed]) -> Text {
  beds.chunks_by(bed => bed).map(same => "{same.size} {title(same[0])}").join(" + ")
}

fn title(bed: Bed) -> Str {
  if bed is :sofa { "sofa bed" } else { bed.name }
}

// ## The beds that a room's name promises

// Whether a name, given as its plain words, promises other beds than those that were found.
pub fn are_contradicted(found: [Bed], words: [Text]) -> Bool {
  var promises = List<Promise>()
  for at in 0..words.size {
    if not suits(words, at, found) or miscounts(words, at, found) { return true }
    promise = promise_at(words, at) else continue

    // In "Double Room with King Bed", the first word is the type of room, and not one more bed.
    is_room_type = promise.is_bare and words.get(at + 1) is some("room" | "suite" | "with")
    promises.push(
      if is_room_type and promises.is_empty() { Promise { ..promise, count: 0 } } else { promise }
    )
  }

  not are_kept(promises, found)
}

// Whether a word that's a type of room fits the beds. Any other word does.
fn suits(words: [Text], at: Size, found: [Bed]) -> Bool {
  match words[at] {
    "king" => found.has(:king)
    "queen" => found.has(:queen)
    "double" => found.any(is_for_two)
    // "1 Twin Bed" counts single beds, while "Twin" by itself is a room with two.
    "twin" if is_counted_bed(words, at) => true
    "twin" => found.count(bed => bed is :single) >= 2
    // "2 Single Beds" counts some beds, while "Single" by itself is a room for one.
    "single" if number_before(words, at) is not none and words.get(at + 1) != "room" => true
    "single" => found is [:single]
    "bunk" => found.has(:bunk)
    else => true
  }
}

fn is_counted_bed(words: [Text], at: Size) -> Bool {
  number_before(words, at) is not none and noun_after(words, at) is some("bed" | "beds")
}

fn is_for_two(bed: Bed) -> Bool { bed is :king | :queen | :double }

// Checks words that count all the beds, as in "2 beds".
fn miscounts(words: [Text], at: Size, found: [Bed]) -> Bool {
  if words[at] is not "bed" | "beds" { return false }
  if number_before(words, at) is some(count) { return count != found.size }
  words[at] == "beds" and found.size < 2
}

// `count` is the least that the words can mean, unless they give a number. A bare word is one with
// no number, plural or "bed", such as "Double".
data Promise { bed: Bed, count: Int, is_numbered: Bool, is_bare: Bool }

fn promise_at(words: [Text], at: Size) -> Promise? {
  word = words[at]
  bed = (try bed_words.read(word)).bed
  given = number_before(words, at)
  noun = noun_after(words, at)
  is_plural = word.ends_with("s") or noun is some("beds")
  is_bare = given is none and not is_plural and noun is not some("bed")

  // A full sea view isn't a bed, and a sofa needn't be.
  if is_bare and word is "full" | "sofa" { return none }
  Promise {
    bed,
    count: given else (if is_plural { 2 } else { 1 }),
    is_numbered: given is not none,
    is_bare,
  }
}

fn number_before(words: [Text], at: Size) -> u32? {
  before = words[..if words[..at].last() is some("x") { at - 1 } else { at }]
  bed_words.count_in_name(try before.last())
}

fn noun_after(words: [Text], at: Size) -> read Text? {
  words.get(if words.get(at + 1) is some("size" | "sized") { at + 2 } else { at + 1 })
}

// Each bed that's promised has to be a bed of its own, so "Double Double" needs two.
fn are_kept(promises: [Promise], found: [Bed]) -> Bool {
  // A bare "Double" is met by any bed for two, so it's only counted along with all of those.
  for bed in Bed.all {
    same = promises.filter(each => each.bed == bed and not (each.is_bare and bed is :double))
    (promised, there) = (same.sum(each => each.count), found.count(each => each == bed))
    if promised > there or (promised < there and same.any(each => each.is_numbered)) {
      return false
    }
  }

  promises.filter(each => is_for_two(each.bed)).sum(each => each.count) <= found.count(is_for_two)
}
