// Checks the beds that a room's name promises against those that its description gives.
import ./bed_words { Bed, BedWord }

// Whether a name, given as its plain words, promises other beds than those that were found.
pub fn are_contradicted(found: [Bed], words: [Text]) -> Bool {
  var promises = List<Promise>()
  for at in 0..words.size {
    if miscounts_all_beds(words, at, found) { return true }
    promises.push(promise_at(words, at, is_first: promises.is_empty()) else continue)
  }

  not are_kept(promises, found)
}

// As "2 Beds" does, in the name of a room with one.
fn miscounts_all_beds(words: [Text], at: Size, found: [Bed]) -> Bool {
  if words[at] is not "bed" | "beds" { return false }
  if number_before(words, at) is some(count) { return count != found.size }
  words[at] == "beds" and found.size < 2
}

// ## What one word for a bed promises

// It promises at least `count` beds of its kind, or just that many if it has a number, in a room
// with this layout. A bare word is one with no number, plural or "Bed", such as "Double".
data Promise { bed: Bed, count: Int, layout: Layout, is_numbered: Bool, is_bare: Bool }

type Layout = any_beds | such_a_bed | bed_for_two | two_singles | lone_single

type Form =
  | plural   // "Twins"
  | beds     // "Twin Beds", "Twin Size Beds"
  | bed      // "Twin Bed", "Twin Size Bed"
  | room     // "Twin Room"
  | heading  // "Twin Suite", "Twin with Balcony"
  | alone

// "Twin" and "Single" are types of room as well as beds. Where they only count beds, as in "1 Twin
// Bed" and "2 Single", the room may have any others.
table layout_of(word: BedWord, is_numbered: Bool, form: Form) -> Layout {
  _                          | _     | :plural       => :any_beds
  :twin                      | true  | :bed or :beds => :any_beds
  :twin                      | _     | _             => :two_singles
  :single                    | false | _             => :lone_single
  :single                    | true  | :room         => :lone_single
  :single                    | true  | _             => :any_beds
  :double                    | _     | _             => :bed_for_two
  :king or :queen or :bunk   | _     | _             => :such_a_bed
  :full or :sofa or :sofabed | _     | _             => :any_beds
}

fn promise_at(words: [Text], at: Size, is_first: Bool) -> Promise? {
  word = try bed_words.read(words[at])
  (number, form) = (number_before(words, at), form_of(words[at..]))
  is_numbered = number is not none
  is_bare = not is_numbered and form is :room | :heading | :alone

  // A full sea view isn't a bed, and a sofa needn't be.
  if is_bare and word is :full | :sofa { return none }

  count: Int = number else match form {
    :plural | :beds => 2
    // In "Double Room with King Bed", the first word is the type of room, and not one more bed.
    :room | :heading if is_first => 0
    else => 1
  }

  Promise { bed: word.bed, count, layout: layout_of(word, is_numbered, form), is_numbered, is_bare }
}

// The form of the first of these words.
fn form_of(words: [Text]) -> Form {
  if bed_words.is_plural(words[0]) { return :plural }
  match words[1..] {
    ["beds", ..] | ["size" | "sized", "beds", ..] => :beds
    ["bed", ..] | ["size" | "sized", "bed", ..] => :bed
    ["room", ..] => :room
    ["suite" | "with", ..] => :heading
    else => :alone
  }
}

fn number_before(words: [Text], at: Size) -> u32? {
  before = words[..if words[..at].last() is some("x") { at - 1 } else { at }]
  bed_words.count_in_name(try before.last())
}

// ## Whether the promises are kept

// Each bed that's promised has to be a bed of its own, so "Double Double" needs two.
fn are_kept(promises: [Promise], found: [Bed]) -> Bool {
  if not promises.all(each => each.has_its_layout(found)) { return false }

  // A bare "Double" is met by any bed for two, so it's only counted along with all of those.
  for bed in Bed.all {
    same = promises.filter(each => each.bed == bed and not (each.is_bare and bed is :double))
    (promised, there) = (same.sum(each => each.count), found.count(each => each == bed))
    if promised > there or (promised < there and same.any(each => each.is_numbered)) {
      return false
    }
  }

  promises.filter(each => is_for_two(each.bed)).sum(each => each.count) <= found.count(is_for_two)
}

fn Promise.has_its_layout(self, found: [Bed]) -> Bool {
  match @layout {
    :any_beds => true
    :such_a_bed => found.has(@bed)
    :bed_for_two => found.any(is_for_two)
    :two_singles => found.count(bed => bed is :single) >= 2
    :lone_single => found is [:single]
  }
}

fn is_for_two(bed: Bed) -> Bool { bed is :king | :queen | :double }
