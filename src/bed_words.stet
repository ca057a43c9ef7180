// The words for beds and for their numbers, in a description of beds and in a room's name.

pub type Bed = king | queen | double | single | sofa | bunk

// The last four columns are about a room's name:
// - `names_room`: the word can be a type of room, as in "Deluxe Twin".
// - `takes_size` and `takes_bed`: a "Size" or a "Bed" after it adds nothing. Where it's false, that
//   word is unknown, since a "Single Bed" can be one bed in a shared room.
// - `fits_others`: it can describe other things too, as in "Double Balcony".
pub table BedWord | bed: Bed | names_room: Bool | takes_size: Bool | takes_bed: Bool
    | fits_others: Bool {
  king    | :king   | true  | true  | true  | false
  queen   | :queen  | true  | true  | true  | false
  double  | :double | true  | true  | true  | true
  twin    | :single | true  | false | true  | true
  single  | :single | true  | false | false | true
  full    | :double | false | false | false | true
  sofa    | :sofa   | false | false | false | false
  sofabed | :sofa   | false | false | false | false
  bunk    | :bunk   | false | false | false | false
}

table abbreviated(word: Str) -> BedWord? {
  "kng" => :king
  "qn"  => :queen
  "dbl" => :double
  "sgl" => :single
  else  => none
}

// Reads a word in lower case, which may be abbreviated or plural.
pub fn read(word: Str) -> BedWord? {
  singular = word.trim_suffix("s")
  BedWord.from_name(singular) else abbreviated(singular)
}

pub fn is_plural(word: Str) -> Bool { word.ends_with("s") }

// The word that an abbreviation in a room's name stands for. "TWN" is only known there, and it
// leaves a description of beds unclear.
pub fn abbreviated_in_name(word: Str) -> BedWord? {
  if word == "twn" { :twin } else { abbreviated(word) }
}

// A number in a description of beds.
pub table count(word: Str) -> Size? {
  "1" or "1x" or "one" or "a" => 1
  "2" or "2x" or "two"        => 2
  "3" or "3x" or "three"      => 3
  "4" or "4x" or "four"       => 4
  "5" or "5x" or "five"       => 5
  "6" or "6x" or "six"        => 6
  else                        => none
}

// A number in a room's name may be larger, so that "8 Bunk Beds" is seen to contradict 4 of them.
pub fn count_in_name(word: Str) -> u32? { u32.of(try (count(word) else word.parse_digits(10))) }
