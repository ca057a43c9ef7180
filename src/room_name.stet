// Reads what a room's name says about the room.
import ./bed_words { Bed }
import ./beds
import ./name_phrases { Phrase }
import ./name_words
import ./named_beds
import ./room_parts

pub type Meaning =
  | features(List<Text>)  // each once and in a fixed order, such as "deluxe" and "sea view"
  | wording(Text)         // the whole name, which only the same words in the same order match

// Returns none if the name says nothing, hedges or contradicts the beds that were found.
pub fn read(written: Str, found: List<Bed>) -> Meaning? {
  claim if written.is_blank() { result is none }

  if written.is_blank() { return none }
  name = name_words.split(without_repeated_beds(written, found))
  words = name.words

  // A name such as "-" says no more than a blank one.
  if words.all(word => word.is_blank()) { return none }
  if words.any(word => hedges.has(word)) or named_beds.are_contradicted(found, words) {
    return none
  }

  // An unknown word may depend on its neighbors, as in "balcony, no sea view", so the order of the
  // words matters. So it does if they describe a part of the room.
  phrases = name_phrases.read(words)
  if name_phrases.are_known(phrases)
      and not adds_a_room(phrases)
      and not room_parts.describes_a_part(name) {
    return Meaning.features(features_of(phrases))
  }

  Meaning.wording(whole_name(words))
}

// Makes "Deluxe King" of "Deluxe King, 1 King Bed". A name that gives its beds in two parts may
// mean twice as many, so it's left whole.
fn without_repeated_beds(name: Str, found: List<Bed>) -> Text {
  if not name.contains(",") { return name }
  parts = name.split(',').list()
  others = parts.filter(part => not beds.are_repeated(found, part))
  if others.size == parts.size - 1 and others[0] == parts[0] { others.join(",") } else { name }
}

// These leave the choice of room or beds to the hotel.
const hedges: List<Text> = [
  "or", "/", "|", "run", "roh", "request", "requests", "requested", "availability", "available",
  "assigned", "guarantee", "guaranteed", "vary", "varies", "subject", "random", "unspecified",
  "tba", "choice",
]

// As in "Suite with Family Room", which isn't a "Family Suite".
fn adds_a_room(phrases: [Phrase]) -> Bool {
  joint = phrases.find_where(phrase => phrase.is_joint()) else return false
  phrases[joint..].any(phrase => phrase.is_room())
}

// The other known phrases say nothing, or only repeat the beds.
fn features_of(phrases: [Phrase]) -> List<Text> {
  var found = List<Text>()
  for phrase in phrases {
    if phrase.sense.is_feature { found.push_unique(phrase.text) }
  }

  found.sorted()
}

// Leaves out only a closing "room", and not where it's counted or means a dormitory to oneself.
fn whole_name(words: [Text]) -> Text {
  if words is [.., before, "room"]
      and before is not "dormitory" | "dorm"
      and bed_words.count_in_name(before) is none {
    return words[..words.size - 1].join(" ")
  }

  words.join(" ")
}
