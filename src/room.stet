// Decides when two descriptions are of the same room. A missed match only leaves an extra choice in
// the list, while a wrong one loses an offer, so every doubt counts against a match.
import unicode
import ./beds { Bed }

// `name` and `bed_description` are in the supplier's words. `kind` is none if they don't say
// clearly which room the guest will get.
pub data Room { name: Text, bed_description: Text, kind: Kind? }

pub data Kind { beds: List<Bed>, features: List<Text> }

pub fn Room.new(name: Str, bed_description: Str) -> Room {
  claim if beds.read(bed_description) is none { result.kind is none }
  claim if result.kind is some(kind) { beds.read(bed_description) == kind.beds }

  Room { name, bed_description, kind: kind_of(name, bed_description) }
}

pub fn Room.is_same_as(self, other: Room) -> Bool { @kind is not none and @kind == other.kind }

fn kind_of(name: Str, bed_description: Str) -> Kind? {
  found = try beds.read(bed_description)
  words = plain_words(name)
  if words.any(word => hedges.has(word) or contradicts(word, found)) { return none }

  // An unknown word may depend on its neighbors, as in "balcony, no sea view", so a name that has
  // one only matches a name with the same words in the same order.
  Kind { beds: found, features: known_features(words) else [words.join(" ")] }
}

// These leave the choice of room or beds to the hotel.
const hedges: List<Text> = ["or", "/", "run", "roh", "request", "availability", "assigned"]

const fillers: List<Text> = ["room", "with", "and", "a", "bed", "beds", "size"]
const bed_words: List<Text> = ["king", "queen", "double", "twin", "single"]

// These mean the same wherever they come in a name.
const features: List<Text> = [
  "standard", "classic", "superior", "deluxe", "premium", "executive", "family", "junior", "suite",
  "studio", "balcony", "terrace", "accessible", "non smoking", "smoking", "sea view", "city view",
  "garden view", "pool view", "river view", "lake view", "mountain view",
]

fn plain_words(name: Str) -> List<Text> {
  text =
    " {unicode.lower(name)}".replace(" w/o", " without ").replace(" w/", " ").replace("/", " / ")
  unicode
    .split_where(text, c => c.is_space() or c is ',' | '-' | '(' | ')' | '.' | '&')
    .filter(word => not word.is_empty())
    .flat_map(word => spelled_out(word).words().map(each => Text(each)))
    .filter(word => not fillers.has(word))
}

table spelled_out(word: Str) -> Str {
  "std"                    => "standard"
  "sup"                    => "superior"
  "dlx"                    => "deluxe"
  "exec"                   => "executive"
  "jr"                     => "junior"
  "ste"                    => "suite"
  "rm"                     => "room"
  "kng"                    => "king"
  "qn"                     => "queen"
  "dbl"                    => "double"
  "twn"                    => "twin"
  "sgl"                    => "single"
  "vw"                     => "view"
  "ocean"                  => "sea"
  "seaview" or "oceanview" => "sea view"
  "nonsmoking"             => "non smoking"
  else                     => word
}

// Whether a word in a room's name promises other beds than those that were described.
fn contradicts(word: Str, found: [Bed]) -> Bool {
  match word {
    "king" => not found.has(:king)
    "queen" => not found.has(:queen)
    "double" => not found.any(bed => bed is :king | :queen | :double)
    "twin" => found.count(bed => bed is :single) < 2
    "single" => found is not [:single]
    else => false
  }
}

// Returns the features in a fixed order, or none if a word is neither part of one nor about beds.
fn known_features(words: [Text]) -> List<Text>? {
  var found = List<Text>(), rest = words
  while rest.first() is some(word) {
    if rest.get(1) is some(next) and features.has("{word} {next}") {
      found.push("{word} {next}")
      rest = rest[2..]
      continue
    }

    if features.has(word) { found.push(word) } else if not bed_words.has(word) { return none }
    rest = rest[1..]
  }

  found.sorted()
}
