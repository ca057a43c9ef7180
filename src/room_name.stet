// Reads what a room's name says about the room.
import ./bed_words { Bed, BedWord }
import ./beds
import ./name_words
import ./named_beds

pub type Meaning =
  | features(List<Text>)  // each once and in a fixed order, such as "deluxe" and "sea view"
  | wording(Text)         // the whole name, which only the same words in the same order match

// Returns none if the name says nothing, hedges or contradicts the beds that were found.
pub fn read(written: Str, found: List<Bed>) -> Meaning? {
  claim if written.is_blank() { result is none }

  if written.is_blank() { return none }
  name = name_words.split(without_repeated_beds(written, found))
  words = name.words

  // A name such as "-" says no more than a blank one.
  if words.all(word => word.is_blank()) { return none }
  if words.any(word => hedges.has(word)) or named_beds.are_contradicted(found, words) {
    return none
  }

  // An unknown word may depend on its neighbors, as in "balcony, no sea view", so the order of the
  // words matters. So it does if they describe a part of the room.
  if known_features(words) is some(known)
      and not adds_a_room(words)
      and not name.readings().any(reading => has_described_part(reading)) {
    return Meaning.features(known)
  }

  Meaning.wording(whole_name(words))
}

// Makes "Deluxe King" of "Deluxe King, 1 King Bed". A name that gives its beds in two parts may
// mean twice as many, so it's left whole.
fn without_repeated_beds(name: Str, found: List<Bed>) -> Text {
  if not name.contains(",") { return name }
  parts = name.split(',').list()
  others = parts.filter(part => not beds.are_repeated(found, part))
  if others.size == parts.size - 1 and others[0] == parts[0] { others.join(",") } else { name }
}

// These leave the choice of room or beds to the hotel.
const hedges: List<Text> = [
  "or", "/", "|", "run", "roh", "request", "requests", "requested", "availability", "available",
  "assigned", "guarantee", "guaranteed", "vary", "varies", "subject", "random", "unspecified",
  "tba", "choice",
]

const grades: List<Text> = [
  "standard", "classic", "superior", "deluxe", "premium", "executive", "family", "junior",
  "accessible",
]

const qualities: List<Text> = grades + ["non smoking", "smoking"]

const views: List<Text> = [
  "sea view", "city view", "garden view", "pool view", "river view", "lake view", "mountain view",
]

const features: List<Text> = qualities + views + ["balcony", "terrace", "suite", "studio"]
const room_words: List<Text> = ["room", "suite", "studio"]

// As in "Suite with Family Room", which isn't a "Family Suite".
fn adds_a_room(words: [Text]) -> Bool {
  joint = words.find_where(word => word is "with" | "and") else return false
  words[joint..].any(word => room_words.has(word))
}

// Returns each feature once, in a fixed order, or none if a word is neither part of one nor a
// filler.
fn known_features(words: [Text]) -> List<Text>? {
  terms = as_terms(words)
  var found = List<Text>()
  for at, term in terms {
    if features.has(term) {
      found.push_unique(term)
    } else if not is_filler(terms, at) {
      return none
    }
  }

  found.sorted()
}

// Joins the two words of a feature such as "sea view".
fn as_terms(words: [Text]) -> List<Text> {
  var terms = List<Text>(), at = 0
  while words.get(at) is some(word) {
    if words.get(at + 1) is some(next) and features.has("{word} {next}") {
      terms.push("{word} {next}")
      at += 2
    } else {
      terms.push(word)
      at += 1
    }
  }

  terms
}

// Whether a word says nothing, or only repeats the beds. Some depend on their place: "A" can name a
// wing, and a "Standard Bed" or a "Single Bed" can be one bed in a shared room.
fn is_filler(words: [Text], at: Size) -> Bool {
  before = words[..at].last() else ""
  match words[at] {
    "room" | "with" | "and" => true
    "a" => before is "with" | "and" and at + 1 < words.size
    "size" => BedWord.from_name(before)?.takes_size == true
    "bed" | "beds" => before == "size" or BedWord.from_name(before)?.takes_bed == true
    word => is_bed_type(word)
  }
}

fn is_bed_type(word: Str) -> Bool { BedWord.from_name(word)?.names_room == true }

// Leaves out only a closing "room", and not where it's counted or means a dormitory to oneself.
fn whole_name(words: [Text]) -> Text {
  if words is [.., before, "room"]
      and before is not "dormitory" | "dorm"
      and bed_words.count_in_name(before) is none {
    return words[..words.size - 1].join(" ")
  }

  words.join(" ")
}

// ## Words about a part of the room

type Role =
  | grade
  | quality  // only about a part that it comes before: "Non-Smoking", or the title's grade again
  | view
  | outdoors
  | bed
  | bed_or_size  // as in "Double Bed" and "Double Balcony"
  | link
  | other

// Whether a grade or a view stands next to a bed, a view, a balcony or a terrace.
fn has_described_part(words: [Text]) -> Bool {
  var terms = as_terms(words).filter(term => term != "a")
  terms.dedup()
  title = title_size(terms)
  roles = List.filled_by(terms.size, at => role(terms, at, title))
  for at in 0..roles.size {
    match roles[at..] {
      [:grade | :quality | :view, :bed | :bed_or_size | :view | :outdoors, ..] => return true
      [:bed_or_size, :view | :outdoors, ..] => return true
      [:bed | :bed_or_size | :view | :outdoors, :grade, ..] => return true
      [:outdoors, :view, ..] | [:outdoors, :link, :view, ..] => return true
      else => {}
    }
  }

  false
}

// A title is the opening of a name, up to the word that names the room, as in "Deluxe King" and
// "Deluxe Sea View Room". "Deluxe King Bed" has none, and nor has "Deluxe Terrace, King Room".
fn title_size(terms: [Text]) -> Size {
  end = terms.find_where(term => names_a_room(term) or term is "with" | "and")
    else return terms.size
  if terms.get(end + 1) is some("bed" | "beds" | "size") { return 0 }
  if terms[end] == "and" and terms[end..].any(names_a_room) { return 0 }
  end + 1
}

fn names_a_room(term: Text) -> Bool { room_words.has(term) or is_bed_type(term) }

fn role(terms: [Text], at: Size, title: Size) -> Role {
  match terms[at] {
    term if views.has(term) => :view
    "balcony" | "terrace" => :outdoors
    "with" => :link
    // The title's grades and its type of bed are the room's.
    _ if at < title => :other
    term if grades.has(term) and not repeats_title(terms, at, title) => :grade
    term if qualities.has(term) => :quality
    // So is the "King" of "King Room".
    _ if terms.get(at + 1) is some(next) and room_words.has(next) => :other
    "size" => :bed_or_size
    "bed" | "beds" => :bed
    term if BedWord.from_name(term) is some(word) => if word.fits_others {
      :bed_or_size
    } else {
      :bed
    }
    else => :other
  }
}

// As in "Deluxe Room, Sea View (Deluxe)". After a bed or a balcony, the grade may be that part's
// too.
fn repeats_title(terms: [Text], at: Size, title: Size) -> Bool {
  terms[..at].last() is some(before) and views.has(before) and terms[..title].has(terms[at])
}
