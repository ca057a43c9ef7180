// The vocabulary of rooms' names: which phrases are known, and what sort of thing each one is.
import ./bed_words { BedWord }

// One word, or the two words of a feature such as "sea view".
pub data Phrase { text: Text, sense: Sense }

// A feature tells one room from another. A part is something in a room that another word can
// describe.
pub table Sense | is_feature: Bool | is_part: Bool {
  grade         | true             | false
  smoking       | true             | false
  view          | true             | true
  outdoors      | true             | true
  suite         | true             | false
  room          | false            | false
  bed           | false            | true
  bed_or_size   | false            | true  // as in "Double Bed" and "Double Balcony"
  link          | false            | false
  separator     | false            | false
  article       | false            | false
  unknown       | false            | false
}

fn sense_of(text: Str) -> Sense {
  match text {
    "standard" | "classic" | "superior" | "deluxe" | "premium" | "executive" => :grade
    "family" | "junior" | "accessible" => :grade
    "smoking" | "non smoking" => :smoking
    "sea view" | "city view" | "garden view" | "pool view" => :view
    "river view" | "lake view" | "mountain view" => :view
    "balcony" | "terrace" => :outdoors
    "suite" | "studio" => :suite
    "room" => :room
    "bed" | "beds" => :bed
    "size" => :bed_or_size
    "with" => :link
    "and" => :separator
    "a" => :article
    else => {
      word = type_of_bed(text) else return :unknown
      if word.fits_others { :bed_or_size } else { :bed }
    }
  }
}

// A bed that a room can be named for, such as "king".
fn type_of_bed(text: Str) -> BedWord? {
  word = try BedWord.from_name(text)
  if word.names_room { word } else { none }
}

pub fn read(words: [Text]) -> List<Phrase> {
  var phrases = List<Phrase>(), at = 0
  while words.get(at) is some(word) {
    if words.get(at + 1) is some(next) and sense_of("{word} {next}") is not :unknown {
      phrases.push(Phrase("{word} {next}"))
      at += 2
    } else {
      phrases.push(Phrase(word))
      at += 1
    }
  }

  phrases
}

fn Phrase.new(take text: Text) -> Phrase { Phrase { sense: sense_of(text), text } }

// Some words are only known in their place: "A" can name a wing, and a "Standard Bed" can be one
// bed in a shared room.
pub fn are_known(phrases: [Phrase]) -> Bool {
  for at, phrase in phrases {
    before = if at == 0 { "" } else { phrases[at - 1].text[..] }
    is_known = match phrase.text {
      "a" => before is "with" | "and" and at + 1 < phrases.size
      "size" => type_of_bed(before)?.takes_size == true
      "bed" | "beds" => before == "size" or type_of_bed(before)?.takes_bed == true
      else => phrase.sense is not :unknown
    }

    if not is_known { return false }
  }

  true
}

pub fn Phrase.is_room(self) -> Bool { @sense is :room | :suite }
pub fn Phrase.is_joint(self) -> Bool { @sense is :link | :separator }

// As "Suite" does, and the "King" of "Deluxe King".
pub fn Phrase.can_name_room(self) -> Bool { @is_room() or type_of_bed(@text) is not none }
