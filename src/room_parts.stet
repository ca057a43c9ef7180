// Notices a word in a room's name that may describe just a part of the room, as in "Room with
// Deluxe King Bed". README.md gives the rule under its limits.
import ./name_phrases { Phrase, Sense }
import ./name_words { SplitName }

pub fn describes_a_part(name: SplitName) -> Bool {
  name.any_reading(words => {
    // Neither an "a" nor a repeat keeps two words apart.
    var phrases = name_phrases.read(words).filter(phrase => phrase.sense is not :article)
    phrases.dedup()
    has_described_part(phrases)
  })
}

// The rule: a grade or a view that stands next to a part is taken to describe it.
fn has_described_part(phrases: [Phrase]) -> Bool {
  title = phrases[..title_size(phrases)]
  senses = List.filled_by(phrases.size, at => sense_in_place(phrases, at, title.size))
  for at in 0..senses.size {
    is_described = match senses[at..] {
      // Before the part: "Sea View Balcony", "Smoking Terrace" and "Double Balcony".
      [:grade | :view | :smoking, next, ..] if next.is_part => true
      [:bed_or_size, :view | :outdoors, ..] => true

      // After it: "King Bed (Deluxe)" and "Balcony with Sea View". But "Deluxe Room, Sea View
      // (Deluxe)" only repeats its title, and the view of "King Bed - Sea View" is the room's.
      [:view, :grade, ..] => not title.has(phrases[at + 1])
      [first, :grade, ..] => first.is_part
      [:outdoors, :view, ..] | [:outdoors, :link, :view, ..] => true
      else => false
    }

    if is_described { return true }
  }

  false
}

// ## Words that are surely about the whole room

// The title's grades and its type of bed are the room's, and so is the "King" of a later "King
// Room". They neither describe a part nor are one.
fn sense_in_place(phrases: [Phrase], at: Size, title_size: Size) -> Sense {
  match phrases[at].sense {
    :grade | :smoking | :bed | :bed_or_size if at < title_size => :room
    :bed | :bed_or_size if phrases.get(at + 1)?.is_room() == true => :room
    sense => sense
  }
}

// A title is the opening of a name, up to the word that names the room or the first joint, as in
// "Deluxe King", "Deluxe Sea View Room" and "Deluxe with Balcony".
fn title_size(phrases: [Phrase]) -> Size {
  end = phrases.find_where(each => each.can_name_room() or each.is_joint()) else return phrases.size

  // "Deluxe King Bed" opens with a part and not a title, as does "Deluxe Terrace, King Room".
  opens_with_bed = phrases.get(end + 1)?.text is some("bed" | "beds" | "size")
  is_named_later =
    phrases[end].sense is :separator and phrases[end..].any(each => each.can_name_room())
  if opens_with_bed or is_named_later { 0 } else { end + 1 }
}
