// Decides when two descriptions are of the same room. A missed match only leaves an extra choice in
// the list, while a wrong one loses an offer, so every doubt counts against a match.
import ./bed_words { Bed }
import ./beds
import ./room_name { Meaning }

// `name` and `bed_description` are in the supplier's words. `kind` is none if they don't say
// clearly which room the guest will get.
pub data Room { name: Text, bed_description: Text, kind: Kind? }

// `meaning` is what the supplier's name says. `listed_as` is the traveler's own name for the room,
// if their room list has it.
pub data Kind { beds: List<Bed>, meaning: Meaning, listed_as: Text? = none }

pub fn Room.new(name: Str, bed_description: Str) -> Room {
  claim if beds.read(bed_description) is none { result.kind is none }
  claim if name.is_blank() { result.kind is none }
  claim if result.kind is some(kind) {
    beds.read(bed_description) == kind.beds and kind.listed_as is none
  }

  Room { name, bed_description, kind: kind_of(name, bed_description) }
}

fn kind_of(name: Str, bed_description: Str) -> Kind? {
  found = try beds.read(bed_description)
  Kind { meaning: try room_name.read(name, found), beds: found }
}

// An unclear room is never listed.
pub fn Room.list_as(edit self, take own_name: Text?) {
  if edit @kind is some(kind) { kind.listed_as = own_name }
}

// The room list overrules the words of a name, but never the beds.
pub fn Room.is_same_as(self, other: Room) -> Bool {
  (some(mine), some(theirs)) = (@kind, other.kind) else return false
  (mine.listed_as is not none or mine.meaning == theirs.meaning)
    and mine.listed_as == theirs.listed_as
    and mine.beds == theirs.beds
}

// Two rooms that don't match may still be one room in other words.
pub fn Room.surely_differs_from(self, other: Room) -> Bool {
  (some(mine), some(theirs)) = (@kind, other.kind) else return false
  if mine.beds != theirs.beds { return true }
  if mine.listed_as is some(one) and theirs.listed_as is some(another) { return one != another }
  (:features(my_features), :features(their_features)) =
    (mine.meaning, theirs.meaning) else return false
  notable(my_features) != notable(their_features)
}

// Leaves out what a supplier may not think worth saying.
fn notable(features: [Text]) -> List<Text> {
  features.filter(each => each is not "standard" | "non smoking")
}
