// The tests' one vocabulary for rooms, and drawn rooms whose meaning is known before they're put
// into words. It's written apart from the program's own vocabulary, so that it can check that.
import ./bed_words { Bed }
import ./room { Room }

pub fn same_with_a_king(name: Str, other: Str) -> Bool {
  Room(name, "1 king bed").is_same_as(Room(other, "King"))
}

// Any number picks an item, since it wraps around.
pub fn pick<T: Copy>(items: [T], number: u8) -> T { items[number % items.size] }

// ## The vocabulary

// A drawn name has a piece for each slot, in this order. The last is for the description of beds.
pub type Slot = grade | room | label | view | outdoors | smoking | beds

// The program is expected to understand all but the `unknown` ones.
pub type Status = feature | known | unknown

// A "|" separates the ways to word a meaning. The `plain` ones can go anywhere in a name, and the
// `others` are only for their slot, as those with a joint or a bracket are. A drawn name only has
// "Junior" in "Junior Suite", so that has no slot.
pub table Meaning | slot: Slot? | status: Status | plain: Str                            | others: Str? {
  no_grade        | :grade      | :known         | ""                                    | none
  standard        | :grade      | :feature       | "Standard|STD"                        | none
  superior        | :grade      | :feature       | "Superior|sup.|SUP."                  | none
  deluxe          | :grade      | :feature       | "Deluxe|DLX"                          | none
  executive       | :grade      | :feature       | "Executive|Exec"                      | none
  classic         | :grade      | :feature       | "Classic"                             | none
  premium         | :grade      | :feature       | "Premium"                             | none
  family          | :grade      | :feature       | "Family"                              | none
  accessible      | :grade      | :feature       | "Accessible"                          | none
  deluxe_plus     | :grade      | :unknown       | "Deluxe+"                             | none
  junior          | none        | :feature       | "Junior|Jr"                           | none
  room            | :room       | :known         | "Room|RM"                             | ""
  suite           | :room       | :feature       | "Suite|STE"                           | none
  junior_suite    | :room       | :known         | "Junior Suite|Jr. Ste"                | none
  studio          | :room       | :feature       | "Studio"                              | none
  loft            | :room       | :unknown       | "Loft"                                | none
  bed             | :room       | :unknown       | "Bed"                                 | none
  dormitory       | :room       | :unknown       | "Dormitory"                           | none
  dormitory_bed   | :room       | :unknown       | "Bed in dormitory"                    | none
  dormitory_room  | :room       | :unknown       | "Room in dormitory"                   | none
  no_label        | :label      | :known         | ""                                    | none
  wing_a          | :label      | :unknown       | "A"                                   | none
  wing_b          | :label      | :unknown       | "B"                                   | none
  upstairs        | :label      | :unknown       | "level 1"                             | none
  basement        | :label      | :unknown       | "level -1"                            | none
  chinese         | :label      | :unknown       | "海景"                                | none
  no_view         | :view       | :known         | ""                                    | none
  sea_view        | :view       | :feature       | "Sea View|OCEAN VW|Ocean-View"        | "with a seaview|(sea-view)"
  city_view       | :view       | :feature       | "City View|city vw|City-VW"           | "w/ city vw"
  garden_view     | :view       | :feature       | "Garden View|garden vw"               | none
  partial_view    | :view       | :unknown       | "Partial Sea View"                    | none
  denied_view     | :view       | :unknown       | "w/o Sea View"                        | "without ocean view"
  some_view       | :view       | :unknown       | "with a View"                         | none
  indoors         | :outdoors   | :known         | ""                                    | none
  balcony         | :outdoors   | :feature       | "Balcony|balcony"                     | "w/balcony|and a balcony"
  terrace         | :outdoors   | :feature       | "Terrace"                             | "& terrace"
  denied_balcony  | :outdoors   | :unknown       | "no balcony"                          | none
  smoking_unsaid  | :smoking    | :known         | ""                                    | none
  smoking         | :smoking    | :feature       | "Smoking"                             | none
  non_smoking     | :smoking    | :feature       | "Non-smoking|NONSMOKING"              | none
  king            | :beds       | :known         | "King Bed|King-Size Bed|KNG Bed"      | "1 king"
  queen           | :beds       | :known         | "1 queen|one QN"                      | none
  two_queens      | :beds       | :known         | "2 queens|queen + queen"              | none
  double          | :beds       | :known         | "1 double|a full-size bed"            | none
  single          | :beds       | :known         | "1 single|SGL"                        | none
  two_singles     | :beds       | :known         | "2 singles|2 x twin beds"             | none
  king_and_sofa   | :beds       | :known         | "1 king and a sofa bed|Sofabed & KNG" | "a sofabed, 1 KNG"
}

fn ways_in(listed: Str) -> List<Text> { listed.split('|').map(way => Text(way)) }

pub fn Meaning.plain_ways(self) -> List<Text> { ways_in(@plain) }
fn Meaning.ways(self) -> List<Text> { @plain_ways() + (@others.map(ways_in) else []) }

// The first is known, and says the least.
pub fn Slot.meanings(self) -> List<Meaning> { Meaning.all.filter(each => each.slot == self) }

pub fn features() -> List<Meaning> { Meaning.all.filter(each => each.status is :feature) }

// Every plain way to word one of the slot's features.
pub fn Slot.feature_words(self) -> List<Text> {
  features().filter(each => each.slot == self).flat_map(each => each.plain_ways())
}

// ## Drawn rooms

// One number for each slot, which picks either its meaning or the way to word that.
pub type SlotPicks = [u8; 7]

// A meaning for each slot, and then the words for it.
pub data Sketch { meanings: List<Meaning> }
pub data Wording { pieces: List<Text> }

pub fn Sketch.new(picks: SlotPicks) -> Sketch {
  Sketch { meanings: Slot.all.map(slot => pick(slot.meanings(), picks[Int(slot)])) }
}

pub fn Sketch.meaning(self, slot: Slot) -> Meaning { @meanings[Int(slot)] }

// Puts a meaning in its slot.
pub fn Sketch.saying(self, meaning: Meaning) -> Sketch {
  Sketch { meanings: @meanings.map(each => if each.slot == meaning.slot { meaning } else { each }) }
}

// The sketches that differ from this one in just that slot.
pub fn Sketch.varied(self, slot: Slot) -> List<Sketch> {
  slot.meanings().filter(each => each != @meaning(slot)).map(each => @saying(each))
}

pub fn Sketch.worded(self, styles: SlotPicks) -> Wording {
  Wording { pieces: Slot.all.map(slot => pick(@meaning(slot).ways(), styles[Int(slot)])) }
}

pub fn Wording.name_pieces(self) -> List<Text> { copy @pieces[..Int(Slot.beds)] }

pub fn Wording.room(self) -> Room {
  name = @name_pieces().join(" ")

  // The word "Room" can only be left out if the name has another.
  Room(if name.is_blank() { "Room" } else { name }, @pieces[Int(Slot.beds)])
}

// ## Drawn beds

pub type Beds = List<Bed> where 1 <= it.size <= 4

// The ways to name two singles: "2 single beds", "two x SGL", "single bed and single bed", "2 twin
// beds" and "two twin-size beds".
pub type Phrasing = numbered | abbreviated | one_by_one | american | by_size

pub fn phrase(listed: [Bed], phrasing: Phrasing) -> Text {
  Bed.all
    .filter(bed => listed.has(bed))
    .map(bed => {
      count = listed.count(each => each == bed)
      short = ["KNG", "QN", "DBL", "SGL", "sofabed", "bunk"][Int(bed)]
      american = ["king", "queen", "full", "twin", "sofa", "bunk"][Int(bed)]
      size = ["king-size", "queen-sized", "full-size", "twin-size", "sofa", "bunk"][Int(bed)]
      noun = if count == 1 { "bed" } else { "beds" }
      match phrasing {
        :numbered => "{count} {bed.name} {noun}"
        :american => "{count} {american} {noun}"
        :by_size => "{["a", "two", "three", "four"][count - 1]} {size} {noun}"
        :abbreviated => "{["one", "two", "three", "four"][count - 1]} x {short}"
        :one_by_one => List.filled(count, "{bed.name} bed").join(" and ")
      }
    })
    .join(" and ")
}
