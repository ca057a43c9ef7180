import ./offer { Hotel }
import ./room { Room }
import ./samples { king }

test "a list that isn't of the right form is refused" {
  source = each(
    "",
    "null",
    "[] []",
    "[null]",
    `[["H1", "Attic"]]`,
    `{"hotel": "H1", "room": "Attic"}`,
    `[{"hotel": "H1"}]`,
    `[{"room": "Attic"}]`,
    `[{"hotel": 1, "room": "Attic"}]`,
    `[{"hotel": " ", "room": "Attic"}]`,
    `[{"hotel": "H1", "room": "\u00a0"}]`,
    `[{"hotel": "H1", "room": "Attic", "borealis": ["Attic", ""]}]`,
    `[{"hotel": "H1", "room": "Attic", "atlas": "Attic"}]`,
    `[{"hotel": "H1", "room": "Attic", "atlas": null}]`,
    `[{"hotel": "H1", "room": "Attic", "atlas": ["Attic"], "atlas": ["Loft"]}]`,
    `[{"hotel": "H1", "room": "Attic", "note": "small"}]`,
  )
  expect read(source) fails json.Error { .. }
}

// ## Drawn lists and offers, whose names have a known meaning however they're spelled

type Few = Int where 0 <= it <= 2
data Wording { meaning: Meaning, spelling: Few }
type Meaning = Int where 0 <= it <= 3
type Wordings = List<Wording> where it.size <= 2

// The first spelling of each is the one that's compared. Those are in order, as are the codes.
const spellings: List<List<Text>> = [
  ["sea loft", " SEA   Loft ", "Sea\u{a0}\tLoft\n"],
  ["sea loft, 1 king bed", "Sea Loft, 1 King Bed", "sea loft,  1 KING bed "],
  ["sea-loft", "Sea-Loft", "  SEA-LOFT"],
  ["sótão", "SÓTÃO", "Sótão "],
]

const codes: List<Text> = ["H1", "H1 ", "h1"]

fn Wording.written(self) -> Text { spellings[@meaning][@spelling] }

data Row { hotel: Few, room: Wording, atlas: Wordings, borealis: Wordings }

fn Row.has(self, supplier: Supplier, name: Wording) -> Bool {
  (if supplier is :atlas { @atlas } else { @borealis }).any(each => each.meaning == name.meaning)
}

fn Row.clashes_with(self, other: Row) -> Bool {
  @hotel == other.hotel
    and (@room.meaning == other.room.meaning
      or @atlas.any(name => other.has(:atlas, name))
      or @borealis.any(name => other.has(:borealis, name)))
}

fn without_clashes(rows: [Row]) -> List<Row> {
  var kept = List<Row>()
  for row in rows {
    if not kept.any(earlier => earlier.clashes_with(row)) { kept.push(row) }
  }

  kept
}

fn file_of(rows: [Row]) -> Text {
  json.encode(rows.map(row => Entry {
    hotel: codes[row.hotel],
    room: row.room.written(),
    atlas: row.atlas.map(name => Name(name.written())),
    borealis: row.borealis.map(name => Name(name.written())),
  }))
}

data Sketch { hotel: Few, supplier: Supplier, name: Wording, is_clear: Bool }

fn Sketch.offer(self) -> Offer {
  Offer {
    ..king("a", 100),
    supplier: @supplier,
    hotel: Hotel { code: codes[@hotel], name: "Inn" },
    room: Room(@name.written(), if @is_clear { "1 king" } else { "king or twin" }),
  }
}

fn Sketch.own_name(self, rows: [Row]) -> Text? {
  if not @is_clear { return none }
  rows.first_where(row => row.hotel == @hotel and row.has(@supplier, @name))?.room.written()
}

test "a list is refused just if two entries for a hotel share a name" (
  drawn: List<Row>,
  last: Row,
) {
  rows = without_clashes(drawn)
  var is_refused = false
  _ = read(file_of(rows + [last])) catch Clash(_) { is_refused = true }
  expect is_refused == rows.any(row => row.clashes_with(last))
}

test "offers are listed as a search of every entry would list them" (
  drawn: List<Row>,
  sketches: List<Sketch>,
) {
  rows = without_clashes(drawn)
  offers = read(file_of(rows)).apply(sketches.map(sketch => sketch.offer()))
  expect offers.map(each => each.room.kind?.listed_as)
    == sketches.map(sketch => sketch.own_name(rows))
}

test "the missing rooms are those that trying every name in order finds" (
  drawn: List<Row>,
  sketches: List<Sketch>,
) {
  rows = without_clashes(drawn)
  unlisted = sketches
    .filter(sketch => sketch.is_clear and sketch.own_name(rows) is none)
    .map(sketch => (Int(sketch.hotel), sketch.supplier, Int(sketch.name.meaning)))

  var expected = List<Alias>()
  for hotel, code in codes {
    if not rows.any(row => row.hotel == hotel) { continue }
    for supplier in [Supplier.atlas, Supplier.borealis] {
      for meaning, ways in spellings {
        if unlisted.has((hotel, supplier, meaning)) {
          expected.push(Alias { hotel: code, supplier, name: ways[0] })
        }
      }
    }
  }

  list = read(file_of(rows))
  expect list.missing(list.apply(sketches.map(sketch => sketch.offer()))) == expected
}
