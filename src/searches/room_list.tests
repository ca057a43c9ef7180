// Searches with the traveler's own list of rooms.
import server/scenarios { CommandResult, checkpoint, run_command, write_file }
import ../samples { atlas_withdrawn }
import ./fakes {
  Atlas, Borealis, Search, choices, compare, gone, june_trip, news, offers, rates, with_suppliers,
}

with scenarios

const my_rooms: Text = """
  [\{"hotel": "H1", "room": "Sea Loft",
    "atlas": ["Loft with Sea View"], "borealis": ["Ocean Loft", "Loft or Studio"]\},
   \{"hotel": "H1", "room": "Annex Double", "atlas": ["Double Room"]\},
   \{"hotel": "H1", "room": "Main House King", "borealis": ["King Room"]\}]
  """

fn my_rooms_and(entry: Str) -> Text { "{my_rooms.trim_suffix("]")}, {entry}]" }

// Three offers for the room that my list calls "Sea Loft".
fn compare_lofts(hotel: Str, rooms: Text?) -> CommandResult {
  a1 = Atlas { hotel, room: "LOFT WITH SEA VIEW", price: 270 }
  b1 = Borealis { room: "Ocean Loft", price: 300 }
  b2 = Borealis { id: "b2", room: "Ocean Loft", price: 330, meal_plan: "Breakfast" }
  Search {
    atlas: [offers(true, [a1])],
    borealis: [rates(true, [b1, b2], hotel: hotel)],
    rooms,
  }.run()
}

// ## What a list changes

test "offers that one entry lists are compared, and shown under my name for the room" {
  run = compare_lofts("H1", my_rooms)
  expect run.exit_code == 0 and run.stdout.contains("Worth a look: 2 of 3 offers.")
  expect run.stdout.cut_text("(H1)\n").1 == """
      1. EUR 270.00  Sea Loft  [Atlas a1]
         Sold as:  LOFT WITH SEA VIEW
         Pay:      270.00 at booking
         Beds:     1 king
         Cancel:   free at any time
      2. EUR 330.00  Sea Loft  [Borealis b2]
         Sold as:  Ocean Loft
         Pay:      330.00 at booking
         Beds:     1 king
         Includes: breakfast
         Cancel:   free at any time
         Buys:     breakfast, for 60.00 more than choice 1

    """
}

test "an empty list, or one for another hotel, changes nothing" {
  (hotel, rooms) = each(("H1", Text("[]")), ("H2", my_rooms))
  run = compare_lofts(hotel, rooms)
  expect run == compare_lofts(hotel, none) and choices(run).size == 3
}

test "two entries keep rooms apart even if their words match" {
  a1 = Atlas { room: "Double Room", price: 270 }
  b1 = Borealis { room: "King Room", price: 300 }
  expect choices(compare([a1], [b1])) == ["Atlas a1"]

  text = compare([a1], [b1], my_rooms).stdout
  expect text.contains("1. EUR 270.00  Annex Double  [Atlas a1]")
  expect text.contains("2. EUR 300.00  Main House King  [Borealis b1]")
  expect text.ends_with("Buys:     a different room, for 30.00 more than choice 1\n")
}

test "a list doesn't overrule other beds or an unclear room" {
  others = [
    Borealis { id: "b1", room: "Ocean Loft", beds: "2 twin beds", price: 300 },
    Borealis { id: "b2", room: "Ocean Loft", beds: "King or twin", price: 310 },
    Borealis { id: "b3", room: "Loft or Studio", price: 320 },
  ]
  run = compare([Atlas { room: "Loft with Sea View", price: 270 }], others, my_rooms)
  expect run.stdout.cut_text("(H1)\n").1 == """
      1. EUR 270.00  Sea Loft  [Atlas a1]
         Sold as:  Loft with Sea View
         Pay:      270.00 at booking
         Beds:     1 king
         Cancel:   free at any time
      2. EUR 300.00  Sea Loft  [Borealis b1]
         Sold as:  Ocean Loft
         Pay:      300.00 at booking
         Beds:     2 single
         Cancel:   free at any time
         Buys:     a different room, for 30.00 more than choice 1
      3. EUR 310.00  Ocean Loft  [Borealis b2]
         Pay:      310.00 at booking
         Beds:     "King or twin" (unclear, so this room wasn't compared)
         Cancel:   free at any time
         Buys:     a room that may differ, for 40.00 more than choice 1
      4. EUR 320.00  Loft or Studio  [Borealis b3]
         Pay:      320.00 at booking
         Beds:     "1 king" (unclear, so this room wasn't compared)
         Cancel:   free at any time
         Buys:     a room that may differ, for 50.00 more than choice 1

    """
}

test "a listed offer is a fallback for an unconfirmed one of its entry" {
  run = Search {
    atlas: [offers(false, [Atlas { room: "Loft with Sea View", price: 150 }]), gone()],
    borealis: [rates(true, [Borealis { room: "Ocean Loft", price: 300 }])],
    rooms: my_rooms,
  }.run()

  expect run.exit_code == 3 and choices(run) == ["Atlas a1", "Borealis b1"]
  expect run.stdout.count("  Sea Loft  [") == 2
  expect run.stdout.count("Status:") == 1 and run.stdout.contains("Status:   unconfirmed\n  2. ")
  expect run.stdout.ends_with("Buys:     a fallback, for 150.00 more than choice 1\n")
}

// ## Rooms that the list lacks

test "the rooms that the list lacks come last, each once, if they have a current, priced offer" {
  changes = [
    Atlas { id: "a1", room: "Double Room", price: 270 }.change(1),
    Atlas { id: "a2", room: "King Room", price: 285 }.change(2),
    Atlas { id: "a3", room: "Attic", price: 290 }.change(3),
    atlas_withdrawn(4, "a3"),
  ]
  listed = [
    Borealis { id: "b1", room: "Double Room", price: 300 },
    Borealis { id: "b2", room: " DOUBLE ROOM ", price: 310 },
    Borealis { id: "b3", room: "Cellar", price: 320, currency: "USD" },
  ]
  run = Search {
    atlas: [news(true, changes)],
    borealis: [rates(true, listed)],
    rooms: my_rooms,
  }.run()

  expect run.exit_code == 0 and choices(run) == ["Atlas a1", "Atlas a2"]
  expect run.stdout.cut_text("Buys:     ").1 == """
    a room that may differ, for 15.00 more than choice 1

    Couldn't be compared
      Borealis b3: it has an amount in USD

    Not in the room list
      H1 Atlas: "king room"
      H1 Borealis: "double room"

    """
}

test "the list needs a room's whole name, even with the beds that it repeats" {
  a1 = Atlas { room: "Loft with Sea View, 1 King Bed" }
  run = compare([a1], [Borealis { room: "Ocean Loft" }], my_rooms)
  expect choices(run) == ["Atlas a1", "Borealis b1"]
  expect run.stdout.ends_with("\n  H1 Atlas: \"loft with sea view, 1 king bed\"\n")
}

test "the list tells a combining accent from a plain accented letter" {
  rooms: Text = `[{"hotel": "H1", "room": "Garret", "atlas": ["Sótão"]}]`
  (room, is_listed) = each(("Sótão", true), ("So\u{301}ta\u{303}o", false))
  expect compare([Atlas { room }], [], rooms).stdout.contains("Garret") == is_listed
}

// ## Lists that are refused

test "a bad list is refused before any call, with the file's name and what's wrong" {
  (entry, message) = each(
    (
      `{"hotel": "H1", "room": "Attic", "borealis": ["ocean  LOFT"]}`,
      `two entries for H1 both have the Borealis name "ocean loft"`,
    ),
    (
      `{"hotel": "H1", "room": "sea loft", "atlas": ["Attic"]}`,
      `two entries for H1 are both named "sea loft"`,
    ),
    (`{"hotel": "H1", "room": "Attic", "atlas": [" "]}`, "can't be blank"),
    (`{"hotel": "H1", "room": "Attic", "boreallis": ["Attic"]}`, "boreallis"),
  )
  with_suppliers(() => {
    write_file("rooms.json", my_rooms_and(entry))
    expect_list_refused(message)
  })
}

test "a list that doesn't exist is refused before any call" {
  with_suppliers(() => expect_list_refused("no such file"))
}

fn expect_list_refused(message: Str) {
  since = checkpoint()
  run = run_command("{june_trip} --rooms rooms.json")
  expect run.exit_code == 2 and run.stdout == ""
  expect run.stderr.contains("rooms.json") and run.stderr.contains(message)
  expect since.outgoing_calls("GET").is_empty() and since.outgoing_calls("POST").is_empty()
}

test "a name may come again in its entry, under the other supplier or at another hotel" {
  entry = each(
    `{"hotel": "H1", "room": "Attic", "atlas": ["Ocean Loft", "ocean loft"]}`,
    `{"hotel": "H2", "room": "Sea Loft", "borealis": ["Ocean Loft"]}`,
  )
  expect compare_lofts("H1", my_rooms_and(entry)) == compare_lofts("H1", my_rooms)
}
