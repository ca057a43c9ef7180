import ./offer { Hotel }
import ./perks { Perk }
import ./room { Room }
import ./samples { day, king, listed, policy }

fn kept(offers: [Offer], unconfirmed: [Supplier] = []) -> List<Text> {
  worthwhile(offers, unconfirmed, day(0)).map(offer => offer.id)
}

test "the same room at a higher price is dropped, whichever came first" {
  expect kept([king("cheap", 100), king("dear", 101)]) == ["cheap"]
  expect kept([king("dear", 101), king("cheap", 100)]) == ["cheap"]
}

test "of two equal offers, just the first is kept" {
  expect kept([king("a", 100), king("b", 100)]) == ["a"]
  expect kept([]) == []
}

test "a dearer offer stays if it's better or different in any one way" {
  cheap = Offer { ..king("cheap", 100), policy: policy([(5, 100)]) }
  dear = Offer { ..king("dear", 200), policy: cheap.policy }
  better = each(
    Offer { ..dear, perks: [:breakfast] },
    Offer { ..dear, policy: policy([(6, 200)]) },
    Offer { ..dear, policy: policy([(1, 99)]) },
    Offer { ..dear, room: Room("Deluxe", "2 singles") },
    Offer { ..dear, hotel: Hotel { code: "H2", name: "Miramar" } },
  )
  expect kept([cheap, dear]) == ["cheap"]
  expect kept([cheap, better]) == ["cheap", "dear"]
}

test "rooms with unclear beds are all kept" {
  room = Room("Deluxe", "1 king or 2 singles")
  offers = [king("a", 50), Offer { ..king("b", 100), room }, Offer { ..king("c", 200), room }]
  expect kept(offers) == ["a", "b", "c"]
}

test "choices are grouped by the hotel's code, with the cheapest first" {
  other = Hotel { code: "H2", name: "Miramar" }
  offers = [
    Offer { ..king("a", 300), perks: [:breakfast] },
    Offer { ..king("b", 150), hotel: other },
    Offer { ..king("c", 200), hotel: Hotel { code: "H1", name: "Hotel Miramar" } },
    Offer { ..king("d", 250), hotel: other },
  ]
  ids = by_hotel(offers, [], day(0)).map(choices => choices.map(offer => offer.id).join(" "))
  expect ids == ["b", "c a"]
}

// ## A plain model, with few enough values that offers often tie

type Few = Int where 0 <= it <= 2

// `penalties` has one for each of days 0, 1 and 2. `entry` is the room list's entry that has its
// name.
data Sketch {
  supplier: Supplier,
  is_suite: Bool,
  entry: Few?,
  beds: Few,
  total: Few,
  has_breakfast: Bool,
  has_wifi: Bool,
  penalties: [Few; 3],
}

const unclear_beds = 2

fn Sketch.is_as_good_as(self, other: Sketch) -> Bool {
  @beds == other.beds
    and @beds != unclear_beds
    and @entry == other.entry
    and (@entry is not none or @is_suite == other.is_suite)
    and @total <= other.total
    and @has_breakfast >= other.has_breakfast
    and @has_wifi >= other.has_wifi
    and [0, 1, 2].all(number => @penalties[number] <= other.penalties[number])
}

fn Sketch.hides(self, other: Sketch, unconfirmed: [Supplier]) -> Bool {
  if unconfirmed.has(@supplier) and @supplier != other.supplier { return false }
  @is_as_good_as(other)
}

fn Sketch.offer(self, id: Str) -> Offer {
  var perks = List<Perk>()
  if @has_breakfast { perks.push(:breakfast) }
  if @has_wifi { perks.push(:wifi) }
  name = if @is_suite { "Suite" } else { "Deluxe" }
  room = Room(name, ["king", "2 singles", "king or twin"][@beds])
  Offer {
    ..king(id, @total),
    supplier: @supplier,
    room: listed(room, @entry.map(number => "Room {number}")),
    perks,
    policy: policy([(2, @penalties[2]), (0, @penalties[0]), (1, @penalties[1])]),
  }
}

test "the shortlist matches a model that compares every pair" (drawn: List<Sketch>) {
  // With one name and no room list, many more of them are for the same room.
  sketches = each(drawn, drawn.map(sketch => Sketch { ..sketch, is_suite: false, entry: none }))
  unconfirmed: List<Supplier> = each([], [:atlas], [:borealis], [:atlas, :borealis])
  var offers = List<Offer>(), expected = List<Text>()
  for i, sketch in sketches {
    offers.push(sketch.offer("{i}"))
    var is_beaten = false
    for j, rival in sketches {
      if rival.hides(sketch, unconfirmed) and (j < i or not sketch.hides(rival, unconfirmed)) {
        is_beaten = true
      }
    }

    if not is_beaten { expected.push("{i}") }
  }

  expect kept(offers, unconfirmed) == expected
}
