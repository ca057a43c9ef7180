// Values that several modules' tests share.
import json
import time
import ./cancellation { Policy, Step }
import ./money { Cents }
import ./offer { Hotel, Offer }
import ./price { Price }
import ./room { Room }
import ./stay { ChildAge, Stay }
import ./tradeoff { Advantage }

pub fn date(text: Str) -> time.Date { time.Date.parse(text) else panic("a test's date is valid") }

// Three nights for two adults.
pub fn stay_with(child_ages: List<ChildAge>) -> Stay {
  Stay {
    city: "Lisbon",
    check_in: date("2027-03-29"),
    check_out: date("2027-04-01"),
    adults: 2,
    child_ages,
    currency: "EUR",
  }
}

// A stay for a test to draw. It always begins on 2027-03-29.
pub data Trip { nights: Nights, adults: Party, child_ages: ChildAges, currency: Coin }
pub type Nights = Int where 1 <= it <= 4
pub type Party = Int where 1 <= it <= 3
pub type ChildAges = List<ChildAge> where it.size <= 3

pub table Coin | code: Str | places: Int {
  euro         | "EUR"     | 2
  yen          | "JPY"     | 0
  dinar        | "KWD"     | 3
}

pub fn Trip.stay(self) -> Stay {
  Stay {
    ..stay_with(@child_ages),
    check_out: date(["2027-03-30", "2027-03-31", "2027-04-01", "2027-04-02"][@nights - 1]),
    adults: u16(@adults),
    currency: @currency.code,
  }
}

// An amount for a test to draw, in the currency's smallest unit.
pub type Minor = Int where 0 <= it <= 99_999

pub fn day(number: Int) -> Moment { date("2027-03-01").start_of_day() + 24h * number }

// Each pair is a day and the penalty from that day on.
pub fn policy(steps: [(Int, Cents)]) -> Policy {
  Policy { steps: steps.map(((number, penalty)) => Step { from: day(number), penalty }) }
}

// A king room with nothing included, which is free to cancel.
pub fn king(id: Str, total: Cents) -> Offer {
  Offer {
    supplier: :atlas,
    id,
    hotel: Hotel { code: "H1", name: "Miramar" },
    room: Room("Deluxe", "1 king"),
    perks: [],
    price: Price { total, at_hotel: 0 },
    policy: policy([]),
  }
}

pub fn listed(take room: Room, own_name: Text?) -> Room {
  room.list_as(own_name)
  room
}

// What it buys to pay more for `room` than for `rival`, with all else equal.
pub fn gains_over(room: Room, rival: Room) -> List<Advantage>? {
  (dear, cheap) = (Offer { ..king("b", 120), room }, Offer { ..king("a", 100), room: rival })
  tradeoff.of(dear, [cheap], [], day(0))?.gains
}

pub fn moment(text: Str) -> Moment { time.parse(text) else panic("a test's time is valid") }

// For the sample stay, it comes to 330.00 + 19.80 of VAT + 12.00 at the hotel.
pub const atlas_details = """
  \{"hotel": \{"code": "H1", "name": "Miramar", "time_zone": "Europe/Lisbon"\},
   "room": "DLX KNG", "beds": "King", "board": "BB", "extras": ["wifi"], "currency": "EUR",
   "nightly_rates": [100.00, 110.00, 120.00],
   "child_rates": [\{"min_age": 0, "max_age": 11, "per_night": 10.50\}],
   "taxes": [\{"name": "VAT", "percent": 6, "due": "at_booking"\},
     \{"name": "city tax", "amount": 2, "per": "guest_night", "min_age": 13, "due": "at_hotel"\}],
   "cancellation": [\{"from": \{"days_before": 2, "at": "18:00"\}, "penalty": \{"nights": 1\}\},
     \{"from": \{"days_before": 0, "at": "18:00"\}, "penalty": \{"percent": 100\}\}]\}
  """

// The same room as in `atlas_details`. It comes to 340.00 + 12.00 at the hotel.
pub const borealis_rate = """
  \{"rateId": "b1", "roomName": "Deluxe Room", "bedding": "1 king bed",
   "mealPlan": "Breakfast included", "amenities": ["Free WiFi"],
   "price": \{"cents": 34000, "currency": "EUR"\},
   "children": \{"freeUnder": 3, "maxAge": 15, "centsPerNight": 1200\},
   "fees": [\{"label": "Tourist tax", "price": \{"cents": 200, "currency": "EUR"\},
     "basis": "perPersonPerNight", "fromAge": 13, "payAtProperty": true\}],
   "cancellation": \{"type": "schedule",
     "penalties": [\{"from": "2027-03-27T19:00:00+01:00", "cents": 10000\}]\}\}
  """

pub fn atlas_offered(number: Int, id: Str, details: Str = atlas_details) -> Text {
  json.object()
    .put("type", "offer")
    .put("number", number)
    .put("id", id)
    .raw("terms", details)
    .finish()
}

pub fn atlas_withdrawn(number: Int, id: Str) -> Text {
  json.object().put("type", "withdrawal").put("number", number).put("id", id).finish()
}

pub fn atlas_news(done: Bool, changes: [Text]) -> Text {
  "\{\"done\": {done}, \"changes\": [{changes.join(", ")}]\}"
}

pub fn borealis_snapshot(revision: Int, status: Str, rates: [Text], code: Str = "H1") -> Text {
  hotel =
    json.object().put("code", code).put("name", "Hotel Miramar").raw_list("rates", rates).finish()
  "\{\"revision\": {revision}, \"status\": \"{status}\", \"properties\": [{hotel}]\}"
}

// Gives every object an unknown field, and a null for each of the names that it lacks.
pub fn padded(source: Str, names: Str) -> Text {
  var tree = json.Tree.read_json(source) else panic("a test's JSON is valid")
  pad(edit tree, names)
  tree.json()
}

fn pad(edit tree: json.Tree, names: Str) {
  match edit tree {
    :list(items) => for edit item in items { pad(edit item, names) }
    :object(fields) => fields.value.edit_each((_, value) => pad(edit value, names))
    else => return
  }

  _ = tree.put("note", :text("x"))
  for name in names.words() {
    if tree.get(name) is none { _ = tree.put(name, :null) }
  }
}
