// The tests in this folder run the real main against two fake suppliers, on a simulated network and
// clock, with a file for each subject. This one has the offers and the suppliers that they share.
import json
import server/scenarios {
  CommandResult, FakeResponse, PeerRequest, Peers, peer_address, run_command, write_file,
}
import ../main
import ../samples { atlas_news, atlas_offered, borealis_snapshot }

// ## Offers

// A test gives just the fields that it's about. By default, both suppliers offer the same room for
// three nights, with no meals and no taxes, and it's free to cancel. Children's rates, taxes, fees
// and cancellation are in the supplier's JSON, as SUPPLIERS.md gives it.
pub data Atlas {
  id: Text = "a1",
  hotel: Text = "H1",
  room: Text = "Standard",
  beds: Text = "1 king",
  board: Text = "RO",
  extras: List<Text> = [],
  currency: Text = "EUR",
  price: Int = 300,          // for the whole stay
  first_night: Int? = none,  // its share of the price, if that isn't a third
  child_rates: List<Text> = [],
  taxes: List<Text> = [],
  rules: List<Text> = [],
}

pub data Borealis {
  id: Text = "b1",
  room: Text = "Standard",
  beds: Text = "1 king",
  meal_plan: Text = "Room only",
  amenities: List<Text> = [],
  currency: Text = "EUR",
  price: Int = 330,
  children: Text = "null",
  fees: List<Text> = [],
  cancellation: Text = `{"type": "schedule", "penalties": []}`,
}

// The change that offers it.
pub fn Atlas.change(self, number: Int) -> Text {
  first = @first_night else (@price / 3)
  second = (@price - first) / 2
  hotel = json.object().put("code", @hotel).put("name", "Miramar").put("time_zone", "Europe/Lisbon")
  details = json
    .object()
    .object("hotel", hotel)
    .put("room", @room)
    .put("beds", @beds)
    .put("board", @board)
    .put("extras", @extras)
    .put("currency", @currency)
    .ints("nightly_rates", [first, second, @price - first - second])
    .raw_list("child_rates", @child_rates)
    .raw_list("taxes", @taxes)
    .raw_list("cancellation", @rules)
  atlas_offered(number, @id, details.finish())
}

pub fn Borealis.rate(self) -> Text {
  json.object()
    .put("rateId", @id)
    .put("roomName", @room)
    .put("bedding", @beds)
    .put("mealPlan", @meal_plan)
    .put("amenities", @amenities)
    .object("price", json.object().put("cents", 100 * @price).put("currency", @currency))
    .raw("children", @children)
    .raw_list("fees", @fees)
    .raw("cancellation", @cancellation)
    .finish()
}

// ## Replies

pub fn started() -> FakeResponse { FakeResponse { body: `{"id": "s1"}` } }

// Atlas's reply, with the changes as they're written.
pub fn news(done: Bool, changes: [Text]) -> FakeResponse {
  FakeResponse { body: atlas_news(done, changes) }
}

// Atlas's reply, with the offers numbered from 1.
pub fn offers(done: Bool, offered: [Atlas]) -> FakeResponse {
  news(done, List.filled_by(offered.size, at => offered[at].change(at + 1)))
}

// Borealis's reply.
pub fn rates(done: Bool, listed: [Borealis], revision: Int = 1, hotel: Str = "H1") -> FakeResponse {
  status = if done { "complete" } else { "searching" }
  FakeResponse { body: borealis_snapshot(revision, status, listed.map(each => each.rate()), hotel) }
}

pub fn gone() -> FakeResponse { FakeResponse { status: 410 } }
pub fn server_error() -> FakeResponse { FakeResponse { status: 500 } }

// ## Running a search

// Each list has a supplier's replies. It gives them in turn, and then keeps giving the last.
pub data Search {
  atlas_start: List<FakeResponse> = [started()],
  atlas: List<FakeResponse>,
  borealis: List<FakeResponse>,
  deadline: Duration = 2s,
  rooms: Text? = none,  // the room list
  options: Text = "",
}

shared type Scripted { search: Search }

Scripted is Peers {
  fn respond(edit self, request: PeerRequest) -> FakeResponse {
    edit replies = match request.route {
      ["POST", "searches"] => @search.atlas_start
      _ if request.peer == "atlas" => @search.atlas
      else => @search.borealis
    }

    if replies.size > 1 { replies.remove(0) } else { replies[0] }
  }
}

pub const june_trip = "Lisbon --check-in 2035-06-10 --check-out 2035-06-13"

pub fn Search.run(self) -> CommandResult {
  var run = CommandResult {}
  with Peers = Scripted { search: self } {
    with_suppliers(() => {
      var arguments = "{june_trip} --deadline {@deadline} {@options}"
      if @rooms is some(list) {
        write_file("rooms.json", list)
        arguments.add(" --rooms rooms.json")
      }

      run = run_command(arguments)
    })
  }

  run
}

// Both suppliers finish with their first reply.
pub fn compare(atlas: [Atlas], borealis: [Borealis], rooms: Text? = none) -> CommandResult {
  Search { atlas: [offers(true, atlas)], borealis: [rates(true, borealis)], rooms }.run()
}

// Sets the command up to call whichever provider of Peers the test has.
pub fn with_suppliers(scene: fn()) {
  variables: [Str] = [
    "ATLAS_URL={peer_address("atlas")}",
    "ATLAS_TOKEN=atlas-token",
    "BOREALIS_URL={peer_address("borealis")}",
    "BOREALIS_TOKEN=borealis-token",
  ]
  scenarios.run(main.main, autostart: false, settings: variables, scene)
}

// Each choice's supplier and id, in order.
pub fn choices(run: CommandResult) -> List<Text> {
  run.stdout.lines().filter_map(line => line.cut('[').1.map(rest => Text(rest.trim_suffix("]"))))
}
