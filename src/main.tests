// These tests follow one whole search through the real main, on a simulated network and clock that
// begins on 2027-03-01. The tests of single subjects are in searches/.
import server/scenarios {
  Behavior, CommandResult, FakeResponse, PeerRequest, Peers, checkpoint, run_command, set_peer,
  set_peer_behavior,
}
import ./samples { atlas_news, atlas_withdrawn, borealis_snapshot }
import ./searches/fakes { Atlas, Borealis, with_suppliers }

with scenarios

// ## The fake suppliers

// Each supplier first lists a bargain that beats everything else, and takes it back later. Atlas
// also raises a price. They get one step further at each poll. `junk` is added to every reply's
// changes or rates.
shared type Suppliers { atlas_polls: Int = 0, borealis_polls: Int = 0, junk: List<Text> = [] }

Suppliers is Peers {
  fn respond(edit self, request: PeerRequest) -> FakeResponse {
    expect request.header("authorization") == "Bearer {request.peer}-token"
    match request.route {
      ["POST", "searches"] => {
        expect request.text_at("city") == "Lisbon" and request.text_at("check_out") == "2027-04-01"
        FakeResponse { status: 201, body: `{"id": "s1"}` }
      }
      ["GET", "searches", "s1", "changes"] => {
        @atlas_polls += 1
        after = request.query.get("after")?.to_int() else panic("Atlas needs `after`")
        known = atlas_changes().first_items(@atlas_polls)
        FakeResponse {
          body: atlas_news(known.size == atlas_changes().size, known[after..] + @junk),
        }
      }
      ["GET", "availability"] => {
        @borealis_polls += 1
        FakeResponse { body: borealis_list(@borealis_polls, @junk) }
      }
      else => FakeResponse { status: 404 }
    }
  }
}

with Peers = Suppliers {}

// It comes to 330.00 + 19.80 of VAT + 12.00 at the hotel.
const a1 = Atlas {
  room: "DLX KNG",
  beds: "King",
  board: "BB",
  extras: ["wifi"],
  price: 330,
  first_night: 100,
  child_rates: [`{"min_age": 0, "max_age": 11, "per_night": 10.50}`],
  taxes: [
    `{"name": "VAT", "percent": 6, "due": "at_booking"}`,
    `{"name": "city tax", "amount": 2, "per": "guest_night", "min_age": 13, "due": "at_hotel"}`,
  ],
  rules: [
    `{"from": {"days_before": 2, "at": "18:00"}, "penalty": {"nights": 1}}`,
    `{"from": {"days_before": 0, "at": "18:00"}, "penalty": {"percent": 100}}`,
  ],
}

// The same room. It comes to 340.00 + 12.00 at the hotel.
const b1 = Borealis {
  room: "Deluxe Room",
  beds: "1 king bed",
  meal_plan: "Breakfast included",
  amenities: ["Free WiFi"],
  price: 340,
  children: `{"freeUnder": 3, "maxAge": 15, "centsPerNight": 1200}`,
  fees: [
    `{"label": "Tourist tax", "price": {"cents": 200, "currency": "EUR"}, "basis": "perPersonPerNight", "fromAge": 13, "payAtProperty": true}`,
  ],
  cancellation: `{"type": "schedule", "penalties": [{"from": "2027-03-27T19:00:00+01:00", "cents": 10000}]}`,
}

fn atlas_changes() -> List<Text> {
  a2 = Atlas { ..a1, id: "a2", board: "HB" }
  [
    Atlas { ..a1, id: "bargain", price: 240, first_night: 10 }.change(1),
    a1.change(2),
    a2.change(3),
    atlas_withdrawn(4, "bargain"),
    Atlas { ..a2, price: 380 }.change(5),
  ]
}

fn borealis_list(polls: Int, junk: [Text]) -> Text {
  if polls > 2 { return borealis_snapshot(2, "complete", [b1.rate()] + junk) }
  borealis_snapshot(1, "searching", [Borealis { ..b1, id: "bargain", price: 9 }.rate()] + junk)
}

fn Suppliers.add_junk(edit self, entry: Str) { @junk.push(entry) }

// ## The whole search

const trip = "Lisbon --check-in 2027-03-29 --check-out 2027-04-01"

// Borealis's b1 has pushed out Atlas's a1, which is the same room on no better terms for 361.80.
const whole_list = """
  Lisbon, 2027-03-29 to 2027-04-01, for 2 adults
  Atlas finished.
  Borealis finished.
  Worth a look: 2 of 3 offers.

  Hotel Miramar (H1)
    1. EUR 352.00  Deluxe Room  [Borealis b1]
       Pay:      340.00 at booking, 12.00 at the hotel (Tourist tax)
       Beds:     1 king
       Includes: breakfast, wifi
       Cancel:   free, then 100.00 from 2027-03-27 18:00 UTC
    2. EUR 414.80  DLX KNG  [Atlas a2]
       Pay:      402.80 at booking, 12.00 at the hotel (city tax)
       Beds:     1 king
       Includes: breakfast, dinner, wifi
       Cancel:   free, then 100.00 from 2027-03-27 18:00 UTC, then non-refundable from 2027-03-29 17:00 UTC
       Buys:     dinner, for 62.80 more than choice 1
       Gives up: cheaper cancellation from 2027-03-29 17:00 UTC

  """

test "it merges both suppliers' last word, and stops as soon as both have finished" {
  with_suppliers(() => {
    start = Clock.now()
    expect run_command(trip) == CommandResult { stdout: whole_list }
    expect Clock.now() - start < 3s
  })
}

test "a withdrawn offer hides no other, even if every reply has an entry that can't be read" {
  with_suppliers(() => {
    Peers.add_junk("null")
    run = run_command("{trip} --deadline 5s")
    expect run.exit_code == 3 and run.stdout.contains("may be incomplete")

    // Neither bargain is there. Both suppliers are unconfirmed, so b1 doesn't push out a1.
    expect run.stdout.cut_text("Worth a look: ").1 == """
      3 of 3 offers.

      Hotel Miramar (H1)
        1. EUR 352.00  Deluxe Room  [Borealis b1]
           Pay:      340.00 at booking, 12.00 at the hotel (Tourist tax)
           Beds:     1 king
           Includes: breakfast, wifi
           Cancel:   free, then 100.00 from 2027-03-27 18:00 UTC
           Status:   unconfirmed
        2. EUR 361.80  DLX KNG  [Atlas a1]
           Pay:      349.80 at booking, 12.00 at the hotel (city tax)
           Beds:     1 king
           Includes: breakfast, wifi
           Cancel:   free, then 100.00 from 2027-03-27 18:00 UTC, then non-refundable from 2027-03-29 17:00 UTC
           Status:   unconfirmed
           Buys:     a fallback, for 9.80 more than choice 1
           Gives up: cheaper cancellation from 2027-03-29 17:00 UTC
        3. EUR 414.80  DLX KNG  [Atlas a2]
           Pay:      402.80 at booking, 12.00 at the hotel (city tax)
           Beds:     1 king
           Includes: breakfast, dinner, wifi
           Cancel:   free, then 100.00 from 2027-03-27 18:00 UTC, then non-refundable from 2027-03-29 17:00 UTC
           Status:   unconfirmed
           Buys:     a fallback, dinner, for 62.80 more than choice 1
           Gives up: cheaper cancellation from 2027-03-29 17:00 UTC

      """
  })
}

test "children are counted in the totals" {
  with_suppliers(() => {
    run = run_command("{trip} --child 4 --child 8")
    expect run.stdout.contains("1. EUR 424.00  Deluxe Room") and run.stdout.contains("2 of 3")
  })
}

// ## Slow and failing suppliers

test "a supplier that hangs or fails costs neither the deadline nor the other's offers" {
  with_suppliers(() => {
    set_peer("borealis", each(:stall, :down, :drop, :status(503), :status(401)))
    start = Clock.now()
    run = run_command("{trip} --deadline 4s")
    expect Clock.now() - start < 4.1s
    expect run.exit_code == 3 and run.stderr == ""
    expect run.stdout.contains("may be incomplete") and run.stdout.contains("1. EUR 361.80")
  })
}

test "the deadline cuts both suppliers short, and what they had so far is shown" {
  with_suppliers(() => {
    run = run_command("{trip} --deadline 700ms")
    expect run.exit_code == 3
    expect run.stdout.contains("Atlas hadn't finished by the deadline.\n")
    expect run.stdout.contains("1. EUR 21.00  Deluxe Room  [Borealis bargain]")
  })
}

test "a supplier that takes 11 s to answer is heard" {
  with_suppliers(() => {
    list = borealis_snapshot(1, "complete", [b1.rate()])
    set_peer_behavior("borealis", Behavior { body: list, delay: 11s })
    expect run_command(trip) == CommandResult { stdout: whole_list }
  })
}

type Seconds = Int where 1 <= it <= 120

test "however slow a supplier is, a long enough deadline lets it finish" (seconds: Seconds) {
  // This one reply suits every call to either supplier.
  body = `{"id": "s1", "done": true, "changes": [], "revision": 1, "status": "complete", "properties": []}`
  with_suppliers(() => {
    set_peer_behavior(each("atlas", "borealis"), Behavior { body, delay: 1s * seconds })
    expect run_command("{trip} --deadline {5 * seconds}s").exit_code == 0
  })
}

test "a supplier that asks for a wait gets it" {
  with_suppliers(() => {
    set_peer_behavior("borealis", Behavior {
      response: :status(429),
      headers: [("retry-after", "4")],
    })

    since = checkpoint()
    expect run_command("{trip} --deadline 10s").exit_code == 3
    expect since.outgoing_calls("GET /availability").size == 3
  })
}

test "with no word from either supplier, it fails" {
  with_suppliers(() => {
    set_peer("atlas", :status(401))
    set_peer("borealis", :down)
    expect run_command("{trip} --deadline 2s").exit_code == 1
  })
}

test "whatever fails, the list is either the whole one or is marked as incomplete" {
  with_suppliers(() => {
    run = simulate(() => run_command(trip))
    match run.exit_code {
      0 => expect run.stdout == whole_list
      1 | 3 => expect run.stdout.contains("may be incomplete")
      // The simulation also kills the command, or sends it SIGTERM.
      137 | 143 =>
        expect whole_list.starts_with(run.stdout) or run.stdout.contains("may be incomplete")
      else => panic("it exited with {run.exit_code}")
    }
  })
}

test "flaky suppliers give the same list in the end" {
  with_suppliers(() => {
    set_peer("atlas", :flaky(30))
    set_peer("borealis", :flaky(30))
    expect simulate(only: [], () => run_command("{trip} --deadline 1h")).stdout == whole_list
  })
}

// ## The command line

test "a bad command line or setting is refused before any call" {
  with_suppliers(() => {
    since = checkpoint()
    arguments: Text = each(
      "Lisbon --check-in 2027-03-29 --check-out 2027-03-29",
      "Lisbon --check-in 2027-02-30 --check-out 2027-03-29",
      "{trip} --adults 0",
      "{trip} --child 18",
      "{trip} --currency euro",
      "{trip} --deadline 0s",
      "ATLAS_URL=nowhere {trip}",
      "BOREALIS_TOKEN= {trip}",
    )
    run = run_command(arguments)
    expect run.exit_code == 2 and run.stdout == ""
    expect since.outgoing_calls("GET").is_empty() and since.outgoing_calls("POST").is_empty()
  })
}
