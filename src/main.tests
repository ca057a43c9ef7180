// These tests run the real main against two fake suppliers, on a simulated network and clock. Each
// test begins on 2027-03-01.
import server/scenarios {
  Behavior, CommandResult, FakeResponse, PeerRequest, Peers, checkpoint, run_command, set_peer,
  set_peer_behavior, write_file,
}
import ./offer { Supplier }
import ./samples {
  atlas_news, atlas_offered, atlas_terms, atlas_withdrawn, borealis_snapshot, borealis_terms,
}

import ./searches/fakes { with_suppliers }

with scenarios

// ## The fake suppliers

// Each supplier first lists a bargain that beats everything else, and takes it back later. Atlas
// also raises a price. They get one step further at each poll. `junk` is added to every reply's
// changes or rates.
shared type Suppliers { atlas_polls: Int = 0, borealis_polls: Int = 0, junk: List<Text> = [] }

Suppliers is Peers {
  fn respond(edit self, request: PeerRequest) -> FakeResponse {
    expect request.header("authorization") == "Bearer {request.peer}-token"
    match request.route {
      ["POST", "searches"] => {
        expect request.text_at("city") == "Lisbon" and request.text_at("check_out") == "2027-04-01"
        FakeResponse { status: 201, body: `{"id": "s1"}` }
      }
      ["GET", "searches", "s1", "changes"] => {
        @atlas_polls += 1
        after = request.query.get("after")?.to_int() else panic("Atlas needs `after`")
        known = atlas_changes().first_items(@atlas_polls)
        FakeResponse {
          body: atlas_news(known.size == atlas_changes().size, known[after..] + @junk),
        }
      }
      ["GET", "availability"] => {
        @borealis_polls += 1
        FakeResponse { body: borealis_list(@borealis_polls, @junk) }
      }
      else => FakeResponse { status: 404 }
    }
  }
}

with Peers = Suppliers {}

fn atlas_changes() -> List<Text> {
  bargain = atlas_terms.replace("100.00", "10.00")
  half_board = atlas_terms.replace("BB", "HB")
  [
    atlas_offered(1, "bargain", bargain),
    atlas_offered(2, "a1"),
    atlas_offered(3, "a2", half_board),
    atlas_withdrawn(4, "bargain"),
    atlas_offered(5, "a2", half_board.replace("120.00", "170.00")),
  ]
}

fn borealis_list(polls: Int, junk: [Text]) -> Text {
  if polls > 2 {
    return borealis_snapshot(2, "complete", [Text(borealis_terms)] + junk)
  }

  bargain = borealis_terms.replace("b1", "bargain").replace("34000", "900")
  borealis_snapshot(1, "searching", [bargain] + junk)
}

fn Suppliers.add_junk(edit self, entry: Str) { @junk.push(entry) }

const trip = "Lisbon --check-in 2027-03-29 --check-out 2027-04-01"

// Borealis's b1 has pushed out Atlas's a1, which is the same room on no better terms for 361.80.
const whole_list = """
  Lisbon, 2027-03-29 to 2027-04-01, for 2 adults
  Atlas finished.
  Borealis finished.
  Worth a look: 2 of 3 offers.

  Hotel Miramar (H1)
    1. EUR 352.00  Deluxe Room  [Borealis b1]
       Pay:      340.00 at booking, 12.00 at the hotel (Tourist tax)
       Beds:     1 king
       Includes: breakfast, wifi
       Cancel:   free, then 100.00 from 2027-03-27 18:00 UTC
    2. EUR 414.80  DLX KNG  [Atlas a2]
       Pay:      402.80 at booking, 12.00 at the hotel (city tax)
       Beds:     1 king
       Includes: breakfast, dinner, wifi
       Cancel:   free, then 100.00 from 2027-03-27 18:00 UTC, then non-refundable from 2027-03-29 17:00 UTC
       Buys:     dinner, for 62.80 more than choice 1
       Gives up: cheaper cancellation from 2027-03-29 17:00 UTC

  """

// ## Tests

test "it merges both suppliers' last word, and stops as soon as both have finished" {
  with_suppliers(() => {
    start = Clock.now()
    expect run_command(trip) == CommandResult { stdout: whole_list }
    expect Clock.now() - start < 3s
  })
}

test "a withdrawn offer hides no other, even if every reply has an entry that can't be read" {
  with_suppliers(() => {
    Peers.add_junk("null")
    run = run_command("{trip} --deadline 5s")
    expect run.exit_code == 3 and run.stdout.contains("may be incomplete")

    // Neither bargain is there. Both suppliers are unconfirmed, so b1 doesn't push out a1.
    expect run.stdout.cut_text("Worth a look: ").1 == """
      3 of 3 offers.

      Hotel Miramar (H1)
        1. EUR 352.00  Deluxe Room  [Borealis b1]
           Pay:      340.00 at booking, 12.00 at the hotel (Tourist tax)
           Beds:     1 king
           Includes: breakfast, wifi
           Cancel:   free, then 100.00 from 2027-03-27 18:00 UTC
           Status:   unconfirmed
        2. EUR 361.80  DLX KNG  [Atlas a1]
           Pay:      349.80 at booking, 12.00 at the hotel (city tax)
           Beds:     1 king
           Includes: breakfast, wifi
           Cancel:   free, then 100.00 from 2027-03-27 18:00 UTC, then non-refundable from 2027-03-29 17:00 UTC
           Status:   unconfirmed
           Buys:     a fallback, for 9.80 more than choice 1
           Gives up: cheaper cancellation from 2027-03-29 17:00 UTC
        3. EUR 414.80  DLX KNG  [Atlas a2]
           Pay:      402.80 at booking, 12.00 at the hotel (city tax)
           Beds:     1 king
           Includes: breakfast, dinner, wifi
           Cancel:   free, then 100.00 from 2027-03-27 18:00 UTC, then non-refundable from 2027-03-29 17:00 UTC
           Status:   unconfirmed
           Buys:     a fallback, dinner, for 62.80 more than choice 1
           Gives up: cheaper cancellation from 2027-03-29 17:00 UTC

      """
  })
}

test "children are counted in the totals" {
  with_suppliers(() => {
    run = run_command("{trip} --child 4 --child 8")
    expect run.stdout.contains("1. EUR 424.00  Deluxe Room") and run.stdout.contains("2 of 3")
  })
}

test "a supplier that hangs or fails costs neither the deadline nor the other's offers" {
  with_suppliers(() => {
    set_peer("borealis", each(:stall, :down, :drop, :status(503), :status(401)))
    start = Clock.now()
    run = run_command("{trip} --deadline 4s")
    expect Clock.now() - start < 4.1s
    expect run.exit_code == 3 and run.stderr == ""
    expect run.stdout.contains("may be incomplete") and run.stdout.contains("1. EUR 361.80")
  })
}

test "the deadline cuts both suppliers short, and what they had so far is shown" {
  with_suppliers(() => {
    run = run_command("{trip} --deadline 700ms")
    expect run.exit_code == 3
    expect run.stdout.contains("Atlas hadn't finished by the deadline.\n")
    expect run.stdout.contains("1. EUR 21.00  Deluxe Room  [Borealis bargain]")
  })
}

test "a supplier that takes 11 s to answer is heard" {
  with_suppliers(() => {
    list = borealis_snapshot(1, "complete", [borealis_terms])
    set_peer_behavior("borealis", Behavior { body: list, delay: 11s })
    expect run_command(trip) == CommandResult { stdout: whole_list }
  })
}

type Seconds = Int where 1 <= it <= 120

test "however slow a supplier is, a long enough deadline lets it finish" (seconds: Seconds) {
  // This one reply suits every call to either supplier.
  body = `{"id": "s1", "done": true, "changes": [], "revision": 1, "status": "complete", "properties": []}`
  with_suppliers(() => {
    set_peer_behavior(each("atlas", "borealis"), Behavior { body, delay: 1s * seconds })
    expect run_command("{trip} --deadline {5 * seconds}s").exit_code == 0
  })
}

test "a supplier that asks for a wait gets it" {
  with_suppliers(() => {
    set_peer_behavior("borealis", Behavior {
      response: :status(429),
      headers: [("retry-after", "4")],
    })

    since = checkpoint()
    expect run_command("{trip} --deadline 10s").exit_code == 3
    expect since.outgoing_calls("GET /availability").size == 3
  })
}

test "with no word from either supplier, it fails" {
  with_suppliers(() => {
    set_peer("atlas", :status(401))
    set_peer("borealis", :down)
    expect run_command("{trip} --deadline 2s").exit_code == 1
  })
}

test "whatever fails, the list is either the whole one or is marked as incomplete" {
  with_suppliers(() => {
    run = simulate(() => run_command(trip))
    match run.exit_code {
      0 => expect run.stdout == whole_list
      1 | 3 => expect run.stdout.contains("may be incomplete")
      // The simulation also kills the command, or sends it SIGTERM.
      137 | 143 =>
        expect whole_list.starts_with(run.stdout) or run.stdout.contains("may be incomplete")
      else => panic("it exited with {run.exit_code}")
    }
  })
}

test "flaky suppliers give the same list in the end" {
  with_suppliers(() => {
    set_peer("atlas", :flaky(30))
    set_peer("borealis", :flaky(30))
    expect simulate(only: [], () => run_command("{trip} --deadline 1h")).stdout == whole_list
  })
}

test "a bad command line or setting is refused before any call" {
  with_suppliers(() => {
    since = checkpoint()
    arguments: Text = each(
      "Lisbon --check-in 2027-03-29 --check-out 2027-03-29",
      "Lisbon --check-in 2027-02-30 --check-out 2027-03-29",
      "{trip} --adults 0",
      "{trip} --child 18",
      "{trip} --currency euro",
      "{trip} --deadline 0s",
      "ATLAS_URL=nowhere {trip}",
      "BOREALIS_TOKEN= {trip}",
    )
    run = run_command(arguments)
    expect run.exit_code == 2 and run.stdout == ""
    expect since.outgoing_calls("GET").is_empty() and since.outgoing_calls("POST").is_empty()
  })
}

// ## Suppliers that follow a script

// Each gives its replies in turn, and then keeps giving the last.
shared type Scripted { atlas: List<FakeResponse>, borealis: List<FakeResponse> }

Scripted is Peers {
  fn respond(edit self, request: PeerRequest) -> FakeResponse {
    if request.route is ["POST", "searches"] { return FakeResponse { body: `{"id": "s1"}` } }
    edit replies = if request.peer == "atlas" { @atlas } else { @borealis }
    if replies.size > 1 { replies.remove(0) } else { replies[0] }
  }
}

fn run_script(
  atlas_replies: List<FakeResponse>,
  borealis_replies: List<FakeResponse>,
  rooms: Text? = none,
  deadline: Duration = 2s,
) -> CommandResult {
  var run = CommandResult {}
  with Peers = Scripted { atlas: atlas_replies, borealis: borealis_replies } {
    with_suppliers(() => {
      var arguments = "Lisbon --check-in 2035-06-10 --check-out 2035-06-13 --deadline {deadline}"
      if rooms is some(list) {
        write_file("rooms.json", list)
        arguments.add(" --rooms rooms.json")
      }

      run = run_command(arguments)
    })
  }

  run
}

fn news(done: Bool, changes: [Text]) -> FakeResponse {
  FakeResponse { body: atlas_news(done, changes) }
}

fn snapshot(status: Str, rates: [Text]) -> FakeResponse {
  FakeResponse { body: borealis_snapshot(1, status, rates) }
}

fn gone() -> FakeResponse { FakeResponse { status: 410 } }

// A standard room with a king, no meals and no taxes, which is free to cancel.
fn plain_offer(number: Int, id: Str, euros: Int) -> Text {
  terms = """
    \{"hotel": \{"code": "H1", "name": "Miramar", "time_zone": "Europe/Lisbon"\},
     "room": "Standard", "beds": "1 king", "board": "RO", "currency": "EUR",
     "nightly_rates": [{euros}, 0, 0], "taxes": [], "cancellation": []\}
    """
  atlas_offered(number, id, terms)
}

// The same room at Borealis, for 300.00.
const b1: Text = """
  \{"rateId": "b1", "roomName": "Standard", "bedding": "1 king", "mealPlan": "Room only",
   "price": \{"cents": 30000, "currency": "EUR"\}, "fees": [],
   "cancellation": \{"type": "schedule", "penalties": []\}\}
  """

fn run_against_b1(atlas_replies: List<FakeResponse>) -> CommandResult {
  run_script(atlas_replies, [snapshot("complete", [b1])])
}

// Each choice's supplier and id, in order.
fn choices(run: CommandResult) -> List<Text> {
  run.stdout.lines().filter_map(line => line.cut('[').1.map(rest => Text(rest.trim_suffix("]"))))
}

test "a supplier that breaks doesn't cost the other's offer" {
  trouble = each(gone(), news(false, [`{"type": "withdrawal", "id": "a1"}`]), FakeResponse {
    body: `{"done": "yes", "changes": []}`,
  })

  run = run_against_b1([
    news(false, [plain_offer(1, "a1", 150), plain_offer(2, "a2", 180)]),
    trouble,
  ])
  expect run.exit_code == 3 and run.stdout.contains("Worth a look: 2 of 3 offers.")
  expect run.stdout.cut_text("(H1)\n").1 == """
      1. EUR 150.00  Standard  [Atlas a1]
         Pay:      150.00 at booking
         Beds:     1 king
         Cancel:   free at any time
         Status:   unconfirmed
      2. EUR 300.00  Standard  [Borealis b1]
         Pay:      300.00 at booking
         Beds:     1 king
         Cancel:   free at any time
         Buys:     a fallback, for 150.00 more than choice 1

    """
}

test "a supplier that's still searching, or that finished after some trouble, hides the other's offer" {
  (later, code) = each(
    (List.filled(1, news(false, [])), 3),
    (List.filled(1, FakeResponse { status: 500 }) + [news(true, [])], 0),
  )
  run = run_against_b1([news(false, [plain_offer(1, "a1", 150)])] + later)
  expect run.exit_code == code and choices(run) == ["Atlas a1"]
  expect not run.stdout.contains("Status:")
}

test "a fallback comes first among what a choice buys" {
  a1 = plain_offer(1, "a1", 330).replace(`"RO"`, `"BB"`)
  run = run_script([news(true, [a1])], [snapshot("searching", [b1]), snapshot("expired", [b1])])
  expect run.exit_code == 3 and choices(run) == ["Borealis b1", "Atlas a1"]
  expect run.stdout.count("Status:") == 1 and run.stdout.contains("Status:   unconfirmed\n  2. ")
  expect run.stdout.contains("Buys:     a fallback, breakfast, for 30.00 more than choice 1")
}

test "an unconfirmed offer loses a tie, unless the other is unconfirmed too" {
  atlas_replies = [news(false, [plain_offer(1, "a1", 300)]), gone()]
  expect choices(run_against_b1(atlas_replies)) == ["Borealis b1"]

  run = run_script(atlas_replies, [snapshot("searching", [b1]), gone()])
  expect choices(run) == ["Atlas a1", "Borealis b1"]
  expect run.stdout.count("Status:   unconfirmed") == 2
  expect run.stdout.contains("Buys:     a fallback, for the same price as choice 1")
}

// Atlas's change 1 offers a1 at 150.00, and its next reply is its last.
fn run_after_a1(changes: [Text]) -> CommandResult {
  run_against_b1([news(false, [plain_offer(1, "a1", 150)]), news(true, changes)])
}

test "an offer and its withdrawal with the same number set the offer aside" {
  run = run_after_a1([atlas_withdrawn(1, "a1")])
  expect choices(run) == ["Borealis b1"] and run.exit_code == 0
  expect run.stdout.ends_with(
    "Couldn't be compared\n  Atlas a1: it has two different changes numbered 1\n"
  )
}

test "a higher-numbered change settles a conflict, and a true repeat isn't one" {
  (changes, total) = each(
    (List.filled(1, atlas_withdrawn(1, "a1")) + [plain_offer(2, "a1", 160)], "160.00"),
    (List.filled(1, plain_offer(1, "a1", 150)), "150.00"),
  )
  run = run_after_a1(changes)
  expect choices(run) == ["Atlas a1"] and run.stdout.contains("1. EUR {total}  Standard")
  expect run.exit_code == 0 and not run.stdout.contains("Couldn't be compared")
}

// ## Rooms' names

fn named_offer(number: Int, name: Str, euros: Int) -> Text {
  plain_offer(number, "a{number}", euros).replace("Standard", name)
}

fn named_rate(id: Str, name: Str, euros: Int) -> Text {
  b1.replace("b1", id).replace("30000", "{euros}00").replace("Standard", name)
}

fn run_finished(changes: [Text], rates: [Text], rooms: Text?) -> CommandResult {
  run_script([news(true, changes)], [snapshot("complete", rates)], rooms)
}

// ## A supplier that stops answering

fn late(take reply: FakeResponse, delay: Duration) -> FakeResponse {
  reply.delay_ms = delay.ms()
  reply
}

fn no_reply() -> FakeResponse { late(news(false, []), 1h) }

// Atlas sends a1 at 150.00 and isn't done. Borealis finishes with b1 at 330.00.
fn run_until(deadline: Duration, next_reply: FakeResponse) -> CommandResult {
  run_script(
    [news(false, [plain_offer(1, "a1", 150)]), next_reply],
    [snapshot("complete", [named_rate("b1", "Standard", 330)])],
    deadline: deadline,
  )
}

fn expect_fallback(run: CommandResult, silent: Str, shown: List<Text>) {
  expect run.exit_code == 3 and choices(run) == shown
  expect run.stdout.contains(
    "\n{silent} hadn't finished by the deadline: no response arrived in time\n"
  )
  expect run.stdout.count("Status:") == 1 and run.stdout.contains("Status:   unconfirmed\n  2. ")
  expect run.stdout.ends_with("Buys:     a fallback, for 180.00 more than choice 1\n")
}

test "Atlas's offer doesn't hide Borealis's once Atlas has hung" {
  run = run_until(each(4s, 8s, 10.5s, 12s), no_reply())
  expect_fallback(run, "Atlas", ["Atlas a1", "Borealis b1"])
}

test "Borealis's offer doesn't hide Atlas's once Borealis has hung" {
  run = run_script(
    [news(true, [plain_offer(1, "a1", 330)])],
    [snapshot("searching", [named_rate("b1", "Standard", 150)]), no_reply()],
    deadline: 4s,
  )
  expect_fallback(run, "Borealis", ["Borealis b1", "Atlas a1"])
}

test "a supplier isn't doubted for a short wait, for still searching or for finishing slowly" {
  (deadline, next_reply, code) =
    each((1.5s, no_reply(), 3), (4s, news(false, []), 3), (8s, late(news(true, []), 3s), 0))
  run = run_until(deadline, next_reply)
  expect run.exit_code == code and choices(run) == ["Atlas a1"]
  expect not run.stdout.contains("Status:")
}

test "a call has to wait for 2 s before its supplier is doubted" {
  (deadline, ending) = each((1999ms, "."), (2s, ": no response arrived in time"))
  run = run_script([news(true, [])], [no_reply()], deadline: deadline)
  expect run.stdout.contains("Borealis hadn't finished by the deadline{ending}\n")
}

// How a supplier answers one call, and after how many half seconds.
data Answer { halves: Halves, says: Says }
type Halves = Int where 0 <= it <= 7
type Says = searching | error | done
type Answers = List<Answer> where it.size <= 5
type DeadlineHalves = Int where 0 <= it <= 19

// The `slow` one offers the room at 150.00 with each of its answers, and hangs when they run out.
// Atlas's first answers are to the call that starts its search. The other finishes at 330.00.
shared type Uneven { slow: Supplier, answers: List<Answer> }

Uneven is Peers {
  fn respond(edit self, request: PeerRequest) -> FakeResponse {
    if request.peer != @slow.name { return offering(request, 330, true) }
    if @answers.is_empty() { return no_reply() }
    answer = @answers.remove(0)
    reply = match answer.says {
      :error => FakeResponse { status: 500 }
      :searching | :done => offering(request, 150, answer.says is :done)
    }

    late(reply, 500ms * answer.halves)
  }
}

fn offering(request: PeerRequest, euros: Int, is_done: Bool) -> FakeResponse {
  if request.route is ["POST", "searches"] { return FakeResponse { body: `{"id": "s1"}` } }
  if request.peer == "atlas" { return news(is_done, [plain_offer(1, "a1", euros)]) }
  snapshot(if is_done { "complete" } else { "searching" }, [named_rate("b1", "Standard", euros)])
}

// Plays the answers out by hand. Returns the slow supplier's status line, and whether it has
// offered.
fn played(slow: Supplier, answers: [Answer], deadline: Duration) -> (Text, Bool) {
  var now = 0s, has_started = slow is :borealis, has_offered = false, reason: Text? = none
  for answer in answers {
    if now + 500ms * answer.halves > deadline { break }
    now += 500ms * answer.halves
    if answer.says is :error {
      reason = "the peer responded with 500"
    } else if not has_started {
      has_started = true
      continue
    } else if answer.says is :done {
      return ("{slow.title} finished.", true)
    } else {
      reason = none
      has_offered = true
    }

    now += 500ms
  }

  if reason is none and deadline - now >= 2s { reason = "no response arrived in time" }
  ending = reason.map(text => ": {text}") else "."
  ("{slow.title} hadn't finished by the deadline{ending}", has_offered)
}

test "whichever call is left waiting for the last 2 s, its supplier hides none of the other's" (
  slow: Supplier,
  answers: Answers,
  halves: DeadlineHalves,
) {
  // Nothing happens close to the deadline, so the network's own delays don't matter.
  deadline = 500ms * halves + 250ms
  (status, has_offered) = played(slow, answers, deadline)
  is_doubted = has_offered and status.contains(":")
  with Peers = Uneven { slow, answers } {
    with_suppliers(() => {
      run = run_command("Lisbon --check-in 2035-06-10 --check-out 2035-06-13 --deadline {deadline}")
      expect run.stdout.lines().has(status)
      expect run.stdout.contains("EUR 150.00") == has_offered
      expect run.stdout.contains("EUR 330.00") == (is_doubted or not has_offered)
      expect run.stdout.contains("Status:   unconfirmed") == is_doubted
    })
  }
}
