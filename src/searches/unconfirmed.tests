// Suppliers that break or stop answering, and what becomes of the offers that they had sent.
import server/scenarios { CommandResult, FakeResponse }
import ../offer { Supplier }
import ../samples
import ./fakes {
  Atlas, Borealis, Search, choices, gone, news, offers, rates, server_error, started,
}

with scenarios

// Atlas sends a1 at 150.00 and isn't done. Borealis finishes with b1 at 330.00.
fn run_after_bargain(next_replies: List<FakeResponse>, deadline: Duration = 2s) -> CommandResult {
  Search {
    atlas: [offers(false, [Atlas { price: 150 }])] + next_replies,
    borealis: [rates(true, [Borealis {}])],
    deadline,
  }.run()
}

// ## A supplier that breaks

test "a supplier that breaks doesn't cost the other's offer" {
  trouble = each(gone(), news(false, [`{"type": "withdrawal", "id": "a1"}`]), FakeResponse {
    body: `{"done": "yes", "changes": []}`,
  })

  run = Search {
    atlas: [offers(false, [Atlas { price: 150 }, Atlas { id: "a2", price: 180 }]), trouble],
    borealis: [rates(true, [Borealis { price: 300 }])],
  }.run()

  expect run.exit_code == 3 and run.stdout.contains("Worth a look: 2 of 3 offers.")
  expect run.stdout.cut_text("(H1)\n").1 == """
      1. EUR 150.00  Standard  [Atlas a1]
         Pay:      150.00 at booking
         Beds:     1 king
         Cancel:   free at any time
         Status:   unconfirmed
      2. EUR 300.00  Standard  [Borealis b1]
         Pay:      300.00 at booking
         Beds:     1 king
         Cancel:   free at any time
         Buys:     a fallback, for 150.00 more than choice 1

    """
}

test "a supplier that's still searching, or that finished after some trouble, hides the other's offer" {
  (later, code): (List<FakeResponse>, Int) =
    each(([news(false, [])], 3), ([server_error(), news(true, [])], 0))
  run = run_after_bargain(later)
  expect run.exit_code == code and choices(run) == ["Atlas a1"]
  expect not run.stdout.contains("Status:")
}

test "a stale reply after an error counts as a recovery" {
  run = Search {
    atlas: [offers(true, [Atlas { price: 360 }])],
    borealis: [
      rates(false, [Borealis {}], revision: 5),
      server_error(),
      rates(false, [], revision: 2),
    ],
    deadline: 3s,
  }.run()

  expect run.exit_code == 3 and choices(run) == ["Borealis b1"]
  expect run.stdout.contains("\nBorealis hadn't finished by the deadline.\n")
  expect not run.stdout.contains("Status:")
}

test "a fallback comes first among what a choice buys" {
  b1 = Borealis { price: 300 }
  expired = FakeResponse { body: samples.borealis_snapshot(1, "expired", [b1.rate()]) }
  run = Search {
    atlas: [offers(true, [Atlas { price: 330, board: "BB" }])],
    borealis: [rates(false, [b1]), expired],
  }.run()

  expect run.exit_code == 3 and choices(run) == ["Borealis b1", "Atlas a1"]
  expect run.stdout.count("Status:") == 1 and run.stdout.contains("Status:   unconfirmed\n  2. ")
  expect run.stdout.contains("Buys:     a fallback, breakfast, for 30.00 more than choice 1")
}

test "an unconfirmed offer loses a tie, unless the other is unconfirmed too" {
  atlas: List<FakeResponse> = [offers(false, [Atlas { price: 300 }]), gone()]
  b1 = Borealis { price: 300 }
  expect choices(Search { atlas, borealis: [rates(true, [b1])] }.run()) == ["Borealis b1"]

  run = Search { atlas, borealis: [rates(false, [b1]), gone()] }.run()
  expect choices(run) == ["Atlas a1", "Borealis b1"]
  expect run.stdout.count("Status:   unconfirmed") == 2
  expect run.stdout.contains("Buys:     a fallback, for the same price as choice 1")
}

// ## A supplier that stops answering

fn late(take reply: FakeResponse, delay: Duration) -> FakeResponse {
  reply.delay_ms = delay.ms()
  reply
}

fn no_reply() -> FakeResponse { late(news(false, []), 1h) }

fn expect_fallback(run: CommandResult, silent: Str, shown: List<Text>) {
  expect run.exit_code == 3 and choices(run) == shown
  expect run.stdout.contains(
    "\n{silent} hadn't finished by the deadline: no response arrived in time\n"
  )
  expect run.stdout.count("Status:") == 1 and run.stdout.contains("Status:   unconfirmed\n  2. ")
  expect run.stdout.ends_with("Buys:     a fallback, for 180.00 more than choice 1\n")
}

test "Atlas's offer doesn't hide Borealis's once Atlas has hung" {
  run = run_after_bargain([no_reply()], each(4s, 8s, 10.5s, 12s))
  expect_fallback(run, "Atlas", ["Atlas a1", "Borealis b1"])
}

test "Borealis's offer doesn't hide Atlas's once Borealis has hung" {
  run = Search {
    atlas: [offers(true, [Atlas { price: 330 }])],
    borealis: [rates(false, [Borealis { price: 150 }]), no_reply()],
    deadline: 4s,
  }.run()

  expect_fallback(run, "Borealis", ["Borealis b1", "Atlas a1"])
}

test "a supplier isn't doubted for a short wait, for still searching or for finishing slowly" {
  (deadline, next_reply, code) =
    each((1.5s, no_reply(), 3), (4s, news(false, []), 3), (8s, late(news(true, []), 3s), 0))
  run = run_after_bargain([next_reply], deadline)
  expect run.exit_code == code and choices(run) == ["Atlas a1"]
  expect not run.stdout.contains("Status:")
}

test "a call has to wait for 2 s before its supplier is doubted" {
  (deadline, ending) = each((1999ms, "."), (2s, ": no response arrived in time"))
  run = Search { atlas: [news(true, [])], borealis: [no_reply()], deadline }.run()
  expect run.stdout.contains("Borealis hadn't finished by the deadline{ending}\n")
}

// ## Drawn delays and errors

// How a supplier answers one call, and after how many half seconds.
data Answer { halves: Halves, says: Says }
type Halves = Int where 0 <= it <= 7
type Says = searching | error | done
type Answers = List<Answer> where it.size <= 5
type DeadlineHalves = Int where 0 <= it <= 19

// The replies that these answers come to, and then a hang. `sound` is given whether it's the last.
fn replies(answers: [Answer], sound: fn(Bool) -> FakeResponse) -> List<FakeResponse> {
  given = answers.map(answer => {
    reply = if answer.says is :error { server_error() } else { sound(answer.says is :done) }
    late(reply, 500ms * answer.halves)
  })

  given + [no_reply()]
}

// The `slow` one offers the room at 150.00 with each of its answers. The other finishes at 330.00.
fn uneven_search(slow: Supplier, answers: [Answer], deadline: Duration) -> Search {
  if slow is :borealis {
    return Search {
      atlas: [offers(true, [Atlas { price: 330 }])],
      borealis: replies(answers, done => rates(done, [Borealis { price: 150 }])),
      deadline,
    }
  }

  // Atlas's first answers are to the call that starts its search, until one isn't an error.
  starts =
    answers.find_where(answer => answer.says is not :error).map(at => at + 1) else answers.size
  Search {
    atlas_start: replies(answers[..starts], _ => started()),
    atlas: replies(answers[starts..], done => offers(done, [Atlas { price: 150 }])),
    borealis: [rates(true, [Borealis { price: 330 }])],
    deadline,
  }
}

// Plays the answers out by hand. Returns the slow supplier's status line, and whether it has
// offered.
fn played(slow: Supplier, answers: [Answer], deadline: Duration) -> (Text, Bool) {
  var now = 0s, has_started = slow is :borealis, has_offered = false, reason: Text? = none
  for answer in answers {
    if now + 500ms * answer.halves > deadline { break }
    now += 500ms * answer.halves
    if answer.says is :error {
      reason = "the peer responded with 500"
    } else if not has_started {
      has_started = true
      continue
    } else if answer.says is :done {
      return ("{slow.title} finished.", true)
    } else {
      reason = none
      has_offered = true
    }

    now += 500ms
  }

  if reason is none and deadline - now >= 2s { reason = "no response arrived in time" }
  ending = reason.map(text => ": {text}") else "."
  ("{slow.title} hadn't finished by the deadline{ending}", has_offered)
}

test "whichever call is left waiting for the last 2 s, its supplier hides none of the other's" (
  slow: Supplier,
  answers: Answers,
  halves: DeadlineHalves,
) {
  // Nothing happens close to the deadline, so the network's own delays don't matter.
  deadline = 500ms * halves + 250ms
  (status, has_offered) = played(slow, answers, deadline)
  is_doubted = has_offered and status.contains(":")
  run = uneven_search(slow, answers, deadline).run()
  expect run.stdout.lines().has(status)
  expect run.stdout.contains("EUR 150.00") == has_offered
  expect run.stdout.contains("EUR 330.00") == (is_doubted or not has_offered)
  expect run.stdout.contains("Status:   unconfirmed") == is_doubted
}
