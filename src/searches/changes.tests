// Offers that a supplier replaces, withdraws or sends again.
import server/scenarios { CommandResult }
import ../samples { atlas_withdrawn }
import ./fakes { Atlas, Borealis, Search, choices, news, offers, rates }

with scenarios

// Atlas's change 1 offers a1 at 150.00, and its next reply is its last.
fn run_after_a1(changes: [Text]) -> CommandResult {
  Search {
    atlas: [offers(false, [Atlas { price: 150 }]), news(true, changes)],
    borealis: [rates(true, [Borealis {}])],
  }.run()
}

test "an offer and its withdrawal with the same number set the offer aside" {
  run = run_after_a1([atlas_withdrawn(1, "a1")])
  expect choices(run) == ["Borealis b1"] and run.exit_code == 0
  expect run.stdout.ends_with(
    "Couldn't be compared\n  Atlas a1: it has two different changes numbered 1\n"
  )
}

test "a higher-numbered change settles a conflict, and a true repeat isn't one" {
  (changes, total): (List<Text>, Str) = each(
    ([atlas_withdrawn(1, "a1"), Atlas { price: 160 }.change(2)], "160.00"),
    ([Atlas { price: 150 }.change(1)], "150.00"),
  )
  run = run_after_a1(changes)
  expect choices(run) == ["Atlas a1"] and run.stdout.contains("1. EUR {total}  Standard")
  expect run.exit_code == 0 and not run.stdout.contains("Couldn't be compared")
}
