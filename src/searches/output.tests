// The heading, the order of hotels and the exit code.
import server/scenarios { FakeResponse }
import ../samples { atlas_withdrawn }
import ./fakes { Atlas, Borealis, Search, choices, gone, news, offers, rates }

with scenarios

test "one adult, one offer and a currency with no cents are each put into words" {
  a1 = Atlas {
    currency: "JPY",
    price: 3 * 12000,
    taxes: [
      `{"name": "city tax", "amount": 200, "per": "guest_night", "due": "at_hotel"}`,
      `{"name": "resort fee", "amount": 1000, "per": "stay", "due": "at_hotel"}`,
    ],
  }

  run = Search {
    atlas: [offers(true, [a1])],
    borealis: [rates(true, [])],
    options: "--adults 1 --currency JPY",
  }.run()

  expect run.stdout == """
    Lisbon, 2035-06-10 to 2035-06-13, for 1 adult
    Atlas finished.
    Borealis finished.
    Worth a look: 1 of 1 offer.

    Miramar (H1)
      1. JPY 37600  Standard  [Atlas a1]
         Pay:      36000 at booking, 1600 at the hotel (city tax, resort fee)
         Beds:     1 king
         Cancel:   free at any time

    """
}

test "hotels that tie go by their codes as text" {
  run = Search {
    atlas: [offers(true, [Atlas { hotel: "H9", price: 300 }])],
    borealis: [rates(true, [Borealis { price: 300 }], hotel: "H10")],
  }.run()

  expect choices(run) == ["Borealis b1", "Atlas a1"]
}

// ## Searches that end with no choices

// Borealis fails at once.
fn expect_no_choices(atlas: List<FakeResponse>, exit_code: Int) -> Text {
  run = Search { atlas, borealis: [gone()] }.run()
  expect run.exit_code == exit_code and run.stdout.contains("\nWorth a look: 0 of 0 offers.\n")
  run.stdout
}

test "an offer that couldn't be compared still makes a partial list" {
  text = expect_no_choices([offers(false, [Atlas { currency: "USD" }]), gone()], exit_code: 3)
  expect text.ends_with("Couldn't be compared\n  Atlas a1: it has an amount in USD\n")
}

test "nothing was learned if both suppliers fail and the only offer was withdrawn" {
  withdrawal = news(false, [atlas_withdrawn(2, "a1")])
  _ = expect_no_choices([offers(false, [Atlas {}]), withdrawal, gone()], exit_code: 1)
}

test "a supplier that finishes with no offers still makes a partial list" {
  _ = expect_no_choices([offers(true, [])], exit_code: 3)
}
