// What canceling costs, and when one offer is cheaper to cancel than another.
import json
import server/scenarios
import ./fakes { Atlas, Borealis, Search, choices, compare, gone, offers, rates }

with scenarios

// ## Atlas's rules and taxes

const all_from_booking = `{"penalty": {"percent": 100}}`
const all_from_june_8 = `{"from": {"days_before": 2, "at": "18:00"}, "penalty": {"percent": 100}}`

const hundred_from_june_5 =
  `{"from": {"days_before": 5, "at": "18:00"}, "penalty": {"amount": 100}}`

const three_nights = `{"penalty": {"nights": 3}}`
const city_tax = `{"name": "city tax", "amount": 24, "per": "stay", "due": "at_hotel"}`

// ## Borealis's policies and fees

const non_refundable = `{"type": "nonRefundable"}`
const city_fee = `{"label": "city tax", "price": {"cents": 2400, "currency": "EUR"}, "basis": "perStay", "payAtProperty": true}`

// Each penalty is a date, when it begins at 17:00 UTC, and its cents.
fn schedule(penalties: [(Str, Int)]) -> Text {
  entries = penalties.map(
    ((date, cents)) => json.object().put("from", "{date}T17:00:00Z").put("cents", cents).finish()
  )
  json.object().put("type", "schedule").raw_list("penalties", entries).finish()
}

// ## Non-refundable offers

test "a penalty is non-refundable only if it's all that's paid at booking, and that's something" {
  vat = `{"name": "VAT", "percent": 10, "due": "at_booking"}`
  charge = `{"name": "room", "amount": 300, "per": "stay", "due": "at_hotel"}`
  (a1, line) = each(
    (Atlas { rules: [three_nights], taxes: [vat] }, "300.00 at any time"),
    (Atlas { rules: [all_from_booking], taxes: [vat] }, "non-refundable"),
    (Atlas { rules: [all_from_booking], taxes: [charge], price: 0 }, "free at any time"),
    (Atlas { rules: [all_from_june_8] }, "free, then non-refundable from 2035-06-08 17:00 UTC"),
  )
  expect compare([a1], []).stdout.ends_with("Cancel:   {line}\n")
}

test "the dearer of two non-refundable offers gives up nothing, however the suppliers put it" {
  a1 = Atlas { rules: [each(all_from_booking, three_nights, `{"penalty": {"amount": 300.00}}`)] }
  cancellation = each(Text(non_refundable), schedule([("2020-01-01", 372_00)]))
  run = compare([a1], [Borealis { price: 372, meal_plan: "Breakfast", cancellation }])
  expect run.exit_code == 0 and run.stdout.cut_text("(H1)\n").1 == """
      1. EUR 300.00  Standard  [Atlas a1]
         Pay:      300.00 at booking
         Beds:     1 king
         Cancel:   non-refundable
      2. EUR 372.00  Standard  [Borealis b1]
         Pay:      372.00 at booking
         Beds:     1 king
         Includes: breakfast
         Cancel:   non-refundable
         Buys:     breakfast, for 72.00 more than choice 1

    """
  expect choices(compare([a1], [Borealis { price: 372, cancellation }])) == ["Atlas a1"]
}

test "offers with a tax that's due at the hotel are still non-refundable" {
  a1 = Atlas { rules: [all_from_booking], taxes: [city_tax] }
  b1 = Borealis { room: "Deluxe", price: 420, fees: [city_fee], cancellation: non_refundable }
  text = compare([a1], [b1]).stdout
  expect text.count("Cancel:   non-refundable\n") == 2
  expect text.ends_with("Buys:     a different room, for 120.00 more than choice 1\n")
}

test "two non-refundable offers get no warning, even if they take very different sums at booking" {
  balance = `{"name": "balance", "amount": 270, "per": "stay", "due": "at_hotel"}`
  a1 = Atlas { price: 30, taxes: [balance], rules: [all_from_booking] }
  run = compare(
    [a1],
    [Borealis { price: 310, meal_plan: "Breakfast", cancellation: non_refundable }],
  )
  expect choices(run) == ["Atlas a1", "Borealis b1"]
  expect run.stdout.count("Cancel:   non-refundable\n") == 2
  expect run.stdout.ends_with("Buys:     breakfast, for 10.00 more than choice 1\n")
}

test "a non-refundable fallback for a non-refundable offer gives up nothing" {
  run = Search {
    atlas: [offers(false, [Atlas { rules: [all_from_booking] }]), gone()],
    borealis: [rates(true, [Borealis { cancellation: non_refundable }])],
  }.run()

  expect run.exit_code == 3 and run.stdout.count("Cancel:   non-refundable\n") == 2
  expect run.stdout.ends_with("Buys:     a fallback, for 30.00 more than choice 1\n")
}

// Canceling b1 loses 286.00, and canceling a1 loses 300.00, so rule 1 in NOTES.md keeps b1.
test "a dearer non-refundable offer that loses less is kept, which is said only if that's all it buys" {
  (meal_plan, gain) =
    each(("Room only", "cheaper cancellation at any time"), ("Breakfast", "breakfast"))
  b1 = Borealis { price: 286, fees: [city_fee], meal_plan, cancellation: non_refundable }
  run = compare([Atlas { rules: [all_from_booking] }], [b1])
  expect choices(run) == ["Atlas a1", "Borealis b1"]
  expect run.stdout.count("Cancel:   non-refundable\n") == 2
  expect run.stdout.ends_with("Buys:     {gain}, for 10.00 more than choice 1\n")
}

test "of two non-refundable offers with the same total, the one that loses less is shown" {
  b1 = Borealis { price: 276, fees: [city_fee], cancellation: non_refundable }
  expect choices(compare([Atlas { rules: [all_from_booking] }], [b1])) == ["Borealis b1"]
}

// ## When canceling is cheaper

test "what's bought ends when both offers are non-refundable" {
  cancellation = schedule([("2035-06-05", 100_00), ("2035-06-08", 336_00)])
  run = compare([Atlas { rules: [all_from_booking] }], [Borealis { price: 336, cancellation }])
  expect run.stdout.ends_with("""
    Cancel:   free, then 100.00 from 2035-06-05 17:00 UTC, then non-refundable from 2035-06-08 17:00 UTC
         Buys:     cheaper cancellation until 2035-06-08 17:00 UTC, for 36.00 more than choice 1

    """)
}

test "what's given up ends when both offers are non-refundable" {
  b1 = Borealis { price: 372, meal_plan: "Breakfast", cancellation: non_refundable }
  text = compare([Atlas { rules: [all_from_june_8] }], [b1]).stdout
  expect text.contains("Cancel:   free, then non-refundable from 2035-06-08 17:00 UTC\n  2. ")
  expect text.ends_with("""
    Buys:     breakfast, for 72.00 more than choice 1
         Gives up: cheaper cancellation until 2035-06-08 17:00 UTC

    """)
}

test "a penalty that's a cent off what's paid is shown and compared as an amount" {
  (cents, amount) = each((371_99, "371.99"), (372_01, "372.01"))
  cancellation = schedule([("2020-01-01", cents)])
  b1 = Borealis { price: 372, meal_plan: "Breakfast", cancellation }
  expect compare([Atlas { rules: [all_from_booking] }], [b1]).stdout.ends_with("""
    Cancel:   {amount} at any time
         Buys:     breakfast, for 72.00 more than choice 1
         Gives up: cheaper cancellation at any time

    """)
}

test "a choice can buy cheaper cancellation for a time, and give it up afterward" {
  a1 = Atlas { rules: [hundred_from_june_5] }
  run = compare([a1], [Borealis { cancellation: schedule([("2035-06-08", 200_00)]) }])
  expect choices(run) == ["Atlas a1", "Borealis b1"] and run.stdout.ends_with("""
    Buys:     cheaper cancellation from 2035-06-05 17:00 UTC until 2035-06-08 17:00 UTC, for 30.00 more than choice 1
         Gives up: cheaper cancellation from 2035-06-08 17:00 UTC

    """)
}

test "an offer is kept even if it's only cheaper to cancel after check-out" {
  cancellation = schedule([("2035-06-05", 100_00), ("2035-06-20", 0)])
  run = compare([Atlas { rules: [hundred_from_june_5] }], [Borealis { cancellation }])
  expect choices(run) == ["Atlas a1", "Borealis b1"]
    and run.stdout.ends_with(
      "Buys:     cheaper cancellation from 2035-06-20 17:00 UTC, for 30.00 more than choice 1\n"
    )
}

// ## The limit of 100 rules

// These make canceling cost nothing, so that only their number matters.
fn free_rules(count: Size) -> List<Text> { List.filled(count, Text(`{"penalty": {"amount": 0}}`)) }
fn free_schedule(count: Size) -> Text { schedule(List.filled(count, ("2035-06-07", 0))) }

test "an offer with more than 100 cancellation rules is set aside" {
  (rules, penalties, choice, set_aside) =
    each((0, 101, "Atlas a1", "Borealis b1"), (101, 0, "Borealis b1", "Atlas a1"))
  a1 = Atlas { price: 330, rules: free_rules(rules) }
  run = compare([a1], [Borealis { price: 300, cancellation: free_schedule(penalties) }])
  expect choices(run) == [Text(choice)] and run.exit_code == 0
  expect run.stdout.ends_with(
    "Couldn't be compared\n  {set_aside}: it has more than 100 cancellation rules\n"
  )
}

test "an offer with 100 cancellation rules is compared" {
  (price, choice) = each((330, "Borealis b1"), (270, "Atlas a1"))
  a1 = Atlas { price, rules: free_rules(100) }
  run = compare([a1], [Borealis { price: 300, cancellation: free_schedule(100) }])
  expect choices(run) == [Text(choice)] and run.stdout.contains("1 of 2 offers")
}
