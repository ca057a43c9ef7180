import ./money { Cents }
import ./price { Price }
import ./room { Room }
import ./samples { day, gains_over, king, listed, policy }
import ./shortlist

test "the cheapest choice has nothing to be measured against" {
  expect of(king("a", 100), [], [], day(0)) is none
}

test "a choice is measured against the cheapest for the same room" {
  twin = Offer { ..king("twin", 80), room: Room("Deluxe", "2 singles") }
  plain = Offer { ..king("plain", 100), perks: [:wifi], policy: policy([(0, 100)]) }
  flexible = Offer { ..king("flexible", 130), perks: [:breakfast], policy: policy([(9, 130)]) }

  expect of(flexible, [twin, plain], [], day(1)) == Tradeoff {
    base: 1,
    extra_cost: 30,
    gains: [:perk(:breakfast), :cheaper_to_cancel(Period { from: none, until: day(9) })],
    losses: [:perk(:wifi)],
  }

  // Short of the whole payment, the larger penalty is something that's given up.
  nearly_all = Offer { ..flexible, policy: policy([(9, 129)]) }
  expect of(nearly_all, [twin, plain], [], day(1))?.losses
    == [:perk(:wifi), :cheaper_to_cancel(Period { from: day(9), until: none })]
}

test "the first choice of its room is measured against the hotel's cheapest" {
  twin = Offer { ..king("twin", 120), room: Room("Deluxe", "2 singles") }
  unclear = Offer { ..king("unclear", 120), room: Room("Deluxe", "") }
  expect of(twin, [king("a", 100)], [], day(0))
    == Tradeoff { base: 0, extra_cost: 20, gains: [:other_room], losses: [] }
  expect of(unclear, [king("a", 100)], [], day(0))?.gains == [:maybe_other_room]
}

test "a room that only failed to match isn't sold as a different one" {
  (name, other) =
    each(("Deluxe King", "Deluxe Room with 1 King Bed"), ("Double Room", "Standard Double Room"))
  cheap = Offer { ..king("cheap", 100), room: Room(name, "1 king") }
  dear = Offer { ..king("dear", 120), room: Room(other, "1 king") }
  expect of(dear, [cheap], [], day(0))?.gains == [:maybe_other_room]
}

test "only the same room from another supplier is a fallback for an unconfirmed choice" {
  (cheap, dear) = (king("a", 100), Offer { ..king("b", 120), supplier: :borealis })
  expect of(dear, [cheap], [:atlas], day(0))?.gains == [:fallback]

  twin = Offer { ..dear, room: Room("Deluxe", "2 singles") }
  expect of(twin, [cheap], [:atlas], day(0))?.gains == [:other_room]

  (supplier, unconfirmed) = each((Supplier.atlas, Supplier.atlas), (:borealis, :borealis))
  with_wifi = Offer { ..dear, supplier, perks: [:wifi] }
  expect of(with_wifi, [cheap], [unconfirmed], day(0))?.gains == [:perk(:wifi)]
}

test "listed rooms are the same if their entry and beds are, and otherwise they're different" {
  rival = listed(Room("Deluxe", "1 king"), "Annex")
  name = each("Deluxe", "Superior", "Ocean Loft")
  expect gains_over(listed(Room(name, "1 king"), "Annex"), rival) == []
  expect gains_over(listed(Room(name, "1 queen"), "Annex"), rival) == [:other_room]
  expect gains_over(listed(Room(name, "1 king"), "Main House"), rival) == [:other_room]
  expect gains_over(listed(Room(name, "king or twin"), "Annex"), rival) == [:maybe_other_room]
}

test "a listed room and an unlisted one may differ, unless their words say that they do" {
  (unlisted, gain) = each(
    (Room("Deluxe", "1 king"), Advantage.maybe_other_room),
    (Room("Annex", "1 king"), Advantage.maybe_other_room),
    (Room("Superior", "1 king"), Advantage.other_room),
    (Room("Deluxe", "1 queen"), Advantage.other_room),
  )
  annex = listed(Room("Deluxe", "1 king"), "Annex")
  expect gains_over(annex, unlisted) == [gain] and gains_over(unlisted, annex) == [gain]
}

type Small = Int where 0 <= it <= 5
type SmallSteps = List<(Small, Small)> where it.size <= 100

// There are few enough values that a penalty is often just what's paid at booking.
data Sketch { paid: Small, at_hotel: Small, steps: SmallSteps }

fn Sketch.offer(self) -> Offer {
  Offer {
    ..king("a", 0),
    price: Price { total: @paid + @at_hotel, at_hotel: @at_hotel },
    policy: policy(@steps.map(((number, cents)) => (Int(number), Cents(cents)))),
  }
}

fn Sketch.cost_on(self, number: Int) -> Int {
  (_, cents) = @steps.filter(((from, _)) => from <= number).max() else return 0
  cents
}

fn Sketch.loses_all_on(self, number: Int) -> Bool { @paid != 0 and @cost_on(number) == @paid }

// The days from `today` to day 6 that these say are cheaper to cancel on.
fn cheaper_days(listed: [Advantage], today: Int) -> List<Int> {
  days_from(today).filter(number => listed.any(found => {
    found is :cheaper_to_cancel(period)
      and (period.from else day(0)) <= day(number) < (period.until else day(99))
  }))
}

fn days_from(today: Int) -> List<Int> { List.filled_by(7 - today, count => today + count) }

test "the periods are just the days when canceling is cheaper, and not both are non-refundable" (
  mine: Sketch,
  theirs: Sketch,
  today: Small,
) {
  for_less = days_from(today).filter(number => mine.cost_on(number) < theirs.cost_on(number))
  expected =
    for_less.filter(number => not mine.loses_all_on(number) or not theirs.loses_all_on(number))

  // What's given up never has the exception that what's bought has.
  expect of(theirs.offer(), [mine.offer()], [], day(today)) is some(reversed)
    and cheaper_days(reversed.losses, today) == expected

  has_wifi = each(false, true)
  choice = Offer { ..mine.offer(), perks: if has_wifi { [:wifi] } else { [] } }
  expect of(choice, [theirs.offer()], [], day(today)) is some(found)
    and cheaper_days(found.gains, today)
      == if has_wifi or not expected.is_empty() { expected } else { for_less }
}

test "a period begins again when an offer stops being non-refundable" {
  cheap = Offer { ..king("cheap", 100), policy: policy([(3, 100)]) }
  dear = Offer { ..king("dear", 130), policy: policy([(0, 130), (5, 120), (7, 130)]) }
  expect of(dear, [cheap], [], day(1))?.losses == [
    :cheaper_to_cancel(Period { from: none, until: day(3) }),
    :cheaper_to_cancel(Period { from: day(5), until: day(7) }),
  ]
}

test "paying more for a listed choice always buys something" (
  drafts: List<(Supplier, Bool, Sketch)>,
  unconfirmed: List<Supplier>,
) {
  all_strict = drafts.map(
    ((supplier, has_wifi, sketch)) => (
      supplier,
      has_wifi,
      Sketch { ..sketch, steps: [(0, sketch.paid)] },
    )
  )
  offers = each(drafts, all_strict).map(((supplier, has_wifi, sketch)) => Offer {
    ..sketch.offer(),
    supplier,
    perks: if has_wifi { [:wifi] } else { [] },
  })

  for choices in shortlist.by_hotel(offers, unconfirmed, day(1)) {
    for at in 1..choices.size {
      expect of(choices[at], choices[..at], unconfirmed, day(1)) is some(tradeoff)
        and tradeoff.extra_cost >= 0
        and not tradeoff.gains.is_empty()
    }
  }
}
