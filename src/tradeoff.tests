import ./money { Cents }
import ./room { Room }
import ./samples { day, king, listed, policy }
import ./shortlist

test "the cheapest choice has nothing to be measured against" {
  expect of(king("a", 100), [], [], day(0)) is none
}

test "a choice is measured against the cheapest for the same room" {
  twin = Offer { ..king("twin", 80), room: Room("Deluxe", "2 singles") }
  plain = Offer { ..king("plain", 100), perks: [:wifi], policy: policy([(0, 100)]) }
  flexible = Offer { ..king("flexible", 130), perks: [:breakfast], policy: policy([(9, 130)]) }

  expect of(flexible, [twin, plain], [], day(1)) == Tradeoff {
    base: 1,
    extra_cost: 30,
    gains: [:perk(:breakfast), :cheaper_to_cancel(Period { from: none, until: day(9) })],
    losses: [:perk(:wifi), :cheaper_to_cancel(Period { from: day(9), until: none })],
  }
}

test "the first choice of its room is measured against the hotel's cheapest" {
  twin = Offer { ..king("twin", 120), room: Room("Deluxe", "2 singles") }
  unclear = Offer { ..king("unclear", 120), room: Room("Deluxe", "") }
  expect of(twin, [king("a", 100)], [], day(0))
    == Tradeoff { base: 0, extra_cost: 20, gains: [:other_room], losses: [] }
  expect of(unclear, [king("a", 100)], [], day(0))?.gains == [:maybe_other_room]
}

test "a room that only failed to match isn't sold as a different one" {
  (name, other) =
    each(("Deluxe King", "Deluxe Room with 1 King Bed"), ("Double Room", "Standard Double Room"))
  cheap = Offer { ..king("cheap", 100), room: Room(name, "1 king") }
  dear = Offer { ..king("dear", 120), room: Room(other, "1 king") }
  expect of(dear, [cheap], [], day(0))?.gains == [:maybe_other_room]
}

test "only the same room from another supplier is a fallback for an unconfirmed choice" {
  (cheap, dear) = (king("a", 100), Offer { ..king("b", 120), supplier: :borealis })
  expect of(dear, [cheap], [:atlas], day(0))?.gains == [:fallback]

  twin = Offer { ..dear, room: Room("Deluxe", "2 singles") }
  expect of(twin, [cheap], [:atlas], day(0))?.gains == [:other_room]

  (supplier, unconfirmed) = each((Supplier.atlas, Supplier.atlas), (:borealis, :borealis))
  with_wifi = Offer { ..dear, supplier, perks: [:wifi] }
  expect of(with_wifi, [cheap], [unconfirmed], day(0))?.gains == [:perk(:wifi)]
}

fn gains_over(room: Room, rival: Room) -> List<Advantage>? {
  (dear, cheap) = (Offer { ..king("b", 120), room }, Offer { ..king("a", 100), room: rival })
  of(dear, [cheap], [], day(0))?.gains
}

test "listed rooms are the same if their entry and beds are, and otherwise they're different" {
  rival = listed(Room("Deluxe", "1 king"), "Annex")
  name = each("Deluxe", "Superior", "Ocean Loft")
  expect gains_over(listed(Room(name, "1 king"), "Annex"), rival) == []
  expect gains_over(listed(Room(name, "1 queen"), "Annex"), rival) == [:other_room]
  expect gains_over(listed(Room(name, "1 king"), "Main House"), rival) == [:other_room]
  expect gains_over(listed(Room(name, "king or twin"), "Annex"), rival) == [:maybe_other_room]
}

test "a listed room and an unlisted one may differ, unless their words say that they do" {
  (unlisted, gain) = each(
    (Room("Deluxe", "1 king"), Advantage.maybe_other_room),
    (Room("Annex", "1 king"), Advantage.maybe_other_room),
    (Room("Superior", "1 king"), Advantage.other_room),
    (Room("Deluxe", "1 queen"), Advantage.other_room),
  )
  annex = listed(Room("Deluxe", "1 king"), "Annex")
  expect gains_over(annex, unlisted) == [gain] and gains_over(unlisted, annex) == [gain]
}

type Small = Int where 0 <= it <= 5
type SmallSteps = List<(Small, Small)> where it.size <= 100

fn small_policy(steps: [(Small, Small)]) -> Policy {
  policy(steps.map(((number, cents)) => (Int(number), Cents(cents))))
}

test "the periods are just the days when canceling is cheaper" (
  mine: SmallSteps,
  theirs: SmallSteps,
  today: Small,
) {
  (first, second) = (small_policy(mine), small_policy(theirs))
  periods = cheaper_periods(first, second, day(today))
  for number in today..7 {
    moment = day(number)
    expect periods.any(each => (each.from else day(0)) <= moment < (each.until else day(99)))
      == (first.penalty_at(moment) < second.penalty_at(moment))
  }
}

test "paying more for a listed choice always buys something" (
  drafts: List<(Supplier, Small, Bool, SmallSteps)>,
  unconfirmed: List<Supplier>,
) {
  offers = drafts.map(((supplier, total, has_wifi, steps)) => Offer {
    ..king("a", total),
    supplier,
    perks: if has_wifi { [:wifi] } else { [] },
    policy: small_policy(steps),
  })

  for choices in shortlist.by_hotel(offers, unconfirmed, day(1)) {
    for at in 1..choices.size {
      expect of(choices[at], choices[..at], unconfirmed, day(1)) is some(tradeoff)
        and tradeoff.extra_cost >= 0
        and not tradeoff.gains.is_empty()
    }
  }
}
