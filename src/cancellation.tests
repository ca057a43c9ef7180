import ./samples { day, policy }

test "a penalty begins at its moment, whatever the order of the steps" {
  terms = policy([(9, 300), (5, 100)])
  expect terms.penalty_at(day(5) - 1ms) == 0
  expect terms.penalty_at(day(5)) == 100
  expect terms.penalty_at(day(9)) == 300
  expect terms.penalty_at(day(900_000)) == 300
  expect policy([]).penalty_at(day(5)) == 0
}

test "of two steps that begin together, the costlier applies" {
  expect policy([(5, 100), (5, 200), (5, 150)]).penalty_at(day(5)) == 200
}

test "policies that cross are each costlier at some time" {
  early_and_small = policy([(2, 50)])
  late_and_large = policy([(8, 300)])
  expect not early_and_small.is_never_costlier(late_and_large, day(0))
  expect not late_and_large.is_never_costlier(early_and_small, day(0))
}

test "a difference that's in the past doesn't count" {
  expect not policy([(2, 300)]).is_never_costlier(policy([(4, 300)]), day(3))
  expect policy([(2, 300)]).is_never_costlier(policy([(4, 300)]), day(4))
}

test "a penalty that falls again is followed down" {
  expect not policy([(1, 100)]).is_never_costlier(policy([(1, 200), (6, 50)]), day(0))
}

test "a schedule starts now and lists only the changes" {
  terms = policy([(9, 300), (1, 50), (7, 100), (5, 100), (2, 80)])
  expect terms.schedule(day(3)) == policy([(3, 80), (5, 100), (9, 300)]).steps
}

type Small = Int where 0 <= it <= 6
type SmallSteps = List<(Small, Small)> where it.size <= 100

test "a schedule gives the policy's penalty on every day" (steps: SmallSteps, today: Small) {
  terms = policy(steps.map(((number, cents)) => (Int(number), Cents(cents))))
  schedule = terms.schedule(day(today))
  for number in today..8 {
    expect schedule.last_where(step => step.from <= day(number))?.penalty
      == terms.penalty_at(day(number))
  }
}
