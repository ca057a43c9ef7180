// A cancellation policy as a penalty over time, which is how two policies can be compared.
import ./money { Cents }

// From this moment until a later step begins, canceling costs this much.
pub data Step { from: Moment, penalty: Cents }

// Canceling is free before the first step. The steps may be in any order, and of two that begin
// together, the costlier one applies.
pub data Policy { steps: List<Step> } where steps.size <= max_rules

// Policies are compared after the deadline, in a time that grows with the square of their size.
const max_rules = 100

pub data TooManyRules {}

TooManyRules is Shown {
  fn text(self) -> Text { "it has more than {max_rules} cancellation rules" }
}

pub fn require_few_rules(count: Size) {
  if count > max_rules { fail TooManyRules {} }
}

// A step that's already in force, as for an offer that's never refundable. It begins at the first
// moment there is, so that it can't override a step whose deadline passed long ago.
pub fn from_booking(penalty: Cents) -> Step {
  claim result.penalty == penalty and every moment: Moment { result.from <= moment }

  Step { from: Moment.epoch() - Duration.from_seconds(Int.max_value()), penalty }
}

fn Step.overrides(self, other: Step) -> Bool {
  @from > other.from or (@from == other.from and @penalty > other.penalty)
}

pub fn Policy.penalty_at(self, moment: Moment) -> Cents {
  claim result == penalty(self, moment)

  var latest: Step? = none
  for at, step in @steps {
    invariant latest == in_force(@steps[..at], moment)

    if step.from > moment { continue }
    if latest is some(earlier) and not step.overrides(earlier) { continue }
    latest = step
  }

  latest?.penalty else 0
}

pub fn Policy.is_never_costlier(self, other: Policy, now: Moment) -> Bool {
  claim result == never_costlier(self, other, now)

  // A penalty only changes where a step begins, so no other moments need to be tried.
  if @penalty_at(now) > other.penalty_at(now) { return false }
  for step in @steps {
    if step.from > now and @penalty_at(step.from) > other.penalty_at(step.from) { return false }
  }

  for step in other.steps {
    if step.from > now and @penalty_at(step.from) > other.penalty_at(step.from) { return false }
  }

  prove never_costlier(self, other, now) by {
    prove every moment: Moment {
      if moment >= now { penalty(self, moment) <= penalty(other, moment) }
    } by {
      // Both penalties are what they were at the last change to either, which was tried above.
      spec since = last_change(other.steps, last_change(@steps, now, moment), moment)
      unchanged_between(@steps, since, moment)
      unchanged_between(other.steps, since, moment)
    }
  }

  true
}

// The penalty now, and then each later change to it, in order.
pub fn Policy.schedule(self, now: Moment) -> List<Step> {
  claim result.size > 0 and result[0].from == now and every step in result { step.from >= now }
  claim every i in 1..result.size { result[i - 1].from < result[i].from }

  // Whoever reads the schedule gets the policy's own penalty, at any moment from now on.
  claim agrees_with(result, self, now)

  var changes: List<Step> = [Step { from: now, penalty: @penalty_at(now) }]
  for from in @steps.map(step => step.from).filter(from => from > now).sorted() {
    changes.push(Step { from, penalty: @penalty_at(from) })
  }

  spec every_change = changes
  proof repeats_say_nothing(every_change, self)
  changes.dedup_by(step => step.penalty)

  prove every moment: Moment {
    if moment >= now { in_force(changes, moment)?.penalty == penalty(self, moment) }
  } by {
    spec since = last_change(@steps, now, moment)
    prove any step in every_change { step.from == since }
    unchanged_between(@steps, since, moment)
    unchanged_between(changes, since, moment)
  }

  changes
}

// ## What the claims mean

pub spec fn never_costlier(policy: Policy, other: Policy, now: Moment) -> Bool {
  every moment: Moment {
    if moment >= now { penalty(policy, moment) <= penalty(other, moment) }
  }
}

pub spec fn penalty(policy: Policy, moment: Moment) -> Int {
  in_force(policy.steps, moment)?.penalty else 0
}

pub spec fn agrees_with(schedule: [Step], policy: Policy, now: Moment) -> Bool {
  every moment: Moment {
    if moment >= now {
      in_force(schedule, moment)?.penalty == penalty(policy, moment)
    }
  }
}

spec fn in_force(steps: [Step], moment: Moment) -> Step? {
  // It's the step that began last, and the costliest if several did.
  claim if result is some(found) { steps.has(found) and found.from <= moment }
  claim every step in steps {
    if step.from <= moment {
      result is some(found)
        and step.from <= found.from
        and (step.from < found.from or step.penalty <= found.penalty)
    }
  }

  last = steps.last() else return none
  before = in_force(steps[..steps.size - 1], moment)
  if last.from > moment { return before }
  earlier = before else return last
  if last.overrides(earlier) { last } else { earlier }
}

// The last moment from `start` to `end` at which a step begins, or `start` if there's none.
spec fn last_change(steps: [Step], start: Moment, end: Moment) -> Moment {
  claim result == start or (start < result <= end and any step in steps { step.from == result })
  claim every step in steps { step.from <= result or step.from > end }

  last = steps.last() else return start
  before = last_change(steps[..steps.size - 1], start, end)
  if before < last.from <= end { last.from } else { before }
}

pub proof fn unchanged_between(steps: [Step], start: Moment, end: Moment) {
  require start <= end, every step in steps { step.from <= start or step.from > end }
  claim in_force(steps, start) == in_force(steps, end)

  if steps.size > 0 { unchanged_between(steps[..steps.size - 1], start, end) }
}

// A step that repeats the penalty before it can be left out.
proof fn repeats_say_nothing(steps: [Step], policy: Policy) {
  spec kept = steps.deduped_by(step => step.penalty)

  require every j in 0..steps.size {
    every i in 0..j { steps[i].from <= steps[j].from }
  }

  require every step in steps { step.penalty == penalty(policy, step.from) }

  claim every step in kept { steps.has(step) }
  claim every step in steps { in_force(kept, step.from)?.penalty == step.penalty }
  claim if steps.last() is some(last) {
    every moment: Moment {
      if moment >= last.from { in_force(kept, moment)?.penalty == last.penalty }
    }
  }

  if steps.size > 0 { repeats_say_nothing(steps[..steps.size - 1], policy) }
}
