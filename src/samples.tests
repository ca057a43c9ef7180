// Values that several modules' tests share.
import time
import ./cancellation { Policy, Step }
import ./money { Cents }
import ./stay { ChildAge, Stay }

pub fn date(text: Str) -> time.Date { time.Date.parse(text) else panic("a test's date is valid") }

// Three nights for two adults.
pub fn stay_with(child_ages: List<ChildAge>) -> Stay {
  Stay {
    city: "Lisbon",
    check_in: date("2027-03-29"),
    check_out: date("2027-04-01"),
    adults: 2,
    child_ages,
    currency: "EUR",
  }
}

pub fn day(number: Int) -> Moment { date("2027-03-01").start_of_day() + 24h * number }

// Each pair is a day and the penalty from that day on.
pub fn policy(steps: [(Int, Cents)]) -> Policy {
  Policy { steps: steps.map(((number, penalty)) => Step { from: day(number), penalty }) }
}
