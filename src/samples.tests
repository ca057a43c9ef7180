// Values that several modules' tests share.
import time
import ./stay { ChildAge, Stay }

pub fn date(text: Str) -> time.Date { time.Date.parse(text) else panic("a test's date is valid") }

// Three nights for two adults.
pub fn stay_with(child_ages: List<ChildAge>) -> Stay {
  Stay {
    city: "Lisbon",
    check_in: date("2027-03-29"),
    check_out: date("2027-04-01"),
    adults: 2,
    child_ages,
    currency: "EUR",
  }
}
