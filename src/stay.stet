// What the traveler asks for: one room, for one party and one run of nights.
import time
import ./money { Currency }

pub type ChildAge = Int where 0 <= it <= 17
pub type Adults = u16 where it >= 1

pub data Stay {
  city: Text,
  check_in: time.Date,
  check_out: time.Date,
  adults: Adults,
  child_ages: List<ChildAge>,
  currency: Currency,
} where check_in.day_number() < check_out.day_number()

pub fn Stay.nights(self) -> Int {
  claim result >= 1 and @check_in.plus_days(result) == @check_out

  @check_out.day_number() - @check_in.day_number()
}

pub data OtherCurrency { currency: Currency }

OtherCurrency is Shown {
  fn text(self) -> Text { "it has an amount in {@currency}" }
}

// There are no exchange rates here, so an amount in another currency can't be totaled to the cent.
pub fn Stay.require_currency(self, currency: Currency) {
  if currency != @currency { fail OtherCurrency { currency } }
}
