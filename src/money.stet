// Amounts of money. They're whole numbers throughout, and only a percentage ever rounds.
import messages

// A count of the currency's smallest unit. The limit is far above any real price, and leaves room
// to multiply an amount by a percentage.
pub type Cents = Int where 0 <= it <= 1_000_000_000_000

// A number as a supplier writes it, such as 120.50.
pub type Written = Decimal(4)

pub type Percent = Written where 0 <= it <= 100

pub type MoneyError = out_of_range | fraction_of_a_cent

MoneyError is Shown {
  fn text(self) -> Text {
    match self {
      :out_of_range => "an amount is negative or too large"
      :fraction_of_a_cent => "an amount has more decimal places than its currency"
    }
  }
}

pub fn to_cents(count: Int) -> Cents { Cents.of(count) else fail MoneyError.out_of_range }

pub fn times(amount: Cents, count: Int) -> Cents {
  to_cents(amount.checked_mul(count) else fail MoneyError.out_of_range)
}

// The `units` of 100%.
pub const whole = 1_000_000

pub fn percent_of(amount: Cents, percent: Percent) -> Cents {
  // It's the nearest cent, and half a cent goes up.
  claim -whole < 2 * (result * whole - amount * percent.units) <= whole
  claim result <= amount

  (amount * percent.units + whole / 2) / whole
}

// An ISO 4217 code, such as EUR.
pub type Currency = Text
  where it.size == 3 and it.bytes.all(letter => letter is 'A'..='Z'),
    "must be three capital letters, such as EUR"

// Gives the digits alone, as in 120.50.
pub fn format(amount: Int, currency: Currency) -> Text {
  messages.Money.minor(amount, currency).amount
}

pub fn from_written(amount: Written, currency: Currency) -> Cents {
  cent = Written.read(format(1, currency)) else panic("no currency has over four decimal places")
  if amount.units % cent.units != 0 { fail MoneyError.fraction_of_a_cent }
  to_cents(amount.units / cent.units)
}
