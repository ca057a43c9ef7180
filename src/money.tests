test "a percentage goes to the nearest cent, and half a cent goes up" {
  expect percent_of(10_000, 8.875) == 888
  expect percent_of(104, 10) == 10
  expect percent_of(105, 10) == 11
  expect percent_of(1_000_000_000_000, 100) == 1_000_000_000_000
}

test "an amount has its currency's decimal places" {
  expect from_written(120.5, "EUR") == 12_050
  expect from_written(12_050, "JPY") == 12_050
  expect from_written(12.05, "KWD") == 12_050
  expect format(12_050, "EUR") == "120.50"
  expect format(12_050, "JPY") == "12050"
  expect format(12_050, "KWD") == "12.050"
}

test "an amount is refused sooner than changed" {
  expect from_written(1.005, "EUR") fails :fraction_of_a_cent
  expect from_written(1.5, "JPY") fails :fraction_of_a_cent
  expect from_written(-1, "EUR") fails :out_of_range
  expect times(1_000_000_000_000, 2) fails :out_of_range
  expect times(1_000_000_000_000, Int.max_value()) fails :out_of_range
}

test "a printed amount reads back the same" (amount: Cents) {
  currency = Currency(each("EUR", "JPY", "KWD", "CLF", "ZZZ"))
  written = Written.read(format(amount, currency)) else panic("it's a number")
  expect from_written(written, currency) == amount
}
