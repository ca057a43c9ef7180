import ./money { Cents }
import ./samples { king }

fn put(number: Size, id: Str, total: Cents) -> Change {
  Change { number, id, listing: :priced(king(id, total)) }
}

fn withdraw(number: Size, id: Str) -> Change { Change { number, id, listing: none } }

fn book_after(changes: [Change]) -> Book {
  var book = Book()
  for change in changes { book.apply(change) }
  book
}

test "an offer can be replaced, withdrawn and offered again" {
  changes = [
    put(1, "b", 100),
    put(2, "a", 200),
    put(3, "b", 150),
    withdraw(4, "a"),
    put(5, "a", 90),
  ]
  expect book_after(changes[..3]).offers() == [king("a", 200), king("b", 150)]
  expect book_after(changes[..4]).offers() == [king("b", 150)]
  expect book_after(changes).offers() == [king("a", 90), king("b", 150)]
}

test "a repeated change doesn't bring back a withdrawn offer" {
  expect book_after([put(1, "a", 100), withdraw(2, "a"), put(1, "a", 100)]).offers() == []
}

test "a gap in the changes is noticed" {
  changes = [put(1, "a", 100), put(3, "b", 100), withdraw(2, "a"), put(3, "b", 100)]
  expect book_after(changes[..2]).require_no_gap() fails MissedChange { number: 2 }
  expect book_after(changes).require_no_gap() succeeds
  expect book_after(changes).offers() == [king("b", 100)]
}

test "a withdrawal counts even if its number was used before" {
  expect book_after([put(1, "a", 100), put(2, "b", 100), withdraw(2, "a")]).offers()
    == [king("b", 100)]
}

test "a replacement that can't be used still ends the old offer" {
  book = book_after([put(1, "a", 100), Change { number: 2, id: "a", listing: :unusable("why") }])
  expect book.offers() == []
  expect book.unusable() == [("a", "why")]
}

test "a whole list withdraws what it leaves out, unless it's stale" {
  first = Map.of_pairs([(Text("a"), Listing.priced(king("a", 100)))])
  second = Map.of_pairs([(Text("b"), Listing.priced(king("b", 100)))])
  var book = Book()
  expect book.replace_all(1, first) and book.replace_all(5, second)
  expect not book.replace_all(1, first)
  expect book.offers() == [king("b", 100)]
}
