// Polls Borealis, which answers each time with everything that it has found so far.
import json { Json, RawJson }
import web
import ./book { Book, Listing }
import ./borealis_offer
import ./offer { Hotel, HotelCode }
import ./polling { Findings, Progress }
import ./stay { Stay }

pub fn from_env() -> web.Client { web.from_env(url: "BOREALIS_URL", bearer: "BOREALIS_TOKEN") }

// Each hotel and each rate is read separately, so that a bad one can't hide a withdrawal.
data Reply is Json { revision: Size, status: Status, properties: List<RawJson> }
type Status = searching | complete
data Property is Json { code: HotelCode, name: Text, rates: List<RawJson> }

data RateId { rate_id: Text }
RateId is Json { casing = :camel }

// A reply's readable rates. `flaw` says why some other part of it couldn't be read.
data Snapshot { revision: Size, status: Status, listings: Map<Text, Listing>, flaw: Text? }

pub fn search(api: web.Client, stay: Stay, deadline: Duration) -> Findings {
  // However the polling goes and ends, the offers are just those of the newest list that came.
  claim every fetch_snapshot returned snapshot { snapshot.revision <= result.book.list_revision }
  claim (result.book.list_revision == 0 and result.book.listings.is_empty())
    or any fetch_snapshot returned snapshot { is_copy_of(result.book, snapshot) }

  // It's only finished if that list is complete, and was all read.
  claim if result.outcome is :finished {
    last fetch_snapshot returned snapshot
      and is_copy_of(result.book, snapshot)
      and snapshot.status is :complete
      and snapshot.flaw is none
  }

  var book = Book()
  outcome =
    polling.poll(deadline, timeout => take_in(fetch_snapshot(api, stay, timeout), edit book))
  Findings { supplier: :borealis, book, outcome }
}

fn take_in(take snapshot: Snapshot, edit book: Book) -> Progress {
  // These hold even when it fails.
  claim book.list_revision == max(old book.list_revision, old snapshot.revision)
  claim if old snapshot.revision >= old book.list_revision {
    is_copy_of(book, old snapshot)
  } else {
    identical(book, old book)
  }

  is_current = book.replace_all(snapshot.revision, take snapshot.listings)
  if snapshot.flaw is some(reason) { fail polling.unreadable(reason) }
  if is_current and snapshot.status is :complete { :finished } else { :searching }
}

fn fetch_snapshot(api: web.Client, stay: Stay, timeout: Duration) -> Snapshot {
  ages = stay.child_ages.map(age => "{age}").join(",")
  trip: Url = "/availability?city={stay.city}&arrive={stay.check_in}&nights={stay.nights()}"
  path: Url = "{trip}&adults={stay.adults}&children={ages}&currency={stay.currency}"
  body = polling.fetch(api, path, timeout)
  polling.read(() => json.decode<Reply>(body).snapshot(stay))
}

fn Reply.snapshot(self, stay: Stay) -> Snapshot {
  var listings = Map<Text, Listing>(), flaw: Text? = none
  for source in @properties {
    property = source.decode<Property>() catch e {
      flaw = "a hotel: {e}"
      continue
    }

    hotel = Hotel { code: property.code, name: property.name }
    for rate in property.rates {
      id = rate.decode<RateId>().rate_id catch e {
        flaw = "a rate: {e}"
        continue
      }

      listings[id] = if listings.has(id) {
        :unusable("its id is listed more than once")
      } else {
        borealis_offer.read(id, hotel, rate.text(), stay)
      }
    }
  }

  Snapshot { revision: @revision, status: @status, listings, flaw }
}

spec fn is_copy_of(book: Book, snapshot: Snapshot) -> Bool {
  book.list_revision == snapshot.revision and identical(book.listings, snapshot.listings)
}
