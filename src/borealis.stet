// Polls Borealis, which answers each time with everything that it has found so far.
import json { Json, RawJson }
import web
import ./book { Book, Listing }
import ./borealis_offer
import ./offer { Hotel, HotelCode }
import ./polling { Findings, Progress }
import ./stay { Stay }

pub fn from_env() -> web.Client { web.from_env(url: "BOREALIS_URL", bearer: "BOREALIS_TOKEN") }

data Snapshot is Json { revision: Size, status: Status, properties: List<Property> }
type Status = searching | complete

// Each rate is read separately, so that one bad rate doesn't spoil the reply.
data Property { code: HotelCode, name: Text, rates: List<RawJson> }

data RateId { rate_id: Text }
RateId is Json { casing = :camel }

pub fn search(api: web.Client, stay: Stay, deadline: Duration) -> Findings {
  polling.poll(:borealis, deadline, book => take_snapshot(api, stay, edit book))
}

fn take_snapshot(api: web.Client, stay: Stay, edit book: Book) -> Progress {
  ages = stay.child_ages.map(age => "{age}").join(",")
  trip: Url = "/availability?city={stay.city}&arrive={stay.check_in}&nights={stay.nights()}"
  path: Url = "{trip}&adults={stay.adults}&children={ages}&currency={stay.currency}"
  snapshot = polling.fetch<Snapshot>(api, path)
  is_current = book.replace_all(snapshot.revision, snapshot.listings(stay))
  if is_current and snapshot.status is :complete { :finished } else { :searching }
}

fn Snapshot.listings(self, stay: Stay) -> Map<Text, Listing> {
  var listings = Map<Text, Listing>()
  for property in @properties {
    hotel = Hotel { code: property.code, name: property.name }
    for rate in property.rates {
      id = (rate.decode<RateId>() catch e { fail polling.unreadable("{e}") }).rate_id
      listings[id] = if listings.has(id) {
        :unusable("its id is listed more than once")
      } else {
        borealis_offer.read(id, hotel, rate.text(), stay)
      }
    }
  }

  listings
}
