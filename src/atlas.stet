// Polls Atlas, which starts a search and then reports each change to its offers.
import json { Json, RawJson }
import time
import web
import ./atlas_offer
import ./book { Book, Change }
import ./polling { Findings, Progress }
import ./stay { Stay }

pub fn from_env() -> web.Client { web.from_env(url: "ATLAS_URL", bearer: "ATLAS_TOKEN") }

data Question is Json {
  city: Text,
  check_in: time.Date,
  check_out: time.Date,
  adults: Int,
  child_ages: List<stay.ChildAge>,
  currency: Text,
}

data Search is Json { id: Text }
data News is Json { done: Bool, changes: List<Entry> }

// An offer's terms are read separately, so that one bad offer doesn't spoil the reply.
type Entry = offer(Offered) | withdrawal(Withdrawn)
data Offered { number: Size, id: Text, terms: RawJson }
data Withdrawn { number: Size, id: Text }
Entry is Json { tag = :member("type") }

pub fn search(api: web.Client, stay: Stay, deadline: Duration) -> Findings {
  var started: Text? = none
  polling.poll(:atlas, deadline, book => {
    search_id = started else start(api, stay)
    started = search_id
    take_news(api, search_id, stay, edit book)
  })
}

fn start(api: web.Client, stay: Stay) -> Text {
  question = json.encode(Question {
    city: stay.city,
    check_in: stay.check_in,
    check_out: stay.check_out,
    adults: stay.adults,
    child_ages: stay.child_ages,
    currency: stay.currency,
  })

  polling.fetch<Search>(api, "/searches", web.Request { method: "POST", body: :json(question) }).id
}

fn take_news(api: web.Client, search_id: Str, stay: Stay, edit book: Book) -> Progress {
  news = polling.fetch<News>(api, "/searches/{search_id}/changes?after={book.revision}")
  for change in news.changes.map(entry => entry.change(stay)).sorted_by(each => each.number) {
    book.apply(change) catch e { fail polling.unreadable("{e}") }
  }

  if news.done { :finished } else { :searching }
}

fn Entry.change(self, stay: Stay) -> Change {
  match self {
    :offer(Offered { number, id, terms }) => Change {
      number,
      id,
      listing: atlas_offer.read(id, terms.text(), stay),
    }
    :withdrawal(Withdrawn { number, id }) => Change { number, id, listing: none }
  }
}
