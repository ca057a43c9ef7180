// Polls Atlas, which starts a search and then reports each change to its offers.
import json { Json, RawJson }
import time
import web
import ./atlas_offer
import ./book { Book, Change, ChangeNumber, Listing, conflict, gist }
import ./polling { Findings, Progress }
import ./stay { Stay }

pub fn from_env() -> web.Client { web.from_env(url: "ATLAS_URL", bearer: "ATLAS_TOKEN") }

data Question is Json {
  city: Text,
  check_in: time.Date,
  check_out: time.Date,
  adults: Int,
  child_ages: List<stay.ChildAge>,
  currency: Text,
}

data Search is Json { id: Text }

// Each entry is read separately, so that a bad one can't hide a withdrawal beside it.
data Reply is Json { done: Bool, changes: List<RawJson> }

type Entry = offer(Offered) | withdrawal(Heading)

// What Atlas calls `terms` is all of the offer's details, and not just what's printed under Terms.
data Offered { number: ChangeNumber, id: Text, terms: RawJson }

Entry is Json { tag = :member("type") }

// What every entry has, whatever its type.
data Heading is Json { number: ChangeNumber, id: Text }

// A reply's readable changes, in order. `flaw` says why some other entry couldn't be read.
data News { changes: List<Change>, is_done: Bool, flaw: Text? }

pub fn search(api: web.Client, stay: Stay, deadline: Duration) -> Findings {
  // However the polling goes and ends, each offer stands as one of Atlas's changes left it, or is
  // set aside for two that disagree.
  claim every id: Text {
    is_unheard_of(result.book, id)
      or any fetch_news returned news { stands_by_one_of(news.changes, result.book, id) }
      or any fetch_news returned news {
        any fetch_news returned other { is_disputed(news.changes, other.changes, result.book, id) }
      }
  }

  // No reply had a later change to an offer, or a disagreement that went unreported.
  claim every fetch_news returned news { has_heard(news.changes, result.book) }

  // It's only finished if the last reply was taken in as the end.
  claim before take_in(news, _) {
    last fetch_news returned fetched and identical(fetched, news)
  }

  claim if result.outcome is :finished { last take_in returned :finished }

  var book = Book(), started: Text? = none
  outcome = polling.poll(deadline, timeout => {
    search_id = started else start(api, stay, timeout)
    started = search_id
    take_in(fetch_news(api, search_id, book.last_in_turn, stay, timeout), edit book)
  })

  Findings { supplier: :atlas, book, outcome }
}

fn start(api: web.Client, stay: Stay, timeout: Duration) -> Text {
  question = json.encode(Question {
    city: stay.city,
    check_in: stay.check_in,
    check_out: stay.check_out,
    adults: stay.adults,
    child_ages: stay.child_ages,
    currency: stay.currency,
  })

  request = web.Request { method: "POST", body: :json(question) }
  body = polling.fetch(api, "/searches", timeout, request)
  polling.read(() => json.decode<Search>(body).id)
}

fn take_in(news: News, edit book: Book) -> Progress {
  // These hold even when it fails.
  claim has_heard(news.changes, book)
  claim has_moved_on(old book, book, news.changes)

  // It's the end only if Atlas says so, in a reply that was all read, and no change is missing.
  claim if succeeds and result is :finished {
    news.is_done
      and news.flaw is none
      and every id: Text { book.last_number(id) <= book.last_in_turn }
  }

  for at, change in news.changes {
    invariant has_heard(news.changes[..at], book)

    book.apply(change)
  }

  if news.flaw is some(reason) { fail polling.unreadable(reason) }
  book.require_no_gap() catch e { fail polling.unreadable("{e}") }
  if news.is_done { :finished } else { :searching }
}

fn fetch_news(api: web.Client, search_id: Str, after: Size, stay: Stay, timeout: Duration) -> News {
  body = polling.fetch(api, "/searches/{search_id}/changes?after={after}", timeout)
  polling.read(() => json.decode<Reply>(body).news(stay))
}

fn Reply.news(self, stay: Stay) -> News {
  var changes = List<Change>(), flaw: Text? = none
  for entry in @changes {
    changes.push(read_change(entry, stay) catch e {
      flaw = "a change: {e}"
      continue
    })
  }

  News { changes: changes.sorted_by(change => change.number), is_done: @done, flaw }
}

fn read_change(source: RawJson, stay: Stay) -> Change {
  entry = source.decode<Entry>() catch e {
    // Whatever else it meant to say, the offer that it names has changed.
    heading = source.decode<Heading>()
    return Change { number: heading.number, id: heading.id, listing: :unusable("{e}") }
  }

  match entry {
    :offer(Offered { number, id, terms }) => Change {
      number,
      id,
      listing: atlas_offer.read(id, terms.text(), stay),
    }
    :withdrawal(Heading { number, id }) => Change { number, id, listing: none }
  }
}

// ## What the claims mean

spec fn has_heard(changes: [Change], book: Book) -> Bool {
  every change in changes {
    change.number < book.last_number(change.id)
      or (is_latest(change, book, change.id)
        and (gist(change.listing) == gist(book.listings.get(change.id))
          or is_set_aside(book, change.id)))
  }
}

spec fn is_unheard_of(book: Book, id: Text) -> Bool {
  book.listings.get(id) is none and book.last_number(id) == 0
}

spec fn is_latest(change: Change, book: Book, id: Text) -> Bool {
  change.id == id and change.number == book.last_number(id)
}

spec fn is_set_aside(book: Book, id: Text) -> Bool {
  book.listings.get(id) == conflict(book.last_number(id))
}

spec fn stands_by_one_of(changes: [Change], book: Book, id: Text) -> Bool {
  any change in changes {
    is_latest(change, book, id) and change.listing == book.listings.get(id)
  }
}

spec fn is_disputed(changes: [Change], others: [Change], book: Book, id: Text) -> Bool {
  any change in changes {
    is_latest(change, book, id) and is_set_aside_for(change.listing, others, book, id)
  }
}

// The offer is set aside, and one of its latest changes disagrees with `listing`.
spec fn is_set_aside_for(listing: Listing?, changes: [Change], book: Book, id: Text) -> Bool {
  is_set_aside(book, id) and any change in changes {
    is_latest(change, book, id) and gist(change.listing) != gist(listing)
  }
}

spec fn has_moved_on(before: Book, book: Book, changes: [Change]) -> Bool {
  every id: Text {
    if before.last_number(id) == book.last_number(id) {
      before.listings.get(id) == book.listings.get(id)
        or is_set_aside_for(before.listings.get(id), changes, book, id)
    } else {
      before.last_number(id) < book.last_number(id)
        and (stands_by_one_of(changes, book, id) or is_disputed(changes, changes, book, id))
    }
  }
}
