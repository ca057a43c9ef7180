// What one supplier is offering at present. Nothing is dropped here for being worse than another
// offer, since that other may yet be withdrawn.
import ./offer { Offer }

// `unusable` has the reason why an offer couldn't be read or priced. It takes the place of an
// earlier version just as a priced offer does.
pub type Listing = priced(Offer) | unusable(Text)

// `revision` is the supplier's number for the last news that was taken in.
pub type Book { pub readonly revision: Size = 0, pub readonly listings: Map<Text, Listing> = Map() }

pub fn Book.new() -> Book { Book {} }

// A new or replaced offer, or with no `listing`, a withdrawn one. Changes are numbered from 1.
pub data Change { number: Size, id: Text, listing: Listing? }

pub data MissedChange { number: Int }

MissedChange is Shown {
  fn text(self) -> Text { "change {@number} is missing" }
}

pub fn Book.apply(edit self, change: Change) {
  // A change that's skipped might be a withdrawal, so nothing after it is taken in.
  claim fails == (change.number > old @revision + 1)

  // A repeat of old news can't bring an offer back.
  claim if change.number != old @revision + 1 { identical(self, old self) }

  claim if change.number == old @revision + 1 {
    @revision == change.number and @listings.get(change.id) == change.listing
  }

  claim every id: Text {
    id == change.id or @listings.get(id) == (old @listings).get(id)
  }

  if change.number <= @revision { return }
  if change.number > @revision + 1 { fail MissedChange { number: @revision + 1 } }

  @revision = change.number
  match change.listing {
    some(listing) => @listings[change.id] = listing
    none => _ = @listings.swap_remove(change.id)
  }
}

// Takes in a supplier's whole list. Returns false if that's older than what the book has.
pub fn Book.replace_all(edit self, revision: Size, take listings: Map<Text, Listing>) -> Bool {
  claim result == (revision >= old @revision)
  claim if result {
    @revision == revision and identical(@listings, old listings)
  } else {
    identical(self, old self)
  }

  if revision < @revision { return false }
  @revision = revision
  @listings = listings
  true
}

// In order of id, so that the order in which they arrived makes no difference.
pub fn Book.offers(self) -> List<Offer> {
  claim every offer in result {
    any _, listing in @listings { listing == :priced(offer) }
  }

  claim every _, listing in @listings {
    if listing is :priced(offer) { result.has(offer) }
  }

  @listings
    .filter_map((_, listing) => if listing is :priced(offer) { some(offer) } else { none })
    .sorted_by(offer => offer.id[..])
}

// Each one's id, and the reason.
pub fn Book.unusable(self) -> List<(Text, Text)> {
  @listings
    .filter_map((id, listing) => if listing is :unusable(reason) {
      some((id, reason))
    } else {
      none
    })
    .sorted()
}
