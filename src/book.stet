// What one supplier is offering at present. Nothing is dropped here for being worse than another
// offer, since that other may yet be withdrawn.
import ./offer { Offer }

// `unusable` has the reason why an offer couldn't be read or priced. It takes the place of an
// earlier version just as a priced offer does.
pub type Listing = priced(Offer) | unusable(Text)

// Atlas's book is kept up by numbered changes, and Borealis's by whole lists.
pub type Book {
  pub readonly listings: Map<Text, Listing> = Map(),

  // The number of the last change that was taken in with none missing before it.
  pub readonly last_in_turn: Size = 0,

  // For each offer that has had a change, the highest number that any of them had.
  last_numbers: Map<Text, Size> = Map(),

  // The revision of the whole list that the listings came from.
  pub readonly list_revision: Size = 0,
}

pub fn Book.new() -> Book { Book {} }

// A new or replaced offer, or with no `listing`, a withdrawn one.
pub data Change { number: ChangeNumber, id: Text, listing: Listing? }

// The book keeps 0 to mean that there has been no change.
pub type ChangeNumber = Size where it >= 1

pub data MissedChange { number: Int }

MissedChange is Shown {
  fn text(self) -> Text { "change {@number} is missing" }
}

// Changes can come in any order, and any number of times.
pub fn Book.apply(edit self, change: Change) {
  spec is_in_turn = change.number == old @last_in_turn + 1
  claim @last_in_turn == if is_in_turn { change.number } else { old @last_in_turn }

  // A later change to an offer is taken in, whatever is missing before it.
  claim if change.number > (old self).last_number(change.id) {
    @listings.get(change.id) == change.listing
  }

  // Nobody can tell which of two changes with one number came last, so they have to agree.
  claim if change.number == (old self).last_number(change.id) {
    if gist(change.listing) == gist((old @listings).get(change.id)) {
      identical(@listings, old @listings)
    } else {
      @listings.get(change.id) == conflict(change.number)
    }
  }

  // An earlier change can't bring an offer back.
  claim if change.number < (old self).last_number(change.id) { identical(@listings, old @listings) }

  claim every id: Text {
    id == change.id or @listings.get(id) == (old @listings).get(id)
  }

  claim every id: Text {
    @last_number(id)
      == max((old self).last_number(id), if id == change.id { change.number } else { 0 })
  }

  if change.number == @last_in_turn + 1 { @last_in_turn = change.number }

  // A change has all of the offer's details, so it needn't wait for the ones before it.
  last = @last_number(change.id)
  if change.number < last { return }
  if change.number == last {
    if gist(change.listing) != gist(@listings.get(change.id)) {
      @listings[change.id] = conflict(change.number)
    }

    return
  }

  @last_numbers[change.id] = change.number
  match change.listing {
    some(listing) => @listings[change.id] = listing
    none => _ = @listings.swap_remove(change.id)
  }
}

// What a change comes to, in whatever order it lists the offer's extras, taxes and rules.
pub fn gist(listing: Listing?) -> Listing? {
  if listing is some(:priced(offer)) { Listing.priced(offer.in_fixed_order()) } else { listing }
}

pub fn conflict(number: Size) -> Listing {
  :unusable("it has two different changes numbered {number}")
}

// It's 0 for an offer that has had no change.
pub fn Book.last_number(self, id: Str) -> Size { @last_numbers.get(id) else 0 }

// A change that's missing might be a withdrawal, so the book isn't complete without it.
pub fn Book.require_no_gap(self) {
  claim if succeeds {
    every id: Text { @last_number(id) <= @last_in_turn }
  }

  if @last_numbers.any((_, number) => number > @last_in_turn) {
    fail MissedChange { number: @last_in_turn + 1 }
  }
}

// Takes in a supplier's whole list. Returns false if that's older than what the book has.
pub fn Book.replace_all(edit self, revision: Size, take listings: Map<Text, Listing>) -> Bool {
  claim result == (revision >= old @list_revision)
  claim if result {
    @list_revision == revision and identical(@listings, old listings)
  } else {
    identical(self, old self)
  }

  if revision < @list_revision { return false }
  @list_revision = revision
  @listings = listings
  true
}

// In order of id, so that the order in which they arrived makes no difference.
pub fn Book.offers(self) -> List<Offer> {
  claim every offer in result {
    any _, listing in @listings { listing == :priced(offer) }
  }

  claim every _, listing in @listings {
    if listing is :priced(offer) { result.has(offer) }
  }

  @listings
    .filter_map((_, listing) => if listing is :priced(offer) { some(offer) } else { none })
    .sorted_by(offer => offer.id[..])
}

// Each one's id, and the reason.
pub fn Book.unusable(self) -> List<(Text, Text)> {
  @listings
    .filter_map((id, listing) => if listing is :unusable(reason) {
      some((id, reason))
    } else {
      none
    })
    .sorted()
}
