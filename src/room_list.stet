// The traveler's own list of their hotels' rooms, with what each supplier calls them.
import json { Json }
import unicode
import ./offer { HotelCode, Offer, Supplier }
import ./room { Kind, Room }

type Name = Text where not it.is_blank(), "can't be blank"

// `room` is the traveler's own name for it.
data Entry is Json {
  hotel: HotelCode,
  room: Name,
  atlas: List<Name> = [],
  borealis: List<Name> = [],
}

// What a supplier calls a room at a hotel. `name` is in the form in which it's compared.
pub data Alias { hotel: Text, supplier: Supplier, name: Text }

pub type RoomList { hotels: Set<Text> = Set(), own_names: Map<Alias, Text> = Map() }

pub fn RoomList.new() -> RoomList { RoomList {} }

// A name that two entries share.
pub type Clash = own_name(hotel: Text, name: Text) | alias(Alias)

Clash is Shown {
  fn text(self) -> Text {
    match self {
      :own_name(hotel, name) => "two entries for {hotel} are both named \"{name}\""
      :alias(Alias { hotel, supplier, name }) =>
        "two entries for {hotel} both have the {supplier.title} name \"{name}\""
    }
  }
}

pub fn read(source: [u8]) -> RoomList { from_entries(json.decode_strict<List<Entry>>(source)) }

fn from_entries(entries: [Entry]) -> RoomList {
  // The list says all that the entries do, and no more.
  claim if succeeds { is_made_of(result, entries) }

  // So the traveler's name for a room stands for just one entry.
  claim if succeeds { has_no_room_twice(entries) }

  var list = RoomList(), taken = Set<(Text, Text)>()
  for at, entry in entries {
    invariant is_made_of(list, entries[..at]) and has_no_room_twice(entries[..at])
    invariant every earlier in entries[..at] {
      taken.has((earlier.hotel, as_compared(earlier.room)))
    }

    name = as_compared(entry.room)
    if not taken.add((entry.hotel, name)) { fail Clash.own_name(entry.hotel, name) }
    list.add(entry)
  }

  list
}

fn RoomList.add(edit self, entry: Entry) {
  claim if succeeds {
    every alias: Alias {
      if entry.aliases().has(alias) {
        not (old @own_names).has(alias) and @own_names.get(alias) == entry.room
      } else {
        @own_names.get(alias) == (old @own_names).get(alias)
      }
    }
  }

  claim if succeeds {
    every code: Text {
      @hotels.has(code) == (code == entry.hotel or (old @hotels).has(code))
    }
  }

  // All are checked before any is added, since an entry may repeat a name of its own.
  aliases = entry.aliases()
  if aliases.first_where(alias => @own_names.has(alias)) is some(shared) {
    fail Clash.alias(shared)
  }

  @hotels.add(entry.hotel)
  for alias in aliases { @own_names[alias] = entry.room }
}

fn Entry.aliases(self) -> List<Alias> {
  @atlas.map(name => Alias(@hotel, :atlas, name))
    + @borealis.map(name => Alias(@hotel, :borealis, name))
}

fn Alias.new(hotel: Str, supplier: Supplier, name: Str) -> Alias {
  Alias { hotel, supplier, name: as_compared(name) }
}

fn alias_of(offer: Offer) -> Alias { Alias(offer.hotel.code, offer.supplier, offer.room.name) }

fn as_compared(name: Str) -> Text { unicode.words(unicode.lower(name)).join(" ") }

// Gives the room of each listed offer the traveler's name for it.
pub fn RoomList.apply(self, take offers: List<Offer>) -> List<Offer> {
  claim result.size == old offers.size

  // The list can't touch a hotel that it doesn't mention.
  claim every at, offer in old offers {
    if @hotels.has(offer.hotel.code) {
      is_listed_as(result[at], offer, @own_names.get(alias_of(offer)))
    } else {
      result[at] == offer
    }
  }

  for edit offer in offers {
    if @hotels.has(offer.hotel.code) { offer.room.list_as(@own_names.get(alias_of(offer))) }
  }

  offers
}

// The clear rooms that the list lacks at the hotels that it mentions, each once and in order. The
// list has already been applied to `offers`.
pub fn RoomList.missing(self, offers: [Offer]) -> List<Alias> {
  var found = Set<Alias>()
  for offer in offers {
    if @hotels.has(offer.hotel.code) and offer.room.kind is some(kind) and kind.listed_as is none {
      found.put(alias_of(offer))
    }
  }

  found.keys().sorted_by(alias => (alias.hotel[..], Int(alias.supplier), alias.name[..]))
}

// The harm that a list must never do, from its entries to the comparison.
pub proof fn two_entries_keep_offers_apart(
  list: RoomList,
  entries: [Entry],
  offers: List<Offer>,
  unconfirmed: [Supplier],
  now: Moment,
) {
  require is_made_of(list, entries), has_no_room_twice(entries)

  spec listed = list.apply(offers)
  claim every i, one in offers {
    every j, another in offers {
      if are_in_two_entries(alias_of(one), alias_of(another), entries) {
        not listed[i].hides(listed[j], unconfirmed, now)
      }
    }
  }
}

// ## What the claims mean

spec fn is_made_of(list: RoomList, entries: [Entry]) -> Bool {
  (every code: Text {
    list.hotels.has(code) == any entry in entries { entry.hotel == code }
  })
    and (every entry in entries {
      every alias in entry.aliases() { list.own_names.get(alias) == entry.room }
    })
    and every alias, _ in list.own_names {
      any entry in entries { entry.aliases().has(alias) }
    }
}

spec fn has_no_room_twice(entries: [Entry]) -> Bool {
  every j in 0..entries.size {
    every i in 0..j {
      entries[i].hotel != entries[j].hotel or entries[i].room != entries[j].room
    }
  }
}

// Nothing else about the offer has changed, and an unclear room is still unclear.
spec fn is_listed_as(listed: Offer, offer: Offer, own_name: Text?) -> Bool {
  kind = offer.room.kind else return listed == offer
  listed
    == Offer { ..offer, room: Room { ..offer.room, kind: Kind { ..kind, listed_as: own_name } } }
}

spec fn are_in_two_entries(one: Alias, another: Alias, entries: [Entry]) -> Bool {
  any i, first in entries {
    any j, second in entries {
      i != j and first.aliases().has(one) and second.aliases().has(another)
    }
  }
}
