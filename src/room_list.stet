// The traveler's own list of their hotels' rooms, with what each supplier calls them.
import json { Json }
import unicode
import ./offer { HotelCode, Offer, Supplier }

type Name = Text where not it.is_blank(), "can't be blank"

// `room` is the traveler's own name for it.
data Entry is Json {
  hotel: HotelCode,
  room: Name,
  atlas: List<Name> = [],
  borealis: List<Name> = [],
}

// What a supplier calls a room at a hotel. `name` is in the form in which it's compared.
pub data Alias { hotel: Text, supplier: Supplier, name: Text }

pub type RoomList { hotels: Set<Text> = Set(), own_names: Map<Alias, Text> = Map() }

pub fn RoomList.new() -> RoomList { RoomList {} }

// A name that two entries share.
pub type Clash = own_name(hotel: Text, name: Text) | alias(Alias)

Clash is Shown {
  fn text(self) -> Text {
    match self {
      :own_name(hotel, name) => "two entries for {hotel} are both named \"{name}\""
      :alias(Alias { hotel, supplier, name }) =>
        "two entries for {hotel} both have the {supplier.title} name \"{name}\""
    }
  }
}

pub fn read(source: [u8]) -> RoomList { from_entries(json.decode_strict<List<Entry>>(source)) }

fn from_entries(entries: [Entry]) -> RoomList {
  var list = RoomList(), taken = Set<(Text, Text)>()
  for entry in entries {
    name = as_compared(entry.room)
    if not taken.add((entry.hotel, name)) { fail Clash.own_name(entry.hotel, name) }
    list.add(entry)
  }

  list
}

fn RoomList.add(edit self, entry: Entry) {
  // All are checked before any is added, since an entry may repeat a name of its own.
  aliases = entry.aliases()
  if aliases.first_where(alias => @own_names.has(alias)) is some(shared) {
    fail Clash.alias(shared)
  }

  for alias in aliases { @own_names[alias] = entry.room }
  @hotels.add(entry.hotel)
}

fn Entry.aliases(self) -> List<Alias> {
  @atlas.map(name => Alias(@hotel, :atlas, name))
    + @borealis.map(name => Alias(@hotel, :borealis, name))
}

fn Alias.new(hotel: Str, supplier: Supplier, name: Str) -> Alias {
  Alias { hotel, supplier, name: as_compared(name) }
}

fn alias_of(offer: Offer) -> Alias { Alias(offer.hotel.code, offer.supplier, offer.room.name) }

fn as_compared(name: Str) -> Text { unicode.words(unicode.lower(name)).join(" ") }

// Gives the room of each listed offer the traveler's name for it.
pub fn RoomList.apply(self, take offers: List<Offer>) -> List<Offer> {
  for edit offer in offers {
    if @hotels.has(offer.hotel.code) { offer.room.list_as(@own_names.get(alias_of(offer))) }
  }

  offers
}

// The clear rooms that the list lacks at the hotels that it mentions, each once and in order. The
// list has already been applied to `offers`.
pub fn RoomList.missing(self, offers: [Offer]) -> List<Alias> {
  var found = Set<Alias>()
  for offer in offers {
    if @hotels.has(offer.hotel.code) and offer.room.kind is some(kind) and kind.listed_as is none {
      found.put(alias_of(offer))
    }
  }

  found.keys().sorted_by(alias => (alias.hotel[..], Int(alias.supplier), alias.name[..]))
}
