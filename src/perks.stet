// What an offer includes besides the room: its meals and its extras.
import unicode

// Wording that isn't understood is kept as `other`, so only the same wording can stand in for it.
pub type Perk = breakfast | lunch | dinner | drinks | wifi | parking | other(Text)

Perk is Shown {
  fn text(self) -> Text {
    match self {
      :breakfast => "breakfast"
      :lunch => "lunch"
      :dinner => "dinner"
      :drinks => "drinks"
      :wifi => "wifi"
      :parking => "parking"
      :other(wording) => "\"{wording}\""
    }
  }
}

// Each phrase is a meal plan or an extra, such as "HB" or "Free WiFi".
pub fn read(phrases: [Text]) -> List<Perk> {
  var perks = List<Perk>()
  for phrase in phrases {
    wording = unicode.words(unicode.lower(phrase)).join(" ")
    for perk in named(wording) else [Perk.other(wording)] { perks.push_unique(perk) }
  }

  perks
}

fn named(wording: Str) -> List<Perk>? {
  match wording.replace("-", " ").trim_prefix("free ").trim_suffix(" included") {
    "" | "ro" | "room only" | "no meals" => []
    "bb" | "breakfast" | "bed and breakfast" | "bed & breakfast" => [:breakfast]
    "hb" | "half board" | "breakfast and dinner" => [:breakfast, :dinner]
    "fb" | "full board" => [:breakfast, :lunch, :dinner]
    "ai" | "all inclusive" => [:breakfast, :lunch, :dinner, :drinks]
    "lunch" => [:lunch]
    "dinner" => [:dinner]
    "wifi" | "wi fi" => [:wifi]
    "parking" => [:parking]
    else => none
  }
}
