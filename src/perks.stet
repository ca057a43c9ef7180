// What an offer includes besides the room: its meals and its extras.
import unicode

// Wording that isn't understood is kept as `other`, so only the same wording can stand in for it.
pub type Perk = breakfast | lunch | dinner | drinks | wifi | parking | other(Text)

Perk is Shown {
  fn text(self) -> Text {
    match self {
      :breakfast => "breakfast"
      :lunch => "lunch"
      :dinner => "dinner"
      :drinks => "drinks"
      :wifi => "wifi"
      :parking => "parking"
      :other(wording) => "\"{wording}\""
    }
  }
}

// A caveat is wording that may take something away or charge for it, such as "No window". It may
// just as well be a benefit, such as "No deposit", so it's neither a perk nor the lack of one.
pub data Inclusions { perks: List<Perk>, caveats: List<Text> }

// Each phrase is a meal plan or an extra, such as "HB" or "Free WiFi".
pub fn read(phrases: [Text]) -> Inclusions {
  var perks = List<Perk>(), caveats = List<Text>()
  for phrase in phrases {
    wording = unicode.words(unicode.lower(phrase)).join(" ")
    if named(wording) is some(known) {
      for perk in known { perks.push_unique(perk) }
    } else if denial_of_all_meals(wording) is some(denial) {
      caveats.push_unique(denial)
    } else if is_caveat(wording) {
      caveats.push_unique(wording)
    } else {
      perks.push_unique(:other(wording))
    }
  }

  // "No breakfast" adds nothing, unless some other phrase has promised breakfast.
  caveats.retain(wording => denied(wording)?.any(perk => is_promised(perk, perks)) else true)
  Inclusions { perks, caveats: caveats.sorted() }
}

const caveat_words: List<Text> = [
  "no", "not", "without", "excluded", "excluding", "excl", "shared", "paid", "payable", "extra",
  "surcharge", "supplement", "fee", "fees", "charge", "charges", "chargeable", "eur", "usd", "gbp",
]

const caveat_marks: List<Text> = ["w/o", "€", "$", "£"]
const not_letters = ascii_set_where(c => c is not 'a'..='z')

fn is_caveat(wording: Str) -> Bool {
  wording.split_in(not_letters).any(word => caveat_words.has(word))
    or caveat_marks.any(mark => wording.contains(mark))
}

// The known meals or extras that the wording says are left out, if that's all that it says.
fn denied(wording: Str) -> List<Perk>? {
  if denial_of_all_meals(wording) is not none { return [:breakfast, :lunch, :dinner] }
  subject = wording.strip_prefix("no ")
    else wording.strip_prefix("without ")
    else wording.strip_suffix(" not included")
  named(try subject)
}

// Returns the denial as it's shown.
fn denial_of_all_meals(wording: Str) -> Text? {
  match essence(wording) {
    "ro" | "room only" => "room only"
    "no meals" => "no meals"
    else => none
  }
}

const meal_names: List<Text> = [
  "breakfast", "lunch", "dinner", "half board", "full board", "all inclusive",
]

// "Buffet breakfast" can't stand in for breakfast, but it does promise it.
fn is_promised(wanted: Perk, perks: [Perk]) -> Bool {
  perks.any(perk => {
    :other(wording) = perk else return perk == wanted
    text = essence(wording)
    meal_names.any(name => text.contains(name) and named(name)?.has(wanted) == true)
  })
}

fn essence(wording: Str) -> Text {
  wording.replace("-", " ").trim_prefix("free ").trim_suffix(" included")
}

fn named(wording: Str) -> List<Perk>? {
  match essence(wording) {
    "" => []
    "bb" | "breakfast" | "bed and breakfast" | "bed & breakfast" => [:breakfast]
    "hb" | "half board" | "breakfast and dinner" => [:breakfast, :dinner]
    "fb" | "full board" => [:breakfast, :lunch, :dinner]
    "ai" | "all inclusive" => [:breakfast, :lunch, :dinner, :drinks]
    "lunch" => [:lunch]
    "dinner" => [:dinner]
    "wifi" | "wi fi" => [:wifi]
    "parking" => [:parking]
    else => none
  }
}
