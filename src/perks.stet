// What an offer includes besides the room: its meals and its extras.
import unicode

// Wording that isn't understood is kept as `other`, so only the same wording can stand in for it.
pub type Perk = breakfast | lunch | dinner | drinks | wifi | parking | other(Text)

Perk is Shown {
  fn text(self) -> Text {
    match self {
      :breakfast => "breakfast"
      :lunch => "lunch"
      :dinner => "dinner"
      :drinks => "drinks"
      :wifi => "wifi"
      :parking => "parking"
      :other(wording) => "\"{wording}\""
    }
  }
}

// A term is wording that may take something away or charge for it, such as "No window". It may
// just as well be a benefit, such as "No deposit", so it's neither a perk nor the lack of one.
pub data Inclusions { perks: List<Perk>, terms: List<Text> }

// Says that some known meals or extras are left out, and nothing else.
data Denial { shown_as: Text, denied: List<Perk> }

// Each phrase is a meal plan or an extra, such as "HB" or "Free WiFi".
pub fn read(phrases: [Text]) -> Inclusions {
  var perks = List<Perk>(), denials = List<Denial>(), terms = List<Text>()
  for phrase in phrases {
    wording = unicode.words(unicode.lower(phrase)).join(" ")
    if named(wording) is some(known) {
      for perk in known { perks.push_unique(perk) }
    } else if as_denial(wording) is some(denial) {
      denials.push_unique(denial)
    } else if is_term(wording) {
      terms.push_unique(wording)
    } else {
      perks.push_unique(:other(wording))
    }
  }

  // "No breakfast" adds nothing, unless some other phrase has promised breakfast.
  for denial in denials {
    if denial.denied.any(perk => is_promised(perk, perks)) { terms.push(denial.shown_as) }
  }

  Inclusions { perks, terms: terms.sorted() }
}

// ## Known meals and extras

const meal_plans: List<(Text, List<Perk>)> = [
  ("breakfast", [:breakfast]),
  ("lunch", [:lunch]),
  ("dinner", [:dinner]),
  ("half board", [:breakfast, :dinner]),
  ("full board", [:breakfast, :lunch, :dinner]),
  ("all inclusive", [:breakfast, :lunch, :dinner, :drinks]),
]

// What the wording includes, if it's just the name of a meal plan or a known extra.
fn named(wording: Str) -> List<Perk>? {
  match usual_name(bare_name(wording)) {
    "" => []
    "wifi" => [:wifi]
    "parking" => [:parking]
    name => meal_plans.first_where(((plan, _)) => plan == name)?.1
  }
}

// Leaves out what doesn't change which thing is meant, so that "free half-board" and "half board
// included" can both be looked up as "half board".
fn bare_name(wording: Str) -> Text {
  wording.replace("-", " ").trim_prefix("free ").trim_suffix(" included")
}

table usual_name(name: Str) -> Str {
  "ro"                           => "room only"
  "bb" or "bed and breakfast" or "bed & breakfast" => "breakfast"
  "hb" or "breakfast and dinner" => "half board"
  "fb"                           => "full board"
  "ai"                           => "all inclusive"
  "wi fi"                        => "wifi"
  else                           => name
}

// ## Wording that takes something away

fn as_denial(wording: Str) -> Denial? {
  name = usual_name(bare_name(wording))
  if name is "room only" | "no meals" {
    return Denial { shown_as: name, denied: [:breakfast, :lunch, :dinner] }
  }

  subject = wording.strip_prefix("no ")
    else wording.strip_prefix("without ")
    else wording.strip_suffix(" not included")
  Denial { denied: try named(try subject), shown_as: wording }
}

// "Buffet breakfast" can't stand in for breakfast, but it does promise it.
fn is_promised(wanted: Perk, perks: [Perk]) -> Bool {
  perks.any(perk => {
    :other(wording) = perk else return perk == wanted
    text = bare_name(wording)
    meal_plans.any(((plan, meals)) => text.contains(plan) and meals.has(wanted))
  })
}

const term_words: List<Text> = [
  "no", "not", "without", "excluded", "excluding", "excl", "shared", "paid", "payable", "extra",
  "surcharge", "supplement", "fee", "fees", "charge", "charges", "chargeable", "eur", "usd", "gbp",
]

const term_marks: List<Text> = ["w/o", "€", "$", "£"]
const not_letters = ascii_set_where(c => c is not 'a'..='z')

fn is_term(wording: Str) -> Bool {
  wording.split_in(not_letters).any(word => term_words.has(word))
    or term_marks.any(mark => wording.contains(mark))
}
