import json
import ./book { Book, Listing }
import ./borealis_offer
import ./offer { Hotel, Supplier }
import ./polling { Outcome }
import ./price { Price }
import ./room { Room }
import ./room_list
import ./samples { borealis_rate, day, king, moment, policy, stay_with }

fn findings(offers: [Offer], outcome: Outcome = :finished) -> Findings {
  var book = Book()
  _ = book.replace_all(1, Map.of(offers, offer => (offer.id, Listing.priced(offer))))
  Findings { supplier: :atlas, book, outcome }
}

test "each choice has its full price, its terms and what it buys" {
  saver = Offer {
    ..king("saver", 0),
    price: Price { total: 112_00, at_hotel: 12_00 },
    hotel_charges: ["city tax"],
    perks: [:wifi],
    policy: policy([(0, 100_00)]),
  }

  flexible = Offer { ..king("flex", 130_50), perks: [:breakfast], policy: policy([(9, 50_00)]) }
  unclear = Offer { ..saver, id: "vague", room: Room("Classic", "double or twin") }
  offers = [flexible, saver, unclear, Offer { ..flexible, id: "needless" }]

  expect write(stay_with([4, 9]), [findings(offers)], day(1)) == """
    Lisbon, 2027-03-29 to 2027-04-01, for 2 adults and 2 children aged 4, 9
    Atlas finished.
    Worth a look: 3 of 4 offers.

    Miramar (H1)
      1. EUR 112.00  Deluxe  [Atlas saver]
         Pay:      100.00 at booking, 12.00 at the hotel (city tax)
         Beds:     1 king
         Includes: wifi
         Cancel:   non-refundable
      2. EUR 112.00  Classic  [Atlas vague]
         Pay:      100.00 at booking, 12.00 at the hotel (city tax)
         Beds:     "double or twin" (unclear, so this room wasn't compared)
         Includes: wifi
         Cancel:   non-refundable
         Buys:     a room that may differ, for the same price as choice 1
      3. EUR 130.50  Deluxe  [Atlas flex]
         Pay:      130.50 at booking
         Beds:     1 king
         Includes: breakfast
         Cancel:   free, then 50.00 from 2027-03-10 00:00 UTC
         Buys:     breakfast, cheaper cancellation at any time, for 18.50 more than choice 1
         Gives up: wifi
    """
}

test "of equal offers, Atlas's is shown before Borealis's, and then the first id" {
  borealis = Findings {
    ..findings([Offer { ..king("a", 100), supplier: :borealis }]),
    supplier: :borealis,
  }

  text = write(stay_with([]), [findings([king("c", 100), king("b", 100)]), borealis], day(1))
  expect text.contains("1 of 3 offers") and text.contains("[Atlas b]")
}

test "another room, missing beds and a saving that ends are each put into words" {
  saver = Offer { ..king("saver", 100_00), policy: policy([(0, 100_00)]) }
  twin = Offer {
    ..king("twin", 120_00),
    room: Room("Deluxe", "2 singles"),
    policy: policy([(9, 120_00)]),
  }

  unstated = Offer { ..king("unstated", 130_00), room: Room("Deluxe", "") }
  text = write(stay_with([]), [findings([saver, twin, unstated])], day(1))
  expect text.contains(
    "a different room, cheaper cancellation until 2027-03-10 00:00 UTC, for 20.00"
  )
  expect text.contains("Beds:     not stated, so this room wasn't compared")
}

test "an unfinished supplier and an unusable offer are both reported" {
  var book = Book()
  _ = book.replace_all(1, Map.of_pairs([(Text("b7"), Listing.unusable("it has an amount in USD"))]))
  late = Findings { supplier: :borealis, book, outcome: :out_of_time(none) }

  expect write(stay_with([]), [findings([], :refused("status 401")), late], day(1)) == """
    Lisbon, 2027-03-29 to 2027-04-01, for 2 adults
    Atlas failed: status 401
    Borealis hadn't finished by the deadline.
    This list may be incomplete or out of date.
    Worth a look: 0 of 0 offers.

    Couldn't be compared
      Borealis b7: it has an amount in USD
    """
}

test "a supplier's words can't add a line or an escape" {
  forged = Offer { ..king("a", 100), room: Room("Deluxe\n  2. EUR 0.01\u{1b}[2J", "king") }
  text = write(stay_with([]), [findings([forged])], day(1))
  expect not text.contains("\n  2.") and not text.contains("\u{1b}")
}

test "a listed or a missing room's name can't add a line or an escape" {
  rooms = room_list.read(`[{"hotel": "H1", "room": "Mine\n!\u001b[2J", "atlas": ["Loft !"]}]`)
  offers = [
    Offer { ..king("a", 100), room: Room("Loft\n!", "king") },
    Offer { ..king("b", 100), room: Room("Attic\u{1b}[2J", "king") },
  ]
  text = write(stay_with([]), [findings(offers)], day(1), rooms)
  expect text.contains("Sold as:  Loft") and text.contains("H1 Atlas: \"attic")
  expect not text.contains("\n!") and not text.contains("\u{1b}")
}

test "a time shows its seconds only if it has some, and may be at either end of the calendar" {
  expect utc(moment("2027-03-09T23:59:59+01:00")) == "2027-03-09 22:59:59 UTC"
  expect utc(moment("9999-12-31T23:59:00Z")) == "9999-12-31 23:59 UTC"
  expect utc(moment("0001-01-01T00:00:00Z")) == "0001-01-01 00:00 UTC"
}

// ## The Cancel line

test "a penalty can stop being the whole payment, and the hotel's charges are no part of that" {
  falling = Offer {
    ..king("a", 0),
    price: Price { total: 324_00, at_hotel: 24_00 },
    policy: policy([(0, 300_00), (5, 324_00), (9, 0)]),
  }

  expect penalties(falling, "EUR", day(1))
    == "non-refundable, then 324.00 from 2027-03-06 00:00 UTC, then free from 2027-03-10 00:00 UTC"
}

// `costs` has the penalty on each of days 0 to 3.
test "a choice is called non-refundable on just the days when canceling loses what was paid" (
  paid: Few,
  at_hotel: Few,
  costs: [Few; 4],
  today: Few,
) {
  choice = Offer {
    ..king("a", 0),
    price: Price { total: paid + at_hotel, at_hotel },
    policy: policy([3, 1, 0, 2].map(number => (number, Cents(costs[number])))),
  }

  line = penalties(choice, "EUR", day(today))
  expect line != "non-refundable at any time"

  parts = line.trim_suffix(" at any time").split_text(", then ").list()
  var said = parts[0]
  for number in today..4 {
    suffix = " from {utc(day(number))}"
    if parts.first_where(part => part.ends_with(suffix)) is some(part) {
      said = part.trim_suffix(suffix)
    }

    expect said == match costs[number] {
      0 => Text("free")
      cost if cost == paid => Text("non-refundable")
      cost => "0.0{cost}"
    }
  }
}

// ## Meals and extras, from a supplier's words to the report

// The first phrase is the meal plan, and the rest are amenities.
fn rate(id: Str, cents: Int, phrases: [Text]) -> Offer {
  source = borealis_rate
    .replace("34000", "{cents}")
    .replace(`"Breakfast included"`, json.quote(phrases[0]))
    .replace(`["Free WiFi"]`, json.encode(phrases[1..].map(phrase => phrase)))
  match borealis_offer.read(id, Hotel { code: "H1", name: "Inn" }, source, stay_with([])) {
    :priced(found) => found
    :unusable(reason) => panic("{reason}")
  }
}

// The report on two rates that differ only in their price and these phrases.
fn compared(cheap: [Text], dear: [Text]) -> Text {
  offers = [rate("cheap", 100_00, cheap), rate("dear", 120_00, dear)]
  write(stay_with([]), [findings(offers)], day(1))
}

test "an offer with a restriction doesn't hide one without it" {
  (plan, restriction) = each(("Full board", "Lunch not included"), ("Room only", "No window"))
  expect compared([plan, restriction], [plan]).contains("[Borealis dear]")
}

test "a term is shown, and keeps a dearer offer too, since it may be a benefit" {
  text = compared(["Room only"], ["Room only", "No deposit"])
  expect text.contains(`Terms:    "no deposit"`)
  expect text.contains("Buys:     terms that may differ, for 20.00 more than choice 1")
}

test "a meal that's said to be left out is nothing to pay more for" {
  expect compared(["Room only"], ["Breakfast not included"]).contains("1 of 2 offers")
  expect compared(["Breakfast not included"], ["Room only"]).contains("1 of 2 offers")
}

// Wording that takes something away or charges for it, and wording that only adds something.
const drawbacks: List<Text> = [
  "no _",
  "No-_ rate",
  "without _",
  "w/o _",
  "_ not included",
  "_ (excluded)",
  "excl. _",
  "Paid _",
  "_ extra",
  "_: surcharge",
  "_ for a fee",
  "_ (10 EUR)",
  "_ €10",
  "_ payable at the hotel",
  "Shared _",
]

const things: List<Text> = ["breakfast", "half board", "Wi-Fi", "parking", "window", "bathroom"]
const benefits: List<Text> = ["Breakfast", "Full board", "Free WiFi", "Parking", "Spa access"]

test "a drawback never counts in an offer's favor, and a benefit never against it" (
  has_benefit: [Bool; 5],
  form: u8,
  thing: u8,
) {
  var plain: List<Text> = ["Room only"]
  for at, benefit in benefits {
    if has_benefit[at] { plain.push(benefit) }
  }

  name = things[thing % things.size]
  drawback = drawbacks[form % drawbacks.size].replace("_", name)
  worse = plain + [drawback]
  for line in compared(plain, worse).lines() {
    if line.contains("Includes:") or line.contains("Buys:") {
      expect not line.contains(drawback.lower_ascii())
    }
  }

  // Only the lack of a meal or an extra that neither offer has makes no difference.
  if name is "window" | "bathroom" or has_benefit.all(has => has) {
    expect compared(worse, plain).contains("[Borealis dear]")
  }

  expect compared(plain + [Text("Late checkout")], plain).contains("1 of 2 offers")
}

// ## Drawn offers from both suppliers, however their searches ended

// There are few enough values that offers often tie.
data Draft { total: Few, is_twin: Bool, has_wifi: Bool, penalty: Few }
type Few = Int where 0 <= it <= 2

fn drawn_findings(supplier: Supplier, drafts: [Draft], outcome: Outcome) -> Findings {
  var offers = List<Offer>()
  for at, draft in drafts {
    offers.push(Offer {
      ..king("{at}", draft.total),
      supplier,
      room: Room("Deluxe", if draft.is_twin { "2 singles" } else { "1 king" }),
      perks: if draft.has_wifi { [:wifi] } else { [] },
      policy: policy([(5, draft.penalty)]),
    })
  }

  Findings { ..findings(offers, outcome), supplier }
}

// The ids of one supplier's choices, in order.
fn shown_from(supplier: Supplier, suppliers: [Findings]) -> List<Text> {
  write(stay_with([]), suppliers, day(1))
    .lines()
    .filter_map(line => line.cut_text("[{supplier.title} ").1.map(id => Text(id.trim_suffix("]"))))
}

test "whatever a broken supplier had sent, the other's choices are what they'd be without it" (
  sent: List<Draft>,
  others: List<Draft>,
  other_outcome: Outcome,
) {
  trouble: Outcome = each(:refused("410"), :out_of_time("change 2 is missing"))
  (one, another) = each((Supplier.atlas, Supplier.borealis), (:borealis, :atlas))
  (broken, other) =
    (drawn_findings(one, sent, trouble), drawn_findings(another, others, other_outcome))
  both = [broken, other].sorted_by(found => Int(found.supplier))
  expect shown_from(another, both) == shown_from(another, [other])
}

// Each entry has its name under one supplier, or under neither.
fn list_for_h2(entries: [(Text, Supplier?)]) -> RoomList {
  rows = entries.map(
    ((name, supplier)) => json.object()
      .put("hotel", "H2")
      .put("room", "My {name}")
      .raw((supplier else :atlas).name, if supplier is none { "[]" } else { "[\"{name}\"]" })
      .finish()
  )
  room_list.read("[{rows.join(", ")}]")
}

test "a hotel that the list doesn't mention is shown as it is without the list, in the same place" (
  drafts: List<(Supplier, Bool, Few, Few)>,
  listed_under: [Supplier?; 3],
) {
  names: List<Text> = ["Double Room", "King Room", "Loft"]
  var offers = List<Offer>()
  for at, (supplier, is_mentioned, name, total) in drafts {
    hotel = Hotel { code: if is_mentioned { "H2" } else { "H1" }, name: "Inn {at}" }
    offers.push(Offer { ..king("{at}", total), supplier, hotel, room: Room(names[name], "king") })
  }

  rooms = list_for_h2([0, 1, 2].map(at => (names[at], listed_under[at])))
  without = write(stay_with([]), [findings(offers)], day(1))
  text = write(stay_with([]), [findings(offers)], day(1), rooms)
  expect text.count("H1") == without.count("H1")
  for at, section in without.split_text("\n\n").list() {
    if section.contains("H1") { expect text.split_text("\n\n").get(at) == section }
  }
}
