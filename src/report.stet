// Words the result of a search for the traveler.
import printf
import time
import zone
import ./beds
import ./money { Cents, Currency }
import ./offer { Offer, Supplier }
import ./polling { Findings }
import ./room_list { Alias, RoomList }
import ./shortlist
import ./stay { Stay }
import ./tradeoff { Advantage, Period, Tradeoff }

pub fn write(stay: Stay, suppliers: [Findings], now: Moment, rooms: RoomList = RoomList()) -> Text {
  // What's compared is all that the suppliers now offer, and nothing that they used to.
  // They only pass through the room list, which can change nothing but what they're listed as.
  claim before RoomList.apply(list, given) {
    identical(list, rooms) and are_current(given, suppliers)
  }

  claim before shortlist.by_hotel(compared, doubted, moment) {
    moment == now
      and are_unconfirmed(doubted, suppliers)
      and last RoomList.apply returned listed
      and listed == compared
  }

  offers = rooms.apply(current_offers(suppliers))
  unconfirmed = unconfirmed_suppliers(suppliers)
  hotels = shortlist.by_hotel(offers, unconfirmed, now)

  var lines: List<Text> = [heading(stay)]
  lines.append(suppliers.map(status))
  if suppliers.any(findings => findings.outcome is not :finished) {
    lines.push("This list may be incomplete or out of date.")
  }

  shown = hotels.sum(choices => choices.size).with_commas()
  lines.push("Worth a look: {shown} of {offers.size.with_noun("offer", "offers")}.")
  for choices in hotels {
    lines.append(hotel_lines(choices, unconfirmed, stay.currency, now))
  }

  unusable = suppliers.flat_map(unusable_lines)
  if not unusable.is_empty() { lines.append(["", "Couldn't be compared"] + unusable) }

  missing = rooms.missing(offers).map(missing_line)
  if not missing.is_empty() { lines.append(["", "Not in the room list"] + missing) }

  // A supplier's words mustn't be able to forge a line or control the terminal.
  lines.map(line => printf.replace_control_chars(line)).join("\n")
}

fn current_offers(suppliers: [Findings]) -> List<Offer> {
  claim are_current(result, suppliers)

  suppliers.flat_map(findings => findings.book.offers())
}

spec fn are_current(offers: [Offer], suppliers: [Findings]) -> Bool {
  (every offer in offers {
    any findings in suppliers {
      any _, listing in findings.book.listings { listing == :priced(offer) }
    }
  })
    and every findings in suppliers {
      every _, listing in findings.book.listings {
        if listing is :priced(offer) { offers.has(offer) }
      }
    }
}

fn unconfirmed_suppliers(suppliers: [Findings]) -> List<Supplier> {
  claim are_unconfirmed(result, suppliers)

  suppliers.filter_map(findings => if findings.outcome.leaves_offers_unconfirmed() {
    some(findings.supplier)
  } else {
    none
  })
}

// They're just the suppliers whose status line gives a reason.
spec fn are_unconfirmed(doubted: [Supplier], suppliers: [Findings]) -> Bool {
  every supplier: Supplier {
    doubted.has(supplier) == any findings in suppliers {
      findings.supplier == supplier and findings.outcome is :refused(_) | :out_of_time(some(_))
    }
  }
}

fn heading(stay: Stay) -> Text {
  var party = Int(stay.adults).with_noun("adult", "adults")
  if not stay.child_ages.is_empty() {
    ages = stay.child_ages.map(age => "{age}").join(", ")
    party.add(" and {stay.child_ages.size.with_noun("child", "children")} aged {ages}")
  }

  "{stay.city}, {stay.check_in} to {stay.check_out}, for {party}"
}

fn status(findings: Findings) -> Text {
  name = findings.supplier.title
  match findings.outcome {
    :finished => "{name} finished."
    :out_of_time(none) => "{name} hadn't finished by the deadline."
    :out_of_time(some(trouble)) => "{name} hadn't finished by the deadline: {trouble}"
    :refused(reason) => "{name} failed: {reason}"
  }
}

fn unusable_lines(findings: Findings) -> List<Text> {
  findings.book.unusable().map(((id, reason)) => "  {findings.supplier.title} {id}: {reason}")
}

fn missing_line(alias: Alias) -> Text { "  {alias.hotel} {alias.supplier.title}: \"{alias.name}\"" }

fn hotel_lines(
  choices: [Offer],
  unconfirmed: [Supplier],
  currency: Currency,
  now: Moment,
) -> List<Text> {
  hotel = choices[0].hotel
  var lines: List<Text> = ["", "{hotel.name} ({hotel.code})"]
  for at, choice in choices {
    total = money.format(choice.price.total, currency)
    name = room_name(choice)
    lines.push("  {at + 1}. {currency} {total}  {name}  [{choice.supplier.title} {choice.id}]")
    if choice.room.kind?.listed_as is not none { lines.push(detail("Sold as", choice.room.name)) }
    lines.push(detail("Pay", payment(choice, currency)))
    lines.push(detail("Beds", bedding(choice)))
    if not choice.perks.is_empty() {
      lines.push(detail("Includes", choice.perks.map(perk => "{perk}").join(", ")))
    }

    if not choice.terms.is_empty() {
      lines.push(detail("Terms", choice.terms.map(wording => "\"{wording}\"").join(", ")))
    }

    lines.push(detail("Cancel", penalties(choice, currency, now)))
    if unconfirmed.has(choice.supplier) { lines.push(detail("Status", "unconfirmed")) }
    if tradeoff.of(choice, choices[..at], unconfirmed, now) is some(found) {
      lines.append(tradeoff_lines(found, currency))
    }
  }

  lines
}

fn room_name(choice: Offer) -> Str {
  if choice.room.kind is some(kind) and kind.listed_as is some(own_name) { return own_name }
  if choice.room.name.is_blank() { "(no name)" } else { choice.room.name }
}

fn detail(label: Str, text: Str) -> Text { "     {"{label}:".pad_end(9)} {text}" }

fn payment(choice: Offer, currency: Currency) -> Text {
  at_booking = "{money.format(choice.price.at_booking(), currency)} at booking"
  if choice.price.at_hotel == 0 { return at_booking }

  at_hotel = money.format(choice.price.at_hotel, currency)
  "{at_booking}, {at_hotel} at the hotel ({choice.hotel_charges.join(", ")})"
}

fn bedding(choice: Offer) -> Text {
  if choice.room.kind is some(kind) { return beds.describe(kind.beds) }
  if choice.room.bed_description.is_blank() { return "not stated, so this room wasn't compared" }
  "\"{choice.room.bed_description}\" (unclear, so this room wasn't compared)"
}

fn penalties(choice: Offer, currency: Currency, now: Moment) -> Text {
  schedule = choice.policy.schedule(now)
  steps = schedule.map(step => {
    cost = penalty_text(choice, step.penalty, currency)
    if step.from == now { cost } else { "{cost} from {utc(step.from)}" }
  })

  if schedule is [only] and not choice.is_non_refundable(only.penalty) {
    "{steps[0]} at any time"
  } else {
    steps.join(", then ")
  }
}

fn penalty_text(choice: Offer, penalty: Cents, currency: Currency) -> Text {
  if choice.is_non_refundable(penalty) { return "non-refundable" }
  if penalty == 0 { "free" } else { money.format(penalty, currency) }
}

fn tradeoff_lines(found: Tradeoff, currency: Currency) -> List<Text> {
  cost: Text = if found.extra_cost == 0 {
    "the same price as"
  } else {
    "{money.format(found.extra_cost, currency)} more than"
  }

  gains = found.gains.map(advantage).join(", ")
  var lines: List<Text> = [detail("Buys", "{gains}, for {cost} choice {found.base + 1}")]
  if not found.losses.is_empty() {
    lines.push(detail("Gives up", found.losses.map(advantage).join(", ")))
  }

  lines
}

fn advantage(found: Advantage) -> Text {
  match found {
    :fallback => "a fallback"
    :other_room => "a different room"
    :maybe_other_room => "a room that may differ"
    :other_terms => "terms that may differ"
    :perk(perk) => "{perk}"
    :cheaper_to_cancel(period) => "cheaper cancellation {during(period)}"
  }
}

fn during(period: Period) -> Text {
  match (period.from, period.until) {
    (none, none) => "at any time"
    (none, some(until)) => "until {utc(until)}"
    (some(from), none) => "from {utc(from)}"
    (some(from), some(until)) => "from {utc(from)} until {utc(until)}"
  }
}

fn utc(moment: Moment) -> Text {
  has_seconds = time.time_of_day(moment).second != 0
  zone.format(if has_seconds { "%Y-%m-%d %H:%M:%S UTC" } else { "%Y-%m-%d %H:%M UTC" }, moment)
}
