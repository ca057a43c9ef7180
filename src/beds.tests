fn reading(description: Str) -> Text { describe(read(description) else return "unclear") }

test "the same beds read the same, however they're worded" {
  expect reading(each("1 king bed", "King", "one King-size bed", "1x KNG", " a king ")) == "1 king"
  expect reading(each("2 twin beds", "Two singles", "2 x SGL", "1 single + 1 single")) == "2 single"
  expect reading(
    each(
      "1 double bed and a sofa bed",
      "Sofabed + DBL",
      "1 sofabed, one DBL",
      "1 full & 1 sofa-bed",
    )
  ) == "1 double + 1 sofa bed"
}

test "a king, a queen and a double are different beds" {
  expect ["king", "queen", "double"].map(reading) == ["1 king", "1 queen", "1 double"]
}

test "a choice, a hedge, a missing number or an unknown word is unclear" {
  description = each(
    "",
    " , ",
    "1 king or 2 singles",
    "king/twin",
    "Sofabed, DBL",
    "1 king on request",
    "1 king bed (subject to availability)",
    "twin",
    "twin beds",
    "singles",
    "1-2 singles",
    "0 kings",
    "2 beds",
    "1 large bed",
    "1 king and",
    "1 king and 1 futon",
    "1 california king",
    "no sofa bed",
  )
  expect read(description) is none
}

test "any text can be read, and what's understood reads back the same" (description: Text) {
  if read(description) is some(beds) { expect read(describe(beds)) == beds }
}

// One bed in a description. `joint` comes before it, unless it's the first.
data Mention { bed: Bed, number: Number, joint: Joint }
type Mentions = List<Mention> where 1 <= it.size <= 4

table Number | word: Str {
  unstated   | ""
  digit      | "1 "
  article    | "a "
  spelled    | "One "
}

table Joint   | mark: Str {
  comma       | ", "
  tight_comma | ","
  word        | " and "
  plus        | " + "
  ampersand   | " & "
}

test "listed beds are all there, unless there's a comma and one of them has no number" (
  mentions: Mentions,
) {
  var description = ""
  for at, mention in mentions {
    if at > 0 { description.add(mention.joint.mark) }
    description.add("{mention.number.word}{mention.bed.name} bed")
  }

  if description.contains(",") and mentions.any(mention => mention.number is :unstated) {
    expect read(description) is none
  } else {
    expect read(description) == mentions.map(mention => mention.bed).sorted_by(bed => Int(bed))
  }
}
