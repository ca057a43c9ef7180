import ./drawn_rooms { Beds, Phrasing, phrase }
import ./room { Room }

test "a name that promises other beds, or more of them, makes a room unclear" {
  (name, bed_description) = each(
    ("Double Double", "1 double"),
    ("DBL-DBL Room", "1 king"),
    ("Queen Queen Room", "1 queen"),
    ("Double Queen", "1 queen"),
    ("Deluxe, King Beds", "1 king"),
    ("Deluxe, Queens", "1 queen"),
    ("Deluxe, Two Queens", "1 king"),
    ("Deluxe 2QN", "1 queen"),
    ("Deluxe, 1 Queen", "2 queens"),
    ("Deluxe, 2 Beds", "1 king"),
    ("Deluxe, Double Bed", "1 king"),
    ("Deluxe, Full Bed", "1 queen"),
    ("King with Sofa Bed", "1 king"),
    ("Bunk Room", "2 singles"),
    ("Deluxe, 1 Single Bed", "2 singles"),
    ("1 x Single Room", "1 king and 1 single"),
    ("Dormitory, 8 bunk beds", "4 bunks"),
  )
  expect Room(name, bed_description).kind is none
}

test "a name that agrees with its beds leaves a room clear" {
  (name, bed_description) = each(
    ("Double Double", "2 doubles"),
    ("Double Room with Double Bed", "1 double"),
    ("Double with a King Bed", "1 king"),
    ("Queen Room", "2 queens"),
    ("Twin Room, 2 Beds", "2 singles"),
    ("King with Sofa", "1 king"),
    ("King, Full Sea View", "1 king"),
    ("Queen's Suite", "1 king"),
  )
  expect Room(name, bed_description).kind is not none
}

test "a name that counts its single beds correctly leaves a room clear" {
  expect Room("Twin Room with 2 Single Beds", "2 single beds").kind is not none
}

test "a twin that isn't a counted bed needs two single beds" {
  name = each("Twin", "Twin Bed", "1 Twin Room", "1 x Twin Suite", "Twin Room with 1 Twin Bed")
  expect Room(name, "1 twin bed").kind is none
}

// ## Drawn beds, and a name that lists some too

fn expect_judged(promised: [Bed], actual: [Bed], phrasing: Phrasing, opening: Str) {
  is_kept = promised.all(bed => {
    (asked, given) = (promised.count(each => each == bed), actual.count(each => each == bed))
    if phrasing is :one_by_one { asked <= given } else { asked == given }
  })

  // With no number, "Single Bed" is only trusted of a room for one.
  is_doubted = phrasing is :one_by_one and promised.has(:single) and actual.size > 1
  room = Room("{opening}{phrase(promised, phrasing)}", phrase(actual, :numbered))
  expect (room.kind is not none) == (is_kept and not is_doubted)
}

test "a room is unclear just when its name lists beds that it doesn't have" (
  actual: Beds,
  other: Beds,
  extra: Bed,
  phrasing: Phrasing,
) {
  opening = each("", "Deluxe Room with ", "Alfama Loft: ")
  for promised in [actual, other, actual[1..] + [extra], actual.first_items(3) + [extra]] {
    expect_judged(promised, actual, phrasing, opening)
  }
}
