const today: Day = 20_825

// Returns the day that a clerk means by typing this today.
fn meant_by(typed: Str) -> Text? { parse(typed, today, earliest: today).map(day => text(day)) }

expect text(today) == "Thu 7 Jan 2027"

test "a day can be typed in either calendar, or counted from today" {
  typed = each("14/2/2027", "14/02/2570", "2027-02-14", "2570-2-14", "14/2", "+38")
  expect meant_by(typed) == "Sun 14 Feb 2027"
}

expect meant_by("-7") == "Thu 31 Dec 2026"

test "a day with no year is in the coming twelve months" {
  expect meant_by("7/1") == "Thu 7 Jan 2027"
  expect meant_by("6/1") == "Thu 6 Jan 2028"
  expect meant_by("29/2") is none
  expect parse("29/2", today, earliest: today + 100).map(day => text(day)) == "Tue 29 Feb 2028"
}

test "a leap day in the Thai calendar follows the western year" {
  expect meant_by("29/2/2571") == "Tue 29 Feb 2028"
  expect meant_by("29/2/2572") is none
}

test "text that's in none of the known forms, or names no real day, isn't read as one" {
  typed = each("", "14", "+", "31/4", "14/13", "14/2/70", "14-2", "1/2/3/4", "+99999999999", "soon")
  expect meant_by(typed) is none
}

test "any day that's read can be shown" (typed: Text) { _ = meant_by(typed) }

test "a day that a form fills in is read back" {
  day = today + each(-400..400)
  expect parse(as_typed(day), today, earliest: today) == day
}

expect meant_by("1/1/2943") is none
