import ./helpers { date }

fn council(requirement: Int, holidays: [(Str, Str)] = []) -> Body {
  Body {
    name: "City Council",
    requirement,
    holidays: Map.of(holidays, ((day, name)) => (date(day), copy name)),
  }
}

fn due_date(body: Body, meeting: Str) -> Text {
  if deadline(body, date(meeting)) is some(due) { "{due.date}" } else { "none" }
}

test "the count skips the meeting day, a holiday and a weekend" {
  body = council(3, [("2027-01-18", "King Day")])
  expect deadline(body, date("2027-01-19")) == Deadline {
    date: date("2027-01-13"),
    skipped: [
      Skipped { date: date("2027-01-19"), reason: :meeting_day },
      Skipped { date: date("2027-01-18"), reason: :holiday("King Day") },
      Skipped { date: date("2027-01-17"), reason: :weekend },
      Skipped { date: date("2027-01-16"), reason: :weekend },
    ],
  }
}

test "one day's notice for a Saturday, a Sunday or a Monday is due on Friday" {
  expect due_date(council(1), each("2027-01-09", "2027-01-10", "2027-01-11")) == "2027-01-08"
}

test "a meeting on a holiday needs no more notice than any other" {
  expect due_date(council(2, [("2027-01-14", "")]), "2027-01-14") == "2027-01-12"
}

test "a holiday on a weekend is skipped once, and isn't moved to the Friday" {
  due = deadline(council(1, [("2027-12-25", "Christmas")]), date("2027-12-27"))
    else panic("there's a deadline")
  expect due.date == date("2027-12-24")
  expect due.skipped.map(day => day.reason) == [:meeting_day, :weekend, :holiday("Christmas")]
}

test "the count crosses a leap day and a new year" {
  expect due_date(council(2), "2028-03-01") == "2028-02-28"
  expect due_date(council(2, [("2027-01-01", "")]), "2027-01-04") == "2026-12-30"
}

test "the ends of the calendar" {
  expect due_date(council(1), "9999-12-31") == "9999-12-30"
  expect due_date(council(1), "0000-01-04") == "0000-01-03"
  expect due_date(council(2), "0000-01-04") == "none"
  expect due_date(council(1), "0000-01-01") == "none"
}
