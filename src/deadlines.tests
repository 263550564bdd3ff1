import ./helpers { board, date, days_after }

fn due_date(body: Body, meeting: Str) -> Text {
  if deadline(body, date(meeting)) is some(due) { "{due.date}" } else { "none" }
}

test "the count skips the meeting day, a holiday and a weekend" {
  body = board(3, holidays: ["2027-01-18 King Day"])
  expect deadline(body, date("2027-01-19")) == Deadline {
    date: date("2027-01-13"),
    skipped: [
      Skipped { date: date("2027-01-19"), reason: :meeting_day },
      Skipped { date: date("2027-01-18"), reason: :holiday("King Day") },
      Skipped { date: date("2027-01-17"), reason: :weekend },
      Skipped { date: date("2027-01-16"), reason: :weekend },
    ],
  }
}

test "one day's notice for a Saturday, a Sunday or a Monday is due on Friday" {
  expect due_date(board(1), each("2027-01-09", "2027-01-10", "2027-01-11")) == "2027-01-08"
}

test "a meeting on a holiday needs no more notice than any other" {
  expect due_date(board(2, holidays: ["2027-01-14"]), "2027-01-14") == "2027-01-12"
}

test "the meeting day is skipped as that, even on a holiday or a weekend" {
  meeting = each("2027-01-14", "2027-01-16")
  holidays: List<Text> = if each(true, false) { ["{meeting} Founders' Day"] } else { [] }
  due = deadline(board(1, holidays: holidays), date(meeting)) else panic("there's a deadline")
  expect due.skipped == [Skipped { date: date(meeting), reason: :meeting_day }]
}

test "a holiday on a weekend is skipped once, and isn't moved to the Friday" {
  due = deadline(board(1, holidays: ["2027-12-25 Christmas"]), date("2027-12-27"))
    else panic("there's a deadline")
  expect due.date == date("2027-12-24")
  expect due.skipped.map(day => day.reason) == [:meeting_day, :weekend, :holiday("Christmas")]
}

test "the count crosses a leap day and a new year" {
  expect due_date(board(2), "2028-03-01") == "2028-02-28"
  expect due_date(board(2, holidays: ["2027-01-01"]), "2027-01-04") == "2026-12-30"
}

test "the ends of the calendar" {
  expect due_date(board(1), "9999-12-31") == "9999-12-30"
  expect due_date(board(1), "0000-01-04") == "0000-01-03"
  expect due_date(board(2), "0000-01-04") == "none"
  expect due_date(board(1), "0000-01-01") == "none"
}

// The model numbers the days from Monday 2024-01-01, so that it needs no calendar.
const monday = Date { year: 2024, month: 1, day: 1 }

type ModelDay = Int where 0 <= it < 60
type ModelRequirement = Int where 1 <= it <= 25

test "matches a model that tries each day" (
  requirement: ModelRequirement,
  holidays: List<ModelDay>,
  meeting: ModelDay,
) {
  var open_days = List<Int>()
  for day in -60..meeting {
    if day.floor_mod(7) < 5 and not holidays.any(holiday => holiday == day) { open_days.push(day) }
  }

  expected = open_days.filter(posted => open_days.count(day => day >= posted) >= requirement).max()
    else panic("the model starts early enough")
  var skipped = List<Skipped>()
  for day in reverse expected..=meeting {
    if open_days.has(day) { continue }
    var reason = Reason.weekend
    if holidays.any(holiday => holiday == day) { reason = :holiday("Day {day}") }
    if day == meeting { reason = :meeting_day }
    skipped.push(Skipped { date: days_after(monday, day), reason })
  }

  named = Set.of(holidays).map(day => "{days_after(monday, day)} Day {day}")
  body = board(requirement, holidays: named)
  due = deadline(body, days_after(monday, meeting)) else panic("there's a deadline")
  expect due.date == days_after(monday, expected)
  expect due.skipped == skipped
}
