import time { Year }
import ./deadlines
import ./helpers { NearbyYear, board, date, days_after }

type DaysFromNewYear = Int where -3 <= it <= 6
type UpToThreeYears = Int where 1 <= it <= 780

test "each unmarked year from the deadline through the meeting gets a warning, holidays or not" (
  declared: List<NearbyYear>,
  marked: List<NearbyYear>,
  offset: DaysFromNewYear,
  requirement: UpToThreeYears,
) {
  body = Body {
    ..board(requirement, holidays: declared.map(year => "{year}-07-04")),
    complete_years: Set.of(marked.map(year => Year(year))),
  }

  meeting = days_after(date("2028-01-01"), offset)
  due = deadlines.deadline(body, meeting) else panic("there's a deadline")

  var expected = List<Text>()
  for number in due.date.day_number()..=meeting.day_number() {
    year = Date.from_day_number(number).year
    if not marked.any(each => each == year) {
      expected.push_unique("  Warning: this body's holidays for {year} are not marked complete")
    }
  }

  lines = deadline_lines(body, Meeting { date: meeting }, due)
  expect lines[2 + due.skipped.size..] == expected
}
