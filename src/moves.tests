import ./helpers { board, date }
import ./holidays { Holidays }
import ./recurrence { Recurrence }

fn closed_between(from: Date?, until: Date?) -> Body {
  var holidays = Holidays()
  for weekday in 1..=5 {
    holidays.add(:recurring(Recurrence { pattern: :weekly(weekday), from, until }), "")
  }

  Body { ..board(1), holidays }
}

fn moves_in(body: Body, month: Str) -> List<Move> {
  into_month(body, date("{month}-01").year_month())
}

// The days whose meetings are held on this one.
fn landing_on(body: Body, day: Str) -> List<Date> {
  into_month(body, date(day).year_month())
    .filter(move => move.held == date(day))
    .map(move => move.given)
}

fn days(first: Str, last: Str) -> List<Date> { date(first).through(date(last)) }

test "a business day keeps its meeting, and gets those of the closed days before it" {
  body = board(1, holidays: ["2027-09-06"])
  expect landing_on(body, "2027-09-03") == [date("2027-09-03")]
  expect landing_on(body, "2027-09-06").is_empty()
  expect landing_on(body, "2027-09-07") == days("2027-09-04", "2027-09-07")
}

test "a move may cross into the next month and year" {
  body = board(1, holidays: ["2027-12-31"])
  expect moves_in(body, "2027-12").last()?.given == date("2027-12-30")
  expect landing_on(body, "2028-01-03") == days("2027-12-31", "2028-01-03")
}

test "a move may pass over whole months and years" {
  body = closed_between(date("2027-06-15"), date("2029-08-15"))
  expect moves_in(body, each("2027-07", "2028-06", "2029-07")).is_empty()
  expect landing_on(body, "2029-08-16") == days("2027-06-15", "2029-08-16")
}

test "a meeting stays if the calendar has no business day left" {
  body = closed_between(date("9999-11-29"), none)
  expect landing_on(body, "9999-11-22") == days("9999-11-20", "9999-11-22")
  for day in days("9999-11-27", "9999-12-31") { expect landing_on(body, "{day}") == [day] }
}

test "a closure by weekly lines ends as soon as any one of them does" {
  short = each(1..=5)
  var body = board(1)
  for weekday in 1..=5 {
    until: Date? = if weekday == short { date("9999-12-19") } else { none }
    from = date("9999-11-01")
    body.holidays.add(:recurring(Recurrence { pattern: :weekly(weekday), from, until }), "")
  }

  expect moves_in(body, "9999-11").is_empty()
  expect first_open(body, date("9999-11-30")) == date("9999-12-{19 + short}")
}

test "a meeting can move from the calendar's first day, and to its last" {
  body = board(1, holidays: ["9999-12-30"])
  expect landing_on(body, "0000-01-03") == days("0000-01-01", "0000-01-03")
  expect landing_on(body, "9999-12-31") == days("9999-12-30", "9999-12-31")
}

type Offset = Int where 0 <= it < 120
type Closures = List<(Offset, Offset)> where it.size <= 4

test "each day is in just the month that's found by trying the days after it" (closures: Closures) {
  calendar = days("9999-09-03", "9999-12-31")
  closed = closures.flat_map(((start, length)) => copy calendar[start..].first_items(length))
  open = calendar.filter(day => day.weekday() <= 5 and not closed.has(day))
  moves =
    calendar.map(given => Move { given, held: open.first_where(day => day >= given) else given })
  body = board(1, holidays: closed.map(day => "{day}"))
  for month in 9..=12 {
    expect into_month(body, YearMonth { year: 9999, month })
        .filter(move => move.given >= calendar[0])
      == moves.filter(move => move.held.month == month)
  }
}
