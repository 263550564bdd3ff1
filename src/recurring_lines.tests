import ./helpers { date }

fn read(text: Str) -> Recurrence { parse(text.words().list()) }

fn problem(text: Str) -> Problem? {
  _ = read(text) catch e { return e }
  none
}

test "each form is read" {
  expect read("July 4") == Recurrence { pattern: :yearly(7, 4) }
  expect read("July 04 observed") == Recurrence { pattern: :yearly(7, 4), is_observed: true }
  expect read("Sunday") == Recurrence { pattern: :weekly(7) }
  expect read("last Monday of May")
    == Recurrence { pattern: :placed(Placed { place: :last, weekday: 1, month: 5 }) }
  expect read("day after second Tuesday of the month")
    == Recurrence { pattern: :day_after(Placed { place: :second, weekday: 2, month: none }) }
}

test "any form may end with from, until or both" {
  form = each("July 4 observed", "Monday", "first Friday of May", "day after last Sunday of May")
  day = date("2027-03-01")
  expect read("{form} from {day}") == Recurrence { ..read(form), from: day }
  expect read("{form} until {day}") == Recurrence { ..read(form), until: day }
  expect read("{form} from {day} until {day}") == Recurrence { ..read(form), from: day, until: day }
  expect problem("{form} from {day} until 2027-02-28") == :until_too_early
  expect problem("{form} until 2027-06-28 from {day}") == :bad_recurrence
  expect problem("{form} {each("from", "until")} 2027-02-29") == :bad_date
}

test "any form may say or next business day, before its from and until" {
  form = each("July 4", "Monday", "first Friday of the month", "day after last Sunday of May")
  limits = each("", "from 2027-03-01", "until 2027-06-28", "from 2027-03-01 until 2027-06-28")
  expect read("{form} or next business day {limits}")
    == Recurrence { ..read("{form} {limits}"), is_movable: true }
}

test "or next business day is refused in any other place or wording" {
  text = each(
    "or next business day",
    "or next business day Monday",
    "first Monday or next business day of the month",
    "July 4 or next business day observed",
    "Monday from 2027-03-01 or next business day",
    "Monday until 2027-06-28 or next business day",
    "Monday from 2027-03-01 or next business day until 2027-06-28",
    "Monday or next business day or next business day",
    "Monday or next business day Budget",
    "Monday or next business",
    "Monday or next day",
    "Monday next business day",
    "Monday or the next business day",
    "Monday or previous business day",
    "Monday or Next Business Day",
  )
  expect problem(text) == :bad_recurrence
}

test "a day is refused only if no year has it" {
  for at, length in [31, 29, 31, 30, 31, 30, 31, 31, 30, 31, 30, 31] {
    for day in 0..100 {
      expected: Problem? = if 1 <= day <= length { none } else { :no_such_day }
      expect problem("{time.month_names[at]} {day}") == expected
    }
  }
}

test "only a month and day can be observed" {
  form = each("Saturday", "last Sunday of May", "day after first Friday of the month")
  expect problem("{form} observed") == :bad_observed
}

test "any other wording is refused" {
  text = each(
    "",
    "observed",
    "day",
    "day after",
    "day after Monday",
    "day after July 4",
    "day after day after last Monday of May",
    "day before last Monday of May",
    "monday",
    "Mon",
    "Mondays",
    "Monday Tuesday",
    "Monday of May",
    "other Monday",
    "July",
    "july 4",
    "Jul 4",
    "4 July",
    "July 4th",
    "July +4",
    "July 004",
    "July 4 5",
    "July 4-5",
    "July 4 Independence Day",
    "July 4 Observed",
    "July 4 observed observed",
    "July 4 from 2027-01-01 observed",
    "fifth Monday of May",
    "First Monday of May",
    "first Monday",
    "first Monday of",
    "first Monday in May",
    "first Monday of month",
    "first Monday of the Month",
    "first Monday of May June",
    "first Monday of the month and third Monday of the month",
    "Monday from",
    "Monday from 2027-01-01 until",
    "Monday from 2027-01-01 to 2027-02-01",
    "Monday from 2027-01-01 from 2027-02-01",
    "Monday until 2027-01-01 until 2027-02-01",
    "from 2027-01-01",
  )
  expect problem(text) == :bad_recurrence
}
