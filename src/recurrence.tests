import time { Year, YearMonth }
import ./helpers { date }

fn dates_of(first: Year, last: Year) -> List<Date> {
  Date { year: first, month: 1, day: 1 }.through(Date { year: last, month: 12, day: 31 })
}

fn given(recurrence: Recurrence, first: Year, last: Year) -> List<Text> {
  dates_of(first, last).filter(day => recurrence.falls_on(day)).map(day => "{day}")
}

fn added(recurrence: Recurrence, first: Year, last: Year) -> List<Text> {
  dates_of(first, last).filter(day => recurrence.is_observed_on(day)).map(day => "{day}")
}

const thanksgiving = Placed { place: :fourth, weekday: 4, month: 11 }
const new_year = Recurrence { pattern: :yearly(1, 1), is_observed: true }

test "a fourth weekday isn't always the last" {
  expect given(Recurrence { pattern: :placed(thanksgiving) }, 2028, 2030)
    == ["2028-11-23", "2029-11-22", "2030-11-28"]
  expect given(Recurrence { pattern: :placed(Placed { ..thanksgiving, place: :last }) }, 2028, 2030)
    == ["2028-11-30", "2029-11-29", "2030-11-28"]
}

test "the day after may be in the next month or year" {
  last_friday = Placed { place: :last, weekday: 5, month: 12 }
  expect given(Recurrence { pattern: :day_after(last_friday) }, 2027, 2028)
    == ["2028-01-01", "2028-12-30"]
}

test "February 29 is only in leap years" {
  leap_day = Recurrence { pattern: :yearly(2, 29) }
  expect given(leap_day, 2095, 2104) == ["2096-02-29", "2104-02-29"]
  expect given(leap_day, 1999, 2001) == ["2000-02-29"]
}

test "from and until include their own days" {
  mondays = Recurrence { pattern: :weekly(1), from: date("2027-03-08"), until: date("2027-03-22") }
  expect given(mondays, 2026, 2028) == ["2027-03-08", "2027-03-15", "2027-03-22"]
}

test "from and until are compared with the day after" {
  friday = Recurrence { pattern: :day_after(thanksgiving) }
  expect given(Recurrence { ..friday, from: date("2027-11-26") }, 2027, 2027) == ["2027-11-26"]
  expect given(Recurrence { ..friday, until: date("2027-11-25") }, 2027, 2027).is_empty()
}

test "a Saturday is observed on Friday and a Sunday on Monday, even in another year" {
  expect added(new_year, 2021, 2028) == ["2021-12-31", "2023-01-02", "2027-12-31"]
  expect added(Recurrence { ..new_year, pattern: :yearly(12, 31) }, 2023, 2024) == ["2024-01-01"]
  expect added(Recurrence { ..new_year, is_observed: false }, 2021, 2028).is_empty()
  expect given(new_year, 2028, 2028) == ["2028-01-01"]
}

test "an observed day is kept or dropped with the day that it stands for" {
  expect added(Recurrence { ..new_year, from: date("2028-01-01") }, 2021, 2028) == ["2027-12-31"]
  expect added(Recurrence { ..new_year, until: date("2027-12-31") }, 2027, 2028).is_empty()
  expect added(Recurrence { ..new_year, until: date("2023-01-01") }, 2023, 2023) == ["2023-01-02"]
  expect added(Recurrence { ..new_year, from: date("2023-01-02") }, 2023, 2023).is_empty()
}

test "a day outside the calendar has no observed day, and no day after" {
  expect added(new_year, 9999, 9999).is_empty()
  last_friday = Placed { place: :last, weekday: 5, month: 12 }
  expect given(Recurrence { pattern: :day_after(last_friday) }, 0, 0) == ["0000-12-30"]
}

test "each place is the one that's found by listing a month's weekdays" (month: YearMonth) {
  days = month.first_day().through(month.last_day())
  for weekday in 1..=7 {
    alike = days.filter(day => day.weekday() == weekday)
    for at, place in Place.all {
      recurrence = Recurrence { pattern: :placed(Placed { place, weekday, month: none }) }
      expected = alike[if place is :last { alike.size - 1 } else { at }]
      expect days.filter(day => recurrence.falls_on(day)) == [expected]
    }
  }
}
