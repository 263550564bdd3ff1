import ./helpers { date }

const christmas = Days.recurring(Recurrence { pattern: :yearly(12, 25), is_observed: true })
const fridays = Days.recurring(Recurrence { pattern: :weekly(5) })

test "a day's names are in the order of their lines, whether dated or recurring" {
  friday = date("2027-12-24")
  var holidays = Holidays()
  holidays.add(:dated(friday), "Eve")
  holidays.add(christmas, "Christmas")
  holidays.add(:dated(friday), "Party")
  holidays.add(:dated(friday), "")
  holidays.add(:dated(friday), "Eve")
  holidays.add(fridays, "Closed")
  expect holidays.get(friday) == "Eve; Christmas (observed); Party; Eve; Closed"
  expect holidays.get(date("2027-12-25")) == "Christmas"
  expect holidays.get(date("2027-12-27")) is none
}

test "a holiday with no name has none when it's observed" {
  var holidays = Holidays()
  holidays.add(christmas, "")
  expect holidays.get(date("2027-12-24")) == ""
}

test "a year's list runs from its first day to its last, at either end of the calendar too" {
  year = each(0, 2027, 9999)
  var holidays = Holidays()
  holidays.add(:recurring(Recurrence { pattern: :yearly(12, 31) }), "Last")
  holidays.add(:recurring(Recurrence { pattern: :yearly(1, 1) }), "First")
  expect holidays.in_year(year) == [
    Holiday { date: Date { year, month: 1, day: 1 }, name: "First" },
    Holiday { date: Date { year, month: 12, day: 31 }, name: "Last" },
  ]
}
