// One body's holidays, whether dated or recurring.
import time { Date, Year }
import ./recurrence { Days, Recurrence, Weekday }

// Dated lines with no recurring one between them share a Map, so that a count needn't look at each.
// A name may be empty.
type Group = dated(Map<Date, Text>) | recurring(Recurrence, Text)

// The groups are in the file's order, which is the order of a day's names.
pub type Holidays { groups: List<Group> = [] }

pub data Holiday { date: Date, name: Text }

pub spec fn joined(above: [u8], below: [u8]) -> [u8] {
  if above.size == 0 or below.size == 0 { above + below } else { above + "; " + below }
}

// The name that one line gives a date, which is empty if it gives none.
pub spec fn name_from(days: Days, name: [u8], date: Date) -> [u8] {
  if days.gives(date) { return name }
  if days.adds(date) and name.size > 0 { name + " (observed)" } else { [] }
}

spec fn Group.has(self, date: Date) -> Bool {
  match self {
    :dated(names) => names.has(date)
    :recurring(recurrence, _) => recurrence.gives(date) or recurrence.adds(date)
  }
}

spec fn Group.name_on(self, date: Date) -> [u8] {
  match self {
    :dated(names) => if names.get(date) is some(name) { name } else { [] }
    :recurring(recurrence, name) => name_from(:recurring(recurrence), name, date)
  }
}

spec fn names_on(groups: [Group], date: Date) -> [u8] {
  last = groups.last() else return []
  joined(names_on(groups[..groups.size - 1], date), last.name_on(date))
}

// Only claims use these two.
pub spec fn Holidays.has(self, date: Date) -> Bool { @groups.any(group => group.has(date)) }
pub spec fn Holidays.name_on(self, date: Date) -> [u8] { names_on(@groups, date) }

pub fn Holidays.new() -> Holidays {
  claim every date: Date { not result.has(date) and result.name_on(date).size == 0 }

  Holidays {}
}

// Two holidays can fall on one day.
fn join_name(edit names: Text, name: Str) {
  claim names == joined(old names, name)

  if not names.is_empty() and not name.is_empty() { names += "; " }
  names += name
}

// Adds a line that's below all those added so far.
pub fn Holidays.add(edit self, days: Days, name: Str) {
  // Each of its days is added as a dated line would add it, and no other day changes.
  claim every date: Date {
    @has(date) == ((old self).has(date) or days.gives(date) or days.adds(date))
  }

  claim every date: Date {
    @name_on(date) == joined((old self).name_on(date), name_from(days, name, date))
  }

  match days {
    :recurring(recurrence) => @groups.push(:recurring(recurrence, name))
    :dated(date) => if edit @groups.last() is some(:dated(names)) {
      join_name(edit names.get_or_insert(date, ""), name)
    } else {
      @groups.push(:dated(Map.of_pairs([(date, copy name)])))
    }
  }
}

fn Group.get(self, date: Date) -> Text? {
  claim (result is not none) == @has(date)
  claim if result is some(name) { name == @name_on(date) }

  match self {
    :dated(names) => names.get(date)
    :recurring(recurrence, name) => {
      if recurrence.falls_on(date) { return name }
      if not recurrence.is_observed_on(date) { return none }
      if name.is_empty() { "" } else { "{name} (observed)" }
    }
  }
}

// Returns the names of a date's holidays, joined, or none if it isn't a holiday.
pub fn Holidays.get(self, date: Date) -> Text? {
  claim (result is not none) == @has(date)
  claim if result is some(names) { names == @name_on(date) }

  var names = "", is_holiday = false
  for at, group in @groups {
    invariant is_holiday == @groups[..at].any(each => each.has(date))

    if group.get(date) is some(name) {
      join_name(edit names, name)
      is_holiday = true
    }
  }

  if is_holiday { names } else { none }
}

fn Holidays.repeats_until(self, weekday: Weekday, start: Date) -> Date? {
  claim if result is some(end) {
    start <= end and every date: Date {
      if start <= date <= end and date.weekday() == weekday { @has(date) }
    }
  }

  for group in @groups {
    :recurring(recurrence, _) = group else continue
    if recurrence.repeats_until(weekday, start) is some(end) { return end }
  }

  none
}

// If weekly lines close all five weekdays as of `start`, returns a day through which they all hold.
pub fn Holidays.closed_through(self, start: Date) -> Date? {
  claim if result is some(end) {
    start <= end and every date: Date {
      if start <= date <= end and date.weekday() <= 5 { @has(date) }
    }
  }

  var end = try @repeats_until(1, start)
  for weekday in 2..6 { end = min(end, try @repeats_until(weekday, start)) }
  end
}

pub fn Holidays.in_year(self, year: Year) -> List<Holiday> {
  // Each of the year's holidays is listed once, earliest first, with its names.
  claim every date: Date {
    result.any(holiday => holiday.date == date) == (date.year == year and @has(date))
  }

  claim every i in 1..result.size { result[i - 1].date < result[i].date }
  claim every holiday in result { holiday.name == @name_on(holiday.date) }

  var listed = List<Holiday>()
  (first, last) = (Date { year, month: 1, day: 1 }, Date { year, month: 12, day: 31 })

  for at, date in first.through(last) {
    invariant every other: Date {
      listed.any(holiday => holiday.date == other)
        == (first.day_number() <= other.day_number() < first.day_number() + at and @has(other))
    }

    invariant every holiday in listed { holiday.date.day_number() < first.day_number() + at }

    if @get(date) is some(name) { listed.push(Holiday { date, name }) }
  }

  listed
}
