// A public body, and the days on which it does business.
import time { Date, Year }

// A deadline is itself counted, so no deadline could give 0 business days of notice.
pub type Requirement = Int where it >= 1

pub data Meeting { date: Date, title: Text = "" }

pub data Body {
  name: Text,
  requirement: Requirement,
  holidays: Map<Date, Text> = Map(),  // Each holiday's name, which may be empty.
  meetings: List<Meeting> = [],
  complete_years: Set<Year> = Set(),  // The office says that these years' holidays are all entered.
}

// The spec's meaning of a business day. Only claims use this. Monday is 1 and Friday is 5.
pub spec fn Body.is_business_day(self, date: Date) -> Bool {
  1 <= date.weekday() <= 5 and not @holidays.has(date)
}

pub spec fn Body.has_holiday_in(self, year: Int) -> Bool {
  any date, _ in @holidays { date.year == year }
}

// Returns the years from `first` to `last` in which the body has no holiday. That often means that
// its list hasn't been entered, and a count without it would give too late a deadline.
pub fn Body.years_without_holidays(self, first: Year, last: Year) -> List<Int> {
  claim result == range_list(first, last + 1).filter(year => not @has_holiday_in(year))

  declared = Set.of(@holidays.map((date, _) => Int(date.year)))
  var years = List<Int>()
  for year in first..=last {
    if not declared.has(year) { years.push(year) }
  }

  years
}
