// A public body, and the days on which it does business.
import time { Date, Year }
import ./holidays { Holidays }

// A deadline is itself counted, so no deadline could give 0 business days of notice.
pub type Requirement = Int where it >= 1

pub data Meeting { date: Date, title: Text = "" }

pub data Body {
  name: Text,
  requirement: Requirement,
  holidays: Holidays = Holidays(),
  meetings: List<Meeting> = [],
  complete_years: Set<Year> = Set(),  // The office says that these years' holidays are all entered.
}

// The spec's meaning of a business day. Only claims use this. Monday is 1 and Friday is 5.
pub spec fn Body.is_business_day(self, date: Date) -> Bool {
  1 <= date.weekday() <= 5 and not @holidays.has(date)
}

// Returns the years from `first` to `last` that aren't marked complete. A holiday may still be
// missing from those, and a count without it would give too late a deadline.
pub fn Body.unmarked_years(self, first: Year, last: Year) -> List<Int> {
  claim result == range_list(first, last + 1).filter(year => not @complete_years.has(year))
  claim every year in first..=last { @complete_years.has(year) or result.has(year) }

  var years = List<Int>()
  for year in first..=last {
    if not @complete_years.has(year) { years.push(year) }
  }

  years
}
