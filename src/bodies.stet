// A public body, and the days on which it does business.
import time { Date, Year }
import ./holidays { Holidays }
import ./recurrence { Days }

// A deadline is itself counted, so no deadline could give 0 business days of notice.
pub type Requirement = Int where it >= 1

// One line of the file, which gives a meeting on each of its days.
pub data MeetingLine { days: Days, title: Text = "" }

pub data Body {
  name: Text,
  requirement: Requirement,
  holidays: Holidays = Holidays(),
  meetings: List<MeetingLine> = [],
  cancelled: Set<Date> = Set(),       // No recurring line gives a meeting on these days.
  complete_years: Set<Year> = Set(),  // The office says that these years' holidays are all entered.
}

// Why a body does no business on a day.
pub type Closure = weekend | holiday(Text)

// The spec's meaning of a business day. Only claims use this. Monday is 1 and Friday is 5.
pub spec fn Body.is_business_day(self, date: Date) -> Bool {
  1 <= date.weekday() <= 5 and not @holidays.has(date)
}

fn is_weekend(date: Date) -> Bool { date.weekday() > 5 }

// Returns none on a business day. A holiday is given by its name, even on a weekend.
pub fn Body.closure_on(self, date: Date) -> Closure? {
  claim (result is none) == @is_business_day(date)

  if @holidays.get(date) is some(name) { return :holiday(name) }
  if is_weekend(date) { :weekend } else { none }
}

pub fn Body.is_open(self, date: Date) -> Bool {
  claim result == @is_business_day(date)

  // The first test only saves looking up a weekend's holidays.
  not is_weekend(date) and @closure_on(date) is none
}

// Returns the years from `first` to `last` that aren't marked complete. A holiday may still be
// missing from those, and a count without it would give too late a deadline.
pub fn Body.unmarked_years(self, first: Year, last: Year) -> List<Int> {
  claim result == range_list(first, last + 1).filter(year => not @complete_years.has(year))
  claim every year in first..=last { @complete_years.has(year) or result.has(year) }

  var years = List<Int>()
  for year in first..=last {
    if not @complete_years.has(year) { years.push(year) }
  }

  years
}
