// Where the calendar begins and ends, how a year is written, and how dates follow one another.
import time { Date, Year }

const first_date = Date { year: 0, month: 1, day: 1 }
pub const last_date = Date { year: 9999, month: 12, day: 31 }
pub const first_number = first_date.day_number()
pub const last_number = last_date.day_number()

// One more than the longest month has, so that `1..day_limit` has every day of any month.
pub const day_limit = 32

// Reads a year of exactly four digits.
pub fn parse_year(digits: Str) -> Year? {
  if digits.size == 4 { Year.of(try digits.parse_digits(10)) } else { none }
}

pub proof fn numbers_follow_dates(a: Date, b: Date) {
  claim (a < b) == (a.day_number() < b.day_number())
  claim (a == b) == (a.day_number() == b.day_number())
}

// No date comes between a day and the next.
pub proof fn days_are_adjacent(date: Date) {
  claim every other: Date {
    (date < other) == (date.plus_days(1) is some(next) and next <= other)
  }

  claim every other: Date {
    (other < date) == (date.plus_days(-1) is some(eve) and other <= eve)
  }

  claim if date.plus_days(1) is some(next) { next.day_number() == date.day_number() + 1 }
  claim if date.plus_days(-1) is some(eve) { eve.day_number() == date.day_number() - 1 }

  prove every a: Date {
    every b: Date { (a < b) == (a.day_number() < b.day_number()) }
  }
}
