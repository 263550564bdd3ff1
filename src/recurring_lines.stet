// Reads the words of a recurring line that are between `every` and the colon:
//
//     July 4 observed
//     day after fourth Thursday of November
//     Monday from 2027-03-01 until 2027-06-28
//     first Monday of the month or next business day
import time { Date, Month }
import ./file_meaning as meaning
import ./problems { Problem }
import ./recurrence { Pattern, Place, Placed, Recurrence, Weekday }

const weekday_names: [Str; 7] = [
  "Monday", "Tuesday", "Wednesday", "Thursday", "Friday", "Saturday", "Sunday",
]

const leap_year = 2028

fn parse_weekday(word: Str) -> Weekday {
  claim if succeeds { meaning.weekday_named(word) == result }

  1 + (weekday_names.find(word) else fail Problem.bad_recurrence)
}

fn parse_month(word: Str) -> Month {
  claim if succeeds { meaning.month_named(word) == result }

  1 + (time.month_names.find(word) else fail Problem.bad_recurrence)
}

fn parse_placed(words: [Str]) -> Placed {
  claim if succeeds {
    meaning.placed_given(words.map(word => word.bytes)) == result
  }

  [place, weekday, "of", ..] = words else fail Problem.bad_recurrence
  month: Month? = match words[3..] {
    ["the", "month"] => none
    [name] => parse_month(name)
    else => fail Problem.bad_recurrence
  }

  Placed {
    place: Place.from_name(place) else fail Problem.bad_recurrence,
    weekday: parse_weekday(weekday),
    month,
  }
}

fn parse_pattern(words: [Str]) -> Pattern {
  claim if succeeds {
    meaning.pattern_given(words.map(word => word.bytes)) == result
  }

  match words {
    [weekday] => :weekly(parse_weekday(weekday))
    [name, digits] => {
      month = parse_month(name)
      if digits.size > 2 { fail Problem.bad_recurrence }
      day = digits.parse_digits(10) else fail Problem.bad_recurrence
      if Date.of(leap_year, month, day) is none { fail Problem.no_such_day }
      :yearly(month, day)
    }
    ["day", "after", ..] => :day_after(parse_placed(words[2..]))
    else => :placed(parse_placed(words))
  }
}

// Returns the date, if the words end with the keyword and a date, and the words before those two.
fn split_limit(words: [Str], keyword: Str) -> ([Str], Date?) {
  if words.size < 2 or words[words.size - 2] != keyword { return (words, none) }
  date = Date.parse(words[words.size - 1]) else fail Problem.bad_date
  (words[..words.size - 2], date)
}

pub fn parse(words: [Str]) -> Recurrence {
  claim if succeeds {
    meaning.recurrence_given(words.map(word => word.bytes)) == result
  }

  (before_until, until) = split_limit(words, "until")
  (before_from, from) = split_limit(before_until, "from")
  is_movable = before_from.last_items(4) is ["or", "next", "business", "day"]
  days = if is_movable { before_from[..before_from.size - 4] } else { before_from }
  is_observed = days.last() == "observed"
  pattern = parse_pattern(days[..days.size - Int(is_observed)])
  if is_observed and pattern is not :yearly(_, _) { fail Problem.bad_observed }
  if from is some(first) and until is some(last) and last < first { fail Problem.until_too_early }
  Recurrence { pattern, is_observed, is_movable, from, until }
}
