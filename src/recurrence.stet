// The days that a recurring line gives, such as the fourth Thursday of November. A line holds in
// every year, so it's asked about one date at a time, and its days are never stored.
import time { Date, Day, Month }
import ./calendar { day_limit }

pub type Weekday = Int where 1 <= it <= 7  // Monday is 1.
pub type Place = first | second | third | fourth | last

// A weekday at a place in one month, or in every month if that's none.
pub data Placed { place: Place, weekday: Weekday, month: Month? }

pub type Pattern = yearly(Month, Day) | weekly(Weekday) | placed(Placed) | day_after(Placed)

pub data Recurrence {
  pattern: Pattern,
  is_observed: Bool = false,
  is_movable: Bool = false,  // The line says `or next business day`.
  from: Date? = none,
  until: Date? = none,
}

// What a holiday's or a meeting's line says in the place of its date.
pub type Days = dated(Date) | recurring(Recurrence)

// Counts the days of a date's month, from `start` up to `end`, that have that date's weekday.
spec fn count_alike(date: Date, start: Int, end: Int) -> Int {
  range_list(start, end).count(
    day => Date.of(date.year, date.month, day) is some(other) and other.weekday() == date.weekday()
  )
}

// Within a month, a weekday comes back every seventh day.
proof fn weekday_repeats(date: Date, day: Int) {
  claim (Date.of(date.year, date.month, day) is some(other) and other.weekday() == date.weekday())
    == (1 <= day <= time.days_in_month(date.year, date.month) and (day - date.day) % 7 == 0)
}

proof fn counts_before(date: Date, start: Int) {
  require 1 <= start <= date.day
  claim count_alike(date, start, date.day) == (date.day - start) / 7
  decreases date.day - start

  if start < date.day {
    weekday_repeats(date, start)
    counts_before(date, start + 1)
  }
}

proof fn counts_after(date: Date, end: Int) {
  require date.day < end <= day_limit
  claim count_alike(date, date.day + 1, end)
    == (min(end - 1, time.days_in_month(date.year, date.month)) - date.day) / 7
  decreases end

  if end > date.day + 1 {
    weekday_repeats(date, end - 1)
    counts_after(date, end - 1)
  }
}

// What a place means to someone who counts along a calendar.
spec fn is_at_place(date: Date, place: Place) -> Bool {
  match place {
    :first => count_alike(date, 1, date.day) == 0
    :second => count_alike(date, 1, date.day) == 1
    :third => count_alike(date, 1, date.day) == 2
    :fourth => count_alike(date, 1, date.day) == 3
    :last => count_alike(date, date.day + 1, day_limit) == 0
  }
}

spec fn Placed.describes(self, date: Date) -> Bool {
  date.weekday() == @weekday
    and is_at_place(date, @place)
    and if @month is some(month) { date.month == month }
}

// The days that the line gives, without those that `observed` adds. Only claims use this.
pub spec fn Recurrence.gives(self, date: Date) -> Bool {
  opaque
  (if @from is some(first) { first <= date })
    and (if @until is some(last) { date <= last })
    and match @pattern {
      :yearly(month, day) => date.month == month and date.day == day
      :weekly(weekday) => date.weekday() == weekday
      :placed(placed) => placed.describes(date)
      :day_after(placed) => date.plus_days(-1) is some(eve) and placed.describes(eve)
    }
}

// The days that `observed` adds: the day before a Saturday that the line gives, and the day after a
// Sunday. Only claims use this.
pub spec fn Recurrence.adds(self, date: Date) -> Bool {
  opaque
  @is_observed
    and (date.plus_days(1) is some(next) and next.weekday() == 6 and @gives(next)
      or date.plus_days(-1) is some(eve) and eve.weekday() == 7 and @gives(eve))
}

pub spec fn Days.gives(self, date: Date) -> Bool {
  match self {
    :dated(only) => date == only
    :recurring(recurrence) => recurrence.gives(date)
  }
}

pub spec fn Days.adds(self, date: Date) -> Bool {
  self is :recurring(recurrence) and recurrence.adds(date)
}

pub fn Days.is_movable(self) -> Bool { self is :recurring(recurrence) and recurrence.is_movable }

fn Placed.falls_on(self, date: Date) -> Bool {
  claim result == @describes(date)

  proof counts_before(date, 1)
  proof counts_after(date, day_limit)
  if @month is some(month) and month != date.month { return false }
  is_in_week = match @place {
    :first => date.day <= 7
    :second => 8 <= date.day <= 14
    :third => 15 <= date.day <= 21
    :fourth => 22 <= date.day <= 28
    :last => date.day + 7 > time.days_in_month(date.year, date.month)
  }

  is_in_week and date.weekday() == @weekday
}

pub fn Recurrence.falls_on(self, date: Date) -> Bool {
  claim result == @gives(date)

  if @from is some(first) and date < first { return false }
  if @until is some(last) and date > last { return false }
  match @pattern {
    :yearly(month, day) => date.month == month and date.day == day
    :weekly(weekday) => date.weekday() == weekday
    :placed(placed) => placed.falls_on(date)
    :day_after(placed) => date.plus_days(-1) is some(eve) and placed.falls_on(eve)
  }
}

// Returns the line's last day, if it gives this weekday in every week from `start` until then.
pub fn Recurrence.repeats_until(self, weekday: Weekday, start: Date) -> Date? {
  claim if result is some(end) {
    start <= end and every date: Date {
      if start <= date <= end and date.weekday() == weekday { @gives(date) }
    }
  }

  end = @until else calendar.last_date
  if @pattern == :weekly(weekday) and (@from else start) <= start <= end { end } else { none }
}

// `from` and `until` are compared with the weekend day, and not with the day that stands for it.
pub fn Recurrence.is_observed_on(self, date: Date) -> Bool {
  claim result == @adds(date)

  @is_observed and match date.weekday() {
    5 => date.plus_days(1) is some(saturday) and @falls_on(saturday)
    1 => date.plus_days(-1) is some(sunday) and @falls_on(sunday)
    else => false
  }
}
