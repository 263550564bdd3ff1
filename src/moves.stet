// Where a meeting is held if its line says `or next business day`.
import time { Date, YearMonth }
import ./bodies { Body }
import ./calendar { days_are_adjacent }

// A meeting that a line gives on one day is held on the other, which may be the same.
pub data Move { given: Date, held: Date }

spec fn next_business_day(body: Body, start: Date) -> Date? {
  opaque

  claim if result is some(day) { start <= day and body.is_business_day(day) }
  claim every date: Date {
    if start <= date and body.is_business_day(date) { result is some(day) and day <= date }
  }

  decreases calendar.last_number - start.day_number()

  proof days_are_adjacent(start)

  if body.is_business_day(start) { return start }
  next_business_day(body, try start.plus_days(1))
}

// The day to which a meeting is put off. Only claims use this.
pub spec fn held_on(body: Body, given: Date) -> Date { next_business_day(body, given) else given }

spec fn lands_in(body: Body, given: Date, month: YearMonth) -> Bool {
  held_on(body, given).year_month() == month
}

// Tries each day from the one that's numbered `start` to the end of the calendar.
spec fn landings_from(body: Body, month: YearMonth, start: Int) -> [Move] {
  claim every move: Move {
    result.has(move)
      == (calendar.first_number <= start <= move.given.day_number()
        and move.held == held_on(body, move.given)
        and move.held.year_month() == month)
  }

  decreases calendar.last_number + 1 - start

  if start < calendar.first_number or start > calendar.last_number { return [] }
  given = Date.from_day_number(start)
  proof time.date_round_trip_from_day(start)
  later = landings_from(body, month, start + 1)
  if lands_in(body, given, month) {
    [Move { given, held: held_on(body, given) }] + later
  } else {
    later
  }
}

// All the calendar's days whose meetings would be held in the month, earliest first.
pub spec fn landings(body: Body, month: YearMonth) -> [Move] {
  opaque

  claim every move: Move {
    result.has(move) == (move.held == held_on(body, move.given) and move.held.year_month() == month)
  }

  landings_from(body, month, calendar.first_number)
}

proof fn none_land_between(body: Body, month: YearMonth, start: Int, end: Int) {
  require calendar.first_number <= start <= end <= calendar.last_number + 1
  require every date: Date {
    if start <= date.day_number() < end { not lands_in(body, date, month) }
  }

  claim landings_from(body, month, start) == landings_from(body, month, end)
  decreases end - start

  if start < end { none_land_between(body, month, start + 1, end) }
}

// Returns the first business day from `start` on, or none if the calendar has none left.
fn first_open(body: Body, start: Date) -> Date? {
  claim terminates
  claim result == next_business_day(body, start)

  var date = start
  while not body.is_open(date) {
    decreases calendar.last_number - date.day_number()
    invariant start <= date
    invariant every other: Date {
      if start <= other < date { not body.is_business_day(other) }
    }

    // A body that's closed for good would otherwise have millions of days to try.
    closed_until = body.holidays.closed_through(date) else date
    date = try closed_until.plus_days(1)
  }

  date
}

// Returns a move for each day whose meeting would be held in the month, earliest first. Some may be
// from earlier months, since a closure can be of any length.
pub fn into_month(body: Body, month: YearMonth) -> List<Move> {
  claim terminates
  claim result == landings(body, month)

  // No meeting is moved back, off a business day or past one.
  claim every move in result {
    move.given <= move.held and every date: Date {
      if move.given <= date < move.held { not body.is_business_day(date) }
    }
  }

  // It's held on a business day, unless it stays because none is left.
  claim every move in result {
    body.is_business_day(move.held)
      or move.held == move.given and every date: Date {
        if move.given <= date { not body.is_business_day(date) }
      }
  }

  // No meeting is moved back, so no later month has any for this one.
  spec after_month = month.last_day().day_number() + 1
  proof none_land_between(body, month, after_month, calendar.last_number + 1)

  // Going backward, the next business day is the last one that was passed.
  var moves = List<Move>(), given = month.last_day(), next_open = first_open(body, given)
  loop {
    decreases given.day_number() - calendar.first_number
    invariant body.is_business_day(given) or next_open == next_business_day(body, given)
    invariant moves.reversed() == landings_from(body, month, given.day_number() + 1)

    proof time.epoch_day_round_trip(given)
    if body.is_open(given) { next_open = given }
    held = next_open else given
    prove held == held_on(body, given)
    if held.year_month() == month {
      moves.push(Move { given, held })
    } else if given < month.first_day() {
      // An earlier day's meeting is held on this one's day, or else before the month.
      proof none_land_between(body, month, calendar.first_number, given.day_number() + 1)
      break
    }

    prove moves.reversed() == landings_from(body, month, given.day_number())
    given = given.plus_days(-1) else break
  }

  moves.reverse()
  moves
}
