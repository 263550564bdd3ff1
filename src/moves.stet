// Where a meeting is held if its line says `or next business day`.
import time { Date, YearMonth }
import ./bodies { Body }

// A meeting that a line gives on one day is held on the other, which may be the same.
pub data Move { given: Date, held: Date }

fn is_open(body: Body, date: Date) -> Bool {
  claim result == body.is_business_day(date)

  date.weekday() <= 5 and body.holidays.get(date) is none
}

// Returns the first business day from `start` on, or none if the calendar has none left.
fn first_open(body: Body, start: Date) -> Date? {
  var date = start
  while not is_open(body, date) {
    // A body that's closed for good would otherwise have millions of days to try.
    closed_until = body.holidays.closed_through(date) else date
    date = try closed_until.plus_days(1)
  }

  date
}

// Returns a move for each day whose meeting would be held in the month, earliest first. Some may be
// from earlier months, since a closure can be of any length.
pub fn into_month(body: Body, month: YearMonth) -> List<Move> {
  // Going backward, the next business day is the last one that was passed.
  var moves = List<Move>(), given = month.last_day(), next_open = first_open(body, given)
  loop {
    if is_open(body, given) { next_open = given }
    held = next_open else given
    if held.year_month() == month {
      moves.push(Move { given, held })
    } else if given < month.first_day() {
      break
    }

    given = given.plus_days(-1) else break
  }

  moves.reverse()
  moves
}
