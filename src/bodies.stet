// A public body, and the days on which it does business.
import time { Date, Year, YearMonth }
import ./calendar { day_limit }
import ./holidays { Holidays }
import ./moves { Move }
import ./recurrence { Days }

// A deadline is itself counted, so no deadline could give 0 business days of notice.
pub type Requirement = Int where it >= 1

pub data Meeting { date: Date, title: Text = "" }

// One line of the file, which gives a meeting on each of its days.
pub data MeetingLine { days: Days, title: Text = "" }

pub data Body {
  name: Text,
  requirement: Requirement,
  holidays: Holidays = Holidays(),
  meetings: List<MeetingLine> = [],
  cancelled: Set<Date> = Set(),       // No recurring line gives a meeting on these days.
  complete_years: Set<Year> = Set(),  // The office says that these years' holidays are all entered.
}

// Why a body does no business on a day.
pub type Closure = weekend | holiday(Text)

// The spec's meaning of a business day. Only claims use this. Monday is 1 and Friday is 5.
pub spec fn Body.is_business_day(self, date: Date) -> Bool {
  1 <= date.weekday() <= 5 and not @holidays.has(date)
}

// Returns none on a business day. The weekend is tried first, since that needs no look-up.
pub fn Body.closure_on(self, date: Date) -> Closure? {
  claim (result is none) == @is_business_day(date)

  if date.weekday() > 5 { return :weekend }
  :holiday(try @holidays.get(date))
}

// Returns the years from `first` to `last` that aren't marked complete. A holiday may still be
// missing from those, and a count without it would give too late a deadline.
pub fn Body.unmarked_years(self, first: Year, last: Year) -> List<Int> {
  claim result == range_list(first, last + 1).filter(year => not @complete_years.has(year))
  claim every year in first..=last { @complete_years.has(year) or result.has(year) }

  var years = List<Int>()
  for year in first..=last {
    if not @complete_years.has(year) { years.push(year) }
  }

  years
}

pub spec fn is_held_in(meeting: Meeting, month: YearMonth) -> Bool {
  meeting.date.year == month.year and meeting.date.month == month.month
}

// True if one of the body's lines gives this meeting.
pub spec fn Body.holds(self, meeting: Meeting) -> Bool {
  opaque
  @meetings.any(line => line.title == meeting.title and @is_held_on(line, meeting.date))
}

spec fn Body.is_held_on(self, line: MeetingLine, date: Date) -> Bool {
  if not line.days.is_movable() { return @meets_on(line, date) }
  any given: Date {
    @meets_on(line, given) and moves.held_on(self, given) == date
  }
}

// True if the line gives a meeting on this day, before any move.
spec fn Body.meets_on(self, line: MeetingLine, date: Date) -> Bool {
  line.days.gives(date) and (line.days is :dated(_) or not @cancelled.has(date))
}

// The dated lines that would be typed in place of one line, for the days of a month before `end`.
spec fn Body.typed_for(self, line: MeetingLine, month: YearMonth, end: Int) -> [Meeting] {
  claim every meeting: Meeting {
    result.has(meeting)
      == (is_held_in(meeting, month)
        and meeting.date.day < end
        and line.title == meeting.title
        and @meets_on(line, meeting.date))
  }

  decreases end

  if end <= 1 { return [] }
  earlier = @typed_for(line, month, end - 1)
  date = Date.of(month.year, month.month, end - 1) else return earlier
  if @meets_on(line, date) { earlier + [Meeting { date, title: line.title }] } else { earlier }
}

// The same for a line whose meetings move: one for each of its days, with the new date.
spec fn Body.typed_moved(self, line: MeetingLine, landings: [Move]) -> [Meeting] {
  claim every meeting: Meeting {
    result.has(meeting)
      == (line.title == meeting.title
        and landings.any(move => @meets_on(line, move.given) and move.held == meeting.date))
  }

  last = landings.last() else return []
  earlier = @typed_moved(line, landings[..landings.size - 1])
  if @meets_on(line, last.given) {
    earlier + [Meeting { date: last.held, title: line.title }]
  } else {
    earlier
  }
}

spec fn Body.typed_line(self, line: MeetingLine, month: YearMonth) -> [Meeting] {
  opaque

  claim every meeting: Meeting {
    result.has(meeting)
      == (is_held_in(meeting, month)
        and line.title == meeting.title
        and @is_held_on(line, meeting.date))
  }

  prove every given: Date {
    moves.landings(self, month).has(Move { given, held: moves.held_on(self, given) })
      == (moves.held_on(self, given).year_month() == month)
  }

  if line.days.is_movable() {
    @typed_moved(line, moves.landings(self, month))
  } else {
    @typed_for(line, month, day_limit)
  }
}

// A month's meetings as they'd be typed: each line's at that line's place, earliest first.
pub spec fn Body.typed_out(self, month: YearMonth) -> [Meeting] {
  opaque

  claim every meeting: Meeting {
    result.has(meeting) == (@holds(meeting) and is_held_in(meeting, month))
  }

  @meetings.flat_map(line => @typed_line(line, month))
}

proof fn dated_line_is_itself(body: Body, line: MeetingLine, month: YearMonth, end: Int) {
  claim if line.days is :dated(date) {
    body.typed_for(line, month, end)
      == if date.year_month() == month and date.day < end {
        [Meeting { date, title: line.title }]
      } else {
        []
      }
  }

  decreases end

  if end > 1 { dated_line_is_itself(body, line, month, end - 1) }
}

pub fn Body.meetings_in(self, month: YearMonth) -> List<Meeting> {
  claim identical(result, @typed_out(month))
  claim every meeting: Meeting {
    result.has(meeting) == (@holds(meeting) and is_held_in(meeting, month))
  }

  is_any_movable = @meetings.any(line => line.days.is_movable())
  landings: List<Move> = if is_any_movable { moves.into_month(self, month) } else { [] }

  var meetings = List<Meeting>()
  for index, line in @meetings {
    invariant meetings == @meetings[..index].flat_map(each => @typed_line(each, month))

    spec above = meetings
    prove if line.days.is_movable() { landings == moves.landings(self, month) }
    proof dated_line_is_itself(self, line, month, day_limit)
    match line.days {
      :dated(date) => if date.year_month() == month {
        meetings.push(Meeting { date, title: line.title })
      }
      :recurring(recurrence) if recurrence.is_movable => for at, move in landings {
        invariant meetings == above + @typed_moved(line, landings[..at])

        if recurrence.falls_on(move.given) and not @cancelled.has(move.given) {
          meetings.push(Meeting { date: move.held, title: line.title })
        }
      }
      :recurring(recurrence) => for day in 1..day_limit {
        invariant meetings == above + @typed_for(line, month, day)

        if Date.of(month.year, month.month, day) is some(date)
            and recurrence.falls_on(date)
            and not @cancelled.has(date) {
          meetings.push(Meeting { date, title: line.title })
        }
      }
    }

    prove meetings == above + @typed_line(line, month)
  }

  meetings
}
