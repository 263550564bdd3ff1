// The meetings that a body's lines give in a month, once they've been cancelled and moved.
import time { Date, YearMonth }
import ./bodies { Body, MeetingLine }
import ./calendar { day_limit }
import ./moves { Move }

pub data Meeting { date: Date, title: Text = "" }

pub spec fn is_held_in(meeting: Meeting, month: YearMonth) -> Bool {
  meeting.date.year == month.year and meeting.date.month == month.month
}

// True if the line gives a meeting on this day, before any move.
spec fn is_given_on(body: Body, line: MeetingLine, date: Date) -> Bool {
  line.days.gives(date) and (line.days is :dated(_) or not body.cancelled.has(date))
}

// True if the line has a meeting on this day, after any move.
spec fn is_held_on(body: Body, line: MeetingLine, date: Date) -> Bool {
  if not line.days.is_movable() { return is_given_on(body, line, date) }
  any given: Date {
    is_given_on(body, line, given) and moves.held_on(body, given) == date
  }
}

// True if one of the body's lines gives this meeting.
pub spec fn holds(body: Body, meeting: Meeting) -> Bool {
  opaque
  body.meetings.any(line => line.title == meeting.title and is_held_on(body, line, meeting.date))
}

// The meetings of a line that doesn't move, on the month's days before `end`, earliest first.
spec fn unmoved_meetings(body: Body, line: MeetingLine, month: YearMonth, end: Int) -> [Meeting] {
  claim every meeting: Meeting {
    result.has(meeting)
      == (is_held_in(meeting, month)
        and meeting.date.day < end
        and line.title == meeting.title
        and is_given_on(body, line, meeting.date))
  }

  decreases end

  if end <= 1 { return [] }
  earlier = unmoved_meetings(body, line, month, end - 1)
  date = Date.of(month.year, month.month, end - 1) else return earlier
  if is_given_on(body, line, date) {
    earlier + [Meeting { date, title: line.title }]
  } else {
    earlier
  }
}

// The meetings of a line that moves: one for each landing from a day of its own, with the new date.
spec fn moved_meetings(body: Body, line: MeetingLine, landings: [Move]) -> [Meeting] {
  claim every meeting: Meeting {
    result.has(meeting)
      == (line.title == meeting.title
        and landings.any(move => is_given_on(body, line, move.given) and move.held == meeting.date))
  }

  last = landings.last() else return []
  earlier = moved_meetings(body, line, landings[..landings.size - 1])
  if is_given_on(body, line, last.given) {
    earlier + [Meeting { date: last.held, title: line.title }]
  } else {
    earlier
  }
}

// The month's meetings of one line, of either kind.
spec fn meetings_of_line(body: Body, line: MeetingLine, month: YearMonth) -> [Meeting] {
  opaque

  claim every meeting: Meeting {
    result.has(meeting)
      == (is_held_in(meeting, month)
        and line.title == meeting.title
        and is_held_on(body, line, meeting.date))
  }

  prove every given: Date {
    moves.landings(body, month).has(Move { given, held: moves.held_on(body, given) })
      == (moves.held_on(body, given).year_month() == month)
  }

  if line.days.is_movable() {
    moved_meetings(body, line, moves.landings(body, month))
  } else {
    unmoved_meetings(body, line, month, day_limit)
  }
}

// The month's meetings of all the lines, in the order that they'd have as dated lines: each line's
// at that line's place, earliest first.
pub spec fn meetings_of_month(body: Body, month: YearMonth) -> [Meeting] {
  opaque

  claim every meeting: Meeting {
    result.has(meeting) == (holds(body, meeting) and is_held_in(meeting, month))
  }

  body.meetings.flat_map(line => meetings_of_line(body, line, month))
}

proof fn dated_line_is_itself(body: Body, line: MeetingLine, month: YearMonth, end: Int) {
  claim if line.days is :dated(date) {
    unmoved_meetings(body, line, month, end)
      == if date.year_month() == month and date.day < end {
        [Meeting { date, title: line.title }]
      } else {
        []
      }
  }

  decreases end

  if end > 1 { dated_line_is_itself(body, line, month, end - 1) }
}

pub fn in_month(body: Body, month: YearMonth) -> List<Meeting> {
  claim identical(result, meetings_of_month(body, month))

  is_any_movable = body.meetings.any(line => line.days.is_movable())
  landings: List<Move> = if is_any_movable { moves.into_month(body, month) } else { [] }

  var meetings = List<Meeting>()
  for index, line in body.meetings {
    invariant meetings
      == body.meetings[..index].flat_map(each => meetings_of_line(body, each, month))

    spec above = meetings
    prove if line.days.is_movable() { landings == moves.landings(body, month) }
    proof dated_line_is_itself(body, line, month, day_limit)
    match line.days {
      :dated(date) => if date.year_month() == month {
        meetings.push(Meeting { date, title: line.title })
      }
      :recurring(recurrence) if recurrence.is_movable => for at, move in landings {
        invariant meetings == above + moved_meetings(body, line, landings[..at])

        if recurrence.falls_on(move.given) and not body.cancelled.has(move.given) {
          meetings.push(Meeting { date: move.held, title: line.title })
        }
      }
      :recurring(recurrence) => for day in 1..day_limit {
        invariant meetings == above + unmoved_meetings(body, line, month, day)

        if Date.of(month.year, month.month, day) is some(date)
            and recurrence.falls_on(date)
            and not body.cancelled.has(date) {
          meetings.push(Meeting { date, title: line.title })
        }
      }
    }

    prove meetings == above + meetings_of_line(body, line, month)
  }

  meetings
}
