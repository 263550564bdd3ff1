// Checks all the meetings of a month at once.
import time { Date, YearMonth }
import ./bodies { Body }
import ./calendar { day_limit }
import ./deadlines { Deadline, deadline, later_is_never_due_sooner }
import ./meetings { Meeting, holds, in_month, is_held_in, meetings_of_month }

// A notice that has to be posted. `body` is a position in the list of bodies.
pub data Notice { body: Size, meeting: Meeting, deadline: Deadline? }

// True if `a` has an earlier deadline than `b`, or has none while `b` has one.
spec fn is_due_before(a: Notice, b: Notice) -> Bool {
  b.deadline is some(later) and if a.deadline is some(earlier) { earlier.date < later.date }
}

// True if the file gives `a`'s meeting above `b`'s.
spec fn is_written_above(bodies: [Body], month: YearMonth, a: Notice, b: Notice) -> Bool {
  a.body < b.body
    or a.body == b.body < bodies.size
      and appears_before(meetings_of_month(bodies[a.body], month), a.meeting, b.meeting)
}

spec fn is_in_file_order(bodies: [Body], month: YearMonth, notices: [Notice]) -> Bool {
  every j in 0..notices.size {
    every i in 0..j { is_written_above(bodies, month, notices[i], notices[j]) }
  }
}

spec fn is_for_own_meeting(bodies: [Body], month: YearMonth, notice: Notice) -> Bool {
  notice.body < bodies.size
    and holds(bodies[notice.body], notice.meeting)
    and is_held_in(notice.meeting, month)
}

// A meeting that has no deadline comes first, since it's already too late for it.
fn Notice.urgency(self) -> Int {
  if @deadline is some(due) { due.date.day_number() } else { Int.min_value() }
}

// A long closure moves many meetings to one day, and counting back through it is slow. So a meeting
// on the same day as the one before it shares that count.
fn deadlines_for(body: Body, meetings: [Meeting]) -> List<Deadline?> {
  claim result.size == meetings.size
  claim every at, meeting in meetings { result[at] == deadline(body, meeting.date) }

  var deadlines = List<Deadline?>()
  for at, meeting in meetings {
    is_same_day = at > 0 and meetings[at - 1].date == meeting.date
    deadlines.push(if is_same_day { copy deadlines[at - 1] } else { deadline(body, meeting.date) })
  }

  deadlines
}

// Returns a notice for each meeting that's held in the month, with the earliest deadline first.
pub fn check(bodies: [Body], month: YearMonth) -> List<Notice> {
  // No meeting of the month is left out.
  claim every index, body in bodies {
    every meeting: Meeting {
      if holds(body, meeting) and is_held_in(meeting, month) {
        any notice in result { notice.body == index and notice.meeting == meeting }
      }
    }
  }

  // Nothing else is listed.
  claim result.size == bodies.sum(body => meetings_of_month(body, month).size)
  claim every notice in result {
    notice.body < bodies.size
      and holds(bodies[notice.body], notice.meeting)
      and is_held_in(notice.meeting, month)
  }

  // Each deadline comes from the meeting's own body alone, so no other body's holidays affect it.
  claim every notice in result {
    notice.body < bodies.size
      and notice.deadline == deadline(bodies[notice.body], notice.meeting.date)
  }

  // The earliest deadline is first, and meetings with the same one keep the file's order.
  claim every j in 0..result.size {
    every i in 0..j { not is_due_before(result[j], result[i]) }
  }

  claim every j in 0..result.size {
    every i in 0..j {
      is_due_before(result[i], result[j]) or is_written_above(bodies, month, result[i], result[j])
    }
  }

  var notices = List<Notice>()
  for index, body in bodies {
    // The sort is stable, so this is what settles the order of ties.
    invariant is_in_file_order(bodies, month, notices)
    invariant every notice in notices {
      notice.body < index and is_for_own_meeting(bodies, month, notice)
    }

    invariant every earlier in 0..index {
      every meeting: Meeting {
        if holds(bodies[earlier], meeting) and is_held_in(meeting, month) {
          any notice in notices { notice.body == earlier and notice.meeting == meeting }
        }
      }
    }

    meetings = in_month(body, month)
    deadlines = deadlines_for(body, meetings)
    for at, due in take deadlines {
      notices.push(Notice { body: index, meeting: meetings[at], deadline: due })
    }
  }

  notices.sort_by(notice => notice.urgency())
  notices
}

// A later meeting is never due sooner, so only the first one that has a deadline is counted.
fn first_due_for(body: Body, month: YearMonth) -> Date? {
  claim if result is some(first) {
    any meeting in meetings_of_month(body, month) { deadline(body, meeting.date)?.date == first }
  }

  claim every meeting in meetings_of_month(body, month) {
    if deadline(body, meeting.date) is some(due) { result is some(first) and first <= due.date }
  }

  meetings = in_month(body, month)
  for day in 1..day_limit {
    invariant every each in meetings {
      if each.date.day < day { deadline(body, each.date) is none }
    }

    meeting = meetings.first_where(each => each.date.day == day) else continue
    if deadline(body, meeting.date) is some(due) {
      prove every each in meetings {
        if deadline(body, each.date) is some(other) { due.date <= other.date }
      } by {
        later_is_never_due_sooner(body, meeting.date, each.date)
      }

      return due.date
    }
  }

  none
}

// Returns the earliest deadline in the month's check, without the cost of making that check.
pub fn first_due(bodies: [Body], month: YearMonth) -> Date? {
  claim if check(bodies, month) returns notices {
    if result is some(first) {
      any notice in notices { notice.deadline?.date == first }
    }
  }

  claim if check(bodies, month) returns notices {
    every notice in notices {
      if notice.deadline is some(due) { result is some(first) and first <= due.date }
    }
  }

  bodies.filter_map(body => first_due_for(body, month)).min()
}
