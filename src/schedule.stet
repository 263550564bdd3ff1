// Checks all the meetings of a month at once.
import time { YearMonth }
import ./bodies { Body, Meeting }
import ./deadlines { Deadline, deadline }

// A notice that has to be posted. `body` is a position in the list of bodies.
pub data Notice { body: Size, meeting: Meeting, deadline: Deadline? }

spec fn is_held_in(meeting: Meeting, month: YearMonth) -> Bool {
  meeting.date.year == month.year and meeting.date.month == month.month
}

// A meeting that has no deadline comes first, since it's already too late for it.
fn Notice.urgency(self) -> Int {
  if @deadline is some(due) { due.date.day_number() } else { Int.min_value() }
}

// Returns a notice for each meeting that's held in the month, with the earliest deadline first.
pub fn check(bodies: [Body], month: YearMonth) -> List<Notice> {
  // No meeting of the month is left out.
  claim every index, body in bodies {
    every meeting in body.meetings {
      if is_held_in(meeting, month) {
        any notice in result { notice.body == index and notice.meeting == meeting }
      }
    }
  }

  // Nothing else is listed.
  claim result.size == bodies.sum(body => body.meetings.count(each => is_held_in(each, month)))
  claim every notice in result {
    notice.body < bodies.size
      and bodies[notice.body].meetings.has(notice.meeting)
      and is_held_in(notice.meeting, month)
  }

  // Each deadline comes from the meeting's own body alone, so no other body's holidays affect it.
  claim every notice in result {
    notice.body < bodies.size
      and notice.deadline == deadline(bodies[notice.body], notice.meeting.date)
  }

  var notices = List<Notice>()
  for index, body in bodies {
    for meeting in body.meetings {
      if meeting.date.year_month() == month {
        notices.push(Notice { body: index, meeting, deadline: deadline(body, meeting.date) })
      }
    }
  }

  notices.sort_by(notice => notice.urgency())
  notices
}
