// Counts business days backward from a meeting, to the last day on which its notice can be posted.
import time { Date }
import ./bodies { Body }
import ./calendar { numbers_follow_dates }
import ./holidays { Holiday }
import ./moves

pub type Reason = meeting_day | weekend | holiday(Text)
pub data Skipped { date: Date, reason: Reason }

// `skipped` is in the order of the count, so it begins with the meeting day.
pub data Deadline { date: Date, skipped: List<Skipped> }

// Counts the business days that are numbered from `start` up to `end`, leaving out `end`.
spec fn count_business_days(body: Body, start: Int, end: Int) -> Int {
  claim result >= 0
  decreases end - start

  if start >= end or start < calendar.first_number or end > calendar.last_number { return 0 }
  Int(body.is_business_day(Date.from_day_number(start))) + count_business_days(body, start + 1, end)
}

// The business days of notice that posting on a day gives, counting that day and not the meeting's.
pub spec fn notice_given(body: Body, posted: Date, meeting: Date) -> Int {
  count_business_days(body, posted.day_number(), meeting.day_number())
}

proof fn counts_add_up(body: Body, start: Int, middle: Int, end: Int) {
  require calendar.first_number <= start <= middle <= end <= calendar.last_number
  claim count_business_days(body, start, end)
    == count_business_days(body, start, middle) + count_business_days(body, middle, end)
  decreases middle - start

  if start < middle { counts_add_up(body, start + 1, middle, end) }
}

// Posting later than a business day loses that day, and posting earlier loses nothing.
proof fn earlier_gives_more_notice(body: Body, due: Date, posted: Date, meeting: Date) {
  require body.is_business_day(due), due < meeting
  claim (notice_given(body, posted, meeting) >= notice_given(body, due, meeting)) == (posted <= due)

  if posted <= due {
    // An earlier posting has all the days from `due` on, and those before it too.
    counts_add_up(body, posted.day_number(), due.day_number(), meeting.day_number())
  } else if posted.day_number() <= meeting.day_number() {
    // A later one has at most the days after `due`.
    counts_add_up(body, due.day_number() + 1, posted.day_number(), meeting.day_number())
  }
}

proof fn first_day_gives_most_notice(body: Body, posted: Date, meeting: Date) {
  claim notice_given(body, posted, meeting)
    <= count_business_days(body, calendar.first_number, meeting.day_number())
}

spec fn is_true_reason(body: Body, meeting: Date, skipped: Skipped) -> Bool {
  match skipped.reason {
    :meeting_day => skipped.date == meeting
    :weekend => skipped.date.weekday() == 6 or skipped.date.weekday() == 7
    :holiday(name) =>
      body.holidays.has(skipped.date) and name == body.holidays.name_on(skipped.date)
  }
}

// Where several reasons are true, the meeting day comes first, then a holiday, and then the
// weekend.
spec fn is_first_reason(body: Body, meeting: Date, skipped: Skipped) -> Bool {
  match skipped.reason {
    :meeting_day => true
    :holiday(_) => skipped.date != meeting
    :weekend => skipped.date != meeting and not body.holidays.has(skipped.date)
  }
}

// Returns none for a day that counts.
fn reason_to_skip(body: Body, date: Date) -> Reason? {
  match try body.closure_on(date) {
    :holiday(name) => :holiday(name)
    :weekend => :weekend
  }
}

// Returns the last day on which the meeting's notice can be posted, or none if the calendar begins
// too late to have one.
pub fn deadline(body: Body, meeting: Date) -> Deadline? {
  claim terminates
  claim never panics

  // The deadline is a business day, and gives exactly the notice that the body requires.
  claim if result is some(due) {
    body.is_business_day(due.date)
      and due.date < meeting
      and notice_given(body, due.date, meeting) == body.requirement
  }

  // Posting on or before the deadline is in time, and posting on any other day isn't. With no
  // deadline, no day is in time.
  claim every posted: Date {
    (notice_given(body, posted, meeting) >= body.requirement)
      == (result is some(due) and posted <= due.date)
  }

  // The skipped days are the meeting day and the days since the deadline that aren't business days.
  claim if result is some(due) {
    every date: Date {
      due.skipped.any(day => day.date == date)
        == (date == meeting or due.date < date < meeting and not body.is_business_day(date))
    }
  }

  // Each is listed once, latest first, with the first reason that's true of it.
  claim if result is some(due) {
    every i in 1..due.skipped.size { due.skipped[i].date < due.skipped[i - 1].date }
  }

  claim if result is some(due) {
    every day in due.skipped {
      is_true_reason(body, meeting, day) and is_first_reason(body, meeting, day)
    }
  }

  var skipped: List<Skipped> = [Skipped { date: meeting, reason: :meeting_day }]
  var counted = 0
  for number in reverse calendar.first_number..meeting.day_number() {
    invariant counted == count_business_days(body, number, meeting.day_number())
    invariant counted < body.requirement
    invariant every day in skipped {
      is_true_reason(body, meeting, day) and number <= day.date.day_number()
    }

    invariant every day in skipped { is_first_reason(body, meeting, day) }
    invariant every i in 1..skipped.size { skipped[i].date < skipped[i - 1].date }
    invariant every other: Date {
      skipped.any(day => day.date == other)
        == (other == meeting
          or number <= other.day_number() < meeting.day_number()
            and not body.is_business_day(other))
    }

    date = Date.from_day_number(number)
    prove date.day_number() == number by { time.date_round_trip_from_day(number) }
    prove every other: Date {
      (date < other) == (number < other.day_number())
        and (date == other) == (number == other.day_number())
    } by {
      numbers_follow_dates(date, other)
    }

    if reason_to_skip(body, date) is some(reason) {
      skipped.push(Skipped { date, reason })
    } else {
      counted += 1
      if counted == body.requirement {
        prove every posted: Date {
          (notice_given(body, posted, meeting) >= body.requirement) == (posted <= date)
        } by {
          earlier_gives_more_notice(body, date, posted, meeting)
        }

        prove every other: Date {
          (other < meeting) == (other.day_number() < meeting.day_number())
        } by {
          numbers_follow_dates(other, meeting)
        }

        return Deadline { date, skipped }
      }
    }
  }

  prove every posted: Date { notice_given(body, posted, meeting) < body.requirement } by {
    first_day_gives_most_notice(body, posted, meeting)
  }

  none
}

// Declaring more holidays, or requiring more days, never lets a notice go up later.
pub proof fn stricter_is_never_later(before: Body, after: Body, meeting: Date) {
  require before.requirement <= after.requirement
  require every date: Date {
    if before.holidays.has(date) { after.holidays.has(date) }
  }

  claim if deadline(after, meeting) is some(stricter) {
    deadline(before, meeting) is some(looser) and stricter.date <= looser.date
  }
}

// A notice that's in time for one meeting is in time for any later one.
pub proof fn later_is_never_due_sooner(body: Body, earlier: Date, later: Date) {
  claim if earlier <= later and deadline(body, earlier) is some(first) {
    deadline(body, later) is some(second) and first.date <= second.date
  }
}

proof fn closed_days_count_nothing(body: Body, start: Int, end: Int) {
  require every date: Date {
    if start <= date.day_number() < end { not body.is_business_day(date) }
  }

  claim count_business_days(body, start, end) == 0
  decreases end - start

  if start < end { closed_days_count_nothing(body, start + 1, end) }
}

proof fn moving_adds_no_notice(body: Body, posted: Date, given: Date) {
  claim notice_given(body, posted, moves.held_on(body, given)) == notice_given(body, posted, given)

  held = moves.held_on(body, given)
  closed_days_count_nothing(body, max(posted.day_number(), given.day_number()), held.day_number())
}

// A notice that was in time for the regular day is in time for the new one, and no other is.
pub proof fn moving_keeps_the_deadline(body: Body, given: Date) {
  claim deadline(body, moves.held_on(body, given))?.date == deadline(body, given)?.date

  prove every posted: Date {
    notice_given(body, posted, moves.held_on(body, given)) == notice_given(body, posted, given)
  } by {
    moving_adds_no_notice(body, posted, given)
  }
}

// A day that a count passes is skipped as a holiday just if its year's list has it, by that name.
pub proof fn list_agrees_with_count(body: Body, meeting: Date, date: Date, name: Text) {
  claim if deadline(body, meeting) is some(due) and due.date <= date < meeting {
    due.skipped.has(Skipped { date, reason: :holiday(name) })
      == body.holidays.in_year(date.year).has(Holiday { date, name })
  }
}
