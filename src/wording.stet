// What an answer has to say, for claims alone. It shares nothing with report.stet, which builds the
// real lines, so that a slip in either one is caught by the other.
import time { Date, Year, YearMonth }
import ./bodies { Body }
import ./deadlines { Deadline, Skipped }
import ./dialog { Question }
import ./holidays { Holiday }
import ./meetings { Meeting }
import ./schedule { Notice }

pub spec fn day(date: Date) -> [u8] {
  match date.weekday() {
    1 => "Mon {date}"
    2 => "Tue {date}"
    3 => "Wed {date}"
    4 => "Thu {date}"
    5 => "Fri {date}"
    6 => "Sat {date}"
    else => "Sun {date}"
  }
}

spec fn heading(body: Body, meeting: Meeting) -> [u8] {
  start = "{body.name} meets " + day(meeting.date)
  if meeting.title.is_empty() { start } else { start + ": {meeting.title}" }
}

spec fn requirement(body: Body) -> [u8] {
  decimal_with_commas(body.requirement)
    + if body.requirement == 1 { " business day" } else { " business days" }
}

pub spec fn skipped_line(skipped: Skipped) -> [u8] {
  start = "  Skipped " + day(skipped.date)
  match skipped.reason {
    :meeting_day => start + "  meeting day"
    :weekend => start + "  weekend"
    :holiday(name) => if name.is_empty() {
      start + "  holiday"
    } else {
      start + "  holiday: {name}"
    }
  }
}

pub spec fn warning(year: Int) -> [u8] {
  "  Warning: this body's holidays for " + signed_decimal(year) + " are not marked complete"
}

// The lines that give one meeting's deadline.
pub spec fn answer(body: Body, meeting: Meeting, deadline: Deadline?) -> [[u8]] {
  due = deadline else return [
    heading(body, meeting),
    "  No deadline: the calendar begins less than " + requirement(body) + " before it",
  ]

  [heading(body, meeting), "  Post by " + day(due.date) + " (" + requirement(body) + " ahead)"]
    + due.skipped.map(skipped_line)
    + range_list(due.date.year, meeting.date.year + 1)
      .filter(year => not body.complete_years.has(year))
      .map(warning)
}

pub spec fn notice_answer(bodies: [Body], notice: Notice) -> [[u8]] {
  body = bodies.get(notice.body) else return []
  answer(body, notice.meeting, notice.deadline) + [""]
}

// The lines that give a month's meetings.
pub spec fn month_answer(bodies: [Body], month: YearMonth, notices: [Notice]) -> [[u8]] {
  count = decimal_with_commas(notices.size)
    + if notices.size == 1 { " meeting" } else { " meetings" }
  ["{time.month_names[month.month - 1]} {month.year} has " + count + ".", ""]
    + notices.flat_map(notice => notice_answer(bodies, notice))
}

// The lines that end a month's answer, given the next month and the earliest deadline in its check.
pub spec fn look_ahead(next: YearMonth, first_due: Date?) -> [[u8]] {
  first = first_due else return []
  if first >= next.first_day() { return [] }
  ["Warning: check {next} too, as its first notice is due by " + day(first), ""]
}

pub spec fn holiday_line(holiday: Holiday) -> [u8] {
  start = "  " + day(holiday.date)
  if holiday.name.is_empty() { start } else { start + "  {holiday.name}" }
}

// The lines that give a year's holidays.
pub spec fn year_answer(body: Body, year: Year, holidays: [Holiday]) -> [[u8]] {
  count = decimal_with_commas(holidays.size)
    + if holidays.size == 1 { " holiday" } else { " holidays" }
  ["{body.name} has " + count + " in {year}."]
    + holidays.map(holiday_line)
    + if body.complete_years.has(year) { [] } else { [warning(year)] }
}

pub spec fn not_a_date() -> [u8] {
  "That isn't a real date like 2027-01-19. An empty line goes back."
}

// A date is asked for under the name of the body that will be counted.
pub spec fn prompt(bodies: [Body], question: Question) -> [u8] {
  match question {
    :search => "Type part of a body's name, a month (YYYY-MM) to check, or quit:"
    :pick(_) => "Pick a number, or search again:"
    :meeting_date(picked) => {
      body = bodies.get(picked) else return []
      "Meeting date for {body.name} (YYYY-MM-DD):"
    }
  }
}
