// Puts deadlines and holidays into words. Each function returns whole lines.
import time { Date, Year, YearMonth }
import ./bodies { Body }
import ./deadlines { Deadline, Reason }
import ./holidays { Holiday }
import ./meetings { Meeting }
import ./schedule { Notice }
import ./wording

const weekday_names: [Str; 7] = ["Mon", "Tue", "Wed", "Thu", "Fri", "Sat", "Sun"]

fn day_text(date: Date) -> Text {
  claim result == wording.day(date)

  "{weekday_names[date.weekday() - 1]} {date}"
}

fn reason_text(reason: Reason) -> Text {
  match reason {
    :meeting_day => "meeting day"
    :weekend => "weekend"
    :holiday(name) => if name.is_empty() { "holiday" } else { "holiday: {name}" }
  }
}

fn warning(year: Int) -> Text {
  claim result == wording.warning(year)

  "  Warning: this body's holidays for {year} are not marked complete"
}

pub fn deadline_lines(body: Body, meeting: Meeting, deadline: Deadline?) -> List<Text> {
  claim result.map(line => line.bytes) == wording.answer(body, meeting, deadline)

  // A missing holiday could change the deadline, or move the meeting. So no day from one through
  // the other is relied on in silence, unless the office has said that its year's holidays are all
  // in.
  claim if deadline is some(due) {
    every day: Date {
      if due.date <= day <= meeting.date and not body.complete_years.has(day.year) {
        result.map(line => line.bytes).has(wording.warning(day.year))
      }
    }
  }

  title = if meeting.title.is_empty() { "" } else { ": {meeting.title}" }
  var lines: List<Text> = ["{body.name} meets {day_text(meeting.date)}{title}"]
  notice = body.requirement.with_noun("business day", "business days")
  due = deadline else {
    lines.push("  No deadline: the calendar begins less than {notice} before it")
    return lines
  }

  lines.push("  Post by {day_text(due.date)} ({notice} ahead)")
  spec top = lines.map(line => line.bytes)
  for at, day in due.skipped {
    invariant lines.map(line => line.bytes) == top + due.skipped[..at].map(wording.skipped_line)

    lines.push("  Skipped {day_text(day.date)}  {reason_text(day.reason)}")
  }

  years = body.unmarked_years(due.date.year, meeting.date.year)
  prove every day: Date {
    if due.date <= day <= meeting.date { due.date.year <= day.year <= meeting.date.year }
  }

  prove every day: Date {
    if due.date <= day <= meeting.date and not body.complete_years.has(day.year) {
      years.has(day.year)
    }
  }

  spec above = lines.map(line => line.bytes)
  for at, year in years {
    invariant lines.map(line => line.bytes) == above + years[..at].map(wording.warning)

    lines.push(warning(year))
  }

  prove every year in years { lines.map(line => line.bytes).has(wording.warning(year)) }
  lines
}

pub fn month_lines(bodies: [Body], month: YearMonth, notices: [Notice]) -> List<Text> {
  proved require every notice in notices { notice.body < bodies.size }
  claim result.map(line => line.bytes) == wording.month_answer(bodies, month, notices)

  count = notices.size.with_noun("meeting", "meetings")
  var lines: List<Text> = ["{time.month_names[month.month - 1]} {month.year} has {count}.", ""]
  spec top = lines.map(line => line.bytes)
  for at, notice in notices {
    invariant lines.map(line => line.bytes)
      == top + notices[..at].flat_map(each => wording.notice_answer(bodies, each))

    lines.append(deadline_lines(bodies[notice.body], notice.meeting, notice.deadline))
    lines.push("")
  }

  lines
}

// A clerk who checks each month as it begins would otherwise see such a deadline too late.
pub fn look_ahead_lines(next: YearMonth, first_due: Date?) -> List<Text> {
  claim result.map(line => line.bytes) == wording.look_ahead(next, first_due)

  if first_due is some(due) and due < next.first_day() {
    ["Warning: check {next} too, as its first notice is due by {day_text(due)}", ""]
  } else {
    []
  }
}

pub fn year_lines(body: Body, year: Year, holidays: [Holiday]) -> List<Text> {
  claim result.map(line => line.bytes) == wording.year_answer(body, year, holidays)

  count = holidays.size.with_noun("holiday", "holidays")
  var lines: List<Text> = ["{body.name} has {count} in {year}."]
  for holiday in holidays {
    name = if holiday.name.is_empty() { "" } else { "  {holiday.name}" }
    lines.push("  {day_text(holiday.date)}{name}")
  }

  if not body.complete_years.has(year) { lines.push(warning(year)) }
  lines
}
