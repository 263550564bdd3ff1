// Puts deadlines into words. Each function returns whole lines.
import time { Date, YearMonth }
import ./bodies { Body, Meeting }
import ./deadlines { Deadline, Reason }
import ./schedule { Notice }

const weekday_names: [Str; 7] = ["Mon", "Tue", "Wed", "Thu", "Fri", "Sat", "Sun"]

fn day_text(date: Date) -> Text { "{weekday_names[date.weekday() - 1]} {date}" }

fn reason_text(reason: Reason) -> Text {
  match reason {
    :meeting_day => "meeting day"
    :weekend => "weekend"
    :holiday(name) => if name.is_empty() { "holiday" } else { "holiday: {name}" }
  }
}

pub fn deadline_lines(body: Body, meeting: Meeting, deadline: Deadline?) -> List<Text> {
  title = if meeting.title.is_empty() { "" } else { ": {meeting.title}" }
  var lines: List<Text> = ["{body.name} meets {day_text(meeting.date)}{title}"]
  notice = body.requirement.with_noun("business day", "business days")
  due = deadline else {
    lines.push("  No deadline: the calendar begins less than {notice} before it")
    return lines
  }

  lines.push("  Post by {day_text(due.date)} ({notice} ahead)")
  for day in due.skipped {
    lines.push("  Skipped {day_text(day.date)}  {reason_text(day.reason)}")
  }

  eve = meeting.date.plus_days(-1) else panic("a deadline comes before its meeting")
  for year in body.years_without_holidays(due.date.year, eve.year) {
    lines.push("  Warning: this body has no holidays declared for {year}")
  }

  lines
}

pub fn month_lines(bodies: [Body], month: YearMonth, notices: [Notice]) -> List<Text> {
  count = notices.size.with_noun("meeting", "meetings")
  var lines: List<Text> = ["{time.month_names[month.month - 1]} {month.year} has {count}.", ""]
  for notice in notices {
    lines.append(deadline_lines(bodies[notice.body], notice.meeting, notice.deadline))
    lines.push("")
  }

  lines
}
