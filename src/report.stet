// Puts deadlines into words. Each function returns whole lines.
import time { Date }
import ./bodies { Body }
import ./deadlines { Deadline, Reason }

const weekday_names: [Str; 7] = ["Mon", "Tue", "Wed", "Thu", "Fri", "Sat", "Sun"]

fn day_text(date: Date) -> Text { "{weekday_names[date.weekday() - 1]} {date}" }

fn reason_text(reason: Reason) -> Text {
  match reason {
    :meeting_day => "meeting day"
    :weekend => "weekend"
    :holiday(name) => if name.is_empty() { "holiday" } else { "holiday: {name}" }
  }
}

pub fn deadline_lines(body: Body, meeting: Date, deadline: Deadline?) -> List<Text> {
  var lines: List<Text> = ["{body.name} meets {day_text(meeting)}"]
  notice = body.requirement.with_noun("business day", "business days")
  due = deadline else {
    lines.push("  No deadline: the calendar begins less than {notice} before it")
    return lines
  }

  lines.push("  Post by {day_text(due.date)} ({notice} ahead)")
  for day in due.skipped {
    lines.push("  Skipped {day_text(day.date)}  {reason_text(day.reason)}")
  }

  lines
}
