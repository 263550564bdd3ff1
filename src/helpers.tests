// What several files of tests share.
import time { Date }
import ./bodies { Body, MeetingLine }
import ./holidays { Holidays }
import ./meetings { Meeting }

// These are few, so that drawn values often clash.
pub type FewDays = Int where 1 <= it <= 6
pub type NearbyYear = Int where 2024 <= it <= 2029

pub fn date(text: Str) -> Date { Date.parse(text) else panic("a test has an invalid date") }

pub fn days_after(start: Date, days: Int) -> Date {
  start.plus_days(days) else panic("a test has left the calendar")
}

pub fn dated_holidays(lines: [(Date, Text)]) -> Holidays {
  var holidays = Holidays()
  for (day, name) in lines { holidays.add(:dated(day), name) }
  holidays
}

// Builds a body that has only dated lines. A holiday's date may have a name after it.
pub fn board(requirement: Int, meetings: [Text] = [], holidays: [Text] = []) -> Body {
  named = holidays.map(holiday => {
    (day, name) = holiday.cut(' ')
    (date(day), copy (name else ""))
  })

  Body {
    name: "Board",
    requirement,
    holidays: dated_holidays(named),
    meetings: meetings.map(day => MeetingLine { days: :dated(date(day)) }),
  }
}

// Returns the meetings of a body that has only dated ones.
pub fn dated_meetings(body: Body) -> List<Meeting> {
  body.meetings.map(line => {
    :dated(day) = line.days else panic("a meeting recurs")
    Meeting { date: day, title: line.title }
  })
}

// What's typed, and the characters that pasted text may have in its place.
const look_alikes: [(Str, Str); 5] = [
  (" ", "\u{a0}\u{2009}\u{202f}\u{3000}"),
  ("-", "\u{2010}\u{2011}\u{2012}\u{2013}\u{2014}\u{2015}\u{2212}\u{ff0d}"),
  ("'", "\u{2018}\u{2019}\u{2bb}\u{2bc}"),
  ("\"", "\u{201c}\u{201d}"),
  ("", "\u{ad}\u{200b}\u{200d}\u{2060}\u{feff}"),
]

// Returns each way to put one look-alike into an ASCII text.
pub fn pasted_forms(typed: Str) -> List<Text> {
  var forms = List<Text>()
  for at in 0..=typed.size {
    for (plain, others) in look_alikes {
      rest = typed[at..].strip_prefix(plain) else continue
      for other in others.chars { forms.push("{typed[..at]}{other}{rest}") }
    }
  }

  forms
}
