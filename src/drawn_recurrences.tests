// Bodies with recurring lines for tests to draw. Each can be written as it is, or typed out in
// dated lines. Typing out follows the rules for recurring lines in README.md and NOTES.md, and uses
// none of the program's logic.
import time { Date, YearMonth }
import ./drawn_offices { Day, Name, day_date }
import ./helpers { FewDays, date, days_after }

type Place = first | second | third | fourth | last
type Weekday = Int where 0 <= it < 7
type DayOfYear = Int where 0 <= it < 366

const weekdays: [Str; 7] = [
  "Monday", "Tuesday", "Wednesday", "Thursday", "Friday", "Saturday", "Sunday",
]

data Placed { is_day_after: Bool, place: Place, weekday: Weekday, month: time.Month? }

// Days near the new year are drawn by themselves, so that lines often clash.
type Form = near_new_year(Day) | yearly(DayOfYear) | weekly(Weekday) | placed(Placed)
data Rule { form: Form, from: Day?, until: Day? }

type Line =
  | holiday(Rule, is_observed: Bool, Name)
  | meeting(Rule, is_movable: Bool, Name)
  | dated_holiday(Day, Name)
  | dated_meeting(Day, Name)
  | cancel(Day)

type Lines = List<Line> where it.size <= 8
pub data RecurringBody { requirement: FewDays, lines: Lines, is_complete: Bool }

// Only these months are typed out, so a test can ask about 2027 and 2028. A month's check looks
// at the next month, whose last meetings may move into the one after.
fn typed_months() -> List<YearMonth> {
  YearMonth { year: 2026, month: 1 }.through(YearMonth { year: 2029, month: 2 })
}

// A date that has the form's month and day, if it's of that kind.
fn Form.sample(self) -> Date? {
  match self {
    :near_new_year(day) => day_date(day)
    :yearly(day) => days_after(date("2028-01-01"), day)
    :weekly(_) | :placed(_) => none
  }
}

fn Form.text(self) -> Text {
  if @sample() is some(day) { return "{time.month_names[day.month - 1]} {day.day}" }
  if self is :weekly(weekday) { return weekdays[weekday] }
  :placed(placed) = self else panic("it's the last form")
  start = if placed.is_day_after { "day after " } else { "" }
  month = if placed.month is some(number) { time.month_names[number - 1] } else { "the month" }
  "{start}{placed.place.name} {weekdays[placed.weekday]} of {month}"
}

fn Form.days_for(self, month: YearMonth) -> List<Date> {
  days = month.first_day().through(month.last_day())
  if @sample() is some(sample) {
    return days.filter(day => day.month == sample.month and day.day == sample.day)
  }

  if self is :weekly(weekday) { return days.filter(day => day.weekday() == weekday + 1) }
  :placed(placed) = self else panic("it's the last form")
  if placed.month is some(only) and only != month.month { return [] }
  alike = days.filter(day => day.weekday() == placed.weekday + 1)
  day = alike[if placed.place is :last { alike.size - 1 } else { Int(placed.place) }]
  [if placed.is_day_after { days_after(day, 1) } else { day }]
}

// A weekly line always has a start, or five of them would send a count beyond what's typed out.
fn Rule.limits(self) -> (Date?, Date?) {
  until = @until.map(day => day_date(max(day, @from else 0)))
  if @from is some(day) { return (day_date(day), until) }
  (if @form is :weekly(_) { date("2026-06-01") } else { none }, until)
}

fn Rule.text(self, ending: Str, name: Name) -> Text {
  (from, until) = @limits()
  var text = "every {@form.text()}{ending}"
  if from is some(day) { text += " from {day}" }
  if until is some(day) { text += " until {day}" }
  if name is :unnamed { text } else { "{text}: {name.written}" }
}

fn Rule.days(self) -> List<Date> {
  (from, until) = @limits()
  days = typed_months().flat_map(month => @form.days_for(month))
  days.filter(day => (from else day) <= day <= (until else day))
}

fn typed_holiday(day: Date, is_observed: Bool, name: Name) -> Text {
  line = "holiday {day} {name.written}\n"
  var added = "{name.text} (observed)"
  if name.text == "" { added = "" } else if not name.text.has('"') { added = "\"{added}\"" }
  match day.weekday() {
    6 if is_observed => "holiday {days_after(day, -1)} {added}\n{line}"
    7 if is_observed => "{line}holiday {days_after(day, 1)} {added}\n"
    else => line
  }
}

// A weekend day that's observed is replaced by the day that stands for it.
fn Line.holidays(self) -> List<Date> {
  match self {
    :dated_holiday(day, _) => [day_date(day)]
    :holiday(rule, true, _) if rule.form.sample() is not none => rule.days()
      .map(day => match day.weekday() {
        6 => days_after(day, -1)
        7 => days_after(day, 1)
        else => day
      })
    :holiday(rule, _, _) => rule.days()
    else => []
  }
}

// A drawn body that's closed through all of the last typed month never opens again.
fn put_off(day: Date, holidays: Set<Date>) -> Date {
  var later = day
  while later <= date("2029-02-28") {
    if later.weekday() <= 5 and not holidays.has(later) { return later }
    later = days_after(later, 1)
  }

  day
}

// Returns the body's lines as they're written, and as they'd be typed out.
pub fn RecurringBody.both_ways(self, body_name: Str) -> (Text, Text) {
  top =
    "body {body_name}\nnotice {@requirement}\n{if @is_complete { "complete 2027\n" } else { "" }}"
  holidays = Set.of(@lines.flat_map(line => line.holidays()))
  var written = top, typed = top
  for line in @lines {
    match line {
      :holiday(rule, wants_observed, name) => {
        is_observed = wants_observed and rule.form.sample() is not none
        written += "holiday {rule.text(if is_observed { " observed" } else { "" }, name)}\n"
        for day in rule.days() { typed += typed_holiday(day, is_observed, name) }
      }
      :meeting(rule, is_movable, name) => {
        written += "meeting {rule.text(if is_movable { " or next business day" } else { "" }, name)}\n"
        for day in rule.days() {
          if @lines.any(other => other is :cancel(off) and day_date(off) == day) { continue }
          typed += "meeting {if is_movable { put_off(day, holidays) } else { day }} {name.written}\n"
        }
      }
      :dated_holiday(day, name) | :dated_meeting(day, name) => {
        keyword = if line is :dated_holiday(_, _) { "holiday" } else { "meeting" }
        written += "{keyword} {day_date(day)} {name.written}\n"
        typed += "{keyword} {day_date(day)} {name.written}\n"
      }
      // A cancel that removes nothing would refuse the file, which other tests check.
      :cancel(day) => {
        if @lines.any(other => other is :meeting(rule, _, _) and rule.days().has(day_date(day))) {
          written += "cancel {day_date(day)}\n"
        }
      }
    }
  }

  (written, typed)
}
