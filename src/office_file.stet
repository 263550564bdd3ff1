// Reads the office's file of bodies. A `body` line begins a body, and the lines below it are its
// own:
//
//     body City Council
//     notice 3
//     holiday 2027-01-18 Martin Luther King Jr. Day
//     holiday every July 4 observed: Independence Day
//     meeting 2027-01-19 Regular session
//     meeting every second Tuesday of the month
//     cancel 2027-08-10
//     complete 2027
import time { Date, Year }
import unicode
import ./bodies { Body, MeetingLine, Requirement }
import ./calendar
import ./file_meaning as meaning
import ./holidays { Holidays }
import ./look_alikes
import ./name_rules
import ./problems { Mistake, Problem }
import ./recurrence { Days }
import ./recurring_lines

// What one line says.
type Entry = body(Text) | detail(Detail)

type Detail =
  | notice(Requirement)
  | holiday(Days, Text)
  | meeting(MeetingLine)
  | cancel(Date)
  | complete(Year)

// A body whose lines are still being read.
type Draft {
  line_number: Int,
  name: Text,
  requirement: Requirement? = none,
  holidays: Holidays = Holidays(),
  meetings: List<MeetingLine> = [],
  cancels: Map<Date, Int> = Map(),  // The number of the first line that cancels each day.
  complete_years: Set<Year> = Set(),
}

const byte_order_mark: [u8; 3] = [0xef, 0xbb, 0xbf]

// Any line may have one, since files that have been joined may each have begun with one.
fn without_byte_order_mark(line: [u8]) -> [u8] {
  claim result == meaning.without_byte_order_mark(line)

  line.strip_prefix(byte_order_mark) else line
}

// Reads a date or a recurrence. The name that may follow it is returned as it's written.
fn parse_named_days(words: [Str]) -> (Days, Text) {
  claim if succeeds {
    meaning.days_given(words.map(word => word.bytes)) == result.0
  }

  [first, ..] = words else fail Problem.bad_date
  rest = words[1..].join(" ")
  if first == "every" {
    (wording, name) = rest.cut(':')
    recurrence = recurring_lines.parse(wording.words().list())
    return (:recurring(recurrence), (name else "").trim())
  }

  date = Date.parse(first) else fail Problem.bad_date
  (:dated(date), rest)
}

spec fn says_detail(line: [u8], detail: Detail) -> Bool {
  meaning.notice_on(line) == (if detail is :notice(days) { Int(days) } else { none })
    and meaning.days_on(line, "holiday") == (if detail is :holiday(days, _) { days } else { none })
    and meaning.days_on(line, "meeting")
      == (if detail is :meeting(held) { held.days } else { none })
    and meaning.cancel_on(line) == (if detail is :cancel(date) { date } else { none })
    and meaning.complete_year_on(line) == (if detail is :complete(year) { Int(year) } else { none })
}

// Returns none for a blank line or a comment.
fn parse_line(bytes: [u8]) -> Entry? {
  claim if succeeds { (result is none) == meaning.is_ignored(bytes) }
  claim if succeeds { (result is some(:body(_))) == meaning.begins_body(bytes) }
  claim if succeeds and result is some(:body(name)) { meaning.gives_name(bytes, name) }
  claim if succeeds and result is some(:detail(detail)) { says_detail(bytes, detail) }
  claim if succeeds and result is some(:detail(_)) { meaning.is_detail(bytes) }
  claim if succeeds { not meaning.may_hide_a_day(bytes) }

  text = unicode.trim(bytes.utf8() else fail Problem.not_utf8)

  // This covers comments too, or one that ended with a lone CR would hide the line after it.
  if text.chars.any(c => c != '\t' and c.is_unsafe_to_print()) { fail Problem.control_char }
  if text.is_empty() or text.starts_with("#") { return none }

  words = text.words().list()
  match words[0] {
    "body" => :body(name_rules.body_name(words[1..].join(" ")))
    "notice" => {
      [_, number] = words else fail Problem.bad_notice
      days = number.to_int() else fail Problem.bad_notice
      :detail(:notice(Requirement.of(days) else fail Problem.bad_notice))
    }
    "holiday" => {
      (days, written) = parse_named_days(words[1..])
      name = name_rules.name_or_title(written)
      if days.is_movable() { fail Problem.bad_move }
      name_rules.refuse_hidden_observed(days, written)
      :detail(:holiday(days, name))
    }
    "meeting" => {
      (days, written) = parse_named_days(words[1..])
      title = name_rules.name_or_title(written)
      if days is :recurring(recurrence) and recurrence.is_observed { fail Problem.bad_observed }
      :detail(:meeting(MeetingLine { days, title }))
    }
    "cancel" => {
      [_, written] = words else fail Problem.bad_cancel
      :detail(:cancel(Date.parse(written) else fail Problem.bad_cancel))
    }
    "complete" => {
      [_, digits] = words else fail Problem.bad_year
      :detail(:complete(calendar.parse_year(digits) else fail Problem.bad_year))
    }
    else => fail Problem.unknown_word
  }
}

// True if the draft holds all that the section's lines say, and nothing else.
spec fn Draft.is_read_from(self, section: [[u8]]) -> Bool {
  meaning.notices_in(section) == (if @requirement is some(days) { [Int(days)] } else { [] })
    and (every date: Date { @holidays.has(date) == meaning.is_holiday_in(section, date) })
    and @meetings.map(line => line.days) == meaning.days_in(section, "meeting")
    and (every date: Date { @cancels.has(date) == meaning.cancels_in(section).has(date) })
    and (every year: Year {
      @complete_years.has(year) == meaning.complete_years_in(section).has(year)
    })
}

fn Draft.add(edit self, detail: Detail, line_number: Int) {
  match detail {
    :notice(days) => {
      if @requirement is not none { fail Problem.repeated_notice }
      @requirement = days
    }
    :holiday(days, name) => @holidays.add(days, name)
    :meeting(meeting) => @meetings.push(meeting)
    :cancel(date) => if not @cancels.has(date) { @cancels[date] = line_number }
    :complete(year) => _ = @complete_years.add(year)
  }
}

fn Draft.finish(take self) -> Body {
  claim if succeeds {
    result.name == @name
      and @requirement == result.requirement
      and identical(result.holidays, @holidays)
      and identical(result.meetings, @meetings)
      and identical(result.complete_years, @complete_years)
      and every date: Date { result.cancelled.has(date) == @cancels.has(date) }
  }

  claim if succeeds { meaning.has_no_idle_cancel(result) }

  requirement = @requirement else fail Mistake { line_number: @line_number, problem: :no_notice }

  // A cancel with the wrong date would leave the meeting that it was meant for in the list.
  var cancelled = Set<Date>()
  for date, line_number in @cancels {
    if not @meetings.any(line => line.days is :recurring(days) and days.falls_on(date)) {
      fail Mistake { line_number, problem: :idle_cancel }
    }

    _ = cancelled.add(date)
  }

  Body {
    name: @name,
    requirement,
    holidays: @holidays,
    meetings: @meetings,
    cancelled,
    complete_years: @complete_years,
  }
}

// Returns the bodies in the file's order, or fails with a Mistake.
pub fn parse(contents: [u8]) -> List<Body> {
  spec lines = meaning.lines_of(contents)

  // No line is passed over.
  claim if succeeds {
    every at in 0..lines.size { meaning.is_understood(lines, at) }
  }

  // No day in digits is taken for part of a name, unless the office has put that name in quotes.
  claim if succeeds {
    every at in 0..lines.size { not meaning.may_hide_a_day(lines[at]) }
  }

  // Each body has what its own lines say, and nothing from any other body's.
  claim if succeeds {
    result.size == meaning.sections(lines).size
      and every index, body in result { meaning.is_read_from(body, meaning.sections(lines)[index]) }
  }

  // Each cancel removes a meeting.
  claim if succeeds {
    every body in result { meaning.has_no_idle_cancel(body) }
  }

  // Each has the name on its own body line, so the clerk can't get another's days under that name.
  claim if succeeds {
    result.size == meaning.body_lines(lines).size and every index, body in result {
      meaning.gives_name(meaning.body_lines(lines)[index], body.name)
    }
  }

  var drafts = List<Draft>(), names = Set<Text>(), line_number = 0
  for written in contents.split('\n') {
    invariant 0 <= line_number <= lines.size
      and _rest.remaining() == contents.parts('\n')[line_number..]
    invariant every at in 0..line_number { meaning.is_understood(lines, at) }
    invariant every at in 0..line_number { not meaning.may_hide_a_day(lines[at]) }
    invariant drafts.size == meaning.sections(lines[..line_number]).size
    invariant every index, draft in drafts {
      draft.is_read_from(meaning.sections(lines[..line_number])[index])
    }

    invariant drafts.size == meaning.body_lines(lines[..line_number]).size
    invariant every index, draft in drafts {
      meaning.gives_name(meaning.body_lines(lines[..line_number])[index], draft.name)
    }

    line = without_byte_order_mark(written)
    prove line == lines[line_number]
    line_number += 1
    {
      match parse_line(line) {
        none => {}
        some(:body(name)) => {
          if not names.add(look_alikes.name_key(name)) { fail Problem.repeated_name }
          drafts.push(Draft { line_number, name })
        }
        some(:detail(detail)) => {
          spec last = drafts.size - 1
          edit draft = drafts.last() else fail Problem.before_any_body
          spec section = meaning.sections(lines[..line_number - 1])[last]
          prove meaning.is_detail(line)  // This makes the next step quick.
          prove meaning.is_understood(lines, line_number - 1)
          prove draft.is_read_from(section)
          prove meaning.days_in(section + [line], "meeting")
            == meaning.days_in(section, "meeting")
              + if detail is :meeting(held) { [held.days] } else { [] }
          prove meaning.complete_years_in(section + [line])
            == meaning.complete_years_in(section)
              + if detail is :complete(year) { [Int(year)] } else { [] }
          prove meaning.days_in(section + [line], "holiday")
            == meaning.days_in(section, "holiday")
              + if detail is :holiday(days, _) { [days] } else { [] }

          // Without these two, the last step needs a long search.
          prove meaning.notices_in(section + [line])
            == meaning.notices_in(section) + if detail is :notice(days) { [Int(days)] } else { [] }
          prove meaning.cancels_in(section + [line])
            == meaning.cancels_in(section) + if detail is :cancel(date) { [date] } else { [] }
          draft.add(detail, line_number)
          prove every date: Date {
            draft.holidays.has(date) == meaning.is_holiday_in(section + [line], date)
          }

          prove draft.is_read_from(section + [line])
        }
      }
    } catch problem {
      fail Mistake { line_number, problem }
    }
  }

  // The drafts are moved, since a large office's lines take most of the memory.
  var bodies = List<Body>()
  for draft in take drafts { bodies.push(draft.finish()) }
  bodies
}
