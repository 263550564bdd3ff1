// Reads one line of the office's file, by itself.
import time { Date, Year }
import unicode
import ./bodies { MeetingLine, Requirement }
import ./calendar
import ./file_meaning as meaning
import ./name_rules
import ./problems { Problem }
import ./recurrence { Days }
import ./recurring_lines

// What one line says.
pub type Entry = body(Text) | detail(Detail)

pub type Detail =
  | notice(Requirement)
  | holiday(Days, Text)
  | meeting(MeetingLine)
  | cancel(Date)
  | complete(Year)

// True if the line says this detail, and no other.
pub spec fn says_detail(line: [u8], detail: Detail) -> Bool {
  meaning.notice_on(line) == (if detail is :notice(days) { Int(days) } else { none })
    and meaning.days_on(line, "holiday") == (if detail is :holiday(days, _) { days } else { none })
    and meaning.days_on(line, "meeting")
      == (if detail is :meeting(held) { held.days } else { none })
    and meaning.cancel_on(line) == (if detail is :cancel(date) { date } else { none })
    and meaning.complete_year_on(line) == (if detail is :complete(year) { Int(year) } else { none })
}

// Reads a date or a recurrence. The name that may follow it is returned as it's written.
fn parse_named_days(words: [Str]) -> (Days, Text) {
  claim if succeeds {
    meaning.days_given(words.map(word => word.bytes)) == result.0
  }

  [first, ..] = words else fail Problem.bad_date
  rest = words[1..].join(" ")
  if first == "every" {
    (wording, name) = rest.cut(':')
    recurrence = recurring_lines.parse(wording.words().list())
    return (:recurring(recurrence), (name else "").trim())
  }

  date = Date.parse(first) else fail Problem.bad_date
  (:dated(date), rest)
}

// Returns none for a blank line or a comment.
pub fn parse_line(bytes: [u8]) -> Entry? {
  claim if succeeds { (result is none) == meaning.is_ignored(bytes) }
  claim if succeeds { (result is some(:body(_))) == meaning.begins_body(bytes) }
  claim if succeeds and result is some(:body(name)) { meaning.gives_name(bytes, name) }
  claim if succeeds and result is some(:detail(detail)) { says_detail(bytes, detail) }
  claim if succeeds and result is some(:detail(_)) { meaning.is_detail(bytes) }
  claim if succeeds { not meaning.may_hide_a_day(bytes) }

  text = unicode.trim(bytes.utf8() else fail Problem.not_utf8)

  // This covers comments too, or one that ended with a lone CR would hide the line after it.
  if text.chars.any(c => c != '\t' and c.is_unsafe_to_print()) { fail Problem.control_char }
  if text.is_empty() or text.starts_with("#") { return none }

  words = text.words().list()
  match words[0] {
    "body" => :body(name_rules.body_name(words[1..].join(" ")))
    "notice" => {
      [_, number] = words else fail Problem.bad_notice
      days = number.to_int() else fail Problem.bad_notice
      :detail(:notice(Requirement.of(days) else fail Problem.bad_notice))
    }
    "holiday" => {
      (days, written) = parse_named_days(words[1..])
      name = name_rules.name_or_title(written)
      if days.is_movable() { fail Problem.bad_move }
      name_rules.refuse_hidden_observed(days, written)
      :detail(:holiday(days, name))
    }
    "meeting" => {
      (days, written) = parse_named_days(words[1..])
      title = name_rules.name_or_title(written)
      if days is :recurring(recurrence) and recurrence.is_observed { fail Problem.bad_observed }
      :detail(:meeting(MeetingLine { days, title }))
    }
    "cancel" => {
      [_, written] = words else fail Problem.bad_cancel
      :detail(:cancel(Date.parse(written) else fail Problem.bad_cancel))
    }
    "complete" => {
      [_, digits] = words else fail Problem.bad_year
      :detail(:complete(calendar.parse_year(digits) else fail Problem.bad_year))
    }
    else => fail Problem.unknown_word
  }
}
