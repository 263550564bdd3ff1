// Reads the office's file of bodies. A `body` line begins a body, and the lines below it are its
// own:
//
//     body City Council
//     notice 3
//     holiday 2027-01-18 Martin Luther King Jr. Day
//     meeting 2027-01-19 Regular session
import time { Date }
import unicode
import ./bodies { Body, Meeting, Requirement }
import ./stray_dates

pub table Problem | message: Str {
  not_utf8        | "the line isn't UTF-8"
  control_char    | "the line has a control character"
  unknown_word    | "a line has to begin with body, notice, holiday, meeting or #"
  before_any_body | "there has to be a body line above this one"
  no_name         | "the body has no name"
  repeated_name   | "another body has this name"
  no_notice       | "the body has no notice line"
  repeated_notice | "the body already has a notice line"
  bad_notice      | "expected a number of business days, 1 or more"
  bad_date        | "expected a real date, written like 2027-01-18"
  second_date     | "each date needs a line of its own"
  second_day      | "the name begins like another day: give each date a line, or reword the name"
}

pub data Mistake { line_number: Int, problem: Problem }

// What one line says.
type Entry = body(Text) | detail(Detail)
type Detail = notice(Requirement) | holiday(Date, Text) | meeting(Meeting)

// A body whose lines are still being read.
type Draft {
  line_number: Int,
  name: Text,
  requirement: Requirement? = none,
  holidays: Map<Date, Text> = Map(),
  meetings: List<Meeting> = [],
}

const byte_order_mark: [u8; 3] = [0xef, 0xbb, 0xbf]

// Reads a date, and the name that may follow it.
fn parse_named_date(text: Str) -> (Date, Text) {
  (first, rest) = text.cut(' ')
  date = Date.parse(first) else fail Problem.bad_date
  name = rest else ""

  // Otherwise "2027-12-24 to 2027-12-31" would quietly be one day with an odd name.
  if stray_dates.has_full_date(name) { fail Problem.second_date }
  if stray_dates.continues_date(name) { fail Problem.second_day }
  (date, name)
}

// Returns none for a blank line or a comment.
fn parse_line(bytes: [u8]) -> Entry? {
  text = unicode.trim(bytes.utf8() else fail Problem.not_utf8)

  // This covers comments too, or one that ended with a lone CR would hide the line after it.
  if text.chars.any(c => c != '\t' and c.is_unsafe_to_print()) { fail Problem.control_char }
  if text.is_empty() or text.starts_with("#") { return none }

  words = text.words().list()
  rest = words[1..].join(" ")
  match words[0] {
    "body" => {
      if rest.is_empty() { fail Problem.no_name }

      // Otherwise a holiday that was run into this line would become part of the name.
      if stray_dates.has_full_date(rest) { fail Problem.second_date }
      :body(unicode.trim(rest))
    }
    "notice" => {
      days = rest.to_int() else fail Problem.bad_notice
      :detail(:notice(Requirement.of(days) else fail Problem.bad_notice))
    }
    "holiday" => {
      (date, name) = parse_named_date(rest)

      // "2027-11-25 26" is two days. But a meeting's title may well begin with an hour or an
      // address.
      if stray_dates.is_day_number(name.cut(' ').0) { fail Problem.second_day }
      :detail(:holiday(date, name))
    }
    "meeting" => {
      (date, title) = parse_named_date(rest)
      :detail(:meeting(Meeting { date, title }))
    }
    else => fail Problem.unknown_word
  }
}

fn Draft.add(edit self, detail: Detail) {
  match detail {
    :notice(days) => {
      if @requirement is not none { fail Problem.repeated_notice }
      @requirement = days
    }
    :holiday(date, name) => {
      // Two holidays can fall on one day.
      edit names = @holidays.get_or_insert(date, "")
      if not names.is_empty() and not name.is_empty() { names += "; " }
      names += name
    }
    :meeting(meeting) => @meetings.push(meeting)
  }
}

fn Draft.finish(self) -> Body {
  requirement = @requirement else fail Mistake { line_number: @line_number, problem: :no_notice }
  Body { name: @name, requirement, holidays: @holidays, meetings: @meetings }
}

// A no-break space looks like any other, so the clerk couldn't tell such names apart in a list.
fn name_key(name: Str) -> Text { unicode.name_key(unicode.words(name).join(" ")) }

// Returns the bodies in the file's order, or fails with a Mistake.
pub fn parse(contents: [u8]) -> List<Body> {
  var drafts = List<Draft>(), names = Set<Text>(), line_number = 0
  for line in (contents.strip_prefix(byte_order_mark) else contents).split('\n') {
    line_number += 1
    {
      match parse_line(line) {
        none => {}
        some(:body(name)) => {
          if not names.add(name_key(name)) { fail Problem.repeated_name }
          drafts.push(Draft { line_number, name })
        }
        some(:detail(detail)) => {
          edit draft = drafts.last() else fail Problem.before_any_body
          draft.add(detail)
        }
      }
    } catch problem {
      fail Mistake { line_number, problem }
    }
  }

  drafts.map(draft => draft.finish())
}
