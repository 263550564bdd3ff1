// Reads the office's file of bodies. A `body` line begins a body, and the lines below it are its
// own:
//
//     body City Council
//     notice 3
//     holiday 2027-01-18 Martin Luther King Jr. Day
//     holiday every July 4 observed: Independence Day
//     meeting 2027-01-19 Regular session
//     meeting every second Tuesday of the month
//     cancel 2027-08-10
//     complete 2027
import time { Date }
import ./bodies { Body }
import ./drafts { Draft }
import ./entries
import ./file_meaning as meaning
import ./look_alikes
import ./problems { Mistake, Problem }

const byte_order_mark: [u8; 3] = [0xef, 0xbb, 0xbf]

// Any line may have one, since files that have been joined may each have begun with one.
fn without_byte_order_mark(line: [u8]) -> [u8] {
  claim result == meaning.without_byte_order_mark(line)

  line.strip_prefix(byte_order_mark) else line
}

// Returns the bodies in the file's order, or fails with a Mistake.
pub fn parse(contents: [u8]) -> List<Body> {
  spec lines = meaning.lines_of(contents)

  // No line is passed over.
  claim if succeeds {
    every at in 0..lines.size { meaning.is_understood(lines, at) }
  }

  // No day in digits is taken for part of a name, unless the office has put that name in quotes.
  claim if succeeds {
    every at in 0..lines.size { not meaning.may_hide_a_day(lines[at]) }
  }

  // Each body has what its own lines say, and nothing from any other body's.
  claim if succeeds {
    result.size == meaning.sections(lines).size
      and every index, body in result { meaning.is_read_from(body, meaning.sections(lines)[index]) }
  }

  // Each cancel removes a meeting.
  claim if succeeds {
    every body in result { meaning.has_no_idle_cancel(body) }
  }

  // Each has the name on its own body line, so the clerk can't get another's days under that name.
  claim if succeeds {
    result.size == meaning.body_lines(lines).size and every index, body in result {
      meaning.gives_name(meaning.body_lines(lines)[index], body.name)
    }
  }

  var drafts = List<Draft>(), names = Set<Text>(), line_number = 0
  for written in contents.split('\n') {
    invariant 0 <= line_number <= lines.size
      and _rest.remaining() == contents.parts('\n')[line_number..]
    invariant every at in 0..line_number { meaning.is_understood(lines, at) }
    invariant every at in 0..line_number { not meaning.may_hide_a_day(lines[at]) }
    invariant drafts.size == meaning.sections(lines[..line_number]).size
    invariant every index, draft in drafts {
      draft.is_read_from(meaning.sections(lines[..line_number])[index])
    }

    invariant drafts.size == meaning.body_lines(lines[..line_number]).size
    invariant every index, draft in drafts {
      meaning.gives_name(meaning.body_lines(lines[..line_number])[index], draft.name)
    }

    line = without_byte_order_mark(written)
    prove line == lines[line_number]
    line_number += 1
    {
      match entries.parse_line(line) {
        none => {}
        some(:body(name)) => {
          if not names.add(look_alikes.name_key(name)) { fail Problem.repeated_name }
          drafts.push(Draft(name, line_number))
        }
        some(:detail(detail)) => {
          spec last = drafts.size - 1
          edit draft = drafts.last() else fail Problem.before_any_body
          spec section = meaning.sections(lines[..line_number - 1])[last]
          prove meaning.is_detail(line)  // This makes the next step quick.
          prove meaning.is_understood(lines, line_number - 1)
          prove draft.is_read_from(section)
          prove meaning.days_in(section + [line], "meeting")
            == meaning.days_in(section, "meeting")
              + if detail is :meeting(held) { [held.days] } else { [] }
          prove meaning.complete_years_in(section + [line])
            == meaning.complete_years_in(section)
              + if detail is :complete(year) { [Int(year)] } else { [] }
          prove meaning.days_in(section + [line], "holiday")
            == meaning.days_in(section, "holiday")
              + if detail is :holiday(days, _) { [days] } else { [] }

          // Without these two, the last step needs a long search.
          prove meaning.notices_in(section + [line])
            == meaning.notices_in(section) + if detail is :notice(days) { [Int(days)] } else { [] }
          prove meaning.cancels_in(section + [line])
            == meaning.cancels_in(section) + if detail is :cancel(date) { [date] } else { [] }
          draft.add(detail, line_number)
          prove every date: Date {
            draft.holidays.has(date) == meaning.is_holiday_in(section + [line], date)
          }

          prove draft.is_read_from(section + [line])
        }
      }
    } catch problem {
      fail Mistake { line_number, problem }
    }
  }

  // The drafts are moved, since a large office's lines take most of the memory.
  var bodies = List<Body>()
  for draft in take drafts { bodies.push(draft.finish()) }
  bodies
}
