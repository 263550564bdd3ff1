// Reads the office's file of bodies. A `body` line begins a body, and the lines below it are its
// own:
//
//     body City Council
//     notice 3
//     holiday 2027-01-18 Martin Luther King Jr. Day
//     holiday every July 4 observed: Independence Day
//     meeting 2027-01-19 Regular session
//     meeting every second Tuesday of the month
//     cancel 2027-08-10
//     complete 2027
import ./bodies { Body }
import ./drafts { Draft }
import ./entries
import ./file_meaning as meaning
import ./look_alikes
import ./problems { Mistake, Problem }

const byte_order_mark: [u8; 3] = [0xef, 0xbb, 0xbf]

// Any line may have one, since files that have been joined may each have begun with one.
fn without_byte_order_mark(line: [u8]) -> [u8] {
  claim result == meaning.without_byte_order_mark(line)

  line.strip_prefix(byte_order_mark) else line
}

// True if each body line has a draft, with that line's name and what the lines below it say.
spec fn are_read_from(drafts: [Draft], lines: [[u8]]) -> Bool {
  drafts.size == meaning.sections(lines).size
    and drafts.size == meaning.body_lines(lines).size
    and every index, draft in drafts {
      draft.is_read_from(meaning.sections(lines)[index])
        and meaning.gives_name(meaning.body_lines(lines)[index], draft.name)
    }
}

// A body line begins a draft, and a detail goes into the latest one. `names` has the key of each
// body's name so far, and `above` has the lines so far.
fn add_line(
  edit drafts: List<Draft>,
  edit names: Set<Text>,
  line: [u8],
  line_number: Int,
  above: ProofOnly<[[u8]]>,
) {
  proved require are_read_from(drafts, above)
  claim if succeeds { are_read_from(drafts, above + [line]) }
  claim if succeeds {
    meaning.is_ignored(line)
      or meaning.begins_body(line)
      or meaning.is_detail(line) and (old drafts).size > 0
  }

  claim if succeeds { not meaning.may_hide_a_day(line) }

  match entries.parse_line(line) {
    none => {}
    some(:body(name)) => {
      if not names.add(look_alikes.name_key(name)) { fail Problem.repeated_name }
      drafts.push(Draft(name, line_number))
    }
    some(:detail(detail)) => {
      spec sections = meaning.sections(above)
      edit draft = drafts.last() else fail Problem.before_any_body
      draft.add(detail, line_number, proof_only(sections[sections.size - 1]), proof_only(line))
    }
  }
}

// Returns the bodies in the file's order, or fails with a Mistake.
pub fn parse(contents: [u8]) -> List<Body> {
  spec lines = meaning.lines_of(contents)

  // No line is passed over.
  claim if succeeds {
    every at in 0..lines.size { meaning.is_understood(lines, at) }
  }

  // No day in digits is taken for part of a name, unless the office has put that name in quotes.
  claim if succeeds {
    every at in 0..lines.size { not meaning.may_hide_a_day(lines[at]) }
  }

  // Each body has what its own lines say, and nothing from any other body's.
  claim if succeeds {
    result.size == meaning.sections(lines).size
      and every index, body in result { meaning.is_read_from(body, meaning.sections(lines)[index]) }
  }

  // Each cancel removes a meeting.
  claim if succeeds {
    every body in result { meaning.has_no_idle_cancel(body) }
  }

  // Each has the name on its own body line, so the clerk can't get another's days under that name.
  claim if succeeds {
    result.size == meaning.body_lines(lines).size and every index, body in result {
      meaning.gives_name(meaning.body_lines(lines)[index], body.name)
    }
  }

  var drafts = List<Draft>(), names = Set<Text>(), line_number = 0
  for written in contents.split('\n') {
    invariant 0 <= line_number <= lines.size
      and _rest.remaining() == contents.parts('\n')[line_number..]
    invariant every at in 0..line_number { meaning.is_understood(lines, at) }
    invariant every at in 0..line_number { not meaning.may_hide_a_day(lines[at]) }
    invariant are_read_from(drafts, lines[..line_number])

    line = without_byte_order_mark(written)
    prove line == lines[line_number]
    spec above = lines[..line_number]
    line_number += 1
    add_line(edit drafts, edit names, line, line_number, proof_only(above)) catch problem {
      fail Mistake { line_number, problem }
    }
  }

  // The drafts are moved, since a large office's lines take most of the memory.
  var bodies = List<Body>()
  for draft in take drafts { bodies.push(draft.finish()) }
  bodies
}
