// The conversation with the clerk: find a body, pick it, and give the date of its meeting, or a
// year whose holidays to list. Or give a month, to check all of its meetings.
import time { Date, Year, YearMonth }
import unicode
import extra/fuzzy
import ./bodies { Body }
import ./calendar
import ./deadlines
import ./look_alikes
import ./meetings { Meeting }
import ./report
import ./schedule
import ./wording

// What the clerk is being asked for. The numbers are positions in the list of bodies.
pub type Question = search | pick(List<Size>) | meeting_date(Size)

// The lines to print in answer to one that was typed, and what to ask after them.
pub data Reply { lines: List<Text> = [], next: Question }

pub fn Question.prompt(self, bodies: [Body]) -> Text {
  claim result == wording.prompt(bodies, self)

  match self {
    :search => "Type part of a body's name, a month (YYYY-MM) to check, or quit:"
    :pick(_) => "Pick a number, or search again:"
    :meeting_date(body) => "Meeting date for {bodies[body].name} (YYYY-MM-DD):"
  }
}

// Even a single match has to be picked, since a fuzzy match may not be the body that was meant.
fn search(bodies: [Body], typed: Str) -> Reply {
  claim result.next is :search or is_menu(result, bodies)

  // A key is in lower case. A capital letter would make the query match case.
  typed_key = look_alikes.name_key(typed)
  keys = bodies.map(body => look_alikes.name_key(body.name))
  var matches = fuzzy.query(typed_key).best_match_indexes(keys, bodies.size)

  // A fuzzy match ignores accents and the order of words, so another name can score as well.
  if keys.find(typed_key) is some(named) {
    matches.retain(body => body != named)
    matches.insert(0, named)
  }

  if matches.is_empty() {
    return Reply { lines: ["No body matches that."], next: :search }
  }

  var lines = List<Text>()
  for index, body in matches { lines.push("  {index + 1}. {bodies[body].name}") }
  Reply { lines, next: :pick(matches) }
}

// Tells a pick from a new search, while a list is waiting. Any whole number is a pick, even one
// that's negative or too large for an Int, so the clerk is told that the list doesn't have it.
fn is_number(typed: Str) -> Bool {
  digits = typed.strip_prefix("-") else typed.trim_prefix("+")
  not digits.is_empty() and digits.bytes.all(byte => byte.is_digit())
}

fn pick(matches: [Size], typed: Str) -> Reply {
  if typed.to_int() is some(number) and 1 <= number <= matches.size {
    return Reply { next: :meeting_date(matches[number - 1]) }
  }

  Reply { lines: ["The list has no number {typed}."], next: :pick(matches) }
}

fn give_deadline(bodies: [Body], picked: Size, typed: Str) -> Reply {
  date = Date.parse(typed) else return Reply {
    lines: ["That isn't a real date like 2027-01-19. An empty line goes back."],
    next: :meeting_date(picked),
  }

  body = bodies[picked]
  Reply {
    lines: report.deadline_lines(body, Meeting { date }, deadlines.deadline(body, date)) + [""],
    next: :search,
  }
}

spec fn year_asked_for(typed: [u8]) -> Year? {
  words = typed.word_list()
  if words.size != 2 or words[0] != "holidays" or words[1].size != 4 { return none }
  Year.of(try words[1].parse_digits(10))
}

// Reads a line such as "holidays 2027".
fn parse_holidays_year(typed: Str) -> Year? {
  claim result == year_asked_for(typed)

  ["holidays", digits] = typed.words().list() else return none
  calendar.parse_year(digits)
}

fn list_holidays(body: Body, year: Year) -> Reply {
  Reply { lines: report.year_lines(body, year, body.holidays.in_year(year)) + [""], next: :search }
}

fn check_month(bodies: [Body], month: YearMonth) -> Reply {
  var lines = report.month_lines(bodies, month, schedule.check(bodies, month))
  if month.plus_months(1) is some(next) {
    lines.append(report.look_ahead_lines(next, schedule.first_due(bodies, next)))
  }

  Reply { lines, next: :search }
}

// True if the reply prints a list, and each of its numbers will pick the body that's named beside
// it.
spec fn is_menu(reply: Reply, bodies: [Body]) -> Bool {
  reply.next is :pick(matches)
    and reply.lines.size == matches.size
    and every index, body in matches {
      body < bodies.size
        and reply.lines[index] == "  " + signed_decimal(index + 1) + ". " + bodies[body].name
    }
}

// True if what's typed has no other meaning at this question.
spec fn is_search(asked: Question, typed: Str) -> Bool {
  not typed.equals_no_case_ascii("quit")
    and YearMonth.parse(typed) is none
    and (asked is :search or asked is :pick(_) and not typed.is_empty() and not is_number(typed))
}

// The body at the place that's typed, if a list is waiting and has that number.
spec fn body_picked(asked: Question, typed: Str) -> Size? {
  :pick(matches) = asked else return none
  number = try typed.to_int()
  if 1 <= number <= matches.size { matches[number - 1] } else { none }
}

spec fn prints(reply: Reply?, lines: [[u8]]) -> Bool {
  reply is some(given) and given.lines.map(line => line.bytes) == lines
}

// Returns none if the clerk has finished.
pub fn Question.answer(self, bodies: [Body], line: Str) -> Reply? {
  spec said = unicode.trim(line)

  // A list can only be picked from if this reply prints it, or it was already waiting for a pick.
  claim if result is some(reply) and reply.next is :pick(_) {
    is_menu(reply, bodies) or reply.next == self and is_number(said)
  }

  // A number in the list picks the body at that place, and nothing else ever picks a body.
  claim if body_picked(self, said) is some(picked) {
    result is some(reply) and reply.next == :meeting_date(picked)
  }

  claim if result is some(reply) and reply.next is :meeting_date(_) {
    reply.next == self or body_picked(self, said) is not none
  }

  // A search for a body's whole name lists the body of that name first.
  claim if is_search(self, said) {
    every body in bodies {
      if look_alikes.name_key(body.name) == look_alikes.name_key(said) {
        result is some(reply)
          and is_menu(reply, bodies)
          and reply.next is :pick([first, ..])
          and look_alikes.name_key(bodies[first].name) == look_alikes.name_key(body.name)
      }
    }
  }

  // A date gets the deadline of the body that was picked, for that date.
  claim if self is :meeting_date(picked) and Date.parse(said) is some(date) {
    bodies.get(picked) is some(body)
      and prints(
        result,
        wording.answer(body, Meeting { date }, deadlines.deadline(body, date)) + [""],
      )
  }

  // A year gets the list of the body that was picked, for that year.
  claim if self is :meeting_date(picked) and year_asked_for(said) is some(year) {
    bodies.get(picked) is some(body)
      and prints(result, wording.year_answer(body, year, body.holidays.in_year(year)) + [""])
      and result?.next == :search
  }

  // Anything else that's typed for a date gets no deadline, only a complaint or a way back.
  claim if self is :meeting_date(_) and Date.parse(said) is none and year_asked_for(said) is none {
    if result is some(reply) {
      reply.lines.is_empty() or reply.next == self and prints(reply, [wording.not_a_date()])
    }
  }

  // A month gets the check of that month, unless a date is being asked for. It ends with a warning
  // exactly when the next month's check has a deadline before that month's first day.
  claim if self is not :meeting_date(_) and YearMonth.parse(said) is some(month) {
    prints(
      result,
      wording.month_answer(bodies, month, schedule.check(bodies, month))
        + if month.plus_months(1) is some(next) {
          wording.look_ahead(next, schedule.first_due(bodies, next))
        } else {
          []
        },
    )
  }

  typed = unicode.trim(line)
  if typed.equals_no_case_ascii("quit") { return none }
  if typed.is_empty() and self is not :search { return Reply { next: :search } }

  match self {
    :pick(matches) if is_number(typed) => pick(matches, typed)
    :search | :pick(_) if YearMonth.parse(typed) is some(month) => check_month(bodies, month)
    :search | :pick(_) => search(bodies, typed)
    :meeting_date(picked) => match parse_holidays_year(typed) {
      some(year) => list_holidays(bodies[picked], year)
      none => give_deadline(bodies, picked, typed)
    }
  }
}
