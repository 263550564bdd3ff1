import unicode
import ./bodies { MeetingLine, Requirement }
import ./drawn_offices { DrawnOffice, file_lines, meant_bodies }
import ./helpers { FewDays, date, dated_holidays }
import ./holidays { Holidays }
import ./meetings { Meeting }

// A whole body, for a test to put its own lines below.
pub const opening = "body A\nnotice 1\n"

pub fn body_with(lines: Str) -> Body { parse("{opening}{lines}")[0] }

pub fn mistake(contents: [u8]) -> (Int, Problem)? {
  _ = parse(contents) catch e { return (e.line_number, e.problem) }
  none
}

// Returns what's wrong with a line that's below the opening, and checks that it's the one blamed.
pub fn problem_in(line: [u8]) -> Problem? {
  (line_number, problem) = try mistake(concat([opening, line]))
  expect line_number == 3
  problem
}

pub fn only_holiday(day: Str, name: Str) -> Holidays { dated_holidays([(date(day), copy name)]) }

fn is_ignored(line: Str) -> Bool {
  unicode.trim(line) == "" or unicode.trim(line).starts_with("#")
}

// Counts the lines that were taken, where no body has more than one holiday.
fn day_count(bodies: [Body]) -> Int {
  bodies.sum(body => Int(body.holidays != Holidays()) + body.meetings.size)
}

test "each body gets the lines below it" {
  contents = """
    # The county's bodies
    body City Council
    holiday 2027-01-18 King Day
    notice 3

    body Water Board
      notice 10
      holiday 2027-02-15
    """
  expect parse(contents) == [
    Body {
      name: "City Council",
      requirement: 3,
      holidays: dated_holidays([(date("2027-01-18"), "King Day")]),
    },
    Body {
      name: "Water Board",
      requirement: 10,
      holidays: dated_holidays([(date("2027-02-15"), "")]),
    },
  ]
}

test "a byte-order mark, CR LF, tabs and extra spaces make no difference" {
  expect parse("\u{feff}body\tCity   Council \r\n\r\nnotice  3\r\n")
    == [Body { name: "City Council", requirement: 3 }]
}

test "two holidays on one day keep both names" {
  body = body_with("holiday 2025-01-20 King Day\nholiday 2025-01-20 Inauguration")
  expect body.holidays == only_holiday("2025-01-20", "King Day; Inauguration")
}

test "a mistake in a body's name or place is reported with its line" {
  expect mistake("body") == (1, :no_name)
  expect mistake("\nholiday 2027-01-18\nbody A\nnotice 1") == (2, :before_any_body)
  expect mistake("body École\nnotice 1\nbody école\nnotice 2") == (3, :repeated_name)
  expect mistake("body A\nbody B\nnotice 1") == (1, :no_notice)
  expect problem_in("body B") == :no_notice
  expect problem_in("notice 1") == :repeated_notice
}

test "a requirement is a whole number, 1 or more" {
  days = each("", "0", "-1", "2.5", "48 hours", "9223372036854775808")
  expect mistake("body A\nnotice {days}") == (2, :bad_notice)
}

test "a holiday that can't be read is never passed over" {
  expect problem_in("holliday 2027-01-18") == :unknown_word
  expect problem_in("holiday") == :bad_date
  expect problem_in("holiday 2027-02-29") == :bad_date
  expect problem_in("holiday 1/18/2027") == :bad_date
  expect problem_in("holiday 2027-12-24 to 2027-12-31") == :unquoted_digit
  expect problem_in("holiday 2027-12-24 2027-12-27") == :unquoted_digit
  expect problem_in("# Winter\rholiday 2027-01-18") == :control_char
  expect problem_in(concat(["holiday 2027-01-18 ", [0xe9]])) == :not_utf8
}

test "a body's meetings are read, with or without a title" {
  body = body_with("meeting 2027-01-19 Budget hearing\nmeeting 2027-01-05")
  expect body.meetings == [
    MeetingLine { days: :dated(date("2027-01-19")), title: "Budget hearing" },
    MeetingLine { days: :dated(date("2027-01-05")) },
  ]
  expect problem_in("meeting 2027-01-32") == :bad_date
  expect problem_in("meeting 2027-01-05 and 2027-01-19") == :unquoted_digit
}

test "a recurring line's name follows the first colon, and is read like a dated line's" {
  (written, name) = each(
    ("", ""),
    (":", ""),
    (":Eve", "Eve"),
    (" :  Winter \t closure", "Winter closure"),
    (": Closed: snow", "Closed: snow"),
    (": \"observed\"", "observed"),
    (": “Open 9:00 until 2027-01-01”", "Open 9:00 until 2027-01-01"),
    (": \"\"", ""),
  )
  line = "every December 24{written}"
  body = body_with("holiday {line}\nmeeting {line}")
  expect body.holidays.get(date("2027-12-24")) == name
  expect body.meetings.map(meeting => copy meeting.title) == [name]
  expect body.complete_years.is_empty()
}

test "a mistake in a recurring line is reported with its line" {
  keyword = each("holiday", "meeting")
  expect problem_in("{keyword} every") == :bad_recurrence
  expect problem_in("{keyword} every : Monday") == :bad_recurrence
  expect problem_in("{keyword} every Monday Budget") == :bad_recurrence
  expect problem_in("{keyword} every second Tuesday of the month and fourth Tuesday of the month")
    == :bad_recurrence
  expect problem_in("{keyword} Every Monday") == :bad_date
  expect problem_in("{keyword} every April 31") == :no_such_day
  expect problem_in("{keyword} every Monday from 2027-03-02 until 2027-03-01") == :until_too_early
  expect problem_in("{keyword} every Monday: Budget until 2027-06-28") == :unquoted_digit
  expect problem_in("{keyword} every December 24: Closed through Dec 28") == :unquoted_digit
}

test "a meeting can't be observed" {
  expect problem_in("meeting every July 4 observed") == :bad_observed
}

test "a holiday can't be moved, and a meeting that moves can't be observed" {
  expect problem_in("holiday every July 4 {each("", "observed ")}or next business day: Fair")
    == :bad_move
  expect problem_in("meeting every July 4 observed or next business day") == :bad_observed
}

test "after a colon or a date, or next business day is only part of a name" {
  days = each("every December 25:", "2027-12-25")
  name = each("or next business day", "Fair meeting every Monday or next business day")
  body = body_with("holiday {days} {name}\nmeeting {days} {name}")
  expect body.holidays.get(date("2027-12-25")) == name
  expect meetings.in_month(body, date("2027-12-25").year_month())
    == [Meeting { date: date("2027-12-25"), title: name }]
}

test "a cancel line may be anywhere among its body's lines, and may be repeated" {
  cancel = "cancel 2027-08-10"
  mondays = "body B\nnotice 1\nmeeting every Monday"
  bodies = parse("body A\n{cancel}\nmeeting every Tuesday\n{cancel}\nnotice 1\n{mondays}")
  expect bodies.map(body => body.cancelled.keys()) == [[date("2027-08-10")], []]
  expect mistake("{cancel}\nbody A\nnotice 1\nmeeting every Tuesday") == (1, :before_any_body)
}

test "a cancel line has one date, and nothing else" {
  rest = each("", "2027-02-30", "2027-08-10 Budget", "2027-08-10 2027-08-17", "every Tuesday")
  expect mistake("{opening}meeting every Tuesday\ncancel {rest}") == (4, :bad_cancel)
}

test "a cancel that removes no meeting is refused at the first such line" {
  other = each(
    "meeting 2027-08-10",
    "holiday every Tuesday",
    "meeting every Tuesday until 2027-08-09",
    "body B\nnotice 1\nmeeting every Tuesday",
  )
  cancels = ["09", "10", "04", "10"].map(day => "cancel 2027-08-{day}\n").join("")
  expect mistake("{opening}meeting every Monday\n{cancels}{other}") == (5, :idle_cancel)
}

test "a complete line may be anywhere among its body's lines, and may be repeated" {
  contents = """
    body A
    complete 2028
    notice 1
    complete 2027
    complete 2028
    body B
    notice 1
    body C
    notice 1
    complete 0000
    complete 9999
    """
  bodies = parse(contents)
  expect bodies.map(body => body.complete_years.keys().sorted()) == [[2027, 2028], [], [0, 9999]]
  expect mistake("complete 2027\nbody A\nnotice 1") == (1, :before_any_body)
}

test "a complete line has one year of exactly four digits, and nothing else" {
  rest = each(
    "",
    "27",
    "202",
    "02027",
    "20270",
    "+027",
    "-027",
    "+2027",
    "20x7",
    "2_27",
    "20é",
    "２０２７",
    "2027 2028",
    "2027-2028",
    "2027-01-01",
    "2027.",
    "2027 # so far",
    "\"2027\"",
  )
  expect problem_in("complete {rest}") == :bad_year
}

test "a body is read with its own requirement and holidays, and no others" (
  written: List<(Requirement, List<FewDays>)>,
) {
  var contents = "", expected = List<Body>()
  for index, (requirement, days) in written {
    contents += "body Board {index}\nnotice {requirement}\n"
    for day in days { contents += "holiday 2027-03-0{day}\n" }
    holidays = dated_holidays(days.map(day => (date("2027-03-0{day}"), copy "")))
    expected.push(Body { name: "Board {index}", requirement, holidays })
  }

  expect parse(contents) == expected
}

test "each body is read as it was written, whatever the order and layout of its lines" (
  office: DrawnOffice,
  has_mark: Bool,
  has_last_newline: Bool,
) {
  start = if has_mark { "\u{feff}" } else { "" }
  end = if has_last_newline { "\n" } else { "" }
  expect parse("{start}{file_lines(office).join("\n")}{end}") == meant_bodies(office)
}

test "a byte-order mark at the start of any line changes nothing, even if there's a mistake" (
  office: DrawnOffice,
  marked: List<u8>,
) {
  lines = file_lines(office) + [""]
  var contents = ""
  for at, line in lines {
    mark = if marked.any(number => Int(number) % lines.size == at) { "\u{feff}" } else { "" }
    contents += "{mark}{line}\n"
  }

  expect parse(contents) == meant_bodies(office)
  expect mistake("{contents}\u{feff}holiday 2027-02-29") == (lines.size + 1, :bad_date)
}

test "only one mark is passed over, and only at the very start of a line" {
  above = each("", opening)
  start = each("\u{feff}\u{feff}", " \u{feff}")
  expect mistake("{above}{start}body B\nnotice 1") == (above.count("\n") + 1, :unknown_word)
}

table BadLine  | text: Str                                | problem: Problem {
  misspelled   | "holliday 2027-12-24"                    | :unknown_word
  capitalized  | "Holiday 2027-12-24"                     | :unknown_word
  bare_date    | "2027-12-24"                             | :unknown_word
  no_date      | "holiday Christmas Eve"                  | :bad_date
  unreal_date  | "meeting 2027-11-31"                     | :bad_date
  glued_range  | "holiday 2027-12-24-28"                  | :bad_date
  full_range   | "holiday 2027-12-24 to 2027-12-28"       | :unquoted_digit
  short_range  | "holiday 2027-12-24 - 28 Winter closure" | :unquoted_digit
  hidden_line  | "# Winter\rholiday 2027-12-24"           | :control_char
  two_notices  | "notice 3 5"                             | :bad_notice
  two_years    | "complete 2027 2028"                     | :bad_year
  unnamed_body | "body "                                  | :no_name
}

test "a bad line is reported wherever it is" (office: DrawnOffice, bad: BadLine) {
  lines = file_lines(office)
  for at in 0..=lines.size {
    contents = (lines[..at] + [copy bad.text] + lines[at..]).join("\n")
    expect mistake(contents) == (at + 1, bad.problem)
  }
}

test "losing a body line or a notice line never gives one body another's days" (
  office: DrawnOffice,
) {
  lines = file_lines(office)
  for at, line in lines {
    if ["body", "notice"].any(word => unicode.trim(line).starts_with(word)) {
      expect mistake((lines[..at] + lines[at + 1..]).join("\n")) is not none
    }
  }
}

test "a holiday that's run into the line above is refused, unless that's a comment" (
  office: DrawnOffice,
) {
  lines = file_lines(office)
  for at in 1..lines.size {
    if is_ignored(lines[at - 1]) or not unicode.trim(lines[at]).starts_with("holiday") { continue }
    contents = lines[..at].join("\n") + " " + lines[at..].join("\n")
    expect mistake(contents) is some((line_number, _)) and line_number == at
  }
}

test "one wrong byte never makes a holiday or a meeting vanish, unless it makes a comment" {
  wrong = u8(each(0..256))
  for line in ["holiday 2027-12-24 Closed", "meeting 2027-12-24"] {
    for at in 0..line.size {
      for kept in [at, at + 1] {  // The byte is put in, or replaces another.
        slipped = concat([line.bytes[..at], [wrong], line.bytes[kept..]])
        bodies = parse(concat([opening, slipped])) catch e {
          expect e.line_number >= 3
          continue
        }

        expect day_count(bodies) == if slipped.starts_with("#") { 0 } else { 1 }
      }
    }
  }
}
