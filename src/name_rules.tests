// These read whole lines, so that they also show which rules each kind of line gets.
import ./helpers { date, pasted_forms }
import ./holidays { Holidays }
import ./office_file { body_with, mistake, only_holiday, opening, parse, problem_in }

type DayOfMonth = Int where 1 <= it <= 31

const endings: [Str; 12] = [
  "", " Closed", " A day off", " P&Z closed", " Amnesty", ", 30", ",30", "-30", "&30", ".",
  ": Closed", ":Closed",
]

// Returns the name that's read from a holiday's or a meeting's line, or none if it's refused.
fn name_read(keyword: Str, written: Str) -> Text? {
  bodies = parse("{opening}{keyword} 2027-12-24 {written}") catch e {
    expect e.line_number == 3
    return none
  }

  if keyword == "meeting" {
    [meeting] = bodies[0].meetings else panic("a line gives one day")
    expect bodies[0].holidays == Holidays()
    return meeting.title
  }

  name = bodies[0].holidays.get(date("2027-12-24")) else panic("a line gives its day")
  expect bodies[0].holidays == only_holiday("2027-12-24", name) and bodies[0].meetings.is_empty()
  name
}

// What NOTES.md says is read, for a name with no run of spaces and no white space at its end.
fn name_meant(written: Str) -> Text? {
  typed = look_alikes.as_typed(written)
  if not (typed.starts_with("\"") and typed.ends_with("\"") and typed.count("\"") == 2) {
    return if "0123456789".bytes.any(digit => written.has(digit)) { none } else { written.trim() }
  }

  if typed is "\"\"" | "\" \"" { return "" }
  written.replace("“", "\"").replace("”", "\"").split('"').list()[1]
}

// Christmas is on a Saturday in 2027, so the day that's observed is the 24th.
fn expect_observed_or_refused(line: Str, is_in_quotes: Bool) {
  bodies = parse("{opening}{line}") catch e {
    expect e.line_number == 3 and not is_in_quotes
    return
  }

  is_observed = bodies[0].holidays.get(date("2027-12-24")) is not none
  expect (line, is_observed) == (line, not is_in_quotes)
}

test "a name that can't be seen is no name" {
  expect mistake("body \u{200b}\nnotice 1") == (1, :no_name)
}

test "a body's name needs no quotes, and keeps any that it has" {
  name = each("Fire District 3", "\"Fire District 3\"")
  expect parse("body {name}\nnotice 1")[0].name == name
}

test "a body's name can't have a date, even in quotes" {
  name = each("A holiday 2027-01-18 King Day", "\"Board of 2027-01-18\"")
  expect mistake("body {name}\nnotice 1") == (1, :date_in_body_name)
}

test "two names that differ only in their spaces are the same name" {
  space = each("  ", "\t", "\u{a0}", " \u{2009}")
  expect mistake("body Water Board\nnotice 1\nbody Water{space}Board\nnotice 2")
    == (3, :repeated_name)
}

test "two names that look the same in a list are the same name" {
  twin = each("Mayor's Board\u{200b}", "May\u{ad}or's Board", "Mayor’s Board")
  expect mistake("body Mayor's Board\nnotice 1\nbody {twin}\nnotice 2") == (3, :repeated_name)
}

// One rule refuses all that the next tests try: in a holiday's name or a meeting's title, a digit
// needs quotes. Most of the inputs are ways in which an office might write more days on one line.
test "each digit needs quotes" {
  expect name_read(each("holiday", "meeting"), "Room {each(0..=9)}") is none
}

test "a digit needs quotes, so a range or a list of days is refused" {
  rest = each(
    "- 28 Winter closure",
    "-28",
    "– 28",
    ".. 28",
    "& 27th",
    "+ 27",
    ", 27, 28",
    "to 28: Winter",
    "to Dec. 28",
    "THROUGH Tues December 28",
    "thru the 28th",
    "until 12/28",
    "till 28.12.2027",
    "to 2028-1-2",
    "and 27, 7 pm",
  )
  expect problem_in("{each("holiday", "meeting")} 2027-12-24 {rest}") == :unquoted_digit
}

test "a digit needs quotes, so a long weekend can't be written on one line" {
  rest = each(
    "26 Thanksgiving",
    "26, 29",
    "26-29",
    "26: Thanksgiving",
    "& 26 A day off",
    "to Nov29",
    "to 29Nov",
  )
  expect problem_in("holiday 2027-11-25 {rest}") == :unquoted_digit
}

test "a digit needs quotes at the very start of a name" {
  expect problem_in("holiday 2027-12-01 {each(1..=31)}{each(endings)}") == :unquoted_digit
}

test "a digit needs quotes whatever words and marks are around it" (day: DayOfMonth) {
  for start in ["-", "- ", "& ", ", ", "-> ", "→ ", "(- ", "and ", "to ", "til ", "(Through "] {
    for middle in ["{day}", "{day}th", "the {day}th", "Tue Dec. {day}", "Dec{day}", "{day}DEC"] {
      for ending in endings {
        for keyword in ["holiday", "meeting"] {
          expect problem_in("{keyword} 2027-12-01 {start}{middle}{ending}") == :unquoted_digit
        }
      }
    }
  }
}

test "a digit needs quotes among pasted spaces and dashes" {
  rest = each("\u{2012} 28", "\u{a0}- 28", "\u{a0}28", "\u{200b}28", "2027\u{2011}12\u{2011}28")
  expect problem_in("holiday 2027-12-24 {rest}") == :unquoted_digit
}

test "a digit needs quotes whether or not it's part of a real date" {
  expect problem_in("holiday 2027-02-26 Closed until 2027-02-30") == :unquoted_digit
}

test "a name may have any number if it's in quotes, and none if it isn't" {
  name = each(
    "4th of July",
    "July 4 (observed)",
    "9/11 Remembrance Day",
    "2027 Election",
    "4-H Fair",
    "1:00 closing",
    "- 4H Fair",
    "- March 2027 session",
    "- 7 pm",
    "- 7 p.m.",
    "- 7:30 Hearing",
    "To adopt Ordinance 12",
    "10 Main Street",
    "Approve minutes of 2027-01-05",
  )
  keyword = each("holiday", "meeting")
  expect name_read(keyword, "\"{name}\"") == name
  expect name_read(keyword, name) is none
}

test "a time of day needs quotes, like any other number" {
  time = "{each(1..=12)}{each("pm", " pm", " AM", " p.m.", " A. M.", ":30", ":30 pm")}"
  title = "{each("", "- ", "until ")}{time} Hearing"
  expect name_read("meeting", title) is none
  expect name_read("meeting", "\"{title}\"") == title
}

test "a name with no digit is kept as it's written, unless it's in quotes" {
  name = each("- Christmas Eve", "\"Oak\" and \"Elm\" rezoning", "\"Budget", "'Budget'", "Fête ²")
  expect name_read(each("holiday", "meeting"), name) == name
}

test "two holidays on one day each lose their quotes, and empty quotes are no name" {
  lines = ["\"4th of July\"", "\"\"", "“Fair”"].map(name => "holiday 2027-07-05 {name}\n")
  expect body_with(lines.join("")).holidays == only_holiday("2027-07-05", "4th of July; Fair")
}

// README.md gives this limit.
test "days in quotes or in words are only part of the name" {
  name = each("\"Winter closure through Dec 28\"", "\"to 2027-12-28\"", "and the day after")
  body = body_with("holiday 2027-12-24 {name}")
  expect body.holidays == only_holiday("2027-12-24", name.trim_chars("\""))
}

test "every short mix of letters, digits, quotes and spaces is read by the one rule" {
  keyword = each("holiday", "meeting")
  var names: List<Text> = [""]
  for _ in 0..5 {
    names = names.flat_map(name => "é7\"“” \u{a0}\u{200b}".chars.map(c => "{name}{c}"))
    for name in names {
      if name.contains("  ") or name.ends_with(" ") or name.ends_with("\u{a0}") { continue }
      expect (name, name_read(keyword, name)) == (name, name_meant(name))
    }
  }
}

test "a pasted name is accepted or refused just as the typed one that it looks like" {
  top = "body Mayor's \"Youth\" Sub-Board\nnotice 1\n"
  start = each("body ", "holiday 2027-12-24 ", "meeting 2027-12-24 ")
  name = each(
    "",
    "Mayor's \"Youth\" Sub-Board",
    "Closed to 2027-12-28",
    " - 28 Winter closure",
    "through Dec 28",
    " 28 Winter closure",
    "- 7 pm",
    "4-H Fair",
    "\"4-H Fair\"",
    "\"4-H\" \"Fair\"",
  )
  expected = mistake("{top}{start}{name}")
  for pasted in pasted_forms(name) { expect mistake("{top}{start}{pasted}") == expected }
}

test "observed adds its day or is refused, wherever and however it's written outside quotes" (
  capitals: [Bool; 8],
) {
  letters =
    List.filled_by(8, at => (if capitals[at] { "OBSERVED" } else { "observed" })[at..at + 1])
  word = letters.join("")
  for ending in ["", ":", ": Christmas Day", " from 2020-01-01: Noël", `: "Christmas"`] {
    line = "holiday every December 25{ending}".char_list().map(c => "{c}")
    for at in 0..=line.size {
      (left, right) = (line[..at].join(""), line[at..].join(""))
      for written in [word, " {word} ", " ({word})", " '{word}'"] {
        expect_observed_or_refused("{left}{written}{right}", left.count("\"") == 1)
      }
    }
  }

  for pasted in pasted_forms("Christmas {word}") {
    expect_observed_or_refused("holiday every December 25: {pasted}", false)
    expect_observed_or_refused("holiday every December 25: “{pasted}”", true)
  }
}

test "any other line's name may say observed with no quotes" {
  start = each(
    "holiday 2027-12-25",
    "holiday every December 25 observed:",
    "holiday every Saturday:",
    "holiday every last Saturday of December:",
    "holiday every day after fourth Friday of December:",
    "meeting 2027-12-25",
    "meeting every December 25:",
  )
  body = body_with("{start} observed")
  expect (body.holidays.get(date("2027-12-25")) else body.meetings[0].title) == "observed"
}
