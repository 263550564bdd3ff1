// What the lines of the office's file mean, for claims alone. It shares nothing with the code
// that reads them, so that a slip in either one is caught by the other.
import time { Date, Month, Year }
import unicode
import ./bodies { Body }
import ./recurrence { Days, Pattern, Place, Placed, Recurrence, Weekday }

pub spec fn without_byte_order_mark(line: [u8]) -> [u8] {
  opaque
  if line.starts_with([0xef, 0xbb, 0xbf]) { line[3..] } else { line }
}

pub spec fn lines_of(contents: [u8]) -> [[u8]] { contents.parts('\n').map(without_byte_order_mark) }

pub spec fn trimmed(line: [u8]) -> [u8] {
  opaque
  if line.size > 1 << 48 { return line }  // No real line is that long.
  if line.utf8() is some(text) { unicode.trim(text) } else { line }
}

pub spec fn is_ignored(line: [u8]) -> Bool { trimmed(line).size == 0 or trimmed(line)[0] == '#' }

pub spec fn begins_body(line: [u8]) -> Bool {
  words = trimmed(line).word_list()
  not is_ignored(line) and words.size >= 1 and words[0] == "body"
}

// True if the name is the line's words after the first, apart from white space at its ends.
pub spec fn gives_name(line: [u8], name: [u8]) -> Bool {
  words = trimmed(line).word_list()
  words.size >= 1 and name == trimmed(words[1..].join(" "))
}

pub spec fn body_lines(lines: [[u8]]) -> [[u8]] { lines.filter(line => begins_body(line)) }

pub spec fn notice_on(line: [u8]) -> Int? {
  words = trimmed(line).word_list()
  if not is_ignored(line) and words.size == 2 and words[0] == "notice" {
    parsed_int(words[1])
  } else {
    none
  }
}

pub spec fn weekday_named(word: [u8]) -> Weekday? {
  match word {
    "Monday" => 1
    "Tuesday" => 2
    "Wednesday" => 3
    "Thursday" => 4
    "Friday" => 5
    "Saturday" => 6
    "Sunday" => 7
    else => none
  }
}

pub spec fn month_named(word: [u8]) -> Month? {
  for month in 1..=12 {
    if word == time.month_names[month - 1] { return month }
  }

  none
}

spec fn place_named(word: [u8]) -> Place? {
  match word {
    "first" => :first
    "second" => :second
    "third" => :third
    "fourth" => :fourth
    "last" => :last
    else => none
  }
}

pub spec fn placed_given(words: [[u8]]) -> Placed? {
  if words.size < 4 or words[2] != "of" { return none }
  place = try place_named(words[0])
  weekday = try weekday_named(words[1])
  if words.size == 4 {
    return Placed { place, weekday, month: try month_named(words[3]) }
  }

  if words.size == 5 and words[3] == "the" and words[4] == "month" {
    Placed { place, weekday, month: none }
  } else {
    none
  }
}

pub spec fn pattern_given(words: [[u8]]) -> Pattern? {
  if words.size == 1 { return :weekly(try weekday_named(words[0])) }
  if words.size == 2 {
    month = try month_named(words[0])
    day = try words[1].parse_digits(10)
    longest = if month == 2 { 29 } else { time.month_length(1, month) }
    return if words[1].size <= 2 and 1 <= day <= longest { :yearly(month, day) } else { none }
  }

  if words.size > 2 and words[0] == "day" and words[1] == "after" {
    :day_after(try placed_given(words[2..]))
  } else {
    :placed(try placed_given(words))
  }
}

// The date that the words end with, if the keyword comes just before it.
pub spec fn limit_given(words: [[u8]], keyword: [u8]) -> Date? {
  if words.size >= 2 and words[words.size - 2] == keyword {
    time.parsed_date(words[words.size - 1])
  } else {
    none
  }
}

pub spec fn asks_for_move(words: [[u8]]) -> Bool {
  end = words.size
  end >= 4
    and words[end - 4] == "or"
    and words[end - 3] == "next"
    and words[end - 2] == "business"
    and words[end - 1] == "day"
}

pub spec fn recurrence_given(words: [[u8]]) -> Recurrence? {
  until = limit_given(words, "until")
  start = if until is none { words } else { words[..words.size - 2] }
  from = limit_given(start, "from")
  unlimited = if from is none { start } else { start[..start.size - 2] }
  is_movable = asks_for_move(unlimited)
  form = if is_movable { unlimited[..unlimited.size - 4] } else { unlimited }
  if from is some(first) and until is some(last) and first > last { return none }
  is_observed = form.size == 3 and form[2] == "observed"
  pattern = try pattern_given(if is_observed { form[..2] } else { form })
  Recurrence { pattern, is_observed, is_movable, from, until }
}

// The days that are given by the words after `holiday` or `meeting`.
pub spec fn days_given(words: [[u8]]) -> Days? {
  if words.size == 0 { return none }
  if words[0] != "every" { return :dated(try time.parsed_date(words[0])) }
  :recurring(try recurrence_given(words[1..].join(" ").cut(':').0.word_list()))
}

// The name among those words, which follows a date or else the first colon.
pub spec fn name_given(words: [[u8]]) -> [u8] {
  if words.size == 0 { return [] }
  rest = words[1..].join(" ")
  if words[0] == "every" { (rest.cut(':').1 else []).trim() } else { rest }
}

pub spec fn days_on(line: [u8], keyword: [u8]) -> Days? {
  words = trimmed(line).word_list()
  if not is_ignored(line) and words.size >= 2 and words[0] == keyword {
    days_given(words[1..])
  } else {
    none
  }
}

pub spec fn cancel_on(line: [u8]) -> Date? {
  words = trimmed(line).word_list()
  if not is_ignored(line) and words.size == 2 and words[0] == "cancel" {
    time.parsed_date(words[1])
  } else {
    none
  }
}

pub spec fn complete_year_on(line: [u8]) -> Int? {
  words = trimmed(line).word_list()
  if is_ignored(line) or words.size != 2 or words[0] != "complete" { return none }
  if words[1].size == 4 and words[1].all(byte => '0' <= byte <= '9') {
    value_of_digits(words[1], 10)
  } else {
    none
  }
}

pub spec fn is_detail(line: [u8]) -> Bool {
  notice_on(line) is not none
    or cancel_on(line) is not none
    or complete_year_on(line) is not none
    or days_on(line, "holiday") is some(days) and not days.is_movable()
    or days_on(line, "meeting") is not none
}

// The characters that leave a mark on the screen.
pub spec fn visible(chars: [Char]) -> [Char] {
  chars.filter(c => not c.is_space() and not unicode.is_default_ignorable(c))
}

pub spec fn is_quote(c: Char) -> Bool { c == '"' or c == '\u{201c}' or c == '\u{201d}' }

// True if the name is seen to begin and end with a double quote, and has no other between them.
pub spec fn is_in_quotes(name: [u8]) -> Bool {
  if name.size > 1 << 48 { return false }  // No real name is that long.
  text = name.utf8() else return false
  seen = visible(text.chars.remaining())
  seen.count(c => is_quote(c)) == 2 and is_quote(seen[0]) and is_quote(seen[seen.size - 1])
}

// True for a holiday or a meeting whose name has a digit, and isn't in quotes.
pub spec fn may_hide_a_day(line: [u8]) -> Bool {
  if days_on(line, "holiday") is none and days_on(line, "meeting") is none { return false }
  name = name_given(trimmed(line).word_list()[1..])
  name.any(byte => '0' <= byte <= '9') and not is_in_quotes(name)
}

// For each body line, the lines below it as far as the next one, without blanks and comments.
pub spec fn sections(lines: [[u8]]) -> [[[u8]]] {
  last = lines.last() else return []
  above = sections(lines[..lines.size - 1])
  if begins_body(last) { return above + [[]] }
  if is_ignored(last) or above.size == 0 { return above }
  above.with_item_at(above.size - 1, above[above.size - 1] + [last])
}

// True if the line is a blank, a comment, a body line, or a detail that's below a body line.
pub spec fn is_understood(lines: [[u8]], at: Int) -> Bool {
  0 <= at < lines.size
    and (is_ignored(lines[at])
      or begins_body(lines[at])
      or is_detail(lines[at]) and sections(lines[..at]).size > 0)
}

pub spec fn notices_in(section: [[u8]]) -> [Int] { section.filter_map(line => notice_on(line)) }

pub spec fn days_in(section: [[u8]], keyword: [u8]) -> [Days] {
  section.filter_map(line => days_on(line, keyword))
}

pub spec fn is_holiday_in(section: [[u8]], date: Date) -> Bool {
  days_in(section, "holiday").any(days => days.gives(date) or days.adds(date))
}

pub spec fn cancels_in(section: [[u8]]) -> [Date] { section.filter_map(line => cancel_on(line)) }

pub spec fn complete_years_in(section: [[u8]]) -> [Int] {
  section.filter_map(line => complete_year_on(line))
}

// True if the body has the section's one requirement, its holidays, its meetings, its cancelled
// days and its complete years, and no others.
pub spec fn is_read_from(body: Body, section: [[u8]]) -> Bool {
  notices_in(section) == [Int(body.requirement)]
    and (every date: Date { body.holidays.has(date) == is_holiday_in(section, date) })
    and body.meetings.map(line => line.days) == days_in(section, "meeting")
    and (every date: Date { body.cancelled.has(date) == cancels_in(section).has(date) })
    and (every year: Year {
      body.complete_years.has(year) == complete_years_in(section).has(year)
    })
}

pub spec fn has_no_idle_cancel(body: Body) -> Bool {
  opaque
  every date: Date {
    if body.cancelled.has(date) {
      body.meetings.any(line => line.days is :recurring(_) and line.days.gives(date))
    }
  }
}
