// Finds days that were written inside a name, where they would never be counted. A name is free
// text, so this can only know the usual ways of writing them.
import time
import unicode

const date_form = "YYYY-MM-DD"
const joining_marks = "-‐‑–—−~&+,;/.…"
const joining_words: [Str; 6] = ["and", "to", "through", "thru", "until", "till"]

const weekday_names: [Str; 7] = [
  "Monday", "Tuesday", "Wednesday", "Thursday", "Friday", "Saturday", "Sunday",
]

// True if some part of the name has the form YYYY-MM-DD, even with a date that isn't real.
pub fn has_full_date(name: [u8]) -> Bool {
  for end in date_form.size..=name.size {
    if has_date_form(name[end - date_form.size..end]) { return true }
  }

  false
}

fn has_date_form(text: [u8]) -> Bool {
  for at, byte in text {
    fits = if date_form[at] == '-' { byte == '-' } else { byte.is_digit() }
    if not fits { return false }
  }

  true
}

fn is_number(word: Str) -> Bool {
  not word.is_empty() and word.bytes.all(byte => byte.is_digit())
}

pub fn is_day_number(word: Str) -> Bool { word.size <= 2 and is_number(word) }

fn is_ordinal_day(word: Str) -> Bool {
  ["st", "nd", "rd", "th"].any(
    ending => word.strip_suffix(ending) is some(day) and is_day_number(day)
  )
}

// True for the name of a month or a weekday, or three or more of its first letters.
fn is_calendar_word(word: Str) -> Bool {
  word.size >= 3
    and (time.month_names.any(name => name.lower_ascii().starts_with(word))
      or weekday_names.any(name => name.lower_ascii().starts_with(word)))
}

// True if the name reads as the rest of a range or a list of days, as "- 28 Winter closure" and
// "through Tue Dec 28th" do. "- Christmas Eve", "4th of July" and "- 7 pm" don't.
pub fn continues_date(name: Str) -> Bool {
  if not name.bytes.any(byte => byte.is_digit()) { return false }

  // A colon stays in its word, so that 7:30 isn't taken for the 7th.
  lower = name.lower_ascii()
  words = unicode
    .split_where(lower, c => not (unicode.is_letter(c) or c.is_digit() or c == ':'))
    .filter(word => not word.is_empty())
  is_joined = joining_marks.chars.any(mark => name.starts_with("{mark}"))
    or words.first() is some(first) and joining_words.has(first)
  if not is_joined { return false }

  for at, spelled in words {
    word = spelled.trim_suffix(":")
    is_hour = words.get(at + 1) is some(next) and ["am", "pm", "a", "p"].has(next)
    if is_ordinal_day(word) or is_day_number(word) and not is_hour { return true }
    if not (joining_words.has(word) or word == "the" or is_calendar_word(word) or is_number(word)) {
      return false
    }
  }

  false
}
