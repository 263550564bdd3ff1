// Finds days that were written inside a name, where they would never be counted. A name is free
// text, so this can only know the usual ways of writing them. Each name has to have been through
// `look_alikes.as_typed`.
import time
import unicode

const date_form = "YYYY-MM-DD"
const joining_marks = "-~&+,;/.…→"
const joining_words: [Str; 7] = ["and", "to", "through", "thru", "until", "till", "til"]

const weekday_names: [Str; 7] = [
  "Monday", "Tuesday", "Wednesday", "Thursday", "Friday", "Saturday", "Sunday",
]

// True if some part of the name has the form YYYY-MM-DD, even with a date that isn't real.
pub fn has_full_date(name: [u8]) -> Bool {
  for end in date_form.size..=name.size {
    if has_date_form(name[end - date_form.size..end]) { return true }
  }

  false
}

fn has_date_form(text: [u8]) -> Bool {
  for at, byte in text {
    fits = if date_form[at] == '-' { byte == '-' } else { byte.is_digit() }
    if not fits { return false }
  }

  true
}

// True for the name of a month or a weekday, or three or more of its first letters.
fn is_calendar_word(word: Str) -> Bool {
  word.size >= 3
    and (time.month_names.any(name => name.lower_ascii().starts_with(word))
      or weekday_names.any(name => name.lower_ascii().starts_with(word)))
}

// Each of these returns the run that the text begins with, which may be empty, and then the rest.
fn split_digits(text: Str) -> (Str, Str) { unicode.split_prefix_where(text, c => c.is_digit()) }

fn split_letters(text: Str) -> (Str, Str) { unicode.split_prefix_where(text, unicode.is_letter) }

fn split_marks(text: Str) -> (Str, Str) {
  unicode.split_prefix_where(text, c => not (unicode.is_letter(c) or c.is_digit()))
}

// True if the text begins with a colon and minutes, as it does after the 7 of 7:30.
fn begins_with_minutes(text: Str) -> Bool {
  text.strip_prefix(":") is some(rest) and not split_digits(rest).0.is_empty()
}

// True if the first word is am, pm, a.m. or p.m. An A or a P alone may begin a name.
fn begins_with_am_or_pm(lower: Str) -> Bool {
  (first, rest) = split_letters(split_marks(lower).1)
  (second, _) = split_letters(split_marks(rest).1)
  first is "am" | "pm" or first is "a" | "p" and second == "m"
}

// True if the text begins with a day of the month, as in "28", "28th" or "28dec".
fn begins_with_day(lower: Str) -> Bool {
  (number, rest) = split_digits(lower)
  (ending, _) = split_letters(rest)
  1 <= number.size <= 2
    and (ending is "" | "st" | "nd" | "rd" | "th" or is_calendar_word(ending))
    and not (begins_with_minutes(rest) or begins_with_am_or_pm(rest))
}

// True if the name begins with a number that could be a day, as "26 Thanksgiving" and "26, 29" do.
// In "4th of July", "4-H Fair", "9/11" and "1:00", the number is part of something else.
pub fn begins_with_bare_day(name: Str) -> Bool {
  (number, rest) = split_digits(name)
  (ending, _) = split_letters(rest.trim_prefix("-"))
  1 <= number.size <= 2
    and ending.is_empty()
    and not (rest.starts_with("/") or begins_with_minutes(rest))
}

// True if the name reads as the rest of a range or a list of days, as "- 28 Winter closure" and
// "through Tue Dec 28th" do. "- Christmas Eve", "4th of July" and "- 7 pm" don't.
pub fn continues_date(name: Str) -> Bool {
  lower = name.lower_ascii()
  (marks, words) = split_marks(lower)
  is_joined = marks.chars.any(mark => joining_marks.contains("{mark}"))
    or joining_words.has(split_letters(words).0)
  if not is_joined { return false }

  // Pass over whatever may come before the day, such as a weekday, a month or a year.
  var rest = words
  while not begins_with_day(rest) {
    (year, after_year) = split_digits(rest)
    (word, after_word) = split_letters(rest)
    if year.size > 2 {
      rest = split_marks(after_year).1
    } else if joining_words.has(word) or word == "the" or is_calendar_word(word) {
      rest = split_marks(after_word).1
    } else {
      return false
    }
  }

  true
}
