// What the file may give as a name. Days that are written in a name are never counted, so these
// rules refuse one that seems to hold some.
import unicode
import ./file_meaning as meaning
import ./look_alikes
import ./problems { Problem }
import ./recurrence { Days, Recurrence }

// Returns a body's name, as it's to be printed. It may have digits, and keeps any quotes.
pub fn body_name(written: Str) -> Text {
  typed = look_alikes.as_typed(written)
  if typed.is_empty() { fail Problem.no_name }

  // Otherwise a holiday that was run into the body's line would become part of its name.
  if has_date(typed) { fail Problem.date_in_body_name }
  unicode.trim(written)
}

// Returns a holiday's name or a meeting's title, as it's to be printed. A digit needs quotes.
pub fn name_or_title(written: Str) -> Text {
  if between_quotes(written) is some(name) {
    return if look_alikes.as_typed(name).is_empty() { "" } else { name }
  }

  // Otherwise "2027-12-24 Closed through Dec 28" would quietly be one day with an odd name.
  if written.bytes.any(byte => byte.is_digit()) { fail Problem.unquoted_digit }
  written
}

// Refuses a holiday's name that seems to ask for an observed day that its line could add, but
// doesn't.
pub fn refuse_hidden_observed(days: Days, written: Str) {
  if days is :recurring(Recurrence { pattern: :yearly(_, _), is_observed: false, .. })
      and between_quotes(written) is none
      and look_alikes.name_key(written).contains("observed") {
    fail Problem.observed_in_name
  }
}

// Returns what's written between the name's two quotes, or none if the name isn't in quotes.
fn between_quotes(name: Str) -> Text? {
  claim if result is not none { meaning.is_in_quotes(name) }

  var quotes = 0, inside = ""
  chars = name.char_list()
  for at, c in chars {
    invariant quotes == meaning.visible(chars[..at]).count(each => meaning.is_quote(each))
    invariant if meaning.visible(chars[..at]).first() is some(first) { meaning.is_quote(first) }
    invariant if quotes > 1 {
      meaning.visible(chars[..at]).last() is some(last) and meaning.is_quote(last)
    }

    if look_alikes.is_double_quote(c) {
      quotes += 1
    } else if quotes == 1 {
      inside.push_char(c)
    } else if not (c.is_space() or unicode.is_default_ignorable(c)) {
      return none
    }
  }

  if quotes == 2 { inside } else { none }
}

const date_form = "YYYY-MM-DD"

// True if some part of the name has the form YYYY-MM-DD, even with a date that isn't real.
fn has_date(typed: [u8]) -> Bool {
  for end in date_form.size..=typed.size {
    if has_date_form(typed[end - date_form.size..end]) { return true }
  }

  false
}

fn has_date_form(text: [u8]) -> Bool {
  for at, byte in text {
    fits = if date_form[at] == '-' { byte == '-' } else { byte.is_digit() }
    if not fits { return false }
  }

  true
}
