// Finds a date inside a body's name, where it would never be counted. The name has to have been
// through `look_alikes.as_typed`.
const date_form = "YYYY-MM-DD"

// True if some part of the name has the form YYYY-MM-DD, even with a date that isn't real.
pub fn has_full_date(name: [u8]) -> Bool {
  for end in date_form.size..=name.size {
    if has_date_form(name[end - date_form.size..end]) { return true }
  }

  false
}

fn has_date_form(text: [u8]) -> Bool {
  for at, byte in text {
    fits = if date_form[at] == '-' { byte == '-' } else { byte.is_digit() }
    if not fits { return false }
  }

  true
}
