// Text that's pasted from a word processor or a web page has spaces, dashes and quotes that only
// look like the keyboard's, and characters that can't be seen. A name is printed with those
// characters, but it's judged by how it looks.
import unicode

pub fn is_double_quote(c: Char) -> Bool { c is '"' | '“' | '”' }

// Returns the text as someone would type it from the screen, with one space between its words.
pub fn as_typed(text: Str) -> Text {
  var typed = ""
  for c in text.chars {
    match c {
      '‘' | '’' | 'ʻ' | 'ʼ' => typed.push('\'')
      _ if is_double_quote(c) => typed.push('"')
      _ if c == '−' or unicode.category(c) == :dash_punctuation => typed.push('-')
      _ if unicode.is_default_ignorable(c) => {}
      else => typed.push_char(c)
    }
  }

  unicode.words(typed).join(" ")
}

// Two names have the same key if they'd be typed the same, apart from case.
pub fn name_key(name: Str) -> Text { as_typed(unicode.name_key(name)) }
