// Text that's pasted from a word processor or a web page has spaces, dashes and quotes that only
// look like the keyboard's, and characters that can't be seen. A name is printed as it was written,
// but it's judged by how it looks.
import unicode
import ./file_meaning as meaning

fn is_double_quote(c: Char) -> Bool { c is '"' | '“' | '”' }

// Returns the text as someone would type it from the screen, with one space between its words.
pub fn as_typed(text: Str) -> Text {
  var typed = ""
  for c in text.chars {
    match c {
      '‘' | '’' | 'ʻ' | 'ʼ' => typed.push('\'')
      _ if is_double_quote(c) => typed.push('"')
      _ if c == '−' or unicode.category(c) == :dash_punctuation => typed.push('-')
      _ if unicode.is_default_ignorable(c) => {}
      else => typed.push_char(c)
    }
  }

  unicode.words(typed).join(" ")
}

// Two names have the same key if they'd be typed the same, apart from case.
pub fn name_key(name: Str) -> Text { as_typed(unicode.name_key(name)) }

// Returns what's written between the name's two quotes, or none if the name isn't in quotes.
pub fn between_quotes(name: Str) -> Text? {
  claim if result is not none { meaning.is_in_quotes(name) }

  var quotes = 0, inside = ""
  chars = name.char_list()
  for at, c in chars {
    invariant quotes == meaning.visible(chars[..at]).count(each => meaning.is_quote(each))
    invariant if meaning.visible(chars[..at]).first() is some(first) { meaning.is_quote(first) }
    invariant if quotes > 1 {
      meaning.visible(chars[..at]).last() is some(last) and meaning.is_quote(last)
    }

    if is_double_quote(c) {
      quotes += 1
    } else if quotes == 1 {
      inside.push_char(c)
    } else if not (c.is_space() or unicode.is_default_ignorable(c)) {
      return none
    }
  }

  if quotes == 2 { inside } else { none }
}
