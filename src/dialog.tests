import ./helpers { pasted_forms }

// Returns the positions of the names that a search lists, best first.
fn found(names: [Str], typed: Str) -> List<Size> {
  bodies = names.map(name => Body { name, requirement: 1 })
  reply = Question.search.answer(bodies, typed) else panic("it isn't quit")
  if reply.next is :pick(matches) { matches } else { [] }
}

const punctuated = "Mayor's \"Youth\" Sub-Board"
const other = "Mayor's Board"

test "any part of a name finds it, and pasting either one changes nothing" {
  start = each(0..punctuated.size)
  part = punctuated[start..].first_bytes(each(3, 8, 30))
  expected = found([other, punctuated], part)
  expect expected.has(1)
  for name in pasted_forms(punctuated) { expect found([other, name], part) == expected }
  for typed in pasted_forms(part) { expect found([other, punctuated], typed) == expected }
}

test "any name is found by typing it, in either case" (letters: Text) {
  name = "Board {letters}"
  for typed in [name, unicode.upper(name), unicode.lower(name)] {
    expect found([name], typed) == [0]
  }
}

test "a letter whose capital has an apostrophe is found by that capital" {
  expect found(["ŉ Raad"], unicode.upper("ŉ Raad")) == [0]
}

test "a whole name comes before one that differs only by an accent" {
  expect found(["Forêt", "Foret"], "Forêt") == [0, 1]
  expect found(["Forêt", "Foret"], "Foret") == [1, 0]
}

// These are few, so that names often have the same words, or differ only by an accent.
table Word | text: Str {
  lake     | "Lake"
  lakes    | "Lakes"
  plain    | "Foret"
  accented | "Forêt"
  one      | "1"
  two      | "2"
  pasted   | "Mayor’s"
}

type Words = List<Word> where 1 <= it.size <= 3
type Names = List<Words> where it.size <= 12

test "a whole name is listed first, and the other matches keep their order" (drawn: Names) {
  var names = List<Text>()
  for words in drawn { names.push_unique(words.map(word => word.text).join(" ")) }

  keys = names.map(name => look_alikes.name_key(name))
  for at, name in names {
    others = fuzzy.query(keys[at]).best_match_indexes(keys, keys.size).filter(body => body != at)
    for typed in [
      copy name,
      unicode.upper(name),
      " {name.replace(" ", " \u{a0}").replace("’", "'")} ",
    ] {
      expect found(names.map(each => each[..]), typed) == [Size(at)] + others
    }
  }
}
