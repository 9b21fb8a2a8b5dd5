table Gap     | text: Str {
  space       | " "
  two_spaces  | "  "
  tab         | "\t"
  line_break  | "\r\n"
  no_break    | "\u{a0}"
  narrow      | "\u{202f}"
  thin        | "\u{2009}"
  ideographic | "\u{3000}"
  mixed       | " \u{a0} "
}

type Word = fire | door | firedoor

// A word, and what follows it.
data Part { word: Word, is_capitals: Bool, gap: Gap }

fn spell(parts: [Part]) -> Text {
  parts
    .map(part => {
      "{if part.is_capitals { part.word.name.upper_ascii() } else { part.word.name }}{part.gap.text}"
    })
    .join("")
}

fn has_same_words(a: [Part], b: [Part]) -> Bool { a.map(it => it.word) == b.map(it => it.word) }

test "two names are the same just if they have the same words in the same order" (
  a: List<Part>,
  b: List<Part>,
) {
  expect (key(spell(a)) == key(spell(b))) == has_same_words(a, b)
}

test "no spacing or case of its words makes a name another" (parts: List<Part>, lead: Gap) {
  expect key("{lead.text}{spell(parts)}") == key(parts.map(it => it.word.name).join(" "))
}

expect key("Firedoor") != key("Fire door")
