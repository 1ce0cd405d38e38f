test "words are split at blanks and around =, up to a comment" {
  expect split(" setting\ta=b#c  # why").words == ["setting", "a", "=", "b#c"]
  expect split("# only a comment").words == []
}

test "quotes hold blanks, signs and escapes" {
  expect split(`"a = #b"="" "\n\t\r\"\\\u{2744}"`).words == ["a = #b", "=", "", "\n\t\r\"\\❄"]
}

test "a broken word is refused" {
  expect split(`a "b`) fails :open_quote
  expect split(each(`a"b"`, `"a"b`, `"a""b"`)) fails :touching
  expect split(
    each(`"\q"`, `"\`, `"\u{}"`, `"\u{41`, `"\u{d800}"`, `"\u{fffffffff}"`)
  ) fails :bad_escape
}

test "a word is quoted only if it has to be" {
  expect word("/etc/größe") == "/etc/größe"
  expect word("two words") == `"two words"`
  expect word("\u{1b}[2J") == `"\u{1b}[2J"`
}

test "any text reads back, and is safe to print" (text: Text) {
  line = "{word(text)} {quoted(text)}"
  expect split(line) == Split { words: [text, text], signs: [] }
  expect not line.chars.any(c => c.is_unsafe_to_print())
}
