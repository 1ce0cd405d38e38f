fn spellings(line: Str) -> List<Text> { split(line).map(word => copy word.spelling()) }

test "words are split at blanks and around =, up to a comment" {
  expect spellings(" setting\ta=b#c  # why") == ["setting", "a", "=", "b#c"]
  expect spellings("# only a comment") == []
}

test "quotes hold blanks, signs and escapes" {
  expect spellings(`"a = #b"="" "\n\t\r\"\\\u{2744}"`) == ["a = #b", "=", "", "\n\t\r\"\\❄"]
}

test "an = is a sign unless it's in quotes" { expect split(`= "="`) == [:sign, :text("=")] }

test "a broken word is refused" {
  expect split(`a "b`) fails :open_quote
  expect split(each(`a"b"`, `"a"b`, `"a""b"`)) fails :touching
  expect split(
    each(`"\q"`, `"\`, `"\u{}"`, `"\u{41`, `"\u{d800}"`, `"\u{fffffffff}"`)
  ) fails :bad_escape
}

fn words_of(pieces: [Text]) -> List<Text>? {
  spellings(pieces.join("")) catch _ { return none }
}

fn check_comment(line: [Text]) {
  for at, piece in line {
    if piece != "#" or (at > 0 and line[at - 1] is not " " | "\t" | "=") { continue }
    is_plain = at == 0 or at == line.size - 1 or line[at + 1] is " " | "\t"
    expect (line, words_of(line)) == (line, if is_plain { words_of(line[..at]) } else { none })
    return
  }

  // With no comment, nothing but blanks and quotes is dropped, and only a quote can be wrong.
  text = line.join("")
  if words_of(line) is some(words) {
    expect words.join("").replace(" ", "") == text.split_in(ascii_set(" \t\"")).list().join("")
  } else {
    expect split(text) fails :touching and text.has('"')
  }
}

test "a line loses no text, but for a comment that's at the margin or plainly one" {
  pieces: List<Text> = ["a", "#", " ", "\t", "=", "\u{a0}", `" #q"`]
  var lines: List<List<Text>> = [[]]
  for _ in 0..5 {
    lines = lines.flat_map(line => pieces.map(piece => line + [piece]))
    for line in lines { check_comment(line) }
  }
}

test "a word is quoted only if it has to be" {
  expect word("/etc/größe") == "/etc/größe"
  expect word("two words") == `"two words"`
  expect word("\u{1b}[2J") == `"\u{1b}[2J"`
}

test "any text reads back, and is safe to print" (text: Text) {
  line = "{word(text)} {quoted(text)}"
  expect split(line) == [:text(text), :text(text)]
  expect not line.chars.any(c => c.is_unsafe_to_print())
}
