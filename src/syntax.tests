fn fact_of(text: Str) -> Fact? {
  entry = entries(text)[0]
  entry.head.fact(0, entry.block)
}

test "indented lines belong to the entry above them" {
  expect entries("\u{feff}# top\r\na b\r\n\r\n  c # why\r\n\t| # kept\r\n  |\r\n  |  d\r\ne") == [
    Entry {
      head: Line { number: 2, words: [:text("a"), :text("b")] },
      clauses: [Line { number: 4, words: [:text("c")] }],
      block: "# kept\n\n d\n",
    },
    Entry { head: Line { number: 8, words: [:text("e")] } },
  ]
}

// One line of each kind. A comment or a file's contents would take in any line that ran on from it.
table SampleLine | text: Str {
  fact           | "setting a = 1"
  quoted         | `setting a = "1"`
  remark         | "setting a = 1  # why"
  comment        | "# why"
  inner_comment  | "\t# | why"
  clause         | "  requires file /a"
  contents       | "  | text"
  blank          | "  "
}

table LineEnding | text: Str | is_allowed: Bool {
  lf             | "\n"      | true
  cr_lf          | "\r\n"    | true
  cr             | "\r"      | false
  cr_cr_lf       | "\r\r\n"  | false
}

fn mistake_in(text: Str) -> Mistake? {
  _ = entries(text) catch mistake { return mistake }
  none
}

test "line endings never change what's read" (lines: List<(SampleLine, LineEnding)>) {
  var text = "file /a\n", plain = "file /a\n"
  for (line, ending) in lines {
    text.add("{line.text}{ending.text}")
    plain.add("{line.text}\n")
  }

  of_layout = mistake_in(plain)
  if lines.find_where(((_, ending)) => not ending.is_allowed) is some(index)
      and not (of_layout is some(earlier) and earlier.line < index + 2) {
    expect mistake_in(text) == Mistake { line: index + 2, message: stray_cr }
  } else if of_layout is not none {
    expect mistake_in(text) == of_layout
  } else {
    expect entries(text) == entries(plain)
  }
}

// Whether a person could doubt which entry the last of these lines is in, or what comes before it
// in a file's contents.
fn ends_in_doubt(lines: [SampleLine]) -> Bool {
  above = lines[..lines.size - 1]
  is_cut_off = above.last_where(line => line is :fact | :quoted | :remark | :comment) == :comment
  entry = above[(above.find_last_where(line => line is :fact | :quoted | :remark) else 0)..]
  has_gap = entry.find(:contents) is some(first) and entry[first..].has(:blank)
  match lines[lines.size - 1] {
    :clause => is_cut_off
    :contents => is_cut_off or has_gap
    else => false
  }
}

fn check_layout(lines: [SampleLine], blank: Str) {
  text = lines.map(line => "{if line is :blank { blank } else { line.text }}\n").join("")
  for count in 1..=lines.size {
    if ends_in_doubt(lines[..count]) {
      expect entries(text) fails Mistake(mistake) and mistake.line == count
      return
    }
  }

  // Each entry has just the lines from it to the next that's at the margin.
  found = entries(text)
  expect found.size == lines.count(line => line is :fact | :quoted | :remark)
  for entry in found {
    below = lines[entry.head.number..]
    end = below.find_where(line => line is :fact | :quoted | :remark | :comment) else below.size
    expect entry.clauses.size == below[..end].count(line => line is :clause)
    expect (entry.block else "") == "text\n".repeat(below[..end].count(line => line is :contents))
  }
}

test "any layout is read as it looks, or refused at the first line that's in doubt" {
  var layouts: List<List<SampleLine>> = [[:fact]]
  for _ in 0..5 {
    layouts = layouts.flat_map(lines => SampleLine.all.map(line => lines + [line]))
  }

  blank = each("", " \t")
  for lines in layouts { check_layout(lines, blank) }
}

test "a mistake gives its line" {
  expect entries(each("\n  a", "\n  | a", "a\n\"b")) fails Mistake { line: 2, .. }
}

test "each form of fact is read" {
  expect fact_of("file /a\n  | x\n  | y")?.state == :text("x\ny\n")
  expect fact_of("file /a = \"\"")?.state == :text("")
  expect fact_of(`setting a "=" b`)?.state == :text("b")
  expect fact_of("setting a = absent")?.state == :text("absent")
  expect fact_of(each("file /a absent", "setting a absent"))?.state == :absent
  expect fact_of("service a stale")?.state == :stale
  expect fact_of("folder /a") is none
}

test "a fact in the wrong form is refused" {
  text = each(
    "file",
    "file /a",
    "file /a running",
    "file /a = x\n  | y",
    "setting a\n  | y",
    "setting a = b c",
    "setting \"\" = b",
    "service a",
    "service a = running",
    "service a absent",
  )

  expect fact_of(text) fails Mistake { line: 1, .. }
}

test "a path has only one spelling" {
  path = each("etc/a", "/", "/etc//a", "/etc/./a", "/etc/../a", "/etc/a/")
  expect fact_of("file {path} absent") fails Mistake { line: 1, .. }
}

test "any file's contents read back" (lines: List<Text>, ends_its_line: Bool) {
  text = lines.join("\n") + if ends_its_line { "\n" } else { "" }
  fact = Fact { item: Item { kind: :file, name: "/a b" }, state: :text(text) }
  expect fact_of(fact_entry(fact)) == fact
  expect fact_of(fact_text(fact)) == fact
}
