import random { Rng }
import ./items { Item, Kind, State }
import ./syntax { Mistake }

test "a machine is written in order, without its comments or what's absent" {
  text = """
    service ntpd stale  # since Tuesday
    setting zone = "South Pole"
    file /b = "one\\ntwo\\n"
    file /gone absent
    file /a = unended
    """
  expect render(parse(text).machine) == """
    file /a = unended
    file /b
      | one
      | two
    setting zone = "South Pole"
    service ntpd stale

    """
  expect parse(render(parse(text).machine)).machine == parse(text).machine
}

test "an empty text is an empty machine" { expect parse("").machine == Machine {} }

test "an item can't be listed twice" {
  expect parse("setting a absent\nsetting a = 1") fails Mistake {
    line: 2,
    message: "setting a is listed twice",
  }
}

test "a description isn't a machine" {
  expect parse("service a running\n  requires service b") fails Mistake { line: 2, .. }
  expect parse("package a") fails Mistake { line: 1, .. }
}

test "scripted failures are written after the items" {
  text = """
    fail restart ntpd 1 time
    fail start uplink 3 times "dish is iced over"
    fail write /a always full
    service ntpd running
    """
  expect render(parse(text).machine) == """
    service ntpd running
    fail write /a always "full"
    fail start uplink 3 times "dish is iced over"
    fail restart ntpd once

    """
}

test "a failure in the wrong form is refused" {
  line = each(
    "fail",
    "fail start a",
    "fail launch a once",
    "fail write a once",
    "fail start a 0 times",
    "fail start a -1 times",
    "fail start a 9223372036854775808 times",
    "fail start a once a b",
    "fail start a once\n  | x",
    "fail stop a always",
  )

  expect parse("fail stop a once\n{line}") fails Mistake { line: 2, .. }
}

test "what an action leaves behind is written under it, in its order" {
  text = """
    fail write /a once "disk full"
      leaves file /a = "half\\n"
    after start dhcp
      leaves service dns stopped
      leaves file /b absent

    """
  expect render(parse(text).machine) == text
}

test "a side effect in the wrong form is refused" {
  lines = each(
    "after start",
    "after start b once",
    "after start a",
    "after start b\n  | x",
    "  leaves",
    "  leaves user a",
    "  leaves file /a",
    "  makes file /a absent",
  )

  expect parse("after start a\n{lines}") fails Mistake { line: 2, .. }
}

test "a failure's conditions are written in their order, ahead of what it leaves" {
  text = """
    fail write /a once
      unless setting b = 1
      leaves file /a absent
      while service c stale
      unless file /d absent
    """
  expect render(parse(text).machine) == """
    fail write /a once
      unless setting b = 1
      while service c stale
      unless file /d absent
      leaves file /a absent

    """
}

test "a condition in the wrong form is refused" {
  fact = each("", "user a", "file /a", "service a absent", "setting a = =")
  expect parse("fail start a once\n  {each("while", "unless")} {fact}") fails Mistake {
    line: 2,
    ..,
  }
}

test "a condition goes under a failure, and nowhere else" {
  above = each("after start a\n  ", "service a running\n  ", "fail start a once\n", "\n  ")
  expect parse("{above}{each("while", "unless")} service b running") fails Mistake { line: 2, .. }
}

test "a wrong line under a fail or an after is told what can go there" {
  (text, start) = each(
    ("fail start a once\n  makes file /a absent", "expected `while`, `unless` or `leaves`, and"),
    ("fail start a once\n  makes service b", "expected `service NAME running`"),
    ("fail start a once\n  | x", "only `while`, `unless` and `leaves` lines go"),
    ("after start a\n  makes service b", "expected `leaves`, and"),
    ("after start a\n  | x", "only `leaves` lines go"),
  )

  expect parse(text) fails Mistake(mistake) and mistake.message.starts_with(start)
}

// Pieces of text that mean something to the format, or that an editor or a terminal treats oddly.
const odd_pieces: List<Text> = [
  " ",
  "\t",
  "\n",
  "\r",
  "\r\n",
  "=",
  "#",
  "|",
  "\"",
  "\\",
  `\n`,
  `\u{41}`,
  "/",
  ".",
  "a",
  "2",
  "ö",
  "\u{0}",
  "\u{b}",
  "\u{1b}",
  "\u{85}",
  "\u{a0}",
  "\u{2028}",
  "\u{202e}",
  "\u{feff}",
  "absent",
  "running",
  "always",
  "once",
  "times",
  "leaves",
  "while",
  "unless",
  "fail",
  "\nafter start a\n",
]

fn any_text(edit rng: Rng, pieces: [Text]) -> Text {
  List.filled_by(rng.below(4), _ => pieces[rng.below(pieces.size)]).join("")
}

// Any name that the format allows.
fn any_name(edit rng: Rng, pieces: [Text], kind: Kind) -> Text {
  loop {
    name = any_text(edit rng, pieces)
    if kind is not :file and not name.is_empty() { return name }
    if name.split('/').all(part => part is not "" | "." | "..") { return "/{name}" }
  }
}

fn any_fact(edit rng: Rng, pieces: [Text]) -> Fact {
  kind = Kind.all[rng.below(Kind.all.size)]
  text = any_text(edit rng, pieces)
  states: List<State> = if kind is :service {
    [:stopped, :running, :stale]
  } else {
    [:absent, :text(text), :text("{text}\n")]
  }

  Fact { item: Item { kind, name: any_name(edit rng, pieces, kind) }, state: states[rng.below(3)] }
}

fn any_facts(edit rng: Rng, pieces: [Text]) -> List<Fact> {
  List.filled_by(rng.below(5), _ => any_fact(edit rng, pieces))
}

fn any_conditions(edit rng: Rng, pieces: [Text]) -> List<Condition> {
  facts = any_facts(edit rng, pieces)
  facts.map(fact => Condition { is_while: rng.below(2) == 0, fact })
}

fn any_action(edit rng: Rng, pieces: [Text]) -> Action {
  verb = Verb.all[rng.below(Verb.all.size)]
  Action { verb, name: any_name(edit rng, pieces, verb.kind) }
}

fn any_machine(edit rng: Rng, pieces: [Text]) -> Machine {
  var machine = Machine {}
  for fact in any_facts(edit rng, pieces) { machine.put(fact.item, fact.state) }

  counts: List<Times?> = [none, 1, 2, 1000, Int.max_value()]
  for _ in 0..rng.below(3) {
    action = any_action(edit rng, pieces)
    machine.failures[action] = Failure {
      times: counts[rng.below(counts.size)],
      reason: any_text(edit rng, pieces),
      conditions: any_conditions(edit rng, pieces),
      leaves: any_facts(edit rng, pieces),
    }
  }

  for _ in 0..rng.below(3) {
    action = any_action(edit rng, pieces)
    machine.side_effects[action] = any_facts(edit rng, pieces)
  }

  machine
}

test "any machine reads back the same, and is safe to print" (seed: Int, other_piece: Text) {
  var rng = random.new(seed)
  pieces = odd_pieces + [other_piece]
  for _ in 0..100 {
    machine = any_machine(edit rng, pieces)
    text = render(machine)
    expect parse(text).machine == machine
    expect text.chars.all(c => c is '\n' | '\t' or not c.is_unsafe_to_print())

    // Its Maps are now in another order. A loop is only noticed if that leaves the text the same.
    expect render(parse(text).machine) == text
  }
}
