// Reads and writes the text model of a machine.

import ./items { Action, Fact, Item, Verb }
import ./machine { Condition, Failure, Machine, Times }
import ./syntax { Entry, Line }
import ./warnings { Mention, Role }
import ./words { Word }

// `listed` has each item with an entry, even as absent, and `mentions` has those that the script
// names, in the order of their lines. They aren't part of the machine, which is the same however
// its text is laid out.
pub data Parsed { machine: Machine, listed: Set<Item>, mentions: List<Mention> }

pub fn parse(text: Str) -> Parsed {
  var machine = Machine {}, mentions = List<Mention>()
  for entry in syntax.entries(text) {
    match entry.head.words[0].spelling() {
      "fail" => read_failure(entry, edit machine, edit mentions)
      "after" => read_side_effects(entry, edit machine, edit mentions)
      else => read_item(entry, edit machine)
    }
  }

  listed = Set.of(machine.states.keys())
  machine.states.retain((_, state) => state is not :absent)
  Parsed { machine, listed, mentions }
}

fn read_item(entry: Entry, edit machine: Machine) {
  head = entry.head
  fact = head.fact(0, entry.block)
    else fail head.mistake("expected file, setting, service, fail or after")

  if entry.clauses.first() is some(clause) {
    fail clause.mistake("in a machine, only a file's contents go under an item")
  }

  if machine.states.has(fact.item) {
    fail head.mistake("{syntax.item_text(fact.item)} is listed twice")
  }

  machine.states[fact.item] = fact.state
}

const failure_form =
  "expected `fail ACTION NAME`, then `always`, `once` or `N times`, and then any reason in quotes"

fn read_failure(entry: Entry, edit machine: Machine, edit mentions: List<Mention>) {
  head = entry.head
  [_, verb, _, ..] = head.words[..] else fail head.mistake(failure_form)
  action = read_action(head, verb.spelling(), edit mentions)
  (times, rest): (Times?, [Word]) = match head.words[3..] {
    [:text("always"), ..] => (none, head.words[4..])
    [:text("once"), ..] => (1, head.words[4..])
    [count, :text("times" | "time"), ..] => (read_times(head, count.spelling()), head.words[5..])
    else => fail head.mistake(failure_form)
  }

  if rest.size > 1 { fail head.mistake(failure_form) }
  if machine.failures.has(action) {
    fail head.mistake("`fail {syntax.action_text(action)}` is listed twice")
  }

  reason = if rest.is_empty() { "" } else { head.text_at(head.words.size - 1) }
  (conditions, leaves) = read_clauses(entry, :failure, edit mentions)
  machine.failures[action] = Failure { times, reason, conditions, leaves }
}

fn read_side_effects(entry: Entry, edit machine: Machine, edit mentions: List<Mention>) {
  head = entry.head
  [_, verb, _] = head.words[..] else fail head.mistake("expected `after ACTION NAME`")
  action = read_action(head, verb.spelling(), edit mentions)
  if machine.side_effects.has(action) {
    fail head.mistake("`after {syntax.action_text(action)}` is listed twice")
  }

  (_, leaves) = read_clauses(entry, :side_effects, edit mentions)
  machine.side_effects[action] = leaves
}

fn read_action(line: Line, verb_name: Str, edit mentions: List<Mention>) -> Action {
  verb = Verb.from_name(verb_name)
    else fail line.mistake("an action is one of {Verb.all.map(known => known.name).join(", ")}")

  item = line.item(verb.kind, name_at: 2)
  mentions.push(Mention { line: line.number, item, role: :action })
  Action { verb, name: item.name }
}

table ScriptKind | clause_names: Str {
  failure        | "`while`, `unless` and `leaves`"
  side_effects   | "`leaves`"
}

table clause_form(kind: ScriptKind) -> Str {
  :failure      => "expected `while`, `unless` or `leaves`, and then a file, a setting or a service"
  :side_effects => "expected `leaves`, and then a file, a setting or a service"
}

// Reads the lines under a `fail` or an `after`. Only a `fail` can have conditions.
fn read_clauses(
  entry: Entry,
  kind: ScriptKind,
  edit mentions: List<Mention>,
) -> (List<Condition>, List<Fact>) {
  if entry.block is not none {
    fail entry.head.mistake(
      "only {kind.clause_names} lines go under this, as in `leaves file PATH = TEXT`"
    )
  }

  var conditions = List<Condition>(), leaves = List<Fact>()
  for clause in entry.clauses {
    keyword = clause.words[0].spelling()
    if kind is :side_effects and keyword != "leaves" { fail clause.mistake(clause_form(kind)) }
    fact = clause.fact(1) else fail clause.mistake(clause_form(kind))
    role: Role = match keyword {
      "while" | "unless" => :condition
      "leaves" => :effect
      else => fail clause.mistake(clause_form(kind))
    }

    mentions.push(Mention { line: clause.number, item: fact.item, role })
    if role is :condition {
      conditions.push(Condition { is_while: keyword == "while", fact })
    } else {
      leaves.push(fact)
    }
  }

  (conditions, leaves)
}

fn read_times(line: Line, digits: Str) -> Times {
  if digits.parse_digits(10) is some(count) and Times.of(count) is some(times) { return times }
  fail line.mistake("the number of times must be from 1 to {Int.max_value()}")
}

// Everything is sorted, so that equal machines have the same text.
pub fn render(machine: Machine) -> Text {
  var facts = machine.states.map((item, state) => Fact { item, state })
  facts.sort_by(fact => (Int(fact.item.kind), fact.item.name[..]))

  var text = facts.map(fact => syntax.fact_entry(fact)).join("")
  for action in in_order(machine.failures.keys()) {
    text.add(failure_entry(action, machine.failures[action]))
  }

  for action in in_order(machine.side_effects.keys()) {
    text.add("after {syntax.action_text(action)}\n{leaves_lines(machine.side_effects[action])}")
  }

  text
}

fn in_order(actions: [Action]) -> List<Action> {
  actions.sorted_by(action => (Int(action.verb), action.name[..]))
}

fn failure_entry(action: Action, failure: Failure) -> Text {
  times = match failure.times {
    none => "always"
    some(1) => "once"
    some(count) => "{count} times"
  }

  reason = if failure.reason.is_empty() { "" } else { " {words.quoted(failure.reason)}" }
  conditions = failure.conditions.map(condition => condition_line(condition)).join("")
  "fail {syntax.action_text(action)} {times}{reason}\n{conditions}{leaves_lines(failure.leaves)}"
}

fn condition_line(condition: Condition) -> Text {
  "  {if condition.is_while { "while" } else { "unless" }} {syntax.fact_text(condition.fact)}\n"
}

fn leaves_lines(facts: [Fact]) -> Text {
  facts.map(fact => "  leaves {syntax.fact_text(fact)}\n").join("")
}
