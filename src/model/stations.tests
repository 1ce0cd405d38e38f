// The model's small stations, and how they're written in the two files.

pub type Kind = file | setting | service

// With so few things, declarations and scripts often meet on one.
pub table Thing | kind: Kind | id: Str {
  f             | :file      | "/f"
  a             | :setting   | "a"
  b             | :setting   | "b"
  s             | :service   | "s"
  t             | :service   | "t"
}

pub type State = absent | value(Text) | stopped | running | stale

pub data Fact { thing: Thing, state: State }

// A declaration.
pub data Wish {
  fact: Fact,
  line: Int,
  requires: List<Thing> = [],
  notifies: List<Thing> = [],
  pauses: List<Thing> = [],
  retries: List<Int> = [],
}

// These are in the order in which a resulting machine lists its scripts.
pub type Verb = write | remove | set | unset | start | stop | restart

pub data Action { verb: Verb, thing: Thing }

pub type Count = always | times(Int)

pub type Condition = while_true(Fact) | unless_true(Fact)

pub data Failure { count: Count, conditions: List<Condition> = [], leaves: List<Fact> }

// An action's `fail`, and the `leaves` lines of its `after`.
pub data Script { failure: Failure? = none, after: List<Fact>? = none }

pub data Station { states: Map<Thing, State>, scripts: Map<Action, Script> }

pub fn thing_text(thing: Thing) -> Text { "{thing.kind.name} {thing.id}" }

pub fn state_text(state: State) -> Text {
  match state {
    :value(value) => if value.has('\n') { "= \"{value.replace("\n", `\n`)}\"" } else { "= {value}" }
    :absent => "absent"
    :stopped => "stopped"
    :running => "running"
    :stale => "stale"
  }
}

pub fn fact_text(fact: Fact) -> Text { "{thing_text(fact.thing)} {state_text(fact.state)}" }

pub fn action_text(action: Action) -> Text { "{action.verb.name} {action.thing.id}" }

// Each declaration is padded to this size, so that its line is known before its clauses are drawn.
pub const lines_per_wish = 20

pub fn description_text(wishes: [Wish]) -> Text {
  var text = ""
  for wish in wishes {
    lines = [fact_text(wish.fact)]
      + wish.requires.map(other => "  requires {thing_text(other)}")
      + wish.notifies.map(other => "  notifies {thing_text(other)}")
      + wish.pauses.map(other => "  pauses {thing_text(other)}")
      + wish.retries.map(count => "  retries {count}")
    text.add(lines.join("\n") + "\n".repeat(lines_per_wish + 1 - lines.size))
  }

  text
}

fn leaves_text(facts: [Fact]) -> Text { facts.map(fact => "  leaves {fact_text(fact)}\n").join("") }

pub fn failure_text(action: Action, script: Script) -> Text {
  failure = script.failure else return ""
  count = match failure.count {
    :always => "always"
    :times(1) => "once"
    :times(times) => "{times} times"
  }

  conditions = failure.conditions.map(condition => match condition {
    :while_true(fact) => "  while {fact_text(fact)}\n"
    :unless_true(fact) => "  unless {fact_text(fact)}\n"
  })

  "fail {action_text(action)} {count}\n{conditions.join("")}{leaves_text(failure.leaves)}"
}

pub fn after_text(action: Action, script: Script) -> Text {
  leaves = script.after else return ""
  "after {action_text(action)}\n{leaves_text(leaves)}"
}

// A file that ends in a newline is written with a `|` line.
fn entry_text(fact: Fact) -> Text {
  match fact.state {
    :value(value) if fact.thing.kind is :file and value.ends_with("\n") =>
      "{thing_text(fact.thing)}\n  | {value}"
    else => "{fact_text(fact)}\n"
  }
}

pub fn items_text(station: Station, things: [Thing]) -> Text {
  things.map(thing => entry_text(Fact { thing, state: station.states[thing] })).join("")
}

// The machine as the command prints it: sorted, and without its absent items.
pub fn resulting_text(station: Station) -> Text {
  actions = Verb.all
    .flat_map(verb => Thing.all.map(thing => Action { verb, thing }))
    .filter(action => station.scripts.has(action))

  items_text(station, Thing.all.filter(thing => station.states[thing] is not :absent))
    + actions.map(action => failure_text(action, station.scripts[action])).join("")
    + actions.map(action => after_text(action, station.scripts[action])).join("")
}
