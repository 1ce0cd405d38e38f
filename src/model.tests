// Compares the command with a slow model of README.md's rules, on generated stations. The model
// shares no code with the program: it writes the two files, and predicts what's printed.
import random { Rng }
import server/scenarios { run_command }
import ./main

// With so few things, declarations and scripts often meet on one. A file's or a setting's first
// value is 1, and two have a second that differs only by a final newline.
table Thing | kind: Str | id: Str | second_value: Str {
  f         | "file"    | "/f"    | `"1\n"`
  a         | "setting" | "a"     | "2"
  b         | "setting" | "b"     | `"1\n"`
  s         | "service" | "s"     | ""
  t         | "service" | "t"     | ""
}

// For a service, these are stopped, running, stale and `unlisted`. For the others, they're absent
// and two values.
type Level = Int where 0 <= it <= 3
const unlisted = 3

type Wish {
  thing: Thing,
  level: Level,
  line: Int,
  requires: List<Thing> = [],
  notifies: List<Thing> = [],
  pauses: List<Thing> = [],
  retries: List<Int> = [],
}

// `word` is "while" or "unless".
type Cause { word: Text, thing: Thing, level: Level }

// `fails_left` counts down to 0, and is -1 for always. With no `after`, `working` is none.
type Script {
  fails_left: Int = 0,
  causes: List<Cause> = [],
  failing: List<(Thing, Level)> = [],
  working: List<(Thing, Level)>? = none,
}

type Station { levels: Map<Thing, Level>, scripts: Map<Text, Script> }

// `author` gave the thing the level `written`, after which it had the level `now`.
type Event { author: Wish, how: Text, thing: Thing, written: Level, now: Level }

// The passes from `since` on would repeat forever, and `blame` says why.
type Prediction {
  exit_code: Int,
  passes: List<List<Text>> = [],
  since: Int = 0,
  blame: List<Text> = [],
}

fn is_service(thing: Thing) -> Bool { thing.kind == "service" }

fn state_text(thing: Thing, level: Level) -> Text {
  if is_service(thing) { return ["stopped", "running", "stale"][level] }
  if level == 2 { "= {thing.second_value}" } else { ["absent", "= 1"][level] }
}

fn fact_line(thing: Thing, level: Level) -> Text {
  "{thing.kind} {thing.id} {state_text(thing, level)}"
}

fn action_for(thing: Thing, found: Level, wanted: Level) -> Text {
  verb = match (thing.kind, wanted) {
    ("file", 0) => "remove"
    ("file", _) => "write"
    ("setting", 0) => "unset"
    ("setting", _) => "set"
    (_, 0) => "stop"
    else => if found == 2 { "restart" } else { "start" }
  }

  "{verb} {thing.id}"
}

fn any_level(edit rng: Rng) -> Level { rng.below(3) }
fn any_thing(edit rng: Rng) -> Thing { Thing.all[rng.below(Thing.all.size)] }

fn any_cause(edit rng: Rng) -> Cause {
  word = if rng.below(2) == 0 { "while" } else { "unless" }
  Cause { word, thing: any_thing(edit rng), level: any_level(edit rng) }
}

// Few effects would make a wish true by chance, so some are copied from the wishes. Services that
// notify are rare, so theirs are copied more often.
fn any_effects(edit rng: Rng, wishes: [Wish]) -> List<(Thing, Level)> {
  var effects = List.filled_by(rng.below(3), _ => (any_thing(edit rng), any_level(edit rng)))
  for wish in wishes {
    odds = if is_service(wish.thing) and not wish.notifies.is_empty() { 2 } else { 6 }
    if rng.below(odds) == 0 {
      effects.insert(rng.below(effects.size + 1), (wish.thing, wish.level))
    }
  }

  effects
}

// Each declaration takes 20 lines of its file. It may repeat another's fact, or contradict it.
fn any_wishes(edit rng: Rng, has_pauses: Bool, has_retries: Bool) -> List<Wish> {
  var wishes = List<Wish>()
  for _ in 0..rng.below(10) {
    thing = any_thing(edit rng)
    level: Level = if is_service(thing) { min(rng.below(4), 1) } else { any_level(edit rng) }
    if wishes.any(wish => wish.thing == thing and wish.level != level) and rng.below(4) > 0 {
      continue
    }

    wishes.push(Wish { thing, level, line: wishes.size * 20 + 1 })
  }

  declared = Set.of(wishes.map(wish => wish.thing)).keys()
  for edit wish in wishes {
    others = declared.filter(other => other != wish.thing)
    wish.requires = others.filter(_ => rng.below(6) == 0)
    wish.notifies = others.filter(other => is_service(other) and rng.below(3) == 0)
    services = others.filter(other => is_service(other))
    if has_pauses and not is_service(wish.thing) and not services.is_empty() {
      wish.pauses = List.filled_by(rng.below(4), _ => services[rng.below(services.size)])
    }

    if has_retries and not is_service(wish.thing) {
      wish.retries = List.filled_by(rng.below(3), _ => 1 + rng.below(1 + rng.below(10)))
    }
  }

  wishes
}

fn any_station(edit rng: Rng, wishes: [Wish]) -> Station {
  var station = Station {
    levels: Map.of(Thing.all, thing => (thing, any_level(edit rng))),
    scripts: Map(),
  }

  for thing in Thing.all {
    if is_service(thing) and rng.below(4) == 0 { station.levels[thing] = unlisted }
  }

  // On half the stations nearly every action has a script, which makes for tangled fights.
  for _ in 0..rng.below(9) + 30 * rng.below(2) {
    station.scripts[
      action_for(any_thing(edit rng), any_level(edit rng), any_level(edit rng))
    ] = Script {
      fails_left: rng.below(5) - 1,
      causes: List.filled_by(rng.below(2) * rng.below(4), _ => any_cause(edit rng)),
      failing: any_effects(edit rng, wishes),
      working: if rng.below(4) == 0 { none } else { any_effects(edit rng, wishes) },
    }
  }

  station
}

fn description_text(wishes: [Wish]) -> Text {
  wishes
    .map(wish => {
      lines = [fact_line(wish.thing, wish.level)]
        + wish.requires.map(other => "  requires {other.kind} {other.id}")
        + wish.notifies.map(other => "  notifies service {other.id}")
        + wish.pauses.map(other => "  pauses service {other.id}")
        + wish.retries.map(count => "  retries {count}")
      lines.join("\n") + "\n".repeat(21 - lines.size)
    })
    .join("")
}

fn leaves_text(effects: [(Thing, Level)]) -> Text {
  effects.map(((thing, level)) => "  leaves {fact_line(thing, level)}\n").join("")
}

fn failure_text(action: Str, script: Script) -> Text {
  times = match script.fails_left {
    0 => return ""
    -1 => "always"
    1 => "once"
    else => "{script.fails_left} times"
  }

  causes = script.causes.map(cause => "  {cause.word} {fact_line(cause.thing, cause.level)}\n")
  "fail {action} {times}\n{causes.join("")}{leaves_text(script.failing)}"
}

fn after_text(action: Str, script: Script) -> Text {
  effects = script.working else return ""
  "after {action}\n{leaves_text(effects)}"
}

fn Station.items_text(self, things: [Thing]) -> Text {
  listed = things.filter(thing => @levels[thing] != unlisted)
  text = listed.map(thing => "{fact_line(thing, @levels[thing])}\n").join("")
  text.replace(fact_line(:f, 2), "file /f\n  | 1")
}

// The machine as a person might write it, out of order and with some of its absent items.
fn Station.input_text(self, edit rng: Rng) -> Text {
  scripts =
    @scripts.map((action, script) => failure_text(action, script) + after_text(action, script))
  written = Thing.all.filter(it => is_service(it) or @levels[it] != 0 or rng.below(2) == 0)
  scripts.join("") + @items_text(written.reversed())
}

const verbs: List<Text> = ["write", "remove", "set", "unset", "start", "stop", "restart"]

// The machine as the command prints it.
fn Station.output_text(self) -> Text {
  actions = verbs
    .flat_map(verb => Thing.all.map(thing => "{verb} {thing.id}"))
    .filter(action => @scripts.has(action))

  @items_text(Thing.all.filter(thing => is_service(thing) or @levels[thing] != 0))
    + actions.map(action => failure_text(action, @scripts[action])).join("")
    + actions.map(action => after_text(action, @scripts[action])).join("")
}

// Each fact keeps its first line, and gets the clauses of all its declarations.
fn distinct(written: [Wish]) -> List<Wish> {
  written.filter_map(wish => {
    alike = written.filter(other => other.thing == wish.thing and other.level == wish.level)
    if alike[0] != wish { return none }
    Wish {
      ..wish,
      requires: Set.of(alike.flat_map(other => other.requires)).keys(),
      notifies: Set.of(alike.flat_map(other => other.notifies)).keys(),
      pauses: Set.of(alike.flat_map(other => other.pauses)).keys(),
      retries: alike.flat_map(other => other.retries),
    }
  })
}

// A wish's own requirements, and then those of each service that it pauses and that's wished down.
fn Wish.needs(self, wishes: [Wish]) -> List<Thing> {
  stops = @pauses.flat_map(service => wishes.filter(it => it.thing == service and it.level == 0))
  @requires + stops.flat_map(stop => stop.requires)
}

// Returns false if the wish is part of a circle, or waits for one.
fn place(wish: Wish, wishes: [Wish], depth: Int, edit order: List<Wish>) -> Bool {
  if order.has(wish) { return true }
  if depth > wishes.size { return false }
  needs = wish.needs(wishes)
  for other in wishes {
    is_awaited = needs.has(other.thing) or (other.notifies + other.pauses).has(wish.thing)
    if is_awaited and not place(other, wishes, depth + 1, edit order) { return false }
  }

  order.push(wish)
  true
}

fn Wish.name(self) -> Text { "{@thing.kind} {@thing.id} (line {@line})" }

fn Wish.accepts(self, level: Level) -> Bool {
  level == @level or (level == unlisted and @level == 0)
}

fn Station.holds(self, wish: Wish) -> Bool { wish.accepts(@levels[wish.thing]) }

fn Station.is_up(self, service: Thing) -> Bool { @levels[service] is 1 | 2 }

fn Station.script(self, action: Str) -> Script { @scripts.get(action) else Script {} }

// Running covers stale, stopped covers unlisted, and a file's text covers it with a newline.
fn Station.fires(self, script: Script) -> Bool {
  active = script.causes.filter(cause => {
    now = @levels[cause.thing]
    is_covered = cause.thing.kind != "setting" and (cause.level, now) is (1, 2) | (0, 3)
    (now == cause.level or is_covered) == (cause.word == "while")
  })

  script.fails_left != 0 and (script.causes.is_empty() or not active.is_empty())
}

// Returns the lines that are printed, as the next four do.
fn Station.apply(
  edit self,
  author: Wish,
  deed: Str,
  effects: [(Thing, Level)],
  edit events: List<Event>,
) -> List<Text> {
  for (thing, level) in effects {
    if not (is_service(thing) and level == 1 and @levels[thing] == 2) { @levels[thing] = level }
    how = "whose {deed} leaves {fact_line(thing, level)}"
    events.push(Event { author, how, thing, written: level, now: @levels[thing] })
  }

  effects.map(((thing, level)) => "    leaves {fact_line(thing, level)}")
}

const by_repair = "which wants"
const by_pause = "which pauses it"
const by_notice = "which calls for another restart"

fn Station.repair(
  edit self,
  author: Wish,
  verb: Str,
  effects: [(Thing, Level)],
  edit events: List<Event>,
) -> List<Text> {
  Wish { thing, level, .. } = author
  @levels[thing] = level
  how = "{by_repair} {fact_line(thing, level)}"
  events.push(Event { author, how, thing, written: level, now: level })
  @apply(author, verb, effects, edit events)
}

fn Station.notify(edit self, author: Wish, ending: Str, edit events: List<Event>) -> List<Text> {
  for service in author.notifies {
    if @levels[service] is 1 | 2 {
      @levels[service] = 2
      events.push(Event { author, how: by_notice, thing: service, written: 2, now: 2 })
    }
  }

  author.notifies.map(service => "    notifies service {service.id}{ending}")
}

fn Station.pass(edit self, order: [Wish], edit events: List<Event>) -> List<Text> {
  // For the line of each wish that failed or was blocked, `troubles` says where that began.
  var lines = List<Text>(), troubles = Map<Int, Text>()
  for wish in order { lines += @turn(wish, order, edit troubles, edit events) }

  lines
}

fn Station.turn(
  edit self,
  wish: Wish,
  order: [Wish],
  edit troubles: Map<Int, Text>,
  edit events: List<Event>,
) -> List<Text> {
  failed = "{wish.name()}, which failed"
  var lines = List<Text>(), waiting = copy wish.pauses
  loop {
    action = action_for(wish.thing, @levels[wish.thing], wish.level)
    value = if action.starts_with("set ") { " {state_text(wish.thing, wish.level)}" } else { "" }
    title = "{action}{value} (line {wish.line})"
    if @trouble_for(wish, order, troubles) is some(why) {
      troubles[wish.line] = why
      if not @holds(wish) { lines.push("  blocked: {title} needs {why}") }
      return lines
    }

    if @holds(wish) { return lines }

    if waiting.is_empty() {
      if wish.pauses.first_where(service => @is_up(service)) is some(up) {
        troubles[wish.line] = failed
        return lines + ["  FAILED to {title}: service {up.id} is up"]
      }

      for _ in 0..=(wish.retries.max() else 0) {
        if @act(wish, none, title, order, edit lines, edit events) { return lines }
        if @holds(wish) or @trouble_for(wish, order, troubles) is not none { break }
        if wish.pauses.any(service => @is_up(service)) { break }
      }

      troubles[wish.line] = failed
      return lines
    }

    next = waiting.remove(0)
    stop = "stop {next.id}, for {wish.name()}"
    if @is_up(next) and not @act(wish, next, stop, order, edit lines, edit events) {
      troubles[wish.line] = failed
      return lines
    }
  }
}

// Tries to stop `paused` for the wish, or else to repair the wish. Returns whether that worked.
fn Station.act(
  edit self,
  wish: Wish,
  paused: Thing?,
  title: Str,
  order: [Wish],
  edit lines: List<Text>,
  edit events: List<Event>,
) -> Bool {
  repair = action_for(wish.thing, @levels[wish.thing], wish.level)
  (action, deed): (Text, Text) = match paused {
    some(service) => ("stop {service.id}", "stop of {service.id}")
    none => (repair, repair.cut(' ').0)
  }

  // What a restart lacks, it has from the start. Any other action is its own stand-in.
  stand_in = action.replace("restart ", "start ")
  own = @script(action)
  counted = if own.fails_left == 0 { stand_in } else { action }
  script = @script(counted)
  working = own.working else @script(stand_in).working else []
  before = copy self
  is_failure = @fires(script)
  if is_failure {
    if script.fails_left > 0 { @scripts[counted].fails_left -= 1 }
    lines += ["  FAILED to {title}"] + @apply(wish, "failed {deed}", script.failing, edit events)
  } else if paused is some(service) {
    @levels[service] = 0
    events.push(Event { author: wish, how: by_pause, thing: service, written: 0, now: 0 })
    lines += ["  {title}"] + @apply(wish, deed, working, edit events)
  } else {
    lines += ["  {title}"] + @repair(wish, deed, working, edit events)
  }

  made_true = order.filter(other => @holds(other) and not before.holds(other))
  is_repaired = not is_failure and paused is none
  if is_repaired { lines += @notify(wish, "", edit events) }
  for other in made_true.sorted_by(it => it.line) {
    if not is_repaired or other != wish {
      lines += @notify(other, ", for {other.name()}", edit events)
    }
  }

  not is_failure
}

// Says what's wrong with the first of the wish's requirements that isn't met.
fn Station.trouble_for(self, wish: Wish, wishes: [Wish], troubles: Map<Int, Text>) -> Text? {
  for thing in wish.needs(wishes) {
    for required in wishes.filter(other => other.thing == thing).sorted_by(other => other.line) {
      if troubles.get(required.line) is some(why) { return why }
      if not @holds(required) { return "{required.name()}, which was undone" }
    }
  }

  none
}

// Looks back from each repair in a round of a loop to when its wish last held, and blames whatever
// has gone against the wish since. Only a restart is blamed on a notice.
fn blame_for(round: [Event]) -> List<Text> {
  events = round + round
  var blame = Set<Text>()
  for at in round.size..events.size {
    if not events[at].how.starts_with(by_repair) { continue }
    victim = events[at].author
    earlier = events[..at].filter(event => event.thing == victim.thing).reversed()
    is_restart = action_for(victim.thing, earlier[0].now, victim.level).starts_with("restart")
    for event in earlier {
      if victim.accepts(event.now) { break }
      if not victim.accepts(event.written) and (is_restart or event.how != by_notice) {
        blame.add("{victim.name()} keeps being undone by {event.author.name()}, {event.how}")
      }
    }
  }

  blame.keys().sorted()
}

// Joins each cause in a verdict to the heading above it.
fn printed_blame(verdict: Str) -> List<Text> {
  var headings = List<Text>(), blame = List<Text>()
  for line in verdict.lines()[1..] {
    if line.starts_with("    ") {
      blame.push("{headings[headings.size - 1]} {line.trim()}")
    } else {
      headings.push(line.trim())
    }
  }

  expect Set.of(headings).size == headings.size
  expect headings.all(heading => blame.any(cause => cause.starts_with(heading)))
  blame.sorted()
}

// Whether this line of a pass is a repair that succeeded.
fn is_repair(line: Str) -> Bool {
  line.ends_with(")") and not line.contains("FAILED") and not line.contains(", for ")
}

fn Station.settle(edit self, wishes: [Wish], limit: Int?) -> Prediction {
  var order = List<Wish>(), history = List<Station>(), passes = List<List<Text>>()
  for wish in wishes {
    if not place(wish, wishes, 0, edit order) { return Prediction { exit_code: 2 } }
  }

  var events = List<List<Event>>()
  loop {
    if history.find(self) is some(since) {
      is_fight = passes[since..].any(lines => lines.any(line => is_repair(line)))
      blame = blame_for(events[since..].flat_map(of_pass => of_pass))
      return Prediction { exit_code: if is_fight { 3 } else { 1 }, passes, since, blame }
    }

    if limit == passes.size { return Prediction { exit_code: 4, passes } }

    history.push(self)
    events.push([])
    lines = @pass(order, edit events[passes.size])
    passes.push(if lines.is_empty() { ["  nothing to do"] } else { lines })
    if lines.is_empty() { return Prediction { exit_code: 0, passes } }
  }
}

fn Prediction.log(self) -> Text {
  var lines = List<Text>()
  for index, printed in @passes { lines += ["pass {index + 1}"] + printed }
  lines.join("\n")
}

fn Prediction.verdict(self) -> Text {
  last = @passes.size
  count = if last == 1 { "1 pass" } else { "{last} passes" }
  repeated = if @since + 1 == last { "pass {last}" } else { "passes {@since + 1} to {last}" }
  match @exit_code {
    0 => "Settled in {count}."
    1 => "Stuck: {repeated} would repeat forever."
    3 => "Never settles: {repeated} would repeat forever."
    else => "Stopped after {count}, by --max-passes."
  }
}

// A `fail` or an `after` gets a warning unless it names an action on something that's wished for.
// So does a line under one, unless its thing is wished for, is listed, or is both left and tested.
fn warnings(file: Str, machine: Str, wishes: [Wish]) -> Text {
  var text = ""
  for index, line in machine.lines() {
    words = line.words().list()
    if words[0] is "file" | "setting" | "service" | "|" { continue }
    id = words[2]
    thing = Thing.all.first_where(it => it.id == id) else panic("only things are scripted")
    if wishes.any(wish => wish.thing == thing) { continue }

    name = "{thing.kind} {id}"
    is_tested = machine.contains("while {name}") or machine.contains("unless {name}")
    is_listed = machine.contains("\n{name}")
    start = "settle: {file}:{index + 1}: warning: {name}"
    if words[0] is "fail" | "after" {
      text.add("{start} isn't declared, so this never fires\n")
    } else if not is_listed and not (is_tested and machine.contains("leaves {name}")) {
      text.add("{start} is neither declared nor on the machine\n")
    }
  }

  text
}

// Returns what was printed.
fn check_one_station(edit rng: Rng, has_pauses: Bool, has_retries: Bool = false) -> Text {
  wishes = any_wishes(edit rng, has_pauses, has_retries)
  var station = any_station(edit rng, wishes)

  // A stop is only blamed for failing if it always does, and undoes a wish. That's rare by chance.
  if has_pauses and rng.below(5) == 0 {
    for stop in ["stop s", "stop t"].first_items(1 + rng.below(2)) {
      failing =
        any_effects(edit rng, wishes) + any_effects(edit rng, []) + [(any_thing(edit rng), 0)]
      station.scripts[stop] = Script { fails_left: -1, failing }
    }
  }

  limit: Int? = if rng.below(4) == 0 { 1 + rng.below(4) } else { none }
  option = if limit is some(count) { " --max-passes {count}" } else { "" }
  scenarios.write_file("wanted", description_text(wishes))
  found = station.input_text(edit rng)
  scenarios.write_file("found", found)
  result = run_command("wanted found --out after{option}")
  predicted = station.settle(distinct(wishes), limit)
  expect result.exit_code == predicted.exit_code
  if predicted.exit_code == 2 {
    expect result.stdout == "" and result.stderr.contains("in a circle")
    expect not result.stderr.contains("warning")
    return result.stderr
  }

  expect result.stderr == warnings("found", found, wishes)
  [log, verdict, machine] =
    result.stdout.split_text("\n\n").list()[..] else panic("{result.stdout}")
  expect log == predicted.log()
  expect verdict.lines()[0] == predicted.verdict()
  expect printed_blame(verdict) == predicted.blame
  expect machine == "# The resulting machine\n{station.output_text()}"
  expect scenarios.read_file("after") == station.output_text()

  // Every repair that succeeds in the last pass of a fight is named, and so is a cause.
  for line in log.split_text("pass {predicted.passes.size}\n").list()[1].lines() {
    if predicted.exit_code == 3 and is_repair(line) {
      expect verdict.contains("({line.cut('(').1 else ""} keeps being undone\n    by ")
    }
  }

  // A run that was stopped early goes on from the saved machine, and any other ends as it did.
  exit_code = if predicted.exit_code == 4 {
    station.settle(distinct(wishes), none).exit_code
  } else {
    predicted.exit_code
  }

  again = run_command("wanted after")
  expect again.exit_code == exit_code
  expect again.stdout.ends_with("# The resulting machine\n{station.output_text()}")
  if predicted.exit_code != 4 {
    expect again.stdout.starts_with("pass 1\n  nothing to do\n\n") == (exit_code == 0)
  }

  result.stderr + result.stdout
}

// Each seed's stations have to print all of these, or the test would pass without trying them.
const phrases: List<Text> = [
  "Settled in",
  "Stuck:",
  "Never settles:",
  "Stopped after",
  "in a circle",
  "which failed",
  "which was undone",
  by_repair,
  by_notice,
  "whose failed",
  ", for file",
  ", for setting",
  ", for service",
  "never fires",
  "file /f is neither",
  "setting a is neither",
  "service s is neither",
]

test "the command agrees with the model, and its result holds in a second run" with scenarios {
  var rng = random.new(each(0..25)), printed = ""
  scenarios.run(main.main, autostart: false, () => {
    for _ in 0..600 { printed.add(check_one_station(edit rng, has_pauses: false)) }
  })

  expect phrases.filter(phrase => not printed.contains(phrase)) == []
}

const pause_phrases: List<Text> = [
  "is paused by",
  "whose stop requires",
  "  stop s, for",
  "FAILED to stop t, for",
  " is up",
  by_pause,
  "whose stop of",
  "whose failed stop of",
]

test "the command agrees with the model when changes pause services" with scenarios {
  var rng = random.new(each(0..10)), printed = ""
  scenarios.run(main.main, autostart: false, () => {
    for _ in 0..1000 { printed.add(check_one_station(edit rng, has_pauses: true)) }
  })

  expect (phrases + pause_phrases).filter(phrase => not printed.contains(phrase)) == []
}

// Returns the line of each try that repeats the failed one just before it.
fn retries_in(printed: Str) -> List<Text> {
  actions = printed.lines().filter(line => not line.starts_with("    "))
  var retries = List<Text>()
  for at in 1..actions.size {
    title = actions[at - 1].strip_prefix("  FAILED to ") else continue
    if actions[at].ends_with(title) { retries.push(actions[at]) }
  }

  retries
}

test "the command agrees with the model when changes are retried" with scenarios {
  var rng = random.new(each(0..10)), printed = ""
  scenarios.run(main.main, autostart: false, () => {
    for at in 0..1000 {
      printed.add(check_one_station(edit rng, has_pauses: at % 2 == 0, has_retries: true))
    }
  })

  expect phrases.filter(phrase => not printed.contains(phrase)) == []
  retries = retries_in(printed)
  expect retries.count(line => is_repair(line)) >= 20
  expect retries.count(line => not is_repair(line)) >= 20
}
