// The rules of README.md and NOTES.md, written to be checked by eye and not to be fast. They
// predict all that the command prints.
import ./stations {
  Action, Fact, Failure, State, Station, Thing, Verb, Wish, action_text, fact_text, state_text,
  thing_text,
}

// Facts

// An absent service counts as stopped.
fn Fact.accepts(self, found: State) -> Bool {
  found == @state or (@state is :stopped and found is :absent)
}

// In a condition, running also covers stale, and a file's text covers that text and a newline.
fn Fact.covers(self, found: State) -> Bool {
  @accepts(found) or match (@thing.kind, @state) {
    (:service, :running) => found is :stale
    (:file, :value(text)) => found == :value("{text}\n")
    else => false
  }
}

fn Station.holds(self, fact: Fact) -> Bool { fact.accepts(@states[fact.thing]) }

fn Station.is_up(self, service: Thing) -> Bool { @states[service] is :running | :stale }

pub fn repair_for(wanted: Fact, found: State) -> Action {
  verb: Verb = match (wanted.thing.kind, wanted.state) {
    (:file, :absent) => :remove
    (:file, _) => :write
    (:setting, :absent) => :unset
    (:setting, _) => :set
    (:service, :stopped) => :stop
    (:service, _) => if found is :stale { :restart } else { :start }
  }

  Action { verb, thing: wanted.thing }
}

// Scripts

// A restart with no `fail` or `after` of its own uses the start's.
fn stand_in(action: Action) -> Action {
  if action.verb is :restart { Action { ..action, verb: :start } } else { action }
}

// Each condition is a cause of its own.
fn Station.fires(self, failure: Failure) -> Bool {
  failure.conditions.is_empty() or failure.conditions.any(condition => match condition {
    :while_true(fact) => fact.covers(@states[fact.thing])
    :unless_true(fact) => not fact.covers(@states[fact.thing])
  })
}

// Returns the action's failure if it fires now, and counts it off.
fn Station.use_failure(edit self, action: Action) -> Failure? {
  listed = if @scripts.get(action)?.failure is none { stand_in(action) } else { action }
  failure = try @scripts.get(listed)?.failure
  if not @fires(failure) { return none }

  @scripts[listed].failure = match failure.count {
    :always => failure
    :times(1) => none
    :times(times) => Failure { ..failure, count: :times(times - 1) }
  }

  failure
}

fn Station.after(self, action: Action) -> List<Fact> {
  @scripts.get(action)?.after else @scripts.get(stand_in(action))?.after else []
}

// The order of the turns

// Each fact keeps its first line, and gets the clauses of all its declarations.
fn merged(written: [Wish]) -> List<Wish> {
  written.filter_map(wish => {
    alike = written.filter(other => other.fact == wish.fact)
    if alike[0] != wish { return none }
    Wish {
      ..wish,
      requires: Set.of(alike.flat_map(other => other.requires)).keys(),
      notifies: Set.of(alike.flat_map(other => other.notifies)).keys(),
      pauses: Set.of(alike.flat_map(other => other.pauses)).keys(),
      retries: alike.flat_map(other => other.retries),
    }
  })
}

// A wish's own requirements, and then those of each service that it pauses and that's wished down.
fn Wish.requirements(self, wishes: [Wish]) -> List<Thing> {
  stops = @pauses.flat_map(thing => wishes.filter(it => it.fact == Fact { thing, state: :stopped }))
  @requires + stops.flat_map(stop => stop.requires)
}

// Adds the wish to the order, after all that it waits for. Returns false if it's part of a circle,
// or waits for one.
fn place(wish: Wish, wishes: [Wish], depth: Int, edit order: List<Wish>) -> Bool {
  if order.has(wish) { return true }
  if depth > wishes.size { return false }
  required = wish.requirements(wishes)
  for other in wishes {
    is_awaited =
      required.has(other.fact.thing) or (other.notifies + other.pauses).has(wish.fact.thing)
    if is_awaited and not place(other, wishes, depth + 1, edit order) { return false }
  }

  order.push(wish)
  true
}

// One pass

type Means = repair | pause | notice | leaves(deed: Text)

// `author` wrote this fact to the machine, after which its thing was in the state `now`.
type Event { author: Wish, means: Means, written: Fact, now: State }

type Pass {
  station: Station,
  order: [Wish],
  // For the line of each wish that failed or was blocked, this says where the trouble began.
  troubles: Map<Int, Text> = Map(),
  printed: List<Text> = [],
  events: List<Event> = [],
}

fn Wish.name(self) -> Text { "{thing_text(@fact.thing)} (line {@line})" }

fn Pass.take_turn(edit self, wish: Wish) {
  for service in wish.pauses {
    if not @is_needed_and_unblocked(wish) { break }
    if @station.is_up(service) and not @try_to_pause(wish, service) {
      return @count_as_failed(wish)
    }
  }

  if @trouble_for(wish) is some(trouble) {
    @troubles[wish.line] = trouble
    if not @station.holds(wish.fact) { @printed.push("  blocked: {@title(wish)} needs {trouble}") }
    return
  }

  if @station.holds(wish.fact) { return }

  if @service_in_the_way(wish) is some(service) {
    @printed.push("  FAILED to {@title(wish)}: {thing_text(service)} is up")
    return @count_as_failed(wish)
  }

  for _ in 0..=(wish.retries.max() else 0) {
    if @try_to_repair(wish) { return }
    if not @is_needed_and_unblocked(wish) or @service_in_the_way(wish) is not none { break }
  }

  @count_as_failed(wish)
}

fn Pass.is_needed_and_unblocked(self, wish: Wish) -> Bool {
  not @station.holds(wish.fact) and @trouble_for(wish) is none
}

// Says what's wrong with the first of the wish's requirements that isn't met.
fn Pass.trouble_for(self, wish: Wish) -> Text? {
  for thing in wish.requirements(@order) {
    for required in @order.filter(it => it.fact.thing == thing).sorted_by(it => it.line) {
      if @troubles.get(required.line) is some(trouble) { return trouble }
      if not @station.holds(required.fact) { return "{required.name()}, which was undone" }
    }
  }

  none
}

fn Pass.service_in_the_way(self, wish: Wish) -> Thing? {
  wish.pauses.first_where(service => @station.is_up(service))
}

fn Pass.count_as_failed(edit self, wish: Wish) {
  @troubles[wish.line] = "{wish.name()}, which failed"
}

fn Pass.repair_of(self, wish: Wish) -> Action {
  repair_for(wish.fact, @station.states[wish.fact.thing])
}

fn Pass.title(self, wish: Wish) -> Text {
  repair = @repair_of(wish)
  value = if repair.verb is :set { " {state_text(wish.fact.state)}" } else { "" }
  "{action_text(repair)}{value} (line {wish.line})"
}

fn Pass.try_to_pause(edit self, wish: Wish, service: Thing) -> Bool {
  title = "stop {service.id}, for {wish.name()}"
  @act(wish, :pause, Fact { thing: service, state: :stopped }, title, deed: "stop of {service.id}")
}

fn Pass.try_to_repair(edit self, wish: Wish) -> Bool {
  @act(wish, :repair, wish.fact, @title(wish), deed: @repair_of(wish).verb.name)
}

// Tries to make `goal` true, and returns whether that worked. The action is printed as `title`, and
// blamed as `deed`.
fn Pass.act(edit self, wish: Wish, means: Means, goal: Fact, title: Str, deed: Str) -> Bool {
  action = repair_for(goal, @station.states[goal.thing])
  unmet = @order.filter(other => not @station.holds(other.fact))
  failure = @station.use_failure(action)
  if failure is some(fired) {
    @printed.push("  FAILED to {title}")
    @leave(wish, "failed {deed}", fired.leaves)
  } else {
    @printed.push("  {title}")
    @change(wish, means, goal)
    @leave(wish, deed, @station.after(action))
  }

  // What came true is judged before any notice is sent. A repair's own notices come first.
  made_true = unmet.filter(other => @station.holds(other.fact)).sorted_by(other => other.line)
  is_repaired = failure is none and means is :repair
  if is_repaired { @notify(wish, "") }
  for other in made_true {
    if not (is_repaired and other == wish) { @notify(other, ", for {other.name()}") }
  }

  failure is none
}

fn Pass.leave(edit self, author: Wish, deed: Str, facts: [Fact]) {
  for fact in facts {
    @printed.push("    leaves {fact_text(fact)}")
    @change(author, :leaves(deed), fact)
  }
}

// A notice makes a service stale if it's up.
fn Pass.notify(edit self, author: Wish, suffix: Str) {
  for thing in author.notifies {
    @printed.push("    notifies {thing_text(thing)}{suffix}")
    if @station.is_up(thing) { @change(author, :notice, Fact { thing, state: :stale }) }
  }
}

// A `leaves` line doesn't cancel a restart that's due.
fn Pass.change(edit self, author: Wish, means: Means, written: Fact) {
  Fact { thing, state } = written
  stays_due = means is :leaves(_) and state is :running and @station.states[thing] is :stale
  if not stays_due { @station.states[thing] = state }
  @events.push(Event { author, means, written, now: @station.states[thing] })
}

// A whole run

pub table Ending | exit_code: Int {
  settled        | 0
  stuck          | 1
  never_settles  | 3
  stopped_early  | 4
}

// `passes` has the lines of each pass. In a loop, those from `since` on would repeat forever, and
// `blame` says why.
pub data Prediction {
  ending: Ending,
  station: Station,
  passes: List<List<Text>>,
  since: Int = 0,
  blame: List<Text> = [],
}

// Returns none if the wishes wait for each other in a circle.
pub fn predict(written: [Wish], found: Station, max_passes: Int?) -> Prediction? {
  wishes = merged(written)
  var order = List<Wish>()
  for wish in wishes {
    if not place(wish, wishes, 0, edit order) { return none }
  }

  var station = found, history = List<Station>()
  var passes = List<List<Text>>(), events = List<List<Event>>()
  loop {
    if history.find(station) is some(since) {
      round = events[since..].flat_map(of_pass => of_pass)
      ending: Ending = if round.any(it => it.means is :repair) { :never_settles } else { :stuck }
      return Prediction { ending, station, passes, since, blame: blame_for(round) }
    }

    if max_passes == passes.size {
      return Prediction { ending: :stopped_early, station, passes }
    }

    history.push(station)
    var pass = Pass { station, order }
    for wish in order { pass.take_turn(wish) }
    station = pass.station
    if pass.printed.is_empty() {
      passes.push(["  nothing to do"])
      return Prediction { ending: :settled, station, passes }
    }

    passes.push(pass.printed)
    events.push(pass.events)
  }
}

pub fn Prediction.log(self) -> Text {
  var lines = List<Text>()
  for index, printed in @passes { lines += ["pass {index + 1}"] + printed }
  lines.join("\n")
}

pub fn Prediction.verdict(self) -> Text {
  last = @passes.size
  count = if last == 1 { "1 pass" } else { "{last} passes" }
  repeated = if @since + 1 == last { "pass {last}" } else { "passes {@since + 1} to {last}" }
  match @ending {
    :settled => "Settled in {count}."
    :stuck => "Stuck: {repeated} would repeat forever."
    :never_settles => "Never settles: {repeated} would repeat forever."
    :stopped_early => "Stopped after {count}, by --max-passes."
  }
}

// Blame

// Looks back from each repair in a round of a loop to when its wish last held, and blames whatever
// has gone against the wish since. Only a restart is blamed on a notice.
fn blame_for(round: [Event]) -> List<Text> {
  events = round + round
  var blame = Set<Text>()
  for at in round.size..events.size {
    if events[at].means is not :repair { continue }
    victim = events[at].author
    earlier = events[..at].filter(event => event.written.thing == victim.fact.thing).reversed()
    is_restart = repair_for(victim.fact, earlier[0].now).verb is :restart
    for event in earlier {
      if victim.fact.accepts(event.now) { break }
      if victim.fact.accepts(event.written.state) { continue }
      if is_restart or event.means is not :notice {
        blame.add("{victim.name()} keeps being undone by {event.author.name()}, {event.how()}")
      }
    }
  }

  blame.keys().sorted()
}

fn Event.how(self) -> Text {
  match @means {
    :repair => "which wants {fact_text(@written)}"
    :pause => "which pauses it"
    :notice => "which calls for another restart"
    :leaves(deed) => "whose {deed} leaves {fact_text(@written)}"
  }
}

// Warnings

// A `fail` or an `after` gets a warning unless it names an action on something that's wished for.
// So does a line under one, unless its thing is wished for, is listed, or is both left and tested.
pub fn warnings(file: Str, machine: Str, wishes: [Wish]) -> Text {
  var text = ""
  for index, line in machine.lines() {
    words = line.words().list()
    if words[0] is "file" | "setting" | "service" | "|" { continue }
    thing = Thing.all.first_where(it => it.id == words[2]) else panic("only things are scripted")
    if wishes.any(wish => wish.fact.thing == thing) { continue }

    name = thing_text(thing)
    is_tested = machine.contains("while {name}") or machine.contains("unless {name}")
    is_listed = machine.contains("\n{name}")
    start = "settle: {file}:{index + 1}: warning: {name}"
    if words[0] is "fail" | "after" {
      text.add("{start} isn't declared, so this never fires\n")
    } else if not is_listed and not (is_tested and machine.contains("leaves {name}")) {
      text.add("{start} is neither declared nor on the machine\n")
    }
  }

  text
}
