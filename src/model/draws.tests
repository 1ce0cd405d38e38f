// Draws descriptions and machines at random. The tests need each seed to print some rare phrases,
// so a change to the odds, or to the order of the draws, can fail them by chance.
import random { Rng }
import ./rules { repair_for }
import ./stations {
  Action, Condition, Count, Fact, Failure, Script, State, Station, Thing, Wish, after_text,
  failure_text, items_text, lines_per_wish,
}

fn any_of<T: Copy + Owned>(edit rng: Rng, choices: [T]) -> T { choices[rng.below(choices.size)] }

fn one_in(edit rng: Rng, odds: Int) -> Bool { rng.below(odds) == 0 }

// The file and one setting have two values that differ only by a final newline.
fn states_of(thing: Thing) -> List<State> {
  match thing {
    :a => [:absent, :value("1"), :value("2")]
    :f | :b => [:absent, :value("1"), :value("1\n")]
    :s | :t => [:stopped, :running, :stale]
  }
}

fn any_fact(edit rng: Rng) -> Fact {
  thing = any_of(edit rng, Thing.all)
  Fact { thing, state: any_of(edit rng, states_of(thing)) }
}

// No service is wished stale, and most are wished running.
fn any_wished_fact(edit rng: Rng) -> Fact {
  thing = any_of(edit rng, Thing.all)
  if thing.kind is not :service {
    return Fact { thing, state: any_of(edit rng, states_of(thing)) }
  }

  Fact { thing, state: if one_in(edit rng, 4) { :stopped } else { :running } }
}

// A wish may repeat another's fact, or now and then contradict it.
pub fn any_wishes(edit rng: Rng, has_pauses: Bool, has_retries: Bool) -> List<Wish> {
  var wishes = List<Wish>()
  for _ in 0..rng.below(10) {
    fact = any_wished_fact(edit rng)
    disagrees = wishes.any(wish => wish.fact.thing == fact.thing and wish.fact != fact)
    if not disagrees or one_in(edit rng, 4) {
      wishes.push(Wish { fact, line: wishes.size * lines_per_wish + 1 })
    }
  }

  declared = Set.of(wishes.map(wish => wish.fact.thing)).keys()
  for edit wish in wishes {
    others = declared.filter(other => other != wish.fact.thing)
    services = others.filter(other => other.kind is :service)
    wish.requires = others.filter(_ => one_in(edit rng, 6))
    wish.notifies = services.filter(_ => one_in(edit rng, 3))
    if wish.fact.thing.kind is :service { continue }

    if has_pauses and not services.is_empty() {
      wish.pauses = List.filled_by(rng.below(4), _ => any_of(edit rng, services))
    }

    if has_retries {
      wish.retries = List.filled_by(rng.below(3), _ => 1 + rng.below(1 + rng.below(10)))
    }
  }

  wishes
}

// Few `leaves` lines would make a wish true by chance, so some are copied from the wishes. Services
// that notify are rare, so theirs are copied more often.
fn any_leaves(edit rng: Rng, wishes: [Wish]) -> List<Fact> {
  var leaves = List.filled_by(rng.below(3), _ => any_fact(edit rng))
  for wish in wishes {
    odds = if wish.fact.thing.kind is :service and not wish.notifies.is_empty() { 2 } else { 6 }
    if one_in(edit rng, odds) { leaves.insert(rng.below(leaves.size + 1), wish.fact) }
  }

  leaves
}

fn any_condition(edit rng: Rng) -> Condition {
  if one_in(edit rng, 2) {
    :while_true(any_fact(edit rng))
  } else {
    :unless_true(any_fact(edit rng))
  }
}

fn any_action(edit rng: Rng) -> Action {
  found = any_fact(edit rng)
  repair_for(Fact { ..found, state: any_of(edit rng, states_of(found.thing)) }, found.state)
}

fn any_script(edit rng: Rng, wishes: [Wish]) -> Script {
  count = any_of(edit rng, [Count.always, :times(0), :times(1), :times(2), :times(3)])
  conditions = List.filled_by(rng.below(2) * rng.below(4), _ => any_condition(edit rng))
  leaves = any_leaves(edit rng, wishes)
  Script {
    failure: if count is :times(0) { none } else { Failure { count, conditions, leaves } },
    after: if one_in(edit rng, 4) { none } else { any_leaves(edit rng, wishes) },
  }
}

// A stop is only blamed for failing if it always does, and undoes a wish. That's rare by chance.
fn any_harmful_failure(edit rng: Rng, wishes: [Wish]) -> Failure {
  leaves = any_leaves(edit rng, wishes) + any_leaves(edit rng, [])
  thing = any_of(edit rng, Thing.all)
  undoing = Fact { thing, state: if thing.kind is :service { :stopped } else { :absent } }
  Failure { count: :always, leaves: leaves + [undoing] }
}

pub fn any_station(edit rng: Rng, wishes: [Wish], has_pauses: Bool) -> Station {
  var states = Map.of(Thing.all, thing => (thing, any_of(edit rng, states_of(thing))))
  services = Thing.all.filter(thing => thing.kind is :service)
  for service in services {
    if one_in(edit rng, 4) { states[service] = :absent }
  }

  // On half the stations nearly every action has a script, which makes for tangled fights.
  var scripts = Map<Action, Script>()
  for _ in 0..rng.below(9) + 30 * rng.below(2) {
    action = any_action(edit rng)
    scripts[action] = any_script(edit rng, wishes)
  }

  if has_pauses and one_in(edit rng, 5) {
    for thing in services.first_items(1 + rng.below(services.size)) {
      failure = any_harmful_failure(edit rng, wishes)
      scripts[Action { verb: :stop, thing }] = Script { failure }
    }
  }

  Station { states, scripts }
}

// The machine as a person might write it, out of order and with some of its absent files and
// settings.
pub fn any_machine_text(edit rng: Rng, station: Station) -> Text {
  scripts = station.scripts.map(
    (action, script) => failure_text(action, script) + after_text(action, script)
  )
  listed = Thing.all.filter(thing => {
    station.states[thing] is not :absent or (thing.kind is not :service and one_in(edit rng, 2))
  })

  scripts.join("") + items_text(station, listed.reversed())
}
