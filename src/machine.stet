// The modeled computer, and the script of how it misbehaves.

import ./items { Action, Fact, Item, State }

pub type Times = Int where it >= 1

// A cause of a failure: a fact that holds, for a `while` line, or that doesn't, for an `unless`.
pub data Condition { is_while: Bool, fact: Fact }

// An action fails this many more times, or always if `times` is none. If it has conditions, it only
// fails when one of them is met.
pub data Failure { times: Times?, reason: Text, conditions: List<Condition>, leaves: List<Fact> }

pub data Machine {
  // Absent items are left out, so that two machines that are alike are also equal.
  states: Map<Item, State> = Map(),
  failures: Map<Action, Failure> = Map(),
  side_effects: Map<Action, List<Fact>> = Map(),  // what else an action does when it succeeds
}

pub fn Machine.state_of(self, item: Item) -> State { @states.get(item) else :absent }

pub fn Machine.has(self, fact: Fact) -> Bool {
  // The passes' claims rest on this function, so its meaning is spelled out apart from the code.
  claim result == match @states.get(fact.item) {
    some(:absent) | none => fact.state is :absent | :stopped
    some(state) => state == fact.state
  }

  items.satisfies(@state_of(fact.item), fact.state)
}

pub fn Machine.is_up(self, service: Item) -> Bool { @state_of(service) is :running | :stale }

pub fn Machine.put(edit self, item: Item, state: State) {
  if state is :absent { _ = @states.swap_remove(item) } else { @states[item] = state }
}

// The restart that's due is kept in the machine, so that it outlasts a failure, a pass and a run.
// A service that isn't running needs none, since it will see the change when it starts.
pub fn Machine.notify(edit self, service: Item) {
  if @state_of(service) is :running { @put(service, :stale) }
}

// Starting a service that's already up isn't a restart, so one that's due stays due.
pub spec fn after_leaving(facts: [Fact], item: Item, before: State) -> State {
  claim if every fact in facts { fact.item != item } { result == before }
  claim result == before or facts.has(Fact { item, state: result })

  last = facts.last() else return before
  state = after_leaving(facts[..facts.size - 1], item, before)
  if last.item != item or (last.state is :running and state is :stale) { state } else { last.state }
}

pub fn Machine.leave(edit self, facts: [Fact]) {
  claim every item: Item {
    @state_of(item) == after_leaving(facts, item, (old self).state_of(item))
  }

  for fact in facts {
    if fact.state is :running and @state_of(fact.item) is :stale { continue }
    @put(fact.item, fact.state)
  }
}

// Returns the `fail` or the `after` for an action. A restart that has none uses the start's.
pub spec fn script_for<T: Copy>(scripts: Map<Action, T>, action: Action) -> T? {
  if scripts.get(action) is some(own) { return own }
  if action.verb is :restart {
    scripts.get(Action { verb: :start, name: action.name })
  } else {
    none
  }
}

// Returns the action under which this one's `fail` or `after` is listed, if it has one.
fn scripted_as<T>(scripts: Map<Action, T>, action: Action) -> Action {
  if action.verb is :restart and not scripts.has(action) {
    Action { ..action, verb: :start }
  } else {
    action
  }
}

pub fn Machine.side_effects_of(self, action: Action) -> List<Fact> {
  claim result == (script_for(@side_effects, action) else [])

  @side_effects.get(scripted_as(@side_effects, action)) else []
}

// Whether the condition causes its failure, when its item is in the state `found`.
pub spec fn is_cause(condition: Condition, found: State) -> Bool {
  condition.is_while == match condition.fact.state {
    :running => found is :running | :stale
    :stopped => found is :stopped | :absent
    :text(text) if condition.fact.item.kind is :file =>
      found is :text(held) and (held == text or held.bytes == text.bytes + ['\n'])
    else => found == condition.fact.state
  }
}

pub spec fn would_fail(machine: Machine, action: Action) -> Bool {
  failure = script_for(machine.failures, action) else return false
  failure.conditions.is_empty() or any condition in failure.conditions {
    is_cause(condition, machine.state_of(condition.fact.item))
  }
}

fn Machine.meets(self, condition: Condition) -> Bool {
  fact = condition.fact
  condition.is_while == match fact.state {
    :running => @is_up(fact.item)
    // A file that's written with `|` lines ends in a newline.
    :text(text) if fact.item.kind is :file => @states.get(fact.item) is some(:text(held))
      and (held == text or held.trim_suffix("\n") == text)
    else => @has(fact)
  }
}

// Returns the failure that's scripted for this action, if it fires now, and counts it off.
pub fn Machine.use_failure(edit self, action: Action) -> Failure? {
  claim result
    == if would_fail(old self, action) { script_for(old @failures, action) } else { none }

  // Only the `fail` that fires is counted off. A restart with none of its own uses up the start's.
  spec counted = if action.verb is :restart and not (old @failures).has(action) {
    Action { ..action, verb: :start }
  } else {
    action
  }

  claim every other: Action {
    other == counted or @failures.get(other) == (old @failures).get(other)
  }

  claim match (result, @failures.get(counted)) {
    (none, _) => identical(self, old self)
    (some(used), none) => used.times == 1
    (some(used), some(left)) => {
      left == Failure { ..used, times: left.times }
        and if used.times is some(times) {
          left.times is some(fewer) and fewer == times - 1
        } else {
          left.times is none
        }
    }
  }

  listed = scripted_as(@failures, action)
  failure = try @failures.get(listed)
  fires = failure.conditions.is_empty() or failure.conditions.any(condition => @meets(condition))
  if not fires { return none }

  match failure.times {
    none => {}
    some(1) => _ = @failures.swap_remove(listed)
    some(times) => @failures[listed] = Failure { ..failure, times: times - 1 }
  }

  failure
}

// Whether `later` is what remains of the failure `first`, once it has fired `count` times.
pub spec fn is_counted_off(first: Failure?, later: Failure?, count: Int) -> Bool {
  failure = first else return later is none
  times = failure.times else return later == first
  left = later else return times == count
  left.conditions == failure.conditions and left.times is some(fewer) and fewer == times - count
}

// Whether `later` has the side effects of `first`, and no failure that `first` didn't have.
pub spec fn keeps_script(first: Machine, later: Machine) -> Bool {
  identical(later.side_effects, first.side_effects) and every action: Action {
    if later.failures.get(action) is some(failure) {
      first.failures.get(action)?.leaves == failure.leaves
    }
  }
}

// Whether the script fails no action on this item, and has no `leaves` line for it.
pub spec fn spares(machine: Machine, item: Item) -> Bool {
  every action: Action {
    (every fact in machine.side_effects.get(action) else [] { fact.item != item })
      and if machine.failures.get(action) is some(failure) {
        item != Item { kind: action.verb.kind, name: action.name }
          and every fact in failure.leaves { fact.item != item }
      }
  }
}

// Whether the script has no `fail` for this service's stop, and no `leaves` line for the service.
pub spec fn stops_cleanly(machine: Machine, service: Item) -> Bool {
  not machine.failures.has(Action { verb: :stop, name: service.name })
    and every fact: Fact { fact.item != service or not may_leave(machine, fact) }
}

// Whether the script has a `leaves` line for this fact.
pub spec fn may_leave(machine: Machine, fact: Fact) -> Bool {
  any action: Action {
    (machine.side_effects.get(action) else []).has(fact)
      or (machine.failures.get(action) is some(failure) and failure.leaves.has(fact))
  }
}
