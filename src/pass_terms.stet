// The terms that the claims about a pass are written in. None of this is built.

part of pass

pub spec fn is_settled(plan: Plan, machine: Machine) -> Bool {
  every step in plan.steps { machine.has(step.fact) }
}

spec fn went_wrong(turn: Turn) -> Bool { turn.end is :failed(_, _) | :blocked(_, _) }

spec fn tried(end: TurnEnd) -> Attempt? {
  match end {
    :repaired(attempt) | :failed(attempt, _) | :failed_to_stop(attempt, _) => attempt
    :matched | :blocked(_, _) | :still_up(_, _) => none
  }
}

spec fn restarts(turn: Turn, name: Text) -> Bool {
  tried(turn.end) is some(attempt)
    and attempt.action.verb is :restart
    and attempt.action.name == name
}

spec fn running(name: Text) -> Fact {
  Fact { item: Item { kind: :service, name }, state: :running }
}

// Whether the machine's script has this turn leave the item in some state.
spec fn disturbs(turn: Turn, item: Item) -> Bool {
  tried(turn.end) is some(attempt) and any fact in attempt.leaves { fact.item == item }
}

// Whether one of these turns repairs the item, or has the script leave it in some state.
pub spec fn touches(plan: Plan, turns: [Turn], item: Item) -> Bool {
  any at, turn in turns {
    disturbs(turn, item) or (turn.end is :repaired(_) and plan.steps.get(at)?.fact.item == item)
  }
}

// Whether a service that was in the state `before` needs a restart, already or because of these
// turns.
pub spec fn needs_restart(plan: Plan, turns: [Turn], service: Item, before: State) -> Bool {
  is_notified = any at, turn in turns {
    plan.steps.get(at) is some(step) and replay.sends_notice(plan, step, turn.end, service)
  }

  before is :stale or (before is :running and is_notified)
}

// Whether a failure, and whatever an action leaves behind, come from the machine's script.
spec fn is_scripted(end: TurnEnd, machine: Machine) -> Bool {
  match end {
    :repaired(attempt) => attempt.leaves == (machine.side_effects.get(attempt.action) else [])
    :failed(attempt, _) | :failed_to_stop(attempt, _) =>
      machine.failures.get(attempt.action)?.leaves == attempt.leaves
    :matched | :blocked(_, _) | :still_up(_, _) => true
  }
}

// The state of an item after the first turns of a pass over the machine `start`.
spec fn state_after(plan: Plan, earlier: [Turn], start: Machine, item: Item) -> State {
  replay.after_turns(plan, earlier, item, start.state_of(item))
}

// Whether an item's change makes a declaration of the state `wanted` true. An absent service would
// do for a stopped one, but neither a repair nor a `leaves` line can make a service absent.
spec fn comes_true(wanted: State, before: State, after: State) -> Bool {
  not items.satisfies(before, wanted) and after == wanted
}

// Whether this turn's `leaves` lines make the fact true, and it isn't the one that was repaired.
spec fn makes_true(step: Step, end: TurnEnd, fact: Fact, before: State) -> Bool {
  tried(end) is some(attempt)
    and attempt.leaves.has(fact)
    and not items.satisfies(before, fact.state)
    and items.satisfies(replay.before_notices(step, end, fact.item, before), fact.state)
    and not (end is :repaired(_) and fact == step.fact)
}

spec fn lists_made_true(end: TurnEnd, at: Size) -> Bool {
  tried(end) is some(attempt) and attempt.made_true.has(at)
}

spec fn lists_what_came_true(
  plan: Plan,
  earlier: [Turn],
  start: Machine,
  step: Step,
  turn: Turn,
) -> Bool {
  every at, other in plan.steps {
    lists_made_true(turn.end, at)
      == makes_true(step, turn.end, other.fact, state_after(plan, earlier, start, other.fact.item))
  }
}

// Whether each service that's notified by a declaration that came true in this turn is stale after
// it, or else is down.
spec fn loses_no_restart(
  plan: Plan,
  earlier: [Turn],
  start: Machine,
  step: Step,
  turn: Turn,
) -> Bool {
  every other in plan.steps {
    before = state_after(plan, earlier, start, other.fact.item)
    after = replay.before_notices(step, turn.end, other.fact.item, before)
    every service: Item {
      if comes_true(other.fact.state, before, after) and replay.notifies(plan, other, service) {
        was = state_after(plan, earlier, start, service)
        replay.after_end(plan, step, turn.end, service, was) is not :running
      }
    }
  }
}

proof fn listing_loses_no_restart(
  plan: Plan,
  earlier: [Turn],
  start: Machine,
  step: Step,
  turn: Turn,
) {
  require plan.steps.has(step), lists_what_came_true(plan, earlier, start, step, turn)
  claim loses_no_restart(plan, earlier, start, step, turn)
}

// Whether the step `required` went through in the turns so far, and still holds after them.
spec fn is_met(plan: Plan, earlier: [Turn], start: Machine, required: Int) -> Bool {
  earlier.get(required) is some(turn)
    and not went_wrong(turn)
    and plan.steps.get(required) is some(step)
    and items.satisfies(state_after(plan, earlier, start, step.fact.item), step.fact.state)
}

// A step is blocked by what it requires, and by nothing else. One that isn't blocked tries the
// repair that it needs.
spec fn is_fair(plan: Plan, earlier: [Turn], start: Machine, step: Step, turn: Turn) -> Bool {
  if every required in step.requires { is_met(plan, earlier, start, required) } {
    turn.end is not :blocked(_, _)
      and tried(turn.end)?.action
        == step.fact.repair(state_after(plan, earlier, start, step.fact.item))
  } else {
    turn.end is :blocked(_, _)
  }
}

// Whether `by` is a requirement of the step that isn't met, or is what one of them was blocked by.
spec fn is_origin(plan: Plan, earlier: [Turn], start: Machine, step: Step, by: Int) -> Bool {
  any required in step.requires {
    if earlier.get(required)?.end is some(:blocked(first, _)) {
      first == by
    } else {
      required == by and not is_met(plan, earlier, start, required)
    }
  }
}

// Whether the step wants a service running, and a `leaves` line has a fact that notifies it. That
// notice may come after the step's turn.
spec fn may_go_stale(plan: Plan, machine: Machine, step: Step) -> Bool {
  step.fact.state is :running and any sender in plan.steps {
    replay.notifies(plan, sender, step.fact.item) and may_leave(machine, sender.fact)
  }
}

// Whether the script spares the step at `at` and can't have it notified, no other step disagrees
// with it, and the same goes for all that it requires.
pub spec fn is_unaffected(plan: Plan, machine: Machine, at: Int) -> Bool {
  decreases at

  step = plan.steps.get(at) else return false
  spares(machine, step.fact.item)
    and not may_go_stale(plan, machine, step)
    and (every index, other in plan.steps { index == at or other.fact.item != step.fact.item })
    and every required in step.requires { is_unaffected(plan, machine, required) }
}

proof fn unaffected_is_left_alone(
  plan: Plan,
  earlier: [Turn],
  start: Machine,
  step: Step,
  turn: Turn,
) {
  require is_scripted(turn.end, start), lists_what_came_true(plan, earlier, start, step, turn)
  claim every at, other in plan.steps {
    if is_unaffected(plan, start, at) and tried(turn.end) is some(attempt) {
      not disturbs(turn, other.fact.item)
        and not (other.fact.state is :running
          and replay.any_notifies(plan, attempt.made_true, other.fact.item))
    }
  }
}
