// The terms that the claims about a pass are written in. None of this is built.

part of pass

pub spec fn is_settled(plan: Plan, machine: Machine) -> Bool {
  every step in plan.steps { machine.has(step.fact) }
}

spec fn does_nothing(turn: Turn) -> Bool {
  turn.stops.is_empty() and turn.retried.is_empty() and turn.end is :matched
}

spec fn went_wrong(turn: Turn) -> Bool { turn.end is not :matched | :repaired(_) }

spec fn has_requirements_met(plan: Plan, step: Step, earlier: [Turn], machine: Machine) -> Bool {
  every required in step.requires {
    earlier.get(required) is some(turn)
      and not went_wrong(turn)
      and plan.steps.get(required) is some(other)
      and machine.has(other.fact)
  }
}

spec fn tried(end: TurnEnd) -> Attempt? {
  match end {
    :repaired(attempt) | :failed(attempt, _) | :failed_to_stop(attempt, _) => attempt
    :matched | :blocked(_, _) | :still_up(_, _) => none
  }
}

spec fn restarts(turn: Turn, name: Text) -> Bool {
  tried(turn.end) is some(attempt)
    and attempt.action.verb is :restart
    and attempt.action.name == name
}

spec fn running(name: Text) -> Fact {
  Fact { item: Item { kind: :service, name }, state: :running }
}

spec fn pauses(plan: Plan, step: Step, item: Item) -> Bool {
  any service in step.pauses { plan.steps.get(service)?.fact.item == item }
}

// Whether the machine's script has this turn leave the item in some state.
spec fn disturbs(turn: Turn, item: Item) -> Bool {
  replay.stops_disturb(turn.stops, item)
    or replay.tries_disturb(turn.retried, item)
    or (tried(turn.end) is some(attempt) and any fact in attempt.leaves { fact.item == item })
}

// Whether one of these turns repairs the item, or has the script leave it in some state.
pub spec fn touches(plan: Plan, turns: [Turn], item: Item) -> Bool {
  any at, turn in turns {
    disturbs(turn, item) or (turn.end is :repaired(_) and plan.steps.get(at)?.fact.item == item)
  }
}

pub spec fn was_paused(turns: [Turn], service: Item) -> Bool {
  any turn in turns { replay.stops_pause(turn.stops, service) }
}

spec fn tries_to_pause(turn: Turn, service: Item) -> Bool {
  replay.stops_pause(turn.stops, service)
    or (turn.end is :failed_to_stop(stop, _) and stop.action.item() == service)
}

// Whether a service that was in the state `before` needs a restart, already or because of these
// turns.
pub spec fn needs_restart(plan: Plan, turns: [Turn], service: Item, before: State) -> Bool {
  is_notified = any at, turn in turns {
    replay.stops_notify(plan, turn.stops, service)
      or replay.tries_notify(plan, turn.retried, service)
      or (plan.steps.get(at) is some(step) and replay.sends_notice(plan, step, turn.end, service))
  }

  before is :stale or (before is :running and is_notified)
}

// Whether a failure, and whatever an action leaves behind, come from the machine's script.
spec fn is_scripted_end(end: TurnEnd, machine: Machine) -> Bool {
  match end {
    :repaired(attempt) =>
      attempt.leaves == (script_for(machine.side_effects, attempt.action) else [])
    :failed(attempt, _) | :failed_to_stop(attempt, _) =>
      script_for(machine.failures, attempt.action)?.leaves == attempt.leaves
    :matched | :blocked(_, _) | :still_up(_, _) => true
  }
}

spec fn is_scripted(turn: Turn, machine: Machine) -> Bool {
  is_scripted_end(turn.end, machine)
    and (every failed in turn.retried { is_scripted_end(failed, machine) })
    and every stop in turn.stops {
      stop.leaves == (machine.side_effects.get(stop.action) else [])
    }
}

// Whether each `fail start` and `fail restart` is as it was, unless this step runs that service.
spec fn keeps_other_starts(step: Step, before: Machine, after: Machine) -> Bool {
  every action: Action {
    if action.verb is :start | :restart and step.fact != running(action.name) {
      after.failures.get(action) == before.failures.get(action)
    }
  }
}

// A point in a pass over the machine `start`: after the turns `earlier`, and these stops and
// failed tries of the next.
spec data Point {
  start: Machine,
  earlier: List<Turn>,
  stops: List<Attempt>,
  tries: List<FailedTry> = [],
}

// The point just before a turn's retried try `at`.
spec fn before_try(start: Machine, earlier: [Turn], turn: Turn, at: Int) -> Point {
  Point { start, earlier, stops: turn.stops, tries: turn.retried.first_items(at) }
}

spec fn before_end(start: Machine, earlier: [Turn], turn: Turn) -> Point {
  Point { start, earlier, stops: turn.stops, tries: turn.retried }
}

spec fn state_at(plan: Plan, now: Point, item: Item) -> State {
  before = replay.after_turns(plan, now.earlier, item, now.start.state_of(item))
  stopped = replay.after_stops(plan, now.stops, item, before)
  step = plan.steps.get(now.earlier.size) else return stopped
  replay.after_tries(plan, step, now.tries, item, stopped)
}

// Whether one of the failures that the turn began with fires, if the action is tried at this point.
// Each of the turn's failed tries has used it once.
spec fn fails_at(plan: Plan, now: Point, failures: Map<Action, Failure>, action: Action) -> Bool {
  failure = script_for(failures, action) else return false
  if failure.times is some(times) and times <= now.tries.size { return false }
  failure.conditions.is_empty() or any condition in failure.conditions {
    is_cause(condition, state_at(plan, now, condition.fact.item))
  }
}

// Whether an item's change makes a declaration of the state `wanted` true. An absent service would
// do for a stopped one, but neither a repair nor a `leaves` line can make a service absent.
spec fn comes_true(wanted: State, before: State, after: State) -> Bool {
  not items.satisfies(before, wanted) and after == wanted
}

// Whether this turn's `leaves` lines make the fact true, and it isn't the one that was repaired.
spec fn makes_true(step: Step, end: TurnEnd, fact: Fact, before: State) -> Bool {
  tried(end) is some(attempt)
    and attempt.leaves.has(fact)
    and not items.satisfies(before, fact.state)
    and items.satisfies(replay.before_notices(step, end, fact.item, before), fact.state)
    and not (end is :repaired(_) and fact == step.fact)
}

spec fn lists_made_true(end: TurnEnd, at: Size) -> Bool {
  tried(end) is some(attempt) and attempt.made_true.has(at)
}

// Whether a pause's stop makes the fact true, by stopping its service or by its `leaves` lines.
spec fn stop_makes_true(stop: Attempt, fact: Fact, before: State) -> Bool {
  (stop.leaves.has(fact) or fact == Fact { item: stop.action.item(), state: :stopped })
    and not items.satisfies(before, fact.state)
    and items.satisfies(replay.before_stop_notices(stop, fact.item, before), fact.state)
}

spec fn end_lists_what_came_true(plan: Plan, now: Point, step: Step, end: TurnEnd) -> Bool {
  every at, other in plan.steps {
    lists_made_true(end, at)
      == makes_true(step, end, other.fact, state_at(plan, now, other.fact.item))
  }
}

spec fn stop_lists_what_came_true(plan: Plan, now: Point, stop: Attempt) -> Bool {
  every at, other in plan.steps {
    stop.made_true.has(at)
      == stop_makes_true(stop, other.fact, state_at(plan, now, other.fact.item))
  }
}

spec fn tries_list_what_came_true(
  plan: Plan,
  earlier: [Turn],
  start: Machine,
  step: Step,
  turn: Turn,
) -> Bool {
  end_lists_what_came_true(plan, before_end(start, earlier, turn), step, turn.end)
    and every at, failed in turn.retried {
      end_lists_what_came_true(plan, before_try(start, earlier, turn, at), step, failed)
    }
}

spec fn lists_what_came_true(
  plan: Plan,
  earlier: [Turn],
  start: Machine,
  step: Step,
  turn: Turn,
) -> Bool {
  tries_list_what_came_true(plan, earlier, start, step, turn) and every at, stop in turn.stops {
    stop_lists_what_came_true(plan, Point { start, earlier, stops: turn.stops[..at] }, stop)
  }
}

// Whether each service that's notified by a declaration that came true in this end of a turn is
// stale after it, or else is down.
spec fn end_loses_no_restart(plan: Plan, now: Point, step: Step, end: TurnEnd) -> Bool {
  every other in plan.steps {
    before = state_at(plan, now, other.fact.item)
    after = replay.before_notices(step, end, other.fact.item, before)
    every service: Item {
      if comes_true(other.fact.state, before, after) and replay.notifies(plan, other, service) {
        replay.after_end(plan, step, end, service, state_at(plan, now, service)) is not :running
      }
    }
  }
}

// The same, of a pause's stop.
spec fn stop_loses_no_restart(plan: Plan, now: Point, stop: Attempt) -> Bool {
  every other in plan.steps {
    before = state_at(plan, now, other.fact.item)
    after = replay.before_stop_notices(stop, other.fact.item, before)
    every service: Item {
      if comes_true(other.fact.state, before, after) and replay.notifies(plan, other, service) {
        replay.after_stop(plan, stop, service, state_at(plan, now, service)) is not :running
      }
    }
  }
}

spec fn loses_no_restart(
  plan: Plan,
  earlier: [Turn],
  start: Machine,
  step: Step,
  turn: Turn,
) -> Bool {
  end_loses_no_restart(plan, before_end(start, earlier, turn), step, turn.end)
    and (every at, failed in turn.retried {
      end_loses_no_restart(plan, before_try(start, earlier, turn, at), step, failed)
    })
    and every at, stop in turn.stops {
      stop_loses_no_restart(plan, Point { start, earlier, stops: turn.stops[..at] }, stop)
    }
}

proof fn listing_loses_no_restart(
  plan: Plan,
  earlier: [Turn],
  start: Machine,
  step: Step,
  turn: Turn,
) {
  require plan.steps.has(step), lists_what_came_true(plan, earlier, start, step, turn)
  claim loses_no_restart(plan, earlier, start, step, turn)
}

// Whether the step `required` went through in the turns so far, and still holds.
spec fn is_met(plan: Plan, now: Point, required: Int) -> Bool {
  now.earlier.get(required) is some(turn)
    and not went_wrong(turn)
    and plan.steps.get(required) is some(step)
    and items.satisfies(state_at(plan, now, step.fact.item), step.fact.state)
}

spec fn is_blocked(plan: Plan, now: Point, step: Step) -> Bool {
  any required in step.requires { not is_met(plan, now, required) }
}

// Whether the step pauses this service, and it's up.
spec fn is_in_the_way(plan: Plan, now: Point, step: Step, service: Item) -> Bool {
  pauses(plan, step, service) and state_at(plan, now, service) is :running | :stale
}

spec fn is_clear(plan: Plan, now: Point, step: Step) -> Bool {
  every service: Item { not is_in_the_way(plan, now, step, service) }
}

// Whether the action stops a service that's in the way of a repair that's needed and isn't blocked.
spec fn is_needed_stop(plan: Plan, now: Point, step: Step, action: Action) -> Bool {
  action.verb is :stop
    and is_in_the_way(plan, now, step, action.item())
    and not items.satisfies(state_at(plan, now, step.fact.item), step.fact.state)
    and not is_blocked(plan, now, step)
}

spec fn pauses_only_in_need(
  plan: Plan,
  earlier: [Turn],
  start: Machine,
  step: Step,
  turn: Turn,
) -> Bool {
  (every at, stop in turn.stops {
    is_needed_stop(plan, Point { start, earlier, stops: turn.stops[..at] }, step, stop.action)
  })
    and if turn.end is :failed_to_stop(stop, _) {
      is_needed_stop(plan, before_end(start, earlier, turn), step, stop.action)
    }
}

proof fn pause_awaits_stop(plan: Plan, earlier: [Turn], start: Machine, step: Step, turn: Turn) {
  require plan.steps.has(step), pauses_only_in_need(plan, earlier, start, step, turn)
  claim every declared in plan.steps {
    if declared.fact.state is :stopped and tries_to_pause(turn, declared.fact.item) {
      every required in declared.requires {
        required < earlier.size and not went_wrong(earlier[required])
      }
    }
  }
}

spec fn repairs_only_when_down(
  plan: Plan,
  earlier: [Turn],
  start: Machine,
  step: Step,
  turn: Turn,
) -> Bool {
  (every at in 0..turn.retried.size { is_clear(plan, before_try(start, earlier, turn, at), step) })
    and if turn.end is :repaired(_) | :failed(_, _) {
      is_clear(plan, before_end(start, earlier, turn), step)
    }
}

// Whether the step needs a repair, isn't blocked, and has no service in its way.
spec fn may_try(plan: Plan, now: Point, step: Step) -> Bool {
  not items.satisfies(state_at(plan, now, step.fact.item), step.fact.state)
    and not is_blocked(plan, now, step)
    and is_clear(plan, now, step)
}

// Whether the action is the repair that the step needs at this point, and it may be tried.
spec fn is_due(plan: Plan, now: Point, step: Step, action: Action) -> Bool {
  may_try(plan, now, step) and step.fact.repair(state_at(plan, now, step.fact.item)) == action
}

// Each try that's retried was due and failed, and another follows it. A failed try ends the turn
// only if no retry is left, or the step may not be tried after it.
spec fn retries_when_due(
  plan: Plan,
  earlier: [Turn],
  start: Machine,
  step: Step,
  turn: Turn,
) -> Bool {
  (every at, failed in turn.retried {
    failed is :failed(attempt, _)
      and is_due(plan, before_try(start, earlier, turn, at), step, attempt.action)
  })
    and (turn.retried.is_empty() or turn.end is :repaired(_) | :failed(_, _))
    and if turn.end is :failed(_, _) and turn.retried.size < step.retries {
      after = Point { start, earlier, stops: turn.stops, tries: turn.retried + [turn.end] }
      not may_try(plan, after, step)
    }
}

// Whether each try, and a stop that ends the turn, fails exactly if these failures say so.
spec fn fails_as_scripted(
  plan: Plan,
  earlier: [Turn],
  start: Machine,
  turn: Turn,
  failures: Map<Action, Failure>,
) -> Bool {
  (every at, failed in turn.retried {
    failed is :failed(attempt, _)
      and fails_at(plan, before_try(start, earlier, turn, at), failures, attempt.action)
  })
    and if tried(turn.end) is some(attempt) {
      (turn.end is not :repaired(_))
        == fails_at(plan, before_end(start, earlier, turn), failures, attempt.action)
    }
}

// Whether a start, or a restart with no `fail` of its own, fails exactly if the `fail start` that
// the pass began with fires at that moment.
spec fn fails_as_a_start(plan: Plan, earlier: [Turn], start: Machine, turn: Turn) -> Bool {
  action = tried(turn.end)?.action else return true
  now = before_end(start, earlier, turn)
  if action.verb is :start or (action.verb is :restart and not start.failures.has(action)) {
    went_wrong(turn) == fails_at(plan, now, start.failures, Action { ..action, verb: :start })
  }
}

// A step is blocked by what it requires, and by nothing else. One that isn't blocked tries the
// repair that it needs, unless a stop fails, or leaves a service in its way.
spec fn is_fair(plan: Plan, earlier: [Turn], start: Machine, step: Step, turn: Turn) -> Bool {
  now = before_end(start, earlier, turn)
  needed = step.fact.repair(state_at(plan, now, step.fact.item))
  (turn.end is :blocked(_, _)) == is_blocked(plan, now, step) and match turn.end {
    :blocked(_, _) => true
    :matched | :repaired(_) | :failed(_, _) => tried(turn.end)?.action == needed
    :failed_to_stop(_, _) => needed is not none
    :still_up(service, action) => {
      needed == action
        and is_in_the_way(plan, now, step, service)
        and replay.stops_disturb(turn.stops, service)
    }
  }
}

// Whether a block names a requirement that isn't met, or what one of them was blocked by.
spec fn names_origin(plan: Plan, earlier: [Turn], start: Machine, step: Step, turn: Turn) -> Bool {
  :blocked(by, _) = turn.end else return true
  any required in step.requires {
    if earlier.get(required)?.end is some(:blocked(first, _)) {
      first == by
    } else {
      required == by and not is_met(plan, before_end(start, earlier, turn), required)
    }
  }
}

// Whether the step wants a service running, and a `leaves` line has a fact that notifies it. That
// notice may come after the step's turn.
spec fn may_go_stale(plan: Plan, machine: Machine, step: Step) -> Bool {
  step.fact.state is :running and any sender in plan.steps {
    replay.notifies(plan, sender, step.fact.item) and may_leave(machine, sender.fact)
  }
}

// Whether the script spares the step at `at`, lets its services stop and can't have it notified, no
// other step disagrees with it, and the same goes for all that it requires.
pub spec fn is_unaffected(plan: Plan, machine: Machine, at: Int) -> Bool {
  decreases at

  step = plan.steps.get(at) else return false
  spares(machine, step.fact.item)
    and (every service: Item {
      if pauses(plan, step, service) { stops_cleanly(machine, service) }
    })
    and not may_go_stale(plan, machine, step)
    and (every index, other in plan.steps { index == at or other.fact.item != step.fact.item })
    and every required in step.requires { is_unaffected(plan, machine, required) }
}

proof fn unaffected_is_left_alone(
  plan: Plan,
  earlier: [Turn],
  start: Machine,
  step: Step,
  turn: Turn,
) {
  require is_scripted(turn, start), lists_what_came_true(plan, earlier, start, step, turn)
  require plan.steps.get(earlier.size) == step,
    pauses_only_in_need(plan, earlier, start, step, turn)
  claim every at, other in plan.steps[..earlier.size] {
    if is_unaffected(plan, start, at) {
      not replay.stops_disturb(turn.stops, other.fact.item)
        and not replay.stops_pause(turn.stops, other.fact.item)
        and not (other.fact.state is :running
          and replay.stops_notify(plan, turn.stops, other.fact.item))
    }
  }

  claim every at, other in plan.steps {
    if is_unaffected(plan, start, at) {
      not replay.tries_disturb(turn.retried, other.fact.item)
        and not (other.fact.state is :running
          and replay.tries_notify(plan, turn.retried, other.fact.item))
    }
  }

  claim every at, other in plan.steps {
    if is_unaffected(plan, start, at) and tried(turn.end) is some(attempt) {
      not disturbs(turn, other.fact.item)
        and not (other.fact.state is :running
          and replay.any_notifies(plan, attempt.made_true, other.fact.item))
    }
  }

  prove every stop in turn.stops {
    every sender in stop.made_true {
      if plan.steps.get(sender) is some(other) {
        may_leave(start, other.fact)
          or (other.fact.item == stop.action.item() and pauses(plan, step, other.fact.item))
      }
    }
  }
}

proof fn clean_stops_go_through(
  plan: Plan,
  earlier: [Turn],
  start: Machine,
  step: Step,
  turn: Turn,
) {
  require is_scripted(turn, start), is_fair(plan, earlier, start, step, turn)
  require pauses_only_in_need(plan, earlier, start, step, turn)
  claim if turn.end is :failed_to_stop(stop, _) {
    pauses(plan, step, stop.action.item()) and not stops_cleanly(start, stop.action.item())
  }

  claim if turn.end is :still_up(service, _) {
    pauses(plan, step, service) and not stops_cleanly(start, service)
  }
}
