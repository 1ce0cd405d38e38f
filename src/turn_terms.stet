// The terms that the claims about one turn are written in. None of this is built.

part of pass

// What a turn did

spec fn does_nothing(turn: Turn) -> Bool {
  turn.stops.is_empty() and turn.retried.is_empty() and turn.end is :matched
}

spec fn went_wrong(turn: Turn) -> Bool { turn.end is not :matched | :repaired(_) }

spec fn tried(end: TurnEnd) -> Attempt? {
  match end {
    :repaired(attempt) | :failed(attempt, _) | :failed_to_stop(attempt, _) => attempt
    :matched | :blocked(_, _) | :still_up(_, _) => none
  }
}

spec fn restarts(turn: Turn, name: Text) -> Bool {
  tried(turn.end) is some(attempt)
    and attempt.action.verb is :restart
    and attempt.action.name == name
}

spec fn tries_to_pause(turn: Turn, service: Item) -> Bool {
  replay.stops_pause(turn.stops, service)
    or (turn.end is :failed_to_stop(stop, _) and stop.action.item() == service)
}

// Whether the machine's script has this turn leave the item in some state.
spec fn disturbs(turn: Turn, item: Item) -> Bool {
  replay.stops_disturb(turn.stops, item)
    or replay.tries_disturb(turn.retried, item)
    or (tried(turn.end) is some(attempt) and any fact in attempt.leaves { fact.item == item })
}

// The points in a turn

// Where a turn comes in its pass. The pass began on the machine `start`, the turns `earlier` have
// been taken, and `step` is next.
spec data Context { plan: Plan, start: Machine, earlier: List<Turn>, step: Step }

// The context of `turns[at]`, in a pass that began on the machine `start`.
spec fn context_at(plan: Plan, start: Machine, turns: [Turn], at: Int) -> Context {
  require 0 <= at < min(turns.size, plan.steps.size)

  Context { plan, start, earlier: turns[..at], step: plan.steps[at] }
}

// A point in a turn, after these stops and failed tries.
spec data Point { context: Context, stops: List<Attempt>, tries: List<FailedTry> = [] }

// The point just before `stops[at]`.
spec fn Context.before_stop(self, stops: [Attempt], at: Int) -> Point {
  Point { context: self, stops: stops.first_items(at) }
}

// The point just before a turn's retried try `at`.
spec fn Context.before_try(self, turn: Turn, at: Int) -> Point {
  Point { context: self, stops: turn.stops, tries: turn.retried.first_items(at) }
}

// The point after all of a turn's stops and retried tries.
spec fn Context.before_end(self, turn: Turn) -> Point {
  Point { context: self, stops: turn.stops, tries: turn.retried }
}

spec fn state_at(now: Point, item: Item) -> State {
  Context { plan, start, earlier, step } = now.context
  before = replay.after_turns(plan, earlier, item, start.state_of(item))
  stopped = replay.after_stops(plan, now.stops, item, before)
  replay.after_tries(plan, step, now.tries, item, stopped)
}

spec fn holds_at(now: Point, fact: Fact) -> Bool {
  items.satisfies(state_at(now, fact.item), fact.state)
}

// Blocks

spec fn has_requirements_met(plan: Plan, step: Step, earlier: [Turn], machine: Machine) -> Bool {
  every required in step.requires {
    earlier.get(required) is some(turn)
      and not went_wrong(turn)
      and plan.steps.get(required) is some(other)
      and machine.has(other.fact)
  }
}

// Whether the step `required` went through in the turns so far, and still holds.
spec fn is_met(now: Point, required: Int) -> Bool {
  now.context.earlier.get(required) is some(turn)
    and not went_wrong(turn)
    and now.context.plan.steps.get(required) is some(step)
    and holds_at(now, step.fact)
}

spec fn is_blocked(now: Point) -> Bool {
  any required in now.context.step.requires { not is_met(now, required) }
}

// Whether a block names a requirement that isn't met, or what one of them was blocked by.
spec fn names_origin(context: Context, turn: Turn) -> Bool {
  :blocked(by, _) = turn.end else return true
  any required in context.step.requires {
    if context.earlier.get(required)?.end is some(:blocked(first, _)) {
      first == by
    } else {
      required == by and not is_met(context.before_end(turn), required)
    }
  }
}

// Pauses

spec fn pauses(plan: Plan, step: Step, item: Item) -> Bool {
  any service in step.pauses { plan.steps.get(service)?.fact.item == item }
}

// Whether the step pauses this service, and it's up.
spec fn is_in_the_way(now: Point, service: Item) -> Bool {
  pauses(now.context.plan, now.context.step, service)
    and state_at(now, service) is :running | :stale
}

// Whether every service that the step pauses is down.
spec fn is_clear(now: Point) -> Bool {
  every service: Item { not is_in_the_way(now, service) }
}

// Whether the action stops a service that's in the way of a repair that's needed and isn't blocked.
spec fn is_needed_stop(now: Point, action: Action) -> Bool {
  action.verb is :stop
    and is_in_the_way(now, action.item())
    and not holds_at(now, now.context.step.fact)
    and not is_blocked(now)
}

spec fn pauses_only_in_need(context: Context, turn: Turn) -> Bool {
  (every at, stop in turn.stops {
    is_needed_stop(context.before_stop(turn.stops, at), stop.action)
  })
    and if turn.end is :failed_to_stop(stop, _) {
      is_needed_stop(context.before_end(turn), stop.action)
    }
}

spec fn repairs_only_when_down(context: Context, turn: Turn) -> Bool {
  (every at in 0..turn.retried.size { is_clear(context.before_try(turn, at)) })
    and if turn.end is :repaired(_) | :failed(_, _) { is_clear(context.before_end(turn)) }
}

// Tries

// Whether the step needs a repair, isn't blocked, and has no service in its way.
spec fn may_try(now: Point) -> Bool {
  not holds_at(now, now.context.step.fact) and not is_blocked(now) and is_clear(now)
}

// Whether the action is the repair that the step needs at this point, and it may be tried.
spec fn is_allowed_try(now: Point, action: Action) -> Bool {
  fact = now.context.step.fact
  may_try(now) and fact.repair(state_at(now, fact.item)) == action
}

// Each try that's retried was allowed and failed, and another follows it. A failed try ends the
// turn only if no retry is left, or the step may not be tried after it.
spec fn retries_whenever_allowed(context: Context, turn: Turn) -> Bool {
  (every at, failed in turn.retried {
    failed is :failed(attempt, _) and is_allowed_try(context.before_try(turn, at), attempt.action)
  })
    and (turn.retried.is_empty() or turn.end is :repaired(_) | :failed(_, _))
    and if turn.end is :failed(_, _) and turn.retried.size < context.step.retries {
      after = Point { context, stops: turn.stops, tries: turn.retried + [turn.end] }
      not may_try(after)
    }
}

// A step is blocked by what it requires, and by nothing else. One that isn't blocked tries the
// repair that it needs, unless a stop fails, or leaves a service in its way.
spec fn ends_for_good_reason(context: Context, turn: Turn) -> Bool {
  now = context.before_end(turn)
  needed = context.step.fact.repair(state_at(now, context.step.fact.item))
  (turn.end is :blocked(_, _)) == is_blocked(now) and match turn.end {
    :blocked(_, _) => true
    :matched | :repaired(_) | :failed(_, _) => tried(turn.end)?.action == needed
    :failed_to_stop(_, _) => needed is not none
    :still_up(service, action) => {
      needed == action and is_in_the_way(now, service) and replay.stops_disturb(turn.stops, service)
    }
  }
}

// The machine's script

// Whether a failure, and whatever an action leaves behind, come from the machine's script.
spec fn is_scripted_end(end: TurnEnd, machine: Machine) -> Bool {
  match end {
    :repaired(attempt) =>
      attempt.leaves == (script_for(machine.side_effects, attempt.action) else [])
    :failed(attempt, _) | :failed_to_stop(attempt, _) =>
      script_for(machine.failures, attempt.action)?.leaves == attempt.leaves
    :matched | :blocked(_, _) | :still_up(_, _) => true
  }
}

spec fn is_scripted(turn: Turn, machine: Machine) -> Bool {
  is_scripted_end(turn.end, machine)
    and (every failed in turn.retried { is_scripted_end(failed, machine) })
    and every stop in turn.stops {
      stop.leaves == (machine.side_effects.get(stop.action) else [])
    }
}

// Whether one of the failures that the turn began with fires, if the action is tried at this point.
// Each of the turn's failed tries has used it once.
spec fn fails_at(now: Point, failures: Map<Action, Failure>, action: Action) -> Bool {
  failure = script_for(failures, action) else return false
  if failure.times is some(times) and times <= now.tries.size { return false }
  failure.conditions.is_empty() or any condition in failure.conditions {
    is_cause(condition, state_at(now, condition.fact.item))
  }
}

// Whether each try, and a stop that ends the turn, fails exactly if these failures say so.
spec fn fails_as_scripted(context: Context, turn: Turn, failures: Map<Action, Failure>) -> Bool {
  (every at, failed in turn.retried {
    failed is :failed(attempt, _)
      and fails_at(context.before_try(turn, at), failures, attempt.action)
  })
    and if tried(turn.end) is some(attempt) {
      (turn.end is not :repaired(_)) == fails_at(context.before_end(turn), failures, attempt.action)
    }
}

// Whether a start, or a restart with no `fail` of its own, fails exactly if the `fail start` that
// the pass began with fires at that moment.
spec fn fails_as_a_start(context: Context, turn: Turn) -> Bool {
  action = tried(turn.end)?.action else return true
  now = context.before_end(turn)
  if action.verb is :start or (action.verb is :restart and not context.start.failures.has(action)) {
    went_wrong(turn) == fails_at(now, context.start.failures, Action { ..action, verb: :start })
  }
}

spec fn running(name: Text) -> Fact {
  Fact { item: Item { kind: :service, name }, state: :running }
}

// Whether each `fail start` and `fail restart` is as it was, unless this step runs that service.
spec fn keeps_other_starts(step: Step, before: Machine, after: Machine) -> Bool {
  every action: Action {
    if action.verb is :start | :restart and step.fact != running(action.name) {
      after.failures.get(action) == before.failures.get(action)
    }
  }
}

// What an action makes true

// Whether this turn's `leaves` lines make the fact true, and it isn't the one that was repaired.
spec fn makes_true(step: Step, end: TurnEnd, fact: Fact, before: State) -> Bool {
  tried(end) is some(attempt)
    and attempt.leaves.has(fact)
    and not items.satisfies(before, fact.state)
    and items.satisfies(replay.before_notices(step, end, fact.item, before), fact.state)
    and not (end is :repaired(_) and fact == step.fact)
}

// Whether a pause's stop makes the fact true, by stopping its service or by its `leaves` lines.
spec fn stop_makes_true(stop: Attempt, fact: Fact, before: State) -> Bool {
  (stop.leaves.has(fact) or fact == Fact { item: stop.action.item(), state: :stopped })
    and not items.satisfies(before, fact.state)
    and items.satisfies(replay.before_stop_notices(stop, fact.item, before), fact.state)
}

spec fn lists_made_true(end: TurnEnd, at: Size) -> Bool {
  tried(end) is some(attempt) and attempt.made_true.has(at)
}

spec fn end_lists_what_came_true(now: Point, end: TurnEnd) -> Bool {
  Context { plan, step, .. } = now.context
  every at, other in plan.steps {
    lists_made_true(end, at) == makes_true(step, end, other.fact, state_at(now, other.fact.item))
  }
}

spec fn stop_lists_what_came_true(now: Point, stop: Attempt) -> Bool {
  every at, other in now.context.plan.steps {
    stop.made_true.has(at) == stop_makes_true(stop, other.fact, state_at(now, other.fact.item))
  }
}

spec fn tries_list_what_came_true(context: Context, turn: Turn) -> Bool {
  end_lists_what_came_true(context.before_end(turn), turn.end)
    and every at, failed in turn.retried {
      end_lists_what_came_true(context.before_try(turn, at), failed)
    }
}

// Whether each of the turn's actions has in `made_true` just the steps that it made true.
spec fn lists_what_came_true(context: Context, turn: Turn) -> Bool {
  tries_list_what_came_true(context, turn) and every at, stop in turn.stops {
    stop_lists_what_came_true(context.before_stop(turn.stops, at), stop)
  }
}

// The restarts that an action calls for

// Whether an item's change makes a declaration of the state `wanted` true. An absent service would
// do for a stopped one, but neither a repair nor a `leaves` line can make a service absent.
spec fn comes_true(wanted: State, before: State, after: State) -> Bool {
  not items.satisfies(before, wanted) and after == wanted
}

// Whether each service that's notified by a declaration that came true in this end of a turn is
// stale after it, or else is down.
spec fn end_loses_no_restart(now: Point, end: TurnEnd) -> Bool {
  Context { plan, step, .. } = now.context
  every other in plan.steps {
    before = state_at(now, other.fact.item)
    after = replay.before_notices(step, end, other.fact.item, before)
    every service: Item {
      if comes_true(other.fact.state, before, after) and replay.notifies(plan, other, service) {
        replay.after_end(plan, step, end, service, state_at(now, service)) is not :running
      }
    }
  }
}

// The same, of a pause's stop.
spec fn stop_loses_no_restart(now: Point, stop: Attempt) -> Bool {
  plan = now.context.plan
  every other in plan.steps {
    before = state_at(now, other.fact.item)
    after = replay.before_stop_notices(stop, other.fact.item, before)
    every service: Item {
      if comes_true(other.fact.state, before, after) and replay.notifies(plan, other, service) {
        replay.after_stop(plan, stop, service, state_at(now, service)) is not :running
      }
    }
  }
}

spec fn loses_no_restart(context: Context, turn: Turn) -> Bool {
  end_loses_no_restart(context.before_end(turn), turn.end)
    and (every at, failed in turn.retried {
      end_loses_no_restart(context.before_try(turn, at), failed)
    })
    and every at, stop in turn.stops {
      stop_loses_no_restart(context.before_stop(turn.stops, at), stop)
    }
}
