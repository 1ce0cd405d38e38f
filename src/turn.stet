// One step's turn in a pass: the stops of the services that it pauses, and then its tries.

part of pass

pub type TurnEnd =
  | matched
  | repaired(Attempt)
  | failed(Attempt, reason: Text)
  // `by` is the step where the trouble began. A step that needs no repair is blocked too, so that
  // it passes the block on.
  | blocked(by: Size, needed: Action?)
  | failed_to_stop(Attempt, reason: Text)
  // The repair wasn't tried, because a service that it pauses was up after all the stops.
  | still_up(service: Item, needed: Action)

// A try of a repair that would have ended the turn, but for the step's `retries`.
pub type FailedTry = TurnEnd where it is :failed(_, _)

// `stops` has the stops that succeeded, of the services that the step pauses. After them come the
// tries that were `retried`, and so the last try is the `end`.
pub data Turn { stops: List<Attempt>, retried: List<FailedTry>, end: TurnEnd }

// A turn can end as matched because its stops made the step true.
pub fn Turn.is_idle(self) -> Bool { @stops.is_empty() and @end is :matched }

pub fn Turn.has_failed(self) -> Bool {
  @end is :failed(_, _) | :failed_to_stop(_, _) | :still_up(_, _)
}

// `start` is the machine as it was before the pass.
fn take_turn(
  plan: Plan,
  step: Step,
  earlier: [Turn],
  edit machine: Machine,
  start: ProofOnly<Machine>,
) -> Turn {
  proved require plan.steps.get(earlier.size) == step
  proved require every item: Item {
    machine.state_of(item) == replay.after_turns(plan, earlier, item, start.state_of(item))
  }

  spec context = Context { plan, start, earlier, step }
  claim repairs_only_when_down(context, result)
  claim pauses_only_in_need(context, result)
  claim result.retried.size <= step.retries
  claim retries_whenever_allowed(context, result)
  claim ends_for_good_reason(context, result)
  claim names_origin(context, result)
  claim lists_what_came_true(context, result)
  claim is_scripted(result, old machine)
  claim keeps_script(old machine, machine)
  claim keeps_other_starts(step, old machine, machine)
  claim if does_nothing(result) { identical(machine, old machine) and machine.has(step.fact) }
  claim if is_settled(plan, old machine) and every turn in earlier { does_nothing(turn) } {
    does_nothing(result)
  }

  // Each stop, and each try, fails exactly if the script says so of the machine just before it.
  claim every at, stop in result.stops {
    now = context.before_stop(result.stops, at)
    not fails_at(now, (old machine).failures, stop.action)
  }

  claim fails_as_scripted(context, result, (old machine).failures)

  // The turn accounts for every change to an item.
  claim every item: Item {
    machine.state_of(item)
      == replay.after_turn(plan, step, result, item, (old machine).state_of(item))
  }

  // Most steps neither pause nor retry, and a long run is faster if they skip both loops.
  if step.pauses.is_empty() and step.retries == 0 {
    return Turn { stops: [], retried: [], end: try_repair(plan, step, earlier, edit machine) }
  }

  var stops = List<Attempt>()
  services = plan.paused_by(step)
  for service in services {
    invariant if stops.is_empty() {
      identical(machine, old machine)
    } else {
      not (old machine).has(step.fact)
    }

    invariant identical(machine.failures, (old machine).failures)
    invariant identical(machine.side_effects, (old machine).side_effects)
    invariant every item: Item {
      machine.state_of(item) == replay.after_stops(plan, stops, item, (old machine).state_of(item))
    }

    invariant every stop in stops {
      stop.leaves == (machine.side_effects.get(stop.action) else [])
    }

    invariant every at, stop in stops {
      is_needed_stop(context.before_stop(stops, at), stop.action)
    }

    invariant every at, stop in stops {
      stop_lists_what_came_true(context.before_stop(stops, at), stop)
    }

    invariant every at, stop in stops {
      not fails_at(context.before_stop(stops, at), machine.failures, stop.action)
    }

    invariant every done: Item {
      if pauses(plan, step, done) and not _rest.has(done) and machine.is_up(done) {
        replay.stops_disturb(stops, done)
      }
    }

    if not machine.is_up(service) { continue }

    // Unlike a try, a stop doesn't wait for any service to be down.
    if judge(plan, step, earlier, machine, must_be_down: []) is :end_turn(_) { break }

    action = Action { verb: :stop, name: service.name }
    spec now = Point { context, stops }
    prove every item: Item { machine.state_of(item) == state_at(now, item) }
    prove is_needed_stop(now, action)
    stopped = Fact { item: service, state: :stopped }
    (stop, failure) = try_action(plan, action, stopped, :pause, edit machine)
    if failure is some(reason) {
      return Turn { stops, retried: [], end: :failed_to_stop(stop, reason) }
    }

    // Without this step, the proof needs a long search.
    prove every item: Item {
      machine.state_of(item) == replay.after_stop(plan, stop, item, state_at(now, item))
    }

    stops.push(stop)
  }

  prove every item: Item {
    machine.state_of(item) == state_at(Point { context, stops }, item)
  }

  finish_turn(plan, step, earlier, stops, edit machine, start)
}

// Takes the part of a turn that comes after any stops.
fn finish_turn(
  plan: Plan,
  step: Step,
  earlier: [Turn],
  take stops: List<Attempt>,
  edit machine: Machine,
  start: ProofOnly<Machine>,
) -> Turn {
  spec context = Context { plan, start, earlier, step }
  proved require plan.steps.get(earlier.size) == step
  proved require every item: Item {
    machine.state_of(item) == state_at(Point { context, stops }, item)
  }

  proved require every service: Item {
    if pauses(plan, step, service)
        and machine.is_up(service)
        and not machine.has(step.fact)
        and not is_blocked(Point { context, stops }) {
      replay.stops_disturb(stops, service)
    }
  }

  claim result.stops == stops and result.end is not :failed_to_stop(_, _)
  claim repairs_only_when_down(context, result)
  claim result.retried.size <= step.retries
  claim retries_whenever_allowed(context, result)
  claim ends_for_good_reason(context, result)
  claim names_origin(context, result)
  claim tries_list_what_came_true(context, result)
  claim fails_as_scripted(context, result, (old machine).failures)
  claim is_scripted_end(result.end, old machine)
  claim every failed in result.retried { is_scripted_end(failed, old machine) }
  claim keeps_script(old machine, machine)
  claim keeps_other_starts(step, old machine, machine)
  claim if (old machine).has(step.fact) { result.retried.is_empty() }
  claim if tried(result.end) is none { identical(machine, old machine) }
  claim every item: Item {
    before = state_at(context.before_end(result), item)
    machine.state_of(item) == replay.after_end(plan, step, result.end, item, before)
  }

  var retried = List<FailedTry>()
  loop {
    invariant retried.size <= step.retries
    invariant keeps_script(old machine, machine)
    invariant every item: Item {
      machine.state_of(item) == state_at(Point { context, stops, tries: retried }, item)
    }

    invariant if retried.is_empty() {
      identical(machine, old machine)
    } else {
      may_try(Point { context, stops, tries: retried })
        and step.fact.repair(machine.state_of(step.fact.item)) is some(action)
        and is_counted_off(
          (old machine).failures.get(action),
          machine.failures.get(action),
          retried.size,
        )
    }

    invariant every failed in retried { is_scripted_end(failed, old machine) }
    invariant every at, failed in retried {
      now = Point { context, stops, tries: retried[..at] }
      failed is :failed(attempt, _)
        and is_allowed_try(now, attempt.action)
        and fails_at(now, (old machine).failures, attempt.action)
        and end_lists_what_came_true(now, failed)
    }

    invariant every at in 0..retried.size {
      is_clear(Point { context, stops, tries: retried[..at] })
    }

    end = try_repair(plan, step, earlier, edit machine)
    if end is not :failed(_, _) or retried.size == step.retries {
      return Turn { stops, retried, end }
    }

    spec after = Point { context, stops, tries: retried + [end] }
    prove every item: Item { machine.state_of(item) == state_at(after, item) }

    // If the failed try has ruled out another, the turn ends with that failure.
    if judge(plan, step, earlier, machine, must_be_down: step.pauses) is :end_turn(_) {
      return Turn { stops, retried, end }
    }

    prove may_try(after)
    retried.push(end)
  }
}

// Tries the step's repair once, if it needs one and nothing is in the way.
fn try_repair(plan: Plan, step: Step, earlier: [Turn], edit machine: Machine) -> TurnEnd {
  proved require every required in step.requires { required < earlier.size <= plan.steps.size }

  // A step is blocked by what it requires, and by nothing else.
  claim (result is :blocked(_, _)) == any required in step.requires {
    went_wrong(earlier[required]) or not (old machine).has(plan.steps[required].fact)
  }

  claim if result is :blocked(by, _) {
    any required in step.requires {
      if earlier[required].end is :blocked(first, _) {
        first == by
      } else {
        required == by
          and (went_wrong(earlier[required]) or not (old machine).has(plan.steps[required].fact))
      }
    }
  }

  // One that isn't blocked tries the repair that it needs, exactly if no service is in its way.
  spec repair = step.fact.repair((old machine).state_of(step.fact.item))
  claim match result {
    :blocked(_, _) => true
    :matched | :repaired(_) | :failed(_, _) => tried(result)?.action == repair
    :failed_to_stop(_, _) => false
    :still_up(service, action) => {
      repair == action and pauses(plan, step, service) and (old machine).is_up(service)
    }
  }

  claim if tried(result) is not none {
    every service: Item {
      not (pauses(plan, step, service) and (old machine).is_up(service))
    }
  }

  // The repair fails only if the script says so.
  claim if tried(result) is some(attempt) {
    (result is :failed(_, _)) == would_fail(old machine, attempt.action)
  }

  claim if result is :failed(attempt, _) {
    is_counted_off(
      (old machine).failures.get(attempt.action),
      machine.failures.get(attempt.action),
      1,
    )
  }

  claim is_scripted_end(result, old machine)
  claim keeps_script(old machine, machine)
  claim keeps_other_starts(step, old machine, machine)
  claim if tried(result) is none { identical(machine, old machine) }

  claim every at, other in plan.steps {
    lists_made_true(result, at)
      == makes_true(step, result, other.fact, (old machine).state_of(other.fact.item))
  }

  // The turn accounts for every change to an item.
  claim every item: Item {
    machine.state_of(item)
      == replay.after_end(plan, step, result, item, (old machine).state_of(item))
  }

  action = match judge(plan, step, earlier, machine, must_be_down: step.pauses) {
    :go_ahead(needed) => needed
    :end_turn(end) => return end
  }

  (attempt, failure) = try_action(plan, action, step.fact, :repair, edit machine)
  if failure is some(reason) { return :failed(attempt, reason) }
  send_notices(plan, step, edit machine)
  :repaired(attempt)
}

type Judgment = go_ahead(repair: Action) | end_turn(TurnEnd)

// A step may go ahead if it needs a repair, isn't blocked, and has none of the services
// `must_be_down` in its way. Any action can change that, so it's judged before each stop and try.
fn judge(
  plan: Plan,
  step: Step,
  earlier: [Turn],
  machine: Machine,
  must_be_down: [Size],
) -> Judgment {
  claim (result is :go_ahead(_))
    == (not machine.has(step.fact)
      and has_requirements_met(plan, step, earlier, machine)
      and every paused in must_be_down {
        plan.steps.get(paused) is some(service) and not machine.is_up(service.fact.item)
      })

  needed = step.fact.repair(machine.state_of(step.fact.item))
  if obstacle(plan, step, earlier, machine) is some(by) { return :end_turn(:blocked(by, needed)) }
  action = needed else return :end_turn(:matched)
  for paused in must_be_down {
    service = plan.steps[paused].fact.item
    if machine.is_up(service) { return :end_turn(:still_up(service, action)) }
  }

  :go_ahead(action)
}

// Returns the step that keeps this one from going ahead: one that it requires and that has failed,
// or that has been undone since its turn.
fn obstacle(plan: Plan, step: Step, earlier: [Turn], machine: Machine) -> Size? {
  claim (result is none) == has_requirements_met(plan, step, earlier, machine)

  for required in step.requires {
    turn = earlier[required]
    if turn.end is :blocked(by, _) { return by }
    if turn.has_failed() or not machine.has(plan.steps[required].fact) { return required }
  }

  none
}
