// One pass over a plan, in which each declaration has one turn.

part pass_terms

import ./items { Action, Fact, Item, State }
import ./machine { Machine, after_leaving, keeps_script, may_leave, spares, would_fail }
import ./plan { Plan, Step }
import ./replay

// An action that was tried, and what the machine's script made it leave behind. `made_true` has the
// steps that came true by those `leaves` lines, or by a pause's stop, in the order of their lines.
pub data Attempt { action: Action, leaves: List<Fact>, made_true: List<Size> }

pub type TurnEnd =
  | matched
  | repaired(Attempt)
  | failed(Attempt, reason: Text)
  // `by` is the step where the trouble began. A step that needs no repair is blocked too, so that
  // it passes the block on.
  | blocked(by: Size, needed: Action?)
  | failed_to_stop(Attempt, reason: Text)
  // The repair wasn't tried, because a service that it pauses was up after all the stops.
  | still_up(service: Item, needed: Action)

// `stops` has the stops that succeeded, of the services that the step pauses.
pub data Turn { stops: List<Attempt>, end: TurnEnd }

// A turn can end as matched because its stops made the step true.
pub fn Turn.is_idle(self) -> Bool { @stops.is_empty() and @end is :matched }

pub fn Turn.has_failed(self) -> Bool {
  @end is :failed(_, _) | :failed_to_stop(_, _) | :still_up(_, _)
}

// Returns each step's turn, in the plan's order.
pub fn run(plan: Plan, edit machine: Machine) -> List<Turn> {
  claim result.size == plan.steps.size

  // A pass has nothing to do exactly when the machine matches, and then it changes nothing.
  claim (every turn in result { turn.end is :matched }) == is_settled(plan, old machine)
  claim if is_settled(plan, old machine) { identical(machine, old machine) }

  // The items are what the turns made them.
  claim every item: Item {
    machine.state_of(item) == replay.after_turns(plan, result, item, (old machine).state_of(item))
  }

  // No service is restarted twice, even counting restarts that fail.
  claim every name: Text {
    every at, turn in result {
      if restarts(turn, name) {
        every other in result[..at] { not restarts(other, name) }
      }
    }
  }

  // A service that should run can't pass for up to date after a change has notified it, unless the
  // script has meddled with it, say by stopping and starting it.
  claim every at, step in plan.steps {
    every service in step.notifies {
      if result[at].end is :repaired(_)
          and plan.steps[service].fact.state is :running
          and not any turn in result[..service] { disturbs(turn, plan.steps[service].fact.item) } {
        result[service].end is not :matched
      }
    }
  }

  // However a declaration comes true, no service that it notifies is left running as it was.
  claim every at, turn in result {
    loses_no_restart(plan, result[..at], old machine, plan.steps[at], turn)
  } by {
    listing_loses_no_restart(plan, result[..at], old machine, plan.steps[at], turn)
  }

  // A turn sends notices for just the declarations that its `leaves` lines made true.
  claim every at, turn in result {
    lists_what_came_true(plan, result[..at], old machine, plan.steps[at], turn)
  }

  // A restart stays due until the service is repaired, or the script says otherwise.
  claim every service: Item {
    if needs_restart(plan, result, service, (old machine).state_of(service))
        and not touches(plan, result, service) {
      machine.state_of(service) is :stale
    }
  }

  // Whatever requires a step that failed or was blocked is blocked.
  claim every at, step in plan.steps {
    every required in step.requires {
      if went_wrong(result[required]) { result[at].end is :blocked(_, _) }
    }
  }

  // Nothing else is held up, and nothing goes wrong unless the script says so.
  claim every at, turn in result {
    is_fair(plan, result[..at], old machine, plan.steps[at], turn)
  }

  claim every turn in result { is_scripted(turn.end, old machine) }
  claim keeps_script(old machine, machine)

  // A block names the step where the trouble began.
  claim every at, turn in result {
    if turn.end is :blocked(by, _) {
      is_origin(plan, result[..at], old machine, plan.steps[at], by)
    }
  }

  // Whatever fails elsewhere, one pass makes an unaffected declaration true.
  claim every at, step in plan.steps {
    if is_unaffected(plan, old machine, at) { machine.has(step.fact) }
  }

  var turns = List<Turn>()
  for step in plan.steps {
    invariant every item: Item {
      machine.state_of(item) == replay.after_turns(plan, turns, item, (old machine).state_of(item))
    }

    invariant every name: Text {
      every at, turn in turns {
        if restarts(turn, name) { plan.steps[at].fact == running(name) }
      }
    }

    invariant every at, turn in turns {
      every service in plan.steps[at].notifies {
        if turn.end is :repaired(_)
            and plan.steps[service].fact.state is :running
            and not any other in turns[..min(service, turns.size)] {
              disturbs(other, plan.steps[service].fact.item)
            } {
          if service < turns.size {
            turns[service].end is not :matched
          } else {
            machine.state_of(plan.steps[service].fact.item) is not :running
          }
        }
      }
    }

    invariant every service: Item {
      if not touches(plan, turns, service) {
        before = (old machine).state_of(service)
        machine.state_of(service)
          == if needs_restart(plan, turns, service, before) { :stale } else { before }
      }
    }

    invariant every at, turn in turns {
      is_fair(plan, turns[..at], old machine, plan.steps[at], turn)
    }

    invariant every at, turn in turns {
      lists_what_came_true(plan, turns[..at], old machine, plan.steps[at], turn)
    }

    invariant every turn in turns { is_scripted(turn.end, old machine) }
    invariant keeps_script(old machine, machine)

    invariant every at, turn in turns {
      if is_unaffected(plan, old machine, at) {
        machine.has(plan.steps[at].fact) and not went_wrong(turn)
      }
    }

    invariant every at, turn in turns {
      if turn.end is :blocked(by, _) {
        is_origin(plan, turns[..at], old machine, plan.steps[at], by)
      }
    }

    turn = take_turn(plan, step, turns, edit machine)
    proof unaffected_is_left_alone(plan, turns, old machine, step, turn)
    turns.push(turn)
  }

  turns
}

fn take_turn(plan: Plan, step: Step, earlier: [Turn], edit machine: Machine) -> Turn {
  proved require every required in step.requires { required < earlier.size <= plan.steps.size }

  // Most steps pause nothing, and a long run is slower if each of their turns makes an empty Set.
  if step.pauses.is_empty() {
    return Turn { stops: [], end: finish_turn(plan, step, earlier, edit machine) }
  }

  var stops = List<Attempt>()
  for service in plan.paused_by(step) {
    if not machine.is_up(service) { continue }

    // The step is judged before each stop, since the last one may have made it true or blocked it.
    if machine.has(step.fact) or obstacle(plan, step, earlier, machine) is not none { break }

    action = Action { verb: :stop, name: service.name }
    if machine.use_failure(action) is some(failure) {
      attempt = leave_behind(plan, action, failure.leaves, edit machine)
      return Turn { stops, end: :failed_to_stop(attempt, failure.reason) }
    }

    stops.push(pause(plan, action, edit machine))
  }

  Turn { stops, end: finish_turn(plan, step, earlier, edit machine) }
}

// Makes a stop that succeeds.
fn pause(plan: Plan, action: Action, edit machine: Machine) -> Attempt {
  leaves = copy (machine.side_effects.get(action) else [])
  effects = [Fact { item: action.item(), state: :stopped }] + leaves
  unmet = unmet_steps(plan, effects, machine)
  Attempt { action, leaves, made_true: leave_and_notify(plan, effects, unmet, edit machine) }
}

// Does what an action that fails does.
fn leave_behind(plan: Plan, action: Action, leaves: [Fact], edit machine: Machine) -> Attempt {
  unmet = unmet_steps(plan, leaves, machine)
  Attempt { action, leaves, made_true: leave_and_notify(plan, leaves, unmet, edit machine) }
}

// Takes the part of a turn that comes after any stops.
fn finish_turn(plan: Plan, step: Step, earlier: [Turn], edit machine: Machine) -> TurnEnd {
  proved require every required in step.requires { required < earlier.size <= plan.steps.size }

  // A step is blocked by what it requires, and by nothing else.
  claim (result is :blocked(_, _)) == any required in step.requires {
    went_wrong(earlier[required]) or not (old machine).has(plan.steps[required].fact)
  }

  claim if result is :blocked(by, _) {
    any required in step.requires {
      if earlier[required].end is :blocked(first, _) {
        first == by
      } else {
        required == by
          and (went_wrong(earlier[required]) or not (old machine).has(plan.steps[required].fact))
      }
    }
  }

  // One that isn't blocked tries the repair that it needs, which fails only if the script says so.
  claim if result is not :blocked(_, _) {
    tried(result)?.action == step.fact.repair((old machine).state_of(step.fact.item))
  }

  claim if tried(result) is some(attempt) {
    (result is :failed(_, _)) == would_fail(old machine, attempt.action)
  }

  claim is_scripted(result, old machine)
  claim keeps_script(old machine, machine)
  claim if tried(result) is none { identical(machine, old machine) }

  claim every at, other in plan.steps {
    lists_made_true(result, at)
      == makes_true(step, result, other.fact, (old machine).state_of(other.fact.item))
  }

  // The turn accounts for every change to an item.
  claim every item: Item {
    machine.state_of(item)
      == replay.after_end(plan, step, result, item, (old machine).state_of(item))
  }

  needed = step.fact.repair(machine.state_of(step.fact.item))
  if obstacle(plan, step, earlier, machine) is some(by) { return :blocked(by, needed) }
  action = needed else return :matched
  for paused in step.pauses {
    service = plan.steps[paused].fact.item
    if machine.is_up(service) { return :still_up(service, action) }
  }

  if machine.use_failure(action) is some(failure) {
    return :failed(leave_behind(plan, action, failure.leaves, edit machine), failure.reason)
  }

  // The repair sends this step's notices, so a `leaves` line for its own fact doesn't.
  leaves = copy (machine.side_effects.get(action) else [])
  unmet = unmet_steps(plan, leaves, machine).filter(other => plan.steps[other].fact != step.fact)
  machine.put(step.fact.item, step.fact.state)
  made_true = leave_and_notify(plan, leaves, unmet, edit machine)
  send_notices(plan, step, edit machine)
  :repaired(Attempt { action, leaves, made_true })
}

// Returns the steps that declare one of these facts and don't hold, in the order of their lines.
fn unmet_steps(plan: Plan, facts: [Fact], machine: Machine) -> List<Size> {
  claim every at: Size {
    result.has(at)
      == (plan.steps.get(at) is some(step) and facts.has(step.fact) and not machine.has(step.fact))
  }

  var unmet = Set<Size>()
  for fact in facts {
    if plan.positions.get(fact) is some(at) and not machine.has(fact) { unmet.add(at) }
  }

  unmet.keys().sorted_by(at => plan.steps[at].line)
}

// Applies an action's `leaves` lines, and returns those of the steps `unmet` that then hold. All
// are judged before any sends its notices, since a notice can undo a service's step.
fn leave_and_notify(
  plan: Plan,
  leaves: [Fact],
  unmet: [Size],
  edit machine: Machine,
) -> List<Size> {
  claim every at: Size {
    result.has(at)
      == (unmet.has(at)
        and plan.steps.get(at) is some(step)
        and items.satisfies(
          after_leaving(leaves, step.fact.item, (old machine).state_of(step.fact.item)),
          step.fact.state,
        ))
  }

  claim every item: Item {
    state = after_leaving(leaves, item, (old machine).state_of(item))
    machine.state_of(item)
      == if state is :running and replay.any_notifies(plan, result, item) { :stale } else { state }
  }

  machine.leave(leaves)
  made_true = unmet.filter(at => machine.has(plan.steps[at].fact))
  for at in made_true { send_notices(plan, plan.steps[at], edit machine) }
  made_true
}

fn send_notices(plan: Plan, step: Step, edit machine: Machine) {
  claim every item: Item {
    state = (old machine).state_of(item)
    machine.state_of(item)
      == if state is :running and replay.notifies(plan, step, item) { :stale } else { state }
  }

  for at, service in step.notifies {
    invariant every item: Item {
      state = (old machine).state_of(item)
      is_notified = any done in step.notifies[..at] { plan.steps.get(done)?.fact.item == item }
      machine.state_of(item) == if state is :running and is_notified { :stale } else { state }
    }

    machine.notify(plan.steps[service].fact.item)
  }
}

// Returns the step that keeps this one from going ahead: one that it requires and that has failed,
// or that has been undone since its turn.
fn obstacle(plan: Plan, step: Step, earlier: [Turn], machine: Machine) -> Size? {
  for required in step.requires {
    match earlier[required].end {
      :blocked(by, _) => return by
      :failed(_, _) | :failed_to_stop(_, _) | :still_up(_, _) => return required
      :matched | :repaired(_) => if not machine.has(plan.steps[required].fact) { return required }
    }
  }

  none
}
