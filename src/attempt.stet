// One try of an action, and all that it does to the machine.

part of pass

// An action that was tried, and what the machine's script made it leave behind. `made_true` has the
// steps that came true by those `leaves` lines, or by a pause's stop, in the order of their lines.
pub data Attempt { action: Action, leaves: List<Fact>, made_true: List<Size> }

// Makes a stop that succeeds.
fn pause(plan: Plan, action: Action, edit machine: Machine) -> Attempt {
  claim result.action == action and result.leaves == (machine.side_effects.get(action) else [])
  claim every at, other in plan.steps {
    result.made_true.has(at)
      == stop_makes_true(result, other.fact, (old machine).state_of(other.fact.item))
  }

  claim every item: Item {
    machine.state_of(item) == replay.after_stop(plan, result, item, (old machine).state_of(item))
  }

  leaves = copy (machine.side_effects.get(action) else [])
  unmet = unmet_steps(plan, leaves + [Fact { item: action.item(), state: :stopped }], machine)
  machine.put(action.item(), :stopped)
  Attempt { action, leaves, made_true: leave_and_notify(plan, leaves, unmet, edit machine) }
}

// Does what an action that fails does.
fn leave_behind(plan: Plan, action: Action, leaves: [Fact], edit machine: Machine) -> Attempt {
  claim result.action == action and result.leaves == leaves
  claim every at, other in plan.steps {
    before = (old machine).state_of(other.fact.item)
    result.made_true.has(at)
      == (leaves.has(other.fact)
        and not items.satisfies(before, other.fact.state)
        and items.satisfies(after_leaving(leaves, other.fact.item, before), other.fact.state))
  }

  claim every item: Item {
    state = after_leaving(leaves, item, (old machine).state_of(item))
    machine.state_of(item)
      == if state is :running and replay.any_notifies(plan, result.made_true, item) {
        :stale
      } else {
        state
      }
  }

  unmet = unmet_steps(plan, leaves, machine)
  Attempt { action, leaves, made_true: leave_and_notify(plan, leaves, unmet, edit machine) }
}

// Returns the steps that declare one of these facts and don't hold, in the order of their lines.
fn unmet_steps(plan: Plan, facts: [Fact], machine: Machine) -> List<Size> {
  claim every at: Size {
    result.has(at)
      == (plan.steps.get(at) is some(step) and facts.has(step.fact) and not machine.has(step.fact))
  }

  var unmet = Set<Size>()
  for fact in facts {
    if plan.positions.get(fact) is some(at) and not machine.has(fact) { unmet.add(at) }
  }

  unmet.keys().sorted_by(at => plan.steps[at].line)
}

// Applies an action's `leaves` lines, and returns those of the steps `unmet` that then hold. All
// are judged before any sends its notices, since a notice can undo a service's step.
fn leave_and_notify(
  plan: Plan,
  leaves: [Fact],
  unmet: [Size],
  edit machine: Machine,
) -> List<Size> {
  claim every at: Size {
    result.has(at)
      == (unmet.has(at)
        and plan.steps.get(at) is some(step)
        and items.satisfies(
          after_leaving(leaves, step.fact.item, (old machine).state_of(step.fact.item)),
          step.fact.state,
        ))
  }

  claim every item: Item {
    state = after_leaving(leaves, item, (old machine).state_of(item))
    machine.state_of(item)
      == if state is :running and replay.any_notifies(plan, result, item) { :stale } else { state }
  }

  machine.leave(leaves)
  made_true = unmet.filter(at => machine.has(plan.steps[at].fact))
  for at in made_true { send_notices(plan, plan.steps[at], edit machine) }
  made_true
}

fn send_notices(plan: Plan, step: Step, edit machine: Machine) {
  claim every item: Item {
    state = (old machine).state_of(item)
    machine.state_of(item)
      == if state is :running and replay.notifies(plan, step, item) { :stale } else { state }
  }

  for at, service in step.notifies {
    invariant every item: Item {
      state = (old machine).state_of(item)
      is_notified = any done in step.notifies[..at] { plan.steps.get(done)?.fact.item == item }
      machine.state_of(item) == if state is :running and is_notified { :stale } else { state }
    }

    machine.notify(plan.steps[service].fact.item)
  }
}
