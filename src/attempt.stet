// One try of an action, and all that it does to the machine.

part of pass

// An action that was tried, and what the machine's script made it leave behind. `made_true` has the
// steps that came true by those `leaves` lines, or by a pause's stop, in the order of their lines.
pub data Attempt { action: Action, leaves: List<Fact>, made_true: List<Size> }

type Purpose = repair | pause

// Tries an action that's meant to make `goal` true. Returns the attempt, and the reason if it
// failed. A repair that succeeds has its own step's notices still to send.
fn try_action(
  plan: Plan,
  take action: Action,
  goal: Fact,
  purpose: Purpose,
  edit machine: Machine,
) -> (Attempt, Text?) {
  spec asked = old action
  spec has_failed = would_fail(old machine, asked)
  claim result.0.action == asked and (result.1 is not none) == has_failed

  // The script says what's left behind.
  claim if has_failed {
    script_for((old machine).failures, asked)?.leaves == result.0.leaves
  } else {
    result.0.leaves == (script_for((old machine).side_effects, asked) else [])
  }

  // The script changes only by a failure that's counted off.
  claim keeps_script(old machine, machine)
  claim if has_failed {
    is_counted_off((old machine).failures.get(asked), machine.failures.get(asked), 1)
  } else {
    identical(machine.failures, (old machine).failures)
  }

  claim every other: Action {
    other == asked
      or (asked.verb is :restart and other == Action { ..asked, verb: :start })
      or machine.failures.get(other) == (old machine).failures.get(other)
  }

  // It lists the steps that came true, but for the one that it repaired.
  claim every at, other in plan.steps {
    before = (old machine).state_of(other.fact.item)
    acted = if not has_failed and other.fact.item == goal.item { goal.state } else { before }
    is_named = if not has_failed and other.fact == goal {
      purpose is :pause
    } else {
      result.0.leaves.has(other.fact)
    }

    result.0.made_true.has(at)
      == (is_named
        and not items.satisfies(before, other.fact.state)
        and items.satisfies(
          after_leaving(result.0.leaves, other.fact.item, acted),
          other.fact.state,
        ))
  }

  // The action's own change comes first, then its `leaves` lines, and then the notices.
  claim every item: Item {
    acted = if not has_failed and item == goal.item {
      goal.state
    } else {
      (old machine).state_of(item)
    }

    state = after_leaving(result.0.leaves, item, acted)
    is_notified = replay.any_notifies(plan, result.0.made_true, item)
    machine.state_of(item) == if state is :running and is_notified { :stale } else { state }
  }

  (leaves, reason): (List<Fact>, Text?) = match machine.use_failure(action) {
    some(failure) => (failure.leaves, failure.reason)
    none => (machine.side_effects_of(action), none)
  }

  // These steps may come true. A pause can meet a `stopped` declaration, and a repair's own step is
  // left out so that its notices aren't sent twice.
  unmet = match (reason, purpose) {
    (some(_), _) => unmet_steps(plan, leaves, machine)
    (none, :pause) => unmet_steps(plan, leaves + [goal], machine)
    (none, :repair) => unmet_steps(plan, leaves, machine).filter(at => plan.steps[at].fact != goal)
  }

  if reason is none { machine.put(goal.item, goal.state) }
  made_true = leave_and_notify(plan, leaves, unmet, edit machine)
  (Attempt { action, leaves, made_true }, reason)
}

// Returns the steps that declare one of these facts and don't hold, in the order of their lines.
fn unmet_steps(plan: Plan, facts: [Fact], machine: Machine) -> List<Size> {
  claim every at: Size {
    result.has(at)
      == (plan.steps.get(at) is some(step) and facts.has(step.fact) and not machine.has(step.fact))
  }

  var unmet = Set<Size>()
  for fact in facts {
    if plan.positions.get(fact) is some(at) and not machine.has(fact) { unmet.add(at) }
  }

  unmet.keys().sorted_by(at => plan.steps[at].line)
}

// Applies an action's `leaves` lines, and returns those of the steps `unmet` that then hold. All
// are judged before any sends its notices, since a notice can undo a service's step.
fn leave_and_notify(
  plan: Plan,
  leaves: [Fact],
  unmet: [Size],
  edit machine: Machine,
) -> List<Size> {
  claim every at: Size {
    result.has(at)
      == (unmet.has(at)
        and plan.steps.get(at) is some(step)
        and items.satisfies(
          after_leaving(leaves, step.fact.item, (old machine).state_of(step.fact.item)),
          step.fact.state,
        ))
  }

  claim every item: Item {
    state = after_leaving(leaves, item, (old machine).state_of(item))
    machine.state_of(item)
      == if state is :running and replay.any_notifies(plan, result, item) { :stale } else { state }
  }

  machine.leave(leaves)
  made_true = unmet.filter(at => machine.has(plan.steps[at].fact))
  for at in made_true { send_notices(plan, plan.steps[at], edit machine) }
  made_true
}

fn send_notices(plan: Plan, step: Step, edit machine: Machine) {
  claim every item: Item {
    state = (old machine).state_of(item)
    machine.state_of(item)
      == if state is :running and replay.notifies(plan, step, item) { :stale } else { state }
  }

  for at, service in step.notifies {
    invariant every item: Item {
      state = (old machine).state_of(item)
      is_notified = any done in step.notifies[..at] { plan.steps.get(done)?.fact.item == item }
      machine.state_of(item) == if state is :running and is_notified { :stale } else { state }
    }

    machine.notify(plan.steps[service].fact.item)
  }
}
