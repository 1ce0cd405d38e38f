// The terms that the claims about a whole pass are written in. None of this is built.

part of pass

pub spec fn is_settled(plan: Plan, machine: Machine) -> Bool {
  every step in plan.steps { machine.has(step.fact) }
}

// Whether one of these turns repairs the item, or has the script leave it in some state.
pub spec fn touches(plan: Plan, turns: [Turn], item: Item) -> Bool {
  any at, turn in turns {
    disturbs(turn, item) or (turn.end is :repaired(_) and plan.steps.get(at)?.fact.item == item)
  }
}

pub spec fn was_paused(turns: [Turn], service: Item) -> Bool {
  any turn in turns { replay.stops_pause(turn.stops, service) }
}

// Whether a service that was in the state `before` needs a restart, already or because of these
// turns.
pub spec fn needs_restart(plan: Plan, turns: [Turn], service: Item, before: State) -> Bool {
  is_notified = any at, turn in turns {
    replay.stops_notify(plan, turn.stops, service)
      or replay.tries_notify(plan, turn.retried, service)
      or (plan.steps.get(at) is some(step) and replay.sends_notice(plan, step, turn.end, service))
  }

  before is :stale or (before is :running and is_notified)
}

// Whether the step wants a service running, and a `leaves` line has a fact that notifies it. That
// notice may come after the step's turn.
spec fn may_go_stale(plan: Plan, machine: Machine, step: Step) -> Bool {
  step.fact.state is :running and any sender in plan.steps {
    replay.notifies(plan, sender, step.fact.item) and may_leave(machine, sender.fact)
  }
}

// Whether the script spares the step at `at`, lets its services stop and can't have it notified, no
// other step disagrees with it, and the same goes for all that it requires.
pub spec fn is_unaffected(plan: Plan, machine: Machine, at: Int) -> Bool {
  decreases at

  step = plan.steps.get(at) else return false
  spares(machine, step.fact.item)
    and (every service: Item {
      if pauses(plan, step, service) { stops_cleanly(machine, service) }
    })
    and not may_go_stale(plan, machine, step)
    and (every index, other in plan.steps { index == at or other.fact.item != step.fact.item })
    and every required in step.requires { is_unaffected(plan, machine, required) }
}
