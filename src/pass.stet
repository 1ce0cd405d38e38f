// One pass over a plan, in which each declaration has one turn.

import ./items { Action, Fact }
import ./machine { Machine }
import ./plan { Plan, Step }

// An action that was tried, and what the machine's script made it leave behind.
pub data Attempt { action: Action, leaves: List<Fact> }

pub type Turn =
  | matched
  | repaired(Attempt)
  | failed(Attempt, reason: Text)
  // `by` is the step where the trouble began. A step that needs no repair is blocked too, so that
  // it passes the block on.
  | blocked(by: Size, needed: Action?)

// Returns each step's turn, in the plan's order.
pub fn run(plan: Plan, edit machine: Machine) -> List<Turn> {
  var turns = List<Turn>()
  for step in plan.steps { turns.push(take_turn(plan, step, turns, edit machine)) }
  turns
}

fn take_turn(plan: Plan, step: Step, earlier: [Turn], edit machine: Machine) -> Turn {
  needed = step.fact.repair(machine.state_of(step.fact.item))
  if obstacle(plan, step, earlier, machine) is some(by) { return :blocked(by, needed) }
  action = needed else return :matched
  if machine.use_failure(action) is some(failure) {
    machine.leave(failure.leaves)
    return :failed(Attempt { action, leaves: failure.leaves }, failure.reason)
  }

  leaves = copy (machine.side_effects.get(action) else [])
  machine.put(step.fact.item, step.fact.state)
  machine.leave(leaves)
  for service in step.notifies { machine.notify(plan.steps[service].fact.item) }
  :repaired(Attempt { action, leaves })
}

// Returns the step that keeps this one from going ahead: one that it requires and that has failed,
// or that has been undone since its turn.
fn obstacle(plan: Plan, step: Step, earlier: [Turn], machine: Machine) -> Size? {
  for required in step.requires {
    match earlier[required] {
      :blocked(by, _) => return by
      :failed(_, _) => return required
      :matched | :repaired(_) => if not machine.has(plan.steps[required].fact) { return required }
    }
  }

  none
}
