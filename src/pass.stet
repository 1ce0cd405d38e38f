// One pass over a plan, in which each declaration has one turn.

import ./items { Action }
import ./machine { Machine }
import ./plan { Plan, Step }

pub type Turn =
  | matched
  | repaired(Action)
  | failed(Action, reason: Text)
  // `by` is the step where the trouble began. A step that needs no repair is blocked too, so that
  // it passes the block on.
  | blocked(by: Size, needed: Action?)

// Returns each step's turn, in the plan's order.
pub fn run(plan: Plan, edit machine: Machine) -> List<Turn> {
  var turns = List<Turn>()
  for step in plan.steps { turns.push(take_turn(plan, step, turns, edit machine)) }
  turns
}

fn take_turn(plan: Plan, step: Step, earlier: [Turn], edit machine: Machine) -> Turn {
  needed = step.fact.repair(machine.state_of(step.fact.item))
  if obstacle(plan, step, earlier, machine) is some(by) { return :blocked(by, needed) }
  action = needed else return :matched
  if machine.use_failure(action) is some(failure) { return :failed(action, failure.reason) }

  machine.put(step.fact.item, step.fact.state)
  for service in step.notifies { machine.notify(plan.steps[service].fact.item) }
  :repaired(action)
}

// Returns the step that keeps this one from going ahead: one that it requires and that has failed,
// or that has been undone since its turn.
fn obstacle(plan: Plan, step: Step, earlier: [Turn], machine: Machine) -> Size? {
  for required in step.requires {
    match earlier[required] {
      :blocked(by, _) => return by
      :failed(_, _) => return required
      :matched | :repaired(_) => if not machine.has(plan.steps[required].fact) { return required }
    }
  }

  none
}
