// One pass over a plan, in which each declaration has one turn.

import ./items { Action }
import ./machine { Machine }
import ./plan { Plan, Step }

pub type Turn = matched | repaired(Action)

// Returns each step's turn, in the plan's order.
pub fn run(plan: Plan, edit machine: Machine) -> List<Turn> {
  var turns = List<Turn>()
  for step in plan.steps { turns.push(take_turn(plan, step, edit machine)) }
  turns
}

fn take_turn(plan: Plan, step: Step, edit machine: Machine) -> Turn {
  action = step.fact.repair(machine.state_of(step.fact.item)) else return :matched
  machine.put(step.fact.item, step.fact.state)
  for service in step.notifies { machine.notify(plan.steps[service].fact.item) }
  :repaired(action)
}
