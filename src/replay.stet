// Says what the turns that are printed do to an item. Only claims use this module.

import ./items { Item, State }
import ./machine { after_leaving }
import ./pass { Turn }
import ./plan { Plan, Step }

pub spec fn notifies(plan: Plan, step: Step, item: Item) -> Bool {
  any service in step.notifies { plan.steps.get(service)?.fact.item == item }
}

// A repair sets its own item, then leaves what the script says, and then makes the running services
// that it notifies stale. A failure only leaves what the script says.
pub spec fn after_turn(plan: Plan, step: Step, turn: Turn, item: Item, before: State) -> State {
  match turn {
    :matched | :blocked(_, _) => before
    :failed(attempt, _) => after_leaving(attempt.leaves, item, before)
    :repaired(attempt) => {
      repaired = if item == step.fact.item { step.fact.state } else { before }
      state = after_leaving(attempt.leaves, item, repaired)
      if state is :running and notifies(plan, step, item) { :stale } else { state }
    }
  }
}

// `turns` are those of a pass, or of its first steps.
pub spec fn after_turns(plan: Plan, turns: [Turn], item: Item, before: State) -> State {
  last = turns.size - 1
  step = plan.steps.get(last) else return before
  after_turn(plan, step, turns[last], item, after_turns(plan, turns[..last], item, before))
}

pub spec fn after_passes(plan: Plan, passes: [[Turn]], item: Item, before: State) -> State {
  turns = passes.last() else return before
  after_turns(plan, turns, item, after_passes(plan, passes[..passes.size - 1], item, before))
}
