// Says what the turns that are printed do to an item. Only claims use this module.

import ./items { Item, State }
import ./machine { after_leaving }
import ./pass { Attempt, FailedTry, Turn, TurnEnd }
import ./plan { Plan, Step }

pub spec fn notifies(plan: Plan, step: Step, item: Item) -> Bool {
  any service in step.notifies { plan.steps.get(service)?.fact.item == item }
}

// Whether one of the steps `senders` notifies the item.
pub spec fn any_notifies(plan: Plan, senders: [Size], item: Item) -> Bool {
  any at in senders {
    plan.steps.get(at) is some(sender) and notifies(plan, sender, item)
  }
}

// Whether a turn's end sends the item a notice, for its own repair or for a step that it made true.
pub spec fn sends_notice(plan: Plan, step: Step, end: TurnEnd, item: Item) -> Bool {
  match end {
    :matched | :blocked(_, _) | :still_up(_, _) => false
    :failed(attempt, _) | :failed_to_stop(attempt, _) => any_notifies(plan, attempt.made_true, item)
    :repaired(attempt) => notifies(plan, step, item) or any_notifies(plan, attempt.made_true, item)
  }
}

// A repair sets its own item, and then leaves what the script says. A failure only does the second.
pub spec fn before_notices(step: Step, end: TurnEnd, item: Item, before: State) -> State {
  match end {
    :matched | :blocked(_, _) | :still_up(_, _) => before
    :failed(attempt, _) | :failed_to_stop(attempt, _) => after_leaving(attempt.leaves, item, before)
    :repaired(attempt) => {
      repaired = if item == step.fact.item { step.fact.state } else { before }
      after_leaving(attempt.leaves, item, repaired)
    }
  }
}

// An action's notices come last, and make running services stale.
pub spec fn after_end(plan: Plan, step: Step, end: TurnEnd, item: Item, before: State) -> State {
  state = before_notices(step, end, item, before)
  if state is :running and sends_notice(plan, step, end, item) { :stale } else { state }
}

// A pause's stop takes its service down, and then leaves what the script says.
pub spec fn before_stop_notices(stop: Attempt, item: Item, before: State) -> State {
  after_leaving(stop.leaves, item, if item == stop.action.item() { :stopped } else { before })
}

pub spec fn after_stop(plan: Plan, stop: Attempt, item: Item, before: State) -> State {
  state = before_stop_notices(stop, item, before)
  if state is :running and any_notifies(plan, stop.made_true, item) { :stale } else { state }
}

pub spec fn stops_disturb(stops: [Attempt], item: Item) -> Bool {
  any stop in stops {
    any fact in stop.leaves { fact.item == item }
  }
}

pub spec fn stops_pause(stops: [Attempt], item: Item) -> Bool {
  any stop in stops { stop.action.item() == item }
}

pub spec fn stops_notify(plan: Plan, stops: [Attempt], item: Item) -> Bool {
  any stop in stops { any_notifies(plan, stop.made_true, item) }
}

pub spec fn after_stops(plan: Plan, stops: [Attempt], item: Item, before: State) -> State {
  claim if not stops_disturb(stops, item) {
    result
      == if stops_pause(stops, item) {
        :stopped
      } else if before is :running and stops_notify(plan, stops, item) {
        :stale
      } else {
        before
      }
  }

  last = stops.last() else return before
  after_stop(plan, last, item, after_stops(plan, stops[..stops.size - 1], item, before))
}

pub spec fn tries_disturb(tries: [FailedTry], item: Item) -> Bool {
  any failed in tries {
    failed is :failed(attempt, _) and any fact in attempt.leaves { fact.item == item }
  }
}

pub spec fn tries_notify(plan: Plan, tries: [FailedTry], item: Item) -> Bool {
  any failed in tries {
    failed is :failed(attempt, _) and any_notifies(plan, attempt.made_true, item)
  }
}

// A try that's retried has the same effects as one that ends its turn.
pub spec fn after_tries(
  plan: Plan,
  step: Step,
  tries: [FailedTry],
  item: Item,
  before: State,
) -> State {
  claim if not tries_disturb(tries, item) {
    result == if before is :running and tries_notify(plan, tries, item) { :stale } else { before }
  }

  last = tries.last() else return before
  after_end(plan, step, last, item, after_tries(plan, step, tries[..tries.size - 1], item, before))
}

pub spec fn after_turn(plan: Plan, step: Step, turn: Turn, item: Item, before: State) -> State {
  stopped = after_stops(plan, turn.stops, item, before)
  after_end(plan, step, turn.end, item, after_tries(plan, step, turn.retried, item, stopped))
}

// `turns` are those of a pass, or of its first steps.
pub spec fn after_turns(plan: Plan, turns: [Turn], item: Item, before: State) -> State {
  last = turns.size - 1
  step = plan.steps.get(last) else return before
  after_turn(plan, step, turns[last], item, after_turns(plan, turns[..last], item, before))
}

pub spec fn after_passes(plan: Plan, passes: [[Turn]], item: Item, before: State) -> State {
  turns = passes.last() else return before
  after_turns(plan, turns, item, after_passes(plan, passes[..passes.size - 1], item, before))
}
