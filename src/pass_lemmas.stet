// The lemmas that the proof of a pass uses. None of this is built.

part of pass

proof fn listing_loses_no_restart(context: Context, turn: Turn) {
  require context.plan.steps.has(context.step), lists_what_came_true(context, turn)
  claim loses_no_restart(context, turn)
}

proof fn pause_meets_inherited_requirements(context: Context, turn: Turn) {
  require context.plan.steps.has(context.step), pauses_only_in_need(context, turn)
  claim every declared in context.plan.steps {
    if declared.fact.state is :stopped and tries_to_pause(turn, declared.fact.item) {
      every required in declared.requires {
        required < context.earlier.size and not went_wrong(context.earlier[required])
      }
    }
  }
}

proof fn unaffected_is_left_alone(context: Context, turn: Turn) {
  spec plan = context.plan
  spec start = context.start
  spec step = context.step

  require is_scripted(turn, start), lists_what_came_true(context, turn)
  require plan.steps.get(context.earlier.size) == step, pauses_only_in_need(context, turn)

  claim every at, other in plan.steps[..context.earlier.size] {
    if is_unaffected(plan, start, at) {
      not replay.stops_disturb(turn.stops, other.fact.item)
        and not replay.stops_pause(turn.stops, other.fact.item)
        and not (other.fact.state is :running
          and replay.stops_notify(plan, turn.stops, other.fact.item))
    }
  }

  claim every at, other in plan.steps {
    if is_unaffected(plan, start, at) {
      not replay.tries_disturb(turn.retried, other.fact.item)
        and not (other.fact.state is :running
          and replay.tries_notify(plan, turn.retried, other.fact.item))
    }
  }

  claim every at, other in plan.steps {
    if is_unaffected(plan, start, at) and tried(turn.end) is some(attempt) {
      not disturbs(turn, other.fact.item)
        and not (other.fact.state is :running
          and replay.any_notifies(plan, attempt.made_true, other.fact.item))
    }
  }

  prove every stop in turn.stops {
    every sender in stop.made_true {
      if plan.steps.get(sender) is some(other) {
        may_leave(start, other.fact)
          or (other.fact.item == stop.action.item() and pauses(plan, step, other.fact.item))
      }
    }
  }
}

proof fn clean_stops_go_through(context: Context, turn: Turn) {
  require is_scripted(turn, context.start), ends_for_good_reason(context, turn)
  require pauses_only_in_need(context, turn)
  claim if turn.end is :failed_to_stop(stop, _) {
    pauses(context.plan, context.step, stop.action.item())
      and not stops_cleanly(context.start, stop.action.item())
  }

  claim if turn.end is :still_up(service, _) {
    pauses(context.plan, context.step, service) and not stops_cleanly(context.start, service)
  }
}
