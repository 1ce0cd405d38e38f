// One pass over a plan, in which each declaration has one turn.

part turn, attempt, pass_terms, turn_terms, pass_lemmas

import ./items { Action, Fact, Item, State }
import ./machine {
  Failure, Machine, after_leaving, is_cause, is_counted_off, keeps_script, may_leave, script_for,
  spares, stops_cleanly, would_fail,
}
import ./plan { Plan, Step }
import ./replay

// Returns each step's turn, in the plan's order.
pub fn run(plan: Plan, edit machine: Machine) -> List<Turn> {
  claim result.size == plan.steps.size

  // A pass has nothing to do exactly when the machine matches, and then it changes nothing.
  claim (every turn in result { does_nothing(turn) }) == is_settled(plan, old machine)
  claim if is_settled(plan, old machine) { identical(machine, old machine) }

  // The items are what the turns made them.
  claim every item: Item {
    machine.state_of(item) == replay.after_turns(plan, result, item, (old machine).state_of(item))
  }

  // No service is restarted twice, even counting restarts that fail.
  claim every name: Text {
    every at, turn in result {
      if restarts(turn, name) {
        every other in result[..at] { not restarts(other, name) }
      }
    }
  }

  // A service that should run can't pass for up to date after a change has notified it, unless the
  // script has meddled with it, say by stopping and starting it.
  claim every at, step in plan.steps {
    every service in step.notifies {
      if result[at].end is :repaired(_)
          and plan.steps[service].fact.state is :running
          and not any turn in result[..service] { disturbs(turn, plan.steps[service].fact.item) } {
        not does_nothing(result[service])
      }
    }
  }

  // However a declaration comes true, no service that it notifies is left running as it was.
  claim every at, turn in result {
    loses_no_restart(context_at(plan, old machine, result, at), turn)
  } by {
    listing_loses_no_restart(context_at(plan, old machine, result, at), turn)
  }

  // A turn sends notices for just the declarations that its stops and `leaves` lines made true.
  claim every at, turn in result {
    lists_what_came_true(context_at(plan, old machine, result, at), turn)
  }

  // A restart stays due until the service is repaired or paused, or the script says otherwise. Only
  // a repair or the script brings a paused service up again.
  claim every service: Item {
    if not touches(plan, result, service) {
      if was_paused(result, service) {
        machine.state_of(service) is :stopped
      } else if needs_restart(plan, result, service, (old machine).state_of(service)) {
        machine.state_of(service) is :stale
      } else {
        machine.state_of(service) == (old machine).state_of(service)
      }
    }
  }

  // A repair is never tried while a service that it pauses is up.
  claim every at, turn in result {
    repairs_only_when_down(context_at(plan, old machine, result, at), turn)
  }

  // A change is tried at most once more than its `retries`, and only its last try can succeed.
  claim every at, turn in result {
    turn.retried.size <= plan.steps[at].retries and every failed in turn.retried {
      failed is :failed(attempt, _) and attempt.action.verb.kind is not :service
    }
  }

  // Within that limit, a failed try is retried exactly if the repair is still needed, isn't
  // blocked, and has no service in its way.
  claim every at, turn in result {
    retries_whenever_allowed(context_at(plan, old machine, result, at), turn)
  }

  // A service is paused only for a repair that's needed and isn't blocked.
  claim every at, turn in result {
    pauses_only_in_need(context_at(plan, old machine, result, at), turn)
  }

  // A pause doesn't get round a declared stop's requirements. Each has had its turn by then, and
  // hasn't failed or been blocked.
  claim every at, turn in result {
    every declared in plan.steps {
      if declared.fact.state is :stopped and tries_to_pause(turn, declared.fact.item) {
        every required in declared.requires { required < at and not went_wrong(result[required]) }
      }
    }
  } by {
    pause_meets_inherited_requirements(context_at(plan, old machine, result, at), turn)
  }

  // Whatever requires a step that failed or was blocked is blocked.
  claim every at, step in plan.steps {
    every required in step.requires {
      if went_wrong(result[required]) { result[at].end is :blocked(_, _) }
    }
  }

  // Nothing else is held up, and nothing goes wrong unless the script says so.
  claim every at, turn in result {
    ends_for_good_reason(context_at(plan, old machine, result, at), turn)
  }

  claim every turn in result { is_scripted(turn, old machine) }
  claim keeps_script(old machine, machine)

  // A start goes by the service's `fail start`, and so does a restart with no `fail` of its own.
  claim every at, turn in result {
    fails_as_a_start(context_at(plan, old machine, result, at), turn)
  }

  // A block names the step where the trouble began.
  claim every at, turn in result {
    names_origin(context_at(plan, old machine, result, at), turn)
  }

  // Whatever fails elsewhere, one pass makes an unaffected declaration true.
  claim every at, step in plan.steps {
    if is_unaffected(plan, old machine, at) { machine.has(step.fact) }
  }

  spec start = machine
  var turns = List<Turn>()
  turns.reserve(plan.steps.size)
  for step in plan.steps {
    invariant if is_settled(plan, old machine) {
      every turn in turns { does_nothing(turn) }
    }

    invariant if every turn in turns { does_nothing(turn) } {
      identical(machine, old machine)
        and every done in plan.steps[..turns.size] { machine.has(done.fact) }
    }

    invariant every name: Text {
      every at, turn in turns {
        if restarts(turn, name) { plan.steps[at].fact == running(name) }
      }
    }

    invariant every at, turn in turns {
      every service in plan.steps[at].notifies {
        if turn.end is :repaired(_)
            and plan.steps[service].fact.state is :running
            and not any other in turns[..min(service, turns.size)] {
              disturbs(other, plan.steps[service].fact.item)
            } {
          if service < turns.size {
            not does_nothing(turns[service])
          } else {
            machine.state_of(plan.steps[service].fact.item) is not :running
          }
        }
      }
    }

    invariant every service: Item {
      if not touches(plan, turns, service) {
        before = (old machine).state_of(service)
        machine.state_of(service)
          == if was_paused(turns, service) {
            :stopped
          } else if needs_restart(plan, turns, service, before) {
            :stale
          } else {
            before
          }
      }
    }

    invariant every at, turn in turns {
      ends_for_good_reason(context_at(plan, old machine, turns, at), turn)
    }

    invariant every at, turn in turns {
      lists_what_came_true(context_at(plan, old machine, turns, at), turn)
    }

    invariant every at, turn in turns {
      fails_as_a_start(context_at(plan, old machine, turns, at), turn)
    }

    invariant every turn in turns { is_scripted(turn, old machine) }
    invariant keeps_script(old machine, machine)
    invariant every action: Action {
      if action.verb is :start | :restart
          and not (plan.positions.get(running(action.name)) is some(at) and at < turns.size) {
        machine.failures.get(action) == (old machine).failures.get(action)
      }
    }

    invariant every at, turn in turns {
      if is_unaffected(plan, old machine, at) {
        machine.has(plan.steps[at].fact) and not went_wrong(turn)
      }
    }

    turn = take_turn(plan, step, turns, edit machine, proof_only(start))
    spec context = Context { plan, start, earlier: turns, step }
    proof unaffected_is_left_alone(context, turn)
    proof clean_stops_go_through(context, turn)
    turns.push(turn)
  }

  turns
}
