// Repeats passes until the machine settles, or until it's certain that it never will.

import xxh
import ./items { Item, State }
import ./machine { Machine, keeps_script }
import ./machine_text
import ./pass { Turn }
import ./plan { Plan }
import ./replay

// The passes after `since` would repeat forever. They take the machine from `start` back to itself
// in `length` passes, and `repaired` has the steps whose repairs succeed on the way.
pub data Loop { since: Int, length: Int, start: Machine, repaired: Set<Size> }

pub type Ending = settled | looped(Loop) | cut_off

// `history` has the turns of each pass.
pub data Outcome { passes: Int, ending: Ending, history: ProofOnly<List<List<Turn>>> }

pub type Limit = Int where it >= 1

// Whether the service needed a restart in the pass at `since`, and hasn't been touched from then
// on.
spec fn awaits_restart(
  plan: Plan,
  history: [List<Turn>],
  since: Int,
  service: Item,
  first: State,
) -> Bool {
  history.get(since) is some(turns)
    and pass.needs_restart(
      plan,
      turns,
      service,
      replay.after_passes(plan, history[..since], service, first),
    )
    and every later in since..history.size { not pass.touches(plan, history[later], service) }
}

// Whether the service is found stale, or else stopped by a pause, so that its next start will
// serve.
spec fn is_stale_or_paused(history: [List<Turn>], since: Int, service: Item, found: State) -> Bool {
  is_paused = any later, turns in history { later >= since and pass.was_paused(turns, service) }
  if is_paused { found is :stopped } else { found is :stale }
}

proof fn stays_unaffected(plan: Plan, first: Machine, later: Machine, at: Int) {
  require keeps_script(first, later)
  claim if pass.is_unaffected(plan, first, at) { pass.is_unaffected(plan, later, at) }
  decreases at

  if plan.steps.get(at) is some(step) and pass.is_unaffected(plan, first, at) {
    prove every required in step.requires { pass.is_unaffected(plan, later, required) } by {
      stays_unaffected(plan, first, later, required)
    }
  }
}

// Claims can't name the calls of `show` itself.
fn show_pass<E>(number: Int, turns: [Turn], show: fn(Int, [Turn]) fails E) { show(number, turns) }

// Calls `show` with each pass's number and turns, as it's made.
pub fn repeat<E>(
  plan: Plan,
  edit machine: Machine,
  limit: Limit?,
  show: fn(Int, [Turn]) fails E,
) -> Outcome {
  // Only a machine that matches is called settled, and one that matches already is left alone.
  claim if succeeds and result.ending is :settled { pass.is_settled(plan, machine) }
  claim if succeeds and pass.is_settled(plan, old machine) {
    result.ending is :settled and result.passes == 1 and identical(machine, old machine)
  }

  // What's shown comes from `pass.run`, so its claims hold of every pass that's printed.
  claim before show_pass(_, turns, _) { last pass.run returned made and made == turns }

  // The history is just what was shown, in order.
  claim before show_pass(number, _, _) { number == show_pass.calls.size + 1 }
  claim if succeeds {
    result.history.size == result.passes
      and show_pass.calls.size == result.passes
      and every show_pass(number, turns, _) returned _ { result.history.get(number - 1) == turns }
  }

  // The items are what those passes made them.
  claim if succeeds {
    every item: Item {
      machine.state_of(item)
        == replay.after_passes(plan, result.history, item, (old machine).state_of(item))
    }
  }

  // However the run ends, a restart that hasn't been made is still due, unless a pause has left
  // the service down.
  claim if succeeds {
    every service: Item {
      every since in 0..result.passes {
        if awaits_restart(plan, result.history, since, service, (old machine).state_of(service)) {
          is_stale_or_paused(result.history, since, service, machine.state_of(service))
        }
      }
    }
  }

  // However the run ends, and whatever fails elsewhere, an unaffected declaration is true.
  claim if succeeds {
    every at, step in plan.steps {
      if pass.is_unaffected(plan, old machine, at) { machine.has(step.fact) }
    }
  }

  // A pass depends only on the machine, so one that comes back has entered a loop. Keeping just a
  // hash of each saves memory, and `loop_of` makes sure of a match.
  var seen = Map<u64, Int>(), passes = 0
  spec var history = List<List<Turn>>()
  loop {
    invariant if pass.is_settled(plan, old machine) {
      passes == 0 and seen.is_empty() and identical(machine, old machine)
    }

    invariant history.size == passes and show_pass.calls.size == passes
    invariant every show_pass(number, turns, _) returned _ { history.get(number - 1) == turns }
    invariant every item: Item {
      machine.state_of(item)
        == replay.after_passes(plan, history, item, (old machine).state_of(item))
    }

    invariant every service: Item {
      every since in 0..passes {
        if awaits_restart(plan, history, since, service, (old machine).state_of(service)) {
          is_stale_or_paused(history, since, service, machine.state_of(service))
        }
      }
    }

    invariant keeps_script(old machine, machine)
    invariant if passes == 0 {
      seen.is_empty()
    } else {
      every at, step in plan.steps {
        if pass.is_unaffected(plan, old machine, at) { machine.has(step.fact) }
      }
    }

    if seen.put(xxh.xxh64(machine_text.render(machine)), passes) is some(since)
        and loop_of(plan, machine, passes - since) is some(repaired) {
      cycle = Loop { since, length: passes - since, start: machine, repaired }
      return Outcome { passes, ending: :looped(cycle), history: proof_only(history) }
    }

    if limit == passes {
      return Outcome { passes, ending: :cut_off, history: proof_only(history) }
    }

    prove every at in 0..plan.steps.size {
      if pass.is_unaffected(plan, old machine, at) { pass.is_unaffected(plan, machine, at) }
    } by {
      stays_unaffected(plan, old machine, machine, at)
    }

    turns = pass.run(plan, edit machine)
    passes += 1
    spec history += [turns]
    show_pass(passes, turns, show)
    if turns.all(turn => turn.is_idle()) {
      return Outcome { passes, ending: :settled, history: proof_only(history) }
    }
  }
}

// Returns the steps that the next `length` passes repair, if they bring the machine back to this.
fn loop_of(plan: Plan, start: Machine, length: Int) -> Set<Size>? {
  var machine = copy start, repaired = Set<Size>()
  for _ in 0..length {
    for step, turn in pass.run(plan, edit machine) {
      if turn.end is :repaired(_) { repaired.add(step) }
    }
  }

  if machine == start { repaired } else { none }
}

// Whether repairs that succeed are being undone. If not, only failures are in the way.
pub fn Loop.is_fight(self) -> Bool { not @repaired.is_empty() }
