// Repeats passes until the machine settles, or until it's certain that it never will.

import xxh
import ./machine { Machine }
import ./machine_text
import ./pass { Turn }
import ./plan { Plan }

pub data StepTurn { step: Size, turn: Turn }

// The passes after `since` would repeat forever. `turns` has each different turn in them that
// found something wrong or was blocked.
pub data Loop { since: Int, turns: List<StepTurn> }

pub type Ending = settled | looped(Loop) | cut_off

pub data Outcome { passes: Int, ending: Ending }

pub type Limit = Int where it >= 1

// Calls `show` with each pass's number and turns, as it's made.
pub fn repeat<E>(
  plan: Plan,
  edit machine: Machine,
  limit: Limit?,
  show: fn(Int, [Turn]) fails E,
) -> Outcome {
  // Only a machine that matches is called settled, and one that matches already is left alone.
  claim if succeeds and result.ending is :settled { pass.is_settled(plan, machine) }
  claim if succeeds and pass.is_settled(plan, old machine) {
    result.ending is :settled and result.passes == 1 and identical(machine, old machine)
  }

  // A pass depends only on the machine, so one that comes back has entered a loop. Keeping just a
  // hash of each saves memory, and `loop_of` makes sure of a match.
  var seen = Map<u64, Int>(), passes = 0
  loop {
    invariant if pass.is_settled(plan, old machine) {
      passes == 0 and seen.is_empty() and identical(machine, old machine)
    }

    if seen.put(xxh.xxh64(machine_text.render(machine)), passes) is some(since)
        and loop_of(plan, machine, passes - since) is some(turns) {
      return Outcome { passes, ending: :looped(Loop { since, turns }) }
    }

    if limit == passes { return Outcome { passes, ending: :cut_off } }

    turns = pass.run(plan, edit machine)
    passes += 1
    show(passes, turns)
    if turns.all(turn => turn is :matched) { return Outcome { passes, ending: :settled } }
  }
}

// Returns the turns of the next `length` passes, if they would bring the machine back to this.
fn loop_of(plan: Plan, start: Machine, length: Int) -> List<StepTurn>? {
  var machine = copy start, turns = Set<StepTurn>()
  for _ in 0..length {
    for step, turn in pass.run(plan, edit machine) {
      if turn is not :matched { turns.add(StepTurn { step, turn }) }
    }
  }

  if machine == start { turns.keys().sorted_by(found => found.step) } else { none }
}

// Whether repairs that succeed are being undone. If not, only failures are in the way.
pub fn Loop.is_fight(self) -> Bool { @turns.any(found => found.turn is :repaired(_)) }
