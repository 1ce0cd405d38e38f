// Repeats passes until the machine settles, or until it's certain that it never will.

import xxh
import ./machine { Machine }
import ./machine_text
import ./pass { Turn }
import ./plan { Plan }

// The passes after `since` would repeat forever. They take the machine from `start` back to itself
// in `length` passes, and `repaired` has the steps whose repairs succeed on the way.
pub data Loop { since: Int, length: Int, start: Machine, repaired: Set<Size> }

pub type Ending = settled | looped(Loop) | cut_off

pub data Outcome { passes: Int, ending: Ending }

pub type Limit = Int where it >= 1

// Calls `show` with each pass's number and turns, as it's made.
pub fn repeat<E>(
  plan: Plan,
  edit machine: Machine,
  limit: Limit?,
  show: fn(Int, [Turn]) fails E,
) -> Outcome {
  // Only a machine that matches is called settled, and one that matches already is left alone.
  claim if succeeds and result.ending is :settled { pass.is_settled(plan, machine) }
  claim if succeeds and pass.is_settled(plan, old machine) {
    result.ending is :settled and result.passes == 1 and identical(machine, old machine)
  }

  // A pass depends only on the machine, so one that comes back has entered a loop. Keeping just a
  // hash of each saves memory, and `loop_of` makes sure of a match.
  var seen = Map<u64, Int>(), passes = 0
  loop {
    invariant if pass.is_settled(plan, old machine) {
      passes == 0 and seen.is_empty() and identical(machine, old machine)
    }

    if seen.put(xxh.xxh64(machine_text.render(machine)), passes) is some(since)
        and loop_of(plan, machine, passes - since) is some(repaired) {
      cycle = Loop { since, length: passes - since, start: machine, repaired }
      return Outcome { passes, ending: :looped(cycle) }
    }

    if limit == passes { return Outcome { passes, ending: :cut_off } }

    turns = pass.run(plan, edit machine)
    passes += 1
    show(passes, turns)
    if turns.all(turn => turn is :matched) { return Outcome { passes, ending: :settled } }
  }
}

// Returns the steps that the next `length` passes repair, if they bring the machine back to this.
fn loop_of(plan: Plan, start: Machine, length: Int) -> Set<Size>? {
  var machine = copy start, repaired = Set<Size>()
  for _ in 0..length {
    for step, turn in pass.run(plan, edit machine) {
      if turn is :repaired(_) { repaired.add(step) }
    }
  }

  if machine == start { repaired } else { none }
}

// Whether repairs that succeed are being undone. If not, only failures are in the way.
pub fn Loop.is_fight(self) -> Bool { not @repaired.is_empty() }
