// Works out who undoes whom in a loop of passes.

import ./items { Action, Fact, Item }
import ./machine { Machine }
import ./pass { Turn, TurnEnd }
import ./passes { Loop }
import ./plan { Plan }

pub type Means = own_repair | pause | side_effect(Action, Fact) | failure(Action, Fact) | notice

// The repair of step `victim` has to be made again and again, because of step `culprit`.
pub data Undoing { victim: Size, culprit: Size, means: Means }

// Follows a loop's turns one effect at a time, since an effect that's put right again before the
// victim's turn didn't cause its repair.
type Inquiry {
  machine: Machine,
  victims: Map<Item, List<Size>>,
  // what has gone against each victim since it last held
  suspects: Map<Size, Set<Undoing>> = Map(),
  causes: Set<Undoing> = Set(),
}

// Returns them in the order of the victims' lines, and then of the culprits' turns.
pub fn undoings(plan: Plan, cycle: Loop) -> List<Undoing> {
  victims = cycle.repaired.keys().group_by(step => plan.steps[step].fact.item)
  var machine = copy cycle.start, inquiry = Inquiry { machine: cycle.start, victims }

  // It takes two rounds, since what's undone late in one is repaired in the next.
  for _ in 0..2 * cycle.length {
    for step, turn in pass.run(plan, edit machine) { inquiry.follow(plan, step, turn) }
  }

  inquiry.causes.keys().sorted_by(cause => (plan.steps[cause.victim].line, cause.culprit))
}

fn Inquiry.follow(edit self, plan: Plan, at: Size, turn: Turn) {
  for stop in turn.stops {
    @note(plan, at, Fact { item: stop.action.item(), state: :stopped }, :pause)
    for fact in stop.leaves { @note(plan, at, fact, :side_effect(stop.action, fact)) }
    for sender in stop.made_true { @note_notices(plan, sender) }
  }

  for failed in turn.retried { @follow_end(plan, at, failed) }
  @follow_end(plan, at, turn.end)
}

fn Inquiry.follow_end(edit self, plan: Plan, at: Size, end: TurnEnd) {
  step = plan.steps[at]
  match end {
    :matched | :blocked(_, _) | :still_up(_, _) => {}
    :failed(attempt, _) | :failed_to_stop(attempt, _) => {
      for fact in attempt.leaves { @note(plan, at, fact, :failure(attempt.action, fact)) }
      for sender in attempt.made_true { @note_notices(plan, sender) }
    }
    :repaired(attempt) => {
      @convict(at, attempt.action)

      // Unlike a side effect, this can clear `stale`.
      @machine.put(step.fact.item, step.fact.state)
      @note(plan, at, step.fact, :own_repair)
      for fact in attempt.leaves { @note(plan, at, fact, :side_effect(attempt.action, fact)) }
      @note_notices(plan, at)
      for sender in attempt.made_true { @note_notices(plan, sender) }
    }
  }
}

// A notice is the doing of the step that has the `notifies`, whoever made that step true.
fn Inquiry.note_notices(edit self, plan: Plan, sender: Size) {
  for item in plan.notified_by(plan.steps[sender]) {
    if @machine.state_of(item) is :running | :stale {
      @note(plan, sender, Fact { item, state: :stale }, :notice)
    }
  }
}

// Applies one effect of the step `culprit`.
fn Inquiry.note(edit self, plan: Plan, culprit: Size, effect: Fact, means: Means) {
  @machine.leave([effect])
  victims = @victims.get(effect.item) else return
  found = @machine.state_of(effect.item)
  for victim in victims {
    wanted = plan.steps[victim].fact.state
    if items.satisfies(found, wanted) {
      _ = @suspects.swap_remove(victim)
    } else if not items.satisfies(effect.state, wanted) {
      @suspects.get_or_insert(victim, Set()).add(Undoing { victim, culprit, means })
    }
  }
}

// The victim had to take this action, so its suspects are causes. A notice only causes a restart.
fn Inquiry.convict(edit self, victim: Size, action: Action) {
  suspects = @suspects.swap_remove(victim) else return
  for suspect in suspects {
    if action.verb is :restart or suspect.means is not :notice { @causes.add(suspect) }
  }
}
