// Works out who undoes whom in a loop of passes.

import ./items { Action, Fact, Item }
import ./passes { Loop }
import ./plan { Plan }

pub type Means = own_repair | side_effect(Action, Fact) | failure(Action, Fact) | notice

// The repair of step `victim` has to be made again and again, because of step `culprit`.
pub data Undoing { victim: Size, culprit: Size, means: Means }

// Returns them in the order of the victims' lines.
pub fn undoings(plan: Plan, cycle: Loop) -> List<Undoing> {
  var repaired = Map<Item, Set<Size>>(), restarted = Set<Size>()
  for found in cycle.turns {
    :repaired(attempt) = found.turn else continue
    repaired.get_or_insert(plan.steps[found.step].fact.item, Set()).add(found.step)
    if attempt.action.verb is :restart { restarted.add(found.step) }
  }

  var all = Set<Undoing>()
  for found in cycle.turns {
    culprit = found.step
    step = plan.steps[culprit]
    var writes = List<(Fact, Means)>()
    match found.turn {
      :matched | :blocked(_, _) => {}
      :failed(attempt, _) => {
        for fact in attempt.leaves { writes.push((fact, :failure(attempt.action, fact))) }
      }
      :repaired(attempt) => {
        writes.push((step.fact, :own_repair))
        for fact in attempt.leaves { writes.push((fact, :side_effect(attempt.action, fact))) }
        for victim in step.notifies {
          if restarted.has(victim) { all.add(Undoing { victim, culprit, means: :notice }) }
        }
      }
    }

    for (fact, means) in writes {
      victims = repaired.get(fact.item) else continue
      for victim in victims {
        if not items.satisfies(fact.state, plan.steps[victim].fact.state) {
          all.add(Undoing { victim, culprit, means })
        }
      }
    }
  }

  all.keys().sorted_by(undoing => plan.steps[undoing.victim].line)
}
