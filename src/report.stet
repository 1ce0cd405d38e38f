// Words what happened, for the technician.

import ./items { Action }
import ./pass { Turn }
import ./plan { Plan, Step }
import ./syntax
import ./words

pub fn pass_text(number: Int, plan: Plan, turns: [Turn]) -> Text {
  var lines = ""
  for at, turn in turns {
    match turn {
      :matched => {}
      :repaired(action) => {
        lines.add("  {action_text(action, plan.steps[at])}\n")
        for service in plan.notified_by(plan.steps[at]) {
          lines.add("    notifies {syntax.item_text(service)}\n")
        }
      }
    }
  }

  "pass {number}\n{if lines.is_empty() { "  nothing to do\n" } else { lines }}"
}

fn action_text(action: Action, step: Step) -> Text {
  var text = "{action.verb.name} {words.word(action.name)}"
  if action.verb is :set and step.fact.state is :text(value) { text.add(" = {words.word(value)}") }
  "{text} (line {step.line})"
}
