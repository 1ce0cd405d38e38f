// Words what happened, for the technician.

import ./fights { Undoing }
import ./items { Action, Fact }
import ./pass { Attempt, Turn, TurnEnd }
import ./passes { Outcome }
import ./plan { Plan, Step }
import ./syntax
import ./words

pub fn pass_text(number: Int, plan: Plan, turns: [Turn]) -> Text {
  var lines = ""
  for at, turn in turns {
    if turn.is_idle() { continue }
    for stop in turn.stops {
      lines.add("  {stop_text(stop, plan.steps[at])}\n{effects_lines(plan, stop)}")
    }

    for failed in turn.retried { lines.add(end_lines(plan, turns, plan.steps[at], failed)) }
    lines.add(end_lines(plan, turns, plan.steps[at], turn.end))
  }

  "pass {number}\n{if lines.is_empty() { "  nothing to do\n" } else { lines }}"
}

fn end_lines(plan: Plan, turns: [Turn], step: Step, end: TurnEnd) -> Text {
  match end {
    :matched | :blocked(_, none) => ""
    :repaired(attempt) => {
      var lines = "  {action_text(attempt.action, step)}\n{leaves_lines(attempt)}"
      for service in plan.notified_by(step) {
        lines.add("    notifies {syntax.item_text(service)}\n")
      }

      lines + made_true_lines(plan, attempt)
    }
    :failed(attempt, reason) =>
      failure_line(action_text(attempt.action, step), reason) + effects_lines(plan, attempt)
    :failed_to_stop(attempt, reason) =>
      failure_line(stop_text(attempt, step), reason) + effects_lines(plan, attempt)
    :still_up(service, action) =>
      "  FAILED to {action_text(action, step)}: {syntax.item_text(service)} is up\n"
    :blocked(by, some(action)) =>
      "  blocked: {action_text(action, step)} {obstacle_text(plan.steps[by], turns[by])}\n"
  }
}

pub fn outcome_text(plan: Plan, outcome: Outcome) -> Text {
  match outcome.ending {
    :settled => "Settled in {outcome.passes.with_noun("pass", "passes")}.\n"
    :cut_off => "Stopped after {outcome.passes.with_noun("pass", "passes")}, by --max-passes.\n"
    :looped(cycle) => {
      repeated = if cycle.since + 1 == outcome.passes {
        "pass {outcome.passes}"
      } else {
        "passes {cycle.since + 1} to {outcome.passes}"
      }

      if not cycle.is_fight() { return "Stuck: {repeated} would repeat forever.\n" }
      "Never settles: {repeated} would repeat forever.\n"
        + undoings_text(plan, fights.undoings(plan, cycle))
    }
  }
}

fn undoings_text(plan: Plan, undoings: [Undoing]) -> Text {
  var text = ""
  for same_victim in undoings.chunks_by(undoing => undoing.victim) {
    text.add("  {step_text(plan.steps[same_victim[0].victim])} keeps being undone\n")
    for undoing in same_victim {
      culprit = plan.steps[undoing.culprit]
      how = match undoing.means {
        :own_repair => "which wants {syntax.fact_text(culprit.fact)}"
        :pause => "which pauses it"
        :side_effect(action, fact) => "whose {effect_text(culprit, action, fact)}"
        :failure(action, fact) => "whose failed {effect_text(culprit, action, fact)}"
        :notice => "which calls for another restart"
      }

      text.add("    by {step_text(culprit)}, {how}\n")
    }
  }

  text
}

// A step's only action on another item is a pause's stop, which has to say what it stops.
fn effect_text(step: Step, action: Action, left: Fact) -> Text {
  target = if action.item() == step.fact.item { "" } else { " of {words.word(action.name)}" }
  "{action.verb.name}{target} leaves {syntax.fact_text(left)}"
}

fn action_text(action: Action, step: Step) -> Text {
  var text = syntax.action_text(action)
  if action.verb is :set and step.fact.state is :text(value) { text.add(" = {words.word(value)}") }
  "{text} (line {step.line})"
}

fn stop_text(stop: Attempt, step: Step) -> Text {
  "{syntax.action_text(stop.action)}, for {step_text(step)}"
}

fn failure_line(action: Str, reason: Str) -> Text {
  because = if reason.is_empty() { "" } else { ": {words.quoted(reason)}" }
  "  FAILED to {action}{because}\n"
}

// What's printed under an action that has no notices of its own.
fn effects_lines(plan: Plan, attempt: Attempt) -> Text {
  leaves_lines(attempt) + made_true_lines(plan, attempt)
}

fn leaves_lines(attempt: Attempt) -> Text {
  attempt.leaves.map(fact => "    leaves {syntax.fact_text(fact)}\n").join("")
}

// The notices of the steps that the attempt made true, other than by repairing them.
fn made_true_lines(plan: Plan, attempt: Attempt) -> Text {
  var lines = ""
  for at in attempt.made_true {
    for service in plan.notified_by(plan.steps[at]) {
      lines.add("    notifies {syntax.item_text(service)}, for {step_text(plan.steps[at])}\n")
    }
  }

  lines
}

fn obstacle_text(step: Step, turn: Turn) -> Text {
  "needs {step_text(step)}, which {if turn.has_failed() { "failed" } else { "was undone" }}"
}

fn step_text(step: Step) -> Text { "{syntax.item_text(step.fact.item)} (line {step.line})" }
