// How a pass batches restarts. turn.tests and attempt.tests share this file's helpers.
import ./description
import ./machine_text

fn summary(plan: Plan, turn: Turn) -> List<Text> {
  lead_up = turn.stops.map(stop => "pause {stop.action.name}") + turn.retried.map(_ => "retry")
  end = match turn.end {
    :matched | :blocked(_, none) => return lead_up
    :failed(Attempt { action, .. }, _) => "can't {action.verb.name} {action.name}"
    :failed_to_stop(Attempt { action, .. }, _) => "can't pause {action.name}"
    :still_up(service, action) => "{action.name} finds {service.name} up"
    :blocked(by, some(action)) => "{action.name} waits for {plan.steps[by].fact.item.name}"
    :repaired(Attempt { action, .. }) => "{action.verb.name} {action.name}"
  }

  lead_up + [end]
}

// Returns the turns of one pass, less those with nothing to do, and then the machine's lines.
fn one_pass(wanted: Str, found: Str) -> (Text, Text) {
  plan = Plan.of(description.parse(wanted))
  var machine = machine_text.parse(found).machine
  turns = run(plan, edit machine).flat_map(turn => summary(plan, turn))
  (turns.join(", "), machine_text.render(machine).lines().join(", "))
}

const two_changes = """
  setting a = 1
    notifies service s
  service s running
  setting b = 1
    notifies service s
  """

test "several changes cause one restart, after all of them" {
  expect one_pass(two_changes, "service s running")
    == ("set a, set b, restart s", "setting a = 1, setting b = 1, service s running")
}

test "a declaration that already holds sends no notice" {
  expect one_pass(two_changes, "service s running\nsetting a = 1\nsetting b = 1").0 == ""
}

test "a service that's started after the changes isn't restarted too" {
  expect one_pass(two_changes, "service s stopped").0 == "set a, set b, start s"
}

test "a notice doesn't start a service that should be stopped" {
  wanted = "setting a = 1\n  notifies service s\nservice s stopped"
  expect one_pass(wanted, "service s stopped") == ("set a", "setting a = 1, service s stopped")
  expect one_pass(wanted, "service s running").0 == "set a, stop s"
}

test "a restart can call for another, and what requires a service follows its restart" {
  wanted = """
    setting c = 1
      requires service t
    service t running
    service s running
      notifies service t
    """
  expect one_pass(wanted, "service s stale\nservice t running").0 == "restart s, restart t, set c"
}

test "a change that failed calls for no restart, and holds none back" {
  found = "service s running\nfail set a always"
  expect one_pass(two_changes, found).0 == "can't set a, set b, restart s"
  expect one_pass(two_changes, "{found}\nsetting b = 1").0 == "can't set a"
}

test "a restart that fails or is blocked stays due" {
  expect one_pass(two_changes, "service s running\nfail restart s once")
    == ("set a, set b, can't restart s", "setting a = 1, setting b = 1, service s stale")

  wanted = "{two_changes}\nservice s running\n  requires setting b"
  expect one_pass(wanted, "service s running\nfail set b once")
    == ("set a, can't set b, s waits for b", "setting a = 1, service s stale")
}

test "a side effect can't make a service skip its restart" {
  found = "service s running\nsetting b = 0\nafter set c\n  leaves service s running"
  wanted = "setting a = 1\n  notifies service s\nsetting c = 1\nservice s running"
  expect one_pass(wanted, found).0 == "set a, set c, restart s"
}
