import ./description
import ./machine_text

// Returns the turns of one pass, less those with nothing to do, and then the machine's lines.
fn one_pass(wanted: Str, found: Str) -> (Text, Text) {
  plan = Plan.of(description.parse(wanted))
  var machine = machine_text.parse(found)
  turns = run(plan, edit machine).filter_map(turn => match turn {
    :matched => none
    :repaired(action) => "{action.verb.name} {action.name}"
  })

  (turns.join(", "), machine_text.render(machine).lines().join(", "))
}

const two_changes = """
  setting a = 1
    notifies service s
  service s running
  setting b = 1
    notifies service s
  """

test "several changes cause one restart, after all of them" {
  expect one_pass(two_changes, "service s running")
    == ("set a, set b, restart s", "setting a = 1, setting b = 1, service s running")
}

test "only a change notifies" {
  expect one_pass(two_changes, "service s running\nsetting a = 1\nsetting b = 1").0 == ""
}

test "a service that's started after the changes isn't restarted too" {
  expect one_pass(two_changes, "service s stopped").0 == "set a, set b, start s"
}

test "a notice doesn't start a service that should be stopped" {
  wanted = "setting a = 1\n  notifies service s\nservice s stopped"
  expect one_pass(wanted, "service s stopped") == ("set a", "setting a = 1, service s stopped")
  expect one_pass(wanted, "service s running").0 == "set a, stop s"
}

test "a restart can call for another, and what requires a service follows its restart" {
  wanted = """
    setting c = 1
      requires service t
    service t running
    service s running
      notifies service t
    """
  expect one_pass(wanted, "service s stale\nservice t running").0 == "restart s, restart t, set c"
}
