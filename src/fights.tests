import ./description
import ./machine_text

// Returns the lines of each victim and its culprit.
fn blame(wanted: Str, found: Str) -> List<(Int, Int)> {
  plan = Plan.of(description.parse(wanted))
  var machine = machine_text.parse(found).machine
  :looped(cycle) = passes.repeat(plan, edit machine, none, (_, _) => {}).ending else return []
  undoings(plan, cycle).map(it => (plan.steps[it.victim].line, plan.steps[it.culprit].line))
}

test "declarations that disagree are named, and bystanders aren't" {
  expect blame("setting a = 1\nsetting b = 1\nsetting a = 2", "") == [(1, 3), (3, 1)]
}

test "a service that dies whenever it's started undoes itself" {
  expect blame("service s running", "after start s\n  leaves service s stopped") == [(1, 1)]
}

test "a failure can undo a repair" {
  found = "fail start s always\n  leaves setting a absent"
  expect blame("setting a = 1\nservice s running", found) == [(1, 2)]
}

test "a side effect that agrees with a declaration isn't blamed" {
  found = "after set a\n  leaves setting b = 1\nafter set c\n  leaves setting c = 0"
  expect blame("setting a = 1\nsetting a = 2\nsetting b = 1\nsetting c = 1", found)
    == [(1, 2), (2, 1), (4, 4)]
}

test "a notice is blamed only if it causes a restart" {
  wanted =
    "service s running\nservice s stopped\nsetting a = 1\n  notifies service s\nsetting a = 2"
  expect blame(wanted, "") == [(1, 2), (2, 1), (3, 5), (5, 3)]
}

test "a notice to a service that's down isn't blamed for a later restart" {
  wanted = "setting a = 1\n  notifies service s\nsetting b = 1\nservice s running"
  found = """
    after set b
      leaves service s stale
    after restart s
      leaves service s stopped
      leaves setting a = 0
      leaves setting b = 0
    """
  expect blame(wanted, found) == [(1, 4), (3, 4), (4, 3), (4, 4)]
}

test "every change that calls for a restart is blamed, though the first was enough" {
  wanted =
    "setting a = 1\n  notifies service s\nsetting a = 2\n  notifies service s\nservice s running"
  expect blame(wanted, "") == [(1, 3), (3, 1), (5, 1), (5, 3)]
}

test "an effect that's put right before the victim's turn isn't blamed" {
  wanted = "setting a = 1\nsetting b = 1\nsetting c = 1\nsetting d = 1"
  found = """
    fail set b always
      leaves setting a = 0
    fail set c always
      leaves setting a = 1
    fail set d always
      leaves setting a = 2
    """
  expect blame(wanted, found) == [(1, 4)]
}

test "a machine that's only stuck has nobody to blame" {
  expect blame("setting a = 1", "fail set a always\n  leaves setting a = 0") == []
}

test "a notice that a leaves line set off is blamed on the step that has the notifies" {
  wanted = "setting b = 1\nsetting a = 1\n  notifies service s\nservice s running"
  found = "fail set b always\n  leaves setting a = 1\nafter restart s\n  leaves setting a = 0"
  expect blame(wanted, "service s running\n{found}") == [(4, 2)]
}

test "a start after a pause is blamed on the pause, and not on a notice before it" {
  wanted = """
    setting a = 1
      notifies service s
    setting a = 2
      pauses service s
    service s running
    """
  expect blame(wanted, "") == [(1, 3), (3, 1), (5, 3)]
}

test "a failed try is blamed for what it undoes, though its retry succeeds" {
  wanted = "setting a = 1\n  retries 1\nsetting b = 1"
  found = """
    fail set a always
      while setting b = 1
      leaves setting b = 0
    after set b
      leaves setting a = 0
    """
  expect blame(wanted, found) == [(1, 3), (3, 1)]
  expect blame(wanted, "{found}\nafter set a\n  leaves setting b = 1\n  leaves setting a = 0")
    == [(1, 1)]
}
