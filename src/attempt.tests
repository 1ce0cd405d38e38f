// How an action uses the machine's script, and what it makes true.

import ./description
import ./machine_text

test "a failure is counted off only when its action is tried" {
  expect one_pass("setting a = 1", "fail set a 2 times").1 == "fail set a once"
  expect one_pass("setting a = 1", "fail set a once") == ("can't set a", "")
  expect one_pass("setting a = 1", "fail unset a once").1 == "setting a = 1, fail unset a once"
}

test "an action that fails leaves what its fail says, and one that succeeds what its after says" {
  script = "fail set a once\n  leaves setting a = half\nafter set a\n  leaves setting b = 1"
  expect one_pass("setting a = 1", script).1.starts_with("setting a = half, after")
  expect one_pass("setting a = 1", "after set a\n  leaves setting b = 1").1
    .starts_with("setting a = 1, setting b = 1, after")
}

fn fires(conditions: Str, found: Str) -> Bool {
  one_pass("setting a = 1", "{found}\nfail set a once\n  {conditions}").0 == "can't set a"
}

test "in a condition, running covers stale, and stopped covers absent" {
  (found, holding) = each(
    ("", "stopped"),
    ("service s stopped", "stopped"),
    ("service s running", "running"),
    ("service s stale", "running stale"),
  )

  state = each("stopped", "running", "stale")
  expect fires("while service s {state}", found) == holding.contains(state)
  expect fires("unless service s {state}", found) != holding.contains(state)
}

test "in a condition, a file's text also covers that text and a newline, but a setting's doesn't" {
  (named, held, is_covered) = each(
    (`a`, `a\n`, true),
    ("", `\n`, true),
    (`a\n`, `a\n\n`, true),
    (`a\nb`, `a\nb\n`, true),
    (`a\n`, `a`, false),
    (`a`, `a\n\n`, false),
    (`a`, `a\r\n`, false),
    (`a`, `\na`, false),
    (`a`, `ab`, false),
    (`a`, `b\n`, false),
  )

  expect fires("while file /c = \"{named}\"", "file /c = \"{held}\"") == is_covered
  expect fires("unless file /c = \"{named}\"", "file /c = \"{held}\"") != is_covered
  expect not fires("while setting c = \"{named}\"", "setting c = \"{held}\"")
}

test "any one of a failure's conditions is enough to make it fire" {
  conditions = "while setting b = 1\n  unless setting c = 1"
  expect fires(conditions, each("", "setting b = 1", "setting b = 1\nsetting c = 1"))
  expect not fires(conditions, "setting c = 1")
}

test "a condition is judged before the action, and a failure that doesn't fire isn't counted" {
  script = "fail set a once\n  while setting a = 1\n  leaves setting b = 1"
  expect one_pass("setting a = 1", script)
    == ("set a", "setting a = 1, {script.lines().join(", ")}")
}

fn restart_under(script: Str) -> (Text, Text) {
  one_pass("service s running", "service s stale\n{script}")
}

test "a restart with no failure of its own counts off the start's, and stays due" {
  expect restart_under("fail start s 2 times")
    == ("can't restart s", "service s stale, fail start s once")
  expect restart_under("fail start s once\n  leaves setting a = 1\n  leaves service s running")
    == ("can't restart s", "setting a = 1, service s stale")
}

test "a restart's own script comes first, even if it doesn't fire or leaves nothing" {
  expect restart_under("fail start s always\nfail restart s once\n  while setting a = 1").0
    == "restart s"
  expect restart_under("after start s\n  leaves setting a = 1\nafter restart s").1
    .starts_with("service s running")
}

test "a start never uses a restart's script" {
  script = "fail restart s once\nafter restart s\n  leaves setting a = 1"
  expect one_pass("service s running", script)
    == ("start s", "service s running, {script.lines().join(", ")}")
}

// Returns the lines of the steps that `leaves` lines made true in one pass.
fn lines_made_true(wanted: Str, found: Str) -> List<Int> {
  plan = Plan.of(description.parse(wanted))
  var machine = machine_text.parse(found).machine
  run(plan, edit machine).flat_map(turn => match turn.end {
    :repaired(attempt) | :failed(attempt, _) | :failed_to_stop(attempt, _) =>
      attempt.made_true.map(at => plan.steps[at].line)
    :matched | :blocked(_, _) | :still_up(_, _) => List<Int>()
  })
}

test "a step comes true if it didn't hold before the action, and does after all its leaves lines" {
  wanted = "setting a = 2\nsetting a = 1"
  script = "after set a\n  leaves setting a = 1\n  leaves setting a = 1"
  expect lines_made_true(wanted, script) == [2]
  expect lines_made_true(wanted, "{script}\nsetting a = 1") == []
  expect lines_made_true(wanted, "{script}\n  leaves setting a = 0") == []
}

test "a repair's own notices aren't doubled" {
  expect lines_made_true(two_changes, "after set a\n  leaves setting a = 1") == []
}

test "a service that's left running notifies, though the same action makes it stale" {
  wanted = "{two_changes}\nservice s running\n  notifies service t\nservice t running"
  found = "service t running\nfail restart s always\nafter set a\n  leaves service s running"
  expect one_pass(wanted, found).0 == "set a, set b, can't restart s, restart t"
}

test "a blocked step notifies if it's made true" {
  wanted = "{two_changes}\nsetting b = 1\n  requires setting a"
  found = "service s running\nfail set a always\n  leaves setting b = 1"
  expect one_pass(wanted, found).0 == "can't set a, restart s"
}
