import ./description
import ./machine_text

fn summary(plan: Plan, turn: Turn) -> List<Text> {
  lead_up = turn.stops.map(stop => "pause {stop.action.name}") + turn.retried.map(_ => "retry")
  end = match turn.end {
    :matched | :blocked(_, none) => return lead_up
    :failed(Attempt { action, .. }, _) => "can't {action.verb.name} {action.name}"
    :failed_to_stop(Attempt { action, .. }, _) => "can't pause {action.name}"
    :still_up(service, action) => "{action.name} finds {service.name} up"
    :blocked(by, some(action)) => "{action.name} waits for {plan.steps[by].fact.item.name}"
    :repaired(Attempt { action, .. }) => "{action.verb.name} {action.name}"
  }

  lead_up + [end]
}

// Returns the turns of one pass, less those with nothing to do, and then the machine's lines.
fn one_pass(wanted: Str, found: Str) -> (Text, Text) {
  plan = Plan.of(description.parse(wanted))
  var machine = machine_text.parse(found).machine
  turns = run(plan, edit machine).flat_map(turn => summary(plan, turn))
  (turns.join(", "), machine_text.render(machine).lines().join(", "))
}

const two_changes = """
  setting a = 1
    notifies service s
  service s running
  setting b = 1
    notifies service s
  """

test "several changes cause one restart, after all of them" {
  expect one_pass(two_changes, "service s running")
    == ("set a, set b, restart s", "setting a = 1, setting b = 1, service s running")
}

test "a declaration that already holds sends no notice" {
  expect one_pass(two_changes, "service s running\nsetting a = 1\nsetting b = 1").0 == ""
}

test "a service that's started after the changes isn't restarted too" {
  expect one_pass(two_changes, "service s stopped").0 == "set a, set b, start s"
}

test "a notice doesn't start a service that should be stopped" {
  wanted = "setting a = 1\n  notifies service s\nservice s stopped"
  expect one_pass(wanted, "service s stopped") == ("set a", "setting a = 1, service s stopped")
  expect one_pass(wanted, "service s running").0 == "set a, stop s"
}

test "a restart can call for another, and what requires a service follows its restart" {
  wanted = """
    setting c = 1
      requires service t
    service t running
    service s running
      notifies service t
    """
  expect one_pass(wanted, "service s stale\nservice t running").0 == "restart s, restart t, set c"
}

test "a failure blocks what requires it, even through one that needs no repair, and nothing else" {
  wanted = """
    setting a = 1
    setting b = 1
      requires setting a
    setting c = 1
      requires setting b
    setting d = 1
    """
  expect one_pass(wanted, "setting b = 1\nfail set a always")
    == ("can't set a, c waits for a, set d", "setting b = 1, setting d = 1, fail set a always")
}

test "a failure is counted off only when its action is tried" {
  expect one_pass("setting a = 1", "fail set a 2 times").1 == "fail set a once"
  expect one_pass("setting a = 1", "fail set a once") == ("can't set a", "")
  expect one_pass("setting a = 1", "fail unset a once").1 == "setting a = 1, fail unset a once"
}

test "a change that failed calls for no restart, and holds none back" {
  found = "service s running\nfail set a always"
  expect one_pass(two_changes, found).0 == "can't set a, set b, restart s"
  expect one_pass(two_changes, "{found}\nsetting b = 1").0 == "can't set a"
}

test "a restart that fails or is blocked stays due" {
  expect one_pass(two_changes, "service s running\nfail restart s once")
    == ("set a, set b, can't restart s", "setting a = 1, setting b = 1, service s stale")

  wanted = "{two_changes}\nservice s running\n  requires setting b"
  expect one_pass(wanted, "service s running\nfail set b once")
    == ("set a, can't set b, s waits for b", "setting a = 1, service s stale")
}

fn restart_under(script: Str) -> (Text, Text) {
  one_pass("service s running", "service s stale\n{script}")
}

test "a restart with no failure of its own counts off the start's, and stays due" {
  expect restart_under("fail start s 2 times")
    == ("can't restart s", "service s stale, fail start s once")
  expect restart_under("fail start s once\n  leaves setting a = 1\n  leaves service s running")
    == ("can't restart s", "setting a = 1, service s stale")
}

test "a restart's own script comes first, even if it doesn't fire or leaves nothing" {
  expect restart_under("fail start s always\nfail restart s once\n  while setting a = 1").0
    == "restart s"
  expect restart_under("after start s\n  leaves setting a = 1\nafter restart s").1
    .starts_with("service s running")
}

test "a start never uses a restart's script" {
  script = "fail restart s once\nafter restart s\n  leaves setting a = 1"
  expect one_pass("service s running", script)
    == ("start s", "service s running, {script.lines().join(", ")}")
}

test "a requirement that has been undone since its turn blocks too" {
  wanted = "setting a = 1\nsetting a = 2\nsetting b = 1\n  requires setting a"
  expect one_pass(wanted, "").0 == "set a, set a, b waits for a"
}

test "an action that fails leaves what its fail says, and one that succeeds what its after says" {
  script = "fail set a once\n  leaves setting a = half\nafter set a\n  leaves setting b = 1"
  expect one_pass("setting a = 1", script).1.starts_with("setting a = half, after")
  expect one_pass("setting a = 1", "after set a\n  leaves setting b = 1").1
    .starts_with("setting a = 1, setting b = 1, after")
}

test "a side effect can't make a service skip its restart" {
  found = "service s running\nsetting b = 0\nafter set c\n  leaves service s running"
  wanted = "setting a = 1\n  notifies service s\nsetting c = 1\nservice s running"
  expect one_pass(wanted, found).0 == "set a, set c, restart s"
}

// Returns the lines of the steps that `leaves` lines made true in one pass.
fn lines_made_true(wanted: Str, found: Str) -> List<Int> {
  plan = Plan.of(description.parse(wanted))
  var machine = machine_text.parse(found).machine
  run(plan, edit machine).flat_map(turn => match turn.end {
    :repaired(attempt) | :failed(attempt, _) | :failed_to_stop(attempt, _) =>
      attempt.made_true.map(at => plan.steps[at].line)
    :matched | :blocked(_, _) | :still_up(_, _) => List<Int>()
  })
}

test "a step is made true if it didn't hold before the action, and does after its last leaves line" {
  wanted = "setting a = 2\nsetting a = 1"
  script = "after set a\n  leaves setting a = 1\n  leaves setting a = 1"
  expect lines_made_true(wanted, script) == [2]
  expect lines_made_true(wanted, "{script}\nsetting a = 1") == []
  expect lines_made_true(wanted, "{script}\n  leaves setting a = 0") == []
}

test "a repair's own notices aren't doubled" {
  expect lines_made_true(two_changes, "after set a\n  leaves setting a = 1") == []
}

test "a service that's left running notifies, though the same action makes it stale" {
  wanted = "{two_changes}\nservice s running\n  notifies service t\nservice t running"
  found = "service t running\nfail restart s always\nafter set a\n  leaves service s running"
  expect one_pass(wanted, found).0 == "set a, set b, can't restart s, restart t"
}

test "a blocked step notifies if it's made true" {
  wanted = "{two_changes}\nsetting b = 1\n  requires setting a"
  found = "service s running\nfail set a always\n  leaves setting b = 1"
  expect one_pass(wanted, found).0 == "can't set a, restart s"
}

fn fires(conditions: Str, found: Str) -> Bool {
  one_pass("setting a = 1", "{found}\nfail set a once\n  {conditions}").0 == "can't set a"
}

test "in a condition, running covers stale, and stopped covers absent" {
  (found, holding) = each(
    ("", "stopped"),
    ("service s stopped", "stopped"),
    ("service s running", "running"),
    ("service s stale", "running stale"),
  )

  state = each("stopped", "running", "stale")
  expect fires("while service s {state}", found) == holding.contains(state)
  expect fires("unless service s {state}", found) != holding.contains(state)
}

test "in a condition, a file's text also covers that text and a newline, but a setting's doesn't" {
  (named, held, is_covered) = each(
    (`a`, `a\n`, true),
    ("", `\n`, true),
    (`a\n`, `a\n\n`, true),
    (`a\nb`, `a\nb\n`, true),
    (`a\n`, `a`, false),
    (`a`, `a\n\n`, false),
    (`a`, `a\r\n`, false),
    (`a`, `\na`, false),
    (`a`, `ab`, false),
    (`a`, `b\n`, false),
  )

  expect fires("while file /c = \"{named}\"", "file /c = \"{held}\"") == is_covered
  expect fires("unless file /c = \"{named}\"", "file /c = \"{held}\"") != is_covered
  expect not fires("while setting c = \"{named}\"", "setting c = \"{held}\"")
}

test "any one of a failure's conditions is enough to make it fire" {
  conditions = "while setting b = 1\n  unless setting c = 1"
  expect fires(conditions, each("", "setting b = 1", "setting b = 1\nsetting c = 1"))
  expect not fires(conditions, "setting c = 1")
}

test "a condition is judged before the action, and a failure that doesn't fire isn't counted" {
  script = "fail set a once\n  while setting a = 1\n  leaves setting b = 1"
  expect one_pass("setting a = 1", script)
    == ("set a", "setting a = 1, {script.lines().join(", ")}")
}

const two_pauses = """
  setting a = 1
    pauses service t
    pauses service s
  service s running
  service t running
  """
const both_up = "service s running\nservice t stale"

test "a change stops those of its services that are up, in written order" {
  expect one_pass(two_pauses, both_up).0 == "pause t, pause s, set a, start s, start t"
  expect one_pass(two_pauses, "service s running").0 == "pause s, set a, start s, start t"
}

test "nothing is paused for a change that isn't needed, or is blocked" {
  expect one_pass(two_pauses, "{both_up}\nsetting a = 1").0 == "restart t"

  wanted = "{two_pauses}\nsetting a = 1\n  requires setting b\nsetting b = 1"
  expect one_pass(wanted, "{both_up}\nfail set b once").0 == "can't set b, a waits for b, restart t"
}

test "a failed stop ends the turn, even if it leaves the service down" {
  found = "{both_up}\nfail stop t once\n  leaves service t stopped"
  expect one_pass(two_pauses, found).0 == "can't pause t, start t"
}

test "the next change tries a failed stop again, and the service isn't held up" {
  wanted = "{two_pauses}\nsetting b = 1\n  pauses service t"
  expect one_pass(wanted, "{both_up}\nfail stop t once").0
    == "can't pause t, pause t, set b, start t"
  expect one_pass(wanted, "{both_up}\nfail stop t always").0
    == "can't pause t, can't pause t, restart t"
}

test "a stop's conditions are judged after the stops before it" {
  found = "{both_up}\nfail stop s always\n  while service t running"
  expect one_pass(two_pauses, found).0 == "pause t, pause s, set a, start s, start t"
}

test "a service is stopped once in a turn, however often it's named or declared" {
  wanted = "{two_pauses}\nsetting a = 1\n  pauses service t\nservice t stopped"
  found = "{both_up}\nafter stop t\n  leaves service t running"
  expect one_pass(wanted, found).0 == "pause t, pause s, a finds t up, start s, stop t"
}

test "a service that a stop brings up is stopped if it's still to come, and else is named" {
  expect one_pass(two_pauses, "service t running\nafter stop t\n  leaves service s running").0
    == "pause t, pause s, set a, start s, start t"

  found = "service s running\nafter stop s\n  leaves service s running\n  leaves service t running"
  expect one_pass(two_pauses, found).0 == "pause s, a finds t up"
}

test "a service is started after a change that failed, unless it requires the change" {
  wanted = "{two_pauses}\n  requires setting a"
  expect one_pass(wanted, "{both_up}\nfail set a once").0
    == "pause t, pause s, can't set a, start s, t waits for a"
}

test "a change is tried until it succeeds, or has had all its retries" {
  retries = each(1..=10)
  failures = each(1..=12)
  (turns, left) = one_pass("setting a = 1\n  retries {retries}", "fail set a {failures} times")
  if failures <= retries {
    expect (turns, left) == ("{"retry, ".repeat(failures)}set a", "setting a = 1")
  } else {
    expect turns == "{"retry, ".repeat(retries)}can't set a"
    expect machine_text.parse(left).machine.failures.values().sum(it => it.times else 0)
      == failures - retries - 1
  }
}

test "a change that succeeds isn't tried again, even if it undoes itself" {
  found = "fail set a once\nafter set a\n  leaves setting a = 0"
  expect one_pass("setting a = 1\n  retries 5", found).0 == "retry, set a"
}

test "a failed try's notices are sent before the next try" {
  wanted = "setting a = 1\n  retries 5\nsetting b = 1\n  notifies service s\nservice s running"
  found = "service s running\nfail set a always\n  unless service s stale\n  leaves setting b = 1"
  expect one_pass(wanted, found).0 == "retry, set a, restart s"
}

test "the tries end if a failed one's notice makes a required service stale" {
  wanted = """
    setting b = 1
      notifies service s
    service s running
    setting a = 1
      requires service s
      retries 5
    """
  found = "fail set b once\nfail set a once\n  leaves setting b = 1"
  expect one_pass(wanted, "service s running\n{found}").0 == "can't set b, can't set a"
}

test "the tries go on if a failed one only undoes what a requirement requires" {
  wanted = "setting a = 1\nsetting b = 1\n  requires setting a\nsetting c = 1\n  requires setting b"
  found = "fail set c once\n  leaves setting a = 0"
  expect one_pass("{wanted}\n  retries 1", found).0 == "set a, set b, retry, set c"
}

test "the tries end if a failed one brings up a service that the change pauses" {
  wanted = "{two_pauses}\nsetting a = 1\n  retries 5"
  found = "{both_up}\nfail set a once\n  leaves service s {each("running", "stale")}"
  expect one_pass(wanted, found).0.starts_with("pause t, pause s, can't set a, ")
  expect one_pass(wanted, "{found}\n  leaves service s stopped").0
    == "pause t, pause s, retry, set a, start s, start t"
}
