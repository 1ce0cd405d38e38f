// A turn's blocks, pauses and retries.

import ./machine_text

test "a failure blocks what requires it, even through one that needs no repair, and nothing else" {
  wanted = """
    setting a = 1
    setting b = 1
      requires setting a
    setting c = 1
      requires setting b
    setting d = 1
    """
  expect one_pass(wanted, "setting b = 1\nfail set a always")
    == ("can't set a, c waits for a, set d", "setting b = 1, setting d = 1, fail set a always")
}

test "a requirement that has been undone since its turn blocks too" {
  wanted = "setting a = 1\nsetting a = 2\nsetting b = 1\n  requires setting a"
  expect one_pass(wanted, "").0 == "set a, set a, b waits for a"
}

const two_pauses = """
  setting a = 1
    pauses service t
    pauses service s
  service s running
  service t running
  """
const both_up = "service s running\nservice t stale"

test "a change stops those of its services that are up, in written order" {
  expect one_pass(two_pauses, both_up).0 == "pause t, pause s, set a, start s, start t"
  expect one_pass(two_pauses, "service s running").0 == "pause s, set a, start s, start t"
}

test "nothing is paused for a change that isn't needed, or is blocked" {
  expect one_pass(two_pauses, "{both_up}\nsetting a = 1").0 == "restart t"

  wanted = "{two_pauses}\nsetting a = 1\n  requires setting b\nsetting b = 1"
  expect one_pass(wanted, "{both_up}\nfail set b once").0 == "can't set b, a waits for b, restart t"
}

test "a failed stop ends the turn, even if it leaves the service down" {
  found = "{both_up}\nfail stop t once\n  leaves service t stopped"
  expect one_pass(two_pauses, found).0 == "can't pause t, start t"
}

test "the next change tries a failed stop again, and the service isn't held up" {
  wanted = "{two_pauses}\nsetting b = 1\n  pauses service t"
  expect one_pass(wanted, "{both_up}\nfail stop t once").0
    == "can't pause t, pause t, set b, start t"
  expect one_pass(wanted, "{both_up}\nfail stop t always").0
    == "can't pause t, can't pause t, restart t"
}

test "a stop's conditions are judged after the stops before it" {
  found = "{both_up}\nfail stop s always\n  while service t running"
  expect one_pass(two_pauses, found).0 == "pause t, pause s, set a, start s, start t"
}

test "a service is stopped once in a turn, however often it's named or declared" {
  wanted = "{two_pauses}\nsetting a = 1\n  pauses service t\nservice t stopped"
  found = "{both_up}\nafter stop t\n  leaves service t running"
  expect one_pass(wanted, found).0 == "pause t, pause s, a finds t up, start s, stop t"
}

test "a service that a stop brings up is stopped if it's still to come, and else is named" {
  expect one_pass(two_pauses, "service t running\nafter stop t\n  leaves service s running").0
    == "pause t, pause s, set a, start s, start t"

  found = "service s running\nafter stop s\n  leaves service s running\n  leaves service t running"
  expect one_pass(two_pauses, found).0 == "pause s, a finds t up"
}

test "a service is started after a change that failed, unless it requires the change" {
  wanted = "{two_pauses}\n  requires setting a"
  expect one_pass(wanted, "{both_up}\nfail set a once").0
    == "pause t, pause s, can't set a, start s, t waits for a"
}

test "a change is tried until it succeeds, or has had all its retries" {
  retries = each(1..=10)
  failures = each(1..=12)
  (turns, left) = one_pass("setting a = 1\n  retries {retries}", "fail set a {failures} times")
  if failures <= retries {
    expect (turns, left) == ("{"retry, ".repeat(failures)}set a", "setting a = 1")
  } else {
    expect turns == "{"retry, ".repeat(retries)}can't set a"
    expect machine_text.parse(left).machine.failures.values().sum(it => it.times else 0)
      == failures - retries - 1
  }
}

test "a change that succeeds isn't tried again, even if it undoes itself" {
  found = "fail set a once\nafter set a\n  leaves setting a = 0"
  expect one_pass("setting a = 1\n  retries 5", found).0 == "retry, set a"
}

test "a failed try's notices are sent before the next try" {
  wanted = "setting a = 1\n  retries 5\nsetting b = 1\n  notifies service s\nservice s running"
  found = "service s running\nfail set a always\n  unless service s stale\n  leaves setting b = 1"
  expect one_pass(wanted, found).0 == "retry, set a, restart s"
}

test "the tries end if a failed one's notice makes a required service stale" {
  wanted = """
    setting b = 1
      notifies service s
    service s running
    setting a = 1
      requires service s
      retries 5
    """
  found = "fail set b once\nfail set a once\n  leaves setting b = 1"
  expect one_pass(wanted, "service s running\n{found}").0 == "can't set b, can't set a"
}

test "the tries go on if a failed one only undoes what a requirement requires" {
  wanted = "setting a = 1\nsetting b = 1\n  requires setting a\nsetting c = 1\n  requires setting b"
  found = "fail set c once\n  leaves setting a = 0"
  expect one_pass("{wanted}\n  retries 1", found).0 == "set a, set b, retry, set c"
}

test "the tries end if a failed one brings up a service that the change pauses" {
  wanted = "{two_pauses}\nsetting a = 1\n  retries 5"
  found = "{both_up}\nfail set a once\n  leaves service s {each("running", "stale")}"
  expect one_pass(wanted, found).0.starts_with("pause t, pause s, can't set a, ")
  expect one_pass(wanted, "{found}\n  leaves service s stopped").0
    == "pause t, pause s, retry, set a, start s, start t"
}
