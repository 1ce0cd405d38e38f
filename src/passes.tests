import ./description

fn summary(wanted: Str, found: Str, limit: Limit? = none) -> Text {
  var machine = machine_text.parse(found).machine
  outcome = repeat(Plan.of(description.parse(wanted)), edit machine, limit, (_, _) => {})
  match outcome.ending {
    :settled => "settled in {outcome.passes}"
    :cut_off => "cut off at {outcome.passes}"
    :looped(cycle) => {
      "{if cycle.is_fight() { "fight" } else { "stuck" }} from {cycle.since} to {outcome.passes}"
    }
  }
}

test "the last pass of a machine that settles finds nothing to do" {
  expect summary("", "") == "settled in 1"
  expect summary("setting a = 1", "setting a = 1") == "settled in 1"
  expect summary("setting a = 1", "") == "settled in 2"
}

test "a failure is tried again in each pass, until its script runs out" {
  expect summary("setting a = 1", "fail set a 3 times") == "settled in 5"
  expect summary("setting a = 1", "fail set a always") == "stuck from 0 to 1"
  expect summary("setting a = 1\nsetting b = 1", "fail set a always") == "stuck from 1 to 2"
}

test "being undone once isn't a fight" {
  found = "after start s\n  leaves setting a = 2"
  expect summary("setting a = 1\nservice s running", found) == "settled in 3"
}

test "declarations that disagree are a fight, though each pass ends as it began" {
  expect summary("setting a = 1\nsetting a = 2", "setting a = 2") == "fight from 0 to 1"
  expect summary("setting a = 1\nsetting a absent", "") == "fight from 0 to 1"
}

test "a fight can take several passes to come round" {
  found = """
    after set a
      leaves setting c = 0
    after set b
      leaves setting a = 0
    after set c
      leaves setting b = 0
    setting a = 1
    setting b = 1
    """
  expect summary("setting a = 1\nsetting b = 1\nsetting c = 1", found) == "fight from 1 to 3"
}

test "a hash that matches by chance isn't taken for a loop" {
  expect loop_of(Plan.of(description.parse("setting a = 1")), Machine {}, 1) is none
}

test "a limit stops the passes, unless the last one decides" {
  expect summary("setting a = 1", "fail set a 9223372036854775807 times", 3) == "cut off at 3"
  expect summary("setting a = 1", "", 2) == "settled in 2"
  expect summary("setting a = 1", "fail set a always", 1) == "stuck from 0 to 1"
}

const pausing = "setting a = 1\n  pauses service s\nservice s running"

test "in a loop, the start after a pause is a repair, and the stop isn't" {
  expect summary(pausing, "service s running\nfail set a always") == "fight from 0 to 1"
  expect summary(pausing, "service s running\nfail stop s always") == "stuck from 0 to 1"
  expect summary(pausing, "service s running\nafter stop s\n  leaves service s running")
    == "stuck from 0 to 1"
}

test "a pass whose only action is a stop doesn't settle the machine" {
  found = """
    setting b = 1
    service s running
    after stop s
      leaves setting a = 1
      leaves setting b = 0
      leaves service s running
    """
  expect summary("setting b = 1\n{pausing}", found) == "settled in 3"
}

test "retries use up a failure in fewer passes, and don't hide one that lasts" {
  wanted = "setting a = 1\n  retries 2"
  expect summary(wanted, "fail set a 5 times") == "settled in 3"
  expect summary(wanted, "fail set a 6 times") == "settled in 4"
  expect summary(wanted, "fail set a always") == "stuck from 0 to 1"
}

test "stops that undo each other are only stuck, since no repair succeeds" {
  wanted = "{pausing}\nsetting a = 2\n  pauses service t\nservice t running"
  found = """
    setting a = 2
    service s running
    service t running
    after stop s
      leaves setting a = 1
      leaves service s running
    after stop t
      leaves setting a = 2
      leaves service t running
    """
  expect summary(wanted, found) == "stuck from 0 to 1"
}
