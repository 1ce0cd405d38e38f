fn plan_of(text: Str) -> Plan { Plan.of(description.parse(text)) }

fn names_in_order(text: Str) -> Text {
  plan_of(text).steps.map(step => step.fact.item.name).join(" ")
}

test "the written order is kept, but for requirements, which move ahead" {
  text = """
    setting a = 1
    setting b = 1
      requires setting e
      requires setting d
    setting c = 1
    setting d = 1
    setting e = 1
    """
  expect names_in_order(text) == "a d e b c"
  expect plan_of(text).steps[3].requires == [2, 1]
  expect names_in_order("") == ""
}

test "declarations that agree are one, with the requirements of both" {
  text = "setting a = 1\nsetting b = 1\nsetting a = 1\n  requires setting b"
  expect names_in_order(text) == "b a"
}

test "a requirement covers each declaration of its item" {
  text = "setting a = 1\n  requires setting b\nsetting b = 1\nsetting b = 2"
  expect plan_of(text).steps[2].requires == [0, 1]
}

test "a requirement has to be declared" {
  expect plan_of("setting a = 1\n  requires service a") fails Mistake {
    line: 2,
    message: "service a isn't declared",
  }
}

test "a circle is refused, and only its members are named" {
  text = """
    setting a = 1
      requires setting b
    setting b = 1
      requires setting c
    setting c = 1
      requires setting b
    """
  message = """
    these wait for each other in a circle, so none can go first
      line 3: setting b requires setting c
      line 5: setting c requires setting b
    """
  expect plan_of(text) fails Mistake(mistake) and mistake == Mistake { line: 3, message }
  expect plan_of("setting a = 1\n  requires setting a") fails Mistake { line: 1, .. }
}

test "a service comes after all that notify it" {
  text = """
    setting a = 1
      notifies service s
    service s running
    setting b = 1
    setting b = 1
      notifies service s
    """
  expect names_in_order(text) == "a b s"
  expect plan_of(text).steps.map(step => step.notifies) == [[2], [2], []]
  expect plan_of("setting a = 1\n  notifies service s") fails Mistake { line: 2, .. }
}

test "nothing can both require a service and notify it" {
  text = "service s running\nsetting a = 1\n  requires service s\n  notifies service s"
  message = """
    these wait for each other in a circle, so none can go first
      line 1: service s is notified by setting a
      line 2: setting a requires service s
    """
  expect plan_of(text) fails Mistake(mistake) and mistake.message == message
}

test "a service comes after all that pause it, and has to be declared" {
  text = """
    service s running
    setting a = 1
      pauses service s
    setting b = 1
    setting b = 1
      pauses service s
    """
  expect names_in_order(text) == "a b s"
  expect plan_of(text).steps.map(step => step.pauses) == [[2], [2], []]
  expect plan_of("setting a = 1\n  pauses service s") fails Mistake { line: 2, .. }
}

fn required_by(name: Str, text: Str) -> Text {
  steps = plan_of(text).steps
  step = steps.first_where(it => it.fact.item.name == name) else panic("it's declared")
  step.requires.map(at => steps[at].fact.item.name).join(" ")
}

const two_stops = """
  setting a = 1
    pauses service t
    pauses service s
  service s stopped
    requires setting b
    requires setting c
  service t stopped
    requires setting d
  service t stopped
    requires setting c
  setting b = 1
  setting c = 1
  setting d = 1
  setting e = 1
  """

test "a pause requires what its declared stops do, after all its own requirements" {
  expect required_by("a", two_stops) == "d c b"
  expect required_by("a", "{two_stops}\nsetting a = 1\n  requires setting e") == "e d c b"
  expect names_in_order(two_stops) == "b c d a s t e"
}

test "a pause doesn't require what its service's running declaration does" {
  expect required_by("a", "{two_stops}\nservice s running\n  requires setting e") == "d c b"
}

test "a link in a circle is the step's own requirement, or else that of its first pause" {
  text = "{two_stops}\nsetting c = 1\n  requires setting a"
  expect plan_of(text) fails Mistake(by_stop)
    and by_stop.message.contains("1: setting a pauses service t, whose stop requires setting c\n")
  expect plan_of("{text}\nsetting a = 1\n  requires setting c") fails Mistake(own)
    and own.message.contains("1: setting a requires setting c\n")
}

test "a declared stop can't require a change that pauses it" {
  text = "setting a = 1\n  pauses service s\nservice s stopped\n  requires setting a"
  message = """
    these wait for each other in a circle, so none can go first
      line 1: setting a pauses service s, whose stop requires setting a
    """
  expect plan_of(text) fails Mistake(mistake) and mistake == Mistake { line: 1, message }
}

test "a fact has the largest of its declarations' retries, and not another fact's" {
  text = """
    setting a = 1
    setting a = 1
      retries 3
    setting a = 2
      retries 5
    setting a = 1
      retries 2
    setting b = 1
    """
  expect plan_of(text).steps.map(step => step.retries) == [3, 5, 0]
}

test "the plan's check refuses steps that are out of order or repeated" {
  [first, second] = plan_of("service a running\nservice b running").steps[..] else panic("two")
  expect checked([Step { ..first, notifies: [1] }, Step { ..second, requires: [0] }]) is not none
  expect checked([Step { ..first, requires: [each(0, 1)] }, second]) is none
  expect checked([first, Step { ..second, notifies: [each(0, 1, 2)] }]) is none
  expect checked([first, Step { ..second, pauses: [each(0, 1, 2)] }]) is none
  expect checked([first, first]) is none
}

test "the plan's check refuses a pause of a setting, or of a service whose stop has had its turn" {
  [a, b, up, down] = plan_of(
    "setting a = 1\nsetting b = 1\nservice s running\nservice s stopped"
  ).steps[..] else panic("four")
  expect checked([Step { ..a, pauses: [1, 2] }, up, down]) is not none
  expect checked([Step { ..a, pauses: [1] }, b]) is none
  expect checked([down, Step { ..a, pauses: [2] }, up]) is none
}

test "the plan's check refuses a service's retries" {
  [a, s] = plan_of("setting a = 1\nservice s running").steps[..] else panic("two")
  expect checked([Step { ..a, retries: 1 }, s]) is not none
  expect checked([a, Step { ..s, retries: 1 }]) is none
}

test "the plan's check refuses a pause that lacks a requirement of its declared stop" {
  [b, a, s] = plan_of(
    "setting b = 1\nsetting a = 1\nservice s stopped\n  requires setting b"
  ).steps[..] else panic("three")
  expect checked([b, Step { ..a, pauses: [2], requires: [0] }, s]) is not none
  expect checked([b, Step { ..a, pauses: [2] }, s]) is none
}
