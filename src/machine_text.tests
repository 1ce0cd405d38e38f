import ./syntax { Mistake }

test "a machine is written in order, without its comments or what's absent" {
  text = """
    service ntpd stale  # since Tuesday
    setting zone = "South Pole"
    file /b = "one\\ntwo\\n"
    file /gone absent
    file /a = unended
    """
  expect render(parse(text)) == """
    file /a = unended
    file /b
      | one
      | two
    setting zone = "South Pole"
    service ntpd stale

    """
  expect parse(render(parse(text))) == parse(text)
}

test "an empty text is an empty machine" { expect parse("") == Machine {} }

test "an item can't be listed twice" {
  expect parse("setting a absent\nsetting a = 1") fails Mistake {
    line: 2,
    message: "setting a is listed twice",
  }
}

test "a description isn't a machine" {
  expect parse("service a running\n  requires service b") fails Mistake { line: 2, .. }
  expect parse("package a") fails Mistake { line: 1, .. }
}
