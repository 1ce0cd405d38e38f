import ./syntax { Mistake }

test "a machine is written in order, without its comments or what's absent" {
  text = """
    service ntpd stale  # since Tuesday
    setting zone = "South Pole"
    file /b = "one\\ntwo\\n"
    file /gone absent
    file /a = unended
    """
  expect render(parse(text)) == """
    file /a = unended
    file /b
      | one
      | two
    setting zone = "South Pole"
    service ntpd stale

    """
  expect parse(render(parse(text))) == parse(text)
}

test "an empty text is an empty machine" { expect parse("") == Machine {} }

test "an item can't be listed twice" {
  expect parse("setting a absent\nsetting a = 1") fails Mistake {
    line: 2,
    message: "setting a is listed twice",
  }
}

test "a description isn't a machine" {
  expect parse("service a running\n  requires service b") fails Mistake { line: 2, .. }
  expect parse("package a") fails Mistake { line: 1, .. }
}

test "scripted failures are written after the items" {
  text = """
    fail restart ntpd 1 time
    fail start uplink 3 times "dish is iced over"
    fail write /a always full
    service ntpd running
    """
  expect render(parse(text)) == """
    service ntpd running
    fail write /a always "full"
    fail start uplink 3 times "dish is iced over"
    fail restart ntpd once

    """
}

test "a failure in the wrong form is refused" {
  line = each(
    "fail",
    "fail start a",
    "fail launch a once",
    "fail write a once",
    "fail start a 0 times",
    "fail start a -1 times",
    "fail start a 9223372036854775808 times",
    "fail start a once a b",
    "fail start a once\n  | x",
    "fail stop a always",
  )

  expect parse("fail stop a once\n{line}") fails Mistake { line: 2, .. }
}

test "what an action leaves behind is written under it, in its order" {
  text = """
    fail write /a once "disk full"
      leaves file /a = "half\\n"
    after start dhcp
      leaves service dns stopped
      leaves file /b absent

    """
  expect render(parse(text)) == text
}

test "a side effect in the wrong form is refused" {
  lines = each(
    "after start",
    "after start b once",
    "after start a",
    "after start b\n  | x",
    "  leaves",
    "  leaves user a",
    "  leaves file /a",
    "  makes file /a absent",
  )

  expect parse("after start a\n{lines}") fails Mistake { line: 2, .. }
}
