import ./items { Item }
import ./syntax { Mistake }

test "a declaration has a fact and its requirements" {
  expect parse("\nservice a running\n  requires file /b") == [
    Declaration {
      line: 2,
      fact: Fact { item: Item { kind: :service, name: "a" }, state: :running },
      requires: [Reference { line: 3, item: Item { kind: :file, name: "/b" } }],
    },
  ]
}

test "nobody can ask for a stale service" {
  expect parse("service a stale") fails Mistake { line: 1, .. }
}

test "a clause in the wrong form is refused" {
  clause = each("requires file /b", "  requires b", "  requires user b", "  wants file /b")
  expect parse("service a running\n{clause}") fails Mistake { line: 2, .. }
}

test "only a service can be notified" {
  expect parse("setting a = 1\n  notifies service b")[0].notifies
    == [Reference { line: 2, item: Item { kind: :service, name: "b" } }]
  expect parse("setting a = 1\n  notifies file /b") fails Mistake { line: 2, .. }
}

test "a declaration can't have a failure's conditions" {
  clause = "{each("while", "unless")} service b running"
  expect parse("setting a = 1\n  {clause}") fails Mistake { line: 2, .. }
}

test "only a service can be paused, and not by a service" {
  expect parse("{each("setting a = 1", "file /a absent")}\n  pauses service b")[0].pauses
    == [Reference { line: 2, item: Item { kind: :service, name: "b" } }]

  text = each(
    "setting a = 1\n  pauses file /b",
    "setting a = 1\n  pauses b",
    "setting a = 1\n  pauses service b c",
    "service a running\n  pauses service b",
    "service a stopped\n  pauses service b",
  )

  expect parse(text) fails Mistake { line: 2, .. }
}

test "a file or a setting can have from 1 to 10 retries, and the largest counts" {
  fact = each("setting a = 1", "setting a absent", "file /a\n  | x", "file /a absent")
  count = each(1..=10)
  expect parse(fact)[0].retries == 0
  expect parse("{fact}\n  retries {count}")[0].retries == count
  expect parse("{fact}\n  retries 1\n  retries {count}\n  retries 1")[0].retries == count
}

test "any other number of retries is refused, even beside a good one" {
  count = each(
    "",
    "0",
    "11",
    "-1",
    "+1",
    "1.0",
    "1_0",
    "two",
    `""`,
    "= 2",
    "2 times",
    "18446744073709551617",
  )
  expect parse("setting a = 1\n  retries 10\n  retries {count}") fails Mistake { line: 3, .. }
}

test "a service can't have retries" {
  text = "service a {each("running", "stopped")}\n  retries 1"
  expect parse(text) fails Mistake { line: 2, message: "only a file or a setting can have retries" }
}
