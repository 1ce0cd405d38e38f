import ./machine_text

// Returns the lines that get a warning, when only the service s is declared.
fn warned_lines(machine: Str) -> List<Int> {
  found = machine_text.parse(machine)
  declared = Set.of([Item { kind: :service, name: "s" }])
  find(found.mentions, declared, found.listed).map(warning => warning.line)
}

test "each line that names an unknown item gets one warning, in the order of the lines" {
  machine = """
    after start t
      leaves file /a = 1
    fail start s once
      leaves file /a = 1
      while setting s = 1
      unless service s running
      unless setting s absent
    fail stop t once
    """
  expect warned_lines(machine) == [1, 2, 4, 5, 7, 8]
}

test "an item's entry counts wherever it is, but not for an action on it" {
  entry = each("file /a absent", "file /a = 2")
  script = "fail start s once\n  {each("while", "unless", "leaves")} file /a = 1"
  expect warned_lines(each("{entry}\n{script}", "{script}\n{entry}")) == []
  expect warned_lines("{entry}\nfail write /a once") == [2]
}

test "an item that's both left and tested gets no warning, under any actions" {
  tested = "fail start s once\n  {each("while", "unless")} file /a = 1"
  expect warned_lines("{tested}\n  leaves file /a absent") == []
  expect warned_lines("after write /a\n  leaves file /a = 2\n{tested}") == [1]
}
