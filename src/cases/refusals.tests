// Inputs that are refused. First comes how any mistake is reported, and then the mistakes in
// layout, in words, in clauses and in the order that the clauses ask for.
import server/scenarios { CommandResult, read_file, run_command, write_file }
import ./helpers { run_on, with_files }

test "a mistake names its file and line, and nothing is run" with scenarios {
  with_files("setting a = 1\n  requires setting b", "\n\nservice a", () => {
    expect run_command("wanted found")
      == CommandResult { exit_code: 2, stderr: "settle: wanted:2: setting b isn't declared\n" }
    expect run_command("none found")
      == CommandResult { exit_code: 2, stderr: "settle: none: no such file or folder\n" }
    expect run_command("wanted").exit_code == 2
  })
}

test "a mistake in the machine names its file and line" with scenarios {
  stderr = "settle: found:3: expected `service NAME running` or `service NAME stopped`\n"
  expect run_on("", "\n\nservice a") == CommandResult { exit_code: 2, stderr }
}

test "a character that isn't UTF-8 is refused with its file and line" with scenarios {
  stderr = "settle: wanted:2: this line isn't UTF-8\n"
  with_files("", "", () => {
    latin1_degree: [u8] = [0xb0]
    write_file("wanted", concat(["setting heat = on\n# below -40 ", latin1_degree, "C\n"]))
    expect run_command("wanted found") == CommandResult { exit_code: 2, stderr }
  })
}

// Lines that are wrong in either file, for each stage of reading: bytes, lines, words and facts.
fn wrong_lines() -> List<List<u8>> {
  not_utf8: List<List<u8>> = [[0xb0], [0xe2, 0x9d], [0xed, 0xa0, 0x80], [0xc0, 0x8a]]
  texts: List<Text> = [
    "# a\rb",
    `setting a = "b`,
    `setting a = "\q"`,
    "setting a = b #2",
    "user a",
    "file a absent",
  ]
  not_utf8.map(bytes => concat(["# ", bytes])) + texts.map(text => copy text.bytes)
}

test "any mistake is reported with its file and line, and nothing is saved" with scenarios {
  right_lines: List<Text> = ["\u{feff}# ❄\r\n", "\n", "file /größe\n  | x\n", "setting b = 1\n"]
  name = each("wanted", "found")
  at = each(0..=right_lines.size)
  above = right_lines[..at].join("")
  below = right_lines[max(at, 1)..].join("")
  with_files("", "", () => {
    for wrong in wrong_lines() {
      write_file(name, concat([above, wrong, if below.is_empty() { "" } else { "\n{below}" }]))
      result = run_command("wanted found --out after")
      expect result.stderr.starts_with("settle: {name}:{above.lines().size + 1}: ")
      expect result.exit_code == 2 and result.stdout == "" and read_file("after") is none
    }
  })
}

test "a description whose lines end in CR isn't taken for one comment" with scenarios {
  stderr = "settle: wanted:1: a line ends in LF or CR LF, and any other CR is `\\r` in quotes\n"
  expect run_on("# The server\rservice mail running\r", "")
    == CommandResult { exit_code: 2, stderr }
}

test "the lines of a file that's commented out don't go into the one above" with scenarios {
  stderr = "settle: wanted:4: a comment at the margin ends the entry above it, "
    + "so indent the comment, or comment this line out too\n"
  expect run_on("file /etc/hosts\n  | 10.0.0.1 gps\n#file /etc/motd\n  | Welcome\n", "")
    == CommandResult { exit_code: 2, stderr }
}

test "a blank line in a file's contents isn't dropped" with scenarios {
  stderr = "settle: found:4: a blank line can't come between two `|` lines, "
    + "and an empty line is written as `|` alone\n"
  expect run_on("service ntpd running\n", "file /etc/hosts\n  | a\n\n  | b\n")
    == CommandResult { exit_code: 2, stderr }
}

test "indented comments, other blank lines and an = in quotes are allowed" with scenarios {
  wanted = """
    file /etc/hosts

      | a
      # | old
      |
      | b

      requires setting sign
    # The sign
      # is quoted.
    setting sign = "="
    """
  stdout = """
    pass 1
      set sign = "=" (line 11)
      write /etc/hosts (line 1)
    pass 2
      nothing to do

    Settled in 2 passes.

    # The resulting machine
    file /etc/hosts
      | a
      |
      | b
    setting sign = "="

    """
  expect run_on(wanted, "") == CommandResult { stdout }
}

const tight_comment = "put a space after the `#`, or put the text in quotes or after `|`"

test "a # doesn't drop the end of a value" with scenarios {
  wanted = """
    #Rooms
    setting hut = Hut#1 # the old one
    setting store = "Store #3" #
    setting room = Lab #2
    """
  stderr = "settle: wanted:4: {tight_comment}\n"
  expect run_on(wanted, "") == CommandResult { exit_code: 2, stderr }
}

test "a # doesn't drop a line of a file that lacks its |" with scenarios {
  wanted = "setting host = base\n"
  found = """
    file /bin/a
      | #!/bin/sh
    file /bin/b
      #!/bin/sh
      | echo hello
    """
  stderr = "settle: found:4: {tight_comment}\n"
  expect run_on(wanted, found) == CommandResult { exit_code: 2, stderr }
}

const bare_sign = "an `=` can't be a name, a value or a reason, unless it's in quotes"

test "a service isn't named by a stray =" with scenarios {
  stderr = "settle: wanted:1: {bare_sign}\n"
  expect run_on("service = running\n", "") == CommandResult { exit_code: 2, stderr }
}

// These have every form that takes a name, a value or a reason, with "=" for each.
const signs_wanted = """
  file /a = "="
    requires setting "="
    notifies service "="
    pauses service "="
  setting "=" = "="
  setting "=" absent
  service "=" running
  service "=" stopped
  setting b="="
    requires service "="
  """
const signs_found = """
  file /a = "="
  setting "=" = "="
  service "=" stale
  fail set "=" once "="
    leaves setting "=" = "="
    leaves service "=" running
  fail unset "=" always "="
    while setting "=" = "="
    unless service "=" running
  fail stop "=" 2 times "="
  after restart "="
    leaves file /a="="
    leaves setting "=" absent
  """

test "any name, value or reason can be = in quotes, and none can without" with scenarios {
  (name, text) = each(("wanted", signs_wanted), ("found", signs_found))
  pieces = text.split_text(`"="`).list()
  with_files(signs_wanted, signs_found, () => {
    expect run_command("wanted found").stderr == ""
    for at in 1..pieces.size {
      start = pieces[..at].join(`"="`) + "="
      write_file(name, start + pieces[at..].join(`"="`))
      stderr = "settle: {name}:{start.lines().size}: {bare_sign}\n"
      expect run_command("wanted found") == CommandResult { exit_code: 2, stderr }
    }
  })
}

test "a side effect can't have a condition" with scenarios {
  found =
    "fail stop db once\n  while service app running\nafter stop db\n  while service app running"
  stderr = "settle: found:4: expected `leaves`, and then a file, a setting or a service\n"
  expect run_on("service db running", found) == CommandResult { exit_code: 2, stderr }
}

test "retries are refused under a service, and above 10" with scenarios {
  (wanted, message) = each(
    (
      "setting timezone = UTC\n  retries 10\nservice uplink running\n  retries 2\n",
      "only a file or a setting can have retries",
    ),
    (
      "setting timezone = UTC\n  retries 1\nfile /etc/hosts = new\n  retries 11\n",
      "the number of retries must be a whole number from 1 to 10",
    ),
  )

  expect run_on(wanted, "")
    == CommandResult { exit_code: 2, stderr: "settle: wanted:4: {message}\n" }
}

test "retries are refused anywhere in a machine" with scenarios {
  above = each("setting a = 1\n  ", "fail set a once\n  ", "after set a\n  ", "\n")
  result = run_on("setting a = 1", "{above}retries 2")
  expect result.exit_code == 2 and result.stdout == ""
  expect result.stderr.starts_with("settle: found:2: ")
}

test "nothing can both require a service and pause it" with scenarios {
  wanted = "file /etc/db.conf = new\n  requires service db\n  pauses service db\nservice db running"
  stderr = """
    settle: wanted:1: these wait for each other in a circle, so none can go first
      line 1: file /etc/db.conf requires service db
      line 4: service db is paused by file /etc/db.conf

    """
  expect run_on(wanted, "service db running") == CommandResult { exit_code: 2, stderr }
}

test "a circle through a declared stop is refused" with scenarios {
  wanted = """
    file /data absent
      pauses service db
    file /backup = 1
      requires file /data
    service db stopped
      requires file /backup
    """
  found = "file /data = x\nservice db running\n"
  stderr = """
    settle: wanted:1: these wait for each other in a circle, so none can go first
      line 1: file /data pauses service db, whose stop requires file /backup
      line 3: file /backup requires file /data

    """
  expect run_on(wanted, found) == CommandResult { exit_code: 2, stderr }
}
