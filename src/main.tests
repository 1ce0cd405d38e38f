// These tests run the real main on a simulated computer.
import server/scenarios {
  CommandResult, check_all_or_nothing, check_concurrent, read_file, run_command, write_file,
}
import ./cases/helpers { run_on, with_files }

test "a run prints the repairs in order, and then the machine" with scenarios {
  wanted = """
    service ntpd running
      requires file /etc/ntp.conf
    file /etc/ntp.conf
      | server gps
    setting zone = "South Pole"
    setting proxy absent
    file /tmp/old absent
    service games stopped
    setting keys = us
    """
  found = """
    file /tmp/old = x
    setting proxy = on
    setting keys = us
    setting undeclared = kept
    service games running
    """
  stdout = """
    pass 1
      write /etc/ntp.conf (line 3)
      start ntpd (line 1)
      set zone = "South Pole" (line 5)
      unset proxy (line 6)
      remove /tmp/old (line 7)
      stop games (line 8)
    pass 2
      nothing to do

    Settled in 2 passes.

    # The resulting machine
    file /etc/ntp.conf
      | server gps
    setting keys = us
    setting undeclared = kept
    setting zone = "South Pole"
    service games stopped
    service ntpd running

    """
  expect run_on(wanted, found) == CommandResult { stdout }
}

test "a mistake names its file and line, and nothing is run" with scenarios {
  with_files("setting a = 1\n  requires setting b", "\n\nservice a", () => {
    expect run_command("wanted found")
      == CommandResult { exit_code: 2, stderr: "settle: wanted:2: setting b isn't declared\n" }
    expect run_command("none found")
      == CommandResult { exit_code: 2, stderr: "settle: none: no such file or folder\n" }
    expect run_command("wanted").exit_code == 2
  })
}

test "a mistake in the machine names its file and line" with scenarios {
  stderr = "settle: found:3: expected `service NAME running` or `service NAME stopped`\n"
  expect run_on("", "\n\nservice a") == CommandResult { exit_code: 2, stderr }
}

test "a character that isn't UTF-8 is refused with its file and line" with scenarios {
  stderr = "settle: wanted:2: this line isn't UTF-8\n"
  with_files("", "", () => {
    latin1_degree: [u8] = [0xb0]
    write_file("wanted", concat(["setting heat = on\n# below -40 ", latin1_degree, "C\n"]))
    expect run_command("wanted found") == CommandResult { exit_code: 2, stderr }
  })
}

// Lines that are wrong in either file, for each stage of reading: bytes, lines, words and facts.
fn wrong_lines() -> List<List<u8>> {
  not_utf8: List<List<u8>> = [[0xb0], [0xe2, 0x9d], [0xed, 0xa0, 0x80], [0xc0, 0x8a]]
  texts: List<Text> = [
    "# a\rb",
    `setting a = "b`,
    `setting a = "\q"`,
    "setting a = b #2",
    "user a",
    "file a absent",
  ]
  not_utf8.map(bytes => concat(["# ", bytes])) + texts.map(text => copy text.bytes)
}

test "any mistake is reported with its file and line, and nothing is saved" with scenarios {
  right_lines: List<Text> = ["\u{feff}# ❄\r\n", "\n", "file /größe\n  | x\n", "setting b = 1\n"]
  name = each("wanted", "found")
  at = each(0..=right_lines.size)
  above = right_lines[..at].join("")
  below = right_lines[max(at, 1)..].join("")
  with_files("", "", () => {
    for wrong in wrong_lines() {
      write_file(name, concat([above, wrong, if below.is_empty() { "" } else { "\n{below}" }]))
      result = run_command("wanted found --out after")
      expect result.stderr.starts_with("settle: {name}:{above.lines().size + 1}: ")
      expect result.exit_code == 2 and result.stdout == "" and read_file("after") is none
    }
  })
}

test "a description whose lines end in CR isn't taken for one comment" with scenarios {
  stderr = "settle: wanted:1: a line ends in LF or CR LF, and any other CR is `\\r` in quotes\n"
  expect run_on("# The server\rservice mail running\r", "")
    == CommandResult { exit_code: 2, stderr }
}

test "a failure that lasts leaves the machine stuck, with its effects" with scenarios {
  wanted = """
    service uplink running
    service mail running
      requires service uplink
    setting zone = UTC
      notifies service ntpd
    service ntpd running
    """
  found = """
    service ntpd running
    fail start uplink always "dish is iced over"
      leaves setting dish = jammed
    fail restart ntpd once
    """
  stdout = """
    pass 1
      FAILED to start uplink (line 1): "dish is iced over"
        leaves setting dish = jammed
      blocked: start mail (line 2) needs service uplink (line 1), which failed
      set zone = UTC (line 4)
        notifies service ntpd
      FAILED to restart ntpd (line 6)
    pass 2
      FAILED to start uplink (line 1): "dish is iced over"
        leaves setting dish = jammed
      blocked: start mail (line 2) needs service uplink (line 1), which failed
      restart ntpd (line 6)
    pass 3
      FAILED to start uplink (line 1): "dish is iced over"
        leaves setting dish = jammed
      blocked: start mail (line 2) needs service uplink (line 1), which failed

    Stuck: pass 3 would repeat forever.

    # The resulting machine
    setting dish = jammed
    setting zone = UTC
    service ntpd running
    fail start uplink always "dish is iced over"
      leaves setting dish = jammed

    """
  stderr = "settle: found:3: warning: setting dish is neither declared nor on the machine\n"
  expect run_on(wanted, found) == CommandResult { exit_code: 1, stdout, stderr }
}

test "declarations that keep undoing each other are exposed" with scenarios {
  wanted = """
    file /etc/resolv.conf = local
      notifies service dhcp
    service dhcp running
    setting heat = on
    setting heat = off
    service fan running
      requires setting heat
    """
  found = """
    service dhcp running
    setting heat = off
    file /etc/resolv.conf = remote
    after restart dhcp
      leaves file /etc/resolv.conf = remote
    """
  stdout = """
    pass 1
      write /etc/resolv.conf (line 1)
        notifies service dhcp
      restart dhcp (line 3)
        leaves file /etc/resolv.conf = remote
      set heat = on (line 4)
      set heat = off (line 5)
      blocked: start fan (line 6) needs setting heat (line 4), which was undone

    Never settles: pass 1 would repeat forever.
      file /etc/resolv.conf (line 1) keeps being undone
        by service dhcp (line 3), whose restart leaves file /etc/resolv.conf = remote
      service dhcp (line 3) keeps being undone
        by file /etc/resolv.conf (line 1), which calls for another restart
      setting heat (line 4) keeps being undone
        by setting heat (line 5), which wants setting heat = off
      setting heat (line 5) keeps being undone
        by setting heat (line 4), which wants setting heat = on

    # The resulting machine
    file /etc/resolv.conf = remote
    setting heat = off
    service dhcp running
    after restart dhcp
      leaves file /etc/resolv.conf = remote

    """
  expect run_on(wanted, found) == CommandResult { exit_code: 3, stdout }
}

const notifying = "setting a = 1\n  notifies service s\nservice s running"

test "the model changes only with --out, and a second run then does nothing" with scenarios {
  stdout = """
    pass 1
      nothing to do

    Settled in 1 pass.

    # The resulting machine
    setting a = 1
    service s running

    """
  with_files(notifying, "service s running", () => {
    first = run_command("wanted found")
    expect read_file("found") == "service s running"
    expect run_command("wanted found --out found") == first
    expect run_command("wanted found") == CommandResult { stdout }
  })
}

test "a restart that couldn't be made is still due in a later run" with scenarios {
  with_files(notifying, "service s running\nfail restart s always", () => {
    expect run_command("wanted found --out after").exit_code == 1
    expect read_file("after") == "setting a = 1\nservice s stale\nfail restart s always\n"

    write_file("mended", "setting a = 1\nservice s stale")
    expect run_command("wanted mended").stdout.starts_with("pass 1\n  restart s (line 3)\npass 2")
  })
}

test "--out never replaces the description, and says if it can't save" with scenarios {
  with_files(notifying, "", () => {
    expect run_command("wanted found --out ./wanted") == CommandResult {
      exit_code: 2,
      stderr: "settle: ./wanted: --out would overwrite the description\n",
    }

    result = run_command("wanted found --out no/such")
    expect result.exit_code == 2 and result.stderr == "settle: no/such: no such file or folder\n"
  })
}

test "whatever fails, the saved model is the old one or the new one" with scenarios {
  with_files(notifying, "service s running", () => check_all_or_nothing("wanted found --out found"))
}

test "a run that reads a model while another saves it sees all of one or the other" with scenarios {
  other = each("wanted found", "wanted wanted --out found")
  with_files("setting a = 1", "setting b = 1", () => {
    write_file("empty", "")
    check_concurrent("wanted empty --out found", other)
  })
}

test "--max-passes shows the machine partway" with scenarios {
  stdout = """
    pass 1
      FAILED to set a = 1 (line 1)

    Stopped after 1 pass, by --max-passes.

    # The resulting machine
    fail set a 2 times

    """
  with_files("setting a = 1", "fail set a 3 times", () => {
    expect run_command("wanted found --max-passes 1") == CommandResult { exit_code: 4, stdout }
    expect run_command("wanted found --max-passes 0").exit_code == 2
  })
}

test "a failed write that leaves the wanted text calls for its restart" with scenarios {
  wanted = """
    file /etc/ntp.conf = new
      notifies service ntpd
    service ntpd running
    """
  found = """
    file /etc/ntp.conf = old
    service ntpd running
    fail write /etc/ntp.conf once "timed out"
      leaves file /etc/ntp.conf = new
    """
  stdout = """
    pass 1
      FAILED to write /etc/ntp.conf (line 1): "timed out"
        leaves file /etc/ntp.conf = new
        notifies service ntpd, for file /etc/ntp.conf (line 1)
      restart ntpd (line 3)
    pass 2
      nothing to do

    Settled in 2 passes.

    # The resulting machine
    file /etc/ntp.conf = new
    service ntpd running

    """
  expect run_on(wanted, found) == CommandResult { stdout }
}

test "what a side effect makes true sends its notices, after the repair's own" with scenarios {
  wanted = """
    service dhcp running
      notifies service syslog
    file /etc/ntp.conf = new
      notifies service ntpd
    setting timezone = UTC
      notifies service ntpd
    setting host = base
      notifies service ntpd
    service ntpd running
    service syslog running
    """
  found = """
    file /etc/ntp.conf = old
    setting host = base
    service ntpd running
    service syslog running
    after start dhcp
      leaves setting timezone = UTC
      leaves setting host = base
      leaves file /etc/ntp.conf = new
    """
  stdout = """
    pass 1
      start dhcp (line 1)
        leaves setting timezone = UTC
        leaves setting host = base
        leaves file /etc/ntp.conf = new
        notifies service syslog
        notifies service ntpd, for file /etc/ntp.conf (line 3)
        notifies service ntpd, for setting timezone (line 5)
      restart ntpd (line 9)
      restart syslog (line 10)
    pass 2
      nothing to do

    Settled in 2 passes.

    # The resulting machine
    file /etc/ntp.conf = new
    setting host = base
    setting timezone = UTC
    service dhcp running
    service ntpd running
    service syslog running
    after start dhcp
      leaves setting timezone = UTC
      leaves setting host = base
      leaves file /etc/ntp.conf = new

    """
  expect run_on(wanted, found) == CommandResult { stdout }
}

test "a service that's notified after its turn restarts in the next pass" with scenarios {
  wanted = """
    file /etc/ntp.conf = new
      notifies service ntpd
    setting timezone = UTC
      notifies service ntpd
    service ntpd running
    service dhcp running
    """
  found = """
    file /etc/ntp.conf = old
    service ntpd running
    fail write /etc/ntp.conf always
    after start dhcp
      leaves file /etc/ntp.conf = new
    """
  stdout = """
    pass 1
      FAILED to write /etc/ntp.conf (line 1)
      set timezone = UTC (line 3)
        notifies service ntpd
      restart ntpd (line 5)
      start dhcp (line 6)
        leaves file /etc/ntp.conf = new
        notifies service ntpd, for file /etc/ntp.conf (line 1)
    pass 2
      restart ntpd (line 5)
    pass 3
      nothing to do

    Settled in 3 passes.

    # The resulting machine
    file /etc/ntp.conf = new
    setting timezone = UTC
    service dhcp running
    service ntpd running
    fail write /etc/ntp.conf always
    after start dhcp
      leaves file /etc/ntp.conf = new

    """
  expect run_on(wanted, found) == CommandResult { stdout }
}

test "the lines of a file that's commented out don't go into the one above" with scenarios {
  stderr = "settle: wanted:4: a comment at the margin ends the entry above it, "
    + "so indent the comment, or comment this line out too\n"
  expect run_on("file /etc/hosts\n  | 10.0.0.1 gps\n#file /etc/motd\n  | Welcome\n", "")
    == CommandResult { exit_code: 2, stderr }
}

test "a blank line in a file's contents isn't dropped" with scenarios {
  stderr = "settle: found:4: a blank line can't come between two `|` lines, "
    + "and an empty line is written as `|` alone\n"
  expect run_on("service ntpd running\n", "file /etc/hosts\n  | a\n\n  | b\n")
    == CommandResult { exit_code: 2, stderr }
}

test "indented comments, other blank lines and an = in quotes are allowed" with scenarios {
  wanted = """
    file /etc/hosts

      | a
      # | old
      |
      | b

      requires setting sign
    # The sign
      # is quoted.
    setting sign = "="
    """
  stdout = """
    pass 1
      set sign = "=" (line 11)
      write /etc/hosts (line 1)
    pass 2
      nothing to do

    Settled in 2 passes.

    # The resulting machine
    file /etc/hosts
      | a
      |
      | b
    setting sign = "="

    """
  expect run_on(wanted, "") == CommandResult { stdout }
}

test "a misspelled failure gets a warning, and the run goes on" with scenarios {
  stderr = "settle: found:1: warning: service uplnk isn't declared, so this never fires\n"
  stdout = """
    pass 1
      start uplink (line 1)
    pass 2
      nothing to do

    Settled in 2 passes.

    # The resulting machine
    service uplink running
    fail start uplnk always

    """
  expect run_on("service uplink running\n", "fail start uplnk always\n")
    == CommandResult { stdout, stderr }
}

test "a warning goes by kind as well as name, and quotes a name as a mistake does" with scenarios {
  found = "after start a\n  leaves setting b = 1\nfail unset a once\nfail set \"a\\n\" once"
  stderr = """
    settle: found:1: warning: service a isn't declared, so this never fires
    settle: found:2: warning: setting b is neither declared nor on the machine
    settle: found:4: warning: setting "a\\n" isn't declared, so this never fires

    """
  with_files("setting a = 1", found, () => {
    expect run_command("wanted found").stderr == stderr

    write_file("found", "{found}\nuser a")
    expect run_command("wanted found").stderr
      == "settle: found:5: expected file, setting, service, fail or after\n"
  })
}

const bare_sign = "an `=` can't be a name, a value or a reason, unless it's in quotes"

test "a service isn't named by a stray =" with scenarios {
  stderr = "settle: wanted:1: {bare_sign}\n"
  expect run_on("service = running\n", "") == CommandResult { exit_code: 2, stderr }
}

// These have every form that takes a name, a value or a reason, with "=" for each.
const signs_wanted = """
  file /a = "="
    requires setting "="
    notifies service "="
    pauses service "="
  setting "=" = "="
  setting "=" absent
  service "=" running
  service "=" stopped
  setting b="="
    requires service "="
  """
const signs_found = """
  file /a = "="
  setting "=" = "="
  service "=" stale
  fail set "=" once "="
    leaves setting "=" = "="
    leaves service "=" running
  fail unset "=" always "="
    while setting "=" = "="
    unless service "=" running
  fail stop "=" 2 times "="
  after restart "="
    leaves file /a="="
    leaves setting "=" absent
  """

test "any name, value or reason can be = in quotes, and none can without" with scenarios {
  (name, text) = each(("wanted", signs_wanted), ("found", signs_found))
  pieces = text.split_text(`"="`).list()
  with_files(signs_wanted, signs_found, () => {
    expect run_command("wanted found").stderr == ""
    for at in 1..pieces.size {
      start = pieces[..at].join(`"="`) + "="
      write_file(name, start + pieces[at..].join(`"="`))
      stderr = "settle: {name}:{start.lines().size}: {bare_sign}\n"
      expect run_command("wanted found") == CommandResult { exit_code: 2, stderr }
    }
  })
}

test "a failure can depend on the machine's state" with scenarios {
  wanted = """
    file /etc/db.conf = new
      notifies service db
    service db running
    service app running
    setting licence = valid
    """
  found = """
    file /etc/db.conf = old
    service db stale
    fail write /etc/db.conf always "locked"
      while service db running
    fail start app 3 times "no licence"
      unless service db running
      unless setting licence = valid
      leaves file /var/app.crash = core
    """
  stdout = """
    pass 1
      FAILED to write /etc/db.conf (line 1): "locked"
      restart db (line 3)
      FAILED to start app (line 4): "no licence"
        leaves file /var/app.crash = core
      set licence = valid (line 5)
    pass 2
      FAILED to write /etc/db.conf (line 1): "locked"
      start app (line 4)
    pass 3
      FAILED to write /etc/db.conf (line 1): "locked"

    Stuck: pass 3 would repeat forever.

    # The resulting machine
    file /etc/db.conf = old
    file /var/app.crash = core
    setting licence = valid
    service app running
    service db running
    fail write /etc/db.conf always "locked"
      while service db running
    fail start app 2 times "no licence"
      unless service db running
      unless setting licence = valid
      leaves file /var/app.crash = core

    """
  stderr = "settle: found:8: warning: file /var/app.crash is neither declared nor on the machine\n"
  expect run_on(wanted, found) == CommandResult { exit_code: 1, stdout, stderr }
}

test "a side effect can't have a condition" with scenarios {
  found =
    "fail stop db once\n  while service app running\nafter stop db\n  while service app running"
  stderr = "settle: found:4: expected `leaves`, and then a file, a setting or a service\n"
  expect run_on("service db running", found) == CommandResult { exit_code: 2, stderr }
}

test "nothing can both require a service and pause it" with scenarios {
  wanted = "file /etc/db.conf = new\n  requires service db\n  pauses service db\nservice db running"
  stderr = """
    settle: wanted:1: these wait for each other in a circle, so none can go first
      line 1: file /etc/db.conf requires service db
      line 4: service db is paused by file /etc/db.conf

    """
  expect run_on(wanted, "service db running") == CommandResult { exit_code: 2, stderr }
}

test "several changes that pause a service share one stop and one start" with scenarios {
  wanted = """
    service db running
    setting timezone = UTC
      notifies service db
    file /etc/db.conf = new
      pauses service db
    file /var/db/old.idx absent
      pauses service db
    setting theme = dark
      pauses service app
    service app running
      requires service db
    """
  found = """
    file /etc/db.conf = old
    file /var/db/old.idx = x
    setting theme = dark
    service app running
    service db running
    fail write /etc/db.conf always "locked"
      while service db running
    """
  stdout = """
    pass 1
      set timezone = UTC (line 2)
        notifies service db
      stop db, for file /etc/db.conf (line 4)
      write /etc/db.conf (line 4)
      remove /var/db/old.idx (line 6)
      start db (line 1)
    pass 2
      nothing to do

    Settled in 2 passes.

    # The resulting machine
    file /etc/db.conf = new
    setting theme = dark
    setting timezone = UTC
    service app running
    service db running
    fail write /etc/db.conf always "locked"
      while service db running

    """
  expect run_on(wanted, found) == CommandResult { stdout }
}

test "a failed stop fails the change, and blocks what requires it" with scenarios {
  wanted = """
    file /etc/db.conf = new
      pauses service app
      pauses service db
    setting schema = 2
      requires file /etc/db.conf
      pauses service backup
    service db running
    service app running
    service backup running
    """
  found = """
    file /etc/db.conf = old
    service app running
    service backup running
    service db running
    fail stop db once "busy"
    """
  stdout = """
    pass 1
      stop app, for file /etc/db.conf (line 1)
      FAILED to stop db, for file /etc/db.conf (line 1): "busy"
      blocked: set schema = 2 (line 4) needs file /etc/db.conf (line 1), which failed
      start app (line 8)
    pass 2
      stop app, for file /etc/db.conf (line 1)
      stop db, for file /etc/db.conf (line 1)
      write /etc/db.conf (line 1)
      stop backup, for setting schema (line 4)
      set schema = 2 (line 4)
      start db (line 7)
      start app (line 8)
      start backup (line 9)
    pass 3
      nothing to do

    Settled in 3 passes.

    # The resulting machine
    file /etc/db.conf = new
    setting schema = 2
    service app running
    service backup running
    service db running

    """
  expect run_on(wanted, found) == CommandResult { stdout }
}

test "what a stop makes true sends its notices, and needs no more stops" with scenarios {
  wanted = """
    file /run/db.lock absent
      notifies service monitor
      pauses service db
      pauses service app
    service db stopped
      notifies service monitor
    service app running
    service monitor running
    """
  found = """
    file /run/db.lock = 1
    service app running
    service db running
    service monitor running
    after stop db
      leaves file /run/db.lock absent
    """
  stdout = """
    pass 1
      stop db, for file /run/db.lock (line 1)
        leaves file /run/db.lock absent
        notifies service monitor, for file /run/db.lock (line 1)
        notifies service monitor, for service db (line 5)
      restart monitor (line 8)
    pass 2
      nothing to do

    Settled in 2 passes.

    # The resulting machine
    service app running
    service db stopped
    service monitor running
    after stop db
      leaves file /run/db.lock absent

    """
  expect run_on(wanted, found) == CommandResult { stdout }
}

test "a change isn't tried if a stop blocks it, or leaves the service up" with scenarios {
  wanted = """
    service nfs running
    file /etc/db.conf = new
      requires service nfs
      pauses service db
    service db running
      requires file /etc/db.conf
    setting rate = 10
      pauses service logger
    service logger running
    """
  found = """
    file /etc/db.conf = old
    service db running
    service logger running
    service nfs running
    fail set rate once
    after stop db
      leaves service nfs stopped
    after stop logger
      leaves service logger running
    """
  stdout = """
    pass 1
      stop db, for file /etc/db.conf (line 2)
        leaves service nfs stopped
      blocked: write /etc/db.conf (line 2) needs service nfs (line 1), which was undone
      blocked: start db (line 5) needs service nfs (line 1), which was undone
      stop logger, for setting rate (line 7)
        leaves service logger running
      FAILED to set rate = 10 (line 7): service logger is up
    pass 2
      start nfs (line 1)
      write /etc/db.conf (line 2)
      start db (line 5)
      stop logger, for setting rate (line 7)
        leaves service logger running
      FAILED to set rate = 10 (line 7): service logger is up
    pass 3
      stop logger, for setting rate (line 7)
        leaves service logger running
      FAILED to set rate = 10 (line 7): service logger is up

    Stuck: pass 3 would repeat forever.

    # The resulting machine
    file /etc/db.conf = new
    service db running
    service logger running
    service nfs running
    fail set rate once
    after stop db
      leaves service nfs stopped
    after stop logger
      leaves service logger running

    """
  expect run_on(wanted, found) == CommandResult { exit_code: 1, stdout }
}

test "a change that takes a service down in every pass is blamed" with scenarios {
  wanted = """
    file /etc/db.conf = new
      pauses service db
    service db running
    setting mode = normal
    """
  found = """
    file /etc/db.conf = old
    setting mode = normal
    service db running
    fail write /etc/db.conf always "disk full"
    after stop db
      leaves setting mode = safe
    """
  stdout = """
    pass 1
      stop db, for file /etc/db.conf (line 1)
        leaves setting mode = safe
      FAILED to write /etc/db.conf (line 1): "disk full"
      start db (line 3)
      set mode = normal (line 4)

    Never settles: pass 1 would repeat forever.
      service db (line 3) keeps being undone
        by file /etc/db.conf (line 1), which pauses it
      setting mode (line 4) keeps being undone
        by file /etc/db.conf (line 1), whose stop of db leaves setting mode = safe

    # The resulting machine
    file /etc/db.conf = old
    setting mode = normal
    service db running
    fail write /etc/db.conf always "disk full"
    after stop db
      leaves setting mode = safe

    """
  expect run_on(wanted, found) == CommandResult { exit_code: 3, stdout }
}

test "a pause's failed stop is blamed for what it undoes, with an odd name in quotes"
    with scenarios {
  wanted = """
    setting a = 1
      pauses service "my db"
    service "my db" running
    setting mode = normal
    """
  found = """
    setting mode = normal
    service "my db" running
    fail stop "my db" always
      leaves setting mode = safe
    """
  stdout = """
    pass 1
      FAILED to stop "my db", for setting a (line 1)
        leaves setting mode = safe
      set mode = normal (line 4)

    Never settles: pass 1 would repeat forever.
      setting mode (line 4) keeps being undone
        by setting a (line 1), whose failed stop of "my db" leaves setting mode = safe

    # The resulting machine
    {found}

    """
  expect run_on(wanted, found) == CommandResult { exit_code: 3, stdout }
}

test "retries are refused under a service, and above 10" with scenarios {
  (wanted, message) = each(
    (
      "setting timezone = UTC\n  retries 10\nservice uplink running\n  retries 2\n",
      "only a file or a setting can have retries",
    ),
    (
      "setting timezone = UTC\n  retries 1\nfile /etc/hosts = new\n  retries 11\n",
      "the number of retries must be a whole number from 1 to 10",
    ),
  )

  expect run_on(wanted, "")
    == CommandResult { exit_code: 2, stderr: "settle: wanted:4: {message}\n" }
}

test "retries are refused anywhere in a machine" with scenarios {
  above = each("setting a = 1\n  ", "fail set a once\n  ", "after set a\n  ", "\n")
  result = run_on("setting a = 1", "{above}retries 2")
  expect result.exit_code == 2 and result.stdout == ""
  expect result.stderr.starts_with("settle: found:2: ")
}

test "a change that's retried shares its restart with the others" with scenarios {
  wanted = """
    file /etc/web.key = new
      notifies service web
    file /etc/web.crt = new
      notifies service web
      retries 2
    service web running
    """
  found = """
    file /etc/web.crt = old
    file /etc/web.key = old
    service web running
    fail write /etc/web.crt once "timed out"
    """
  stdout = """
    pass 1
      write /etc/web.key (line 1)
        notifies service web
      FAILED to write /etc/web.crt (line 3): "timed out"
      write /etc/web.crt (line 3)
        notifies service web
      restart web (line 6)
    pass 2
      nothing to do

    Settled in 2 passes.

    # The resulting machine
    file /etc/web.crt = new
    file /etc/web.key = new
    service web running

    """
  expect run_on(wanted, found) == CommandResult { stdout }
}

test "a change's retries share one pause, and a failed stop isn't retried" with scenarios {
  wanted = """
    file /etc/db.conf = new
      pauses service db
      retries 2
    service db running
      requires file /etc/db.conf
    """
  found = """
    file /etc/db.conf = old
    service db running
    fail write /etc/db.conf 2 times "timed out"
    fail stop db once "busy"
    """
  stdout = """
    pass 1
      FAILED to stop db, for file /etc/db.conf (line 1): "busy"
    pass 2
      stop db, for file /etc/db.conf (line 1)
      FAILED to write /etc/db.conf (line 1): "timed out"
      FAILED to write /etc/db.conf (line 1): "timed out"
      write /etc/db.conf (line 1)
      start db (line 4)
    pass 3
      nothing to do

    Settled in 3 passes.

    # The resulting machine
    file /etc/db.conf = new
    service db running

    """
  expect run_on(wanted, found) == CommandResult { stdout }
}

test "each pass allows the largest number of retries afresh" with scenarios {
  wanted = """
    setting proxy absent
      retries 1
    service mail running
      requires setting proxy
    setting proxy absent
      retries 2
    setting timezone = UTC
      retries 10
    """
  found = """
    setting proxy = on
    fail unset proxy 4 times "locked"
    """
  stdout = """
    pass 1
      FAILED to unset proxy (line 1): "locked"
      FAILED to unset proxy (line 1): "locked"
      FAILED to unset proxy (line 1): "locked"
      blocked: start mail (line 3) needs setting proxy (line 1), which failed
      set timezone = UTC (line 7)
    pass 2
      FAILED to unset proxy (line 1): "locked"
      unset proxy (line 1)
      start mail (line 3)
    pass 3
      nothing to do

    Settled in 3 passes.

    # The resulting machine
    setting timezone = UTC
    service mail running

    """
  expect run_on(wanted, found) == CommandResult { stdout }
}

test "a failed try's leaves lines apply before the next" with scenarios {
  wanted = """
    file /var/old.log absent
      retries 1
    setting schema = 8
      retries 3
    """
  found = """
    file /run/schema.lock = 1
    file /var/old.log = x
    fail remove /var/old.log always "read-only"
    fail set schema always "old lock"
      while file /run/schema.lock = 1
      leaves file /run/schema.lock absent
    """
  stdout = """
    pass 1
      FAILED to remove /var/old.log (line 1): "read-only"
      FAILED to remove /var/old.log (line 1): "read-only"
      FAILED to set schema = 8 (line 3): "old lock"
        leaves file /run/schema.lock absent
      set schema = 8 (line 3)
    pass 2
      FAILED to remove /var/old.log (line 1): "read-only"
      FAILED to remove /var/old.log (line 1): "read-only"

    Stuck: pass 2 would repeat forever.

    # The resulting machine
    file /var/old.log = x
    setting schema = 8
    fail remove /var/old.log always "read-only"
    fail set schema always "old lock"
      while file /run/schema.lock = 1
      leaves file /run/schema.lock absent

    """
  expect run_on(wanted, found) == CommandResult { exit_code: 1, stdout }
}

test "a change isn't retried once a failed try has left it true" with scenarios {
  wanted = """
    file /etc/ntp.conf = new
      notifies service ntpd
      retries 3
    service ntpd running
    setting clock = gps
      requires file /etc/ntp.conf
    """
  found = """
    file /etc/ntp.conf = old
    service ntpd running
    fail write /etc/ntp.conf 2 times "timed out"
      leaves file /etc/ntp.conf = new
    """
  stdout = """
    pass 1
      FAILED to write /etc/ntp.conf (line 1): "timed out"
        leaves file /etc/ntp.conf = new
        notifies service ntpd, for file /etc/ntp.conf (line 1)
      restart ntpd (line 4)
      blocked: set clock = gps (line 5) needs file /etc/ntp.conf (line 1), which failed
    pass 2
      set clock = gps (line 5)
    pass 3
      nothing to do

    Settled in 3 passes.

    # The resulting machine
    file /etc/ntp.conf = new
    setting clock = gps
    service ntpd running
    fail write /etc/ntp.conf once "timed out"
      leaves file /etc/ntp.conf = new

    """
  expect run_on(wanted, found) == CommandResult { stdout }
}

test "a change isn't retried once a failed try has undone what it requires" with scenarios {
  wanted = """
    setting disk = writable
    file /etc/hosts = new
      requires setting disk
      retries 3
    """
  found = """
    setting disk = writable
    fail write /etc/hosts once "disk error"
      leaves setting disk = read-only
    """
  stdout = """
    pass 1
      FAILED to write /etc/hosts (line 2): "disk error"
        leaves setting disk = read-only
    pass 2
      set disk = writable (line 1)
      write /etc/hosts (line 2)
    pass 3
      nothing to do

    Settled in 3 passes.

    # The resulting machine
    file /etc/hosts = new
    setting disk = writable

    """
  expect run_on(wanted, found) == CommandResult { stdout }
}

test "a change isn't retried once a failed try has brought up a service it pauses" with scenarios {
  wanted = "file /etc/db.conf = new\n  pauses service db\n  retries 2\nservice db running"
  found = "service db running\nfail write /etc/db.conf once\n  leaves service db running"
  stdout = """
    pass 1
      stop db, for file /etc/db.conf (line 1)
      FAILED to write /etc/db.conf (line 1)
        leaves service db running
    pass 2
      stop db, for file /etc/db.conf (line 1)
      write /etc/db.conf (line 1)
      start db (line 4)
    pass 3
      nothing to do

    Settled in 3 passes.

    # The resulting machine
    file /etc/db.conf = new
    service db running

    """
  expect run_on(wanted, found) == CommandResult { stdout }
}

test "a pause waits for what its service's declared stop requires" with scenarios {
  wanted = """
    file /data absent
      pauses service db
    file /backup = 1
    service db stopped
      requires file /backup
    setting host = base
    """
  found = """
    file /data = x
    service db running
    fail write /backup once "disk full"
    """
  stdout = """
    pass 1
      FAILED to write /backup (line 3): "disk full"
      blocked: remove /data (line 1) needs file /backup (line 3), which failed
      blocked: stop db (line 4) needs file /backup (line 3), which failed
      set host = base (line 6)
    pass 2
      write /backup (line 3)
      stop db, for file /data (line 1)
      remove /data (line 1)
    pass 3
      nothing to do

    Settled in 3 passes.

    # The resulting machine
    file /backup = 1
    setting host = base
    service db stopped

    """
  expect run_on(wanted, found) == CommandResult { stdout }
}

test "a circle through a declared stop is refused" with scenarios {
  wanted = """
    file /data absent
      pauses service db
    file /backup = 1
      requires file /data
    service db stopped
      requires file /backup
    """
  found = "file /data = x\nservice db running\n"
  stderr = """
    settle: wanted:1: these wait for each other in a circle, so none can go first
      line 1: file /data pauses service db, whose stop requires file /backup
      line 3: file /backup requires file /data

    """
  expect run_on(wanted, found) == CommandResult { exit_code: 2, stderr }
}

test "a service isn't restarted on a file that it can't start on" with scenarios {
  wanted = """
    file /c = bad
      notifies service web
    service web running
    service proxy running
      requires service web
    """
  found = """
    file /c = good
    service web running
    fail start web always "bad config"
      while file /c = bad
    """
  stdout = """
    pass 1
      write /c (line 1)
        notifies service web
      FAILED to restart web (line 3): "bad config"
      blocked: start proxy (line 4) needs service web (line 3), which failed
    pass 2
      FAILED to restart web (line 3): "bad config"
      blocked: start proxy (line 4) needs service web (line 3), which failed

    Stuck: pass 2 would repeat forever.

    # The resulting machine
    file /c = bad
    service web stale
    fail start web always "bad config"
      while file /c = bad

    """
  expect run_on(wanted, found) == CommandResult { exit_code: 1, stdout }
}

test "a restart uses up its own failure, and then has the start's script" with scenarios {
  wanted = "service web running\n"
  found = """
    setting cache = warm
    service web stale
    fail start web once "port in use"
    fail restart web once "busy"
    after start web
      leaves setting cache = cold
    """
  stdout = """
    pass 1
      FAILED to restart web (line 1): "busy"
    pass 2
      FAILED to restart web (line 1): "port in use"
    pass 3
      restart web (line 1)
        leaves setting cache = cold
    pass 4
      nothing to do

    Settled in 4 passes.

    # The resulting machine
    setting cache = cold
    service web running
    after start web
      leaves setting cache = cold

    """
  expect run_on(wanted, found) == CommandResult { stdout }
}

test "a misspelled condition gets a warning, and an item that's listed as absent doesn't"
    with scenarios {
  wanted = "file /c = 1\nservice db running\n"
  found = """
    service db running
    fail write /c always "locked"
      while service bd running
      while file /lock = 1
    file /lock absent
    """
  stdout = """
    pass 1
      write /c (line 1)
    pass 2
      nothing to do

    Settled in 2 passes.

    # The resulting machine
    file /c = 1
    service db running
    fail write /c always "locked"
      while service bd running
      while file /lock = 1

    """
  stderr = "settle: found:3: warning: service bd is neither declared nor on the machine\n"
  expect run_on(wanted, found) == CommandResult { stdout, stderr }
}

test "a condition on a file's text covers a file that has it as its one line" with scenarios {
  wanted = """
    file /c
      | bad
    service web running
      requires file /c
    service app running
    """
  found = """
    file /licence
      | valid
    fail start app always
      unless file /licence = valid
    fail start web always
      while file /c = bad
    """
  stdout = """
    pass 1
      write /c (line 1)
      FAILED to start web (line 3)
      start app (line 5)
    pass 2
      FAILED to start web (line 3)

    Stuck: pass 2 would repeat forever.

    # The resulting machine
    file /c
      | bad
    file /licence
      | valid
    service app running
    fail start app always
      unless file /licence = valid
    fail start web always
      while file /c = bad

    """
  expect run_on(wanted, found) == CommandResult { exit_code: 1, stdout }
}

const tight_comment = "put a space after the `#`, or put the text in quotes or after `|`"

test "a # doesn't drop the end of a value" with scenarios {
  wanted = """
    #Rooms
    setting hut = Hut#1 # the old one
    setting store = "Store #3" #
    setting room = Lab #2
    """
  found = ""
  stderr = "settle: wanted:4: {tight_comment}\n"
  expect run_on(wanted, found) == CommandResult { exit_code: 2, stderr }
}

test "a # doesn't drop a line of a file that lacks its |" with scenarios {
  wanted = "setting host = base\n"
  found = """
    file /bin/a
      | #!/bin/sh
    file /bin/b
      #!/bin/sh
      | echo hello
    """
  stderr = "settle: found:4: {tight_comment}\n"
  expect run_on(wanted, found) == CommandResult { exit_code: 2, stderr }
}
