// These tests run the real main on a simulated computer.
import server/scenarios { CommandResult, run_command }

fn with_files(wanted: Str, found: Str, scene: fn()) {
  files: [(Str, [u8])] = [("wanted", wanted), ("found", found)]
  scenarios.run(main, autostart: false, files: files, scene)
}

test "it prints the repairs in order, and then the machine" with scenarios {
  wanted = """
    service ntpd running
      requires file /etc/ntp.conf
    file /etc/ntp.conf
      | server gps
    setting zone = "South Pole"
    setting proxy absent
    file /tmp/old absent
    service games stopped
    setting keys = us
    """
  found = """
    file /tmp/old = x
    setting proxy = on
    setting keys = us
    setting undeclared = kept
    service games running
    """
  stdout = """
    pass 1
      write /etc/ntp.conf (line 3)
      start ntpd (line 1)
      set zone = "South Pole" (line 5)
      unset proxy (line 6)
      remove /tmp/old (line 7)
      stop games (line 8)

    # The resulting machine
    file /etc/ntp.conf
      | server gps
    setting keys = us
    setting undeclared = kept
    setting zone = "South Pole"
    service games stopped
    service ntpd running

    """
  with_files(wanted, found, () => {
    expect run_command("wanted found") == CommandResult { stdout }
  })
}

test "a mistake names its file and line, and nothing is run" with scenarios {
  with_files("setting a = 1\n  requires setting b", "\n\nservice a", () => {
    expect run_command("wanted found")
      == CommandResult { exit_code: 2, stderr: "settle: wanted:2: setting b isn't declared\n" }
    expect run_command("none found")
      == CommandResult { exit_code: 2, stderr: "settle: none: no such file or folder\n" }
    expect run_command("wanted").exit_code == 2
  })
}

test "so does a mistake in the machine" with scenarios {
  stderr = "settle: found:3: expected `service NAME running` or `service NAME stopped`\n"
  with_files("", "\n\nservice a", () => {
    expect run_command("wanted found") == CommandResult { exit_code: 2, stderr }
  })
}
