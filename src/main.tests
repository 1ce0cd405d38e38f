// These tests run the real main on a simulated computer.
import server/scenarios { CommandResult, run_command }

fn with_files(wanted: Str, found: Str, scene: fn()) {
  files: [(Str, [u8])] = [("wanted", wanted), ("found", found)]
  scenarios.run(main, autostart: false, files: files, scene)
}

test "it prints the repairs in order, and then the machine" with scenarios {
  wanted = """
    service ntpd running
      requires file /etc/ntp.conf
    file /etc/ntp.conf
      | server gps
    setting zone = "South Pole"
    setting proxy absent
    file /tmp/old absent
    service games stopped
    setting keys = us
    """
  found = """
    file /tmp/old = x
    setting proxy = on
    setting keys = us
    setting undeclared = kept
    service games running
    """
  stdout = """
    pass 1
      write /etc/ntp.conf (line 3)
      start ntpd (line 1)
      set zone = "South Pole" (line 5)
      unset proxy (line 6)
      remove /tmp/old (line 7)
      stop games (line 8)
    pass 2
      nothing to do

    Settled in 2 passes.

    # The resulting machine
    file /etc/ntp.conf
      | server gps
    setting keys = us
    setting undeclared = kept
    setting zone = "South Pole"
    service games stopped
    service ntpd running

    """
  with_files(wanted, found, () => {
    expect run_command("wanted found") == CommandResult { stdout }
  })
}

test "a mistake names its file and line, and nothing is run" with scenarios {
  with_files("setting a = 1\n  requires setting b", "\n\nservice a", () => {
    expect run_command("wanted found")
      == CommandResult { exit_code: 2, stderr: "settle: wanted:2: setting b isn't declared\n" }
    expect run_command("none found")
      == CommandResult { exit_code: 2, stderr: "settle: none: no such file or folder\n" }
    expect run_command("wanted").exit_code == 2
  })
}

test "so does a mistake in the machine" with scenarios {
  stderr = "settle: found:3: expected `service NAME running` or `service NAME stopped`\n"
  with_files("", "\n\nservice a", () => {
    expect run_command("wanted found") == CommandResult { exit_code: 2, stderr }
  })
}

test "a failure that lasts leaves the machine stuck, with its effects" with scenarios {
  wanted = """
    service uplink running
    service mail running
      requires service uplink
    setting zone = UTC
      notifies service ntpd
    service ntpd running
    """
  found = """
    service ntpd running
    fail start uplink always "dish is iced over"
      leaves setting dish = jammed
    fail restart ntpd once
    """
  stdout = """
    pass 1
      FAILED to start uplink (line 1): "dish is iced over"
        leaves setting dish = jammed
      blocked: start mail (line 2) needs service uplink (line 1), which failed
      set zone = UTC (line 4)
        notifies service ntpd
      FAILED to restart ntpd (line 6)
    pass 2
      FAILED to start uplink (line 1): "dish is iced over"
        leaves setting dish = jammed
      blocked: start mail (line 2) needs service uplink (line 1), which failed
      restart ntpd (line 6)
    pass 3
      FAILED to start uplink (line 1): "dish is iced over"
        leaves setting dish = jammed
      blocked: start mail (line 2) needs service uplink (line 1), which failed

    Stuck: pass 3 would repeat forever.

    # The resulting machine
    setting dish = jammed
    setting zone = UTC
    service ntpd running
    fail start uplink always "dish is iced over"
      leaves setting dish = jammed

    """
  with_files(wanted, found, () => {
    expect run_command("wanted found") == CommandResult { exit_code: 1, stdout }
  })
}

test "declarations that keep undoing each other are exposed" with scenarios {
  wanted = """
    file /etc/resolv.conf = local
      notifies service dhcp
    service dhcp running
    setting heat = on
    setting heat = off
    service fan running
      requires setting heat
    """
  found = """
    service dhcp running
    setting heat = off
    file /etc/resolv.conf = remote
    after restart dhcp
      leaves file /etc/resolv.conf = remote
    """
  stdout = """
    pass 1
      write /etc/resolv.conf (line 1)
        notifies service dhcp
      restart dhcp (line 3)
        leaves file /etc/resolv.conf = remote
      set heat = on (line 4)
      set heat = off (line 5)
      blocked: start fan (line 6) needs setting heat (line 4), which was undone

    Never settles: pass 1 would repeat forever.
      file /etc/resolv.conf (line 1) keeps being undone
        by service dhcp (line 3), whose restart leaves file /etc/resolv.conf = remote
      service dhcp (line 3) keeps being undone
        by file /etc/resolv.conf (line 1), which calls for another restart
      setting heat (line 4) keeps being undone
        by setting heat (line 5), which wants setting heat = off
      setting heat (line 5) keeps being undone
        by setting heat (line 4), which wants setting heat = on

    # The resulting machine
    file /etc/resolv.conf = remote
    setting heat = off
    service dhcp running
    after restart dhcp
      leaves file /etc/resolv.conf = remote

    """
  with_files(wanted, found, () => {
    expect run_command("wanted found") == CommandResult { exit_code: 3, stdout }
  })
}
