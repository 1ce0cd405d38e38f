// Plain repairs, and the scripted failures that hold them up.
import server/scenarios { CommandResult }
import ./helpers { run_on }

test "a run prints the repairs in order, and then the machine" with scenarios {
  wanted = """
    service ntpd running
      requires file /etc/ntp.conf
    file /etc/ntp.conf
      | server gps
    setting zone = "South Pole"
    setting proxy absent
    file /tmp/old absent
    service games stopped
    setting keys = us
    """
  found = """
    file /tmp/old = x
    setting proxy = on
    setting keys = us
    setting undeclared = kept
    service games running
    """
  stdout = """
    pass 1
      write /etc/ntp.conf (line 3)
      start ntpd (line 1)
      set zone = "South Pole" (line 5)
      unset proxy (line 6)
      remove /tmp/old (line 7)
      stop games (line 8)
    pass 2
      nothing to do

    Settled in 2 passes.

    # The resulting machine
    file /etc/ntp.conf
      | server gps
    setting keys = us
    setting undeclared = kept
    setting zone = "South Pole"
    service games stopped
    service ntpd running

    """
  expect run_on(wanted, found) == CommandResult { stdout }
}

test "a failure that lasts leaves the machine stuck, with its effects" with scenarios {
  wanted = """
    service uplink running
    service mail running
      requires service uplink
    setting zone = UTC
      notifies service ntpd
    service ntpd running
    """
  found = """
    service ntpd running
    fail start uplink always "dish is iced over"
      leaves setting dish = jammed
    fail restart ntpd once
    """
  stdout = """
    pass 1
      FAILED to start uplink (line 1): "dish is iced over"
        leaves setting dish = jammed
      blocked: start mail (line 2) needs service uplink (line 1), which failed
      set zone = UTC (line 4)
        notifies service ntpd
      FAILED to restart ntpd (line 6)
    pass 2
      FAILED to start uplink (line 1): "dish is iced over"
        leaves setting dish = jammed
      blocked: start mail (line 2) needs service uplink (line 1), which failed
      restart ntpd (line 6)
    pass 3
      FAILED to start uplink (line 1): "dish is iced over"
        leaves setting dish = jammed
      blocked: start mail (line 2) needs service uplink (line 1), which failed

    Stuck: pass 3 would repeat forever.

    # The resulting machine
    setting dish = jammed
    setting zone = UTC
    service ntpd running
    fail start uplink always "dish is iced over"
      leaves setting dish = jammed

    """
  stderr = "settle: found:3: warning: setting dish is neither declared nor on the machine\n"
  expect run_on(wanted, found) == CommandResult { exit_code: 1, stdout, stderr }
}

test "a failure can depend on the machine's state" with scenarios {
  wanted = """
    file /etc/db.conf = new
      notifies service db
    service db running
    service app running
    setting licence = valid
    """
  found = """
    file /etc/db.conf = old
    service db stale
    fail write /etc/db.conf always "locked"
      while service db running
    fail start app 3 times "no licence"
      unless service db running
      unless setting licence = valid
      leaves file /var/app.crash = core
    """
  stdout = """
    pass 1
      FAILED to write /etc/db.conf (line 1): "locked"
      restart db (line 3)
      FAILED to start app (line 4): "no licence"
        leaves file /var/app.crash = core
      set licence = valid (line 5)
    pass 2
      FAILED to write /etc/db.conf (line 1): "locked"
      start app (line 4)
    pass 3
      FAILED to write /etc/db.conf (line 1): "locked"

    Stuck: pass 3 would repeat forever.

    # The resulting machine
    file /etc/db.conf = old
    file /var/app.crash = core
    setting licence = valid
    service app running
    service db running
    fail write /etc/db.conf always "locked"
      while service db running
    fail start app 2 times "no licence"
      unless service db running
      unless setting licence = valid
      leaves file /var/app.crash = core

    """
  stderr = "settle: found:8: warning: file /var/app.crash is neither declared nor on the machine\n"
  expect run_on(wanted, found) == CommandResult { exit_code: 1, stdout, stderr }
}

test "a condition on a file's text covers a file that has it as its one line" with scenarios {
  wanted = """
    file /c
      | bad
    service web running
      requires file /c
    service app running
    """
  found = """
    file /licence
      | valid
    fail start app always
      unless file /licence = valid
    fail start web always
      while file /c = bad
    """
  stdout = """
    pass 1
      write /c (line 1)
      FAILED to start web (line 3)
      start app (line 5)
    pass 2
      FAILED to start web (line 3)

    Stuck: pass 2 would repeat forever.

    # The resulting machine
    file /c
      | bad
    file /licence
      | valid
    service app running
    fail start app always
      unless file /licence = valid
    fail start web always
      while file /c = bad

    """
  expect run_on(wanted, found) == CommandResult { exit_code: 1, stdout }
}
