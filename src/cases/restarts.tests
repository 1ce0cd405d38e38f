// The notices that call for a restart, and the script that a restart uses.
import server/scenarios { CommandResult }
import ./helpers { run_on }

test "a failed write that leaves the wanted text calls for its restart" with scenarios {
  wanted = """
    file /etc/ntp.conf = new
      notifies service ntpd
    service ntpd running
    """
  found = """
    file /etc/ntp.conf = old
    service ntpd running
    fail write /etc/ntp.conf once "timed out"
      leaves file /etc/ntp.conf = new
    """
  stdout = """
    pass 1
      FAILED to write /etc/ntp.conf (line 1): "timed out"
        leaves file /etc/ntp.conf = new
        notifies service ntpd, for file /etc/ntp.conf (line 1)
      restart ntpd (line 3)
    pass 2
      nothing to do

    Settled in 2 passes.

    # The resulting machine
    file /etc/ntp.conf = new
    service ntpd running

    """
  expect run_on(wanted, found) == CommandResult { stdout }
}

test "what a side effect makes true sends its notices, after the repair's own" with scenarios {
  wanted = """
    service dhcp running
      notifies service syslog
    file /etc/ntp.conf = new
      notifies service ntpd
    setting timezone = UTC
      notifies service ntpd
    setting host = base
      notifies service ntpd
    service ntpd running
    service syslog running
    """
  found = """
    file /etc/ntp.conf = old
    setting host = base
    service ntpd running
    service syslog running
    after start dhcp
      leaves setting timezone = UTC
      leaves setting host = base
      leaves file /etc/ntp.conf = new
    """
  stdout = """
    pass 1
      start dhcp (line 1)
        leaves setting timezone = UTC
        leaves setting host = base
        leaves file /etc/ntp.conf = new
        notifies service syslog
        notifies service ntpd, for file /etc/ntp.conf (line 3)
        notifies service ntpd, for setting timezone (line 5)
      restart ntpd (line 9)
      restart syslog (line 10)
    pass 2
      nothing to do

    Settled in 2 passes.

    # The resulting machine
    file /etc/ntp.conf = new
    setting host = base
    setting timezone = UTC
    service dhcp running
    service ntpd running
    service syslog running
    after start dhcp
      leaves setting timezone = UTC
      leaves setting host = base
      leaves file /etc/ntp.conf = new

    """
  expect run_on(wanted, found) == CommandResult { stdout }
}

test "a service that's notified after its turn restarts in the next pass" with scenarios {
  wanted = """
    file /etc/ntp.conf = new
      notifies service ntpd
    setting timezone = UTC
      notifies service ntpd
    service ntpd running
    service dhcp running
    """
  found = """
    file /etc/ntp.conf = old
    service ntpd running
    fail write /etc/ntp.conf always
    after start dhcp
      leaves file /etc/ntp.conf = new
    """
  stdout = """
    pass 1
      FAILED to write /etc/ntp.conf (line 1)
      set timezone = UTC (line 3)
        notifies service ntpd
      restart ntpd (line 5)
      start dhcp (line 6)
        leaves file /etc/ntp.conf = new
        notifies service ntpd, for file /etc/ntp.conf (line 1)
    pass 2
      restart ntpd (line 5)
    pass 3
      nothing to do

    Settled in 3 passes.

    # The resulting machine
    file /etc/ntp.conf = new
    setting timezone = UTC
    service dhcp running
    service ntpd running
    fail write /etc/ntp.conf always
    after start dhcp
      leaves file /etc/ntp.conf = new

    """
  expect run_on(wanted, found) == CommandResult { stdout }
}

test "a service isn't restarted on a file that it can't start on" with scenarios {
  wanted = """
    file /c = bad
      notifies service web
    service web running
    service proxy running
      requires service web
    """
  found = """
    file /c = good
    service web running
    fail start web always "bad config"
      while file /c = bad
    """
  stdout = """
    pass 1
      write /c (line 1)
        notifies service web
      FAILED to restart web (line 3): "bad config"
      blocked: start proxy (line 4) needs service web (line 3), which failed
    pass 2
      FAILED to restart web (line 3): "bad config"
      blocked: start proxy (line 4) needs service web (line 3), which failed

    Stuck: pass 2 would repeat forever.

    # The resulting machine
    file /c = bad
    service web stale
    fail start web always "bad config"
      while file /c = bad

    """
  expect run_on(wanted, found) == CommandResult { exit_code: 1, stdout }
}

test "a restart uses up its own failure, and then has the start's script" with scenarios {
  wanted = "service web running\n"
  found = """
    setting cache = warm
    service web stale
    fail start web once "port in use"
    fail restart web once "busy"
    after start web
      leaves setting cache = cold
    """
  stdout = """
    pass 1
      FAILED to restart web (line 1): "busy"
    pass 2
      FAILED to restart web (line 1): "port in use"
    pass 3
      restart web (line 1)
        leaves setting cache = cold
    pass 4
      nothing to do

    Settled in 4 passes.

    # The resulting machine
    setting cache = cold
    service web running
    after start web
      leaves setting cache = cold

    """
  expect run_on(wanted, found) == CommandResult { stdout }
}

test "a restart's own script is used instead of the start's, even if it does nothing"
    with scenarios {
  wanted = "service web running"
  found = """
    setting cache = warm
    service web stale
    fail start web always "port in use"
    fail restart web once
      while setting cache = cold
    after start web
      leaves setting cache = cold
    after restart web
    """
  stdout = """
    pass 1
      restart web (line 1)
    pass 2
      nothing to do

    Settled in 2 passes.

    # The resulting machine
    setting cache = warm
    service web running
    fail start web always "port in use"
    fail restart web once
      while setting cache = cold
    after start web
      leaves setting cache = cold
    after restart web

    """
  expect run_on(wanted, found) == CommandResult { stdout }
}
