// Trying a failed change again in its turn.
import server/scenarios { CommandResult }
import ./helpers { run_on }

test "a change that's retried shares its restart with the others" with scenarios {
  wanted = """
    file /etc/web.key = new
      notifies service web
    file /etc/web.crt = new
      notifies service web
      retries 2
    service web running
    """
  found = """
    file /etc/web.crt = old
    file /etc/web.key = old
    service web running
    fail write /etc/web.crt once "timed out"
    """
  stdout = """
    pass 1
      write /etc/web.key (line 1)
        notifies service web
      FAILED to write /etc/web.crt (line 3): "timed out"
      write /etc/web.crt (line 3)
        notifies service web
      restart web (line 6)
    pass 2
      nothing to do

    Settled in 2 passes.

    # The resulting machine
    file /etc/web.crt = new
    file /etc/web.key = new
    service web running

    """
  expect run_on(wanted, found) == CommandResult { stdout }
}

test "a change's retries share one pause, and a failed stop isn't retried" with scenarios {
  wanted = """
    file /etc/db.conf = new
      pauses service db
      retries 2
    service db running
      requires file /etc/db.conf
    """
  found = """
    file /etc/db.conf = old
    service db running
    fail write /etc/db.conf 2 times "timed out"
    fail stop db once "busy"
    """
  stdout = """
    pass 1
      FAILED to stop db, for file /etc/db.conf (line 1): "busy"
    pass 2
      stop db, for file /etc/db.conf (line 1)
      FAILED to write /etc/db.conf (line 1): "timed out"
      FAILED to write /etc/db.conf (line 1): "timed out"
      write /etc/db.conf (line 1)
      start db (line 4)
    pass 3
      nothing to do

    Settled in 3 passes.

    # The resulting machine
    file /etc/db.conf = new
    service db running

    """
  expect run_on(wanted, found) == CommandResult { stdout }
}

test "each pass allows the largest number of retries afresh" with scenarios {
  wanted = """
    setting proxy absent
      retries 1
    service mail running
      requires setting proxy
    setting proxy absent
      retries 2
    setting timezone = UTC
      retries 10
    """
  found = """
    setting proxy = on
    fail unset proxy 4 times "locked"
    """
  stdout = """
    pass 1
      FAILED to unset proxy (line 1): "locked"
      FAILED to unset proxy (line 1): "locked"
      FAILED to unset proxy (line 1): "locked"
      blocked: start mail (line 3) needs setting proxy (line 1), which failed
      set timezone = UTC (line 7)
    pass 2
      FAILED to unset proxy (line 1): "locked"
      unset proxy (line 1)
      start mail (line 3)
    pass 3
      nothing to do

    Settled in 3 passes.

    # The resulting machine
    setting timezone = UTC
    service mail running

    """
  expect run_on(wanted, found) == CommandResult { stdout }
}

test "a failed try's leaves lines apply before the next" with scenarios {
  wanted = """
    file /var/old.log absent
      retries 1
    setting schema = 8
      retries 3
    """
  found = """
    file /run/schema.lock = 1
    file /var/old.log = x
    fail remove /var/old.log always "read-only"
    fail set schema always "old lock"
      while file /run/schema.lock = 1
      leaves file /run/schema.lock absent
    """
  stdout = """
    pass 1
      FAILED to remove /var/old.log (line 1): "read-only"
      FAILED to remove /var/old.log (line 1): "read-only"
      FAILED to set schema = 8 (line 3): "old lock"
        leaves file /run/schema.lock absent
      set schema = 8 (line 3)
    pass 2
      FAILED to remove /var/old.log (line 1): "read-only"
      FAILED to remove /var/old.log (line 1): "read-only"

    Stuck: pass 2 would repeat forever.

    # The resulting machine
    file /var/old.log = x
    setting schema = 8
    fail remove /var/old.log always "read-only"
    fail set schema always "old lock"
      while file /run/schema.lock = 1
      leaves file /run/schema.lock absent

    """
  expect run_on(wanted, found) == CommandResult { exit_code: 1, stdout }
}

test "a change isn't retried once a failed try has left it true" with scenarios {
  wanted = """
    file /etc/ntp.conf = new
      notifies service ntpd
      retries 3
    service ntpd running
    setting clock = gps
      requires file /etc/ntp.conf
    """
  found = """
    file /etc/ntp.conf = old
    service ntpd running
    fail write /etc/ntp.conf 2 times "timed out"
      leaves file /etc/ntp.conf = new
    """
  stdout = """
    pass 1
      FAILED to write /etc/ntp.conf (line 1): "timed out"
        leaves file /etc/ntp.conf = new
        notifies service ntpd, for file /etc/ntp.conf (line 1)
      restart ntpd (line 4)
      blocked: set clock = gps (line 5) needs file /etc/ntp.conf (line 1), which failed
    pass 2
      set clock = gps (line 5)
    pass 3
      nothing to do

    Settled in 3 passes.

    # The resulting machine
    file /etc/ntp.conf = new
    setting clock = gps
    service ntpd running
    fail write /etc/ntp.conf once "timed out"
      leaves file /etc/ntp.conf = new

    """
  expect run_on(wanted, found) == CommandResult { stdout }
}

test "a change isn't retried once a failed try has undone what it requires" with scenarios {
  wanted = """
    setting disk = writable
    file /etc/hosts = new
      requires setting disk
      retries 3
    """
  found = """
    setting disk = writable
    fail write /etc/hosts once "disk error"
      leaves setting disk = read-only
    """
  stdout = """
    pass 1
      FAILED to write /etc/hosts (line 2): "disk error"
        leaves setting disk = read-only
    pass 2
      set disk = writable (line 1)
      write /etc/hosts (line 2)
    pass 3
      nothing to do

    Settled in 3 passes.

    # The resulting machine
    file /etc/hosts = new
    setting disk = writable

    """
  expect run_on(wanted, found) == CommandResult { stdout }
}

test "a change isn't retried once a failed try has brought up a service it pauses" with scenarios {
  wanted = "file /etc/db.conf = new\n  pauses service db\n  retries 2\nservice db running"
  found = "service db running\nfail write /etc/db.conf once\n  leaves service db running"
  stdout = """
    pass 1
      stop db, for file /etc/db.conf (line 1)
      FAILED to write /etc/db.conf (line 1)
        leaves service db running
    pass 2
      stop db, for file /etc/db.conf (line 1)
      write /etc/db.conf (line 1)
      start db (line 4)
    pass 3
      nothing to do

    Settled in 3 passes.

    # The resulting machine
    file /etc/db.conf = new
    service db running

    """
  expect run_on(wanted, found) == CommandResult { stdout }
}
