// Stopping a service for a change.
import server/scenarios { CommandResult }
import ./helpers { run_on }

test "several changes that pause a service share one stop and one start" with scenarios {
  wanted = """
    service db running
    setting timezone = UTC
      notifies service db
    file /etc/db.conf = new
      pauses service db
    file /var/db/old.idx absent
      pauses service db
    setting theme = dark
      pauses service app
    service app running
      requires service db
    """
  found = """
    file /etc/db.conf = old
    file /var/db/old.idx = x
    setting theme = dark
    service app running
    service db running
    fail write /etc/db.conf always "locked"
      while service db running
    """
  stdout = """
    pass 1
      set timezone = UTC (line 2)
        notifies service db
      stop db, for file /etc/db.conf (line 4)
      write /etc/db.conf (line 4)
      remove /var/db/old.idx (line 6)
      start db (line 1)
    pass 2
      nothing to do

    Settled in 2 passes.

    # The resulting machine
    file /etc/db.conf = new
    setting theme = dark
    setting timezone = UTC
    service app running
    service db running
    fail write /etc/db.conf always "locked"
      while service db running

    """
  expect run_on(wanted, found) == CommandResult { stdout }
}

test "a failed stop fails the change, and blocks what requires it" with scenarios {
  wanted = """
    file /etc/db.conf = new
      pauses service app
      pauses service db
    setting schema = 2
      requires file /etc/db.conf
      pauses service backup
    service db running
    service app running
    service backup running
    """
  found = """
    file /etc/db.conf = old
    service app running
    service backup running
    service db running
    fail stop db once "busy"
    """
  stdout = """
    pass 1
      stop app, for file /etc/db.conf (line 1)
      FAILED to stop db, for file /etc/db.conf (line 1): "busy"
      blocked: set schema = 2 (line 4) needs file /etc/db.conf (line 1), which failed
      start app (line 8)
    pass 2
      stop app, for file /etc/db.conf (line 1)
      stop db, for file /etc/db.conf (line 1)
      write /etc/db.conf (line 1)
      stop backup, for setting schema (line 4)
      set schema = 2 (line 4)
      start db (line 7)
      start app (line 8)
      start backup (line 9)
    pass 3
      nothing to do

    Settled in 3 passes.

    # The resulting machine
    file /etc/db.conf = new
    setting schema = 2
    service app running
    service backup running
    service db running

    """
  expect run_on(wanted, found) == CommandResult { stdout }
}

test "what a stop makes true sends its notices, and needs no more stops" with scenarios {
  wanted = """
    file /run/db.lock absent
      notifies service monitor
      pauses service db
      pauses service app
    service db stopped
      notifies service monitor
    service app running
    service monitor running
    """
  found = """
    file /run/db.lock = 1
    service app running
    service db running
    service monitor running
    after stop db
      leaves file /run/db.lock absent
    """
  stdout = """
    pass 1
      stop db, for file /run/db.lock (line 1)
        leaves file /run/db.lock absent
        notifies service monitor, for file /run/db.lock (line 1)
        notifies service monitor, for service db (line 5)
      restart monitor (line 8)
    pass 2
      nothing to do

    Settled in 2 passes.

    # The resulting machine
    service app running
    service db stopped
    service monitor running
    after stop db
      leaves file /run/db.lock absent

    """
  expect run_on(wanted, found) == CommandResult { stdout }
}

test "a change isn't tried if a stop blocks it, or leaves the service up" with scenarios {
  wanted = """
    service nfs running
    file /etc/db.conf = new
      requires service nfs
      pauses service db
    service db running
      requires file /etc/db.conf
    setting rate = 10
      pauses service logger
    service logger running
    """
  found = """
    file /etc/db.conf = old
    service db running
    service logger running
    service nfs running
    fail set rate once
    after stop db
      leaves service nfs stopped
    after stop logger
      leaves service logger running
    """
  stdout = """
    pass 1
      stop db, for file /etc/db.conf (line 2)
        leaves service nfs stopped
      blocked: write /etc/db.conf (line 2) needs service nfs (line 1), which was undone
      blocked: start db (line 5) needs service nfs (line 1), which was undone
      stop logger, for setting rate (line 7)
        leaves service logger running
      FAILED to set rate = 10 (line 7): service logger is up
    pass 2
      start nfs (line 1)
      write /etc/db.conf (line 2)
      start db (line 5)
      stop logger, for setting rate (line 7)
        leaves service logger running
      FAILED to set rate = 10 (line 7): service logger is up
    pass 3
      stop logger, for setting rate (line 7)
        leaves service logger running
      FAILED to set rate = 10 (line 7): service logger is up

    Stuck: pass 3 would repeat forever.

    # The resulting machine
    file /etc/db.conf = new
    service db running
    service logger running
    service nfs running
    fail set rate once
    after stop db
      leaves service nfs stopped
    after stop logger
      leaves service logger running

    """
  expect run_on(wanted, found) == CommandResult { exit_code: 1, stdout }
}

test "a pause waits for what its service's declared stop requires" with scenarios {
  wanted = """
    file /data absent
      pauses service db
    file /backup = 1
    service db stopped
      requires file /backup
    setting host = base
    """
  found = """
    file /data = x
    service db running
    fail write /backup once "disk full"
    """
  stdout = """
    pass 1
      FAILED to write /backup (line 3): "disk full"
      blocked: remove /data (line 1) needs file /backup (line 3), which failed
      blocked: stop db (line 4) needs file /backup (line 3), which failed
      set host = base (line 6)
    pass 2
      write /backup (line 3)
      stop db, for file /data (line 1)
      remove /data (line 1)
    pass 3
      nothing to do

    Settled in 3 passes.

    # The resulting machine
    file /backup = 1
    setting host = base
    service db stopped

    """
  expect run_on(wanted, found) == CommandResult { stdout }
}

test "a pause stops a service whose start is then blocked, and it stays down" with scenarios {
  wanted = """
    file /etc/db.conf = new
      pauses service db
    service disk running
    service db running
      requires service disk
    """
  found = """
    service db running
    fail start disk always "no power"
    """
  stdout = """
    pass 1
      stop db, for file /etc/db.conf (line 1)
      write /etc/db.conf (line 1)
      FAILED to start disk (line 3): "no power"
      blocked: start db (line 4) needs service disk (line 3), which failed
    pass 2
      FAILED to start disk (line 3): "no power"
      blocked: start db (line 4) needs service disk (line 3), which failed

    Stuck: pass 2 would repeat forever.

    # The resulting machine
    file /etc/db.conf = new
    service db stopped
    fail start disk always "no power"

    """
  expect run_on(wanted, found) == CommandResult { exit_code: 1, stdout }
}
