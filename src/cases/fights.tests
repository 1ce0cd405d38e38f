// Runs that never settle, and who is blamed.
import server/scenarios { CommandResult }
import ./helpers { run_on }

test "declarations that keep undoing each other are exposed" with scenarios {
  wanted = """
    file /etc/resolv.conf = local
      notifies service dhcp
    service dhcp running
    setting heat = on
    setting heat = off
    service fan running
      requires setting heat
    """
  found = """
    service dhcp running
    setting heat = off
    file /etc/resolv.conf = remote
    after restart dhcp
      leaves file /etc/resolv.conf = remote
    """
  stdout = """
    pass 1
      write /etc/resolv.conf (line 1)
        notifies service dhcp
      restart dhcp (line 3)
        leaves file /etc/resolv.conf = remote
      set heat = on (line 4)
      set heat = off (line 5)
      blocked: start fan (line 6) needs setting heat (line 4), which was undone

    Never settles: pass 1 would repeat forever.
      file /etc/resolv.conf (line 1) keeps being undone
        by service dhcp (line 3), whose restart leaves file /etc/resolv.conf = remote
      service dhcp (line 3) keeps being undone
        by file /etc/resolv.conf (line 1), which calls for another restart
      setting heat (line 4) keeps being undone
        by setting heat (line 5), which wants setting heat = off
      setting heat (line 5) keeps being undone
        by setting heat (line 4), which wants setting heat = on

    # The resulting machine
    file /etc/resolv.conf = remote
    setting heat = off
    service dhcp running
    after restart dhcp
      leaves file /etc/resolv.conf = remote

    """
  expect run_on(wanted, found) == CommandResult { exit_code: 3, stdout }
}

test "a disagreement that calls for a restart in every pass is blamed for it" with scenarios {
  wanted = """
    setting heat = on
      notifies service boiler
    setting heat = off
    service boiler running
    service fan running
      requires setting heat
    """
  found = """
    setting heat = off
    service boiler running
    """
  stdout = """
    pass 1
      set heat = on (line 1)
        notifies service boiler
      set heat = off (line 3)
      restart boiler (line 4)
      blocked: start fan (line 5) needs setting heat (line 1), which was undone

    Never settles: pass 1 would repeat forever.
      setting heat (line 1) keeps being undone
        by setting heat (line 3), which wants setting heat = off
      setting heat (line 3) keeps being undone
        by setting heat (line 1), which wants setting heat = on
      service boiler (line 4) keeps being undone
        by setting heat (line 1), which calls for another restart

    # The resulting machine
    setting heat = off
    service boiler running

    """
  expect run_on(wanted, found) == CommandResult { exit_code: 3, stdout }
}

test "a restart that uses the start's script is blamed as a restart" with scenarios {
  wanted = """
    file /etc/resolv.conf = local
      notifies service dhcp
    service dhcp running
    """
  found = """
    file /etc/resolv.conf = remote
    service dhcp running
    after start dhcp
      leaves file /etc/resolv.conf = remote
    """
  stdout = """
    pass 1
      write /etc/resolv.conf (line 1)
        notifies service dhcp
      restart dhcp (line 3)
        leaves file /etc/resolv.conf = remote

    Never settles: pass 1 would repeat forever.
      file /etc/resolv.conf (line 1) keeps being undone
        by service dhcp (line 3), whose restart leaves file /etc/resolv.conf = remote
      service dhcp (line 3) keeps being undone
        by file /etc/resolv.conf (line 1), which calls for another restart

    # The resulting machine
    file /etc/resolv.conf = remote
    service dhcp running
    after start dhcp
      leaves file /etc/resolv.conf = remote

    """
  expect run_on(wanted, found) == CommandResult { exit_code: 3, stdout }
}

test "a change that takes a service down in every pass is blamed" with scenarios {
  wanted = """
    file /etc/db.conf = new
      pauses service db
    service db running
    setting mode = normal
    """
  found = """
    file /etc/db.conf = old
    setting mode = normal
    service db running
    fail write /etc/db.conf always "disk full"
    after stop db
      leaves setting mode = safe
    """
  stdout = """
    pass 1
      stop db, for file /etc/db.conf (line 1)
        leaves setting mode = safe
      FAILED to write /etc/db.conf (line 1): "disk full"
      start db (line 3)
      set mode = normal (line 4)

    Never settles: pass 1 would repeat forever.
      service db (line 3) keeps being undone
        by file /etc/db.conf (line 1), which pauses it
      setting mode (line 4) keeps being undone
        by file /etc/db.conf (line 1), whose stop of db leaves setting mode = safe

    # The resulting machine
    file /etc/db.conf = old
    setting mode = normal
    service db running
    fail write /etc/db.conf always "disk full"
    after stop db
      leaves setting mode = safe

    """
  expect run_on(wanted, found) == CommandResult { exit_code: 3, stdout }
}

test "a pause's failed stop is blamed for what it undoes, with an odd name in quotes"
    with scenarios {
  wanted = """
    setting a = 1
      pauses service "my db"
    service "my db" running
    setting mode = normal
    """
  found = """
    setting mode = normal
    service "my db" running
    fail stop "my db" always
      leaves setting mode = safe
    """
  stdout = """
    pass 1
      FAILED to stop "my db", for setting a (line 1)
        leaves setting mode = safe
      set mode = normal (line 4)

    Never settles: pass 1 would repeat forever.
      setting mode (line 4) keeps being undone
        by setting a (line 1), whose failed stop of "my db" leaves setting mode = safe

    # The resulting machine
    {found}

    """
  expect run_on(wanted, found) == CommandResult { exit_code: 3, stdout }
}
