// Names in a machine's script that may be misspelled.
import server/scenarios { CommandResult, run_command, write_file }
import ./helpers { run_on, with_files }

test "a misspelled failure gets a warning, and the run goes on" with scenarios {
  stderr = "settle: found:1: warning: service uplnk isn't declared, so this never fires\n"
  stdout = """
    pass 1
      start uplink (line 1)
    pass 2
      nothing to do

    Settled in 2 passes.

    # The resulting machine
    service uplink running
    fail start uplnk always

    """
  expect run_on("service uplink running\n", "fail start uplnk always\n")
    == CommandResult { stdout, stderr }
}

test "a warning goes by kind as well as name, and quotes a name as a mistake does" with scenarios {
  found = "after start a\n  leaves setting b = 1\nfail unset a once\nfail set \"a\\n\" once"
  stderr = """
    settle: found:1: warning: service a isn't declared, so this never fires
    settle: found:2: warning: setting b is neither declared nor on the machine
    settle: found:4: warning: setting "a\\n" isn't declared, so this never fires

    """
  with_files("setting a = 1", found, () => {
    expect run_command("wanted found").stderr == stderr

    write_file("found", "{found}\nuser a")
    expect run_command("wanted found").stderr
      == "settle: found:5: expected file, setting, service, fail or after\n"
  })
}

test "a misspelled condition gets a warning, and an item that's listed as absent doesn't"
    with scenarios {
  wanted = "file /c = 1\nservice db running\n"
  found = """
    service db running
    fail write /c always "locked"
      while service bd running
      while file /lock = 1
    file /lock absent
    """
  stdout = """
    pass 1
      write /c (line 1)
    pass 2
      nothing to do

    Settled in 2 passes.

    # The resulting machine
    file /c = 1
    service db running
    fail write /c always "locked"
      while service bd running
      while file /lock = 1

    """
  stderr = "settle: found:3: warning: service bd is neither declared nor on the machine\n"
  expect run_on(wanted, found) == CommandResult { stdout, stderr }
}
