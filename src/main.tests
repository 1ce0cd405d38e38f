// The command's options, and the machine that it saves. Its other tests are in cases/.
import server/scenarios {
  CommandResult, check_all_or_nothing, check_concurrent, read_file, run_command, write_file,
}
import ./cases/helpers { with_files }

const notifying = "setting a = 1\n  notifies service s\nservice s running"

test "the model changes only with --out, and a second run then does nothing" with scenarios {
  stdout = """
    pass 1
      nothing to do

    Settled in 1 pass.

    # The resulting machine
    setting a = 1
    service s running

    """
  with_files(notifying, "service s running", () => {
    first = run_command("wanted found")
    expect read_file("found") == "service s running"
    expect run_command("wanted found --out found") == first
    expect run_command("wanted found") == CommandResult { stdout }
  })
}

test "a restart that couldn't be made is still due in a later run" with scenarios {
  with_files(notifying, "service s running\nfail restart s always", () => {
    expect run_command("wanted found --out after").exit_code == 1
    expect read_file("after") == "setting a = 1\nservice s stale\nfail restart s always\n"

    write_file("mended", "setting a = 1\nservice s stale")
    expect run_command("wanted mended").stdout.starts_with("pass 1\n  restart s (line 3)\npass 2")
  })
}

test "--out never replaces the description, and says if it can't save" with scenarios {
  with_files(notifying, "", () => {
    expect run_command("wanted found --out ./wanted") == CommandResult {
      exit_code: 2,
      stderr: "settle: ./wanted: --out would overwrite the description\n",
    }

    result = run_command("wanted found --out no/such")
    expect result.exit_code == 2 and result.stderr == "settle: no/such: no such file or folder\n"
  })
}

test "whatever fails, the saved model is the old one or the new one" with scenarios {
  with_files(notifying, "service s running", () => check_all_or_nothing("wanted found --out found"))
}

test "a run that reads a model while another saves it sees all of one or the other" with scenarios {
  other = each("wanted found", "wanted wanted --out found")
  with_files("setting a = 1", "setting b = 1", () => {
    write_file("empty", "")
    check_concurrent("wanted empty --out found", other)
  })
}

test "--max-passes shows the machine partway" with scenarios {
  stdout = """
    pass 1
      FAILED to set a = 1 (line 1)

    Stopped after 1 pass, by --max-passes.

    # The resulting machine
    fail set a 2 times

    """
  with_files("setting a = 1", "fail set a 3 times", () => {
    expect run_command("wanted found --max-passes 1") == CommandResult { exit_code: 4, stdout }
    expect run_command("wanted found --max-passes 0").exit_code == 2
  })
}

test "a run goes on from a machine that was saved partway, which has lost its absent lines"
    with scenarios {
  wanted = """
    file /etc/ntp.conf = new
      notifies service ntpd
    service ntpd running
    """
  found = """
    # As found on Tuesday
    service ntpd running
    file /run/lock absent
    fail restart ntpd 2 times "busy"
    fail write /etc/ntp.conf always
      while file /run/lock = 1
    """
  partway = """
    pass 1
      write /etc/ntp.conf (line 1)
        notifies service ntpd
      FAILED to restart ntpd (line 3): "busy"

    Stopped after 1 pass, by --max-passes.

    # The resulting machine
    file /etc/ntp.conf = new
    service ntpd stale
    fail write /etc/ntp.conf always
      while file /run/lock = 1
    fail restart ntpd once "busy"

    """
  resumed = """
    pass 1
      FAILED to restart ntpd (line 3): "busy"
    pass 2
      restart ntpd (line 3)
    pass 3
      nothing to do

    Settled in 3 passes.

    # The resulting machine
    file /etc/ntp.conf = new
    service ntpd running
    fail write /etc/ntp.conf always
      while file /run/lock = 1

    """
  settled = """
    pass 1
      nothing to do

    Settled in 1 pass.

    # The resulting machine
    file /etc/ntp.conf = new
    service ntpd running
    fail write /etc/ntp.conf always
      while file /run/lock = 1

    """
  stderr = "settle: found:4: warning: file /run/lock is neither declared nor on the machine\n"
  with_files(wanted, found, () => {
    expect run_command("wanted found --max-passes 1 --out found")
      == CommandResult { exit_code: 4, stdout: partway }
    expect run_command("wanted found --out found") == CommandResult { stdout: resumed, stderr }
    expect run_command("wanted found") == CommandResult { stdout: settled, stderr }
  })
}
