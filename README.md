# settle

Tries a change on a text model of a machine, for when there's no spare server to try it on. You
declare the files, settings and services that should exist. `settle` repairs the model, pass after
pass, until it matches, and prints the actions in order and the resulting machine. It never touches
a real machine.

Build it with `stet build`, which writes tmp/main.

    tmp/main DESCRIPTION MACHINE [--out FILE] [--max-passes N]

`--out` saves the resulting machine, and may name MACHINE itself. Without it, no file changes.
`--max-passes` stops early, to show the machine partway.

| Exit code | Meaning |
|-|-|
| 0 | Settled: a pass found nothing to do. |
| 1 | Stuck: only failed and blocked repairs are left, and they would repeat forever. |
| 2 | A mistake in an input or an option, or a file that couldn't be read or written. |
| 3 | Never settles: repairs keep being undone. The report says by what. |
| 4 | Stopped by `--max-passes`. |

## An example

examples/station.wanted:

```
# What should be on the station's server.

file /etc/ntp.conf
  | server gps.station
  | driftfile /var/lib/ntp/drift
  notifies service ntpd
setting timezone = Antarctica/McMurdo
  notifies service ntpd
service ntpd running

service uplink running
service mail running
  requires service uplink
```

examples/station.machine:

```
# What is on it now.

file /etc/ntp.conf
  | server pool.ntp.org
setting timezone = UTC
service ntpd running

fail start uplink once "dish is iced over"
```

```
$ tmp/main examples/station.wanted examples/station.machine
pass 1
  write /etc/ntp.conf (line 3)
    notifies service ntpd
  set timezone = Antarctica/McMurdo (line 7)
    notifies service ntpd
  restart ntpd (line 9)
  FAILED to start uplink (line 11): "dish is iced over"
  blocked: start mail (line 12) needs service uplink (line 11), which failed
pass 2
  start uplink (line 11)
  start mail (line 12)
pass 3
  nothing to do

Settled in 3 passes.

# The resulting machine
file /etc/ntp.conf
  | server gps.station
  | driftfile /var/lib/ntp/drift
setting timezone = Antarctica/McMurdo
service mail running
service ntpd running
service uplink running
```

In this one, restarting a service overwrites the file that called for the restart:

```
$ tmp/main examples/fight.wanted examples/fight.machine
pass 1
  write /etc/resolv.conf (line 1)
    notifies service dhcp
  restart dhcp (line 3)
    leaves file /etc/resolv.conf = "nameserver 10.9.9.9\n"
pass 2
  write /etc/resolv.conf (line 1)
    notifies service dhcp
  restart dhcp (line 3)
    leaves file /etc/resolv.conf = "nameserver 10.9.9.9\n"

Never settles: pass 2 would repeat forever.
  file /etc/resolv.conf (line 1) keeps being undone
    by service dhcp (line 3), whose restart leaves file /etc/resolv.conf = "nameserver 10.9.9.9\n"
  service dhcp (line 3) keeps being undone
    by file /etc/resolv.conf (line 1), which calls for another restart

# The resulting machine
file /etc/resolv.conf
  | nameserver 10.9.9.9
service dhcp running
after restart dhcp
  leaves file /etc/resolv.conf = "nameserver 10.9.9.9\n"
```

## The language

Both files are UTF-8, and are made of facts, each beginning at the margin.

| Fact | Meaning |
|-|-|
| `file PATH = TEXT` | The file holds exactly this. |
| `file PATH`, above indented lines that begin with `\|` | It holds those lines, less the `\|` and one space. |
| `setting NAME = VALUE` | The setting has this value. |
| `file PATH absent`, `setting NAME absent` | It doesn't exist. |
| `service NAME running`, `service NAME stopped` | The service is up, or down. |

A `#` where a word would begin starts a comment, except after `|`. A word that's empty, or has a
space, `=`, `"` or a leading `#`, goes in double quotes, where the escapes are `\n`, `\t`, `\r`,
`\"`, `\\` and `\u{HEX}`.

**A description** says what should be true. Under a fact, indent any number of these:

- `requires KIND NAME`: that item is repaired first. If it fails, is blocked or has been undone
  again, this one is blocked for the pass.
- `notifies service NAME`: when this repair succeeds, the service needs a restart. Its turn comes
  after all that notify it. If it isn't running then, starting it is enough.

Both have to name something that's declared, and they can't form a circle. Each pass takes the
declarations in their written order, except that what one waits for is moved ahead of it.

**A machine** says what's true now. What it doesn't list is absent, and an absent service counts as
stopped. `service NAME stale` is one that's running, with a restart due. A machine can also script
its actions, which are `write` and `remove` for a file, `set` and `unset` for a setting, and
`start`, `stop` and `restart` for a service:

```
fail write /etc/hosts 2 times "disk full"  # or once, or always. The reason is optional.
  leaves file /etc/hosts = "127.0."        # what each failure leaves behind, if anything

after restart dhcp                         # what else an action does when it succeeds
  leaves service dns stopped
```

A failed repair is tried again in the next pass. The resulting machine has what remains of the
script.

## What's proved and what's tested

Proved, of the passes over declarations that have been read and ordered:

- A run ends as settled only if the machine matches every declaration. A machine that matches
  already takes one pass, with no actions and no change.
- No service is restarted twice in a pass, even counting restarts that fail.
- After a repair notifies a service that should run, that service's turn in the same pass is never
  passed over as having nothing to do, unless a `leaves` line has touched the service.
- A declaration is blocked exactly when one that it requires has failed, is blocked or doesn't hold
  at that moment. A blocked one changes nothing. Any other tries the repair that it needs, which
  fails only if the script says so.
- Apart from items that its `leaves` lines name, a successful repair changes just its own item and
  the running services that it notifies, and a failed one changes no item. So a restart that fails
  or is blocked stays due.

Checked on every run: that each declaration comes after those that it requires and before the
services that it notifies, and, before a run is called stuck or never settling, that the machine
really does come back to the same state.

Only tested: reading and printing both formats, matching the names after `requires` and `notifies`
to declarations, what `leaves` lines do, counting failures off, that a loop is always noticed, who
is blamed for it, the exit codes, and that `--out` saves all or nothing. The tests compare the
command with a separate slow model on 2,000 generated stations, and run it on 100,000 declarations.
