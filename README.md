# settle

`settle` lets you try a change on a text model of a machine, when there's no spare server to try it
on. You write a *description* of the files, settings and services that should exist, and a *machine*
file of what's there now. `settle` repairs the model, pass after pass, until it matches, and prints
the actions in order and the resulting machine. If it can never match, the report shows why. It
never touches a real machine.

## Running it

Build it with `stet build`, which writes tmp/main. Then run it on your two files:

    tmp/main DESCRIPTION MACHINE [--out FILE] [--max-passes N]

For example, this description is in examples/station.wanted:

```
# What should be on the station's server.

file /etc/ntp.conf
  | server gps.station
  | driftfile /var/lib/ntp/drift
  notifies service ntpd
setting timezone = Antarctica/McMurdo
  notifies service ntpd
service ntpd running

service uplink running
service mail running
  requires service uplink
```

This machine, whose uplink will fail to start once, is in examples/station.machine:

```
# What is on it now.

file /etc/ntp.conf
  | server pool.ntp.org
setting timezone = UTC
service ntpd running

fail start uplink once "dish is iced over"
```

The two changes share one restart, and the mail service waits until the uplink is up:

```
$ tmp/main examples/station.wanted examples/station.machine
pass 1
  write /etc/ntp.conf (line 3)
    notifies service ntpd
  set timezone = Antarctica/McMurdo (line 7)
    notifies service ntpd
  restart ntpd (line 9)
  FAILED to start uplink (line 11): "dish is iced over"
  blocked: start mail (line 12) needs service uplink (line 11), which failed
pass 2
  start uplink (line 11)
  start mail (line 12)
pass 3
  nothing to do

Settled in 3 passes.

# The resulting machine
file /etc/ntp.conf
  | server gps.station
  | driftfile /var/lib/ntp/drift
setting timezone = Antarctica/McMurdo
service mail running
service ntpd running
service uplink running
```

### Options and exit codes

`--out` saves the resulting machine after the last pass, whether or not it settled. It may name
MACHINE itself, but not DESCRIPTION. Without it, no file changes.

`--max-passes` stops early, to show the machine partway. Without it, there's no limit on passes.

| Exit code | Meaning |
|-|-|
| 0 | Settled: a pass found nothing to do. |
| 1 | Stuck: only failures, blocks and pauses are left, and they would repeat forever. |
| 2 | A mistake in an input or an option, or a file that couldn't be read or written. |
| 3 | Never settles: repairs keep being undone. The report says by what. |
| 4 | Stopped by `--max-passes`. |
| 141 | The output's reader left early, as `head` does. `--out` may not have saved. |

### When it never settles

Declarations that keep undoing each other are in a *fight*. Here a file calls for a restart, in
examples/fight.wanted:

```
file /etc/resolv.conf = "nameserver 10.0.0.1\n"
  notifies service dhcp
service dhcp running
```

But that restart overwrites the file, in examples/fight.machine:

```
service dhcp running
after restart dhcp
  leaves file /etc/resolv.conf = "nameserver 10.9.9.9\n"
```

The run ends as soon as it would repeat itself, and says who undoes whom:

```
$ tmp/main examples/fight.wanted examples/fight.machine
pass 1
  write /etc/resolv.conf (line 1)
    notifies service dhcp
  restart dhcp (line 3)
    leaves file /etc/resolv.conf = "nameserver 10.9.9.9\n"
pass 2
  write /etc/resolv.conf (line 1)
    notifies service dhcp
  restart dhcp (line 3)
    leaves file /etc/resolv.conf = "nameserver 10.9.9.9\n"

Never settles: pass 2 would repeat forever.
  file /etc/resolv.conf (line 1) keeps being undone
    by service dhcp (line 3), whose restart leaves file /etc/resolv.conf = "nameserver 10.9.9.9\n"
  service dhcp (line 3) keeps being undone
    by file /etc/resolv.conf (line 1), which calls for another restart

# The resulting machine
file /etc/resolv.conf
  | nameserver 10.9.9.9
service dhcp running
after restart dhcp
  leaves file /etc/resolv.conf = "nameserver 10.9.9.9\n"
```

## The two files

### Facts and comments

Both files are UTF-8, with lines that end in LF or CR LF. They're made of facts, each beginning at
the margin.

| Fact | Meaning |
|-|-|
| `file PATH = TEXT` | The file holds exactly this. |
| `file PATH`, above indented lines that begin with `\|` | It holds those lines, less the `\|` and one space. |
| `setting NAME = VALUE` | The setting has this value. |
| `file PATH absent`, `setting NAME absent` | It doesn't exist. |
| `service NAME running`, `service NAME stopped` | The service is up, or down. |

A `#` where a word would begin starts a comment, except after `|`. A word that's empty, or has a
space, `=`, `"` or a leading `#`, goes in double quotes, where the escapes are `\n`, `\t`, `\r`,
`\"`, `\\` and `\u{HEX}`. An `=` without quotes is refused as a name, a value or a reason.

A comment that isn't at the margin needs a space, a tab or the line's end just after its first `#`.
So `setting room = Lab #2` is refused, and so is an indented `#!/bin/sh` that lacks its `|`.

A comment at the margin ends the entry above it, so a clause or a `|` line is refused from there to
the next entry. Indent a comment that's inside an entry. A blank line anywhere between two `|` lines
of one entry is refused too, since an empty line is written as `|` alone.

### Descriptions

A description says what should be true. Under a fact, indent any number of these:

- `requires KIND NAME`: that item is repaired first. If it fails, is blocked or has been undone
  again, this one is blocked for the pass.
- `notifies service NAME`: when this repair succeeds, or `leaves` lines make this fact true, the
  service needs a restart. Its turn comes after those of all that notify it. If it isn't running
  then, starting it is enough.
- `pauses service NAME`, under a file or a setting: the service is stopped before this repair, as
  [Pauses](#pauses) says. Its turn comes after those of all that pause it.
- `retries N`, under a file or a setting: if the repair fails, it's tried again at once, up to N
  more times, as [Retries](#retries) says.

The first three have to name something that's declared, and they can't form a circle. Each pass
takes the declarations in their written order, except that what one waits for is moved ahead of it.

### Machines

A machine says what's true now. What it doesn't list is absent, and an absent service counts as
stopped. `service NAME stale` is one that's running, with a restart due.

The resulting machine is in the same format, so a later run can go on from it. It's sorted, and has
what remains of the script. It loses its comments and its `absent` lines, even if nothing was
repaired.

### Scripts

A machine can script how its actions fail, and what else they do. The actions are `write` and
`remove` for a file, `set` and `unset` for a setting, and `start`, `stop` and `restart` for a
service.

```
fail write /etc/hosts 2 times "disk full"  # or once, or always. The reason is optional.
  leaves file /etc/hosts = "127.0."        # what each failure leaves behind, if anything

after restart dhcp                         # what else an action does when it succeeds
  leaves service dns stopped
```

A failed repair is tried again in the next pass, or sooner if it has `retries`. Each try that fails
uses up one of the count.

A `fail` may also have `while FACT` and `unless FACT` lines, which are refused anywhere else:

```
fail start app always "can't start"
  while file /run/app.lock = 1
  unless service db running
```

Each is a cause of its own. Such a failure fires only if, just before the action, some `while` fact
holds or some `unless` fact doesn't. Otherwise the action succeeds, and the count isn't used. Here
`running` covers a stale service too, `stopped` an absent one, and `file PATH = TEXT` a file that
holds TEXT and then one newline, as a `|` line gives it. The items needn't be declared. The
resulting machine keeps these lines in their order, ahead of the `leaves` lines.

A restart with no `fail` of its own, or whose own is used up, uses the service's `fail start`, with
its conditions, reason, `leaves` lines and count. A restart with no `after` of its own uses the
`after start`. It's still printed and blamed as a restart, and stays due if it fails. A start never
uses a restart's script.

`leaves` lines make a declaration true if it didn't hold just before the action, and holds after all
of them, before any notice is sent. It then sends its notices, even if it's blocked or the action
failed. They're printed last under the action, in the order of the declarations' lines:

```
  FAILED to write /etc/ntp.conf (line 1): "timed out"
    leaves file /etc/ntp.conf = new
    notifies service ntpd, for file /etc/ntp.conf (line 1)
```

A running service that has had its turn goes stale, and restarts in the next pass.

### Warnings

A `fail` or an `after` whose action's item isn't declared gets a warning on standard error, before
the first pass. Nothing else changes, since one machine may serve several descriptions.

    settle: station.machine:1: warning: service uplnk isn't declared, so this never fires

So does each `while`, `unless` or `leaves` line whose item isn't declared, and has no entry of its
own anywhere in the machine. The warnings all come in the order of their lines.

    settle: station.machine:3: warning: service bd is neither declared nor on the machine

An item that's listed as `absent` doesn't get that one. Nor does an item that's in both a `leaves`
line and a `while` or `unless` line, under any actions.

The resulting machine drops `absent` lines, so a run on the saved machine may warn of an item that
the first run didn't.

## Pauses

Some files can only be changed while their service is down, as in examples/database.wanted:

```
file /etc/db.conf = "cache 512"
  pauses service db
file /var/db/old.idx absent
  pauses service db
service db running
```

A description that forgot to pause would be stuck on the lock in examples/database.machine:

```
file /etc/db.conf = "cache 64"
file /var/db/old.idx = index
service db running

fail write /etc/db.conf always "locked"
  while service db running
```

With the pauses, both changes are made between one stop and one start:

```
$ tmp/main examples/database.wanted examples/database.machine
pass 1
  stop db, for file /etc/db.conf (line 1)
  write /etc/db.conf (line 1)
  remove /var/db/old.idx (line 3)
  start db (line 5)
pass 2
  nothing to do

Settled in 2 passes.

# The resulting machine
file /etc/db.conf = "cache 512"
service db running
fail write /etc/db.conf always "locked"
  while service db running
```

When a declaration needs a repair and isn't blocked, it first goes through the services that it
pauses, once and in written order, and stops each that's running or stale. This is an ordinary
`stop`, so its `fail` and `after` apply. Any declaration that it makes true, by stopping the service
or by `leaves` lines, sends its notices.

After each successful stop, the declaration is judged afresh, and its turn ends if it's now blocked
or holds. If a stop fails, or one of its services is up after all the stops, the repair isn't tried,
and the declaration counts as failed:

```
  FAILED to stop db, for file /etc/db.conf (line 1): "busy"
  FAILED to write /etc/db.conf (line 1): service db is up
```

Nothing starts the service again but its own turn, so several changes share one stop and one start.
That start also serves for any restart that was due. It comes even if the change failed, so to keep
the service down, have it require the change. A service that's declared stopped stays down.

A declaration that pauses a service that's declared stopped *inherits* all that the `stopped`
declaration requires, even if the service is already down. It's as if it had those `requires` lines
after its own, in the order of its `pauses` lines. If one is part of a circle, it's shown as:

    line 1: file /data pauses service db, whose stop requires file /backup

What a `running` declaration requires doesn't hold up a pause. So a pause can stop a service whose
start is then blocked, and that service stays down.

In a loop, a pause's stop isn't a repair, but the start is. So a stop that always fails is "Stuck",
while a write that always fails takes its service down in every pass:

```
Never settles: pass 1 would repeat forever.
  service db (line 3) keeps being undone
    by file /etc/db.conf (line 1), which pauses it
```

## Retries

A write that fails for a moment needn't cost a second restart. The certificate is allowed two more
tries in examples/web.wanted:

```
file /etc/web.key = new
  notifies service web
file /etc/web.crt = new
  notifies service web
  retries 2
service web running
```

Its write fails once, in examples/web.machine:

```
file /etc/web.crt = old
file /etc/web.key = old
service web running

fail write /etc/web.crt once "timed out"
```

The retry comes at once, so both files share one restart:

```
$ tmp/main examples/web.wanted examples/web.machine
pass 1
  write /etc/web.key (line 1)
    notifies service web
  FAILED to write /etc/web.crt (line 3): "timed out"
  write /etc/web.crt (line 3)
    notifies service web
  restart web (line 6)
pass 2
  nothing to do

Settled in 2 passes.

# The resulting machine
file /etc/web.crt = new
file /etc/web.key = new
service web running
```

N is a whole number from 1 to 10. If one fact has several `retries` lines, in one declaration or in
several, the largest counts. Each pass allows N retries afresh.

Each try is an ordinary action. It uses the machine's script, and its `leaves` lines and notices
apply before the next. The tries end when one succeeds. They also end, with no line to say why, when
a failed one leaves:

- the declaration true,
- something that it requires no longer true, or
- a service that it pauses up again, since a retry doesn't stop it a second time.

The last try decides whether the declaration counts as repaired or as failed. All the tries share
the turn's pauses, and a pause's failed stop isn't retried.

## Limits

Some things can go unnoticed:

- There are no folders, so `/etc` and `/etc/a` can both be files. There are no owners or modes
  either, and a setting isn't part of any file.
- The format has no end mark, so a machine file that's cut short can be read as whole.
- `--out` overwrites an edit that's made to its file during the run. If several runs save to one
  file, the last wins.
- A loop in which no repair succeeds is "Stuck" and names nobody, even if its failures or its
  pauses' stops undo each other.

Some very large inputs are slow:

- Each pass takes time for the whole machine, even the items that nothing touches.
- A huge fight isn't cut short. Each of an item's disagreeing declarations is blamed for every
  other, so 3,000 of them take about 8 seconds and 3 GB of memory. Separate fights run until all
  come round together, which can take 500,000 passes for 65 settings. `--max-passes` limits the
  passes, but not the blame.
- A declaration's requirements are looked at again for each of its stops, so one that has 10,000 of
  each takes about 2 seconds.
- Inherited requirements cost as much as if they were written out. If 10,000 changes pause a service
  whose stop has 10,000 requirements, the run takes about 13 seconds and 2 GB.

## What's proved and what's tested

### In short

These things are proved for every description and machine, once the two files have been read:

- A run ends as settled only if the machine matches the whole description, and a machine that
  already matches is left alone.
- A service is restarted at most once in a pass. A restart that fails or is blocked stays due,
  unless the service is stopped or a `leaves` line sets its state.
- A failed repair blocks whatever requires it. Nothing is blocked unless something that it requires
  has failed, is blocked or has been undone.
- No repair is tried while a service that it pauses is up, and a service is only paused for a repair
  that's needed and isn't blocked.
- A repair with `retries N` is tried at most N + 1 times in a pass.

The order of the turns is checked on every run, so a restart comes after the turns of all the
declarations that notify its service.

Reading the files, printing the report and the resulting machine, noticing a loop and choosing whom
to blame are only tested. So are the warnings, the options and the exit codes. Nothing here can show
that your model is true to the real server.

### What's proved

The proofs cover what happens after the two files are read and before the results are printed, in
runs that finish. Here a change is the repair of a file or a setting, and an action is any try of a
repair, or a pause's stop.

These hold of any description that's accepted:

- No declaration is lost or made up, and every clause names something that's declared.
- One declaration requires, notifies or pauses another exactly when the description says so, even if
  its fact is declared several times. Its requirements include those of the `stopped` declaration of
  each service that it pauses.
- A fact that's declared several times gets the largest of those declarations' retries.

These hold of each pass:

- A declaration is blocked exactly when one that it requires has failed, is blocked or doesn't hold
  at that moment. The block names one that failed or didn't hold, and that it requires directly or
  through others.
- A declaration that isn't blocked, and still needs a repair after its stops, tries it. Only two
  things prevent that: a stop fails, or a service that it pauses is still up, and one of those
  stops has a `leaves` line for it.
- A change with `retries N` is tried at most N + 1 times, and one without is tried at most once.
  Neither is tried again once it has succeeded.
- While a change has retries left, a failed try is retried exactly if the declaration still doesn't
  hold, all that it requires still does, and no service that it pauses is up.
- No repair is tried while a service that it pauses is running or stale.
- A declaration only tries to pause a service that it names and that's up, and only if at that
  moment it needs a repair and isn't blocked.
- A pause only tries to stop a service that's declared stopped once all that the `stopped`
  declaration requires have had their turns, and none has failed or been blocked.
- No service is restarted twice, even counting restarts that fail.
- When an action makes a declaration true, by its repair, by a pause's stop or by `leaves` lines,
  each service that the declaration notifies is then stale, or isn't running. The only other notices
  are a successful repair's own.
- If a repair notifies a service that should run, the service is repaired later in that pass, or
  else fails or is blocked. This leaves out a service that a `leaves` line has set in that pass.
- An action fails only if the machine has a `fail` for it, and leaves behind just what the script
  says. Within one declaration's turn, it fails exactly when that `fail`'s count and its `while` and
  `unless` lines call for it. A restart with no `fail` or `after` of its own has the start's.
- A start, or a restart with no `fail` of its own, fails exactly when the `fail start` that the pass
  began with calls for it at that moment. That any other `fail` is carried over correctly from one
  turn to the next is only tested.

These hold of a whole run, however it ends:

- It ends as settled only if the machine matches every declaration. A machine that matches already
  takes one pass, with no actions and no change.
- The resulting files, settings and services are just what its passes' repairs, stops, `leaves`
  lines and notices made them.
- A restart that's due is still due at the end, unless in that pass or a later one the service was
  repaired, paused or set by a `leaves` line. If it was only paused, it ends up stopped.
- Whatever fails elsewhere, a declaration ends up true, unless one of these applies to it, or to
  something that it requires directly or through others:
  - A `fail` or a `leaves` line names its item.
  - Another declaration disagrees with it.
  - It pauses a service that has a `fail stop`, or that a `leaves` line names.
  - It's a service that should run, and a `leaves` line could make true a declaration that notifies
    it. That notice can come after the service's turn.

### What's checked on every run

- Each declaration comes after those that it requires, and before the services that it notifies or
  pauses. No fact has two turns in a pass.
- A declaration has the requirements of the declared stops of the services that it pauses.
- Only services are paused, and no service has retries.
- Before a run is called stuck or never settling, the machine really does come back to the same
  state.

### What's only tested

- Both formats are read correctly, and the report and the resulting machine are printed correctly.
- A valid description is accepted and keeps its written order, and the largest of one declaration's
  `retries` lines counts.
- A repair that isn't a restart takes the right action.
- The resulting machine has what remains of the script.
- Notices and a turn's stops come in the right order and aren't repeated, and the right service is
  named as being up.
- A loop is always noticed, is rightly called stuck or never settling, and is blamed on the right
  declarations.
- The warnings, `--max-passes` and the exit codes are as described, and `--out` saves all or
  nothing.

The tests compare the command with a separate slow model on 35,000 generated stations. The model
predicts every warning and every line of the report, though not the order of a fight's causes. They
also read back generated machines with odd names, values and scripts, try every short layout of
comments and blank lines, and run the command on 100,000 declarations.
