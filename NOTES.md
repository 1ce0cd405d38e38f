# Notes

## Rules that must always hold

1. A machine that matches its description is left alone, and only such a machine is called settled.
2. A service restarts at most once in a pass, after the turns of all the declarations that
   notify it.
3. A restart that a change calls for is never forgotten, whether a repair, a pause's stop or a
   `leaves` line made the declaration true, and even if the restart fails or has to wait. The start
   after a pause serves as that restart.
4. A failure blocks everything that requires it, directly or through others, and holds up nothing
   else.
5. The run always ends. If it ends in a loop in which some repair succeeds, the declarations that
   keep undoing each other are named.
6. The machine that's printed is what the printed actions made, a pause's stops among them, and it
   reads back the same.
7. A repair is never tried while a service that it pauses is up, and a retry is no exception.
8. A service is paused only for a repair that's needed and isn't blocked, and never when something
   that the service's `stopped` declaration requires has failed or is blocked.
9. A change with `retries N` is tried at most N + 1 times in a pass, and not again in that pass
   once it has succeeded.
10. A restart with no `fail` of its own fails exactly when a start would at that moment.

## Other rules that a user would notice

Reading the files:

- A path begins with `/`, and has no empty, `.` or `..` part, so that a file has one spelling.
- A CR that isn't part of a CR LF is refused, even in a comment or after `|`.
- An action has at most one `fail` and one `after`, and a machine lists an item at most once.
- Only one mistake in the inputs is reported, with its file and line, and nothing is run. It's the
  first that's found, which needn't be the first in its file.
- There's no warning for a declared item's action that's never tried. The lines under a script that
  never fires still get their own warnings.

Declarations:

- Declarations of the same fact are merged, with all their clauses, under the first one's line. What
  the fact inherits by way of its pauses comes after the `requires` lines of them all.
- Declarations that disagree about one item aren't a mistake. They run, each with its own `retries`
  but using up the same `fail`, and are exposed as undoing each other. A clause covers every
  declaration of the item that it names, so whatever requires such an item is always blocked.
- It's a circle if a declaration requires a service that it notifies or pauses, or if a `stopped`
  declaration requires a change that pauses its service. A link in a circle is worded by the first
  requirement that makes it, written or inherited.
- Items that no declaration names are left alone.

Blocks:

- A declaration that needs no repair still passes a block on, and isn't printed. A `blocked` line
  names the declaration where the trouble began, by way of the first `requires` that isn't met.
- Before a first try and a retry alike, a declaration's own requirements have to be true at that
  moment, but theirs in turn needn't be. A service that has gone stale since its turn isn't true.
- A repair whose last try failed blocks what requires it, even if it left its declaration true.
- A pause's failed stop counts against the pausing declaration, and not the service. The next
  declaration that pauses the service tries again, even in the same pass.

Restarts:

- A service restarts even if only some of its notifiers succeeded, so perhaps on a half-written
  file. To hold the restart back, have the service require them too.
- A notice never starts a service that's declared stopped.
- `leaves service NAME running` doesn't cancel a restart that's due.

Scripts:

- A `fail` that doesn't fire leaves nothing, and the action's `after` applies. What a `leaves` line
  changes sets off no other `after`.
- A `fail restart` whose conditions aren't met is still the restart's own, so the `fail start` isn't
  used. Likewise, an `after restart` with no lines keeps the `after start` from applying.
- In a `while` or an `unless` line, `stale` covers only a stale service. A restart judges those
  lines with its own service stale, even if they're under a `fail start`.

The result:

- A fight's report names each declaration that keeps being repaired, and all that has gone against
  it since it last held. So an effect that's put right before its turn isn't blamed. A notice is
  blamed on the declaration that has the `notifies`, only for a restart, and only if it found the
  service up.
- If the passes can't be printed, as with a closed pipe or a full disk, the run stops there and
  saves nothing. If `--out` can't save, the verdict and the machine aren't printed.
