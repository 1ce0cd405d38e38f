# Notes

## Open questions

- Should the resulting machine keep an `absent` line for an item that its script names? That line
  quiets the item's warning, but the ticket's own case drops it from the result. For now it's
  dropped, so a run on the saved machine warns of the item.

## Rules that must always hold

1. A machine that matches its description is left alone, and only such a machine is called settled.
2. A service restarts at most once in a pass, after the turns of all the declarations that
   notify it.
3. A restart that a change calls for is never forgotten, whether a repair, a pause's stop or a
   `leaves` line made the declaration true, and even if the restart fails or has to wait. The start
   after a pause serves as that restart.
4. Nothing is repaired when something that it requires has failed, directly or through others.
5. A failure holds up nothing that doesn't require it.
6. Declarations that keep undoing each other are named, and the run ends. A loop in which no repair
   succeeds is "Stuck" and names nobody, even if its pauses' stops undo each other.
7. The machine that's printed is what the printed actions made, a pause's stops among them, and it
   reads back the same.
8. A repair is never tried while a service that it pauses is up, and a retry is no exception.
9. A service is paused only for a repair that's needed and isn't blocked.
10. A change with `retries N` is tried at most N + 1 times in a pass, and not again in that pass
    once it has succeeded.
11. A service is never paused when something that its `stopped` declaration requires has failed or
    is blocked.
12. A restart with no `fail` of its own fails exactly when a start would at that moment.

## Other rules that a user would notice

- Declarations of the same fact are merged, with all their clauses, under the first one's line.
- Declarations that disagree about one item aren't a mistake. They run, and are exposed as undoing
  each other, like those that only disagree through a side effect.
- Requiring and notifying one service is refused as a circle, since a restart comes after the
  declarations that notify it, and before whatever requires the service.
- A service restarts even if only some of its notifiers succeeded, so perhaps on a half-written
  file. To hold the restart back, have the service require them too.
- A service that goes stale after its turn counts as undone, and blocks what requires it for the
  rest of that pass. A repair whose last try failed blocks too, even if it left its declaration
  true.
- `requires`, `notifies` and `pauses` cover every declaration of the item that they name. So what
  requires an item whose declarations disagree is always blocked.
- A service that one declaration pauses twice is gone through once, at its first `pauses` line.
- A pause doesn't look at what a `running` declaration requires. So it stops a service whose start
  will be blocked, and that service stays down.
- What a fact requires by way of its pauses comes after the `requires` lines of all its
  declarations. A link in a circle is worded by the first of these that makes it.
- A `stopped` declaration that requires a change that pauses its service is refused as a circle.
- A pause's failed stop counts against the pausing declaration, and not the service. The next
  declaration that pauses the service tries again, even in the same pass.
- Before a retry, requirements are judged as before a first try: the declaration's own, and not
  theirs in turn. A required service that the failed try's notices made stale is no longer true.
- When the tries end early, no line says why. What requires the change is told that it failed.
- Declarations that disagree about one item each have their own `retries`, though they use up the
  same `fail`.
- A declaration that needs no repair still passes a block on, and isn't printed. A `blocked` line
  names the declaration where the trouble began, by way of the first `requires` that isn't met.
- A fight's report names each declaration that keeps being repaired, and all that has gone against
  it since it last held. So an effect that's put right before its turn isn't blamed. A notice is
  blamed on the declaration that has the `notifies`, only for a restart, and only if it found the
  service up.
- What a `leaves` line changes sets off no other `after`.
- A notice never starts a service that's declared stopped.
- A `fail restart` whose conditions aren't met is still the restart's own, so the `fail start` isn't
  used. Likewise, an `after restart` with no lines keeps the `after start` from applying.
- A restart judges the conditions of a `fail start` with its service stale, and so still running.
- `leaves service NAME running` doesn't cancel a restart that's due.
- In a `while` or an `unless` line, `stale` covers only a stale service.
- A `fail` that doesn't fire leaves nothing, and the action's `after` applies.
- An action has at most one `fail` and one `after`, and a machine lists an item at most once.
- A path begins with `/`, and has no empty, `.` or `..` part, so that a file has one spelling. There
  are no folders, owners or modes, and a setting isn't part of any file.
- A CR that isn't part of a CR LF is refused, even in a comment or after `|`. A value can hold one
  as `\r`, in quotes.
- Items that no declaration names are left alone.
- There's no limit on passes unless `--max-passes` gives one. `fail … N times` takes N tries.
- Only one mistake in the inputs is reported, with its file and line, and nothing is run. It's the
  first that's found, which needn't be the first in its file.
- There's no warning for a declared item's action that's never tried. The lines under a script that
  never fires still get their own warnings.
- The resulting machine is sorted, and loses its comments and absent items.
- Only `--out` changes the model's file, which then loses its comments even if nothing was repaired.
- `--out` saves after the last pass, whether or not the machine settled, and refuses to replace the
  description. If the passes can't be printed, as with a closed pipe or a full disk, the run stops
  there and saves nothing. If the file can't be saved, the verdict and the machine aren't printed.
  If several runs save to one file, the last wins.
