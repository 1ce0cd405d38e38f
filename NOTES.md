# Notes

## Open questions

SPEC.md is a brief, so these were decided here. The owner may want them otherwise.

- **May a declaration both require a service and notify it?** No: it's refused as a circle. A
  restart comes after the changes that call for it, and before whatever requires the service, so
  that a failed restart can block those.
- **Does a service restart if only some of the changes that notify it succeeded?** Yes. To hold the
  restart back, have the service require them too. Otherwise it may restart on a half-written file.
- **Are two declarations that disagree about one item an error?** No. They run, and are exposed as
  undoing each other, like those that only disagree through a side effect.
- **Is the model's file changed?** Only if `--out` names it, since the point is to try a change. It
  then loses its comments, even if nothing needed repair.
- **Should a huge fight be cut short?** It isn't. Each of an item's disagreeing declarations is
  blamed for every other, so 3,000 of them take 3 GB of memory. And separate fights run until all
  come round together, which can take 500,000 passes for 65 settings. The report could name only the
  latest culprit, and `--max-passes` could have a default.

## Rules that must always hold

1. A machine that matches its description is left alone, and only such a machine is called settled.
2. A service restarts at most once in a pass, after the turns of all the declarations that notify it.
3. A restart that a change calls for is never forgotten, whether a repair or a `leaves` line made
   the declaration true, and even if the restart fails or has to wait.
4. Nothing is repaired when something that it requires has failed, directly or through others.
5. A failure holds up nothing that doesn't require it.
6. Declarations that keep undoing each other are named, and the run ends.
7. The machine that's printed is what the printed actions made, and it reads back the same.

## Other rules that a user would notice

- Declarations of the same fact are merged, with all their clauses, under the first one's line.
- `requires` and `notifies` cover every declaration of the item that they name. So what requires an
  item whose declarations disagree is always blocked.
- A declaration that needs no repair still passes a block on, and isn't printed. A `blocked` line
  names the declaration where the trouble began, by way of the first `requires` that isn't met.
- A fight's report names each declaration that keeps being repaired, and all that has gone against
  it since it last held. So an effect that's put right before its turn isn't blamed. A notice is
  blamed on the declaration that has the `notifies`, only for a restart, and only if it found the
  service up.
- What a `leaves` line changes sets off no other `after`.
- A notice never starts a service that's declared stopped.
- `start` and `restart` are different actions, so a script for one doesn't apply to the other.
- `leaves service NAME running` doesn't cancel a restart that's due.
- An action has at most one `fail` and one `after`, and a machine lists an item at most once.
- A path begins with `/`, and has no empty, `.` or `..` part, so that a file has one spelling. There
  are no folders, owners or modes, and a setting isn't part of any file.
- A CR that isn't part of a CR LF is refused, even in a comment or after `|`. A value can hold one
  as `\r`, in quotes.
- Items that no declaration names are left alone.
- There's no limit on passes unless `--max-passes` gives one. `fail … N times` takes N of them.
- Only one mistake in the inputs is reported, with its file and line, and nothing is run. It's the
  first that's found, which needn't be the first in its file.
- The resulting machine is sorted, and loses its comments and absent items.
- `--out` saves after the last pass, whether or not the machine settled, and refuses to replace the
  description. If the passes can't be printed, as with a closed pipe or a full disk, the run stops
  there and saves nothing. If several runs save to one file, the last wins.
