# Notes

## Open questions

SPEC.md is a brief, so these were decided here. The owner may want them otherwise.

- **May a declaration both require a service and notify it?** No: it's refused as a circle. A
  restart comes after the changes that call for it, and before whatever requires the service, so
  that a failed restart can block those.
- **Does a service restart if only some of the changes that notify it succeeded?** Yes. To hold the
  restart back, have the service require them too.
- **Are two declarations that disagree about one item an error?** No. They run, and are exposed as
  undoing each other, like those that only disagree through a side effect.
- **Is the model's file changed?** Only if `--out` names it, since the point is to try a change.

## Rules that must always hold

1. A machine that matches its description is left alone, and only such a machine is called settled.
2. A service restarts at most once in a pass, after all the changes that notify it.
3. A restart that a change called for isn't forgotten, even if it fails or has to wait.
4. Nothing is repaired when something that it requires has failed, directly or through others.
5. A failure holds up nothing that doesn't require it.
6. Declarations that keep undoing each other are named, and the run ends.
7. The machine that's printed is what the printed actions made, and it reads back the same.
