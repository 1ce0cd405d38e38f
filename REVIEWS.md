# Reviews

## 2027-01-08, of 7622d4c

**No bug found.**

### What was tried

- 40,000 generated stations, against a new model written from the documented rules. They mixed
  requirements, notices, pauses, retries, conditional failures, `leaves` lines and disagreeing
  declarations. The actions, exit codes, resulting items and the declarations named as being undone
  all agreed. A second run on each result ended the same way, and took no action if it had settled.
- Odd text: a byte order mark, Unicode spaces and separators, bad escapes, odd `retries` counts,
  keywords as names, both formats inside a `|` block, each input doubled, and the output piped back.
- `--out` through hard and dangling links, onto the description, a folder and the standard streams,
  with a full or closed output, with a save that fails, and with the run killed.
- Size: 100,000 of most kinds of line, a line of 20 MB, and a million passes.

### For the owner to decide

Each of these was seen, and could hurt a user. None breaks a rule in README.md or NOTES.md.

1. **A misspelled condition gives "Settled", with no warning.** With `fail write /c always` and
   `while service bd running`, where `db` was meant, the write succeeds while db runs, and the exit
   code is 0. A misspelled path in a `leaves` line hides a fight in the same way. Should an item
   that's neither declared nor on the machine get a warning?
2. **A pause can take a healthy service down for good.** `file /c = 1` pauses a running db, db
   requires `service disk`, and the machine has `fail start disk always`. db is stopped, its start
   is blocked, and the run ends "Stuck" with db down. Should the pause wait instead?
3. **A service restarts on a half-written file.** /k and /c both notify web, and /c's write always
   fails and leaves half its text. web restarts and ends as `running`. A `requires` prevents it.
4. **A repair goes ahead when an indirect requirement has just been undone.** c requires b, and b
   requires a. c has `retries 2`, and its failed try leaves a wrong. c is retried at once and
   succeeds, and a isn't put right until the next pass.
5. **Retries end with no reason given.** This is the open question in NOTES.md. If a write has
   `retries 3` and its failure brings its paused db back up, it gets one try and one stop in each
   pass. Nothing says why the retries weren't used.
6. **Failed repairs that undo each other name nobody.** If `set a` always fails but leaves a right
   and b wrong, and `set b` does the reverse, the verdict is only "Stuck". The passes do show it.
7. **`--out` overwrites an edit that's made during the run.** A line that was added to the machine
   during a long run with `--out` naming it was lost, as were its comments. The exit code was 0.
8. **A machine that no computer could be is "Settled".** `file /etc = 1` and `file /etc/a = 2` are
   both written, since there are no folders.
9. **Huge fights are slow.** 3,000 disagreeing declarations took 14 s and 3 GB, and printed 520 MB.
   Seven separate fights among 65 settings took 19 s, and printed 230 MB.
10. **Many requirements of one large file are slow.** 10,000 settings that each require a file of
    100,000 lines take 1.4 s. 100,000 that require one of 500,000 lines take 104 s, against 0.3 s
    without the `requires` lines. That's far larger than a real station, so it isn't counted as a
    bug.
11. **A machine that's cut short is often accepted.** One that was cut in the middle of a `|` line
    was read as whole, and saved by `--out`. The format has no end mark to tell by.

## 2027-01-08, second review, of 9968d99

**No bug found.** The code is the same as in the review above, so this one looked elsewhere.

### What was tried

- 20,000 generated stations, about half of them fights, for what the first review didn't compare:
  who is blamed and in what words, the order of turns, which passes are said to repeat, and whether
  each reported circle is real. All were as documented.
- Those that had no circle, run a pass at a time from each printed machine, with the machine's
  entries shuffled, and joined with an unrelated station. Their passes never changed.
- 50,000 inputs with a word or two damaged. Each was refused with its file and line, or gave a
  machine that read back the same. Every Unicode character read back too, in a path, a name, a value
  and a file's text.
- Odd and repeated options, file names that are 255 bytes long or aren't UTF-8, and `--out` onto a
  named pipe, a private file, and a description that came by `/dev/stdin`.
- Size: a circle of 200,000 declarations, 1,000 that each require all the later ones, a chain of
  3,000 `unless` lines, and many passes over a large machine.

### For the owner to decide

These add to the list above. Each was seen, and could hurt a user, but is as README.md and NOTES.md
allow.

12. **A pause stops a service whose declared stop should be blocked.** `service db stopped` requires
    `file /backup = 1`, whose write always fails, and `file /data absent` pauses db. db is stopped
    and /data is removed, with no backup and no `blocked` line. NOTES.md says that a pause ignores
    what the service requires, but SPEC.md says that a failure blocks whatever requires it. Should
    the pause be blocked too?
13. **A service that can't start can still restart.** With `fail start web always` and
    `while file /c = bad`, declaring `file /c = bad` with `notifies service web` restarts a running
    web, and gives "Settled" with no warning. Should a restart with no script use the start's?
14. **A condition can miss by a final newline.** /c is declared with the one line `| bad`, and web
    requires it. `fail start web always` with `while file /c = bad` doesn't fire, since the file
    holds `"bad\n"`, and the run is "Settled". A condition can't be written with `|` lines.
15. **A `#` can drop text unnoticed.** `setting room = Lab #2` sets `Lab`. An indented `#!/bin/sh`
    that lacks its `|` is left out of the file. Both give "Settled".
16. **A stray word after a count is taken as the reason.** `fail start a once always` fails once,
    and the run is "Settled", though the message for a bad `fail` line asks for a reason in quotes.
17. **Swapped arguments can cost the description.** A description with no clauses is also a valid
    machine, and a machine with no script can be a valid description. With two such files,
    `settle machine wanted --out wanted` put the machine's values into wanted, and the exit code
    was 0.
18. **Each pass takes time for files that nothing touches.** With one declared service,
    `fail start u 10000 times` takes 0.01 s. With 2,000 undeclared files (4 MB) on the machine it
    takes 111 s. `100 times` takes 1 s, and a real script would hardly count higher, so it isn't
    counted as a bug.
