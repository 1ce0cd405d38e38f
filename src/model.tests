// Compares the command with the slow model in model/, on generated stations. The model shares no
// code with the program: it writes the two files, and predicts what's printed.
import random { Rng }
import server/scenarios { read_file, run_command, write_file }
import ./main
import ./model/draws
import ./model/rules { Prediction }
import ./model/stations { Wish, description_text, resulting_text }

// Returns what was printed.
fn check_one_station(edit rng: Rng, has_pauses: Bool, has_retries: Bool = false) -> Text {
  wishes = draws.any_wishes(edit rng, has_pauses, has_retries)
  station = draws.any_station(edit rng, wishes, has_pauses)
  max_passes: Int? = if rng.below(4) == 0 { 1 + rng.below(4) } else { none }
  found = draws.any_machine_text(edit rng, station)

  write_file("wanted", description_text(wishes))
  write_file("found", found)
  option = if max_passes is some(count) { " --max-passes {count}" } else { "" }
  result = run_command("wanted found --out after{option}")
  if rules.predict(wishes, station, max_passes) is some(predicted) {
    expect result.exit_code == predicted.ending.exit_code
    expect result.stderr == rules.warnings("found", found, wishes)
    check_report(result.stdout, predicted)
    check_saved_machine(wishes, predicted)
  } else {
    expect result.exit_code == 2 and result.stdout == ""
    expect result.stderr.contains("in a circle") and not result.stderr.contains("warning")
  }

  result.stderr + result.stdout
}

fn check_report(stdout: Str, predicted: Prediction) {
  [log, verdict, machine] = stdout.split_text("\n\n").list()[..] else panic("{stdout}")
  expect log == predicted.log()
  expect verdict.lines()[0] == predicted.verdict()
  expect printed_blame(verdict) == predicted.blame
  expect machine == "# The resulting machine\n{resulting_text(predicted.station)}"

  // Every repair that succeeds in the last pass of a fight is named, and so is a cause.
  for line in log.split_text("pass {predicted.passes.size}\n").list()[1].lines() {
    if predicted.ending is :never_settles and is_repair(line) {
      expect verdict.contains("({line.cut('(').1 else ""} keeps being undone\n    by ")
    }
  }
}

// A run that was stopped early goes on from the saved machine, and any other ends as it did.
fn check_saved_machine(wishes: [Wish], first: Prediction) {
  expect read_file("after") == resulting_text(first.station)

  again = run_command("wanted after")
  last = if first.ending is :stopped_early {
    rules.predict(wishes, first.station, none) else panic("the first run found no circle")
  } else {
    expect again.stdout.starts_with("pass 1\n  nothing to do\n\n") == (first.ending is :settled)
    first
  }

  expect again.exit_code == last.ending.exit_code
  expect again.stdout.ends_with("# The resulting machine\n{resulting_text(last.station)}")
}

// Joins each cause in a verdict to the heading above it.
fn printed_blame(verdict: Str) -> List<Text> {
  var headings = List<Text>(), blame = List<Text>()
  for line in verdict.lines()[1..] {
    if line.starts_with("    ") {
      blame.push("{headings[headings.size - 1]} {line.trim()}")
    } else {
      headings.push(line.trim())
    }
  }

  expect Set.of(headings).size == headings.size
  expect headings.all(heading => blame.any(cause => cause.starts_with(heading)))
  blame.sorted()
}

// Whether this line of a pass is a repair that succeeded.
fn is_repair(line: Str) -> Bool {
  line.ends_with(")") and not line.contains("FAILED") and not line.contains(", for ")
}

// Each seed's stations have to print all of these, or the test would pass without trying them.
const phrases: List<Text> = [
  "Settled in",
  "Stuck:",
  "Never settles:",
  "Stopped after",
  "in a circle",
  "which failed",
  "which was undone",
  "which wants",
  "which calls for another restart",
  "whose failed",
  ", for file",
  ", for setting",
  ", for service",
  "never fires",
  "file /f is neither",
  "setting a is neither",
  "service s is neither",
]

test "the command agrees with the model, and its result holds in a second run" with scenarios {
  var rng = random.new(each(0..25)), printed = ""
  scenarios.run(main.main, autostart: false, () => {
    for _ in 0..600 { printed.add(check_one_station(edit rng, has_pauses: false)) }
  })

  expect phrases.filter(phrase => not printed.contains(phrase)) == []
}

const pause_phrases: List<Text> = [
  "is paused by",
  "whose stop requires",
  "  stop s, for",
  "FAILED to stop t, for",
  " is up",
  "which pauses it",
  "whose stop of",
  "whose failed stop of",
]

test "the command agrees with the model when changes pause services" with scenarios {
  var rng = random.new(each(0..10)), printed = ""
  scenarios.run(main.main, autostart: false, () => {
    for _ in 0..1000 { printed.add(check_one_station(edit rng, has_pauses: true)) }
  })

  expect (phrases + pause_phrases).filter(phrase => not printed.contains(phrase)) == []
}

// Returns the line of each try that repeats the failed one just before it.
fn retries_in(printed: Str) -> List<Text> {
  actions = printed.lines().filter(line => not line.starts_with("    "))
  var retries = List<Text>()
  for at in 1..actions.size {
    title = actions[at - 1].strip_prefix("  FAILED to ") else continue
    if actions[at].ends_with(title) { retries.push(actions[at]) }
  }

  retries
}

test "the command agrees with the model when changes are retried" with scenarios {
  var rng = random.new(each(0..10)), printed = ""
  scenarios.run(main.main, autostart: false, () => {
    for at in 0..1000 {
      printed.add(check_one_station(edit rng, has_pauses: at % 2 == 0, has_retries: true))
    }
  })

  expect phrases.filter(phrase => not printed.contains(phrase)) == []
  retries = retries_in(printed)
  expect retries.count(line => is_repair(line)) >= 20
  expect retries.count(line => not is_repair(line)) >= 20
}
