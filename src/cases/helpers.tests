// The tests in this folder run the real main on a simulated computer, with a file for each subject.
import server/scenarios { CommandResult, run_command }
import ../main

// Plays the scene on a computer with a description named "wanted" and a machine named "found".
pub fn with_files(wanted: Str, found: Str, scene: fn()) {
  files: [(Str, [u8])] = [("wanted", wanted), ("found", found)]
  scenarios.run(main.main, autostart: false, files: files, scene)
}

// Runs the command once on those two files, with no options.
pub fn run_on(wanted: Str, found: Str) -> CommandResult {
  var outcome: CommandResult? = none
  with_files(wanted, found, () => { outcome = run_command("wanted found") })
  outcome else panic("the scene has been played")
}
