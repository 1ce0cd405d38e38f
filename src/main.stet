// settle DESCRIPTION MACHINE
//
// Repairs a text model of a machine until it matches its description. Only this module uses files.

import cli
import io
import ./description
import ./machine_text
import ./passes { Ending }
import ./plan { Plan }
import ./report
import ./syntax { Mistake }

// Repairs a model of a machine until it matches its description.
data Options {
  description: cli.File,  // what should be on the machine
  machine: cli.File,      // what is on it now
}

Options is cli.Cli { description as "DESCRIPTION", machine as "MACHINE" }

// Why the command couldn't do its job.
type Trouble { message: Text }

fn exit_code(ending: Ending) -> u8 {
  match ending {
    :settled => 0
    :looped(cycle) => if cycle.is_fight() { 3 } else { 1 }
  }
}

fn load<T: Owned>(file: cli.File, parse: fn(Str) -> T fails Mistake) -> T {
  text = io.read_text(file.path()) catch e { fail Trouble { message: "{file}: {e.reason}" } }
  parse(text) catch e { fail Trouble { message: "{file}:{e.line}: {e.message}" } }
}

fn settle(options: Options) -> u8 {
  plan = load(options.description, text => Plan.of(description.parse(text)))
  var machine = load(options.machine, text => machine_text.parse(text))
  outcome = passes.repeat(plan, edit machine, (number, turns) => {
    print(report.pass_text(number, plan, turns))
  })

  print("\n{report.outcome_text(plan, outcome)}")
  print("\n# The resulting machine\n{machine_text.render(machine)}")
  exit_code(outcome.ending)
}

fn print(text: Str) {
  io.with_stdout(add => add(text)) catch e {
    fail Trouble { message: "the output is incomplete: {e}" }
  }
}

fn main() -> u8 {
  options = cli.read<Options>("settle") catch e { return cli.report(e) }
  settle(options) catch trouble {
    io.print_error("settle: {trouble.message}")
    2
  }
}
