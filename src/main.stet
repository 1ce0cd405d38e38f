// settle DESCRIPTION MACHINE [--out FILE] [--max-passes N]
//
// Repairs a text model of a machine until it matches its description. Only this module uses files.

import cli
import io
import ./description
import ./machine_text
import ./passes { Ending }
import ./plan { Plan }
import ./report
import ./syntax { Mistake }
import ./warnings

// Repairs a model of a machine until it matches its description.
data Options {
  description: cli.File,      // what should be on the machine
  machine: cli.File,          // what is on it now
  out: cli.File?,             // save the resulting machine here, which may be MACHINE itself
  max_passes: passes.Limit?,  // stop after N passes, even if there's more to do
}

Options is cli.Cli {
  description as "DESCRIPTION",
  machine as "MACHINE",
  out as "--out FILE",
  max_passes as "--max-passes N"
}

// Why the command couldn't do its job.
type Trouble { message: Text }

fn file_trouble(file: cli.File, error: io.Error) -> Trouble {
  Trouble { message: "{file}: {error.reason}" }
}

fn exit_code(ending: Ending) -> u8 {
  match ending {
    :settled => 0
    :looped(cycle) => if cycle.is_fight() { 3 } else { 1 }
    :cut_off => 4
  }
}

fn load<T: Owned>(file: cli.File, parse: fn(Str) -> T fails Mistake) -> T {
  bytes = io.read(file.path()) catch e { fail file_trouble(file, e) }
  parse(syntax.decode(bytes)) catch e { fail Trouble { message: "{file}:{e.line}: {e.message}" } }
}

fn settle(options: Options) -> u8 {
  plan = load(options.description, text => Plan.of(description.parse(text)))
  found = load(options.machine, text => machine_text.parse(text))
  for warning in warnings.find(found.mentions, plan.declared_items(), found.listed) {
    io.print_error("settle: {options.machine}:{warning.line}: warning: {warning.message}")
  }

  if options.out is some(out) { check_out(out, options.description) }

  var machine = take found.machine
  outcome = passes.repeat(plan, edit machine, options.max_passes, (number, turns) => {
    print(report.pass_text(number, plan, turns))
  })

  model = machine_text.render(machine)
  if options.out is some(out) { save(out, model) }

  print("\n{report.outcome_text(plan, outcome)}")
  print("\n# The resulting machine\n{model}")
  exit_code(outcome.ending)
}

fn check_out(out: cli.File, wanted: cli.File) {
  is_same = io.is_same_file(out.path(), wanted.path()) catch e { fail file_trouble(out, e) }
  if is_same {
    fail Trouble { message: "{out}: --out would overwrite the description" }
  }
}

fn save(out: cli.File, model: Str) {
  io.save_or_print(out.path(), add => add(model)) catch e { fail file_trouble(out, e) }
}

fn print(text: Str) {
  io.with_stdout(add => add(text)) catch e {
    fail Trouble { message: "the output is incomplete: {e}" }
  }
}

fn main() -> u8 {
  options = cli.read<Options>("settle") catch e { return cli.report(e) }
  settle(options) catch trouble {
    io.print_error("settle: {trouble.message}")
    2
  }
}
