// The command line of mtrace.

import cli
import io
import sockets
import ./conveyor { Belts, Conveyor, Interrupted }
import ./damage { BadText, Damaged }
import ./framing { Format }
import ./operand { Operand }
import ./pipelines
import ./processor { Workload }
import ./protection { Clash, protect_input }
import ./reading { Input, TextInput }
import ./window { PastEnd, Window }
import ./writing { Form, destination_of }

// Generates, compresses, restores, checks, dumps and imports memory traces. A file that's named -
// is standard input or output.
type Command =
  | generate(output: cli.FileOrDash, Generate)  // run the processor, and write its raw trace
  | compress(input: cli.FileOrDash, output: cli.FileOrDash)  // compress a raw trace
  | restore(input: cli.FileOrDash, output: cli.FileOrDash, Window)  // restore a compressed trace
  | check(input: cli.FileOrDash)  // verify a trace, and print its length and checksum
  | dump(input: cli.FileOrDash, output: cli.FileOrDash, Window)  // write a trace's accesses as text
  | import(input: cli.FileOrDash, output: cli.FileOrDash, Import)  // make a trace from text

data Generate {
  accesses: Size = 1_000_000,   // how many accesses to write
  workload: Workload = :mixed,  // what the processor runs
  seed: u64 = 1,                // the same seed gives the same trace
}

data Import {
  raw: Bool,  // write a raw trace, and not a compressed one
}

Command is cli.Cli
Generate is cli.Cli { accesses as "-n --accesses", workload as "-w --workload" }
Import is cli.Cli

fn generate(output: Operand, options: Generate) {
  pipelines.generate(destination_of(output), options.workload, options.seed, options.accesses)
}

// The input is already a trace in this format. That usually means that the files were named in the
// wrong order.
data Already { format: Format }

fn convert(input: Operand, output: Operand, form: Form, window: Window) {
  protect_input(input, output)
  trace = Input.open(input)
  if form == :blocks(trace.format) { fail Already { format: trace.format } }

  pipelines.convert(input, trace, destination_of(output), form, window)
}

fn import_text(input: Operand, output: Operand, options: Import) {
  protect_input(input, output)
  text = TextInput.open(input)
  if text.format is some(format) { fail Already { format } }

  to: Format = if options.raw { :raw } else { :compressed }
  pipelines.import_text(input, text, destination_of(output), to)
}

fn check(input: Operand) {
  protect_input(input, :standard_output)
  pipelines.check(input, Input.open(input))
}

fn run(command: Command) {
  with Conveyor = Belts.new() {
    match command {
      :generate(output, options) => generate(Operand.output(output), options)
      :compress(input, output) =>
        convert(Operand.input(input), Operand.output(output), :blocks(:compressed), Window {})
      :restore(input, output, window) =>
        convert(Operand.input(input), Operand.output(output), :blocks(:raw), window)
      :check(input) => check(Operand.input(input))
      :dump(input, output, window) =>
        convert(Operand.input(input), Operand.output(output), :text, window)
      :import(input, output, options) =>
        import_text(Operand.input(input), Operand.output(output), options)
    }
  }
}

fn exit_code_of(command: Command) -> u8 {
  run(command) catch failure {
    return match failure {
      Damaged(damaged) => io.report(1, "mtrace: the input is refused: {damaged}")
      BadText(bad) => io.report(1, "mtrace: the input is refused: {bad}")
      Already(already) => io.report(2, "mtrace: the input is already a {already.format} trace")
      Clash(:same_file) => io.report(2, "mtrace: the output would replace the input")
      Clash(:unfinished_file) =>
        io.report(2, "mtrace: the input is the output's unfinished file, which a save would remove")
      PastEnd(past) => io.report(2, "mtrace: {past}")
      Interrupted(_) => 3  // main is about to end by its signal, so this needs no message.
      io.Error(error) if error.reason is :canceled => 3
      io.Error(error) if error.reason is :changed =>
        io.report(3, "mtrace: the input changed while it was being read")
      io.Error(error) => io.report(3, "mtrace: {error}")
    }
  }

  0
}

fn Command.saves_file(self) -> Bool {
  match self {
    :generate(output, _)
      | :compress(_, output)
      | :restore(_, output, _)
      | :dump(_, output, _)
      | :import(_, output, _) => destination_of(Operand.output(output)) is :file(_)
    :check(_) => false
  }
}

fn main() -> u8 {
  command = cli.read<Command>("mtrace") catch e { return cli.report(e) }

  // With nothing to clean up, a signal ends the run at once. One that was caught would go unnoticed
  // while a pipe or a terminal held up the output.
  if not command.saves_file() { return exit_code_of(command) }

  // Catching these lets a save remove its unfinished file, which may have gigabytes in it.
  (exit_code, received) = sockets.until_signal([:int, :term, :hup], 5s, () => exit_code_of(command))
  if received is some(signal) { Signals.exit_with_signal(signal) }
  exit_code
}
