// The command line of mtrace.

import cli
import io
import sockets
import ./conveyor { Belts, Conveyor, Interrupted }
import ./damage { BadText, Damaged }
import ./framing { Format }
import ./input_bytes { Input }
import ./operand { Operand }
import ./pipelines
import ./processor { Workload }
import ./protection { Clash, protect_input }
import ./text_input { TextInput }
import ./trace_input { TraceInput }
import ./window { PastEnd, Window }
import ./writing { Destination, Form, destination_of }

// Generates, compresses, restores, checks, dumps and imports memory traces. A file that's named -
// is standard input or output.
type Command =
  | generate(output: cli.FileOrDash, Generate)  // run the processor, and write its raw trace
  | compress(input: cli.FileOrDash, output: cli.FileOrDash)  // compress a raw trace
  | restore(input: cli.FileOrDash, output: cli.FileOrDash, Window)  // restore a compressed trace
  | check(input: cli.FileOrDash)  // verify a trace, and print its length and checksum
  | dump(input: cli.FileOrDash, output: cli.FileOrDash, Window)  // write a trace's accesses as text
  | import(input: cli.FileOrDash, output: cli.FileOrDash, Import)  // make a trace from text

data Generate {
  accesses: Size = 1_000_000,   // how many accesses to write
  workload: Workload = :mixed,  // what the processor runs
  seed: u64 = 1,                // the same seed gives the same trace
}

data Import {
  raw: Bool,  // write a raw trace, and not a compressed one
}

Command is cli.Cli
Generate is cli.Cli { accesses as "-n --accesses", workload as "-w --workload" }
Import is cli.Cli

// What the command writes to.
fn Command.output(self) -> Operand {
  match self {
    :generate(output, _)
      | :compress(_, output)
      | :restore(_, output, _)
      | :dump(_, output, _)
      | :import(_, output, _) => Operand.output(output)
    :check(_) => :standard_output
  }
}

// Opens the input, unless writing the output would harm it.
fn open_input(file: cli.FileOrDash, output: Operand) -> Input {
  input = Operand.input(file)
  protect_input(input, output)
  Input.open(input)
}

// Finds where the output leads, and has `write` write there. Opening an input may take any time, so
// do that first.
fn write_to<E>(output: Operand, write: fn(Destination) fails E) {
  destination = destination_of(output)

  // With nothing to clean up, a signal ends the run at once. One that was caught would go unnoticed
  // while a pipe or a terminal held up the output.
  if destination is not :file(_) { return write(destination) }

  // Catching these lets a save remove its unfinished file, which may have gigabytes in it. If that
  // makes the run fail, it still ends by the signal, once main has returned.
  (_, received) = sockets.until_signal([:int, :term, :hup], 5s, () => write(destination))
  if received is some(signal) { Signals.exit_with_signal(signal) }
}

fn generate(output: Operand, options: Generate) {
  write_to(output, to => pipelines.generate(to, options.workload, options.seed, options.accesses))
}

// The input is already a trace in this format. That usually means that the files were named in the
// wrong order.
data Already { format: Format }

fn convert(input: cli.FileOrDash, output: Operand, form: Form, window: Window) {
  trace = TraceInput.of(open_input(input, output))
  if form == :blocks(trace.format) { fail Already { format: trace.format } }

  write_to(output, to => pipelines.convert(trace, to, form, window))
}

fn import_text(input: cli.FileOrDash, output: Operand, options: Import) {
  text = TextInput.of(open_input(input, output))
  if text.format is some(format) { fail Already { format } }

  format: Format = if options.raw { :raw } else { :compressed }
  write_to(output, to => pipelines.import_text(text, to, format))
}

fn run(command: Command) {
  output = command.output()
  with Conveyor = Belts.new() {
    match command {
      :generate(_, options) => generate(output, options)
      :compress(input, _) => convert(input, output, :blocks(:compressed), Window {})
      :restore(input, _, window) => convert(input, output, :blocks(:raw), window)
      :check(input) => pipelines.check(TraceInput.of(open_input(input, output)))
      :dump(input, _, window) => convert(input, output, :text, window)
      :import(input, _, options) => import_text(input, output, options)
    }
  }
}

fn main() -> u8 {
  command = cli.read<Command>("mtrace") catch e { return cli.report(e) }
  run(command) catch failure {
    return match failure {
      Damaged(damaged) => io.report(1, "mtrace: the input is refused: {damaged}")
      BadText(bad) => io.report(1, "mtrace: the input is refused: {bad}")
      Already(already) => io.report(2, "mtrace: the input is already a {already.format} trace")
      Clash(:same_file) => io.report(2, "mtrace: the output would replace the input")
      Clash(:unfinished_file) =>
        io.report(2, "mtrace: the input is the output's unfinished file, which a save would remove")
      PastEnd(past) => io.report(2, "mtrace: {past}")
      Interrupted(_) => 3  // The run is about to end by its signal, so this needs no message.
      io.Error(error) if error.reason is :canceled => 3
      io.Error(error) if error.reason is :changed =>
        io.report(3, "mtrace: the input changed while it was being read")
      io.Error(error) => io.report(3, "mtrace: {error}")
    }
  }

  0
}
