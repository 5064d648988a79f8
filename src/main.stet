// The command line of mtrace.

import cli
import cores
import io
import sockets
import ./access { record_size }
import ./conveyor { Belts, Conveyor, Interrupted }
import ./damage { BadText, Damaged }
import ./framing { Format, Records, max_count }
import ./reading { Input, TextInput }
import ./operand { Operand }
import ./pipes
import ./processor { Processor, Workload }
import ./protection { Clash, protect_input }
import ./summary { Summary }
import ./text_file
import ./trace_file { Reader }
import ./window { Cutter, PastEnd, Window }
import ./writing { Form, destination_of }

// Generates, compresses, restores, checks, dumps and imports memory traces. A file that's named -
// is standard input or output.
type Command =
  | generate(output: cli.FileOrDash, Generate)  // run the processor, and write its raw trace
  | compress(input: cli.FileOrDash, output: cli.FileOrDash)  // compress a raw trace
  | restore(input: cli.FileOrDash, output: cli.FileOrDash, Window)  // restore a compressed trace
  | check(input: cli.FileOrDash)  // verify a trace, and print its length and checksum
  | dump(input: cli.FileOrDash, output: cli.FileOrDash, Window)  // write a trace's accesses as text
  | import(input: cli.FileOrDash, output: cli.FileOrDash, Import)  // make a trace from text

data Generate {
  accesses: Size = 1_000_000,   // how many accesses to write
  workload: Workload = :mixed,  // what the processor runs
  seed: u64 = 1,                // the same seed gives the same trace
}

data Import {
  raw: Bool,  // write a raw trace, and not a compressed one
}

Command is cli.Cli
Generate is cli.Cli { accesses as "-n --accesses", workload as "-w --workload" }
Import is cli.Cli

fn generate(output: Operand, options: Generate) {
  cores.each(2, stage => match stage {
    0 => writing.save(destination_of(output))
    else => send_generated(options)
  })
}

fn send_generated(options: Generate) {
  var processor = Processor.new(options.workload, options.seed)
  var records = List.filled(max_count * record_size, u8(0))
  writing.send_trace(:blocks(:raw), (edit output) => {
    for done in 0..options.accesses by max_count {
      size = min(options.accesses - done, max_count) * record_size
      processor.fill(edit records[..size])
      output.add_block(Records { bytes: records[..size] })
    }
  })
}

// The input is already a trace in this format. That usually means that the files were named in the
// wrong order.
data Already { format: Format }

// Rewrites a window of a trace in another form, with the same blocks, cut down to the window.
fn convert(input: Operand, output: Operand, form: Form, window: Window) {
  protect_input(input, output)
  trace = Input.open(input)
  if form == :blocks(trace.format) { fail Already { format: trace.format } }

  destination = destination_of(output)
  cores.each(3, stage => match stage {
    0 => writing.save(destination)
    1 => send_converted(form, window, destination.is_awaited())
    else => send_input(input, () => trace.send_blocks())
  })
}

fn send_input(input: Operand, send: fn() fails Damaged | io.Error | Interrupted) {
  pipes.as_reader(input.path(), () => conveyor.feed(:incoming, () => send()))
}

// What follows the window is still read, since a damaged trace has to be refused.
fn send_converted(to: Form, window: Window, is_awaited: Bool) {
  // The output is only marked as whole once all of the input has been read and found sound.
  claim before trace_file.Writer.finish(_, _) { conveyor.each_batch returned _ }
  claim before text_file.Writer.finish(_, _) { conveyor.each_batch returned _ }

  // Nor is a window that came up short. The trace's length is only judged once it's known.
  claim before trace_file.Writer.finish(_, _) { Cutter.finish returned _ }
  claim before text_file.Writer.finish(_, _) { Cutter.finish returned _ }
  claim before Cutter.finish(_) { conveyor.each_batch returned _ }

  var reader = Reader.new(), cutter = Cutter.new(window)
  writing.send_trace(to, (edit output) => {
    conveyor.each_batch(:incoming, batch => {
      reader.each_block(batch, block => {
        if cutter.cut(block) is some(records) { output.add_block(records) }
      })

      // The next program in a pipeline gets what there is, while this one waits for more, or reads
      // what follows the window.
      if is_awaited and (cutter.is_done() or conveyor.is_idle(:incoming)) { output.flush() }
    })

    cutter.finish()
  })
}

fn import_text(input: Operand, output: Operand, options: Import) {
  protect_input(input, output)
  text = TextInput.open(input)
  if text.format is some(format) { fail Already { format } }

  destination = destination_of(output)
  cores.each(4, stage => match stage {
    0 => writing.save(destination)
    1 => send_imported(if options.raw { :raw } else { :compressed }, destination.is_awaited())
    2 => conveyor.feed(:parsed, () => send_parsed())
    else => send_input(input, () => text.send_text())
  })
}

// Parsing a random trace takes as long as compressing it, so each has a thread.
fn send_parsed() {
  // It only succeeds once all of the text has been read, and may end there.
  claim if succeeds { text_file.Reader.finish returned _ }
  claim before text_file.Reader.finish(_, _) { conveyor.each_batch returned _ }

  var reader = text_file.Reader.new()
  conveyor.each_batch(:incoming, batch => reader.add(batch.bytes[..batch.size], send_records))
  reader.finish(send_records)
}

fn send_records(records: Records) {
  var batch = conveyor.next_empty(:parsed)
  _ = batch.add(records.bytes, full_size: records.bytes.size)
  conveyor.send(:parsed, batch)
}

fn send_imported(to: Format, is_awaited: Bool) {
  // The output is only marked as whole once all of the text has been found sound.
  claim before trace_file.Writer.finish(_, _) { conveyor.each_batch returned _ }

  writing.send_trace(:blocks(to), (edit output) => conveyor.each_batch(:parsed, batch => {
    output.add_block(Records { bytes: batch.bytes[..batch.size] })
    if is_awaited and conveyor.is_idle(:parsed) { output.flush() }
  }))
}

fn check(input: Operand) {
  protect_input(input, :standard_output)
  trace = Input.open(input)
  cores.each(2, stage => match stage {
    0 => print_summary(trace.format)
    else => send_input(input, () => trace.send_blocks())
  })
}

fn print_summary(format: Format) {
  var total = Summary {}, reader = Reader.new()
  conveyor.each_batch(:incoming, batch => reader.each_block(batch, records => {
    total = total.after(records.bytes)
  }))

  io.write_stdout("{format} trace, {total}\n")
}

fn run(command: Command) {
  with Conveyor = Belts.new() {
    match command {
      :generate(output, options) => generate(Operand.output(output), options)
      :compress(input, output) =>
        convert(Operand.input(input), Operand.output(output), :blocks(:compressed), Window {})
      :restore(input, output, window) =>
        convert(Operand.input(input), Operand.output(output), :blocks(:raw), window)
      :check(input) => check(Operand.input(input))
      :dump(input, output, window) =>
        convert(Operand.input(input), Operand.output(output), :text, window)
      :import(input, output, options) =>
        import_text(Operand.input(input), Operand.output(output), options)
    }
  }
}

fn exit_code_of(command: Command) -> u8 {
  run(command) catch failure {
    return match failure {
      Damaged(damaged) => io.report(1, "mtrace: the input is refused: {damaged}")
      BadText(bad) => io.report(1, "mtrace: the input is refused: {bad}")
      Already(already) => io.report(2, "mtrace: the input is already a {already.format} trace")
      Clash(:same_file) => io.report(2, "mtrace: the output would replace the input")
      Clash(:unfinished_file) =>
        io.report(2, "mtrace: the input is the output's unfinished file, which a save would remove")
      PastEnd(past) => io.report(2, "mtrace: {past}")
      Interrupted(_) => 3  // main is about to end by its signal, so this needs no message.
      io.Error(error) if error.reason is :canceled => 3
      io.Error(error) if error.reason is :changed =>
        io.report(3, "mtrace: the input changed while it was being read")
      io.Error(error) => io.report(3, "mtrace: {error}")
    }
  }

  0
}

fn Command.saves_file(self) -> Bool {
  match self {
    :generate(output, _)
      | :compress(_, output)
      | :restore(_, output, _)
      | :dump(_, output, _)
      | :import(_, output, _) => destination_of(Operand.output(output)) is :file(_)
    :check(_) => false
  }
}

fn main() -> u8 {
  command = cli.read<Command>("mtrace") catch e { return cli.report(e) }

  // With nothing to clean up, a signal ends the run at once. One that was caught would go unnoticed
  // while a pipe or a terminal held up the output.
  if not command.saves_file() { return exit_code_of(command) }

  // Catching these lets a save remove its unfinished file, which may have gigabytes in it.
  (exit_code, received) = sockets.until_signal([:int, :term, :hup], 5s, () => exit_code_of(command))
  if received is some(signal) { Signals.exit_with_signal(signal) }
  exit_code
}
