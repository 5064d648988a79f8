// The command line of mtrace.

import cli
import cores
import io
import sockets
import ./access { record_size }
import ./conveyor { Belts, Conveyor, Interrupted }
import ./damage { Damaged }
import ./framing { Format, Records, max_count }
import ./reading { Input }
import ./pipes
import ./processor { Processor, Workload }
import ./summary { Summary }
import ./text_file
import ./trace_file { Reader }
import ./writing { Form, destination_of }

// Generates, compresses, restores, checks and dumps memory traces. A file that's named - is
// standard input or output.
type Command =
  | generate(output: cli.FileOrDash, Generate)  // run the processor, and write its raw trace
  | compress(input: cli.FileOrDash, output: cli.FileOrDash)  // compress a raw trace
  | restore(input: cli.FileOrDash, output: cli.FileOrDash)  // restore a compressed trace
  | check(input: cli.FileOrDash)  // verify a trace, and print its length and checksum
  | dump(input: cli.FileOrDash, output: cli.FileOrDash)  // write a trace's accesses as text

data Generate {
  accesses: Size = 1_000_000,   // how many accesses to write
  workload: Workload = :mixed,  // what the processor runs
  seed: u64 = 1,                // the same seed gives the same trace
}

Command is cli.Cli
Generate is cli.Cli { accesses as "-n --accesses", workload as "-w --workload" }

fn generate(output: cli.FileOrDash, options: Generate) {
  cores.each(2, stage => match stage {
    0 => writing.save(destination_of(output.path()))
    else => send_generated(options)
  })
}

fn send_generated(options: Generate) {
  var processor = Processor.new(options.workload, options.seed)
  var records = List.filled(max_count * record_size, u8(0))
  writing.send_trace(:blocks(:raw), (edit output) => {
    for done in 0..options.accesses by max_count {
      size = min(options.accesses - done, max_count) * record_size
      processor.fill(edit records[..size])
      output.add_block(Records { bytes: records[..size] })
    }
  })
}

// Either of these usually means that the files were named in the wrong order, or one was named
// twice.
type Mistake = already(Format) | same_file

// Describes the file at the path, or else the one behind the standard stream. A stream still works
// on a system that won't say which file it is.
fn stat_of(path: Path?, stream: Path) -> io.Stat? {
  if path is some(name) { return io.stat(name) }
  io.stat(stream) catch _ { none }
}

// Opens the input, unless writing the output would change it. A socket or a terminal can be both,
// since it doesn't give back what's written to it.
fn open_input(input: Path?, output: Path?) -> Input {
  (from, to) = (stat_of(input, "/dev/stdin"), stat_of(output, "/dev/stdout"))
  if from is some(source) and to is some(target) and source.is_same_file(target) {
    if source.kind is not :socket | :char_device { fail Mistake.same_file }
  }

  Input.open(input)
}

// Rewrites a trace in another form, with the same blocks.
fn convert(input: cli.FileOrDash, output: cli.FileOrDash, form: Form) {
  trace = open_input(input.path(), output.path())
  if form == :blocks(trace.format) { fail Mistake.already(trace.format) }

  destination = destination_of(output.path())
  cores.each(3, stage => match stage {
    0 => writing.save(destination)
    1 => send_converted(form, is_awaited: destination is :standard_output | :pipe(_))
    else => send_input(input, trace)
  })
}

fn send_input(input: cli.FileOrDash, trace: Input) {
  pipes.as_reader(
    input.path() else "/dev/stdin",
    () => conveyor.feed(:incoming, () => trace.send_blocks()),
  )
}

fn send_converted(to: Form, is_awaited: Bool) {
  // The output is only marked as whole once all of the input has been read and found sound.
  claim before trace_file.Writer.finish(_, _) { conveyor.each_batch returned _ }
  claim before text_file.Writer.finish(_, _) { conveyor.each_batch returned _ }

  var reader = Reader.new()
  writing.send_trace(to, (edit output) => conveyor.each_batch(:incoming, batch => {
    reader.each_block(batch, records => output.add_block(records))

    // The next program in a pipeline gets what there is, while this one waits for more.
    if is_awaited and conveyor.is_idle(:incoming) { output.flush() }
  }))
}

fn check(input: cli.FileOrDash) {
  trace = open_input(input.path(), output: none)
  cores.each(2, stage => match stage {
    0 => print_summary(trace.format)
    else => send_input(input, trace)
  })
}

fn print_summary(format: Format) {
  var total = Summary {}, reader = Reader.new()
  conveyor.each_batch(:incoming, batch => reader.each_block(batch, records => {
    total = total.after(records.bytes)
  }))

  io.write_stdout("{format} trace, {total}\n")
}

fn run(command: Command) {
  with Conveyor = Belts.new() {
    match command {
      :generate(output, options) => generate(output, options)
      :compress(input, output) => convert(input, output, :blocks(:compressed))
      :restore(input, output) => convert(input, output, :blocks(:raw))
      :check(input) => check(input)
      :dump(input, output) => convert(input, output, :text)
    }
  }
}

fn exit_code_of(command: Command) -> u8 {
  run(command) catch failure {
    return match failure {
      Damaged(damaged) => io.report(1, "mtrace: the input is refused: {damaged}")
      Mistake(:already(format)) => io.report(2, "mtrace: the input is already a {format} trace")
      Mistake(:same_file) => io.report(2, "mtrace: the output would replace the input")
      Interrupted(_) => 3  // main is about to end by its signal, so this needs no message.
      io.Error(error) if error.reason is :canceled => 3
      io.Error(error) => io.report(3, "mtrace: {error}")
    }
  }

  0
}

fn Command.saves_file(self) -> Bool {
  match self {
    :generate(output, _) | :compress(_, output) | :restore(_, output) | :dump(_, output) =>
      destination_of(output.path()) is :file(_)
    :check(_) => false
  }
}

fn main() -> u8 {
  command = cli.read<Command>("mtrace") catch e { return cli.report(e) }

  // With nothing to clean up, a signal ends the run at once. One that was caught would go unnoticed
  // while a pipe or a terminal held up the output.
  if not command.saves_file() { return exit_code_of(command) }

  // Catching these lets a save remove its unfinished file, which may have gigabytes in it.
  (exit_code, received) = sockets.until_signal([:int, :term, :hup], 5s, () => exit_code_of(command))
  if received is some(signal) { Signals.exit_with_signal(signal) }
  exit_code
}
