// The command line of mtrace.

import cli
import crc
import io
import ./access { record_size }
import ./damage { Damaged }
import ./framing { max_count }
import ./processor { Processor, Workload }
import ./trace_file

// Generates and checks memory traces. A file that's named - is standard input or output.
type Command =
  | generate(output: cli.FileOrDash, Generate)  // run the processor, and write its raw trace
  | check(input: cli.FileOrDash)                // verify a trace, and print its length and checksum

data Generate {
  accesses: Size = 1_000_000,   // how many accesses to write
  workload: Workload = :mixed,  // what the processor runs
  seed: u64 = 1,                // the same seed gives the same trace
}

Command is cli.Cli
Generate is cli.Cli { accesses as "-n --accesses", workload as "-w --workload" }

fn generate(output: cli.FileOrDash, options: Generate) {
  var processor = Processor.new(options.workload, options.seed)
  var records = List.filled(max_count * record_size, u8(0))
  io.save_or_print(output.path(), add => trace_file.write(:raw, add, add_block => {
    for done in 0..options.accesses by max_count {
      size = min(options.accesses - done, max_count) * record_size
      processor.fill(edit records[..size])
      add_block(records[..size])
    }
  }))
}

fn check(input: cli.FileOrDash) {
  var reader = trace_file.Reader.new(io.reader_or_stdin(input.path()))
  var count = 0, checksum = u64(0)
  reader.each_block(records => {
    count += records.size / record_size
    checksum = crc.crc64(checksum, records)
  })

  Console.print("{reader.format().name} trace, {count} accesses, checksum {checksum.hex(16)}")
}

fn run(command: Command) {
  match command {
    :generate(output, options) => generate(output, options)
    :check(input) => check(input)
  }
}

fn main() -> u8 {
  command = cli.read<Command>("mtrace") catch e { return cli.report(e) }
  run(command) catch failure {
    return match failure {
      Damaged(damaged) => io.report(1, "mtrace: the input is refused: {damaged}")
      io.Error(error) => io.report(3, "mtrace: {error}")
    }
  }

  0
}
