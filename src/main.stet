// The command line of mtrace.

import cli
import crc
import io
import ./access { record_size }
import ./damage { Damaged }
import ./trace_file

// Checks memory traces. A file that's named - is standard input.
type Command =
  | check(input: cli.FileOrDash)  // verify a trace, and print its length and checksum

Command is cli.Cli

fn check(input: cli.FileOrDash) {
  var reader = trace_file.Reader.new(io.reader_or_stdin(input.path()))
  var count = 0, checksum = u64(0)
  reader.each_block(records => {
    count += records.size / record_size
    checksum = crc.crc64(checksum, records)
  })

  Console.print("{reader.format().name} trace, {count} accesses, checksum {checksum.hex(16)}")
}

fn run(command: Command) {
  match command {
    :check(input) => check(input)
  }
}

fn main() -> u8 {
  command = cli.read<Command>("mtrace") catch e { return cli.report(e) }
  run(command) catch failure {
    return match failure {
      Damaged(damaged) => io.report(1, "mtrace: the input is refused: {damaged}")
      io.Error(error) => io.report(3, "mtrace: {error}")
    }
  }

  0
}
