// What an input or an output on the command line stands for.

import cli
import io

// The name `-` stands for a standard stream.
pub type Operand = named(Path) | standard_input | standard_output

pub fn Operand.input(file: cli.FileOrDash) -> Operand {
  if file.path() is some(path) { :named(path) } else { :standard_input }
}

pub fn Operand.output(file: cli.FileOrDash) -> Operand {
  if file.path() is some(path) { :named(path) } else { :standard_output }
}

// A path by which its file can be looked at.
pub fn Operand.path(self) -> Path {
  match self {
    :named(path) => path
    :standard_input => "/dev/stdin"
    :standard_output => "/dev/stdout"
  }
}

// Describes its file, if it has one. A standard stream still works on a system that won't say which
// file it is.
pub fn Operand.stat(self) -> io.Stat? {
  if self is :named(path) { return io.stat(path) }
  io.stat(@path()) catch _ { none }
}
