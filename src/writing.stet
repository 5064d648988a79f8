// Writes a command's output, which is a trace file or a dump. One thread turns blocks into its
// bytes and sends them in batches. Another takes those to their destination, so that the first
// doesn't wait for each write.

import file_changes
import io
import tasks
import ./batch { Batch }
import ./conveyor { Interrupted }
import ./damage { BadText, Damaged }
import ./framing { Format, Records }
import ./operand { Operand }
import ./pipes
import ./text_file
import ./trace_file
import ./window { PastEnd }

// A file takes writes fastest if they begin and end at round offsets.
const batch_size = 384 * 1024

// This is more than a pipe holds, so once it has been written, the pipe's reader has begun.
const past_pipe = 3 << 19

const sync_interval = 1 << 24

// ## Making the bytes

// Gathers the pieces of the output into batches, and sends them on the outgoing belt.
type Gatherer { batch: Batch? = none }

fn Gatherer.add(edit self, piece: [u8]) {
  var rest = piece
  while not rest.is_empty() {
    var batch = @batch.take() else conveyor.next_empty(:outgoing)
    size = min(rest.size, batch_size - batch.size)
    batch.add(rest[..size])
    rest = rest[size..]
    if batch.size == batch_size { conveyor.send(:outgoing, batch) } else { @batch = batch }
  }
}

fn Gatherer.flush(edit self) {
  if @batch.take() is some(batch) { conveyor.send(:outgoing, batch) }
}

// How a trace is written: as blocks in one of their formats, or as a dump.
pub type Form = blocks(Format) | text

type Writer = blocks(trace_file.Writer) | text(text_file.Writer)

pub type Output { writer: Writer, gatherer: Gatherer }

fn Output.start(form: Form) -> Output {
  var gatherer = Gatherer {}
  writer: Writer = match form {
    :blocks(format) => :blocks(trace_file.Writer.start(format, piece => gatherer.add(piece)))
    :text => :text(text_file.Writer.start(piece => gatherer.add(piece)))
  }

  Output { writer, gatherer }
}

pub fn Output.add_block(edit self, records: Records) {
  conveyor.stop_if_interrupted()
  match edit @writer {
    :blocks(writer) => writer.add_block(records, piece => @gatherer.add(piece))
    :text(writer) => writer.add_block(records, piece => @gatherer.add(piece))
  }
}

fn Output.finish(edit self) {
  match edit @writer {
    :blocks(writer) => writer.finish(piece => @gatherer.add(piece))
    :text(writer) => writer.finish(piece => @gatherer.add(piece))
  }
}

// Sends the blocks so far, without waiting for their batch to fill.
pub fn Output.flush(edit self) { @gatherer.flush() }

// Sends a trace that has the blocks that `fill` adds. If it fails, those are still sent, but the
// end isn't marked.
pub fn send_trace(
  form: Form,
  fill: fn(edit Output) fails Damaged | BadText | PastEnd | io.Error | Interrupted,
) {
  conveyor.feed(:outgoing, () => {
    var output = Output.start(form)
    fill(edit output) catch failure {
      output.flush()
      fail failure
    }

    output.finish()
    output.flush()
  })
}

// ## Destinations

// Where the bytes go. A file is replaced whole, and the others take them as they come.
pub type Destination = file(Path) | standard_output | pipe(Path) | device(Path)

// Whether another program may be waiting for each block.
pub fn Destination.is_awaited(self) -> Bool { self is :standard_output | :pipe(_) }

// What the output leads to.
pub fn destination_of(output: Operand) -> Destination {
  :named(name) = output else return :standard_output
  stat = io.stat(name) catch _ { none }  // If it can't be looked at, saving will say why.
  match stat?.kind else :file {
    :pipe | :socket => if is_standard_output(name) { :standard_output } else { :pipe(name) }
    :char_device => :device(name)
    :file | :folder | :link | :block_device | :unknown => :file(name)
  }
}

fn is_standard_output(path: Path) -> Bool {
  io.is_same_file(path, Operand.standard_output.path()) catch _ { false }
}

// ## Saving

// Writes what's sent on the outgoing belt.
pub fn save(destination: Destination) {
  match destination {
    :standard_output =>
      write_in_order(Operand.standard_output.path(), bytes => io.write_stdout(bytes))
    :pipe(path) => {
      pipe = file_changes.create(path)  // `save_or_print` would hold bytes back in its buffer.
      write_in_order(path, bytes => pipe.add(bytes))
    }
    :file(path) if is_plain_file(path) => save_file(path)
    :file(path) | :device(path) => io.save_or_print(path, add => write_in_order(path, add))
  }
}

fn write_in_order(path: Path, add: fn([u8]) fails io.Error) {
  var written = 0
  conveyor.each_batch(:outgoing, batch => {
    add(batch.contents())
    if written < past_pipe <= written + batch.size { pipes.join_reader(path) }
    written += batch.size
  })
}

// Whether the name is free, or is a regular file's. If that can't be told, saving will say why.
fn is_plain_file(path: Path) -> Bool {
  stat = io.stat_no_follow(path) catch _ { return false }
  stat is none or stat?.kind == :file
}

// The disk is the slowest part, so it's set to work after every `interval` bytes, and not only by
// the sync that ends the save.
fn save_file(path: Path, interval: Size = sync_interval) {
  file_changes.save_by_writer(path, (edit writer) => {
    var synced = 0
    conveyor.each_batch(:outgoing, batch => {
      writer.add(batch.contents())
      if writer.position() - synced >= interval {
        synced = writer.position()
        start_sync(edit writer)
      }
    })

    // This learns whether the last of those failed.
    if synced > 0 { writer.sync() }
  })
}

// A sync carries on when the wait for it is canceled, and the next one reports how it ended.
fn start_sync(edit writer: file_changes.Writer) {
  var failure: io.Error? = none
  _ = tasks.race(() => writer.sync() catch error { failure = error }, () => tasks.sleep(0s))
  if failure is some(error) and error.reason is not :canceled { fail error }
}
