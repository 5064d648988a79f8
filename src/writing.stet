// Writes a trace file from batches, so that the thread that makes them doesn't wait for each write.

import io
import ./conveyor { Batch, Interrupted, batch_size }
import ./damage { Damaged }
import ./framing { Format }
import ./pipes
import ./trace_file { Writer }

// This many batches are more than a pipe holds, so once they're written its reader has begun.
const batches_past_pipe = 4

// Gathers the pieces of a file into batches, and sends them on the outgoing belt.
type Gatherer { batch: Batch? = none }

// A piece isn't divided, so a batch ends with a block or with the header of the next one.
fn Gatherer.add(edit self, piece: [u8]) {
  require piece.size <= batch_size

  if @batch is some(batch) and batch.size + piece.size > batch_size { @flush() }
  if @batch is none { @batch = conveyor.next_empty(:outgoing) }
  if edit @batch is some(batch) {
    batch.bytes[batch.size..][..piece.size].copy_from(piece)
    batch.size += piece.size
  }
}

fn Gatherer.flush(edit self) {
  if @batch.take() is some(batch) { conveyor.send(:outgoing, batch) }
}

pub type Output { writer: Writer, gatherer: Gatherer }

pub fn Output.add_block(edit self, records: [u8]) {
  conveyor.stop_if_interrupted()
  @writer.add_block(records, piece => @gatherer.add(piece))
}

// Sends the blocks so far, without waiting for their batch to fill.
pub fn Output.flush(edit self) { @gatherer.flush() }

// Sends a trace that has the blocks that `fill` adds. If it fails, those are still sent, but the
// end isn't marked.
pub fn send_trace(format: Format, fill: fn(edit Output) fails Damaged | io.Error | Interrupted) {
  conveyor.feed(:outgoing, () => {
    var gatherer = Gatherer {}
    var output = Output { writer: Writer.start(format, piece => gatherer.add(piece)), gatherer }
    fill(edit output) catch failure {
      output.flush()
      fail failure
    }

    output.writer.finish(piece => output.gatherer.add(piece))
    output.flush()
  })
}

// Writes what's sent to the file, or to standard output if there's no path.
pub fn save(path: Path?) {
  var batches = 0
  io.save_or_print(path, add => conveyor.each_batch(:outgoing, batch => {
    add(batch.bytes[..batch.size])
    batches += 1
    if batches == batches_past_pipe { pipes.join_reader(path else "/dev/stdout") }
  }))
}
