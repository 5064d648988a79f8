// The work of each command, as stages that run side by side on threads of their own. Each stage
// sends batches to the one before it in the list, and stage 0 writes the output.

import cores
import io
import ./access { record_size }
import ./conveyor { Interrupted }
import ./damage { Damaged }
import ./framing { Format, Records, max_count }
import ./input_bytes { Input }
import ./pipes
import ./processor { Processor, Workload }
import ./summary { Summary }
import ./text_file
import ./text_input { TextInput }
import ./trace_file { Reader }
import ./trace_input { TraceInput }
import ./window { Cutter, Window }
import ./writing { Destination, Form }

// Writes the raw trace of the processor's first `count` accesses.
pub fn generate(destination: Destination, workload: Workload, seed: u64, count: Size) {
  cores.each(2, stage => match stage {
    0 => writing.save(destination)
    else => send_generated(workload, seed, count)
  })
}

fn send_generated(workload: Workload, seed: u64, count: Size) {
  var processor = Processor.new(workload, seed)
  var records = List.filled(max_count * record_size, u8(0))
  writing.send_trace(:blocks(:raw), (edit output) => {
    for done in 0..count by max_count {
      size = min(count - done, max_count) * record_size
      processor.fill(edit records[..size])
      output.add_block(Records { bytes: records[..size] })
    }
  })
}

// Rewrites a window of a trace in another form, with the same blocks, cut down to the window.
pub fn convert(trace: TraceInput, destination: Destination, form: Form, window: Window) {
  cores.each(3, stage => match stage {
    0 => writing.save(destination)
    1 => send_converted(form, window, destination.is_awaited())
    else => send_input(trace.input, () => trace.send_blocks())
  })
}

fn send_input(input: Input, send: fn() fails Damaged | io.Error | Interrupted) {
  pipes.as_reader(input.operand.path(), () => conveyor.feed(:incoming, () => send()))
}

// What follows the window is still read, since a damaged trace has to be refused.
fn send_converted(to: Form, window: Window, is_awaited: Bool) {
  // The output is only marked as whole once all of the input has been read and found sound.
  claim before trace_file.Writer.finish(_, _) { conveyor.each_batch returned _ }
  claim before text_file.Writer.finish(_, _) { conveyor.each_batch returned _ }

  // Nor is a window that came up short. The trace's length is only judged once it's known.
  claim before trace_file.Writer.finish(_, _) { Cutter.finish returned _ }
  claim before text_file.Writer.finish(_, _) { Cutter.finish returned _ }
  claim before Cutter.finish(_) { conveyor.each_batch returned _ }

  var reader = Reader.new(), cutter = Cutter.new(window)
  writing.send_trace(to, (edit output) => {
    conveyor.each_batch(:incoming, batch => {
      reader.each_block(batch, block => {
        if cutter.cut(block) is some(records) { output.add_block(records) }
      })

      // The next program in a pipeline gets what there is, while this one waits for more, or reads
      // what follows the window.
      if is_awaited and (cutter.is_done() or conveyor.is_idle(:incoming)) { output.flush() }
    })

    cutter.finish()
  })
}

pub fn import_text(text: TextInput, destination: Destination, format: Format) {
  cores.each(4, stage => match stage {
    0 => writing.save(destination)
    1 => send_imported(format, destination.is_awaited())
    2 => conveyor.feed(:parsed, () => send_parsed())
    else => send_input(text.input, () => text.send_text())
  })
}

// Parsing a random trace takes as long as compressing it, so each has a thread.
fn send_parsed() {
  // It only succeeds once all of the text has been read, and may end there.
  claim if succeeds { text_file.Reader.finish returned _ }
  claim before text_file.Reader.finish(_, _) { conveyor.each_batch returned _ }

  var reader = text_file.Reader.new()
  conveyor.each_batch(:incoming, batch => reader.add(batch.contents(), send_records))
  reader.finish(send_records)
}

fn send_records(records: Records) {
  var batch = conveyor.next_empty(:parsed)
  batch.add(records.bytes)
  conveyor.send(:parsed, batch)
}

fn send_imported(to: Format, is_awaited: Bool) {
  // The output is only marked as whole once all of the text has been found sound.
  claim before trace_file.Writer.finish(_, _) { conveyor.each_batch returned _ }

  writing.send_trace(:blocks(to), (edit output) => conveyor.each_batch(:parsed, batch => {
    output.add_block(Records { bytes: batch.contents() })
    if is_awaited and conveyor.is_idle(:parsed) { output.flush() }
  }))
}

// Prints the trace's format, length and checksum, if it's sound.
pub fn check(trace: TraceInput) {
  cores.each(2, stage => match stage {
    0 => print_summary(trace.format)
    else => send_input(trace.input, () => trace.send_blocks())
  })
}

fn print_summary(format: Format) {
  var total = Summary {}, reader = Reader.new()
  conveyor.each_batch(:incoming, batch => reader.each_block(batch, records => {
    total = total.after(records.bytes)
  }))

  io.write_stdout("{format} trace, {total}\n")
}
