// Turns the blocks of a trace file into records, and records into blocks. It works a block at a
// time, so that memory doesn't grow with the trace.

import ./access { record_size }
import ./codec { Coder }
import ./conveyor { Batch }
import ./damage { Damaged, Problem }
import ./framing { Chain, Count, Format, Header, header_size, max_count, signature_size }

// What a compressed trace needs on either side: the coder, and room for a block.
type Compression { coder: Coder, buffer: List<u8> }

fn compression_for(format: Format) -> Compression? {
  match format {
    :raw => none
    :compressed => Compression {
      coder: Coder.new(),
      buffer: List.filled(max_count * record_size, u8(0)),
    }
  }
}

// `offset` is where in the file the next block begins.
pub type Reader { compression: Compression?, offset: Int = signature_size }

pub fn Reader.new(format: Format) -> Reader { Reader { compression: compression_for(format) } }

// Passes on the records of each block in the file's next batch, once the block has been verified.
pub fn Reader.each_block<E>(edit self, batch: Batch, visit: fn([u8]) fails E) {
  var at = 0
  for header in batch.headers {
    payload = batch.bytes[at + header_size..at + header.block_size()]
    @read_block(header, payload, visit) catch Problem(problem) {
      fail Damaged { problem, offset: @offset }
    }

    at += header.block_size()
    @offset += header.block_size()
  }
}

fn Reader.read_block<E>(edit self, header: Header, payload: [u8], visit: fn([u8]) fails E) {
  header.verify(payload)
  if header.is_end() { return }

  if edit @compression is some(compression) {
    edit records = compression.buffer[..header.count * record_size]
    compression.coder.decode(payload, edit records)
    visit(records)
  } else {
    visit(payload)
  }
}

// Each of a Writer's calls passes the file's next pieces to `add`.
pub type Writer { chain: Chain, compression: Compression? }

pub fn Writer.start<E>(format: Format, add: fn([u8]) fails E) -> Writer {
  add(format.signature)
  Writer { chain: Chain.new(format), compression: compression_for(format) }
}

pub fn Writer.add_block<E>(edit self, records: [u8], add: fn([u8]) fails E) {
  payload = if edit @compression is some(compression) {
    compression.coder.encode(records, edit compression.buffer)
    compression.buffer[..]
  } else {
    records
  }

  add(@chain.seal(count_of(records), payload))
  add(payload)
}

// Marks the end. Until then, no reader will take the output for a whole trace.
pub fn Writer.finish<E>(edit self, add: fn([u8]) fails E) { add(@chain.seal(0, [])) }

fn count_of(records: [u8]) -> Count {
  require records.size > 0, records.size % record_size == 0

  records.size / record_size
}
