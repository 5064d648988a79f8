// Turns the blocks of a trace file into records, and records into blocks. It works a block at a
// time, so that memory doesn't grow with the trace.

must only panic explicitly

import ./access { record_size }
import ./batch { Batch }
import ./codec { Coder }
import ./damage { Damaged, Problem }
import ./framing {
  Chain, Format, Header, Records, header_size, max_count, signature_size, size_of_blocks,
}

part proofs/trace_file

// A place in a file.
pub type Offset = Int where 0 <= it

// Where a part of a file ends.
pub fn offset_after(offset: Offset, size: Size) -> Offset {
  offset.checked_add(size) else panic("no trace has 2^63 bytes")
}

// What it takes to restore a compressed trace: the coder, and room for a block.
type Decoding { coder: Coder, buffer: Box<[u8; max_count * record_size]> }

fn Decoding.new() -> Decoding {
  Decoding { coder: Coder.new(), buffer: Box.of([u8(0); max_count * record_size]) }
}

// `offset` is where in the file the next block begins.
pub type Reader { decoding: Decoding? = none, offset: Offset = signature_size }

pub fn Reader.new() -> Reader { Reader {} }

// Passes on the records of each block in the file's next batch, once the block has been verified.
pub fn Reader.each_block<E>(edit self, batch: Batch, visit: fn(Records) fails E) {
  // It only succeeds if every payload matches the checksum in its header.
  claim if succeeds {
    every index in 0..batch.headers.size { batch.is_intact(index) }
  }

  var at = 0
  for _index, header in batch.headers {
    invariant at == size_of_blocks(batch.headers[.._index])
    invariant every index in 0.._index { batch.is_intact(index) }

    payload = batch.bytes[at + header_size..at + header.block_size()]
    @read_block(header, payload, visit) catch Problem(problem) {
      fail Damaged { problem, offset: @offset }
    }

    at += header.block_size()
    @offset = offset_after(@offset, header.block_size())
  }
}

fn Reader.read_block<E>(edit self, header: Header, payload: [u8], visit: fn(Records) fails E) {
  require payload.size == header.payload_size

  header.verify(payload)
  if header.is_end() { return }

  match header.format {
    :raw => visit(Records { bytes: payload })
    :compressed => {
      if @decoding is none { @decoding = Decoding.new() }
      edit decoding = @decoding else never
      edit records = decoding.buffer[..header.count * record_size]
      decoding.coder.decode(payload, edit records)
      visit(Records { bytes: records })
    }
  }
}

// What it takes to compress a trace: the coder, and the latest block's payload.
type Encoding { coder: Coder, payload: List<u8> = [] }

// Each of a Writer's calls passes the file's next pieces to `add`.
pub type Writer { chain: Chain, encoding: Encoding? }
  claim (@encoding is none) == (@chain.format is :raw)

pub fn Writer.start<E>(format: Format, add: fn([u8]) fails E) -> Writer {
  add(format.signature)
  encoding: Encoding? = match format {
    :raw => none
    :compressed => Encoding { coder: Coder.new() }
  }

  Writer { chain: Chain.new(format), encoding }
}

pub fn Writer.add_block<E>(edit self, records: Records, add: fn([u8]) fails E) {
  payload = if edit @encoding is some(encoding) {
    encoding.coder.encode(records.bytes, edit encoding.payload)
    encoding.payload[..]
  } else {
    records.bytes
  }

  add(@chain.seal(records.count(), payload))
  add(payload)
}

// Marks the end. Until then, no reader will take the output for a whole trace.
pub fn Writer.finish<E>(edit self, add: fn([u8]) fails E) { add(@chain.seal(0, [])) }
