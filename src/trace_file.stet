// Reads and writes trace files a block at a time, so that memory doesn't grow with the trace.

import io
import ./access { record_size }
import ./codec
import ./conveyor
import ./damage { Damaged, Problem }
import ./framing { Chain, Count, Format, Header, header_size, max_count, signature_size }

// What a compressed trace needs on either side: the predictor, and room for a block.
type Coder { codec: codec.Coder, buffer: List<u8> }

fn coder_for(format: Format) -> Coder? {
  match format {
    :raw => none
    :compressed => Coder {
      codec: codec.Coder.new(),
      buffer: List.filled(max_count * record_size, u8(0)),
    }
  }
}

// Passes on the records of each block on the incoming belt, once the block has been verified. It
// only succeeds if the whole file is sound.
pub fn each_block<E>(format: Format, visit: fn([u8]) fails E) {
  var decoder = coder_for(format), offset = signature_size
  conveyor.each_batch(:incoming, batch => {
    var at = 0
    for header in batch.headers {
      payload = batch.bytes[at + header_size..at + header.block_size()]
      read_block(header, payload, edit decoder, visit) catch Problem(problem) {
        fail Damaged { problem, offset: offset + at }
      }

      at += header.block_size()
    }

    offset += batch.size
  })
}

fn read_block<E>(header: Header, payload: [u8], edit decoder: Coder?, visit: fn([u8]) fails E) {
  header.verify(payload)
  if header.is_end() { return }

  if edit decoder is some(coder) {
    edit records = coder.buffer[..header.count * record_size]
    coder.codec.decode(payload, edit records)
    visit(records)
  } else {
    visit(payload)
  }
}

// Writes a trace to `add`. `fill` passes the records of each block to the function that it's given.
// If it fails, the end isn't marked, so no reader will take the output for a whole trace.
pub fn write<E>(
  format: Format,
  add: fn([u8]) fails io.Error,
  fill: fn(fn([u8]) fails io.Error) fails E | io.Error,
) {
  var chain = Chain.new(format), encoder = coder_for(format)
  add(format.signature)
  fill(records => {
    payload = if edit encoder is some(coder) {
      coder.codec.encode(records, edit coder.buffer)
      coder.buffer[..]
    } else {
      records
    }

    add(chain.seal(count_of(records), payload))
    add(payload)
  })

  add(chain.seal(0, []))
}

fn count_of(records: [u8]) -> Count {
  require records.size > 0, records.size % record_size == 0

  records.size / record_size
}
