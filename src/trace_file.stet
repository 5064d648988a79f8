// Reads and writes trace files a block at a time, so that memory doesn't grow with the trace.

import io
import ./access { record_size }
import ./codec
import ./damage { Damaged, Problem }
import ./framing { Chain, Count, Format, header_size, max_count, signature_size }

// What a compressed trace needs on either side: the predictor, and room for a block.
type Coder { codec: codec.Coder, buffer: List<u8> }

fn coder_for(format: Format) -> Coder? {
  match format {
    :raw => none
    :compressed => Coder {
      codec: codec.Coder.new(),
      buffer: List.filled(max_count * record_size, u8(0)),
    }
  }
}

pub type Reader { input: io.Reader, chain: Chain, decoder: Coder? }

pub fn Reader.new(take input: io.Reader) -> Reader {
  available = min(input.fill(signature_size), signature_size)
  format = framing.format_of(input.buffered()[..available])
    else fail Damaged { problem: :not_a_trace, offset: 0 }

  input.skip(signature_size)
  Reader { input, chain: Chain.new(format), decoder: coder_for(format) }
}

pub fn Reader.format(self) -> Format { @chain.format }

// Passes on the records of each block once the block has been verified. It only succeeds if the
// whole file is sound.
pub fn Reader.each_block<E>(edit self, visit: fn([u8]) fails E) {
  loop {
    offset = @input.position()
    has_more = @read_block(visit) catch Problem(problem) { fail Damaged { problem, offset } }
    if not has_more { break }
  }

  if @input.fill(1) > 0 {
    fail Damaged { problem: :trailing_bytes, offset: @input.position() }
  }
}

// Returns false if the block was the one that marks the end.
fn Reader.read_block<E>(edit self, visit: fn([u8]) fails E) -> Bool {
  if @input.fill(header_size) < header_size { fail Problem.truncated }
  header = @chain.open(@input.buffered()[..header_size])

  block_size = header_size + Int(header.payload_size)
  if @input.fill(block_size) < block_size { fail Problem.truncated }
  payload = @input.buffered()[header_size..block_size]
  header.verify(payload)

  if not header.is_end() {
    if edit @decoder is some(decoder) {
      edit records = decoder.buffer[..header.count * record_size]
      decoder.codec.decode(payload, edit records)
      visit(records)
    } else {
      visit(payload)
    }
  }

  @input.skip(block_size)
  not header.is_end()
}

// Writes a trace to `add`. `fill` passes the records of each block to the function that it's given.
// If it fails, the end isn't marked, so no reader will take the output for a whole trace.
pub fn write<E>(
  format: Format,
  add: fn([u8]) fails io.Error,
  fill: fn(fn([u8]) fails io.Error) fails E | io.Error,
) {
  var chain = Chain.new(format), encoder = coder_for(format)
  add(format.signature)
  fill(records => {
    payload = if edit encoder is some(coder) {
      coder.codec.encode(records, edit coder.buffer)
      coder.buffer[..]
    } else {
      records
    }

    add(chain.seal(count_of(records), payload))
    add(payload)
  })

  add(chain.seal(0, []))
}

fn count_of(records: [u8]) -> Count {
  require records.size > 0, records.size % record_size == 0

  records.size / record_size
}
