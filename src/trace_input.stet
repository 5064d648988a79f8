// Splits a trace file into batches of whole blocks, and verifies all of it but their payloads.

must only panic explicitly

import ./batch { Batch }
import ./conveyor
import ./damage { Damaged, Problem }
import ./framing { Blocks, Chain, Format, header_size, signature_size }
import ./input_bytes { Input, Position }
import ./trace_file { Offset, Reader, offset_after }

part proofs/trace_input

// Each hand-over may have to wake a thread, so a batch is more than one block.
const blocks_per_read = 2

// Small blocks are read at least this many bytes at a time.
const least_read = 1 << 14

pub type TraceInput { pub readonly input: Input, pub readonly format: Format, start: Position }
  claim @start.used() == signature_size, @start.received.starts_with(@format.signature.bytes)

// Fails unless the input begins with a signature.
pub fn TraceInput.of(take opened: Input) -> TraceInput {
  var input = opened
  (start, signature) = input.read_signature()
  format = framing.format_of(signature) else fail Damaged { problem: :not_a_trace, offset: 0 }
  TraceInput { input, format, start }
}

// Sends every block on the incoming belt. It only succeeds if the file ends where it should.
pub fn TraceInput.send_blocks(self) {
  // It has sent the block that marks the end, and then found nothing more to read.
  claim if succeeds {
    last conveyor.send(_, sent) returned _ and sent.headers.any(header => header.is_end())
  }

  claim if succeeds { last Position.read returned 0 }

  var splitter = Splitter { position: @start, chain: Chain.new(@format) }
  while not splitter.has_ended {
    // Whatever was read past the last batch has been put back.
    invariant splitter.offset == splitter.position.used()
    invariant if splitter.has_ended {
      last conveyor.send(_, sent) returned _ and sent.headers.any(header => header.is_end())
    }

    var batch = conveyor.next_empty(:incoming)
    splitter.fill(@input, edit batch) catch Problem(problem) {
      fail Damaged { problem, offset: splitter.offset }
    }

    conveyor.send(:incoming, batch)
  }

  var next = [u8(0); 1]
  if splitter.position.read(@input, edit next) > 0 {
    fail Damaged { problem: :trailing_bytes, offset: splitter.offset }
  }
}

// `offset` is where in the file the next block begins.
type Splitter {
  position: Position,
  chain: Chain,
  offset: Offset = signature_size,
  has_ended: Bool = false,
}

// Reads until the batch has a block, and keeps any others that have arrived with it.
fn Splitter.fill(edit self, input: Input, edit batch: Batch) {
  require batch.size == 0, not @has_ended
  proved require @offset == @position.used()

  // The batch has the input's next bytes, and the next batch will begin where it ends. So however
  // the bytes arrive, none is lost or repeated.
  claim if succeeds {
    @offset == @position.used() == old @offset + batch.size
      and batch.bytes[..batch.size] == @position.received[old @offset..@offset]
      and @position.received.starts_with(old @position.received)
  }

  // Its headers are those that opening one block after another finds there.
  claim if succeeds {
    batch.headers.size > 0
      and (old @chain).first_blocks(batch.bytes, batch.headers.size)
        == Blocks { headers: batch.headers, size: batch.size, chain: @chain }
      and @has_ended == batch.headers.any(header => header.is_end())
  }

  // Nothing is taken after the block that marks the end.
  claim if succeeds {
    every index in 0..batch.headers.size - 1 { not batch.headers[index].is_end() }
  }

  // A block that's sound and has all arrived is never refused.
  claim if fails Problem {
    @offset == old @offset and (old @chain).whole_block(@position.received[@offset..]) is none
  }

  var filled = 0
  while batch.headers.is_empty() {
    invariant batch.size <= filled <= batch.bytes.size
    invariant @offset == old @offset + batch.size, @position.used() == old @offset + filled
    invariant batch.bytes[..filled] == @position.received[old @offset..@position.used()]
    invariant @position.received.starts_with(old @position.received)
    invariant (old @chain).first_blocks(batch.bytes, batch.headers.size)
      == Blocks { headers: batch.headers, size: batch.size, chain: @chain }
    invariant @has_ended == batch.headers.any(header => header.is_end())
    invariant every index in 0..batch.headers.size - 1 { not batch.headers[index].is_end() }
    invariant if batch.headers.is_empty() { @chain.whole_block(batch.bytes[..filled]) is none }

    // The blocks of a trace are usually alike, so a read of this size usually ends at a header.
    block_size = if filled < header_size { 0 } else { @size_of_next(batch.bytes[..header_size]) }
    wanted = max(blocks_per_read * block_size + header_size, least_read)
    batch.grow_to(wanted)
    more = @position.read(input, edit batch.room(filled, wanted))
    if more == 0 { fail Problem.truncated }

    filled += more
    @take_blocks(edit batch, filled)
  }

  @position.put_back(batch.bytes[batch.size..filled])
}

fn Splitter.size_of_next(self, header: [u8]) -> Size fails Problem {
  require header.size == header_size

  var chain = @chain
  chain.open(header).block_size()
}

// Lists the whole blocks among the bytes that have been read. A damaged header is left for later,
// so that the blocks before it are sent first.
fn Splitter.take_blocks(edit self, edit batch: Batch, filled: Size) {
  require batch.size == 0, filled <= batch.bytes.size, not @has_ended
  claim terminates
  claim batch.size <= filled, batch.bytes == old batch.bytes
  claim @offset == old @offset + batch.size, identical(@position, old @position)
  claim (old @chain).first_blocks(batch.bytes, batch.headers.size)
    == Blocks { headers: batch.headers, size: batch.size, chain: @chain }
  claim @has_ended == batch.headers.any(header => header.is_end())
  claim every index in 0..batch.headers.size - 1 { not batch.headers[index].is_end() }
  claim @has_ended or @chain.whole_block(batch.bytes[batch.size..filled]) is none

  while not @has_ended and filled - batch.size >= header_size {
    invariant (old @chain).first_blocks(batch.bytes, batch.headers.size)
      == Blocks { headers: batch.headers, size: batch.size, chain: @chain }

    var chain = @chain
    header = chain.open(batch.bytes[batch.size..][..header_size]) catch _ { return }
    if header.block_size() > filled - batch.size { return }

    batch.keep(header.block_size())
    batch.list_block(header)
    @offset = offset_after(@offset, header.block_size())
    @chain = chain
    @has_ended = header.is_end()
  }
}
