// Reads a trace file into batches of whole blocks, and verifies all of it but their payloads. A
// text is sent on as it comes.

must only panic explicitly

import io
import ./batch { Batch }
import ./conveyor
import ./damage { Damaged, Problem }
import ./framing { Blocks, Chain, Format, header_size, signature_size }
import ./operand { Operand }
import ./trace_file { Offset, Reader, offset_after }

part proofs/reading

// Each hand-over may have to wake a thread, so a batch is more than one block.
const blocks_per_read = 2

// Small blocks are read at least this many bytes at a time.
const least_read = 1 << 14

const text_read = 1 << 18

type Channel =
  | file(io.File)  // This may be a named pipe or a device too.
  | standard_input
  | ended  // A terminal would wait for more if it were read after its end.

// Only a regular file has a `size_at_opening`.
pub type Input { pub readonly operand: Operand, channel: Channel, size_at_opening: Int? }

pub fn Input.open(operand: Operand) -> Input {
  opened: io.File? = if operand is :named(path) { io.open(path) } else { io.open_stdin() }
  channel: Channel = match take opened {
    some(file) => :file(file)
    none => :standard_input
  }

  size_at_opening = channel.size_now()
  Input { operand, channel, size_at_opening }
}

// There's none unless it's a regular file.
fn Channel.size_now(self) -> Int? {
  stat: io.Stat? = match self {
    :file(file) => file.stat()
    :standard_input => Operand.standard_input.stat()
    :ended => none
  }

  if stat?.kind == :file { stat?.size } else { none }
}

fn Input.has_changed_size(self) -> Bool {
  @size_at_opening is not none and @channel.size_now() != @size_at_opening
}

// A file is only read up to the size that it had when it was opened. But one that seemed empty is
// read as a pipe is, since some files, such as those in /proc, don't know their size.
fn Input.fixed_end(self) -> Int? {
  if @size_at_opening is some(size) and size > 0 { size } else { none }
}

// `fetched` counts the bytes that have come from the input. `ahead` has those that are yet to be
// used. The claims call all that has come `received`.
type Position {
  fetched: Offset = 0,
  ahead: List<u8> = [],
  received: ProofOnly<List<u8>> = proof_only([]),
}
  claim @ahead.size <= @received.size == @fetched, @ahead == @received[@fetched - @ahead.size..]

fn Position.used(self) -> Int { @fetched - @ahead.size }

pub type TraceInput { pub readonly input: Input, pub readonly format: Format, start: Position }
  claim @start.used() == signature_size, @start.received.starts_with(@format.signature.bytes)

// Fails unless the input begins with a signature.
pub fn TraceInput.of(take opened: Input) -> TraceInput {
  var input = opened
  (start, signature) = input.read_signature()
  format = framing.format_of(signature) else fail Damaged { problem: :not_a_trace, offset: 0 }
  TraceInput { input, format, start }
}

// An input that's meant to be text. It has a `format` if it begins like a trace instead.
pub type TextInput { pub readonly input: Input, pub readonly format: Format?, start: Position }
  claim @start.used() == 0

pub fn TextInput.of(take opened: Input) -> TextInput {
  var input = opened
  (position, signature) = input.read_signature()

  var start = position
  start.put_back(signature)
  TextInput { input, format: framing.format_of(signature), start }
}

// Reads as many bytes as a signature has, or all of an input that's shorter.
fn Input.read_signature(edit self) -> (Position, List<u8>) {
  var position = Position {}, signature = [u8(0); signature_size], size = 0
  while size < signature_size {
    // All that has been read so far is in `signature`.
    invariant 0 <= size <= signature_size, position.used() == size
    invariant signature[..size] == position.received[..size]

    more = position.read(self, edit signature[size..])
    if more == 0 { break }
    size += more
  }

  if size < signature_size and @size_at_opening is none { @channel = :ended }
  (position, copy signature[..size])
}

// Reads what has arrived, waiting if nothing has. Returns 0 at the end of the input.
fn Position.read(edit self, input: Input, edit into: [u8]) -> Size {
  require into.size > 0

  // It only returns 0 if nothing is ahead.
  claim if succeeds and result == 0 { @ahead.is_empty() }

  // These are the input's next bytes.
  claim if succeeds {
    result <= into.size
      and @received.starts_with(old @received)
      and @used() == (old self).used() + result
      and into[..result] == @received[(old self).used()..@used()]
  }

  // What has been received from a file is the start of what it holds.
  claim every contents: List<u8> {
    if succeeds and input.channel is :file(file) and input.fixed_end() is not none {
      if io.holds(file.name, contents) and contents.starts_with(old @received) {
        contents.starts_with(@received)
      }
    }
  }

  if @ahead.is_empty() {
    match input.channel {
      :file(file) if input.fixed_end() is some(end) => {
        if @fetched >= end { return 0 }

        // A read only comes up short if the file has shrunk, so someone else is changing it.
        // `:changed` isn't used for that, as main would then leave the file's name out.
        wanted = min(into.size, end - @fetched)
        has_shrunk = file.read_at(@fetched, edit into[..wanted]) < wanted
        if has_shrunk { fail file.error(:busy) }
        return @count_as_used(into[..wanted])
      }
      :file(file) => {
        _ = file.read_more(@fetched, edit @ahead)
        @fetched = offset_after(@fetched, @ahead.size)
        @received = proof_only(@received + @ahead)
      }
      :standard_input => {
        size = read_standard_input(edit into)
        return @count_as_used(into[..size])
      }
      :ended => return 0
    }
  }

  size = min(into.size, @ahead.size)
  into[..size].copy_from(@ahead[..size])
  @ahead.remove_range(0, size)
  size
}

// Notes bytes that went straight from the input to their user, and returns their size.
fn Position.count_as_used(edit self, bytes: [u8]) -> Size {
  proved require @ahead.is_empty()

  @fetched = offset_after(@fetched, bytes.size)
  @received = proof_only(@received + bytes)
  bytes.size
}

// Takes back the end of what has been read, so that it's read again.
fn Position.put_back(edit self, bytes: [u8]) {
  proved require bytes.size <= @used(), bytes == @received[@used() - bytes.size..@used()]

  @ahead = bytes + @ahead
}

// io.Reader would read this into a buffer of its own, and it would then have to be copied.
fn read_standard_input(edit into: [u8]) -> Size {
  require into.size > 0

  reason = match Stdin.read_into(edit into) {
    :ok(size) => return size
    :closed => return 0
    :failed(reason) => reason
    :canceled => :canceled
    :timed_out => :busy
    :malformed => :other
  }

  fail io.Error { path: "standard input", reason }
}

// Sends all of the text on the incoming belt. A text needn't mark its end, so only a file's size
// can show that it's still being written.
pub fn TextInput.send_text(self) {
  claim if succeeds { last Position.read returned 0 }

  // The size is looked at after the last read, and hasn't changed.
  claim after Position.read returned 0 { Input.has_changed_size called }
  claim if succeeds { last Input.has_changed_size returned false }

  var position = @start
  loop {
    var batch = conveyor.next_empty(:incoming)
    batch.grow_to(text_read)

    // No read goes across the file's old end. So the lines before it are all judged, and what has
    // been added isn't.
    old_end = @old_end_from(position)
    wanted = if old_end is :ahead(left) { min(left, text_read) } else { text_read }
    size = position.read(@input, edit batch.room(0, wanted))
    if (old_end is :reached or size == 0) and @input.has_changed_size() {
      fail io.Error { path: "the input", reason: :changed }
    }

    if size == 0 { return }

    batch.add_text(size)
    conveyor.send(:incoming, batch)
  }
}

// Where the input ended when it was opened, as seen from a position in it.
type OldEnd = unknown | ahead(left: Int) | reached

fn TextInput.old_end_from(self, position: Position) -> OldEnd {
  size = @input.size_at_opening else return :unknown
  if size > position.used() { :ahead(size - position.used()) } else { :reached }
}

// Sends every block on the incoming belt. It only succeeds if the file ends where it should.
pub fn TraceInput.send_blocks(self) {
  // It has sent the block that marks the end, and then found nothing more to read.
  claim if succeeds {
    last conveyor.send(_, sent) returned _ and sent.headers.any(header => header.is_end())
  }

  claim if succeeds { last Position.read returned 0 }

  var splitter = Splitter { position: @start, chain: Chain.new(@format) }
  while not splitter.has_ended {
    // Whatever was read past the last batch has been put back.
    invariant splitter.offset == splitter.position.used()
    invariant if splitter.has_ended {
      last conveyor.send(_, sent) returned _ and sent.headers.any(header => header.is_end())
    }

    var batch = conveyor.next_empty(:incoming)
    splitter.fill(@input, edit batch) catch Problem(problem) {
      fail Damaged { problem, offset: splitter.offset }
    }

    conveyor.send(:incoming, batch)
  }

  var next = [u8(0); 1]
  if splitter.position.read(@input, edit next) > 0 {
    fail Damaged { problem: :trailing_bytes, offset: splitter.offset }
  }
}

// `offset` is where in the file the next block begins.
type Splitter {
  position: Position,
  chain: Chain,
  offset: Offset = signature_size,
  has_ended: Bool = false,
}

// Reads until the batch has a block, and keeps any others that have arrived with it.
fn Splitter.fill(edit self, input: Input, edit batch: Batch) {
  require batch.size == 0, not @has_ended
  proved require @offset == @position.used()

  // The batch has the input's next bytes, and the next batch will begin where it ends. So however
  // the bytes arrive, none is lost or repeated.
  claim if succeeds {
    @offset == @position.used() == old @offset + batch.size
      and batch.bytes[..batch.size] == @position.received[old @offset..@offset]
      and @position.received.starts_with(old @position.received)
  }

  // Its headers are those that opening one block after another finds there.
  claim if succeeds {
    batch.headers.size > 0
      and (old @chain).first_blocks(batch.bytes, batch.headers.size)
        == Blocks { headers: batch.headers, size: batch.size, chain: @chain }
      and @has_ended == batch.headers.any(header => header.is_end())
  }

  // Nothing is taken after the block that marks the end.
  claim if succeeds {
    every index in 0..batch.headers.size - 1 { not batch.headers[index].is_end() }
  }

  // A block that's sound and has all arrived is never refused.
  claim if fails Problem {
    @offset == old @offset and (old @chain).whole_block(@position.received[@offset..]) is none
  }

  var filled = 0
  while batch.headers.is_empty() {
    invariant batch.size <= filled <= batch.bytes.size
    invariant @offset == old @offset + batch.size, @position.used() == old @offset + filled
    invariant batch.bytes[..filled] == @position.received[old @offset..@position.used()]
    invariant @position.received.starts_with(old @position.received)
    invariant (old @chain).first_blocks(batch.bytes, batch.headers.size)
      == Blocks { headers: batch.headers, size: batch.size, chain: @chain }
    invariant @has_ended == batch.headers.any(header => header.is_end())
    invariant every index in 0..batch.headers.size - 1 { not batch.headers[index].is_end() }
    invariant if batch.headers.is_empty() { @chain.whole_block(batch.bytes[..filled]) is none }

    // The blocks of a trace are usually alike, so a read of this size usually ends at a header.
    block_size = if filled < header_size { 0 } else { @size_of_next(batch.bytes[..header_size]) }
    wanted = max(blocks_per_read * block_size + header_size, least_read)
    batch.grow_to(wanted)
    more = @position.read(input, edit batch.room(filled, wanted))
    if more == 0 { fail Problem.truncated }

    filled += more
    @take_blocks(edit batch, filled)
  }

  @position.put_back(batch.bytes[batch.size..filled])
}

fn Splitter.size_of_next(self, header: [u8]) -> Size fails Problem {
  require header.size == header_size

  var chain = @chain
  chain.open(header).block_size()
}

// Lists the whole blocks among the bytes that have been read. A damaged header is left for later,
// so that the blocks before it are sent first.
fn Splitter.take_blocks(edit self, edit batch: Batch, filled: Size) {
  require batch.size == 0, filled <= batch.bytes.size, not @has_ended
  claim terminates
  claim batch.size <= filled, batch.bytes == old batch.bytes
  claim @offset == old @offset + batch.size, identical(@position, old @position)
  claim (old @chain).first_blocks(batch.bytes, batch.headers.size)
    == Blocks { headers: batch.headers, size: batch.size, chain: @chain }
  claim @has_ended == batch.headers.any(header => header.is_end())
  claim every index in 0..batch.headers.size - 1 { not batch.headers[index].is_end() }
  claim @has_ended or @chain.whole_block(batch.bytes[batch.size..filled]) is none

  while not @has_ended and filled - batch.size >= header_size {
    invariant (old @chain).first_blocks(batch.bytes, batch.headers.size)
      == Blocks { headers: batch.headers, size: batch.size, chain: @chain }

    var chain = @chain
    header = chain.open(batch.bytes[batch.size..][..header_size]) catch _ { return }
    if header.block_size() > filled - batch.size { return }

    batch.add_block(header)
    @offset = offset_after(@offset, header.block_size())
    @chain = chain
    @has_ended = header.is_end()
  }
}
