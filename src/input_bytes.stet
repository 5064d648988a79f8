// Gets an input's bytes in order, whether it's a file, a pipe or standard input.

must only panic explicitly

import io
import ./framing { signature_size }
import ./operand { Operand }
import ./trace_file { Offset, offset_after }

type Channel =
  | file(io.File)  // This may be a named pipe or a device too.
  | standard_input
  | ended  // A terminal would wait for more if it were read after its end.

// Only a regular file has a `size_at_opening`.
pub type Input {
  pub readonly operand: Operand,
  channel: Channel,
  pub readonly size_at_opening: Int?,
}

pub fn Input.open(operand: Operand) -> Input {
  opened: io.File? = if operand is :named(path) { io.open(path) } else { io.open_stdin() }
  channel: Channel = match take opened {
    some(file) => :file(file)
    none => :standard_input
  }

  size_at_opening = channel.size_now()
  Input { operand, channel, size_at_opening }
}

// There's none unless it's a regular file.
fn Channel.size_now(self) -> Int? {
  stat: io.Stat? = match self {
    :file(file) => file.stat()
    :standard_input => Operand.standard_input.stat()
    :ended => none
  }

  if stat?.kind == :file { stat?.size } else { none }
}

pub fn Input.has_changed_size(self) -> Bool {
  @size_at_opening is not none and @channel.size_now() != @size_at_opening
}

// A file is only read up to the size that it had when it was opened. But one that seemed empty is
// read as a pipe is, since some files, such as those in /proc, don't know their size.
fn Input.fixed_end(self) -> Int? {
  if @size_at_opening is some(size) and size > 0 { size } else { none }
}

// Reads as many bytes as a signature has, or all of an input that's shorter.
pub fn Input.read_signature(edit self) -> (Position, List<u8>) {
  var position = Position {}, signature = [u8(0); signature_size], size = 0
  while size < signature_size {
    // All that has been read so far is in `signature`.
    invariant 0 <= size <= signature_size, position.used() == size
    invariant signature[..size] == position.received[..size]

    more = position.read(self, edit signature[size..])
    if more == 0 { break }
    size += more
  }

  if size < signature_size and @size_at_opening is none { @channel = :ended }
  (position, copy signature[..size])
}

// How far a reader has got in an input. `fetched` counts the bytes that have come from it, and
// `ahead` has those that are yet to be used. The claims call all that has come `received`.
pub type Position {
  fetched: Offset = 0,
  ahead: List<u8> = [],
  pub readonly received: ProofOnly<List<u8>> = proof_only([]),
}
  claim @ahead.size <= @received.size == @fetched, @ahead == @received[@fetched - @ahead.size..]

pub fn Position.used(self) -> Int { @fetched - @ahead.size }

// Reads what has arrived, waiting if nothing has. Returns 0 at the end of the input.
pub fn Position.read(edit self, input: Input, edit into: [u8]) -> Size {
  require into.size > 0

  // It only returns 0 if nothing is ahead.
  claim if succeeds and result == 0 { @ahead.is_empty() }

  // These are the input's next bytes.
  claim if succeeds {
    result <= into.size
      and @received.starts_with(old @received)
      and @used() == (old self).used() + result
      and into[..result] == @received[(old self).used()..@used()]
  }

  // What has been received from a file is the start of what it holds.
  claim every contents: List<u8> {
    if succeeds and input.channel is :file(file) and input.fixed_end() is not none {
      if io.holds(file.name, contents) and contents.starts_with(old @received) {
        contents.starts_with(@received)
      }
    }
  }

  if @ahead.is_empty() {
    match input.channel {
      :file(file) if input.fixed_end() is some(end) => {
        if @fetched >= end { return 0 }

        // A read only comes up short if the file has shrunk, so someone else is changing it.
        // `:changed` isn't used for that, as main would then leave the file's name out.
        wanted = min(into.size, end - @fetched)
        has_shrunk = file.read_at(@fetched, edit into[..wanted]) < wanted
        if has_shrunk { fail file.error(:busy) }
        return @count_as_used(into[..wanted])
      }
      :file(file) => {
        _ = file.read_more(@fetched, edit @ahead)
        @fetched = offset_after(@fetched, @ahead.size)
        @received = proof_only(@received + @ahead)
      }
      :standard_input => {
        size = read_standard_input(edit into)
        return @count_as_used(into[..size])
      }
      :ended => return 0
    }
  }

  size = min(into.size, @ahead.size)
  into[..size].copy_from(@ahead[..size])
  @ahead.remove_range(0, size)
  size
}

// Notes bytes that went straight from the input to their user, and returns their size.
fn Position.count_as_used(edit self, bytes: [u8]) -> Size {
  proved require @ahead.is_empty()

  @fetched = offset_after(@fetched, bytes.size)
  @received = proof_only(@received + bytes)
  bytes.size
}

// Takes back the end of what has been read, so that it's read again.
pub fn Position.put_back(edit self, bytes: [u8]) {
  proved require bytes.size <= @used(), bytes == @received[@used() - bytes.size..@used()]

  @ahead = bytes + @ahead
}

// io.Reader would read this into a buffer of its own, and it would then have to be copied.
fn read_standard_input(edit into: [u8]) -> Size {
  require into.size > 0

  reason = match Stdin.read_into(edit into) {
    :ok(size) => return size
    :closed => return 0
    :failed(reason) => reason
    :canceled => :canceled
    :timed_out => :busy
    :malformed => :other
  }

  fail io.Error { path: "standard input", reason }
}
