// Some bytes on their way from one thread to the next. src/conveyor.stet says what they are on each
// belt.

must not panic

import ./framing { Header, header_size, size_of_blocks }

// This is a little more than two of a trace's largest blocks.
const max_size = 400 * 1024

// The first `size` bytes are the contents, and the rest is room for more. A sender makes `bytes` as
// long as it needs, and it then stays that long.
//
// Only the thread that splits a trace lists `headers`. They're those of the blocks in the contents,
// and it has verified them.
pub type Batch {
  pub readonly bytes: List<u8> = [],
  pub readonly size: Size = 0,
  pub readonly headers: List<Header> = [],
}
  // The blocks that are listed are all there.
  claim size_of_blocks(@headers) <= @size <= @bytes.size
  // No file can make a batch take more memory than this.
  claim @bytes.size <= max_size, @headers.size * header_size <= size_of_blocks(@headers)

pub fn Batch.new() -> Batch { Batch {} }

pub inline fn Batch.contents(self) -> [u8] { @bytes[..@size] }

pub fn Batch.clear(edit self) {
  @size = 0
  @headers.clear()
}

// ## Filling a batch
//
// A sender makes room, puts bytes there, and then keeps them.

// Makes `bytes` at least this long.
pub fn Batch.grow_to(edit self, size: Size) {
  proved require size <= max_size

  @bytes.grow_to(size, 0)
}

// These bytes, for a sender to fill.
pub inline fn Batch.room(self, first: Size, end: Size) -> edit [u8] {
  require first <= end <= @bytes.size

  @bytes[first..end]
}

// Makes so many of the bytes that come next a part of the contents.
pub inline fn Batch.keep(edit self, size: Size) {
  require size <= @bytes.size - @size

  @size += size
}

// Takes all three steps, for a piece that has to be copied in.
pub inline fn Batch.add(edit self, piece: [u8]) {
  require piece.size <= max_size - @size

  @bytes.reserve(max_size - @bytes.size)  // So the contents never have to move.
  end = @size + piece.size
  @grow_to(end)
  @room(@size, end).copy_from(piece)
  @keep(piece.size)
}

// ## The blocks of a trace

// Lists the next block in the contents.
pub inline fn Batch.list_block(edit self, header: Header) {
  proved require size_of_blocks(@headers) + header.block_size() <= @size

  @headers.push(header)
}

// Whether the payload of this block, counting from 0, matches its header.
pub spec fn Batch.is_intact(self, index: Int) -> Bool {
  (header, at) = (@headers[index], size_of_blocks(@headers[..index]))
  header.matches(@bytes[at + header_size..at + header.block_size()])
}
