// A part of a trace file or a text, on its way from one thread to the next.

must not panic

import ./framing { Header, header_size, size_of_blocks }

// This is a little more than two of the largest blocks.
const max_size = 400 * 1024

// The first `size` bytes are the part. A trace's reader sends whole blocks, and lists their
// headers, which it has verified. A sender makes `bytes` as long as it needs, and it then stays
// that long.
pub type Batch {
  pub readonly bytes: List<u8> = [],
  pub readonly size: Size = 0,
  pub readonly headers: List<Header> = [],
}
  // The blocks that are listed are all there.
  claim size_of_blocks(@headers) <= @size <= @bytes.size
  // No file can make a batch take more memory than this.
  claim @bytes.size <= max_size, @headers.size * header_size <= @size

// Whether the payload of this block, counting from 0, matches its header.
pub spec fn Batch.is_intact(self, index: Int) -> Bool {
  (header, at) = (@headers[index], size_of_blocks(@headers[..index]))
  header.matches(@bytes[at + header_size..at + header.block_size()])
}

pub fn Batch.new() -> Batch { Batch {} }

pub fn Batch.clear(edit self) {
  @size = 0
  @headers.clear()
}

// Makes `bytes` at least this long.
pub fn Batch.grow_to(edit self, size: Size) {
  proved require size <= max_size

  @bytes.grow_to(size, 0)
}

// These bytes, for a reader to fill.
pub inline fn Batch.room(self, first: Size, end: Size) -> edit [u8] {
  require first <= end <= @bytes.size

  @bytes[first..end]
}

// Lists the block that comes next in `bytes`.
pub inline fn Batch.add_block(edit self, header: Header) {
  require header.block_size() <= @bytes.size - @size

  @headers.push(header)
  @size += header.block_size()
}

// Takes in so many of the bytes that come next in `bytes`, which aren't blocks.
pub fn Batch.add_text(edit self, size: Size) {
  require size <= @bytes.size - @size

  @size += size
}

// Adds as much of the piece as fits in a batch of this size, and returns how much that was.
pub inline fn Batch.add(edit self, piece: [u8], full_size: Size) -> Size {
  require @size <= full_size <= max_size

  size = min(piece.size, full_size - @size)
  @bytes.reserve(max(full_size - @bytes.size, 0))
  @bytes.grow_to(@size + size, 0)
  @bytes[@size..][..size].copy_from(piece[..size])
  @size += size
  size
}
