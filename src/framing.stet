// The framing of a trace file. A file is an 8-byte signature, any number of blocks, and an empty
// block that marks the end. A block is a header and then a payload. The header is four
// little-endian numbers:
//
//   4 bytes  how many accesses the block has, up to `max_count`
//   4 bytes  the size of the payload
//   4 bytes  the CRC-32C of the payload
//   4 bytes  the CRC-32C of the signature and the first 12 bytes of every header up to this one
//
// The last one lets a reader trust the size before it uses it. Since it runs on from block to
// block, it also catches a block that was dropped, repeated or moved.
//
// In a raw trace, the payload is the block's records. codec.stet describes a compressed one's.

must not panic

import crc
import ./access { record_size }
import ./codec
import ./damage { Problem }

part proofs/framing

pub const signature_size = 8
pub const header_size = 16

// A block's records take 192 KB, so they stay in the cache from one stage to the next.
pub const max_count = 1 << 14

pub type Count = Int where 0 <= it <= max_count

// The records of a block that isn't the end.
pub data Records { bytes: [u8] }
  where 0 < bytes.size <= max_count * record_size and bytes.size % record_size == 0

pub fn Records.count(self) -> Count { @bytes.size / record_size }

pub table Format | signature: Str {
  raw            | "MTRACE1R"
  compressed     | "MTRACE1C"
}

pub fn format_of(signature: [u8]) -> Format? {
  for format in Format.all {
    if format.signature.bytes == signature { return format }
  }

  none
}

fn Format.allows(self, count: Count, payload_size: u32) -> Bool {
  if count == 0 { return payload_size == 0 }

  match self {
    :raw => payload_size == count * record_size
    :compressed => payload_size <= codec.max_payload_size(count)
  }
}

pub type Header {
  pub readonly format: Format,
  pub readonly count: Count,
  pub readonly payload_size: u32,
  payload_checksum: u32,
}
  claim @format.allows(@count, @payload_size)

pub fn Header.is_end(self) -> Bool { @count == 0 }

pub fn Header.block_size(self) -> Size { header_size + Int(@payload_size) }

pub spec fn size_of_blocks(headers: [Header]) -> Int {
  headers.sum(header => header_size + header.payload_size)
}

pub fn Header.matches(self, payload: [u8]) -> Bool { crc.crc32c(0, payload) == @payload_checksum }

pub fn Header.verify(self, payload: [u8]) fails Problem {
  if not @matches(payload) { fail :payload_checksum }
}

// The running checksum of a file's headers. A writer and a reader each keep one.
pub type Chain { pub readonly format: Format, checksum: u32 }

pub fn Chain.new(format: Format) -> Chain {
  Chain { format, checksum: crc.crc32c(0, format.signature) }
}

// Returns the header of the file's next block.
pub fn Chain.seal(edit self, count: Count, payload: [u8]) -> [u8; header_size] {
  require payload.size <= u32.max_value()

  var header = [u8(0); header_size]
  header.store_le32(0, u32(count))
  header.store_le32(4, u32(payload.size))
  header.store_le32(8, crc.crc32c(0, payload))
  @checksum = crc.crc32c(@checksum, header[..12])
  header.store_le32(12, @checksum)
  header
}

// Reads the header of the file's next block.
pub fn Chain.open(edit self, header: [u8]) -> Header fails Problem {
  require header.size == header_size

  @checksum = crc.crc32c(@checksum, header[..12])
  if header.load_le32(12) != @checksum { fail :header_checksum }

  count = Count.of(header.load_le32(0)) else fail :impossible_header
  payload_size = header.load_le32(4)
  if not @format.allows(count, payload_size) { fail :impossible_header }
  Header { format: @format, count, payload_size, payload_checksum: header.load_le32(8) }
}

// The header of the block that these bytes begin with, if it's sound and all of the block is there.
pub spec fn Chain.whole_block(self, bytes: [u8]) -> Header? {
  if bytes.size < header_size { return none }

  var chain = self
  header = chain.open(bytes[..header_size]) catch _ { return none }
  if header.block_size() <= bytes.size { header } else { none }
}

// Some blocks in a row, how many bytes they take, and the chain after them.
pub spec data Blocks { headers: List<Header>, size: Int, chain: Chain }

// The first so many blocks in these bytes, if they're whole and their headers are sound.
pub spec fn Chain.first_blocks(self, bytes: [u8], count: Int) -> Blocks? {
  decreases count

  if count <= 0 { return Blocks { headers: [], size: 0, chain: self } }

  before = try @first_blocks(bytes, count - 1)
  header_bytes = try bytes.slice(before.size, before.size + header_size)
  var chain = before.chain
  header = chain.open(header_bytes) catch _ { return none }
  size = before.size + header.block_size()
  if size <= bytes.size { Blocks { headers: before.headers + [header], size, chain } } else { none }
}
