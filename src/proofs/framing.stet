// Why a sound block is accepted, and one that has changed can't pass for it.

part of framing

// A block is accepted as it was sealed, whatever its payload, if the format allows its size.
// Nothing calls this. It's here for its claim.
pub fn accepts_sealed(start: Chain, count: Count, payload: [u8]) {
  require payload.size <= u32.max_value(), start.format.allows(count, u32(payload.size))
  claim succeeds

  var writer = start, reader = start
  reader.open(writer.seal(count, payload)).verify(payload)
}

// What a block was written from, and the byte that one place in it has come to have.
pub data Change { count: Count, payload: List<u8>, at: Size, byte: u8 }

spec fn sealed(chain: Chain, count: Count, payload: [u8]) -> [u8; header_size] {
  var writer = chain
  writer.seal(count, payload)
}

// Whether the bytes begin with the block that's written after this chain, but for that one place.
pub spec fn begins_with_change(bytes: [u8], chain: Chain, change: Change) -> Bool {
  if change.payload.size > u32.max_value() { return false }

  written = concat([sealed(chain, change.count, change.payload), change.payload])
  change.at < written.size
    and change.byte != written[change.at]
    and bytes.starts_with(written.with_item_at(change.at, change.byte))
}

// Such a block's header is refused, or else its payload doesn't match it.
pub proof fn change_shows(bytes: [u8], chain: Chain, change: Change) {
  claim if begins_with_change(bytes, chain, change) and chain.whole_block(bytes) is some(header) {
    not header.matches(bytes[header_size..header.block_size()])
  }

  if begins_with_change(bytes, chain, change) {
    written = sealed(chain, change.count, change.payload)
    (at, byte) = (change.at, change.byte)
    if at < 12 {
      crc.crc32c_shows_change(chain.checksum, written[..12], at, byte)
      prove bytes[..12] == written[..12].with_item_at(at, byte), bytes[12..16] == written[12..16]
      prove chain.whole_block(bytes) is none
    } else if at < header_size {
      prove bytes[..12] == written[..12], bytes[..16].load_le32(12) != written.load_le32(12)
      prove chain.whole_block(bytes) is none
    } else {
      crc.crc32c_shows_change(0, change.payload, at - header_size, byte)
      prove bytes[..header_size] == written
      prove bytes[header_size..header_size + change.payload.size]
        == change.payload.with_item_at(at - header_size, byte)
    }
  }
}

// If many blocks are sound, then so are the first few of them.
pub proof fn fewer_blocks(start: Chain, bytes: [u8], few: Int, many: Int) {
  require 0 <= few <= many, start.first_blocks(bytes, many) is not none
  decreases many
  claim start.first_blocks(bytes, few) is some(first)
    and start.first_blocks(bytes, many) is some(all)
    and all.headers.size == many
    and first.headers == all.headers[..few]
    and first.size == size_of_blocks(first.headers)

  if many > 0 { fewer_blocks(start, bytes, min(few, many - 1), many - 1) }
}
