fn seal_and_open(format: Format, count: Count, payload_size: Size) -> Header {
  var writer = Chain.new(format), reader = Chain.new(format)
  reader.open(writer.seal(count, List.filled(payload_size, u8(7))))
}

test "a header, worked by hand" {
  var chain = Chain.new(:raw)
  header = chain.seal(1, "123456789")

  // 0xe3069283 is the catalog's check value for CRC-32C.
  expect header[..12] == [1, 0, 0, 0, 9, 0, 0, 0, 0x83, 0x92, 0x06, 0xe3]
  expect header.load_le32(12) == crc.crc32c(0, concat(["MTRACE1R", header[..12]]))
}

test "a raw block has exactly its records" {
  expect seal_and_open(:raw, 2, 24).count == 2
  expect seal_and_open(:raw, 0, 0).is_end()
  expect seal_and_open(:raw, 2, each(0, 12, 23, 25, 36)) fails :impossible_header
}

test "a compressed block is at most four bytes longer than its records" {
  expect seal_and_open(:compressed, 2, each(4, 28)).count == 2
  expect seal_and_open(:compressed, 2, 29) fails :impossible_header
  expect seal_and_open(:compressed, 0, 4) fails :impossible_header
}

test "a count over the limit is refused, even with the right checksum" {
  var header = [u8(0); header_size], chain = Chain.new(:raw)
  header.store_le32(0, max_count + 1)
  header.store_le32(4, (max_count + 1) * record_size)
  header.store_le32(12, crc.crc32c(chain.checksum, header[..12]))
  expect chain.open(header) fails :impossible_header
}
