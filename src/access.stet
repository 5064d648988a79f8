// One memory access of the invented processor, and its record in a raw trace:
//
//   4 bytes  the instruction word, little-endian
//   8 bytes  the address, little-endian
//
// Any 12 bytes are a valid record.

must not panic

pub const record_size = 12

// `instruction` is the address of the instruction that made the access, plus 1 if it's a store.
// That bit is free because the address is always even, and `import` refuses one that isn't.
pub data Access { instruction: u32, address: u64 }

// Reads the record at this index.
pub inline fn load(records: [u8], index: Size) -> Access {
  require (index + 1) * record_size <= records.size

  at = index * record_size
  Access { instruction: records.load_le32(at), address: records.load_le64(at + 4) }
}

// Writes the record at this index.
pub inline fn Access.store(self, edit records: [u8], index: Size) {
  require (index + 1) * record_size <= records.size
  claim load(records, index) == self
  claim every other in 0..index { load(records, other) == load(old records, other) }

  at = index * record_size
  records.store_le32(at, @instruction)
  records.store_le64(at + 4, @address)
}

// No byte of a record is left out of its access.
pub proof fn accesses_fix_bytes(one: [u8], other: [u8]) {
  require one.size == other.size, one.size % record_size == 0
  require every index in 0..one.size / record_size { load(one, index) == load(other, index) }
  claim one == other

  prove every at in 0..one.size { one[at] == other[at] } by {
    same_record(one, other, at / record_size)
  }
}

proof fn same_record(one: [u8], other: [u8], index: Size) {
  require (index + 1) * record_size <= min(one.size, other.size),
    load(one, index) == load(other, index)
  claim every at in index * record_size..(index + 1) * record_size { one[at] == other[at] }
}

test "a record, worked by hand" {
  var records = [u8(0); 2 * record_size]
  access = Access { instruction: 0x0403_0201, address: 0x0c0b_0a09_0807_0605 }
  access.store(edit records, 1)
  expect records[record_size..] == [1, 2, 3, 4, 5, 6, 7, 8, 9, 10, 11, 12]
  expect load(records, 1) == access
  expect load(records, 0) == Access { instruction: 0, address: 0 }
}
