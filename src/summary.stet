// How many accesses a trace has, and the CRC-64 of their records. Neither depends on the trace's
// format, or on how it's cut into blocks.

must only panic explicitly

import crc
import ./access { record_size }

pub data Summary { count: Int = 0, checksum: u64 = 0 }

pub spec fn Summary.sums_up(self, records: [u8]) -> Bool {
  @count * record_size == records.size and @checksum == crc.crc64_of(0, records)
}

// The summary once these records have followed the others.
pub fn Summary.after(self, records: [u8]) -> Summary {
  require records.size % record_size == 0
  claim every earlier: List<u8> {
    if @sums_up(earlier) { result.sums_up(earlier + records) }
  }

  count = @count.checked_add(records.size / record_size) else panic("no trace has 2^63 accesses")
  Summary { count, checksum: crc.crc64(@checksum, records) }
}

pub Summary is Shown {
  fn text(self) -> Text { "{@count} accesses, checksum {@checksum.hex(16)}" }
}
