// A slow, plain version of the text format, written from its description alone.
import crc
import ./access { Access }
import ./samples { records_of }

pub fn line_of(access: Access) -> Text {
  instruction = u64(access.instruction / 2 * 2)
  kind = if access.instruction % 2 == 1 { "W" } else { "R" }
  "{instruction.hex(8)} {kind} {access.address.hex(16)}"
}

pub fn closing_line_of(accesses: [Access]) -> Text {
  "# end, {accesses.size} accesses, checksum {crc.crc64(0, records_of(accesses)).hex(16)}"
}

pub fn dump_of(accesses: [Access]) -> Text {
  var text = "# mtrace text\n"
  for each_access in accesses { text.add("{line_of(each_access)}\n") }
  text + "{closing_line_of(accesses)}\n"
}
