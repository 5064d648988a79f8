import ./plain_text { Meaning, Style, styled }

fn written(access: Access) -> [u8; written_size] {
  var line = [u8(0); written_size]
  write(access, edit line)
  line
}

expect written(Access { instruction: 0x89ab_cdef, address: 0x0123_4567_89ab_cdef })[..]
  == "89abcdee W 0123456789abcdef\n".bytes

test "a line is written as the plain version writes it" (access: Access) {
  expect written(access)[..] == "{plain_text.line_of(access)}\n".bytes
}

test "lines that other tools write, worked by hand" {
  expect parse("0x400000 R 0x550010028FC0")
    == Access { instruction: 0x40_0000, address: 0x5500_1002_8fc0 }
  expect parse("\t0000000000400004\tw  10 ") == Access { instruction: 0x40_0005, address: 16 }
  expect parse("0XFFFFFFFE W 0ffffffffffffffff")
    == Access { instruction: u32.max_value(), address: u64.max_value() }
  expect parse("2 r 0") == Access { instruction: 2, address: 0 }
}

test "blank lines and comments have no access" {
  expect parse(each("", " \t ", "#", "#0 R 0", " \t# end, 9 accesses")) is none
  expect parse(['#', 0, '\r', 0xff]) is none
}

test "a line that breaks a rule is refused, with the reason" {
  expect parse(each("0", "0 R", "0 R 0 0", "0 R 0 # why", "0R0", "0,R,0", "\r")) fails :wrong_fields
  expect parse(
    "{each("0x", "x0", "00x0", "0x0x0", "+2", "-0", "2h", "1_0", "g")} R 0"
  ) fails :instruction_not_hex
  expect parse("{each("100000000", "10000000000000000")} R 0") fails :instruction_too_large
  expect parse("400005 {each("R", "W")} 0") fails :instruction_odd
  expect parse("0 {each("X", "RW", "read", "#", "0")} 0") fails :wrong_kind
  expect parse("0 R {each("0x", "0\r", "0#", "é", "10000000000000000g")}") fails :address_not_hex
  expect parse("0 R 0x10000000000000000") fails :address_too_large
}

test "an access is read back, however it's written" (access: Access, style: Style) {
  expect parse(written(access)[..written_size - 1]) == access
  expect parse(styled(access, style)) == access
}

fn meaning_of(line: [u8]) -> Meaning {
  found = parse(line) catch _ { return :refused }
  if found is some(one) { :access(one) } else { :skipped }
}

test "with any byte changed or added, a line means what the plain version says" {
  line = each(
    "89abcdee W 0123456789abcdef",
    "0x400000 r 0X7FFC0",
    " 0000000002\tw\t00ffffffffffffffff ",
    "0 R 0",
  ).bytes

  for at in 0..line.size {
    for byte in 0..=255 {
      for rest in [line[at..], line[at + 1..]] {
        changed = concat([line[..at], [u8(byte)], rest])
        expect meaning_of(changed) == plain_text.meaning_of(changed)
      }
    }
  }
}
