// Why the quick ways read a line as the plain way does, and why a line gives back the access that
// it was written from.

part of lines

spec fn spells_plainly(digits: [u8], number: Int) -> Bool {
  digits.size > 0
    and (every digit in digits { digit_of(digit) < 16 })
    and value_of_digits(digits, 16) == number
}

// Whether the field is this number in hex.
spec fn spells(field: [u8], number: Int) -> Bool {
  spells_plainly(if field is ['0', 'x' | 'X', ..] { field[2..] } else { field }, number)
}

proof fn number_is_read(field: [u8], number: u64, not_hex: Flaw, too_large: Flaw) {
  require spells(field, number), field.size <= 1 << 48
  claim parse_hex(field, not_hex, too_large) == number
  claim field.size > 0, every byte in field { not blank.has(byte) and byte != '#' }
}

// A line that has a number, a letter and a number, with blanks between them.
proof fn fields_are_read(
  line: [u8],
  first: Size,
  first_end: Size,
  kind_at: Size,
  third: Size,
  third_end: Size,
  instruction: u32,
  address: u64,
) {
  require first < first_end < kind_at, kind_at + 1 < third < third_end <= line.size <= 1 << 48
  require line.skip(0, blank) == first, line.skip(first_end, blank) == kind_at
  require line.skip(kind_at + 1, blank) == third, line.skip(third_end, blank) == line.size
  require spells(line[first..first_end], instruction), spells(line[third..third_end], address)
  claim if access_of(instruction, line[kind_at], address) is some(found) {
    plain_parse(line) == found
  }

  number_is_read(line[first..first_end], instruction, :instruction_not_hex, :instruction_too_large)
  number_is_read(line[third..third_end], address, :address_not_hex, :address_too_large)
}

spec fn digit_at(digits: u64, at: Int) -> Int {
  require 0 <= at < 8

  digit_of(u8.wrap(digits >> (56 - 8 * at)))
}

proof fn word_has_digits(digits: u64, number: u32) {
  require value_of(digits) == number
  claim every at in 0..8 { digit_at(digits, at) == (number >> (28 - 4 * at)) & 15 } by bits
}

proof fn eight_more(bytes: [u8], at: Size, number: u32) {
  require at + 8 <= bytes.size <= 16, value_of(bytes.load_be64(at)) == number
  claim every index in at..at + 8 { digit_of(bytes[index]) < 16 }
  claim value_of_digits(bytes[..at + 8], 16) == (value_of_digits(bytes[..at], 16) << 32) + number

  word_has_digits(bytes.load_be64(at), number)
  prove every k in 0..8 { digit_of(bytes[at + k]) == (number >> (28 - 4 * k)) & 15 }
  prove every k in 0..9 {
    value_of_digits(bytes[..at + k], 16)
      == (value_of_digits(bytes[..at], 16) << (4 * k)) + (u64(number) >> (32 - 4 * k))
  }
}

proof fn written_is_read(line: [u8], instruction: u32, high: u32, low: u32) {
  require line.size == written_size - 1, line[8] == ' ', line[10] == ' '
  require value_of(line.load_be64(0)) == instruction
  require value_of(line.load_be64(11)) == high, value_of(line.load_be64(19)) == low
  claim if access_of(instruction, line[9], (u64(high) << 32) + low) is some(found) {
    plain_parse(line) == found
  }

  eight_more(line[..8], 0, instruction)
  eight_more(line[11..], 0, high)
  eight_more(line[11..], 8, low)
  if (line[9] | 0x20) is 'r' | 'w' {
    fields_are_read(line, 0, 8, 9, 11, 27, instruction, (u64(high) << 32) + low)
  }
}

proof fn digits_are_read(line: [u8], at: Size, number: u32) {
  require at + 8 <= line.size <= written_size
  require every k in 0..8 { line[at + k] == hex_digit(number, 7 - k) }
  claim value_of(line.load_be64(at)) == number

  prove line.load_be64(at) == hex_digits(number)

  // Reading eight digits undoes writing them.
  prove value_of(hex_digits(number)) == number by bits
}

pub proof fn line_is_read_back(access: Access) {
  claim parse(line_of(access)) == access
  claim line_of(access).size == written_size - 1
  claim every byte in line_of(access) { byte is not '\n' | '\r' | '#' }

  line = line_of(access)
  (high, low) = (u32(access.address >> 32), u32.wrap(access.address))
  prove every k in 0..8 { line[11 + k] == hex_digit(high, 7 - k) } by { cases k }
  prove every k in 0..8 { line[19 + k] == hex_digit(low, 7 - k) } by { cases k }
  digits_are_read(line, 0, access.instruction & ~1)
  digits_are_read(line, 11, high)
  digits_are_read(line, 19, low)
  prove parse_written(line) == access
}
