// The line of text for one access. README.md describes it.

must not panic

import ./access { Access }
import ./damage { Flaw }

// The size of a line that `write` writes, with its line feed.
pub const written_size = 28

const ones: u64 = 0x0101_0101_0101_0101

// The number's eight hex digits, with the first in the highest byte.
inline fn hex_digits(number: u32) -> u64 {
  var digits = u64(number)
  digits = (digits | (digits <<% 16)) & 0x0000_ffff_0000_ffff
  digits = (digits | (digits <<% 8)) & 0x00ff_00ff_00ff_00ff
  digits = (digits | (digits <<% 4)) & 0x0f0f_0f0f_0f0f_0f0f

  // Adding 6 carries out of just the digits that are letters, and 'a' is 39 past where 10 would be.
  letters = ((digits + 6 * ones) >> 4) & ones
  digits + '0' * ones + 39 * letters
}

pub inline fn write(access: Access, edit line: [u8]) {
  require line.size == written_size

  line.store_be64(0, hex_digits(access.instruction & ~1))
  line[8] = ' '
  line[9] = if (access.instruction & 1) == 0 { 'R' } else { 'W' }
  line[10] = ' '
  line.store_be64(11, hex_digits(u32(access.address >> 32)))
  line.store_be64(19, hex_digits(u32.wrap(access.address)))
  line[27] = '\n'
}

const blank = ascii_set(" \t")

// Reads a line, without its ending. A blank line or a comment has no access.
pub fn parse(line: [u8]) -> Access? fails Flaw {
  var at: Size = 0
  first = next_field(line, edit at)
  if first.is_empty() or first[0] == '#' { return none }

  second = next_field(line, edit at)
  third = next_field(line, edit at)
  if third.is_empty() or line.skip(at, blank) < line.size { fail :wrong_fields }

  number = parse_hex(first, :instruction_not_hex, :instruction_too_large)
  instruction = u32.of(number) else fail :instruction_too_large
  if instruction % 2 == 1 { fail :instruction_odd }

  store_bit: u32 = match second {
    ['R' | 'r'] => 0
    ['W' | 'w'] => 1
    else => fail :wrong_kind
  }

  address = parse_hex(third, :address_not_hex, :address_too_large)
  Access { instruction: instruction + store_bit, address }
}

// Moves `at` past the next field, and returns that. It's empty if there are no more.
inline fn next_field(line: [u8], edit at: Size) -> [u8] {
  require at <= line.size

  first = line.skip(at, blank)
  at = first + line[first..].find_in_or_end(blank)
  line[first..at]
}

inline fn parse_hex(field: [u8], not_hex: Flaw, too_large: Flaw) -> u64 fails Flaw {
  digits = if field is ['0', 'x' | 'X', ..] { field[2..] } else { field }
  if digits.parse_digits_u64(16) is some(number) { return number }

  is_hex = digits.size > 0 and digits.all(byte => byte.to_digit(16) is not none)
  fail if is_hex { too_large } else { not_hex }
}
