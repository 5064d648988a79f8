// The line of text for one access. README.md describes it.

must not panic

import ./access { Access }

// The size of a line that `write` writes, with its line feed.
pub const written_size = 28

const ones: u64 = 0x0101_0101_0101_0101

// The number's eight hex digits, with the first in the highest byte.
inline fn hex_digits(number: u32) -> u64 {
  var digits = u64(number)
  digits = (digits | (digits <<% 16)) & 0x0000_ffff_0000_ffff
  digits = (digits | (digits <<% 8)) & 0x00ff_00ff_00ff_00ff
  digits = (digits | (digits <<% 4)) & 0x0f0f_0f0f_0f0f_0f0f

  // Adding 6 carries out of just the digits that are letters, and 'a' is 39 past where 10 would be.
  letters = ((digits + 6 * ones) >> 4) & ones
  digits + '0' * ones + 39 * letters
}

pub inline fn write(access: Access, edit line: [u8]) {
  require line.size == written_size

  line.store_be64(0, hex_digits(access.instruction & ~1))
  line[8] = ' '
  line[9] = if (access.instruction & 1) == 0 { 'R' } else { 'W' }
  line[10] = ' '
  line.store_be64(11, hex_digits(u32(access.address >> 32)))
  line.store_be64(19, hex_digits(u32.wrap(access.address)))
  line[27] = '\n'
}
