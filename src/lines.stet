// The line of text for one access. README.md describes it.

must not panic

import ./access { Access }
import ./damage { Flaw }

part proofs/lines

// The size of a line that `write` writes, with its line feed.
pub const written_size = 28

const ones: u64 = 0x0101_0101_0101_0101

// Turns each byte, which is under 16, into its hex digit. Adding 6 carries out of just those that
// are letters, and 'a' is 39 past where a digit for 10 would be.
inline fn spelled(values: u64) -> u64 {
  letters = ((values +% 6 * ones) >> 4) & ones
  values +% '0' * ones +% 39 * letters
}

// The number's eight hex digits, with the first in the highest byte.
inline fn hex_digits(number: u32) -> u64 {
  claim every at in 0..8 {
    u8.wrap(result >> (56 - 8 * at)) == hex_digit(number, 7 - at)
  } by bits

  var values = u64(number)
  values = (values | (values <<% 16)) & 0x0000_ffff_0000_ffff
  values = (values | (values <<% 8)) & 0x00ff_00ff_00ff_00ff
  spelled((values | (values <<% 4)) & (15 * ones))
}

spec fn hex_digit(number: u64, place: Int) -> u8 {
  require 0 <= place < 16

  value = (number >> (4 * place)) & 15
  u8(if value < 10 { '0' + value } else { 'a' + value - 10 })
}

// The line that a dump has for an access, without its line feed.
pub spec fn line_of(access: Access) -> [u8] {
  range_list(0, 8).map(at => hex_digit(access.instruction & ~1, 7 - at))
    + [' ', if (access.instruction & 1) == 0 { 'R' } else { 'W' }, ' ']
    + range_list(0, 16).map(at => hex_digit(access.address, 15 - at))
}

pub inline fn write(access: Access, edit line: [u8]) {
  require line.size == written_size
  claim line == line_of(access) + ['\n']

  line.store_be64(0, hex_digits(access.instruction & ~1))
  line[8] = ' '
  line[9] = if (access.instruction & 1) == 0 { 'R' } else { 'W' }
  line[10] = ' '
  line.store_be64(11, hex_digits(u32(access.address >> 32)))
  line.store_be64(19, hex_digits(u32.wrap(access.address)))
  line[27] = '\n'

  prove every at in 0..8 { line[at] == hex_digit(access.instruction & ~1, 7 - at) }
  prove every at in 0..16 { line[11 + at] == hex_digit(access.address, 15 - at) }
}

const blank = ascii_set(" \t")

// Reads a line, without its ending. A blank line or a comment has no access.
pub inline fn parse(line: [u8]) -> Access? fails Flaw {
  claim same as plain_parse
  claim never panics
  claim terminates

  parse_written(line) else quick_parse(line) else plain_parse(line)
}

fn plain_parse(line: [u8]) -> Access? fails Flaw {
  var at: Size = 0
  first = next_field(line, edit at)
  if first.is_empty() or first[0] == '#' { return none }

  second = next_field(line, edit at)
  third = next_field(line, edit at)
  if third.is_empty() or line.skip(at, blank) < line.size { fail :wrong_fields }

  number = parse_hex(first, :instruction_not_hex, :instruction_too_large)
  instruction = u32.of(number) else fail :instruction_too_large
  if instruction % 2 == 1 { fail :instruction_odd }

  store_bit: u32 = match second {
    ['R' | 'r'] => 0
    ['W' | 'w'] => 1
    else => fail :wrong_kind
  }

  address = parse_hex(third, :address_not_hex, :address_too_large)
  Access { instruction: instruction + store_bit, address }
}

// Moves `at` past the next field, and returns that. It's empty if there are no more.
inline fn next_field(line: [u8], edit at: Size) -> [u8] {
  require at <= line.size

  first = line.skip(at, blank)
  at = first + line[first..].find_in_or_end(blank)
  line[first..at]
}

inline fn parse_hex(field: [u8], not_hex: Flaw, too_large: Flaw) -> u64 fails Flaw {
  digits = if field is ['0', 'x' | 'X', ..] { field[2..] } else { field }
  if digits.parse_digits_u64(16) is some(number) { return number }

  is_hex = digits.size > 0 and digits.all(byte => byte.to_digit(16) is not none)
  fail if is_hex { too_large } else { not_hex }
}

// ## Two quicker ways
//
// Each returns none for a line that it can't read, and `plain_parse` then says why.

// Reads a line whose fields are just where `write` puts them.
inline fn parse_written(line: [u8]) -> Access? {
  claim if result is some(found) { plain_parse(line) == found }

  if line.size != written_size - 1 or line[8] != ' ' or line[10] != ' ' { return none }

  instruction = try value_of(line.load_be64(0))
  high = try value_of(line.load_be64(11))
  low = try value_of(line.load_be64(19))
  proof written_is_read(line, instruction, high, low)
  access_of(instruction, line[9], (u64(high) << 32) + low)
}

// Loads and stores may come in any order, so no branch depends on which this is.
inline fn access_of(instruction: u32, kind: u8, address: u64) -> Access? {
  (is_load, is_store) = ((kind | 0x20) == 'r', (kind | 0x20) == 'w')
  if instruction % 2 == 1 or is_load == is_store { return none }
  Access { instruction: instruction + u32(Int(is_store)), address }
}

// Reads an access in one pass, however it's written.
inline fn quick_parse(line: [u8]) -> Access? {
  claim if result is some(found) { plain_parse(line) == found }

  (number, first_end) = try number_at(line, skip_blanks(line, 0))
  instruction = try u32.of(number)
  kind_at = skip_blanks(line, first_end)
  if kind_at == first_end or kind_at == line.size { return none }

  third_at = skip_blanks(line, kind_at + 1)
  if third_at == kind_at + 1 { return none }

  (address, end) = try number_at(line, third_at)
  if skip_blanks(line, end) < line.size { return none }
  proof fields_are_read(
    line,
    line.skip(0, blank),
    first_end,
    kind_at,
    third_at,
    end,
    instruction,
    address,
  )
  access_of(instruction, line[kind_at], address)
}

// `skip` takes longer to start than a blank or two take to pass.
inline fn skip_blanks(line: [u8], from: Size) -> Size {
  require from <= line.size
  claim result == line.skip(from, blank)

  var at = from
  while at < line.size and line[at] is ' ' | '\t' { at += 1 }
  at
}

// Each byte's value as a hex digit, or 16 if it isn't one.
const digit_values: List<u8> = List.filled_by(256, byte => u8(u8(byte).to_digit(16) else 16))

// The number that begins here, and where its digits end.
inline fn number_at(line: [u8], from: Size) -> (u64, Size)? {
  require from <= line.size
  claim if result is some((number, end)) {
    from < end <= line.size and spells(line[from..end], number)
  }

  first = if line[from..] is ['0', 'x' | 'X', ..] { from + 2 } else { from }
  var at = first, number = u64(0)
  while at < line.size and digit_values[line[at]] < 16 {
    invariant first <= at <= line.size, number == value_of_digits(line[first..at], 16)

    if number >> 60 != 0 { return none }
    number = (number << 4) + digit_values[line[at]]
    at += 1
  }

  if at > first { (number, at) } else { none }
}

// The number that eight hex digits spell, with the first in the highest byte.
inline fn value_of(digits: u64) -> u32? {
  letters = (digits >> 6) & ones
  var values = ((digits & (15 * ones)) + 9 * letters) & (15 * ones)
  if spelled(values) != (digits | (letters << 5)) { return none }

  values = (values | (values >> 4)) & 0x00ff_00ff_00ff_00ff
  values = (values | (values >> 8)) & 0x0000_ffff_0000_ffff
  u32.wrap(values | (values >> 16))
}
