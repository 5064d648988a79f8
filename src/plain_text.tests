// A slow, plain version of the text format, written from its description alone.
import crc
import ./access { Access }
import ./samples { records_of }

pub fn line_of(access: Access) -> Text {
  instruction = u64(access.instruction / 2 * 2)
  kind = if access.instruction % 2 == 1 { "W" } else { "R" }
  "{instruction.hex(8)} {kind} {access.address.hex(16)}"
}

pub fn closing_line_of(accesses: [Access]) -> Text {
  "# end, {accesses.size} accesses, checksum {crc.crc64(0, records_of(accesses)).hex(16)}"
}

pub fn dump_of(accesses: [Access]) -> Text {
  var text = "# mtrace text\n"
  for each_access in accesses { text.add("{line_of(each_access)}\n") }
  text + "{closing_line_of(accesses)}\n"
}

fn fields_of(line: [u8]) -> List<[u8]> {
  line.split_where(byte => byte == ' ' or byte == '\t').filter(field => field.size > 0)
}

fn number_in(field: [u8], bits: Int) -> u64? {
  lower = field.lower_ascii()
  digits = lower.strip_prefix("0x") else lower[..]
  if digits.is_empty() { return none }

  var number = i128(0)
  for digit in digits {
    number = 16 * number + try "0123456789abcdef".bytes.find(digit)
    if number >= i128(1) << bits { return none }
  }

  u64(number)
}

pub type Meaning = access(Access) | skipped | refused

// What a line without its ending means.
pub fn meaning_of(line: [u8]) -> Meaning {
  fields = fields_of(line)
  if fields.is_empty() or fields[0].starts_with("#") { return :skipped }

  [first, second, third] = fields else return :refused
  instruction = number_in(first, 32) else return :refused
  address = number_in(third, 64) else return :refused
  is_store = second.equals_no_case_ascii("w")
  if instruction % 2 == 1 or not (is_store or second.equals_no_case_ascii("r")) { return :refused }
  :access(Access { instruction: u32(instruction) + u32(Int(is_store)), address })
}

// One of the ways in which another tool may write a number.
pub data Spelling { prefix: Prefix, width: Int where 0 <= it <= 40, is_upper: Bool }

pub table Prefix | text: Str {
  plain          | ""
  lower          | "0x"
  upper          | "0X"
}

pub table Gap | text: Str {
  space       | " "
  tab         | "\t"
  wide        | " \t  "
}

// One of the ways in which another tool may write a line.
pub data Style { numbers: [Spelling; 2], gaps: [Gap; 2], margins: [Gap?; 2], is_lower: Bool }

fn spelled(number: u64, spelling: Spelling) -> Text {
  digits = number.hex(spelling.width)
  "{spelling.prefix.text}{if spelling.is_upper { digits.upper_ascii() } else { digits }}"
}

pub fn styled(access: Access, style: Style) -> Text {
  kind = if access.instruction % 2 == 1 { "W" } else { "R" }
  var line = ""
  line.add(style.margins[0]?.text else "")
  line.add(spelled(access.instruction / 2 * 2, style.numbers[0]))
  line.add(style.gaps[0].text)
  line.add(if style.is_lower { kind.lower_ascii() } else { copy kind })
  line.add(style.gaps[1].text)
  line.add(spelled(access.address, style.numbers[1]))
  line.add(style.margins[1]?.text else "")
  line
}

// A refusal has the number of the line that's at fault, if one is.
pub type Verdict = imported(List<Access>) | refused(line: Int?)

pub fn verdict_on(text: [u8]) -> Verdict {
  parts = text.split('\n').list()
  var accesses = List<Access>(), is_dump = false, is_closed = false
  for index, part in parts[..parts.size - 1] {
    line = part.strip_suffix("\r") else part
    if is_closed or line.size > 4096 { return :refused(index + 1) }
    if accesses.is_empty() and line == "# mtrace text".bytes { is_dump = true }
    if is_dump and line.starts_with("# end,") {
      if line != closing_line_of(accesses).bytes { return :refused(index + 1) }
      is_closed = true
    }

    match meaning_of(line) {
      :access(found) => accesses.push(found)
      :skipped => {}
      :refused => return :refused(index + 1)
    }
  }

  if not parts[parts.size - 1].is_empty() { return :refused(parts.size) }
  if is_dump and not is_closed or not is_dump and accesses.is_empty() { return :refused(none) }
  :imported(accesses)
}
