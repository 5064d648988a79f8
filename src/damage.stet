// The reasons for which a file is refused.

pub table Problem   | message: LogLine {
  not_a_trace       | "it doesn't begin like a trace"
  truncated         | "it's cut short"
  header_checksum   | "a block's header doesn't match its checksum"
  impossible_header | "a block's header has an impossible count or size"
  payload_checksum  | "a block doesn't match its checksum"
  bad_codes         | "a block's codes don't make sense"
  records_checksum  | "a block's restored accesses don't match their checksum"
  trailing_bytes    | "there's more data after the end of the trace"
}

// `offset` is where in the file the block that has the problem begins.
pub data Damaged { problem: Problem, offset: Int }

pub Damaged is Shown {
  fn text(self) -> LogLine { "{@problem.message} (at byte {@offset})" }
}

// The reasons for which a text is refused.
pub table Flaw          | message: LogLine {
  too_long              | "it has more than 4096 bytes"
  no_line_feed          | "it doesn't end with a line feed"
  wrong_fields          | "it doesn't have exactly three fields"
  instruction_not_hex   | "the instruction's address isn't a hex number"
  instruction_too_large | "the instruction's address doesn't fit in 32 bits"
  instruction_odd       | "the instruction's address is odd"
  wrong_kind            | "the second field isn't R or W"
  address_not_hex       | "the address accessed isn't a hex number"
  address_too_large     | "the address accessed doesn't fit in 64 bits"
  wrong_closing_line    | "the closing line isn't the one for the accesses above it"
  after_closing_line    | "nothing may follow a dump's closing line"
  no_closing_line       | "it's a dump that's cut short, with no closing line"
  no_accesses           | "it has no accesses"
}

// `line` is the number of the line that has the flaw, counting from 1, if one does.
pub data BadText { flaw: Flaw, line: Int? }

pub BadText is Shown {
  fn text(self) -> LogLine {
    if @line is some(number) { "line {number}: {@flaw.message}" } else { @flaw.message }
  }
}
