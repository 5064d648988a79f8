// The reasons for which a file is refused.

pub table Problem   | message: LogLine {
  not_a_trace       | "it doesn't begin like a trace"
  truncated         | "it's cut short"
  header_checksum   | "a block's header doesn't match its checksum"
  impossible_header | "a block's header has an impossible count or size"
  payload_checksum  | "a block doesn't match its checksum"
  bad_codes         | "a block's codes don't make sense"
  records_checksum  | "a block's restored accesses don't match their checksum"
  trailing_bytes    | "there's more data after the end of the trace"
}

// `offset` is where in the file the block that has the problem begins.
pub data Damaged { problem: Problem, offset: Int }

pub Damaged is Shown {
  fn text(self) -> LogLine { "{@problem.message} (at byte {@offset})" }
}
