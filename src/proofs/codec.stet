// Why decoding a block's payload gives back its records.

part of codec

// ## The code of one surprise

spec fn instruction_tag(clue: InstructionClue) -> Int {
  match clue {
    :expected => 0
    :successor => 1
    :older_successor => 2
    :spelled(_) => 3
  }
}

spec fn address_tag(clue: AddressClue) -> Int {
  match clue {
    :predicted(source) => Int(source)
    :spelled(distance) => 7 + spelled_size(zigzag(distance))
  }
}

spec fn run_bytes(hits: Int) -> [u8] {
  if hits >= 3 { leb128.encoding(hits - 3) } else { [] }
}

spec fn instruction_bytes(clue: InstructionClue) -> [u8] {
  :spelled(word) = clue else return []
  word.le_bytes()
}

spec fn address_bytes(clue: AddressClue) -> [u8] {
  :spelled(distance) = clue else return []
  zigzag(distance).le_bytes()[..spelled_size(zigzag(distance))]
}

spec fn surprise_code(hits: Int, surprise: Surprise) -> [u8] {
  opaque

  require hits >= 0
  claim result.size > 0

  tag = instruction_tag(surprise.instruction)
    + 4 * address_tag(surprise.address)
    + 64 * min(hits, 3)
  [u8(tag)]
    + run_bytes(hits)
    + instruction_bytes(surprise.instruction)
    + address_bytes(surprise.address)
}

proof fn distance_reads_back(bytes: [u8], distance: u64) {
  require bytes == address_bytes(:spelled(distance))
  claim from_zigzag(bytes.load_le64_padded()) == distance

  spec code = zigzag(distance)
  prove bytes.load_le64_padded() == code by { cases spelled_size(code) }
}

// What `read_surprise` finds in each part of a surprise's code.
proof fn code_reads_back(codes: [u8], at: Int, hits: Count, surprise: Surprise) {
  require appears_at(codes, surprise_code(hits, surprise), at)

  spec instruction_at = at + 1 + run_bytes(hits).size
  spec address_at = instruction_at + instruction_bytes(surprise.instruction).size
  spec end = address_at + address_bytes(surprise.address).size
  claim end == at + surprise_code(hits, surprise).size
  claim codes[at] / 64 == min(hits, 3)
  claim codes[at] % 4 == instruction_tag(surprise.instruction)
  claim codes[at] / 4 % 16 == address_tag(surprise.address)
  claim if hits >= 3 {
    leb128.end(codes[at + 1..], 0) == run_bytes(hits).size
      and leb128.first(codes[at + 1..]) == hits - 3
  }

  claim if surprise.instruction is :spelled(word) { codes.le32(instruction_at) == word }
  claim if surprise.address is :spelled(distance) {
    from_zigzag(codes[address_at..end].load_le64_padded()) == distance
  }

  if surprise.address is :spelled(distance) {
    distance_reads_back(codes[address_at..end], distance)
  }
}

// ## The codes of a block, one access at a time

// How many of the first `count` records are hits that come after the last surprise among them.
spec fn trailing_hits(start: Predictor, records: [u8], count: Int) -> Int {
  require count * record_size <= records.size
  decreases count
  claim 0 <= result <= max(count, 0)

  if count <= 0 or start.surprise_at(records, count - 1) is not none { return 0 }
  trailing_hits(start, records, count - 1) + 1
}

// The codes of the first `count` records.
spec fn codes_for(start: Predictor, records: [u8], count: Int) -> [u8] {
  require count * record_size <= records.size
  decreases count

  if count <= 0 { return [] }
  earlier = codes_for(start, records, count - 1)
  surprise = start.surprise_at(records, count - 1) else return earlier
  earlier + surprise_code(trailing_hits(start, records, count - 1), surprise)
}

// Whether this is the payload of a block that has these records.
pub spec fn is_payload_for(payload: [u8], start: Predictor, records: [u8]) -> Bool {
  codes = codes_for(start, records, records.size / record_size)
  payload.le32(0) == crc.crc32c(0, records)
    and payload[checksum_size..] == if codes.size < records.size { codes } else { records }
}

proof fn hits_add_no_codes(start: Predictor, records: [u8], first: Int, end: Int) {
  require 0 <= first <= end, end * record_size <= records.size

  spec before = start.after_records(records, first)

  require every index in first..end { access.load(records, index) == before.hit_at(index - first) }
  decreases end

  claim start.after_records(records, end) == before.after_hits(end - first)
  claim codes_for(start, records, end) == codes_for(start, records, first)
  claim trailing_hits(start, records, end) == trailing_hits(start, records, first) + end - first

  if first < end {
    hits_add_no_codes(start, records, first, end - 1)
    predictor.hit_is_no_surprise(before, end - 1 - first, access.load(records, end - 1))
  }
}

// After a surprise, the codes go on as they would in a new block.
proof fn codes_carry_on(start: Predictor, records: [u8], first: Int, count: Int) {
  require first >= 0, count >= 0, (first + count) * record_size <= records.size
  require trailing_hits(start, records, first) == 0

  spec before = start.after_records(records, first)
  spec rest = records[first * record_size..]

  decreases count

  claim start.after_records(records, first + count) == before.after_records(rest, count)
  claim codes_for(start, records, first + count)
    == codes_for(start, records, first) + codes_for(before, rest, count)
  claim trailing_hits(start, records, first + count) == trailing_hits(before, rest, count)

  if count > 0 { codes_carry_on(start, records, first, count - 1) }
}

// ## Decoding them

// The index of the first surprise from `first` on, or else the number of records.
spec fn next_surprise(start: Predictor, records: [u8], first: Int) -> Int {
  require 0 <= first <= records.size / record_size
  decreases records.size - first
  claim first <= result <= records.size / record_size
  claim every index in first..result { start.surprise_at(records, index) is none }
  claim result == records.size / record_size or start.surprise_at(records, result) is not none

  if first == records.size / record_size or start.surprise_at(records, first) is not none {
    return first
  }

  next_surprise(start, records, first + 1)
}

proof fn no_surprises_are_hits(start: Predictor, records: [u8], first: Int, end: Int) {
  require 0 <= first <= end, end * record_size <= records.size
  require every index in first..end { start.surprise_at(records, index) is none }

  spec before = start.after_records(records, first)

  decreases end

  claim every index in first..end { access.load(records, index) == before.hit_at(index - first) }

  if first < end {
    no_surprises_are_hits(start, records, first, end - 1)
    hits_add_no_codes(start, records, first, end - 1)
  }
}

proof fn codes_only_grow(start: Predictor, records: [u8], first: Int, end: Int) {
  require 0 <= first <= end, end * record_size <= records.size
  decreases end
  claim codes_for(start, records, first).is_prefix_of(codes_for(start, records, end))

  if first < end { codes_only_grow(start, records, first, end - 1) }
}

// Whether these are the codes of `original`, for a block of this size.
spec fn are_codes_for(codes: [u8], start: Predictor, original: [u8], size: Int) -> Bool {
  original.size == size and codes == codes_for(start, original, size / record_size)
}

// Whether the first `count` records are the original ones, and the predictor has taken them in.
spec fn is_restored(
  start: Predictor,
  original: [u8],
  now: Predictor,
  records: [u8],
  count: Int,
) -> Bool {
  count * record_size <= min(original.size, records.size)
    and now == start.after_records(original, count)
    and every index in 0..count { access.load(records, index) == access.load(original, index) }
}

// Whether the codes before `at` are those of the first `done` records, which end with a surprise.
spec fn is_between_codes(start: Predictor, original: [u8], done: Int, at: Int) -> Bool {
  0 <= done * record_size <= original.size
    and trailing_hits(start, original, done) == 0
    and at == codes_for(start, original, done).size
}

// Between two codes, what comes next is some hits, and then the next code's surprise or the end.
proof fn finds_next_code(codes: [u8], start: Predictor, original: [u8], done: Int, at: Int) {
  require are_codes_for(codes, start, original, original.size),
    is_between_codes(start, original, done, at)

  spec before = start.after_records(original, done)
  spec end = next_surprise(start, original, done)
  about are_codes_for(codes, start, original, original.size),
    is_between_codes(start, original, done, at)
  claim every index in done..end { access.load(original, index) == before.hit_at(index - done) }
  claim start.after_records(original, end) == before.after_hits(end - done)
  claim (at < codes.size) == (end < original.size / record_size)
  claim if at < codes.size {
    start.surprise_at(original, end) is some(surprise)
      and appears_at(codes, surprise_code(end - done, surprise), at)
      and is_between_codes(start, original, end + 1, at + surprise_code(end - done, surprise).size)
  }

  no_surprises_are_hits(start, original, done, end)
  hits_add_no_codes(start, original, done, end)
  if end < original.size / record_size {
    codes_only_grow(start, original, end + 1, original.size / record_size)
  }
}
