// Codes a block of records as the surprises among them, and the number of hits before each. The
// hits after the last surprise aren't written, since the block's header has its count.
//
// A surprise begins with a tag:
//
//   bits 0-1  the instruction: 0 as expected, 1 the successor, 2 the older successor, 3 spelled
//   bits 2-5  the address: 0 to 4 name a Source, and 8 to 15 mean that it's spelled in 1 to 8 bytes
//   bits 6-7  the hits before it: 0, 1 or 2, or 3 for a longer run
//
// Then come whichever of these the tag calls for:
//
//   a longer run, less 3, in LEB128
//   a spelled instruction, in 4 bytes, little-endian
//   a spelled address, as the zigzag code of its distance, little-endian
//
// A block's payload is the CRC-32C of its records, little-endian, and then those codes. If they'd
// be no shorter than the records, it has the records in their place. The predictor learns from the
// block either way, and carries on into the next one.

must not panic

import crc
import leb128
import ./access { record_size }
import ./damage { Problem }
import ./framing { Count, max_count }
import ./predictor { AddressClue, InstructionClue, Predictor, Scratch, Source, Surprise }

part proofs/codec

const checksum_size = 4
const long_run = 3
const spelled_instruction = 3
const first_spelled_address = 8

// After this many misses in a row, the encoder expects a long run of them.
const misses_before_run = 16

pub fn max_payload_size(count: Count) -> Size { checksum_size + count * record_size }

// What either side keeps from one block to the next.
pub type Coder { predictor: Predictor, scratch: Scratch }

pub fn Coder.new() -> Coder { Coder { predictor: Predictor.new(), scratch: Scratch.new() } }

pub spec fn Coder.is_in_step(self, other: Coder) -> Bool { @predictor == other.predictor }

// Replaces `payload` with that of a block that has these records.
pub fn Coder.encode(edit self, records: [u8], edit payload: List<u8>) {
  require records.size % record_size == 0, records.size <= max_count * record_size

  claim terminates

  // No block grows by more than its checksum.
  claim payload.size <= records.size + 4

  // The payload and the predictor are what taking one access at a time would make them.
  spec start = old @predictor
  claim is_payload_for(payload, start, records)
  claim @predictor == start.after_records(records, records.size / record_size)

  payload.clear()
  payload.put_le32(crc.crc32c(0, records))

  count = records.size / record_size
  var done: Size = 0, misses: Size = 0
  spec checksum = payload
  loop {
    invariant done <= count, @predictor == start.after_records(records, done)
    invariant payload == checksum + codes_for(start, records, done)
    invariant trailing_hits(start, records, done) == 0

    end = @predictor.run_hits(
      edit @scratch,
      done,
      count,
      (index, hit) => access.load(records, index) == hit,
    )
    proof hits_add_no_codes(start, records, done, end)
    if end >= count { break }

    proof predictor.hit_is_no_surprise(
      start.after_records(records, done),
      end - done,
      access.load(records, end),
    )
    surprise = @predictor.encode_surprise(access.load(records, end))
    put_surprise(edit payload, end - done, surprise)
    misses = if end == done and surprise.address is :spelled(_) { misses + 1 } else { 0 }
    done = end + 1
    if misses >= misses_before_run {
      run = @encode_misses(records[done * record_size..], edit payload)
      proof codes_carry_on(start, records, done, run)
      done += run
      misses = 0
    }
  }

  if payload.size - checksum_size >= records.size {
    payload.truncate(checksum_size)
    payload.extend(records)
  }
}

fn Coder.encode_misses(edit self, records: [u8], edit codes: List<u8>) -> Size {
  spec start = old @predictor
  claim result * record_size <= records.size, @predictor == start.after_records(records, result)
  claim codes == old codes + codes_for(start, records, result)
  claim trailing_hits(start, records, result) == 0

  @predictor.run_misses(edit @scratch, records, (_index, surprise) => {
    invariant 0 <= _index * record_size <= records.size, trailing_hits(start, records, _index) == 0
    invariant codes == old codes + codes_for(start, records, _index)

    prove start.surprise_at(records, _index) == surprise
    put_surprise(edit codes, 0, surprise)
  })
}

// Takes in a block that was stored.
fn Coder.learn(edit self, records: [u8]) {
  claim @predictor == (old @predictor).after_records(records, records.size / record_size)

  var done: Size = 0
  loop {
    invariant done * record_size <= records.size

    // Runs of misses and single accesses take turns, and each leaves the plain state.
    invariant @predictor == (old @predictor).after_records(records, done)

    rest = records[done * record_size..]
    misses = @predictor.run_misses(edit @scratch, rest, (_, _) => {})
    proof predictor.carries_on(old @predictor, records, done, rest, misses)
    done += misses
    if done >= records.size / record_size { break }
    _ = @predictor.encode(access.load(records, done))
    done += 1
  }
}

// Fills `records`, which has to have the block's size, from the block's payload.
pub fn Coder.decode(edit self, payload: [u8], edit records: [u8]) fails Problem {
  require records.size % record_size == 0, records.size <= max_count * record_size

  // No payload can keep it going forever.
  claim terminates

  // Records are only returned if they match the checksum that came with them.
  claim if succeeds { payload.le32(0) == crc.crc32c(0, records) }

  // The payload that `encode` made from the same state is restored, and leaves the state that it
  // did.
  spec start = old @predictor
  claim every original: List<u8> {
    if original.size == records.size and is_payload_for(payload, start, original) {
      succeeds
        and records == original
        and @predictor == start.after_records(original, original.size / record_size)
    }
  }

  checksum = payload.le32(0) else fail :bad_codes
  body = payload[checksum_size..]
  if body.size == records.size {
    records.copy_from(body)
    @learn(body)
  } else {
    @decode_codes(body, edit records)
    prove every original: List<u8> {
      if are_codes_for(body, start, original, records.size) { records == original }
    } by {
      if are_codes_for(body, start, original, records.size) {
        access.accesses_fix_bytes(records, original)
      }
    }
  }

  // The payload's own checksum can't tell whether this side's predictor is in step.
  if crc.crc32c(0, records) != checksum { fail :records_checksum }
}

fn Coder.decode_codes(edit self, codes: [u8], edit records: [u8]) fails Problem {
  require records.size <= max_count * record_size
  spec start = old @predictor
  claim every original: List<u8> {
    if are_codes_for(codes, start, original, records.size) {
      succeeds and is_restored(start, original, @predictor, records, records.size / record_size)
    }
  }

  count = records.size / record_size
  var at: Size = 0, done = 0
  while at < codes.size {
    invariant every original: List<u8> {
      if are_codes_for(codes, start, original, records.size) {
        is_between_codes(start, original, done, at)
          and is_restored(start, original, @predictor, records, done)
      }
    }

    (hits, surprise) = read_surprise(codes, edit at) else fail :bad_codes
    if hits >= count - done { fail :bad_codes }

    @decode_hits(edit records, done, done + hits)
    @predictor.decode(surprise).store(edit records, done + hits)
    done += hits + 1
  }

  @decode_hits(edit records, done, count)
}

inline fn Coder.decode_hits(edit self, edit records: [u8], first: Size, end: Size) {
  spec start = old @predictor
  proved require first <= end <= max_count, end * record_size <= records.size
  claim @predictor == start.after_hits(end - first)
  claim every index in 0..first {
    access.load(records, index) == access.load(old records, index)
  }

  claim every index in first..end { access.load(records, index) == start.hit_at(index - first) }

  _ = @predictor.run_hits(edit @scratch, first, end, (index, hit) => {
    invariant first <= index <= end
    invariant every earlier in 0..first {
      access.load(records, earlier) == access.load(old records, earlier)
    }

    invariant every earlier in first..index {
      access.load(records, earlier) == start.hit_at(earlier - first)
    }

    prove index < end, hit == start.hit_at(index - first)
    hit.store(edit records, index)
    true
  })
}

inline fn put_surprise(edit codes: List<u8>, hits: Size, surprise: Surprise) {
  claim codes == old codes + surprise_code(hits, surprise)

  instruction_code = match surprise.instruction {
    :expected => 0
    :successor => 1
    :older_successor => 2
    :spelled(_) => spelled_instruction
  }

  address_code = match surprise.address {
    :predicted(source) => Int(source)
    :spelled(distance) => first_spelled_address + spelled_size(zigzag(distance)) - 1
  }

  codes.push(u8(instruction_code + 4 * address_code + 64 * min(hits, long_run)))
  if hits >= long_run { leb128.put(edit codes, u64(hits - long_run)) }
  if surprise.instruction is :spelled(word) { codes.put_le32(word) }
  if surprise.address is :spelled(distance) {
    // Writing all eight bytes and dropping the high ones takes no branch.
    end = codes.size + spelled_size(zigzag(distance))
    codes.put_le64(zigzag(distance))
    codes.truncate(end)
  }
}

// Reads what `put_surprise` wrote. Returns none if it's cut short, or isn't a valid code.
inline fn read_surprise(codes: [u8], edit at: Size) -> (Count, Surprise)? {
  claim every hits: Count, surprise: Surprise {
    if appears_at(codes, surprise_code(hits, surprise), old at) {
      result == (hits, surprise) and at == old at + surprise_code(hits, surprise).size
    }
  } by {
    if appears_at(codes, surprise_code(hits, surprise), old at) {
      code_reads_back(codes, old at, hits, surprise)
    }
  }

  tag = Int(try codes.get(at))
  at += 1

  var hits: Count = tag / 64
  if hits == long_run {
    var end: Int = at
    more = try leb128.read(codes, edit end)
    hits = try Count.of(i128(more) + long_run)
    at = end
  }

  instruction: InstructionClue = match tag % 4 {
    0 => :expected
    1 => :successor
    2 => :older_successor
    else => {
      word = try codes.le32(at)
      at += 4
      :spelled(word)
    }
  }

  address_code = tag / 4 % 16
  address: AddressClue = if address_code < first_spelled_address {
    :predicted(try Source.all.get(address_code))
  } else {
    spelled = try codes.slice(at, at + address_code - first_spelled_address + 1)
    at += spelled.size
    :spelled(from_zigzag(spelled.load_le64_padded()))
  }

  (hits, Surprise { instruction, address })
}

inline fn spelled_size(code: u64) -> Int { ((code | 1).bit_width() + 7) / 8 }

// A small distance has a small code, whether it's forward or backward.
inline fn zigzag(distance: u64) -> u64 { leb128.zigzag(Int.wrap(distance)) }

inline fn from_zigzag(code: u64) -> u64 { u64.wrap(leb128.from_zigzag(code)) }
