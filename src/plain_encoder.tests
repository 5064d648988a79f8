// A slow, plain encoder, which shares no code with the real one. A round trip would still pass if
// both sides changed their predictor together, and yet older files could no longer be restored.
// Comparing with this one catches that.
import crc
import ./access { Access }

// The first of these that's right is the one that's named.
const stride = 0
const offset = 1
const follower = 2
const pattern = 3
const older_pattern = 4

pub type PlainEncoder {
  history: List<Access> = [],
  contexts: Map<u64, (u32, Int, Bool)> = Map(),  // the instruction, its source, and if it's sure
  successors: Map<u64, List<u64>> = Map(),
  addresses: Map<u64, List<u64>> = Map(),
  offsets: Map<u64, u64> = Map(),
  patterns: Map<u64, List<u64>> = Map(),
  followers: Map<u64, u64> = Map(),
}

pub fn PlainEncoder.new() -> PlainEncoder { PlainEncoder {} }

fn hash(key: u64, bits: Int) -> u64 { (key *% 0x9e37_79b9_7f4a_7c15) >> (64 - bits) }

// Counts back from the latest value. Before there are any, they're all 0.
fn latest(values: [u64], back: Int) -> u64 { values.get(values.size - 1 - back) else 0 }

fn push_if_changed(edit values: List<u64>, value: u64) {
  if latest(values, 0) != value { values.push(value) }
}

fn little_endian(number: u64, size: Int) -> List<u8> {
  List.filled_by(size, at => u8((number >> (8 * at)) % 256))
}

// Returns the tag without its run, and the bytes that are spelled out. It's none for a hit.
fn PlainEncoder.step(edit self, access: Access) -> (Int, List<u8>)? {
  Access { instruction, address } = access
  previous = @history.last() else Access { instruction: 0, address: 0 }

  var recent = u64(0)
  for earlier in @history.last_items(8) { recent = (recent <<% 8) ^ u64(earlier.instruction) }
  context = hash(recent, 14)
  (expected, source, is_sure) = @contexts.get(context) else (0, stride, false)

  site = hash(instruction, 12)
  edit addresses = @addresses.get_or_insert(site, [])
  last = latest(addresses, 0)
  var strides = u64(0)
  for back in 0..4 {
    strides ^= (latest(addresses, back) -% latest(addresses, back + 1)) <<% (16 * back)
  }

  edit patterns = @patterns.get_or_insert(hash(strides ^ hash(instruction, 64), 14), [])
  edit successors = @successors.get_or_insert(hash(previous.instruction, 12), [])
  follower_start = hash((last & 0xffff_ffff_ff00_000f) ^ hash(site, 64), 20)
  follower_slot = (follower_start + last / 16) % (1 << 20)

  instructions = [u64(expected), latest(successors, 0), latest(successors, 1)]
  guesses = [
    last +% (last -% latest(addresses, 1)),
    previous.address +% (@offsets.get(site) else 0),
    @followers.get(follower_slot) else 0,
    last +% latest(patterns, 0),
    last +% latest(patterns, 1),
  ]

  addresses.push(address)
  @offsets[site] = address -% previous.address
  @history.push(access)
  if instruction == expected and address == guesses[source] {
    @contexts[context] = (expected, source, true)
    return none
  }

  right = guesses.find(address)
  @contexts[context] = if instruction != expected and is_sure {
    (expected, source, false)
  } else {
    (
      instruction,
      if right == older_pattern { pattern } else { right else source },
      instruction == expected,
    )
  }

  if instruction != expected { push_if_changed(edit successors, instruction) }
  push_if_changed(edit patterns, address -% last)
  @followers[follower_slot] = address

  instruction_code = instructions.find(instruction) else 3
  spelled = little_endian(instruction, if instruction_code == 3 { 4 } else { 0 })
  if right is some(address_code) { return (instruction_code + 4 * address_code, spelled) }

  distance = i128(Int.wrap(address -% last))
  code = u64(if distance >= 0 { 2 * distance } else { -2 * distance - 1 })
  var size = 1
  while size < 8 and code >> (8 * size) > 0 { size += 1 }
  (instruction_code + 4 * (7 + size), spelled + little_endian(code, size))
}

pub fn PlainEncoder.payload(edit self, records: [u8]) -> List<u8> {
  var codes = List<u8>(), hits = 0
  for record in records.chunks(12) {
    access = Access { instruction: record.load_le32(0), address: record.load_le64(4) }
    (tag, spelled) = @step(access) else {
      hits += 1
      continue
    }

    codes.push(u8(tag + 64 * min(hits, 3)))
    if hits - 3 >= 128 {
      codes.extend([u8(128 + (hits - 3) % 128), u8((hits - 3) / 128)])
    } else if hits >= 3 {
      codes.push(u8(hits - 3))
    }

    codes.extend(spelled)
    hits = 0
  }

  little_endian(crc.crc32c(0, records), 4)
    + if codes.size < records.size { codes[..] } else { records }
}
