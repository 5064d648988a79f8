// Predicts each access from the ones before it. The encoder and the decoder each keep a Predictor.
//
// The recent instructions pick a Context, which names the next instruction and the source that last
// predicted its address. If both are right, the access is a hit, and nothing needs to be said about
// it. Otherwise it's a Surprise, which names the predictors that were right, and spells out what
// none of them knew.
//
// Only surprises are written to the large tables. That keeps a long sweep from flushing out a list
// that took a whole walk to learn, and it keeps hits fast.
//
// `encode` and `decode` take one access at a time, and define the rules. laps.stet and misses.stet
// take in whole runs, and have to leave the same state, so a change to a rule is made there too.
//
// All that's here is part of the compressed format. After any change to a size, a hash or a rule
// for learning, old files can't be restored, so change the format's signature too.

must not panic

import ./access { Access, record_size }
import ./framing { Count }
import ./trail { Trail }

part laps, misses, proofs/predictor, proofs/laps, proofs/misses

const context_bits = 14
const site_bits = 12
const pattern_bits = 14
const follower_bits = 20

type SiteSlot = Int where 0 <= it < 1 << site_bits

// The ways to predict an instruction's address.
pub type Source =
  | stride         // its last address plus its last stride
  | offset         // as far from the access before it as it was last time, as a node's field is
  | follower       // the address that came after its last address, as in a linked list
  | pattern        // the stride that came after its last few strides, the last time they were seen
  | older_pattern  // the stride that came after them before that

pub type InstructionClue =
  | expected
  | successor        // the last unexpected instruction to follow the previous one
  | older_successor  // the one before that
  | spelled(u32)

// A spelled address is given as its distance from the instruction's last address.
pub type AddressClue = predicted(Source) | spelled(u64)

pub data Surprise { instruction: InstructionClue, address: AddressClue }

// `is_sure` lets a Context survive one wrong guess, such as the exit from a loop.
data Context { instruction: u32 = 0, source: Source = :stride, is_sure: Bool = false }

// What an instruction did lately. Differences between addresses wrap around. `recent_strides` is a
// shift register that has the last four strides.
data Site { address: u64 = 0, stride: u64 = 0, offset: u64 = 0, recent_strides: u64 = 0 }

// The last two different values that were seen.
data Recent<T> { newer: T, older: T }

inline fn Recent.note<T: Equal + Plain>(edit self, value: T) {
  from value

  if value != @newer { (@newer, @older) = (value, @newer) }
}

// `recent_instructions` is a shift register that has the last eight instructions. Entries have no
// tags, so a collision just makes for a wrong guess, and it's the same one on both sides.
pub type Predictor {
  previous: Access,
  recent_instructions: u64,
  contexts: Box<[Context; 1 << context_bits]>,
  successors: Box<[Recent<u32>; 1 << site_bits]>,
  sites: Box<[Site; 1 << site_bits]>,
  patterns: Box<[Recent<u64>; 1 << pattern_bits]>,
  followers: Box<[u64; 1 << follower_bits]>,
}

pub fn Predictor.new() -> Predictor {
  Predictor {
    previous: Access { instruction: 0, address: 0 },
    recent_instructions: 0,
    contexts: Box.of([Context {}; 1 << context_bits]),
    successors: Box.of([Recent { newer: u32(0), older: u32(0) }; 1 << site_bits]),
    sites: Box.of([Site {}; 1 << site_bits]),
    patterns: Box.of([Recent { newer: u64(0), older: u64(0) }; 1 << pattern_bits]),
    followers: Box.of([u64(0); 1 << follower_bits]),
  }
}

// Takes in the next access, and returns what the decoder has to be told, which is none for a hit.
pub inline fn Predictor.encode(edit self, access: Access) -> Surprise? {
  claim result == (old self).surprise_of(access), self == (old self).after_access(access)

  if access == @expected() {
    @note_hit(access)
    return none
  }

  @encode_surprise(access)
}

// Like `encode`, for an access that's known not to be a hit.
pub inline fn Predictor.encode_surprise(edit self, access: Access) -> Surprise {
  proved require @surprise_of(access) is not none
  claim result == (old self).surprise_of(access), self == (old self).after_access(access)

  surprise = Surprise {
    instruction: @instruction_clue(access.instruction),
    address: @address_clue(access),
  }

  @note_surprise(access, surprise.address)
  surprise
}

// Takes in what `encode` returned, and returns the access that it was given.
pub inline fn Predictor.decode(edit self, told: Surprise?) -> Access {
  claim every given: Access {
    if told == (old self).surprise_of(given) {
      result == given and self == (old self).after_access(given)
    }
  }

  surprise = told else {
    hit = @expected()
    @note_hit(hit)
    return hit
  }

  instruction = match surprise.instruction {
    :expected => @contexts[@context_slot()].instruction
    :successor => @successors[site_slot(@previous.instruction)].newer
    :older_successor => @successors[site_slot(@previous.instruction)].older
    :spelled(word) => word
  }

  address = match surprise.address {
    :predicted(source) => @guess(instruction, source)
    :spelled(distance) => @sites[site_slot(instruction)].address +% distance
  }

  access = Access { instruction, address }
  @note_surprise(access, surprise.address)
  access
}

// What `encode` returns for this access.
pub spec fn Predictor.surprise_of(self, access: Access) -> Surprise? {
  opaque

  if access == @expected() { return none }
  Surprise { instruction: @instruction_clue(access.instruction), address: @address_clue(access) }
}

// The state in which `encode` leaves the predictor.
pub spec fn Predictor.after_access(self, access: Access) -> Predictor {
  opaque

  var next = self
  if @surprise_of(access) is some(surprise) {
    next.note_surprise(access, surprise.address)
  } else {
    next.note_hit(access)
  }

  next
}

// The state once `encode` has taken the first `count` records, one at a time.
pub spec fn Predictor.after_records(self, records: [u8], count: Int) -> Predictor {
  require count * record_size <= records.size
  decreases count

  if count <= 0 { return self }
  @after_records(records, count - 1).after_access(access.load(records, count - 1))
}

// What `encode` returns for the record at this index, if it has taken those before it.
pub spec fn Predictor.surprise_at(self, records: [u8], index: Int) -> Surprise? {
  require 0 <= index, (index + 1) * record_size <= records.size

  @after_records(records, index).surprise_of(access.load(records, index))
}

inline fn Predictor.expected(self) -> Access {
  context = @contexts[@context_slot()]
  Access { instruction: context.instruction, address: @guess(context.instruction, context.source) }
}

inline fn Predictor.guess(self, instruction: u32, source: Source) -> u64 {
  @guess_from(instruction, source, @sites[site_slot(instruction)], @previous.address)
}

inline fn Predictor.guess_from(
  self,
  instruction: u32,
  source: Source,
  site: Site,
  previous: u64,
) -> u64 {
  match source {
    :stride => site.address +% site.stride
    :offset => previous +% site.offset
    :pattern => site.address +% @patterns[pattern_slot(instruction, site)].newer
    :older_pattern => site.address +% @patterns[pattern_slot(instruction, site)].older
    :follower => @followers[follower_slot(instruction, site)]
  }
}

inline fn Predictor.instruction_clue(self, instruction: u32) -> InstructionClue {
  if instruction == @contexts[@context_slot()].instruction { return :expected }
  successor_clue(@successors[site_slot(@previous.instruction)], instruction)
}

inline fn successor_clue(successors: Recent<u32>, instruction: u32) -> InstructionClue {
  if instruction == successors.newer { return :successor }
  if instruction == successors.older { return :older_successor }
  :spelled(instruction)
}

// If several sources are right, this names the first. A list's strides repeat too, but it's the
// table of followers that has room for it.
inline fn Predictor.address_clue(self, access: Access) -> AddressClue {
  claim never panics
  claim terminates
  claim match result {
    :predicted(source) => @guess(access.instruction, source) == access.address
    :spelled(distance) => distance == @distance_to(access)
      and every source: Source { @guess(access.instruction, source) != access.address }
  }

  for source in Source.all {
    if @guess(access.instruction, source) == access.address { return :predicted(source) }
  }

  :spelled(access.address -% @sites[site_slot(access.instruction)].address)
}

inline fn Predictor.note_hit(edit self, access: Access) {
  @contexts[@context_slot()].is_sure = true
  @advance(access)
}

inline fn Predictor.note_surprise(edit self, access: Access, clue: AddressClue) {
  instruction = access.instruction
  edit context = @contexts[@context_slot()]
  is_expected = instruction == context.instruction
  if is_expected or not context.is_sure {
    context.instruction = instruction
    context.source = match clue {
      :predicted(:older_pattern) => :pattern  // It's about to become the newer one.
      :predicted(source) => source
      :spelled(_) => context.source
    }
  }

  context.is_sure = is_expected
  if not is_expected {
    @successors[site_slot(@previous.instruction)].note(instruction)
  }

  site = @sites[site_slot(instruction)]
  @patterns[pattern_slot(instruction, site)].note(access.address -% site.address)
  @followers[follower_slot(instruction, site)] = access.address
  @advance(access)

  // One surprise is often followed by another, and this table is too large for the cache.
  @followers.prefetch(follower_slot(instruction, @sites[site_slot(instruction)]))
}

inline fn Predictor.advance(edit self, access: Access) {
  @sites[site_slot(access.instruction)].move_to(access.address, @previous.address)
  @recent_instructions = (@recent_instructions <<% 8) ^ u64(access.instruction)
  @previous = access
}

inline fn Site.move_to(edit self, address: u64, previous: u64) {
  stride = address -% @address
  self = Site {
    address,
    stride,
    offset: address -% previous,
    recent_strides: (@recent_strides <<% 16) ^ stride,
  }
}

// Fibonacci hashing, whose high bits depend on all of the key.
inline fn scramble(key: u64) -> u64 { key *% 0x9e37_79b9_7f4a_7c15 }

inline fn Predictor.context_slot(self) -> Int { context_slot_of(@recent_instructions) }

inline fn context_slot_of(recent_instructions: u64) -> Int {
  Int(scramble(recent_instructions) >> (64 - context_bits))
}

inline fn site_slot(instruction: u32) -> SiteSlot { Int(scramble(instruction) >> (64 - site_bits)) }

inline fn pattern_slot(instruction: u32, site: Site) -> Int {
  Int(scramble(site.recent_strides ^ scramble(instruction)) >> (64 - pattern_bits))
}

// Within each 16 MB of memory, an instruction's slots are in the order of its addresses, one for
// each 16 bytes. So the nodes of a pool never collide with each other, and their slots share pages.
// It uses the site's slot and not the instruction, so that a prefetch suits all that share the
// site.
inline fn follower_slot(instruction: u32, site: Site) -> Int {
  slot_from(region_start(instruction, site.address), site.address)
}

inline fn region_of(address: u64) -> u64 { address & ~u64(((1 << follower_bits) - 1) << 4) }

inline fn region_start(instruction: u32, address: u64) -> u64 {
  scramble(region_of(address) ^ scramble(u64(site_slot(instruction)))) >> (64 - follower_bits)
}

inline fn slot_from(start: u64, address: u64) -> Int {
  Int((start +% (address >> 4)) % (1 << follower_bits))
}
