// Takes in a run of misses much faster than one access at a time, and leaves the same state.
//
// A miss is an access whose address no source predicts, as in a random trace. It's a surprise
// whatever the contexts say, and it leaves their sources alone. So the tables of addresses and
// those of instructions can learn from a run of misses separately, each in a loop that fits in
// registers.

part of predictor

// How many accesses ahead the followers are prefetched.
const lookahead = 32

const miss_chunk = 2048

// Takes in misses from the start of the records, up to the first access that isn't one, and tells
// of each one's index and surprise. Returns how many there were.
pub inline fn Predictor.run_misses(
  edit self,
  edit scratch: Scratch,
  records: [u8],
  tell: fn(Int, Surprise),
) -> Size {
  claim result * record_size <= records.size
  claim self == (old self).after_records(records, result)

  var count: Size = 0
  loop {
    invariant self == (old self).after_records(records, count)

    chunk = records[count * record_size..].first_items(miss_chunk * record_size)
    start: ProofOnly<Predictor> = proof_only(self)
    misses = @learn_addresses(chunk, edit scratch.distances)
    proof {
      carries_on(old self, records, count, chunk, misses)
      carries_on(old self, records, count, chunk[..misses * record_size], misses)
    }

    @learn_instructions(
      chunk[..misses * record_size],
      start,
      (index, instruction) => tell(count + index, Surprise {
        instruction,
        address: :spelled(scratch.distances[index]),
      }),
    )

    count += misses
    if misses < scratch.distances.size { break }
  }

  count
}

// Returns how many misses the records begin with, and gives each one's distance.
fn Predictor.learn_addresses(edit self, records: [u8], edit distances: [u64; miss_chunk]) -> Size {
  require records.size <= miss_chunk * record_size
  claim (old self).are_misses(records, result), (old self).has_distances(records, result, distances)
  claim self == mixed(old self, (old self).after_records(records, result))

  spec start = self
  edit sites = @sites[..]
  edit patterns = @patterns[..]
  edit followers = @followers[..]
  count = records.size / record_size
  var previous = @previous.address, index: Size = 0
  while index < count {
    spec now = start.after_records(records, index)

    invariant sites == now.sites[..]
      and patterns == now.patterns[..]
      and followers == now.followers[..]
    invariant previous == now.previous.address

    if index + lookahead < count {
      later = access.load(records, index + lookahead).instruction
      followers.prefetch(follower_slot(later, sites[site_slot(later)]))
      patterns.prefetch(pattern_slot(later, sites[site_slot(later)]))
    }

    Access { instruction, address } = access.load(records, index)
    edit site = sites[site_slot(instruction)]
    distance = address -% site.address
    if distance == site.stride or address -% previous == site.offset { break }

    edit pattern = patterns[pattern_slot(instruction, site)]
    edit follower = followers[follower_slot(instruction, site)]
    if distance == pattern.newer or distance == pattern.older or address == follower { break }

    proof miss_teaches_addresses(now, access.load(records, index))
    pattern = Recent { newer: distance, older: pattern.newer }
    follower = address
    site.move_to(address, previous)
    distances[index] = distance
    previous = address
    index += 1
  }

  @previous.address = previous
  index
}

// `start` is the state from before `learn_addresses` took in these misses.
inline fn Predictor.learn_instructions(
  edit self,
  misses: [u8],
  start: ProofOnly<Predictor>,
  tell: fn(Size, InstructionClue),
) {
  proved require start.are_misses(misses, misses.size / record_size), self == mixed(start, self)
  claim self == mixed(start.after_records(misses, misses.size / record_size), old self)

  edit contexts = @contexts[..]
  edit all_successors = @successors[..]
  var recent = @recent_instructions, previous = @previous.instruction
  for index in 0..misses.size / record_size {
    spec now = start.after_records(misses, index)

    invariant contexts == now.contexts[..] and all_successors == now.successors[..]
    invariant recent == now.recent_instructions and previous == now.previous.instruction

    proof miss_teaches_instructions(now, access.load(misses, index))
    instruction = access.load(misses, index).instruction
    edit context = contexts[context_slot_of(recent)]
    if instruction == context.instruction {
      tell(index, :expected)
      context.is_sure = true
    } else {
      edit successors = all_successors[site_slot(previous)]
      tell(index, successor_clue(successors, instruction))
      successors.note(instruction)
      if context.is_sure { context.is_sure = false } else { context.instruction = instruction }
    }

    recent = (recent <<% 8) ^ u64(instruction)
    previous = instruction
  }

  @recent_instructions = recent
  @previous.instruction = previous
}
