// Takes in a run of hits much faster than one access at a time, and leaves the same state.
//
// A hit changes neither the instruction nor the source that a context names. So once the recent
// instructions are what they were a few hits ago, the same steps repeat until the run ends, with no
// need to look at the contexts. One round of those steps is a lap. If it's short, and it either
// keeps to fixed strides or chases a list, its sites are only brought up to date when the run ends.

part of predictor

const longest_lap = 256

// After a surprise, it takes this many hits to flush it from the recent instructions.
const settling_hits = 8

// `recent_instructions` is as it was before the step.
data Step {
  instruction: u32 = 0,
  source: Source = :stride,
  site: SiteSlot = 0,
  recent_instructions: u64 = 0,
}

// Working space for `run_hits` and `run_misses`. What's in it makes no difference to any answer.
pub type Scratch { steps: [Step; longest_lap], trail: Trail, distances: [u64; miss_chunk] }

pub fn Scratch.new() -> Scratch {
  Scratch { steps: [Step {}; longest_lap], trail: Trail.new(), distances: [0; miss_chunk] }
}

// Takes in hits from `first` up to `end`, for as long as `accept` says that the expected access is
// the one at that index. Returns the index at which it stopped. It may ask about an index twice.
pub inline fn Predictor.run_hits(
  edit self,
  edit scratch: Scratch,
  first: Count,
  end: Count,
  accept: fn(Count, Access) -> Bool,
) -> Count {
  // Take one hit at a time until a lap closes. It begins here, or else once things have settled.
  var index: Count = first, size = 0, limit = settling_hits, start = @recent_instructions
  loop {
    if index >= end { return index }
    context = @contexts[@context_slot()]
    hit = @expected()
    if not accept(index, hit) { return index }

    scratch.steps[size] = Step {
      instruction: context.instruction,
      source: context.source,
      site: site_slot(context.instruction),
      recent_instructions: @recent_instructions,
    }

    @note_hit(hit)
    index += 1
    size += 1
    if @recent_instructions == start { break }
    if size >= limit {
      (size, limit, start) = (0, longest_lap, @recent_instructions)
    }
  }

  edit lap = scratch.steps[..size]
  if chase_start(lap) is some(follower) {
    // A chase's lap has to begin with its node.
    node_index = index + follower
    index = @run_steps(lap, index, min(node_index, end), accept)
    if index < node_index { return index }

    lap.rotate_left(follower)
    index = match size {
      1 => @run_chase<1>(lap, edit scratch.trail, index, end, accept)
      2 => @run_chase<2>(lap, edit scratch.trail, index, end, accept)
      3 => @run_chase<3>(lap, edit scratch.trail, index, end, accept)
      4 => @run_chase<4>(lap, edit scratch.trail, index, end, accept)
      else => index
    }
  } else {
    index = match size {
      1 => @run_strided<1>(lap, index, end, accept)
      2 => @run_strided<2>(lap, index, end, accept)
      3 => @run_strided<3>(lap, index, end, accept)
      4 => @run_strided<4>(lap, index, end, accept)
      else => index
    }
  }

  @run_steps(lap, index, end, accept)
}

// In a chase, one step follows a list, and the others are at offsets from its node. Returns that
// step.
inline fn chase_start(lap: [Step]) -> Int? {
  follower = try lap.find_where(step => step.source is :follower)
  if lap.count(step => step.source is :offset) == lap.size - 1 { follower } else { none }
}

// Repeats the steps of any lap.
inline fn Predictor.run_steps(
  edit self,
  lap: [Step],
  first: Count,
  end: Count,
  accept: fn(Count, Access) -> Bool,
) -> Count {
  var index: Count = first, at = 0, previous = @previous
  while index < end {
    step = lap[at]
    hit = Access {
      instruction: step.instruction,
      address: @guess_from(step.instruction, step.source, @sites[step.site], previous.address),
    }

    if not accept(index, hit) { break }
    @sites[step.site].move_to(hit.address, previous.address)
    previous = hit
    index += 1
    at += 1
    if at >= lap.size { at = 0 }
  }

  @recent_instructions = lap[at].recent_instructions
  @previous = previous
  index
}

// Whether the step will go on adding its site's stride, provided that the step before it does.
// `previous` is the address that the step before it is about to have, by adding `previous_stride`.
inline fn Predictor.keeps_stride(self, step: Step, previous: u64, previous_stride: u64) -> Bool {
  site = @sites[step.site]
  if step.source is :stride { return true }

  // If all that a guess is made from stays the same, then so does the guess.
  is_settled = match step.source {
    :offset => site.stride == previous_stride
    :follower => site.stride == 0
    :stride | :pattern | :older_pattern =>
      site.recent_strides == (site.recent_strides <<% 16) ^ site.stride
  }

  is_settled
    and @guess_from(step.instruction, step.source, site, previous) == site.address +% site.stride
}

// Steps that share a site change each other's guesses, so they can't be run in registers.
inline fn has_own_sites<n>(lap: [Step]) -> Bool {
  for step in 0..n {
    for earlier in 0..step {
      if lap[step].site == lap[earlier].site { return false }
    }
  }

  true
}

// Runs whole laps of n steps in registers, if each step keeps to one stride.
inline fn Predictor.run_strided<n>(
  edit self,
  lap: [Step],
  first: Count,
  end: Count,
  accept: fn(Count, Access) -> Bool,
) -> Count {
  if not has_own_sites<n>(lap) { return first }

  var instructions = [u32(0); n], addresses = [u64(0); n], strides = [u64(0); n]
  var previous = @previous.address, previous_stride = @sites[lap[n - 1].site].stride
  for step in 0..n {
    if not @keeps_stride(lap[step], previous, previous_stride) { return first }
    site = @sites[lap[step].site]
    (previous, previous_stride) = (site.address +% site.stride, site.stride)
    (instructions[step], addresses[step], strides[step]) =
      (lap[step].instruction, previous, previous_stride)
  }

  var index: Count = first
  while index <= end - n {
    if not accepts_lap<n>(index, instructions, addresses, accept) { break }
    for step in 0..n { addresses[step] = addresses[step] +% strides[step] }
    index += n
  }

  if index == first { return first }

  previous = addresses[n - 1] -% strides[n - 1] -% strides[n - 1]
  for step in 0..n {
    edit site = @sites[lap[step].site]
    site.address = addresses[step] -% strides[step]
    site.offset = site.address -% previous
    site.recent_strides = after_laps(site.recent_strides, (index - first) / n, site.stride)
    previous = site.address
  }

  @previous.address = previous
  index
}

// Runs whole laps of a chase that has n steps, and has just run a lap.
inline fn Predictor.run_chase<n>(
  edit self,
  lap: [Step],
  edit trail: Trail,
  first: Count,
  end: Count,
  accept: fn(Count, Access) -> Bool,
) -> Count {
  if not has_own_sites<n>(lap) { return first }

  // All of the steps move by the same strides, so one site can stand for them.
  var node = Site { address: @sites[lap[0].site].address }
  var instructions = [u32(0); n], fields = [u64(0); n]
  for step in 0..n {
    instructions[step] = lap[step].instruction
    fields[step] = @sites[lap[step].site].address -% node.address
  }

  var index: Count = first, cursor = trail.cursor
  var is_hit = true
  while is_hit and index <= end - n {
    // Hashing once for each region keeps that out of the wait from one node to the next.
    region = region_of(node.address)
    start = region_start(instructions[0], node.address)
    while index <= end - n and region_of(node.address) == region {
      slot = slot_from(start, node.address)
      next = @followers[slot]
      var addresses = [next; n]
      for step in 1..n { addresses[step] = next +% fields[step] }
      if not accepts_lap<n>(index, instructions, addresses, accept) {
        is_hit = false
        break
      }

      @followers.prefetch(trail.pass(edit cursor, u32(slot)))
      node.move_to(next, node.address +% fields[n - 1])
      index += n
    }
  }

  trail.cursor = cursor
  if index == first { return first }

  for step in 0..n {
    edit site = @sites[lap[step].site]
    site.address = node.address +% fields[step]
    site.stride = node.stride
    site.recent_strides =
      after_laps(site.recent_strides, (index - first) / n, 0) ^ node.recent_strides
  }

  @sites[lap[0].site].offset = node.stride -% fields[n - 1]
  @previous.address = node.address +% fields[n - 1]
  index
}

inline fn accepts_lap<n>(
  first: Count,
  instructions: [u32; n],
  addresses: [u64; n],
  accept: fn(Count, Access) -> Bool,
) -> Bool {
  for step in 0..n {
    hit = Access { instruction: instructions[step], address: addresses[step] }
    if not accept(first + step, hit) { return false }
  }

  true
}

// A site's `recent_strides`, once it has taken this stride in each of the laps.
inline fn after_laps(recent_strides: u64, laps: Size, stride: u64) -> u64 {
  var shifted = recent_strides
  for _ in 0..min(laps, 4) { shifted = (shifted <<% 16) ^ stride }
  shifted
}
