// Takes in a run of hits much faster than one access at a time, and leaves the same state.
//
// A hit changes neither the instruction nor the source that a context names. So once the recent
// instructions are what they were a few hits ago, the same steps repeat until the run ends, with no
// need to look at the contexts. One round of those steps is a lap. If it's short, and it either
// keeps to fixed strides or chases a list, its sites are only brought up to date when the run ends.

part of predictor

const longest_lap = 256

// After a surprise, it takes this many hits to flush it from the recent instructions.
const settling_hits = 8

// `recent_instructions` is as it was before the step.
data Step {
  instruction: u32 = 0,
  source: Source = :stride,
  site: SiteSlot = 0,
  recent_instructions: u64 = 0,
}

// Working space for `run_hits` and `run_misses`. What's in it makes no difference to any answer.
pub type Scratch { steps: [Step; longest_lap], trail: Trail, distances: [u64; miss_chunk] }

pub fn Scratch.new() -> Scratch {
  Scratch { steps: [Step {}; longest_lap], trail: Trail.new(), distances: [0; miss_chunk] }
}

// Takes in hits from `first` up to `end`, for as long as `accept` says that the expected access is
// the one at that index. Returns the index at which it stopped. It may ask about an index twice.
pub inline fn Predictor.run_hits(
  edit self,
  edit scratch: Scratch,
  first: Count,
  end: Count,
  accept: fn(Int, Access) -> Bool,
) -> Count {
  spec start = old self
  proved require first <= end
  claim first <= result <= end, self == start.after_hits(result - first)
  claim every index in first..result { accept(index, start.hit_at(index - first)) }
  claim result == end or not accept(result, start.hit_at(result - first))

  // Take one hit at a time until a lap closes. It begins here, or else once things have settled.
  var index: Count = first, size = 0, limit = settling_hits, opening = @recent_instructions
  loop {
    invariant first <= index <= end, self == start.after_hits(index - first)
    invariant every earlier in first..index { accept(earlier, start.hit_at(earlier - first)) }
    invariant 0 <= size < limit <= longest_lap, @has_taken(scratch.steps[..size])
    invariant opening
      == if size == 0 { @recent_instructions } else { scratch.steps[0].recent_instructions }

    if index >= end { return index }
    context = @contexts[@context_slot()]
    hit = @expected()
    if not accept(index, hit) { return index }

    spec taken = scratch.steps[..size]
    scratch.steps[size] = Step {
      instruction: context.instruction,
      source: context.source,
      site: site_slot(context.instruction),
      recent_instructions: @recent_instructions,
    }

    proof hit_adds_step(self, taken)
    prove scratch.steps[..size + 1] == taken + [@next_step()]
    @note_hit(hit)
    prove self == start.after_hits(index - first).after_hit()
    index += 1
    size += 1
    if @recent_instructions == opening { break }
    if size >= limit {
      (size, limit, opening) = (0, longest_lap, @recent_instructions)
    }
  }

  edit lap = scratch.steps[..size]
  proof {
    lap_closes(self, lap)
    hits_carry_on(start, index - first)
  }

  if chase_start(lap) is some(follower) {
    // A chase's lap has to begin with its node.
    node_index = index + follower
    index = @run_steps(lap, index, min(node_index, end), accept)
    if index < node_index { return index }

    proof {
      lap_rotates(self, lap, follower)
      hits_carry_on(start, index - first)
    }

    lap.rotate_left(follower)
    index = match size {
      1 => @run_chase<1>(lap, edit scratch.trail, index, end, accept)
      2 => @run_chase<2>(lap, edit scratch.trail, index, end, accept)
      3 => @run_chase<3>(lap, edit scratch.trail, index, end, accept)
      4 => @run_chase<4>(lap, edit scratch.trail, index, end, accept)
      else => index
    }
  } else {
    index = match size {
      1 => @run_strided<1>(lap, index, end, accept)
      2 => @run_strided<2>(lap, index, end, accept)
      3 => @run_strided<3>(lap, index, end, accept)
      4 => @run_strided<4>(lap, index, end, accept)
      else => index
    }
  }

  prove first <= index <= end, self == start.after_hits(index - first)
  prove every earlier in first..index { accept(earlier, start.hit_at(earlier - first)) }
  proof hits_carry_on(start, index - first)
  @run_steps(lap, index, end, accept)
}

// In a chase, one step follows a list, and the others are at offsets from its node. Returns that
// step.
inline fn chase_start(lap: [Step]) -> Int? {
  claim if result is some(node) { is_chase(lap, node) }

  follower = try lap.find_where(step => step.source is :follower)
  if lap.count(step => step.source is :offset) == lap.size - 1 { follower } else { none }
}

// Repeats the steps of any lap.
inline fn Predictor.run_steps(
  edit self,
  lap: [Step],
  first: Count,
  end: Count,
  accept: fn(Int, Access) -> Bool,
) -> Count {
  spec start = old self
  proved require first <= end, start.is_in_lap(lap, 0)
  claim first <= result <= end, self == start.after_hits(result - first)
  claim every index in first..result { accept(index, start.hit_at(index - first)) }
  claim result == end or not accept(result, start.hit_at(result - first))
  claim if result - first < lap.size { @is_in_lap(lap, result - first) }

  var index: Count = first, at = 0, previous = @previous
  while index < end {
    spec now = start.after_hits(index - first)

    invariant first <= index <= end, at == index - first or index - first >= lap.size
    invariant now.is_in_lap(lap, at),
      same_tables(now, self),
      now.sites == @sites,
      now.previous == previous

    proof lap_step(now, lap, at)
    step = lap[at]
    hit = Access {
      instruction: step.instruction,
      address: @guess_from(step.instruction, step.source, @sites[step.site], previous.address),
    }

    if not accept(index, hit) { break }
    @sites[step.site].move_to(hit.address, previous.address)
    previous = hit
    index += 1
    at += 1
    if at >= lap.size { at = 0 }
  }

  @recent_instructions = lap[at].recent_instructions
  @previous = previous
  index
}

// Whether the step will go on adding its site's stride, provided that the step before it does.
// `previous` is the address that the step before it is about to have, by adding `previous_stride`.
inline fn Predictor.keeps_stride(self, step: Step, previous: u64, previous_stride: u64) -> Bool {
  site = @sites[step.site]
  if step.source is :stride { return true }

  // If all that a guess is made from stays the same, then so does the guess.
  is_settled = match step.source {
    :offset => site.stride == previous_stride
    :follower => site.stride == 0
    :stride | :pattern | :older_pattern =>
      site.recent_strides == (site.recent_strides <<% 16) ^ site.stride
  }

  is_settled
    and @guess_from(step.instruction, step.source, site, previous) == site.address +% site.stride
}

// Steps that share a site change each other's guesses, so they can't be run in registers.
inline fn has_own_sites<n>(lap: [Step]) -> Bool {
  proved require lap.size == n
  claim result == own_sites(lap)

  for step in 0..n {
    for earlier in 0..step {
      if lap[step].site == lap[earlier].site { return false }
    }
  }

  true
}

// Runs whole laps of n steps in registers, if each step keeps to one stride.
inline fn Predictor.run_strided<n>(
  edit self,
  lap: [Step],
  first: Count,
  end: Count,
  accept: fn(Int, Access) -> Bool,
) -> Count {
  spec start = old self
  proved require first <= end, lap.size == n, start.is_in_lap(lap, 0)
  claim first <= result <= end, self == start.after_hits(result - first), @is_in_lap(lap, 0)
  claim every index in first..result { accept(index, start.hit_at(index - first)) }

  if not has_own_sites<n>(lap) { return first }

  var instructions = [u32(0); n], addresses = [u64(0); n], strides = [u64(0); n]
  var previous = @previous.address, previous_stride = @sites[lap[n - 1].site].stride
  for step in 0..n {
    invariant @strides_to(lap, addresses, strides, step)
    invariant previous == @address_before(addresses, step)
    invariant step == n or previous_stride == @stride_before(lap, step)
    invariant every earlier in 0..step { instructions[earlier] == lap[earlier].instruction }

    if not @keeps_stride(lap[step], previous, previous_stride) { return first }
    site = @sites[lap[step].site]
    (previous, previous_stride) = (site.address +% site.stride, site.stride)
    (instructions[step], addresses[step], strides[step]) =
      (lap[step].instruction, previous, previous_stride)
  }

  var index: Count = first
  spec var laps = 0
  while index <= end - n {
    spec now = start.after_hits(index - first)

    invariant laps >= 0, index == first + laps * n, index <= end
    invariant now.has_strided(start, lap, laps, addresses, strides)
    invariant every earlier in first..index { accept(earlier, start.hit_at(earlier - first)) }

    proof {
      strided_hits(start, now, lap, laps, addresses, strides)
      hits_carry_on(start, index - first)
    }

    if not accepts_lap<n>(index, instructions, addresses, accept) { break }
    spec taken = addresses
    for step in 0..n { addresses[step] = addresses[step] +% strides[step] }
    proof strided_lap(start, start.after_hits(index - first), lap, laps, taken, strides, addresses)
    index += n
    spec laps += 1
  }

  if index == first { return first }

  spec last = start.after_hits(index - first)
  proof strided_sites(start, last, lap, laps, addresses, strides)
  previous = addresses[n - 1] -% strides[n - 1] -% strides[n - 1]
  for step in 0..n {
    invariant same_outside(self, start, lap)
    invariant every at in 0..n {
      @sites[lap[at].site]
        == if at < step { last.sites[lap[at].site] } else { start.sites[lap[at].site] }
    }

    invariant previous
      == if step == 0 {
        addresses[n - 1] -% strides[n - 1] -% strides[n - 1]
      } else {
        addresses[step - 1] -% strides[step - 1]
      }

    edit site = @sites[lap[step].site]
    site.address = addresses[step] -% strides[step]
    site.offset = site.address -% previous
    site.recent_strides = after_laps(site.recent_strides, (index - first) / n, site.stride)
    previous = site.address
  }

  @previous.address = previous
  proof sites_settle_state(start, last, self, lap)
  index
}

// Runs whole laps of a chase that has n steps, and has just run a lap.
inline fn Predictor.run_chase<n>(
  edit self,
  lap: [Step],
  edit trail: Trail,
  first: Count,
  end: Count,
  accept: fn(Int, Access) -> Bool,
) -> Count {
  spec start = old self
  proved require first <= end, lap.size == n, start.is_in_lap(lap, 0), is_chase(lap, 0)
  claim first <= result <= end, self == start.after_hits(result - first), @is_in_lap(lap, 0)
  claim every index in first..result { accept(index, start.hit_at(index - first)) }

  if not has_own_sites<n>(lap) { return first }

  // All of the steps move by the same strides, so one site can stand for them.
  var node = Site { address: @sites[lap[0].site].address }
  var instructions = [u32(0); n], fields = [u64(0); n]
  for step in 0..n {
    instructions[step] = lap[step].instruction
    fields[step] = @sites[lap[step].site].address -% node.address
  }

  var index: Count = first, cursor = trail.cursor
  var is_hit = true
  spec var laps = 0
  while is_hit and index <= end - n {
    decreases (end - index, Int(is_hit))
    invariant laps >= 0, index == first + laps * n, index <= end
    invariant start.after_hits(index - first).has_chased(start, lap, laps, node, fields)
    invariant every earlier in first..index { accept(earlier, start.hit_at(earlier - first)) }

    // Hashing once for each region keeps that out of the wait from one node to the next.
    region = region_of(node.address)
    region_slot = region_start(instructions[0], node.address)
    spec entered = index
    while index <= end - n and region_of(node.address) == region {
      spec now = start.after_hits(index - first)

      invariant index > entered or (index == entered and region_of(node.address) == region)
      invariant laps >= 0, index == first + laps * n, index <= end
      invariant now.has_chased(start, lap, laps, node, fields)
      invariant every earlier in first..index { accept(earlier, start.hit_at(earlier - first)) }

      slot = slot_from(region_slot, node.address)
      next = @followers[slot]
      var addresses = [next; n]
      for step in 1..n { addresses[step] = next +% fields[step] }
      proof {
        prove slot == follower_slot(lap[0].instruction, node)
        chased_lap(start, now, lap, laps, node, fields, addresses)
        hits_carry_on(start, index - first)
      }

      if not accepts_lap<n>(index, instructions, addresses, accept) {
        is_hit = false
        break
      }

      @followers.prefetch(trail.pass(edit cursor, u32(slot)))
      node.move_to(next, node.address +% fields[n - 1])
      index += n
      spec laps += 1
    }
  }

  trail.cursor = cursor
  if index == first { return first }

  spec last = start.after_hits(index - first)
  proof unfold last.has_chased(start, lap, laps, node, fields)
  for step in 0..n {
    invariant same_outside(self, start, lap)
    invariant every at in 0..n {
      @sites[lap[at].site]
        == if at < step {
          Site { ..last.sites[lap[at].site], offset: start.sites[lap[at].site].offset }
        } else {
          start.sites[lap[at].site]
        }
    }

    edit site = @sites[lap[step].site]
    site.address = node.address +% fields[step]
    site.stride = node.stride
    site.recent_strides =
      after_laps(site.recent_strides, (index - first) / n, 0) ^ node.recent_strides
  }

  @sites[lap[0].site].offset = node.stride -% fields[n - 1]
  @previous.address = node.address +% fields[n - 1]
  prove last.is_latest(lap[n - 1]) by { unfold last.is_in_lap(lap, 0) }
  proof sites_settle_state(start, last, self, lap)
  index
}

inline fn accepts_lap<n>(
  first: Count,
  instructions: [u32; n],
  addresses: [u64; n],
  accept: fn(Int, Access) -> Bool,
) -> Bool {
  proved require first + n <= framing.max_count
  claim if result {
    every index in first..first + n {
      accept(index, Access {
        instruction: instructions[index - first],
        address: addresses[index - first],
      })
    }
  }

  for step in 0..n {
    hit = Access { instruction: instructions[step], address: addresses[step] }
    if not accept(first + step, hit) { return false }
  }

  true
}

// A site's `recent_strides`, once it has taken this stride in each of the laps.
inline fn after_laps(recent_strides: u64, laps: Size, stride: u64) -> u64 {
  claim result == shifted(recent_strides, laps, stride)

  var register = recent_strides
  for _ in 0..min(laps, 4) { register = (register <<% 16) ^ stride }

  proof if laps > 4 { four_strides_fill(recent_strides, laps, stride) }
  register
}
