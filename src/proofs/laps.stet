// Why a run of hits leaves the state that one access at a time does.

part of predictor

// ## Hits

spec fn Predictor.after_hit(self) -> Predictor {
  opaque

  var next = self
  next.note_hit(@expected())
  next
}

pub spec fn Predictor.after_hits(self, count: Int) -> Predictor {
  decreases count

  if count <= 0 { self } else { @after_hits(count - 1).after_hit() }
}

// The access that's expected after this many hits.
pub spec fn Predictor.hit_at(self, count: Int) -> Access { @after_hits(count).expected() }

// Hits are the accesses for which `encode` returns none.
pub proof fn hit_is_no_surprise(start: Predictor, count: Int, next: Access) {
  require count >= 0

  spec now = start.after_hits(count)
  claim (now.surprise_of(next) is none) == (next == start.hit_at(count))
  claim if next == start.hit_at(count) { now.after_access(next) == start.after_hits(count + 1) }
}

proof fn hits_carry_on(start: Predictor, first: Int) {
  require first >= 0
  claim every count: Count {
    start.after_hits(first).after_hits(count) == start.after_hits(first + count)
  } by {
    hits_add(start, first, count)
  }
}

proof fn hits_add(start: Predictor, first: Int, count: Int) {
  require first >= 0, count >= 0
  decreases count
  claim start.after_hits(first).after_hits(count) == start.after_hits(first + count)

  if count > 0 { hits_add(start, first, count - 1) }
}

// ## Any lap

// These are what the hits of a lap leave alone.
spec fn same_tables(one: Predictor, other: Predictor) -> Bool {
  one.contexts == other.contexts
    and one.successors == other.successors
    and one.patterns == other.patterns
    and one.followers == other.followers
}

// Whether the step is what its context names, and that context is already sure.
spec fn Predictor.names(self, step: Step) -> Bool {
  step.site == site_slot(step.instruction)
    and @contexts[context_slot_of(step.recent_instructions)]
      == Context { instruction: step.instruction, source: step.source, is_sure: true }
}

// The recent instructions once the step has been taken.
spec fn Step.leads_to(self) -> u64 { (@recent_instructions <<% 8) ^ u64(@instruction) }

spec fn own_sites(steps: [Step]) -> Bool {
  every later in 0..steps.size {
    every earlier in 0..later { steps[earlier].site != steps[later].site }
  }
}

spec fn Predictor.is_latest(self, step: Step) -> Bool {
  @previous == Access { instruction: step.instruction, address: @sites[step.site].address }
}

spec fn Predictor.came_after(self, step: Step, before: Step) -> Bool {
  @sites[step.site].offset == @sites[step.site].address -% @sites[before.site].address
}

// Whether these steps were the latest hits.
spec fn Predictor.has_taken(self, steps: [Step]) -> Bool {
  opaque

  latest = steps.last() else return true
  @is_latest(latest)
    and @recent_instructions == latest.leads_to()
    and (every step in steps { @names(step) })
    and (every at in 1..steps.size { steps[at].recent_instructions == steps[at - 1].leads_to() })
    and (not own_sites(steps)
      or every at in 1..steps.size { @came_after(steps[at], steps[at - 1]) })
}

spec fn Predictor.next_step(self) -> Step {
  context = @contexts[@context_slot()]
  Step {
    instruction: context.instruction,
    source: context.source,
    site: site_slot(context.instruction),
    recent_instructions: @recent_instructions,
  }
}

spec fn Predictor.guess_for(self, step: Step, previous: u64) -> u64 {
  @guess_from(step.instruction, step.source, @sites[step.site], previous)
}

proof fn hit_adds_step(now: Predictor, steps: [Step]) {
  require now.has_taken(steps)
  claim now.after_hit().has_taken(steps + [now.next_step()])
}

spec fn step_before(lap: [Step], at: Int) -> Step {
  require 0 <= at < lap.size

  lap[if at == 0 { lap.size - 1 } else { at - 1 }]
}

// Whether it has just taken every step of the lap, and the one at `next` comes next.
spec fn Predictor.is_in_lap(self, lap: [Step], next: Int) -> Bool {
  opaque

  0 <= next < lap.size
    and @recent_instructions == lap[next].recent_instructions
    and @is_latest(step_before(lap, next))
    and (every at in 0..lap.size {
      @names(lap[at]) and lap[at].recent_instructions == step_before(lap, at).leads_to()
    })
    and (not own_sites(lap)
      or every at in 0..lap.size { at == next or @came_after(lap[at], step_before(lap, at)) })
}

proof fn lap_closes(now: Predictor, lap: [Step]) {
  require lap.size > 0, now.has_taken(lap), now.recent_instructions == lap[0].recent_instructions
  claim now.is_in_lap(lap, 0)
}

proof fn lap_rotates(now: Predictor, lap: [Step], next: Int) {
  require 0 <= next < lap.size, now.is_in_lap(lap, next)
  claim now.is_in_lap(lap[next..] + lap[..next], 0)

  spec turned = lap[next..] + lap[..next]
  prove if own_sites(turned) { own_sites(lap) }
}

proof fn lap_step(now: Predictor, lap: [Step], at: Int) {
  require 0 <= at < lap.size, now.is_in_lap(lap, at)

  spec step = lap[at]
  spec address = now.guess_for(step, now.previous.address)
  spec next = now.after_hit()
  claim now.expected() == Access { instruction: step.instruction, address }
  claim same_tables(next, now), next.previous == now.expected()
  claim next.sites[..] == now.sites[..].with_item_at(
    step.site,
    now.sites[step.site].moved_to(address, now.previous.address),
  )
  claim next.is_in_lap(lap, if at + 1 == lap.size { 0 } else { at + 1 })

  unfold now.is_in_lap(lap, at)
}

// ## A whole lap whose steps have their own sites

spec fn Predictor.address_before(self, addresses: [u64], at: Int) -> u64 {
  require 0 <= at <= addresses.size

  if at == 0 { @previous.address } else { addresses[at - 1] }
}

// Whether these are the addresses of the next lap.
spec fn Predictor.guesses(self, lap: [Step], addresses: [u64]) -> Bool {
  addresses.size == lap.size and every at in 0..lap.size {
    @guess_for(lap[at], @address_before(addresses, at)) == addresses[at]
  }
}

// Whether only the lap's sites, and the latest access, may differ.
spec fn same_outside(one: Predictor, other: Predictor, lap: [Step]) -> Bool {
  same_tables(one, other) and every slot in 0..1 << site_bits {
    one.sites[slot] == other.sites[slot] or any at in 0..lap.size { lap[at].site == slot }
  }
}

proof fn lap_moves_sites(now: Predictor, lap: [Step], addresses: [u64], count: Int) {
  require 0 <= count <= lap.size,
    lap.size > 0,
    now.is_in_lap(lap, 0),
    own_sites(lap),
    now.guesses(lap, addresses)
  decreases count

  spec next = now.after_hits(count)
  claim next.is_in_lap(lap, if count == lap.size { 0 } else { count })
  claim same_outside(next, now, lap)
  claim next.previous.address == now.address_before(addresses, count)
  claim every at in 0..count {
    now.hit_at(at) == Access { instruction: lap[at].instruction, address: addresses[at] }
  }

  claim every at in 0..lap.size {
    next.sites[lap[at].site]
      == if at < count {
        now.sites[lap[at].site].moved_to(addresses[at], now.address_before(addresses, at))
      } else {
        now.sites[lap[at].site]
      }
  }

  if count > 0 {
    lap_moves_sites(now, lap, addresses, count - 1)
    lap_step(now.after_hits(count - 1), lap, count - 1)
    prove now.after_hits(count - 1)
        .guess_for(lap[count - 1], now.address_before(addresses, count - 1))
      == addresses[count - 1]
  }
}

// A site's `recent_strides`, once it has taken this stride so many times.
spec fn shifted(recent_strides: u64, count: Int, stride: u64) -> u64 {
  decreases count

  if count <= 0 {
    recent_strides
  } else {
    (shifted(recent_strides, count - 1, stride) <<% 16) ^ stride
  }
}

proof fn four_strides_fill(recent_strides: u64, count: Int, stride: u64) {
  require count >= 4
  decreases count
  claim shifted(recent_strides, count, stride) == shifted(recent_strides, 4, stride)

  if count > 4 {
    four_strides_fill(recent_strides, count - 1, stride)
    fifth_stride_changes_nothing(recent_strides, stride)
  }
}

proof fn fifth_stride_changes_nothing(recent_strides: u64, stride: u64) {
  spec second = (((recent_strides <<% 16) ^ stride) <<% 16) ^ stride
  spec fourth = (((second <<% 16) ^ stride) <<% 16) ^ stride
  claim ((fourth <<% 16) ^ stride) == fourth by bits
}

// ## A lap of strides

spec fn Predictor.stride_before(self, lap: [Step], at: Int) -> u64 {
  require 0 <= at < lap.size

  @sites[step_before(lap, at).site].stride
}

// Whether each step keeps to its stride, and these are the addresses of the next lap.
spec fn Predictor.strides_to(
  self,
  lap: [Step],
  addresses: [u64],
  strides: [u64],
  count: Int,
) -> Bool {
  count <= lap.size
    and addresses.size == lap.size
    and strides.size == lap.size
    and every at in 0..count {
      site = @sites[lap[at].site]
      strides[at] == site.stride
        and addresses[at] == site.address +% site.stride
        and @keeps_stride(lap[at], @address_before(addresses, at), @stride_before(lap, at))
    }
}

// What `run_strided` keeps in registers, once `laps` laps have led from `start` to this state.
spec fn Predictor.has_strided(
  self,
  start: Predictor,
  lap: [Step],
  laps: Int,
  addresses: [u64],
  strides: [u64],
) -> Bool {
  opaque

  last = lap.size - 1
  last >= 0
    and @is_in_lap(lap, 0)
    and same_outside(self, start, lap)
    and @strides_to(lap, addresses, strides, lap.size)
    and (every at in 0..lap.size {
      strides[at] == start.sites[lap[at].site].stride
        and @sites[lap[at].site].recent_strides
          == shifted(start.sites[lap[at].site].recent_strides, laps, strides[at])
    })
    and (laps == 0
      or @sites[lap[0].site].offset
        == @sites[lap[0].site].address -% (@previous.address -% strides[last]))
}

proof fn keeps_stride_again(
  now: Predictor,
  next: Predictor,
  step: Step,
  previous: u64,
  previous_stride: u64,
) {
  spec site = now.sites[step.site]

  require same_tables(next, now), now.keeps_stride(step, previous, previous_stride)
  require next.sites[step.site] == site.moved_to(site.address +% site.stride, previous)

  claim next.keeps_stride(step, previous +% previous_stride, previous_stride)
}

proof fn strided_lap(
  start: Predictor,
  now: Predictor,
  lap: [Step],
  laps: Int,
  addresses: [u64],
  strides: [u64],
  next_addresses: [u64],
) {
  require laps >= 0, own_sites(lap), now.has_strided(start, lap, laps, addresses, strides)
  require addresses.size == lap.size, strides.size == lap.size, next_addresses.size == lap.size
  require every at in 0..lap.size { next_addresses[at] == addresses[at] +% strides[at] }
  claim now.after_hits(lap.size).has_strided(start, lap, laps + 1, next_addresses, strides)

  spec next = now.after_hits(lap.size)
  unfold now.has_strided(start, lap, laps, addresses, strides)
  lap_moves_sites(now, lap, addresses, lap.size)
  prove now.is_latest(lap[lap.size - 1])
  prove every at in 0..lap.size {
    next.sites[lap[at].site].stride == strides[at]
      and next.sites[lap[at].site].address == addresses[at]
  }

  prove every at in 0..lap.size {
    next.keeps_stride(lap[at], next.address_before(next_addresses, at), next.stride_before(lap, at))
  } by {
    keeps_stride_again(
      now,
      next,
      lap[at],
      now.address_before(addresses, at),
      now.stride_before(lap, at),
    )
  }

  prove every at in 0..lap.size {
    next.sites[lap[at].site].recent_strides
      == shifted(start.sites[lap[at].site].recent_strides, laps + 1, strides[at])
  }
}

proof fn strided_hits(
  start: Predictor,
  now: Predictor,
  lap: [Step],
  laps: Int,
  addresses: [u64],
  strides: [u64],
) {
  require own_sites(lap),
    now.has_strided(start, lap, laps, addresses, strides),
    addresses.size == lap.size
  claim every at in 0..lap.size {
    now.hit_at(at) == Access { instruction: lap[at].instruction, address: addresses[at] }
  }

  lap_moves_sites(now, lap, addresses, lap.size)
}

// The site of a step, as `run_strided` writes it back.
spec fn Site.after_strides(self, lap_addresses: [u64], strides: [u64], at: Int, laps: Int) -> Site {
  require 0 <= at < lap_addresses.size, strides.size == lap_addresses.size

  last = strides.size - 1
  address = lap_addresses[at] -% strides[at]
  previous = if at == 0 {
    lap_addresses[last] -% strides[last] -% strides[last]
  } else {
    lap_addresses[at - 1] -% strides[at - 1]
  }

  Site {
    address,
    stride: @stride,
    offset: address -% previous,
    recent_strides: shifted(@recent_strides, laps, @stride),
  }
}

proof fn strided_sites(
  start: Predictor,
  now: Predictor,
  lap: [Step],
  laps: Int,
  addresses: [u64],
  strides: [u64],
) {
  require laps > 0, own_sites(lap), now.has_strided(start, lap, laps, addresses, strides)
  require lap.size > 0, addresses.size == lap.size, strides.size == lap.size
  claim every at in 0..lap.size {
    now.sites[lap[at].site] == start.sites[lap[at].site].after_strides(addresses, strides, at, laps)
  }

  claim now.previous.address == addresses[lap.size - 1] -% strides[lap.size - 1]
  claim now.is_in_lap(lap, 0), same_outside(now, start, lap)

  prove every at in 0..lap.size {
    now.sites[lap[at].site].address == addresses[at] -% strides[at]
  }
}

// Two states at the start of a lap are the same if the lap's sites are.
proof fn sites_settle_state(start: Predictor, now: Predictor, written: Predictor, lap: [Step]) {
  require start.is_in_lap(lap, 0), now.is_in_lap(lap, 0)
  require same_outside(now, start, lap), same_outside(written, start, lap)
  require every at in 0..lap.size { written.sites[lap[at].site] == now.sites[lap[at].site] }
  require written.recent_instructions == start.recent_instructions
  require written.previous == Access { ..start.previous, address: now.previous.address }
  claim written == now
}

// ## A chase

spec fn is_chase(lap: [Step], node: Int) -> Bool {
  0 <= node < lap.size and every at in 0..lap.size {
    lap[at].source == if at == node { :follower } else { :offset }
  }
}

// What `run_chase` keeps in registers, once `laps` laps have led from `start` to this state.
spec fn Predictor.has_chased(
  self,
  start: Predictor,
  lap: [Step],
  laps: Int,
  node: Site,
  fields: [u64],
) -> Bool {
  opaque

  lap.size > 0
    and fields.size == lap.size
    and fields[0] == 0
    and @is_in_lap(lap, 0)
    and same_outside(self, start, lap)
    and (every at in 0..lap.size {
      site = @sites[lap[at].site]
      first = start.sites[lap[at].site]
      site.address == node.address +% fields[at]
        and site.recent_strides == (shifted(first.recent_strides, laps, 0) ^ node.recent_strides)
        and (at == 0 or site.offset == first.offset)
        and (laps == 0 or site.stride == node.stride)
    })
    and (laps == 0 or @sites[lap[0].site].offset == node.stride -% fields[lap.size - 1])
}

proof fn shift_splits(own: u64, shared: u64, stride: u64) {
  claim (((own ^ shared) <<% 16) ^ stride)
    == (((own <<% 16) ^ 0) ^ ((shared <<% 16) ^ stride)) by bits
}

proof fn chased_lap(
  start: Predictor,
  now: Predictor,
  lap: [Step],
  laps: Int,
  node: Site,
  fields: [u64],
  addresses: [u64],
) {
  require laps >= 0,
    own_sites(lap),
    is_chase(lap, 0),
    now.has_chased(start, lap, laps, node, fields)
  require fields.size == lap.size, addresses.size == lap.size

  spec next_node = start.followers[follower_slot(lap[0].instruction, node)]

  require every at in 0..lap.size { addresses[at] == next_node +% fields[at] }

  claim every at in 0..lap.size {
    now.hit_at(at) == Access { instruction: lap[at].instruction, address: addresses[at] }
  }

  claim now.after_hits(lap.size).has_chased(
    start,
    lap,
    laps + 1,
    node.moved_to(next_node, node.address +% fields[lap.size - 1]),
    fields,
  )

  spec next = now.after_hits(lap.size)
  spec stride = next_node -% node.address
  prove now.is_latest(lap[lap.size - 1])

  prove every at in 1..lap.size {
    now.sites[lap[at].site].offset == fields[at] -% fields[at - 1]
  }

  prove now.sites[lap[0].site].address == node.address
  prove now.guess_for(lap[0], now.previous.address) == addresses[0]

  // The later steps are at offsets from the node, so each is guessed from the one before it.
  prove every at in 1..lap.size { now.guess_for(lap[at], addresses[at - 1]) == addresses[at] }
  lap_moves_sites(now, lap, addresses, lap.size)
  prove every at in 0..lap.size { next.sites[lap[at].site].stride == stride }
  prove every at in 1..lap.size {
    next.sites[lap[at].site].offset == fields[at] -% fields[at - 1]
  }

  prove every at in 0..lap.size {
    next.sites[lap[at].site].recent_strides
      == (shifted(start.sites[lap[at].site].recent_strides, laps + 1, 0)
        ^ ((node.recent_strides <<% 16) ^ stride))
  } by {
    shift_splits(
      shifted(start.sites[lap[at].site].recent_strides, laps, 0),
      node.recent_strides,
      stride,
    )
  }

  prove same_outside(next, start, lap)
  prove next.sites[lap[0].site].offset == stride -% fields[lap.size - 1]
}
