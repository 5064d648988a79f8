// Why a run of misses leaves the state that one access at a time does.

part of predictor

// Has what one predictor knows of instructions, and what another knows of addresses.
spec fn mixed(instructions: Predictor, addresses: Predictor) -> Predictor {
  Predictor {
    ..instructions,
    previous: Access { ..instructions.previous, address: addresses.previous.address },
    sites: addresses.sites,
    patterns: addresses.patterns,
    followers: addresses.followers,
  }
}

// Whether no source predicts this access's address.
spec fn Predictor.is_miss(self, miss: Access) -> Bool {
  opaque

  @address_clue(miss) is :spelled(_)
}

spec fn Predictor.distance_to(self, miss: Access) -> u64 {
  miss.address -% @sites[site_slot(miss.instruction)].address
}

spec fn Predictor.are_misses(self, records: [u8], count: Int) -> Bool {
  count * record_size <= records.size and every index in 0..count {
    @after_records(records, index).is_miss(access.load(records, index))
  }
}

spec fn Predictor.has_distances(self, records: [u8], count: Int, distances: [u64]) -> Bool {
  count * record_size <= records.size and count <= distances.size and every index in 0..count {
    distances[index] == @after_records(records, index).distance_to(access.load(records, index))
  }
}

proof fn miss_teaches_addresses(now: Predictor, miss: Access) {
  spec site = now.sites[site_slot(miss.instruction)]
  spec distance = miss.address -% site.address
  spec pattern = now.patterns[pattern_slot(miss.instruction, site)]
  spec next = now.after_access(miss)

  require distance != site.stride, miss.address -% now.previous.address != site.offset
  require distance != pattern.newer, distance != pattern.older
  require miss.address != now.followers[follower_slot(miss.instruction, site)]

  claim now.is_miss(miss)
  claim next.previous == miss
  claim next.sites[..] == now.sites[..].with_item_at(
    site_slot(miss.instruction),
    site.moved_to(miss.address, now.previous.address),
  )
  claim next.patterns[..]
    == now.patterns[..].with_item_at(pattern_slot(miss.instruction, site), Recent {
      newer: distance,
      older: pattern.newer,
    })

  claim next.followers[..]
    == now.followers[..].with_item_at(follower_slot(miss.instruction, site), miss.address)
}

proof fn miss_teaches_instructions(now: Predictor, miss: Access) {
  spec context = now.contexts[now.context_slot()]
  spec is_expected = miss.instruction == context.instruction
  spec slot = site_slot(now.previous.instruction)
  spec successors = now.successors[slot]
  spec next = now.after_access(miss)

  require now.is_miss(miss)

  claim now.surprise_of(miss) == Surprise {
    instruction: now.instruction_clue(miss.instruction),
    address: :spelled(now.distance_to(miss)),
  }

  claim next.previous == miss
  claim next.recent_instructions == (now.recent_instructions <<% 8) ^ u64(miss.instruction)
  claim next.contexts[..] == now.contexts[..].with_item_at(now.context_slot(), Context {
    instruction: if context.is_sure { context.instruction } else { miss.instruction },
    source: context.source,
    is_sure: is_expected,
  })

  claim next.successors[..]
    == if is_expected or miss.instruction == successors.newer {
      now.successors[..]
    } else {
      now.successors[..].with_item_at(slot, Recent {
        newer: miss.instruction,
        older: successors.newer,
      })
    }
}

spec fn Site.moved_to(self, address: u64, previous: u64) -> Site {
  var next = self
  next.move_to(address, previous)
  next
}

// Taking some records and then a part of those that follow is the same as taking them all.
pub proof fn carries_on(start: Predictor, records: [u8], first: Int, part: [u8], count: Int) {
  require first >= 0,
    0 <= count * record_size <= part.size,
    appears_at(records, part, first * record_size)
  decreases count
  claim start.after_records(records, first).after_records(part, count)
    == start.after_records(records, first + count)
  claim every index in 0..count {
    access.load(part, index) == access.load(records, first + index)
  }

  claim every index in 0..count {
    start.after_records(records, first).after_records(part, index)
      == start.after_records(records, first + index)
  }

  if count > 0 { carries_on(start, records, first, part, count - 1) }
}
