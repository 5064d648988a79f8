import random
import ./access { Access }
import ./plain_encoder { PlainEncoder }
import ./processor { Workload }
import ./samples { Loop, Move, Operation, Step, accesses_in, accesses_of, generated, records_of }

fn codes_of(hits: Size, surprise: Surprise) -> List<u8> {
  var codes = List<u8>()
  put_surprise(edit codes, hits, surprise)
  codes
}

fn decoded(payload: [u8], count: Count) -> List<u8> {
  var decoder = Coder.new(), records = List.filled(count * record_size, u8(0))
  decoder.decode(payload, edit records)
  records
}

// Passes the blocks through one encoder and one decoder, and returns the sizes of their payloads.
// The plain encoder has to agree on every byte, and both sides have to be left in the state of a
// predictor that took one access at a time.
fn round_trip(blocks: [[u8]]) -> List<Int> {
  var encoder = Coder.new(), decoder = Coder.new(), payload = List<u8>()
  var plain = PlainEncoder.new(), stepped = Predictor.new()
  blocks.map(records => {
    encoder.encode(records, edit payload)
    expect payload == plain.payload(records)

    var restored = List.filled(records.size, u8(0xaa))
    decoder.decode(payload, edit restored)
    expect restored == records
    for index in 0..records.size / record_size { _ = stepped.encode(access.load(records, index)) }
    expect encoder.predictor == stepped and decoder.predictor == stepped
    expect payload.size <= checksum_size + records.size
    payload.size
  })
}

test "the codes, worked by hand" {
  expect codes_of(2, Surprise { instruction: :successor, address: :predicted(:follower) })
    == [0b10_0010_01]
  expect codes_of(303, Surprise { instruction: :spelled(0x0403_0201), address: :spelled(256) })
    == [0b11_1001_11, 0xac, 0x02, 1, 2, 3, 4, 0x00, 0x02]
  expect codes_of(0, Surprise { instruction: :expected, address: :spelled(u64.wrap(-8)) })
    == [0b00_1000_00, 15]
}

test "a surprise reads back, but not if it's cut short" (hits: Count, surprise: Surprise) {
  codes = codes_of(hits, surprise)
  var at: Size = 0
  expect read_surprise(codes + [0xff; 8], edit at) == (hits, surprise) and at == codes.size
  for size in 0..codes.size {
    at = 0
    expect read_surprise(codes[..size], edit at) is none
  }
}

test "a distance reads back at the edge of every size" {
  for bit in 0..64 {
    edge = u64(1) << bit
    for distance in [edge, edge - 1, u64(0) -% edge, ~edge] {
      surprise = Surprise { instruction: :expected, address: :spelled(distance) }
      var at: Size = 0
      expect read_surprise(codes_of(0, surprise), edit at) == (0, surprise)
    }
  }
}

test "any blocks come back, with the predictors in step" (first: List<Step>, second: List<Step>) {
  records = records_of(accesses_of(first))
  _ = round_trip([records, records_of(accesses_of(second)), records])
}

test "any loops come back, wherever a block ends in them" (loops: List<Loop>, cut: u16) {
  records = records_of(accesses_in(loops).first_items(2000))
  first = records.first_items(Int(cut % 2000) * record_size)
  _ = round_trip([first, records[first.size..], records])
}

// Each loop trains the contexts on one source, and the next then keeps to a stride, or doesn't.
test "a loop comes back after each other kind of loop" {
  moves: List<Move> = [:stride(0), :stride(1), :field(1), :pattern(1), :node(0), :node(2)]
  var loops = List<Loop>()
  size = each(1, 2, 3, 4, 5)
  for earlier in moves {
    for later in moves {
      for (move, laps) in [(earlier, u8(40)), (later, u8(25))] {
        body = List.filled_by(size, number => Operation {
          number,
          move: if number == 0 { later } else { move },
        })

        loops.push(Loop { body, laps })
      }
    }
  }

  _ = round_trip([records_of(accesses_in(loops))])
}

test "a chase comes back, whichever step a run of hits begins and ends at" {
  (fields, list) = (each(0, 1, 2, 3, 4), each(1, 3))
  body = List.filled_by(1 + fields, number => Operation {
    number,
    move: if number == 0 { :node(list) } else { :field(number % 4) },
  })

  records = records_of(accesses_in([Loop { body, laps: 250 }]))
  _ = round_trip(records.chunks(each(31, 61) * record_size).list())
}

// Every third node is one stride on from the last, and yet the list doesn't keep to that stride.
test "a list comes back from short blocks, which end at every step of a lap" {
  has_counter = each(false, true)
  var accesses = List<Access>()
  for index in 0..400 {
    node = 4096 * (index % 30 / 3).pow(3) + 64 * (index % 3)
    accesses.push(Access { instruction: 40, address: u64(node) })
    accesses.push(Access { instruction: 44, address: u64(node + 8) })
    accesses.push(Access { instruction: 48, address: u64(if has_counter { index } else { node }) })
  }

  records = records_of(accesses)
  var at = 600 * record_size, blocks: List<[u8]> = [records[..at]]
  for count in [4, 4, 4, 5, 5, 5, 13, 13, 13, 13, 13, 13, 13, 13, 13] {
    blocks.push(records[at..at + count * record_size])
    at += count * record_size
  }

  _ = round_trip(blocks)
}

test "a loop comes back if its lap is as long as can be repeated, or longer" {
  size = each(31, 32, 33, 255, 256, 257)
  _ = round_trip([
    records_of(List.filled_by(10 * size, index => Access {
      instruction: u32(4 * (index % size)),
      address: u64(8 * index),
    })),
  ])
}

test "each workload comes back" {
  records = generated(each(Workload.all), 1, 3 * max_count)
  _ = round_trip(records.chunks(max_count * record_size).list())
}

// The workloads' routines are too long for a short test to see one twice.
test "a list that's walked again and again comes back" (nodes: List<Access>) {
  walk = records_of(nodes.map(node => Access { ..node, instruction: 40 }))
  _ = round_trip([walk, walk, walk, walk])
}

test "a full block of hits is just its checksum" {
  records = records_of(List.filled(max_count, Access { instruction: 40, address: 1000 }))
  expect round_trip([records, records])[1] == checksum_size
}

test "a random block is stored, and still learned from" {
  records = generated(:random, 1, 100)
  sizes = round_trip([records, records])
  expect sizes[0] == checksum_size + records.size
  expect sizes[1] < records.size / 10
}

// A few instructions make the contexts and successors right, and a few addresses the sources.
test "runs of misses come back, whatever ends them" (seed: u64, steps: List<Step>, size: u16) {
  var rng = random.new(seed)
  instructions = 1 << rng.below(33)
  misses = List.filled_by(Int(size % 5000), _ => Access {
    instruction: u32(rng.below(instructions)),
    address: if rng.below(200) == 0 { 0 } else { rng.next() },
  })

  records = records_of(misses + accesses_of(steps) + misses.last_items(50) + misses.first_items(50))
  _ = round_trip([records, records])
}

// The block is stored, so the decoder learns from it by runs of misses too.
test "a run of misses is ended by each source" {
  var rng = random.new(1), accesses = List<Access>()
  for address in [
    1, 2, 3, 4, 5, 15, 16, 17, 18, 19, 29, 30, 31, 32, 33, 99, 100, 101, 102, 103, 113, 1, 2,
  ] {
    for _ in 0..40 {
      accesses.push(Access { instruction: u32.wrap(rng.next()), address: rng.next() })
    }

    accesses.push(Access { instruction: 40, address: u64(1000 * address) })
    for _ in 0..20 {
      accesses.push(Access { instruction: u32.wrap(rng.next()), address: rng.next() })
    }

    accesses.push(Access { instruction: 44, address: accesses[accesses.size - 1].address +% 8 })
  }

  var predictor = Predictor.new()
  clues = accesses.filter_map(each => predictor.encode(each)?.address)
  expect Source.all.all(source => clues.has(:predicted(source)))

  records = records_of(accesses)
  expect round_trip([records]) == [checksum_size + records.size]

  // With these hits after them, they aren't stored, and so their codes are compared too.
  coded = records + List.filled(records.size, u8(0))
  expect round_trip([coded])[0] < coded.size
}

test "codes that are exactly as long as the records aren't mistaken for them" {
  // This takes a tag, an instruction and seven bytes of distance.
  records = records_of([Access { instruction: 40, address: 1 << 50 }])
  expect round_trip([records]) == [checksum_size + record_size]
}

test "codes that make no sense are refused" {
  checksum = crc.crc32c(0, [0; 2 * record_size]).le_bytes()
  expect decoded(concat([checksum, [0b01_0000_00]]), 2) == [0; 2 * record_size]

  expect decoded(checksum[..3], 2) fails :bad_codes
  expect decoded(concat([checksum, [0b10_0000_00]]), 2) fails :bad_codes  // Too many hits.
  expect decoded(concat([checksum, [0, 0, 0]]), 2) fails :bad_codes       // Too many surprises.
  expect decoded(concat([checksum, [0b00_0101_00]]), 2) fails :bad_codes  // No such source.
  expect decoded(concat([checksum, [0b11_0000_00], [0xff; 9], [1]]), 2) fails :bad_codes
}

test "a decoder that has missed a block is caught by the checksum" {
  records = generated(:sweeps, 1, 200)
  var encoder = Coder.new(), payload = List<u8>()
  for block in records.chunks(100 * record_size) { encoder.encode(block, edit payload) }
  expect decoded(payload, 100) fails :records_checksum
}

test "a changed payload is refused, or means the same" (steps: List<Step>, at: u16, byte: u8) {
  records = records_of(accesses_of(steps))
  var encoder = Coder.new(), payload = List<u8>()
  encoder.encode(records, edit payload)
  edit changed = payload[Int(at) % payload.size]
  changed = each(byte, changed)
  restored = decoded(payload, records.size / record_size) catch _ { return }
  expect restored == records
}
