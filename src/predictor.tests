import random
import ./samples { Step, accesses_of }

fn at(instruction: u32, address: Int) -> Access { Access { instruction, address: u64(address) } }

// Runs the accesses several times over, and returns the surprises of the last lap.
fn surprises_after(laps: Int, lap: [Access]) -> List<Surprise> {
  var predictor = Predictor.new(), surprises = List<Surprise>()
  for _ in 0..laps {
    surprises.clear()
    for access in lap {
      if predictor.encode(access) is some(surprise) { surprises.push(surprise) }
    }
  }

  surprises
}

fn shuffled_nodes(count: Size) -> List<Int> {
  var nodes = List.filled_by(count, index => 0x10_0000 + 64 * index), rng = random.new(1)
  rng.shuffle(edit nodes)
  nodes
}

test "the first access is spelled out" {
  expect surprises_after(1, [at(40, 1000)])
    == [Surprise { instruction: :spelled(40), address: :spelled(1000) }]
}

test "a sweep is all hits once its history has settled" {
  stride = each(0, 8, -8, 4096)
  sweep = List.filled_by(1000, index => at(40, (1 << 30) + stride * index))
  expect surprises_after(1, sweep) == surprises_after(1, sweep[..10])
}

test "a short pattern of strides is learned, though no address comes twice" {
  rows = List.filled_by(1000, index => at(40, 1000 * (index / 4) + 8 * (index % 4)))
  expect surprises_after(1, rows) == surprises_after(1, rows[..30])
}

test "a linked list and its nodes' fields are all hits after a few walks" {
  walk = shuffled_nodes(5000).flat_map(node => [at(40, node), at(45, node + 8)])
  expect surprises_after(1, walk).count(surprise => surprise.address is :spelled(_)) > 4900
  expect surprises_after(1, walk).size < 5100
  expect surprises_after(3, walk) == []
}

test "the exit from a loop costs one surprise, which spells nothing out" {
  lap = List.filled(30, at(40, 1000)) + [at(48, 2000)]
  expect surprises_after(4, lap)
    == [Surprise { instruction: :successor, address: :predicted(:stride) }]
}

// Each access here compares 9 MB of tables. The codec's tests have longer traces.
type FewSteps = List<Step> where it.size <= 6

test "both sides have the same state after each access" (steps: FewSteps) {
  var encoder = Predictor.new(), decoder = Predictor.new()
  for access in accesses_of(steps) {
    expect decoder.decode(encoder.encode(access)) == access
    expect decoder == encoder
  }
}
