import ./plain_processor { PlainProcessor }

fn next_accesses(edit processor: Processor, count: Size) -> List<Access> {
  var records = List.filled(count * record_size, u8(0))
  processor.fill(edit records)
  List.filled_by(count, index => access.load(records, index))
}

fn accesses(workload: Workload, seed: u64, count: Size) -> List<Access> {
  var processor = Processor.new(workload, seed)
  next_accesses(edit processor, count)
}

// Runs a program that has just this routine.
fn trace_of(take routine: Routine, count: Size) -> List<Access> {
  var processor = Processor { rng: random.new(0), routines: [routine] }
  next_accesses(edit processor, count)
}

fn expect_plain_trace(workload: Workload, seed: u64, counts: [Int]) {
  var processor = Processor.new(workload, seed), plain = PlainProcessor.new(workload, seed)
  for count in counts {
    var records = List.filled(count * record_size, u8(0xaa)), expected = copy records
    processor.fill(edit records)
    plain.fill(edit expected)
    expect records == expected
  }
}

test "the seed decides the trace" {
  workload = each(Workload.all)
  expect accesses(workload, 1, 100) == accesses(workload, 1, 100)
  expect accesses(workload, 1, 100) != accesses(workload, 2, 100)
}

test "a trace is the same however it's cut into blocks" (seed: u64, cut: u8) {
  var processor = Processor.new(:loops, seed), records = [u8(0); 256 * record_size]
  processor.fill(edit records[..Int(cut) * record_size])
  processor.fill(edit records[Int(cut) * record_size..])
  expect List.filled_by(256, index => access.load(records, index)) == accesses(:loops, seed, 256)
}

test "each workload's trace is the plain processor's" {
  expect_plain_trace(each(Workload.all), each(1, 7), [200_000])
}

test "any trace is the plain processor's, however it's cut" (
  workload: Workload,
  seed: u64,
  counts: List<u8>,
) {
  expect_plain_trace(workload, seed, counts.map(count => Int(count)))
}

test "a loop nest, worked by hand" {
  nest = LoopNest { left: 1000, right: 2000, vector: 3000, sum: 4000, totals: 5000 }
  trace = trace_of(Routine { body: :loop_nest(nest), rows: 2, columns: 2 }, 15)
  expect trace.map(each => each.address)
    == [1000, 2000, 4000, 1008, 2016, 4000, 5000, 1024, 2008, 4000, 1032, 2024, 4000, 5008, 1000]
  expect trace.map(each => each.instruction - code_start)
    == [0, 4, 13, 0, 4, 13, 17, 0, 4, 13, 0, 4, 13, 17, 0]
}

test "each instruction of a sweep keeps to one stride" (seed: u64) {
  trace = accesses(:sweeps, seed, 40)
  for first in trace[..4] {
    own = trace.filter(each => each.instruction == first.instruction).map(each => Int(each.address))
    expect own[1] != own[0]
    for at in 2..own.size { expect own[at] - own[at - 1] == own[1] - own[0] }
  }
}

test "a chase visits each node once, out of order" {
  var builder = Builder { rng: random.new(each(1, 2, 3)) }
  routine = builder.chase()
  :chase(list) = routine.body else panic("it's a chase")
  visited = trace_of(routine, routine.columns * list.fields)
    .filter(each => each.instruction == code_start)
    .map(each => each.address)

  expect Set.of(visited).size == visited.size == routine.columns
  expect not visited.is_sorted()
}

test "lookups are scattered over their table" {
  var builder = Builder { rng: random.new(1) }
  routine = builder.lookups()
  :lookups(_, base) = routine.body else panic("it's a routine of lookups")
  offsets = trace_of(routine, 200)
    .filter(each => each.instruction == code_start + 4)
    .map(each => Int(each.address) - base)

  expect Set.of(offsets).size == 100
  expect offsets.all(offset => 0 <= offset < 8 * lookup_slots and offset % 8 == 0)
}
