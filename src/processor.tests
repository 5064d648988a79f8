fn accesses(workload: Workload, seed: u64, count: Size) -> List<Access> {
  var processor = Processor.new(workload, seed), records = List.filled(count * record_size, u8(0))
  processor.fill(edit records)
  List.filled_by(count, index => access.load(records, index))
}

test "the seed decides the trace" {
  workload = each(Workload.all)
  expect accesses(workload, 1, 100) == accesses(workload, 1, 100)
  expect accesses(workload, 1, 100) != accesses(workload, 2, 100)
}

test "a trace is the same however it's cut into blocks" (seed: u64, cut: u8) {
  var processor = Processor.new(:loops, seed), records = [u8(0); 256 * record_size]
  processor.fill(edit records[..Int(cut) * record_size])
  processor.fill(edit records[Int(cut) * record_size..])
  expect List.filled_by(256, index => access.load(records, index)) == accesses(:loops, seed, 256)
}

test "a loop nest, worked by hand" {
  body: List<Instruction> = [
    Instruction { operand: :element(1000, 100, 8) },
    Instruction { operand: :element(5000, 4, 0), is_store: true, timing: :at_row_end },
  ]

  var processor = Processor {
    rng: random.new(0),
    routines: [Routine { body, rows: 2, columns: 2 }],
  }

  trace = List.filled_by(7, _ => processor.next_access())
  expect trace.map(each => each.address) == [1000, 1008, 5000, 1100, 1108, 5004, 1000]
  expect trace.map(each => each.instruction - code_start) == [0, 0, 5, 0, 0, 5, 0]
}

test "each instruction of a sweep keeps to one stride" (seed: u64) {
  trace = accesses(:sweeps, seed, 40)
  for first in trace[..4] {
    own = trace.filter(each => each.instruction == first.instruction).map(each => Int(each.address))
    expect own[1] != own[0]
    for at in 2..own.size { expect own[at] - own[at - 1] == own[1] - own[0] }
  }
}

test "a chase visits each node once, out of order" {
  var builder = Builder { rng: random.new(each(1, 2, 3)) }
  routine = builder.chase()
  var processor = Processor { rng: builder.rng, routines: [routine] }
  visited = List
    .filled_by(routine.columns * routine.body.size, _ => processor.next_access())
    .filter(each => each.instruction == code_start)
    .map(each => each.address)

  expect Set.of(visited).size == visited.size == routine.columns
  expect not visited.is_sorted()
}

test "lookups are scattered over their table" {
  var builder = Builder { rng: random.new(1) }
  routine = builder.lookups()
  :lookup(base) = routine.body[1].operand else panic("the second instruction is the lookup")
  var processor = Processor { rng: builder.rng, routines: [routine] }
  offsets = List
    .filled_by(200, _ => processor.next_access())
    .filter(each => each.instruction == code_start + 4)
    .map(each => Int(each.address) - base)

  expect Set.of(offsets).size == 100
  expect offsets.all(offset => 0 <= offset < 8 * lookup_slots and offset % 8 == 0)
}
