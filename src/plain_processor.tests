// A slow, plain processor, which interprets one instruction at a time, and shares no code with the
// real one. It says which trace a workload and a seed have to give.
import random
import ./access { Access, record_size }
import ./processor { Workload }

const routine_count = 12
const code_start = 0x0040_0000
const routine_size = 0x400
const heap_start = 0x5500_0000_0000
const stack_start = 0x7fff_ffff_0000

// Each array or list has a region of the heap, which is much larger than any of them.
const region_size = 1 << 28

const node_size = 64
const lookup_slots = 1 << 20

type Operand =
  | element(base: Int, row_stride: Int, column_stride: Int)
  | node_field(offset: Int)  // a field of the list's current node
  | lookup(base: Int)        // an unpredictable slot of a hash table

type Timing = always | at_row_end | one_time_in(Odds)
type Odds = Int where it >= 1

data Instruction { operand: Operand, is_store: Bool = false, timing: Timing = :always }

// `nodes` has the addresses of a linked list's nodes, one for each column, in the list's order.
data Routine { body: List<Instruction>, rows: Int = 1, columns: Int, nodes: List<Int> = [] }

// Makes up routines, and gives their data its place in the heap.
type Builder { rng: random.Rng, regions: Int = 0 }

fn Builder.allocate(edit self) -> Int {
  @regions += 1
  heap_start + @regions * region_size + @rng.below(4096) * 64
}

// Reads up to three arrays and writes another, as in c[i] = a[i] + b[i].
fn Builder.sweep(edit self) -> Routine {
  strides = [4, 8, 8, 16, 64, -8]
  loads = @rng.between(1, 3)
  var body = List<Instruction>()
  for index in 0..=loads {
    operand = Operand.element(@allocate(), 0, strides[@rng.below(strides.size)])
    body.push(Instruction { operand, is_store: index == loads })
  }

  Routine { body, columns: @rng.between(1000, 30_000) }
}

// Multiplies matrices, along the rows of one and down the columns of another. It keeps a sum on
// the stack, and now and then takes a branch that reads a vector.
fn Builder.loop_nest(edit self) -> Routine {
  rows = @rng.between(50, 400)
  columns = 4 << @rng.below(6)
  sum = Operand.element(stack_start - 8 * @rng.below(512), 0, 0)
  Routine {
    rows,
    columns,
    body: [
      Instruction { operand: :element(@allocate(), 8 * (columns + 1), 8) },
      Instruction { operand: :element(@allocate(), 8, 8 * rows) },
      Instruction { operand: :element(@allocate(), 0, 8), timing: :one_time_in(100) },
      Instruction { operand: sum, is_store: true },
      Instruction { operand: :element(@allocate(), 8, 0), is_store: true, timing: :at_row_end },
    ],
  }
}

// Walks a linked list whose nodes are scattered, and reads or updates each one.
fn Builder.chase(edit self) -> Routine {
  pool = @allocate()
  var nodes = List.filled_by(@rng.between(500, 20_000), index => pool + index * node_size)
  @rng.shuffle(edit nodes)

  var body: List<Instruction> = [Instruction { operand: :node_field(0) }]
  for field in 1..@rng.between(1, 3) {
    body.push(Instruction { operand: :node_field(8 * field), is_store: field == 2 })
  }

  Routine { body, columns: nodes.size, nodes }
}

// Reads an array of keys, and looks each one up in a hash table.
fn Builder.lookups(edit self) -> Routine {
  Routine {
    columns: @rng.between(500, 3000),
    body: [
      Instruction { operand: :element(@allocate(), 0, 8) },
      Instruction { operand: :lookup(@allocate()) },
    ],
  }
}

fn Builder.program(edit self, workload: Workload) -> List<Routine> {
  match workload {
    :loops => List.filled_by(routine_count, _ => @loop_nest())
    :sweeps => List.filled_by(routine_count, _ => @sweep())
    :chases => List.filled_by(routine_count, _ => @chase())
    :mixed => List.filled_by(routine_count, index => match index {
      0..=3 => @loop_nest()
      4..=6 => @sweep()
      7..=10 => @chase()
      else => @lookups()
    })
    :random => []
  }
}

// `step` is the next instruction in the body of the routine that's running. With no routines, the
// processor makes random accesses.
pub type PlainProcessor {
  rng: random.Rng,
  routines: List<Routine>,
  running: Size = 0,
  row: Int = 0,
  column: Int = 0,
  step: Size = 0,
}

pub fn PlainProcessor.new(workload: Workload, seed: u64) -> PlainProcessor {
  var builder = Builder { rng: random.new(seed) }
  routines = builder.program(workload)
  PlainProcessor { rng: builder.rng, routines }
}

// Runs on until it has filled the records.
pub fn PlainProcessor.fill(edit self, edit records: [u8]) {
  for index in 0..records.size / record_size {
    next = if @routines.is_empty() { @random_access() } else { @next_access() }
    next.store(edit records, index)
  }
}

fn PlainProcessor.random_access(edit self) -> Access {
  Access { instruction: u32.wrap(@rng.next()), address: @rng.next() }
}

fn PlainProcessor.next_access(edit self) -> Access {
  loop {
    if @step == @routines[@running].body.size { @end_iteration() }
    step = @step
    @step += 1

    routine = @routines[@running]
    instruction = routine.body[step]
    is_taken = match instruction.timing {
      :always => true
      :at_row_end => @column == routine.columns - 1
      :one_time_in(odds) => @rng.below(odds) == 0
    }

    if not is_taken { continue }

    address = match instruction.operand {
      :element(base, row_stride, column_stride) =>
        base + @row * row_stride + @column * column_stride
      :node_field(offset) => routine.nodes[@column] + offset
      :lookup(base) => base + 8 * @rng.below(lookup_slots)
    }

    word = code_start + @running * routine_size + 4 * step + Int(instruction.is_store)
    return Access { instruction: u32(word), address: u64(address) }
  }
}

fn PlainProcessor.end_iteration(edit self) {
  @step = 0
  @column += 1
  if @column < @routines[@running].columns { return }

  @column = 0
  @row += 1
  if @row == @routines[@running].rows { @call_next_routine() }
}

// A list changes a little between walks, as a real program's would.
fn PlainProcessor.call_next_routine(edit self) {
  @row = 0
  @running = @rng.below(@routines.size)
  edit nodes = @routines[@running].nodes
  if not nodes.is_empty() { nodes.swap(@rng.below(nodes.size), @rng.below(nodes.size)) }
}

test "a loop nest, worked by hand" {
  body: List<Instruction> = [
    Instruction { operand: :element(1000, 100, 8) },
    Instruction { operand: :element(5000, 4, 0), is_store: true, timing: :at_row_end },
  ]

  var processor = PlainProcessor {
    rng: random.new(0),
    routines: [Routine { body, rows: 2, columns: 2 }],
  }

  trace = List.filled_by(7, _ => processor.next_access())
  expect trace.map(each => each.address) == [1000, 1008, 5000, 1100, 1108, 5004, 1000]
  expect trace.map(each => each.instruction - code_start) == [0, 0, 5, 0, 0, 5, 0]
}
