// The invented processor. It runs a program that's made up from a seed: a handful of routines,
// which it calls in a random order. Each routine is a loop of rows and columns around a few loads
// and stores.

import random
import ./access { Access, record_size }

pub type Workload = mixed | loops | sweeps | chases | random

const routine_count = 12
const code_start = 0x0040_0000
const routine_size = 0x400
const heap_start = 0x5500_0000_0000
const stack_start = 0x7fff_ffff_0000

// Each array or list has a region of the heap, which is much larger than any of them.
const region_size = 1 << 28

const node_size = 64
const lookup_slots = 1 << 20

// One time in this many, a loop nest takes its rare branch.
const branch_odds = 100

// The most accesses that one pass through a routine's body makes.
const longest_pass = 5

data Array { base: Int, stride: Int }

// The addresses of the matrices and vectors, and of the running sum.
data LoopNest { left: Int, right: Int, vector: Int, sum: Int, totals: Int }

// `nodes` has each node's place in the pool, in the list's order.
data LinkedList { pool: Int, nodes: List<u16>, fields: Size }

type Body =
  | sweep(List<Array>)
  | loop_nest(LoopNest)
  | chase(LinkedList)
  | lookups(keys: Int, table: Int)

data Routine { body: Body, rows: Int = 1, columns: Int }

// Makes up routines, and gives their data its place in the heap.
type Builder { rng: random.Rng, regions: Int = 0 }

fn Builder.allocate(edit self) -> Int {
  @regions += 1
  heap_start + @regions * region_size + @rng.below(4096) * 64
}

// Reads up to three arrays and writes another, as in c[i] = a[i] + b[i].
fn Builder.sweep(edit self) -> Routine {
  strides = [4, 8, 8, 16, 64, -8]
  loads = @rng.between(1, 3)
  arrays = List.filled_by(loads + 1, _ => Array {
    base: @allocate(),
    stride: strides[@rng.below(strides.size)],
  })

  Routine { body: :sweep(arrays), columns: @rng.between(1000, 30_000) }
}

// Multiplies matrices, along the rows of one and down the columns of another. It keeps a sum on
// the stack, and now and then takes a branch that reads a vector.
fn Builder.loop_nest(edit self) -> Routine {
  rows = @rng.between(50, 400)
  columns = 4 << @rng.below(6)
  nest = LoopNest {
    sum: stack_start - 8 * @rng.below(512),
    left: @allocate(),
    right: @allocate(),
    vector: @allocate(),
    totals: @allocate(),
  }

  Routine { body: :loop_nest(nest), rows, columns }
}

// Walks a linked list whose nodes are scattered, and reads or updates each one.
fn Builder.chase(edit self) -> Routine {
  pool = @allocate()
  columns = @rng.between(500, 20_000)
  var nodes = List.filled_by(columns, index => u16(index))
  @rng.shuffle(edit nodes)
  Routine { body: :chase(LinkedList { pool, nodes, fields: @rng.between(1, 3) }), columns }
}

// Reads an array of keys, and looks each one up in a hash table.
fn Builder.lookups(edit self) -> Routine {
  columns = @rng.between(500, 3000)
  Routine { body: :lookups(@allocate(), @allocate()), columns }
}

fn Builder.program(edit self, workload: Workload) -> List<Routine> {
  match workload {
    :loops => List.filled_by(routine_count, _ => @loop_nest())
    :sweeps => List.filled_by(routine_count, _ => @sweep())
    :chases => List.filled_by(routine_count, _ => @chase())
    :mixed => List.filled_by(routine_count, index => match index {
      0..=3 => @loop_nest()
      4..=6 => @sweep()
      7..=10 => @chase()
      else => @lookups()
    })
    :random => []
  }
}

// With no routines, the processor makes random accesses. It only stops between passes, so `unsent`
// has the records of the last one that there was no room for.
pub type Processor {
  rng: random.Rng,
  routines: List<Routine>,
  running: Size = 0,
  row: Int = 0,
  column: Int = 0,
  unsent: List<u8> = [],
}

pub fn Processor.new(workload: Workload, seed: u64) -> Processor {
  var builder = Builder { rng: random.new(seed) }
  routines = builder.program(workload)
  Processor { rng: builder.rng, routines }
}

// Runs on until it has filled the records.
pub fn Processor.fill(edit self, edit records: [u8]) {
  require records.size % record_size == 0

  if @routines.is_empty() { return fill_at_random(edit @rng, edit records) }

  var at = 0
  while at < records.size {
    if not @unsent.is_empty() {
      size = min(@unsent.size, records.size - at)
      records[at..at + size].copy_from(@unsent[..size])
      @unsent.remove_range(0, size)
      at += size
    } else if records.size - at >= longest_pass * record_size {
      at += @run_passes(edit records[at..]) * record_size
    } else {
      var pass = [u8(0); longest_pass * record_size]
      count = @run_passes(edit pass)
      @unsent.extend(pass[..count * record_size])
    }
  }
}

fn fill_at_random(edit rng: random.Rng, edit records: [u8]) {
  var draws = rng  // A local one stays in registers.
  for index in 0..records.size / record_size {
    Access { instruction: u32.wrap(draws.next()), address: draws.next() }.store(edit records, index)
  }

  rng = draws
}

// Runs the passes of the current row that are sure to fit, and returns how many accesses they made.
fn Processor.run_passes(edit self, edit records: [u8]) -> Size {
  routine = @routines[@running]
  passes = Passes {
    code: u32(code_start + @running * routine_size),
    row: @row,
    first: @column,
    end: min(@column + records.size / (longest_pass * record_size), routine.columns),
  }

  count = match routine.body {
    :sweep(arrays) => match arrays.size {
      2 => passes.sweep<2>(arrays, edit records)
      3 => passes.sweep<3>(arrays, edit records)
      else => passes.sweep<4>(arrays, edit records)
    }
    :loop_nest(nest) =>
      passes.loop_nest(nest, routine.rows, routine.columns, edit @rng, edit records)
    :chase(list) => passes.chase(list, edit records)
    :lookups(keys, table) => passes.lookups(keys, table, edit @rng, edit records)
  }

  @column = passes.end
  if @column == routine.columns { @end_row() }
  count
}

fn Processor.end_row(edit self) {
  @column = 0
  @row += 1
  if @row == @routines[@running].rows { @call_next_routine() }
}

// A list changes a little between walks, as a real program's would.
fn Processor.call_next_routine(edit self) {
  @row = 0
  @running = @rng.below(@routines.size)
  if edit @routines[@running].body is :chase(list) {
    list.nodes.swap(@rng.below(list.nodes.size), @rng.below(list.nodes.size))
  }
}

// Some passes through the body that begins at `code`: one for each column from `first` up to `end`.
// Each method below runs them for one kind of body, and returns how many accesses they made.
data Passes { code: u32, row: Int, first: Int, end: Int }

// The access of the body's instruction that has this number.
inline fn Passes.access(self, step: Int, address: Int, is_store: Bool = false) -> Access {
  Access { instruction: @code + u32(4 * step + Int(is_store)), address: u64(address) }
}

fn Passes.sweep<n>(self, arrays: [Array], edit records: [u8]) -> Size {
  require arrays.size == n

  var addresses = [0; n], strides = [0; n], count: Size = 0
  for step in 0..n {
    addresses[step] = arrays[step].base + @first * arrays[step].stride
    strides[step] = arrays[step].stride
  }

  for _ in @first..@end {
    edit pass = records[count * record_size..][..n * record_size]
    for step in 0..n {
      @access(step, addresses[step], step == n - 1).store(edit pass, step)
      addresses[step] += strides[step]
    }

    count += n
  }

  count
}

fn Passes.loop_nest(
  self,
  nest: LoopNest,
  rows: Int,
  columns: Int,
  edit rng: random.Rng,
  edit records: [u8],
) -> Size {
  var draws = rng, count: Size = 0
  var left = nest.left + 8 * (@row * (columns + 1) + @first)
  var right = nest.right + 8 * (@row + @first * rows)
  sum = @access(3, nest.sum, is_store: true)
  for column in @first..@end {
    edit pass = records[count * record_size..][..4 * record_size]
    @access(0, left).store(edit pass, 0)
    @access(1, right).store(edit pass, 1)
    if draws.below(branch_odds) == 0 {
      @access(2, nest.vector + 8 * column).store(edit pass, 2)
      sum.store(edit pass, 3)
      count += 4
    } else {
      sum.store(edit pass, 2)
      count += 3
    }

    left += 8
    right += 8 * rows
  }

  rng = draws
  if @end < columns { return count }

  @access(4, nest.totals + 8 * @row, is_store: true).store(edit records, count)
  count + 1
}

fn Passes.chase(self, list: LinkedList, edit records: [u8]) -> Size {
  var count: Size = 0
  for node in list.nodes[@first..@end] {
    // There's room for all three fields, and the next pass overwrites any that weren't wanted.
    edit pass = records[count * record_size..][..3 * record_size]
    for field in 0..3 {
      @access(field, list.pool + Int(node) * node_size + 8 * field, field == 2)
        .store(edit pass, field)
    }

    count += list.fields
  }

  count
}

fn Passes.lookups(self, keys: Int, table: Int, edit rng: random.Rng, edit records: [u8]) -> Size {
  var count: Size = 0
  for column in @first..@end {
    @access(0, keys + 8 * column).store(edit records, count)
    @access(1, table + 8 * rng.below(lookup_slots)).store(edit records, count + 1)
    count += 2
  }

  count
}
