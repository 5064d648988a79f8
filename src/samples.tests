// Traces for the tests of several modules.
import ./access { Access, record_size }
import ./processor { Processor, Workload }

pub fn records_of(accesses: [Access]) -> List<u8> {
  var records = List.filled(accesses.size * record_size, u8(0))
  for index, each_access in accesses { each_access.store(edit records, index) }
  records
}

pub fn generated(workload: Workload, seed: u64, count: Size) -> List<u8> {
  var processor = Processor.new(workload, seed), records = List.filled(count * record_size, u8(0))
  processor.fill(edit records)
  records
}

// With so few values, the predictors are often right, and often only just wrong.
pub type Small = Int where 0 <= it < 4

// A step of a generated trace. `again` repeats the latest few accesses, further on in memory.
pub type Step =
  | near(instruction: Small, address: Small)
  | anywhere(Access)
  | again(length: Small, times: u8, stride: Small)

pub fn accesses_of(steps: [Step]) -> List<Access> {
  var accesses = List<Access>()
  for step in steps {
    match step {
      :near(instruction, address) =>
        accesses.push(Access { instruction: u32(4 * instruction), address: u64(8 * address) })
      :anywhere(any_access) => accesses.push(any_access)
      :again(length, times, stride) => if length < accesses.size {
        for _ in 0..times % 32 {
          earlier = accesses[accesses.size - 1 - length]
          accesses.push(Access { ..earlier, address: earlier.address +% u64(8 * stride) })
        }
      }
    }
  }

  accesses
}

// How an instruction in a loop gets from one address to the next.
pub type Move =
  | stride(Small)
  | field(Small)    // a little past the access before it
  | pattern(Small)  // a few short strides, and then a long one
  | node(Small)     // around a short list, which may span several of the followers' regions

// Two instructions with the same number share a site.
pub data Operation { number: Int where 0 <= it < 8, move: Move }
pub type LoopBody = List<Operation> where it.size <= 6
pub data Loop { body: LoopBody, laps: u8 }

// The accesses of one loop after another. An instruction carries on from where it last was.
pub fn accesses_in(loops: [Loop]) -> List<Access> {
  var accesses = List<Access>(), last = [0; 8], previous = 0
  for each_loop in loops {
    for lap in 0..Int(each_loop.laps) {
      for operation in each_loop.body {
        edit address = last[operation.number]
        address = match operation.move {
          :stride(size) => address + 8 * size
          :field(offset) => previous + 8 * offset
          :pattern(length) => address + if lap % (length + 2) == 0 { 4096 } else { 8 }
          :node(size) => ((1 + lap % (1 + 6 * size)).pow(3) % 23) << (6 + 6 * size)
        }

        previous = address
        instruction = u32(0x40_0000 + 4 * operation.number)
        accesses.push(Access { instruction, address: u64(address) })
      }
    }
  }

  accesses
}
