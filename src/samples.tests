// Traces for the tests of several modules.
import ./access { Access, record_size }
import ./processor { Processor, Workload }

pub fn records_of(accesses: [Access]) -> List<u8> {
  var records = List.filled(accesses.size * record_size, u8(0))
  for index, each_access in accesses { each_access.store(edit records, index) }
  records
}

pub fn generated(workload: Workload, seed: u64, count: Size) -> List<u8> {
  var processor = Processor.new(workload, seed), records = List.filled(count * record_size, u8(0))
  processor.fill(edit records)
  records
}

// With so few values, the predictors are often right, and often only just wrong.
pub type Small = Int where 0 <= it < 4

// A step of a generated trace. `again` repeats the latest few accesses, further on in memory.
pub type Step =
  | near(instruction: Small, address: Small)
  | anywhere(Access)
  | again(length: Small, times: u8, stride: Small)

pub fn accesses_of(steps: [Step]) -> List<Access> {
  var accesses = List<Access>()
  for step in steps {
    match step {
      :near(instruction, address) =>
        accesses.push(Access { instruction: u32(4 * instruction), address: u64(8 * address) })
      :anywhere(any_access) => accesses.push(any_access)
      :again(length, times, stride) => if length < accesses.size {
        for _ in 0..times % 32 {
          earlier = accesses[accesses.size - 1 - length]
          accesses.push(Access { ..earlier, address: earlier.address +% u64(8 * stride) })
        }
      }
    }
  }

  accesses
}
