import ./access { Access }
import ./samples { records_of }

// Records whose addresses are these places in a trace.
fn records_at(places: [Int]) -> List<u8> {
  records_of(places.map(place => Access { instruction: 0, address: u64(place) }))
}

// The places in each block of the window, for a trace whose blocks have these sizes.
fn places_in(window: Window, sizes: [Int]) -> List<List<Int>> {
  var cutter = Cutter.new(window), blocks = List<List<Int>>(), start = 0
  for size in sizes {
    bytes = records_at(List.filled_by(size, index => start + index))
    if cutter.cut(Records { bytes }) is some(part) {
      blocks.push(
        List.filled_by(part.count(), index => Int(access.load(part.bytes, index).address))
      )
    }

    start += size
  }

  cutter.finish()
  blocks
}

test "windows, worked by hand" {
  sizes = [3, 1, 2]
  expect places_in(Window {}, sizes) == [[0, 1, 2], [3], [4, 5]]
  expect places_in(Window { skip: 2, count: 3 }, sizes) == [[2], [3], [4]]
  expect places_in(Window { skip: 1, count: 1 }, sizes) == [[1]]
  expect places_in(Window { skip: 3 }, sizes) == [[3], [4, 5]]
  expect places_in(Window { count: 3 }, sizes) == [[0, 1, 2]]
  expect places_in(Window { skip: 1, count: 0 }, sizes).is_empty()
  expect places_in(Window { skip: 6 }, sizes).is_empty()
  expect places_in(Window { skip: 5, count: 2 }, sizes) fails PastEnd { length: 6 }
  expect places_in(Window { skip: 7, count: 0 }, sizes) fails PastEnd { length: 6 }
  expect places_in(Window { skip: 1 << 56, count: 1 << 56 }, sizes) fails PastEnd { length: 6 }
  expect places_in(Window { count: 1 }, []) fails PastEnd { length: 0 }
}

test "a window is done once its last access has been cut, and never if it has no count" {
  var some_of = Cutter.new(Window { skip: 1, count: 2 }), rest = Cutter.new(Window { skip: 1 })
  bytes = records_at([0])
  for is_done in [false, false, true, true] {
    _ = (some_of.cut(Records { bytes }), rest.cut(Records { bytes }))
    expect some_of.is_done() == is_done and not rest.is_done()
  }
}

type SmallSize = Int where 1 <= it <= 5
type FewSizes = List<SmallSize> where it.size <= 5

test "every window is what taking one access at a time gives" (sizes: FewSizes) {
  length = sizes.sum()
  counts: List<Size?> = List.filled_by(length + 3, index => Size.of(index - 1))
  for skip in 0..=length + 1 {
    for count in counts {
      var blocks = List<List<Int>>(), place = 0, skipped = 0, taken = 0
      for size in sizes {
        var block = List<Int>()
        for _ in 0..size {
          if skipped < skip {
            skipped += 1
          } else if taken != count {
            block.push(place)
            taken += 1
          }

          place += 1
        }

        if block.size > 0 { blocks.push(block) }
      }

      window = Window { skip, count }
      if skipped == skip and (count is none or taken == count) {
        expect places_in(window, sizes.map(size => Int(size))) == blocks
      } else {
        expect places_in(window, sizes.map(size => Int(size))) fails PastEnd { length }
      }
    }
  }
}
