// Why a window has exactly the accesses at its places, wherever the trace's blocks begin and end.

part of window

// As much of the window as these records, which begin a trace, have.
spec fn Window.part_of(self, records: [u8]) -> [u8] {
  rest = records[min(@skip * record_size, records.size)..]
  if @count is some(count) { rest[..min(count * record_size, rest.size)] } else { rest }
}

spec fn bytes_of(block: Records?) -> [u8] {
  if block is some(records) { records.bytes } else { [] }
}

// Cuts a window out of a whole trace. Nothing calls this. It's here for its claims.
pub fn cut_blocks(window: Window, blocks: [Records]) -> List<u8> {
  spec records = blocks.flat_map(block => block.bytes)
  spec length = records.size / record_size
  spec wanted = window.count else length - window.skip

  // It fails just if the window reaches past the last access, and then gives the trace's length.
  claim fails == (window.skip > length or window.skip + wanted > length)
  claim if fails PastEnd(past) { past.length == length }

  // Otherwise it has the records at those places.
  claim if succeeds {
    result == records[window.skip * record_size..(window.skip + wanted) * record_size]
  }

  // A sample is never short, and without options nothing is left out.
  claim if succeeds and window.count is some(count) { result.size == count * record_size }
  claim if window == Window {} { succeeds and result == records }

  var cutter = Cutter.new(window), kept = List<u8>()
  for _index, block in blocks {
    spec done = blocks[.._index].flat_map(each => each.bytes)

    invariant cutter.window == window, done.size == cutter.seen * record_size
    invariant kept == window.part_of(done)

    if cutter.cut(block) is some(part) { kept.extend(part.bytes) }
  }

  cutter.finish()
  kept
}
