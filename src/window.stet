// Cuts a window out of a trace, a block at a time.

must only panic explicitly

import cli
import ./access { record_size }
import ./framing { Records }

part proofs/window

// The comments on these fields are the command line's help.
pub data Window {
  skip: Size = 0,       // how many accesses to leave out first
  count: Size? = none,  // how many to write after those (all the rest by default)
}

pub Window is cli.Cli

// The window reaches past the last access of a trace that has `length` of them.
pub data PastEnd { length: Int }

pub PastEnd is Shown {
  fn text(self) -> LogLine {
    "the window reaches past the end of the trace, which has {@length} accesses"
  }
}

// `seen` counts the trace's accesses so far, whether or not they're in the window.
pub type Cutter { window: Window, seen: Int where 0 <= it = 0 }

pub fn Cutter.new(window: Window) -> Cutter { Cutter { window } }

// Returns the part of the trace's next block that's in the window, if any of it is.
pub fn Cutter.cut(edit self, block: Records) -> Records? {
  // It's just what the window gains by this block.
  claim every earlier: List<u8> {
    if earlier.size == old @seen * record_size {
      @window.part_of(earlier + block.bytes) == @window.part_of(earlier) + bytes_of(result)
    }
  }

  start = @seen
  @seen = start.checked_add(block.count()) else panic("no trace has 2^63 accesses")

  first = max(start, @window.skip)
  end = if @window.count is some(count) { min(@seen, @window.skip + count) } else { @seen }
  if first >= end { return none }
  Records { bytes: block.bytes[(first - start) * record_size..(end - start) * record_size] }
}

// Whether the window ends among the blocks so far.
pub fn Cutter.is_done(self) -> Bool {
  @window.count is some(count) and @seen >= @window.skip + count
}

// Fails unless the trace, which has now ended, had all of the window.
pub fn Cutter.finish(self) {
  if @seen < @window.skip + (@window.count else 0) { fail PastEnd { length: @seen } }
}
