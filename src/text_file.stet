// Turns records into text. README.md describes the text. It works a block at a time, so that memory
// doesn't grow with the trace.

must only panic explicitly

import ./access
import ./framing { Records }
import ./lines { written_size }
import ./summary { Summary }

const heading = "# mtrace text"
const closing_prefix = "# end,"

fn closing_line(total: Summary) -> Text { "{closing_prefix} {total}" }

// Each of a Writer's calls passes the dump's next piece to `add`. `buffer` is room for a block's
// lines.
pub type Writer { total: Summary = Summary {}, buffer: List<u8> = [] }

pub fn Writer.start<E>(add: fn([u8]) fails E) -> Writer {
  add("{heading}\n")
  Writer {}
}

pub fn Writer.add_block<E>(edit self, records: Records, add: fn([u8]) fails E) {
  size = records.count() * written_size
  @buffer.grow_to(size, 0)
  edit text = @buffer[..size]
  for index in 0..records.count() {
    lines.write(
      access.load(records.bytes, index),
      edit text[index * written_size..][..written_size],
    )
  }

  @total = @total.after(records.bytes)
  add(text)
}

// Marks the end. Until then, the output can't be imported.
pub fn Writer.finish<E>(self, add: fn([u8]) fails E) { add("{closing_line(@total)}\n") }
