// Why the code that reads a file refuses a block that has changed.

part of trace_input

// Wherever a block comes in a batch, the batch is refused if one byte of the block's header or
// payload isn't what was written. Nothing calls this. It's here for its claim.
pub fn refuses_change(
  edit splitter: Splitter,
  input: Input,
  edit reader: Reader,
  edit batch: Batch,
  index: Size,
  change: framing.Change,
) {
  require batch.size == 0, not splitter.has_ended
  proved require splitter.offset == splitter.position.used()

  spec start = old splitter.chain
  claim if succeeds and index < batch.headers.size {
    start.first_blocks(batch.bytes, index) is some(before)
      and not framing.begins_with_change(batch.bytes[before.size..], before.chain, change)
  }

  splitter.fill(input, edit batch)
  reader.each_block(batch, _ => {})

  proof if index < batch.headers.size {
    framing.fewer_blocks(start, batch.bytes, index + 1, batch.headers.size)
    framing.fewer_blocks(start, batch.bytes, index, batch.headers.size)
    prove batch.is_intact(index)
    if start.first_blocks(batch.bytes, index) is some(before) {
      framing.change_shows(batch.bytes[before.size..], before.chain, change)
    }
  }
}
