// Why what a Writer writes is what a Reader reads.

part of trace_file

// Whether the reader's predictor is the same as the writer's. A reader makes its own when it's
// first needed.
spec fn are_in_step(writer: Writer, reader: Reader) -> Bool {
  match writer.encoding {
    some(encoding) =>
      encoding.coder.is_in_step(reader.decoding.map(it => it.coder) else Coder.new())
    none => true
  }
}

// A file's writer and its reader start in step. Nothing calls this. It's here for its claim.
pub fn start_in_step(format: Format) -> ProofOnly<Bool> {
  claim result

  writer = Writer.start(format, _ => {})
  proof_only(are_in_step(writer, Reader.new()))
}

// In either format, a block that's written is accepted and gives back its records, and the two
// sides are still in step. Nothing calls this. It's here for its claim.
pub fn block_is_read_back(edit writer: Writer, edit reader: Reader, records: Records) -> Bool {
  proved require are_in_step(writer, reader)
  claim succeeds and result and are_in_step(writer, reader)

  var chain = copy writer.chain, block = List<u8>(), batch = Batch.new(), restored = List<u8>()
  writer.add_block(records, piece => block.extend(piece))

  batch.grow_to(block.size)
  batch.room(0, block.size).copy_from(block)
  header = chain.open(block[..header_size])
  batch.keep(header.block_size())
  batch.list_block(header)
  reader.each_block(batch, found => restored.extend(found.bytes))
  restored == records.bytes and batch.size == block.size and chain == writer.chain
}
