import ./samples { Step, accesses_of, records_of }

// A batch of blocks that have these records, as a Writer writes them.
fn batch_of(format: Format, blocks: [List<u8>]) -> Batch {
  var writer = Writer.start(format, _ => {}), chain = Chain.new(format), batch = Batch.new()
  for bytes in blocks {
    var block = List<u8>()
    writer.add_block(Records { bytes }, piece => block.extend(piece))
    batch.add(block)
    batch.list_block(chain.open(block[..header_size]))
  }

  batch
}

type FewSteps = List<Step> where it.size <= 8
type FewBlocks = List<FewSteps> where it.size <= 8

// Whatever is passed on gets new checksums, so a pipe's reader would take it for sound.
test "only the blocks before a changed one are passed on" (
  format: Format,
  steps: FewBlocks,
  block: u8,
  byte: u16,
) {
  blocks = steps.map(each => records_of(accesses_of(each))).filter(records => records.size > 0)
  if blocks.is_empty() { return }

  var batch = batch_of(format, blocks), reader = Reader.new(), passed_on = List<List<u8>>()
  changed = Int(block) % blocks.size
  start = batch.headers[..changed].sum(header => header.block_size())
  at = start + header_size + Int(byte) % Int(batch.headers[changed].payload_size)
  batch.room(at, at + 1)[0] ^= 1

  expect reader.each_block(batch, records => passed_on.push(copy records.bytes)) fails Damaged {
    problem: :payload_checksum,
    offset: signature_size + start,
  }

  expect passed_on == blocks[..changed]
}
