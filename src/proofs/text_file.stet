// Why a dump gives back its records however it arrives, and why no shorter part of it does.

part of text_file

// ## What a dump is

spec fn lines_of(records: [u8]) -> [u8] {
  decreases records.size

  last = records.size - record_size
  if last < 0 { return [] }
  lines_of(records[..last]) + lines.line_of(access.load(records[last..], 0)) + ['\n']
}

spec fn closing_of(records: [u8]) -> [u8] {
  "# end, ".bytes
    + signed_decimal(records.size / record_size)
    + " accesses, checksum ".bytes
    + crc.crc64_of(0, records).hex(16).bytes
}

spec fn dump_of(records: [u8]) -> [u8] {
  heading.bytes + ['\n'] + lines_of(records) + closing_of(records) + ['\n']
}

// Whether this is a comment or a blank line, without its line feed, that can go above a dump.
spec fn is_label(bytes: [u8]) -> Bool {
  line = content(bytes)
  first = line.skip(0, ascii_set(" \t"))
  (first == line.size or line[first] == '#')
    and not bytes.has('\n')
    and line.size <= max_line_size
    and line != heading.bytes
}

spec fn labeled(labels: [List<u8>], text: [u8]) -> [u8] {
  decreases labels.size

  if labels.size == 0 { text } else { labels[0] + ['\n'] + labeled(labels[1..], text) }
}

// ## What a text means

// What some text has come to: its records so far, and the start of its last line.
spec data Progress { stage: Stage, records: List<u8>, partial: List<u8> }

spec fn at_start() -> Progress { Progress { stage: :undecided, records: [], partial: [] } }

spec fn Reader.progress(self) -> Progress {
  Progress {
    stage: @stage,
    records: @passed_on + @block[..@count * record_size],
    partial: @partial,
  }
}

spec fn record_of(next: Access) -> [u8] { next.instruction.le_bytes() + next.address.le_bytes() }

spec fn content(line: [u8]) -> [u8] {
  if line.size > 0 and line[line.size - 1] == '\r' { line[..line.size - 1] } else { line }
}

// This and `after` are none if the text is refused.
spec fn Progress.after_line(self, bytes: [u8]) -> Progress? {
  line = content(bytes)
  if line.size > max_line_size { return none }

  found = lines.parse(line) catch _ { return none }
  stage: Stage = match @stage {
    :undecided if line == heading.bytes => :open_dump
    :undecided if found is not none => :no_heading
    else => @stage
  }

  if found is some(next) {
    return Progress { stage, records: @records + record_of(next), partial: [] }
  }

  is_closing = stage is :open_dump and line.starts_with(closing_prefix.bytes)
  if is_closing and line != closing_of(@records) { return none }
  Progress { stage: if is_closing { :closed_dump } else { stage }, records: @records, partial: [] }
}

spec fn Progress.after(self, bytes: [u8]) -> Progress? {
  decreases bytes.size

  if bytes.size == 0 { return self }
  if @stage is :closed_dump { return none }

  if bytes.find('\n') is some(end) {
    next = try @after_line(@partial + bytes[..end])
    return next.after(bytes[end + 1..])
  }

  if content(@partial + bytes).size > max_line_size { return none }
  Progress { ..self, partial: @partial + bytes }
}

spec fn Progress.may_end(self) -> Bool {
  @partial.size == 0 and (@stage is :closed_dump or @stage is not :open_dump and @records.size > 0)
}

// The records that importing this text gives, if it's accepted.
spec fn imported(text: [u8]) -> [u8]? {
  end = try at_start().after(text)
  if end.may_end() { end.records } else { none }
}

// It makes no difference where a text is split.
proof fn pieces_add_up(start: Progress, first: [u8], second: [u8]) {
  decreases first.size
  claim start.after(first + second)
    == if start.after(first) is some(middle) { middle.after(second) } else { none }

  if first.size > 0 and second.size > 0 and start.stage is not :closed_dump {
    both = first + second
    if first.find('\n') is some(end) {
      prove both.find('\n') == end,
        both[..end] == first[..end],
        both[end + 1..] == first[end + 1..] + second
      if start.after_line(start.partial + first[..end]) is some(next) {
        pieces_add_up(next, first[end + 1..], second)
      }
    } else if second.find('\n') is some(end) {
      // The line that `first` leaves unfinished ends in `second`.
      prove both.find('\n') == first.size + end, both[first.size + end + 1..] == second[end + 1..]
    }
  }
}

// ## A dump is imported

proof fn one_line(start: Progress, line: [u8]) {
  require start.partial.size == 0, start.stage is not :closed_dump, not line.has('\n')
  claim start.after(line + ['\n']) == start.after_line(line)
}

proof fn lines_are_read(records: [u8]) {
  require records.size % record_size == 0
  decreases records.size
  claim at_start().after(heading.bytes + ['\n'] + lines_of(records))
    == Progress { stage: :open_dump, records, partial: [] }

  if records.size == 0 {
    one_line(at_start(), heading.bytes)
  } else {
    last = records.size - record_size
    (earlier, next) = (records[..last], access.load(records[last..], 0))
    (text, line) = (heading.bytes + ['\n'] + lines_of(earlier), lines.line_of(next))
    lines_are_read(earlier)
    lines.line_is_read_back(next)
    one_line(Progress { stage: :open_dump, records: earlier, partial: [] }, line)
    pieces_add_up(at_start(), text, line + ['\n'])
    prove earlier + record_of(next) == records
    prove heading.bytes + ['\n'] + lines_of(records) == text + (line + ['\n'])
  }
}

proof fn dump_is_imported(records: [u8]) {
  require records.size % record_size == 0, records.size < 1 << 63
  claim at_start().after(dump_of(records)) == Progress { stage: :closed_dump, records, partial: [] }

  (text, line) = (heading.bytes + ['\n'] + lines_of(records), closing_of(records))
  lines_are_read(records)
  number_reads_back(records.size / record_size, 0)
  prove line.size <= 100, line.starts_with(closing_prefix.bytes), content(line) == line
  prove not line.has('\n'), lines.parse(line) is none
  one_line(Progress { stage: :open_dump, records, partial: [] }, line)
  pieces_add_up(at_start(), text, line + ['\n'])
}

proof fn labels_are_skipped(labels: [List<u8>], text: [u8]) {
  require every label in labels { is_label(label) }
  decreases labels.size
  claim at_start().after(labeled(labels, text)) == at_start().after(text)

  if labels.size > 0 {
    labels_are_skipped(labels[1..], text)
    one_line(at_start(), labels[0])
    pieces_add_up(at_start(), labels[0] + ['\n'], labeled(labels[1..], text))
  }
}

// ## A part of a dump isn't

proof fn never_becomes_dump(start: Progress, bytes: [u8]) {
  require start.stage is :no_heading
  decreases bytes.size
  claim if start.after(bytes) is some(end) { end.stage is :no_heading }

  if bytes.find('\n') is some(end)
      and start.after_line(start.partial + bytes[..end]) is some(next) {
    never_becomes_dump(next, bytes[end + 1..])
  }
}

proof fn undecided_has_no_records(start: Progress, bytes: [u8]) {
  decreases bytes.size
  claim if start.after(bytes) is some(end) and end.stage is :undecided {
    start.stage is :undecided and end.records == start.records
  }

  if bytes.find('\n') is some(end)
      and start.after_line(start.partial + bytes[..end]) is some(next) {
    undecided_has_no_records(next, bytes[end + 1..])
  }
}

// With any labels above it, or none, a dump gives exactly its records, and it's refused if it's cut
// short at any byte.
pub proof fn only_whole_dump_is_imported(labels: [List<u8>], records: [u8], size: Size) {
  require records.size % record_size == 0, records.size < 1 << 63
  require every label in labels { is_label(label) }

  spec text = labeled(labels, dump_of(records))
  claim imported(text) == records
  claim if size < text.size { imported(text[..size]) is none }

  labels_are_skipped(labels, dump_of(records))
  dump_is_imported(records)
  if size < text.size {
    pieces_add_up(at_start(), text[..size], text[size..])
    undecided_has_no_records(at_start(), text[..size])
    if at_start().after(text[..size]) is some(middle) and middle.stage is :no_heading {
      never_becomes_dump(middle, text[size..])
    }
  }
}

// ## The code does those things

// A Writer writes the dump of its records, however they're cut into blocks. Nothing calls this.
// It's here for its claim.
pub fn dump_blocks(blocks: [Records]) -> List<u8> {
  claim result == dump_of(blocks.flat_map(block => block.bytes))

  var text = List<u8>()
  var writer = Writer.start(piece => text.extend(piece))
  for _index, block in blocks {
    spec done = blocks[.._index].flat_map(each => each.bytes)

    invariant writer.total.sums_up(done), text == heading.bytes + ['\n'] + lines_of(done)

    writer.add_block(block, piece => text.extend(piece))
    proof lines_add_up(done, block.bytes)
  }

  writer.finish(piece => text.extend(piece))
  text
}

proof fn lines_add_up(first: [u8], second: [u8]) {
  require second.size % record_size == 0
  decreases second.size
  claim lines_of(first + second) == lines_of(first) + lines_of(second)

  if second.size > 0 {
    last = second.size - record_size
    lines_add_up(first, second[..last])
  }
}

// A Reader passes on the records that a text means, or refuses it, however it arrives. Nothing
// calls this. It's here for its claim.
pub fn import_pieces(pieces: [List<u8>]) -> List<u8> {
  spec text = pieces.flat_map(piece => piece)
  claim if succeeds { imported(text) == result } else { imported(text) is none }

  var reader = Reader.new(), records = List<u8>()
  for _index, piece in pieces {
    spec done = pieces[.._index].flat_map(each => each)

    invariant at_start().after(done) == reader.progress(), records == reader.passed_on

    proof pieces_add_up(at_start(), done + piece, pieces[_index + 1..].flat_map(each => each))
    reader.add(piece, block => records.extend(block.bytes))
  }

  reader.finish(block => records.extend(block.bytes))
  records
}
