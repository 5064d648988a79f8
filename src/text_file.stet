// Turns records into text, and text into records. README.md describes the text. It works a block at
// a time, so that memory doesn't grow with the trace.

must only panic explicitly

import crc
import ./access { Access, record_size }
import ./damage { BadText, Flaw }
import ./framing { Count, Records, max_count }
import ./lines { written_size }
import ./summary { Summary }

part proofs/text_file

const heading = "# mtrace text"
const closing_prefix = "# end,"

// This leaves out the line's ending.
const max_line_size = 4096

fn closing_line(total: Summary) -> Text {
  claim every records: List<u8> {
    if total.sums_up(records) { result.bytes == closing_of(records) }
  }

  "{closing_prefix} {total}"
}

// Each of a Writer's calls passes the dump's next piece to `add`. `buffer` is room for a block's
// lines.
pub type Writer { total: Summary = Summary {}, buffer: List<u8> = [] }

pub fn Writer.start<E>(add: fn([u8]) fails E) -> Writer {
  add("{heading}\n")
  Writer {}
}

pub fn Writer.add_block<E>(edit self, records: Records, add: fn([u8]) fails E) {
  size = records.count() * written_size
  @buffer.grow_to(size, 0)
  edit text = @buffer[..size]
  for index in 0..records.count() {
    invariant text[..index * written_size] == lines_of(records.bytes[..index * record_size])

    lines.write(
      access.load(records.bytes, index),
      edit text[index * written_size..][..written_size],
    )
  }

  @total = @total.after(records.bytes)
  add(text)
}

// Marks the end. Until then, the output can't be imported.
pub fn Writer.finish<E>(self, add: fn([u8]) fails E) { add("{closing_line(@total)}\n") }

// What the lines so far have shown the text to be. Comments and blank lines leave it undecided.
type Stage = undecided | no_heading | open_dump | closed_dump

// `partial` is the start of a line whose end is yet to come. `block` has `count` records that are
// yet to be passed on, and `total` sums up those that have been. The claims call
// those `passed_on`.
pub type Reader {
  stage: Stage = :undecided,
  line_number: Int = 1,
  partial: List<u8> = [],
  block: Box<[u8; max_count * record_size]> = Box.of([u8(0); max_count * record_size]),
  count: Count = 0,
  total: Summary = Summary {},
  passed_on: ProofOnly<List<u8>> = proof_only([]),
}
  claim @count < max_count, @total.sums_up(@passed_on)
  // No text can make it keep more than a line and its carriage return.
  claim @partial.size <= max_line_size + 1
  claim if @stage is :closed_dump { @count == 0 }

pub fn Reader.new() -> Reader { Reader {} }

// Reads the text's next bytes, and passes on each block that they complete.
pub fn Reader.add<E>(edit self, bytes: [u8], visit: fn(Records) fails E) {
  claim if succeeds { (old self).progress().after(bytes) == @progress() }
  claim if fails BadText(_) { (old self).progress().after(bytes) is none }

  var rest = bytes
  while not rest.is_empty() {
    invariant @progress().after(rest) == (old self).progress().after(bytes)

    if @stage is :closed_dump { fail @refusal(:after_closing_line) }

    end = rest.find('\n') else return @keep(rest)
    if @partial.is_empty() {
      @read_line(rest[..end], visit)
    } else {
      @read_line(replace(edit @partial, []) + rest[..end], visit)
    }

    rest = rest[end + 1..]
  }
}

// Keeps these bytes until their line ends, unless it's already too long.
fn Reader.keep(edit self, bytes: [u8]) {
  partial = replace(edit @partial, []) + bytes
  if without_return(partial).size > max_line_size { fail @refusal(:too_long) }
  @partial = partial
}

// Passes on the last block, if the text may end here.
pub fn Reader.finish<E>(edit self, visit: fn(Records) fails E) {
  claim if succeeds {
    (old self).progress().may_end() and @passed_on == (old self).progress().records
  }

  claim if fails BadText(_) { not (old self).progress().may_end() }

  if not @partial.is_empty() { fail @refusal(:no_line_feed) }

  match @stage {
    :closed_dump => {}
    :open_dump => fail BadText { flaw: :no_closing_line, line: none }
    :undecided | :no_heading => {
      if @count == 0 and @total.count == 0 { fail BadText { flaw: :no_accesses, line: none } }
      @pass_on(@count, visit)
    }
  }
}

fn Reader.refusal(self, flaw: Flaw) -> BadText { BadText { flaw, line: @line_number } }

fn without_return(line: [u8]) -> [u8] { line.strip_suffix("\r") else line }

// Reads all of a line that comes before its line feed.
fn Reader.read_line<E>(edit self, bytes: [u8], visit: fn(Records) fails E) {
  proved require @partial.is_empty(), @stage is not :closed_dump
  claim if succeeds { (old self).progress().after_line(bytes) == @progress() }
  claim if fails BadText(_) { (old self).progress().after_line(bytes) is none }

  line = without_return(bytes)
  if line.size > max_line_size { fail @refusal(:too_long) }

  if @stage is :undecided and line == heading.bytes { @stage = :open_dump }

  found = lines.parse(line) catch flaw { fail @refusal(flaw) }
  if found is some(next) {
    if @stage is :undecided { @stage = :no_heading }
    next.store(edit @block[..], @count)
    if @count + 1 < max_count { @count += 1 } else { @pass_on(max_count, visit) }
  } else if @stage is :open_dump and line.starts_with(closing_prefix) {
    if line != closing_line(@total.after(@block[..@count * record_size])).bytes {
      fail @refusal(:wrong_closing_line)
    }

    @pass_on(@count, visit)
    @stage = :closed_dump
  }

  @line_number += 1
}

// Passes on the first `count` records as a block, unless there are none, and begins the next.
fn Reader.pass_on<E>(edit self, count: Count, visit: fn(Records) fails E) {
  if count == 0 { return }

  bytes = @block[..count * record_size]
  @total = @total.after(bytes)
  @count = 0
  @passed_on = proof_only(@passed_on + bytes)
  visit(Records { bytes })
}
