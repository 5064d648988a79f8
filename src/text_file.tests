import ./access { Access }
import ./plain_text { Style, closing_line_of, styled }
import ./samples { Small, generated, records_of }

// The blocks that a text gives, if it arrives in pieces of this size.
fn blocks_in(text: [u8], piece_size: Size = 1 << 20) -> List<List<u8>> {
  var reader = Reader.new(), blocks = List<List<u8>>()
  for piece in text.chunks(piece_size) {
    reader.add(piece, records => blocks.push(copy records.bytes))
  }

  reader.finish(records => blocks.push(copy records.bytes))
  blocks
}

fn written(blocks: [[u8]]) -> List<u8> {
  var text = List<u8>()
  var writer = Writer.start(piece => text.extend(piece))
  for bytes in blocks {
    writer.add_block(Records { bytes }, piece => text.extend(piece))
  }

  writer.finish(piece => text.extend(piece))
  text
}

const one_access = [Access { instruction: 4, address: 8 }]

test "a dump gives its records back, in blocks that are full but for the last" {
  count = each(0, 1, max_count - 1, max_count, max_count + 1, 2 * max_count)
  records = generated(:random, 1, count)
  text = written(records.chunks(5000 * record_size).list())
  expect blocks_in(text, each(19, 1 << 16, 1 << 20))
    == records.chunks(max_count * record_size).map(block => copy block)
}

test "a dump that's cut short at any byte is refused" {
  labels = each("", "# run 7\n", "\n \t\n # a\n{closing_line_of([])}\n")
  dump = plain_text.dump_of(each(one_access[..0], one_access[..]))
  text = "{labels}{dump}".replace("\n", each("\n", "\r\n"))
  piece_size = each(1, 1000)
  expect blocks_in(text, piece_size).size <= 1
  for size in 0..text.size {
    expect blocks_in(text[..size], piece_size) fails BadText { .. }
  }
}

test "a dump's closing line has to be there, be exact and be last" {
  (start, closing) = ("{heading}\n4 R 8\n", closing_line_of(one_access))
  expect blocks_in("{start}\n# end\n {closing}x\n{closing}\n") == [records_of(one_access)]
  expect blocks_in("{start}{each("", " {closing}\n", "# End{closing[5..]}\n")}") fails BadText {
    flaw: :no_closing_line,
    line: none,
  }

  for wrong in ["# end,", "{closing} ", closing.replace(" 1 ", " 01 "), closing_line_of([])] {
    expect blocks_in("{start}{wrong}\n{closing}\n") fails BadText {
      flaw: :wrong_closing_line,
      line: 3,
    }
  }

  expect blocks_in(
    "{start}{closing}\n{each("\n", " ", "#\n", "4 R 8\n", "{closing}\n")}"
  ) fails BadText { flaw: :after_closing_line, line: 4 }
}

test "unless a line is exactly the heading, a text only needs an access" {
  start = each("", "\n#\n", " {heading}\n", "{heading} \n", "{heading}\r\r\n")
  expect blocks_in("{start}# end, 9\n4 R 8\n") == [records_of(one_access)]
  expect blocks_in(start) fails BadText { flaw: :no_accesses, line: none }
  expect blocks_in("{start}{closing_line_of([])}\n") fails BadText {
    flaw: :no_accesses,
    line: none,
  }
}

test "a text with no heading may end just as a block does" {
  expect blocks_in("0 R 0\n".repeat(max_count)) == [List.filled(max_count * record_size, u8(0))]
}

test "any line may have 4096 bytes before its ending, and no more" {
  (start, fill) = each(("0 R ", "0"), ("#", "x"), ("", " "))
  (ending, piece_size) = (each("\n", "\r\n"), each(1, 4102, 4103, 1 << 20))
  longest = "4 R 8\n{start}{fill.repeat(4096 - start.size)}"
  expect blocks_in("{longest}{ending}", piece_size).size == 1
  expect blocks_in("{longest}{fill}{ending}", piece_size) fails BadText { flaw: :too_long, line: 2 }
  expect blocks_in("{longest}\r\r\n", piece_size) fails BadText { flaw: :too_long, line: 2 }
  expect blocks_in("{longest}\r", piece_size) fails BadText { flaw: :no_line_feed, line: 2 }
}

// `closing` is the right closing line for the accesses so far.
type Line = access(Access, Style) | heading | closing | blank | comment(List<u8>) | noise(List<u8>)

table Label | text: Str {
  empty     | "\n"
  blank     | " \t\r\n"
  comment   | "\t# run 7\n"
  closing   | "# end, 0 accesses, checksum 0000000000000000\n"
}

fn text_of(
  labels: [Label],
  has_heading: Bool,
  all_lines: [(Line, Bool)],
  is_closed: Bool,
) -> List<u8> {
  var text = List<u8>(), accesses = List<Access>()
  for label in labels { text.extend(label.text) }
  if has_heading { text.extend("{heading}\n") }
  for (line, has_return) in all_lines {
    match line {
      :access(next, style) => {
        accesses.push(next)
        text.extend(styled(next, style))
      }
      :heading => text.extend(heading)
      :closing => text.extend(closing_line_of(accesses))
      :blank => {}
      :comment(bytes) => text.extend(concat(["#", bytes]))
      :noise(bytes) => text.extend(bytes)
    }

    text.extend(if has_return { "\r\n" } else { "\n" })
  }

  if is_closed { text.extend("{closing_line_of(accesses)}\n") }
  text
}

test "however a text arrives, it gets the plain version's verdict" (
  labels: List<Label>,
  has_heading: Bool,
  all_lines: List<(Line, Bool)>,
  is_closed: Bool,
  missing: Small,
  piece_size: u8,
) {
  whole = text_of(labels, has_heading, all_lines, is_closed)
  for text in [whole[..], whole[..max(whole.size - missing, 0)]] {
    match plain_text.verdict_on(text) {
      :imported(accesses) =>
        expect blocks_in(text, 1 + Int(piece_size)).flatten() == records_of(accesses)
      :refused(line) => {
        refusal: BadText? = {
          _ = blocks_in(text, 1 + Int(piece_size))
          none
        } catch e {
          some(e)
        }

        expect refusal is some(bad) and bad.line == line
      }
    }
  }
}
