// These tests run the real main on a simulated machine. They go by subject, and a helper that
// only one subject needs stands with it.
import crc
import server/scenarios {
  CommandResult, check_all_or_nothing, read_file_bytes, run_command, write_file,
}
import sim
import ./access { Access, record_size }
import ./framing { Format, Records, header_size, max_count, signature_size }
import ./plain_text { dump_of }
import ./samples { Step, accesses_of, generated, records_of }
import ./trace_file

// ## Shared helpers

fn with_tool(scene: fn()) { scenarios.run(main, autostart: false, scene) }

// A trace file that has a block for each of these lists of records, but for any that's empty.
fn file_of(format: Format, blocks: [List<u8>]) -> List<u8> {
  var file = List<u8>()
  var writer = trace_file.Writer.start(format, piece => file.extend(piece))
  for bytes in blocks {
    if bytes.size > 0 {
      writer.add_block(Records { bytes }, piece => file.extend(piece))
    }
  }

  writer.finish(piece => file.extend(piece))
  file
}

fn with_byte(file: [u8], at: Size, byte: u8) -> List<u8> {
  var changed = copy file
  changed[at] = byte
  changed
}

fn refusal(reason: Str) -> CommandResult {
  CommandResult { exit_code: 1, stderr: "mtrace: the input is refused: {reason}\n" }
}

fn past_end(length: Int) -> CommandResult {
  CommandResult {
    exit_code: 2,
    stderr: "mtrace: the window reaches past the end of the trace, which has {length} accesses\n",
  }
}

const six_accesses = List.filled_by(6, place => Access { instruction: 4, address: u64(8 * place) })

// The records of blocks that have the accesses at these places among those six.
fn blocks_at(places: [List<Int>]) -> List<List<u8>> {
  places.map(block => records_of(block.map(place => six_accesses[place])))
}

const six_blocks = blocks_at([[0, 1, 2], [3], [4, 5]])

// Between them, these fill batches with many blocks, with two, and with one and a part.
const uneven_counts: List<Int> =
  List.filled(700, 1) + [max_count, max_count, max_count, 9000, max_count, 1, max_count - 1, 2]

fn uneven_blocks(workload: Workload) -> List<List<u8>> {
  records = generated(workload, 1, uneven_counts.sum())
  var at = 0
  uneven_counts.map(count => {
    at += count * record_size
    copy records[at - count * record_size..at]
  })
}

const example_accesses = [
  Access { instruction: 0x40_0000, address: 0x5500_1002_8fc0 },
  Access { instruction: 0x40_000d, address: 0x5500_4002_dc80 },
]

const example_dump = """
  # mtrace text
  00400000 R 0000550010028fc0
  0040000c W 000055004002dc80
  # end, 2 accesses, checksum 3c5416162e2c2eb4

  """

// ## The command line

test "a wrong command line exits with 2, and a missing file with 3" with scenarios {
  with_tool(() => {
    expect run_command("").exit_code == 2
    expect run_command("check").exit_code == 2
    expect run_command("generate a -n -1").exit_code == 2
    expect run_command("generate a -w naps").exit_code == 2
    expect run_command("check x")
      == CommandResult { exit_code: 3, stderr: "mtrace: \"x\": no such file or folder\n" }
  })
}

test "a window's numbers are written as for generate" with scenarios {
  (command, option) = (each("restore", "dump"), each("--skip", "--count"))
  with_tool(() => {
    write_file("in", file_of(:compressed, six_blocks))
    for number in ["0", "3", "+3", "003"] {
      expect run_command("generate out -n {number}") == CommandResult {}
      expect run_command("{command} in out {option} {number}") == CommandResult {}
    }

    for number in ["", "-1", "1.5", "0x1", "1e0", "1k", "all", "{(1 << 56) + 1}", "9".repeat(20)] {
      expect run_command("generate out -n {number}").exit_code == 2
      result = run_command("{command} in out {option} {number}")
      expect result.exit_code == 2 and result.stderr.contains(option)
    }
  })
}

test "the other commands don't take a window" with scenarios {
  command = each("generate out -n 1", "compress raw out", "check raw", "import text out")
  with_tool(() => {
    write_file("raw", file_of(:raw, six_blocks))
    write_file("text", example_dump)
    expect run_command(command).exit_code == 0
    expect run_command("{command} --skip 0").exit_code == 2
    expect run_command("{command} --count 1").exit_code == 2
  })
}

test "runs that are refused write no file, and leave a generated trace as it was" with scenarios {
  with_tool(() => {
    expect run_command("generate t.raw -n 20000 -w chases --seed 7") == CommandResult {}
    expect run_command("compress t.raw ./t.raw")
      == CommandResult { exit_code: 2, stderr: "mtrace: the output would replace the input\n" }
    expect run_command("restore t.raw back.raw")
      == CommandResult { exit_code: 2, stderr: "mtrace: the input is already a raw trace\n" }
    expect run_command("dump t.raw - --skip 20001 --count 0")
      == CommandResult { ..past_end(20000), stdout: "# mtrace text\n" }
    expect run_command("check -", input: "MTRACE1C") == refusal("it's cut short (at byte 8)")
    expect run_command("restore missing.mtz t.raw")
      == CommandResult { exit_code: 3, stderr: "mtrace: \"missing.mtz\": no such file or folder\n" }
    expect run_command("import - t.mtz", input: "{example_dump}\n".replace("\n", "\r\n"))
      == refusal("line 5: nothing may follow a dump's closing line")

    expect read_file_bytes("back.raw") is none and read_file_bytes("t.mtz") is none
    expect run_command("check t.raw")
      == CommandResult { stdout: "raw trace, 20000 accesses, checksum fa5e3cc68f9a6a0e\n" }
  })
}

// ## Generating and checking

test "generate writes the processor's trace for the workload and the seed" with scenarios {
  (workload, seed) = (each(Workload.all), each(0, 7, u64.max_value()))
  with_tool(() => {
    expect run_command("generate raw -w {workload} --seed {seed} -n 50") == CommandResult {}
    expect read_file_bytes("raw") == file_of(:raw, [generated(workload, seed, 50)])
  })
}

test "generate writes exactly the accesses that were asked for" with scenarios {
  count = each(0, 1, max_count, max_count + 1)
  with_tool(() => {
    expect run_command("generate raw -w sweeps -n {count}") == CommandResult {}
    expect run_command("check raw").stdout.starts_with("raw trace, {count} accesses,")
  })
}

test "check counts the accesses, and its checksum ignores how they're cut into blocks"
    with scenarios {
  (first, second) = ("first record".bytes, "other record".bytes)
  checksum = crc.crc64(0, concat([first, second])).hex(16)
  expected = CommandResult { stdout: "raw trace, 2 accesses, checksum {checksum}\n" }
  with_tool(() => {
    expect run_command("check -", input: file_of(:raw, [first, second])) == expected
    expect run_command("check -", input: file_of(:raw, [concat([first, second])])) == expected
    expect run_command("check -", input: file_of(:raw, [])).stdout
      == "raw trace, 0 accesses, checksum 0000000000000000\n"
  })
}

// ## Compressing and restoring

test "each workload is restored byte for byte, and checks the same in both formats" with scenarios {
  workload = each(Workload.all)
  with_tool(() => {
    expect run_command("generate raw -w {workload} -n {max_count + 100}") == CommandResult {}
    expect run_command("compress raw small") == CommandResult {}
    expect run_command("restore small back") == CommandResult {}
    expect read_file_bytes("back") == read_file_bytes("raw")
    expect run_command("check small").stdout
      == run_command("check raw").stdout.replace("raw", "compressed")
  })
}

test "any trace is restored, even an empty one" (blocks: List<List<Step>>) with scenarios {
  raw = file_of(:raw, blocks.map(steps => records_of(accesses_of(steps))))
  with_tool(() => {
    expect run_command("compress - small", input: raw) == CommandResult {}
    expect run_command("restore small back") == CommandResult {}
    expect read_file_bytes("back") == raw
  })
}

test "blocks of any sizes are restored, from a file or from standard input" with scenarios {
  blocks = uneven_blocks(each(:loops, :random))
  (raw, small) = (file_of(:raw, blocks), file_of(:compressed, blocks))
  name = each("in", "-")
  with_tool(() => {
    for (command, from, to) in [("compress", raw[..], small[..]), ("restore", small[..], raw[..])] {
      write_file("in", from)
      expect run_command("{command} {name} out", input: from) == CommandResult {}
      expect read_file_bytes("out") == copy to
    }
  })
}

// ## Files from earlier builds

// An earlier build saved these files, and printed their summaries. Never make them again, since
// users have such files too. odd.mtz has stored blocks, uneven ones, every kind of code, and enough
// instructions and addresses to collide in each of the predictor's tables.
const saved = embed "saved/"

test "files that an earlier build saved still open" with scenarios {
  (name, summary) = each(
    ("empty.mtz", "compressed trace, 0 accesses, checksum 0000000000000000"),
    ("loops.mtz", "compressed trace, 40000 accesses, checksum ffc54a96fa5dabcd"),
    ("odd.mtz", "compressed trace, 16368 accesses, checksum c8bddfc1b8b13497"),
    ("sweeps.mtz", "compressed trace, 100000 accesses, checksum 12d0398fc1c1a575"),
    ("short.raw", "raw trace, 24 accesses, checksum c0ceeeee0b7f01d8"),
  )

  with_tool(() => {
    for (saved_name, bytes) in saved { write_file(saved_name, bytes) }
    expect run_command("check {name}") == CommandResult { stdout: "{summary}\n" }
  })
}

// A raw trace with full blocks is too large to keep, so this has the CRC-32 of the earlier build's.
test "a saved file is restored to an earlier build's raw file, which still opens" with scenarios {
  with_tool(() => {
    for (name, bytes) in saved { write_file(name, bytes) }
    expect run_command("restore loops.mtz raw") == CommandResult {}
    expect read_file_bytes("raw").map(raw => crc.crc32(0, raw)) == 0x1045_5551
    expect run_command("check raw").stdout
      == "raw trace, 40000 accesses, checksum ffc54a96fa5dabcd\n"
  })
}

// ## Damaged traces

test "a refusal says what's wrong, and where" with scenarios {
  file = file_of(:raw, ["first record".bytes])
  with_tool(() => {
    expect run_command("check -", input: "") == refusal("it doesn't begin like a trace (at byte 0)")
    expect run_command("check -", input: file[..36]) == refusal("it's cut short (at byte 36)")
    expect run_command("check -", input: with_byte(file, 8, 2))
      == refusal("a block's header doesn't match its checksum (at byte 8)")
    expect run_command("check -", input: with_byte(file, 24, 0))
      == refusal("a block doesn't match its checksum (at byte 8)")
    expect run_command("check -", input: concat([file, file]))
      == refusal("there's more data after the end of the trace (at byte 52)")
  })
}

test "a file that's cut short or changed at any byte is refused" with scenarios {
  file = file_of(each(Format.all), ["first record".bytes, List.filled(60, u8(0))])
  with_tool(() => {
    expect run_command("check -", input: file).exit_code == 0
    for at, byte in file {
      expect run_command("check -", input: file[..at]).exit_code == 1
      expect run_command("check -", input: with_byte(file, at, byte ^ 0x11)).exit_code == 1
    }
  })
}

test "a block that was dropped, repeated or moved is refused" with scenarios {
  file = file_of(:raw, ["first record".bytes, "other record".bytes])
  block_size = header_size + record_size
  (signature, rest) = (file[..signature_size], file[signature_size..])
  (first, second) = (rest[..block_size], rest[block_size..2 * block_size])
  end = rest[2 * block_size..]
  with_tool(() => {
    expect run_command("check -", input: concat([signature, first, second, end])).exit_code == 0
    for blocks in [
      concat([first]),
      concat([second]),
      concat([second, first]),
      concat([first, first, second]),
    ] {
      result = run_command("check -", input: concat([signature, blocks, end]))
      expect result.exit_code == 1 and result.stderr.contains("header doesn't match")
    }
  })
}

test "a signature that's changed to the other format's is refused" with scenarios {
  file = with_byte(file_of(:raw, []), signature_size - 1, 'C')
  with_tool(() => {
    expect run_command("check -", input: file)
      == refusal("a block's header doesn't match its checksum (at byte 8)")
  })
}

test "of two damaged blocks, the refusal names the first, however far in it is" with scenarios {
  blocks = uneven_blocks(:loops)
  file = file_of(:raw, blocks)
  number = each(0, 600, 700, 701, 703, blocks.size - 1)
  offset = signature_size + blocks[..number].sum(block => header_size + block.size)
  next = offset + header_size + blocks[number].size
  damaged = with_byte(file, next, ~file[next])
  with_tool(() => {
    expect run_command("check -", input: damaged)
      == refusal("a block's header doesn't match its checksum (at byte {next})")
    expect run_command("compress - out", input: with_byte(damaged, next - 1, ~file[next - 1]))
      == refusal("a block doesn't match its checksum (at byte {offset})")
    expect run_command("compress - out", input: file[..next - 1])
      == refusal("it's cut short (at byte {offset})")
  })
}

test "a damaged input leaves the output as it was" with scenarios {
  (command, format) =
    each(("compress", Format.raw), ("restore", Format.compressed), ("dump", Format.compressed))
  file = file_of(format, [generated(:loops, 1, 50), generated(:chases, 1, 50)])
  damaged = each(copy file[..file.size - 1], with_byte(file, 99, ~file[99]), file + [0])
  with_tool(() => {
    write_file("kept", "old")
    expect run_command("{command} - kept", input: damaged).exit_code == 1
    expect read_file_bytes("kept") == copy "old".bytes
    expect run_command("{command} - new", input: damaged).exit_code == 1
    expect read_file_bytes("new") is none
  })
}

test "a damaged trace's dump has the sound blocks, and no closing line" with scenarios {
  file = file_of(each(Format.all), example_accesses.map(one => records_of([one])))
  last = file.size - header_size - 1
  (damaged, sound) =
    each((with_byte(file, last, ~file[last]), 1), (copy file[..file.size - 1], 2), (file + [0], 2))

  with_tool(() => {
    result = run_command("dump - -", input: damaged)
    expect result.exit_code == 1 and result.stdout.lines() == example_dump.lines()[..1 + sound]
  })
}

// ## Dumping

test "dump writes a heading, a line for each access and what check prints" with scenarios {
  format = each(Format.all)
  with_tool(() => {
    expect run_command("dump - -", input: file_of(format, [records_of(example_accesses)]))
      == CommandResult { stdout: example_dump }
    expect run_command("dump - -", input: file_of(format, [])).stdout
      == "# mtrace text\n# end, 0 accesses, checksum 0000000000000000\n"
    expect run_command("dump - -", input: file_of(format, ["first record".bytes])).stdout
      .contains("\n# end, 1 accesses, checksum ")
  })
}

test "any trace is dumped as the plain version dumps it" (format: Format, steps: List<List<Step>>)
    with scenarios {
  blocks = steps.map(each => accesses_of(each))
  with_tool(() => {
    write_file("trace", file_of(format, blocks.map(block => records_of(block))))
    expect run_command("dump trace text") == CommandResult {}
    expect read_file_bytes("text") == dump_of(blocks.flatten()).into_bytes()
  })
}

// ## Importing

test "importing a generated trace's dump gives what generate and compress gave" with scenarios {
  (workload, count) = each((Workload.mixed, 0), (:loops, max_count), (:random, max_count + 100))
  with_tool(() => {
    expect run_command("generate raw -w {workload} -n {count}") == CommandResult {}
    expect run_command("compress raw small") == CommandResult {}
    expect run_command("dump small text") == CommandResult {}
    expect run_command("import text back") == CommandResult {}
    expect read_file_bytes("back") == read_file_bytes("small")
    expect run_command("import text back --raw") == CommandResult {}
    expect read_file_bytes("back") == read_file_bytes("raw")
  })
}

test "another tool's text is imported" with scenarios {
  with_tool(() => {
    write_file(
      "tool.txt",
      "# from another tool\n0x400000 R 0x550010028FC0\n\n\t0000000000400004\tw  10 \r\n"
        + "  # end, 9 accesses\n0XFFFFFFFE W ffffffffffffffff\n0 r 0\n",
    )

    expect run_command("import tool.txt t.mtz") == CommandResult {}
    expect run_command("dump t.mtz -").stdout == """
      # mtrace text
      00400000 R 0000550010028fc0
      00400004 W 0000000000000010
      fffffffe W ffffffffffffffff
      00000000 R 0000000000000000
      # end, 4 accesses, checksum a805bd27a6c16342

      """
  })
}

test "a text that's shorter than a signature is imported" with scenarios {
  name = each("in", "-")
  with_tool(() => {
    write_file("in", "0 r 0\n")
    expect run_command("import {name} out", input: "0 r 0\n") == CommandResult {}
    expect read_file_bytes("out") == file_of(:compressed, [List.filled(record_size, u8(0))])
  })
}

test "a refused text leaves the output as it was, and the refusal says why" with scenarios {
  (text, reason) = each(
    ("", "it has no accesses"),
    ("0 R 0", "line 1: it doesn't end with a line feed"),
    (
      "# mtrace text\n00400000 R 0000550010028fc0\n",
      "it's a dump that's cut short, with no closing line",
    ),
    (
      example_dump.replace("dc80", "dc88"),
      "line 4: the closing line isn't the one for the accesses above it",
    ),
    (example_dump.repeat(2), "line 5: nothing may follow a dump's closing line"),
    (
      "# a comment\n400000 R 1000\n\n400005 R 1008\n400008 X 1010\n",
      "line 4: the instruction's address is odd",
    ),
    (
      "400000 R 0ffffffffffffffff\n400004 W 10000000000000000\n",
      "line 2: the address accessed doesn't fit in 64 bits",
    ),
  )

  with_tool(() => {
    expect run_command("import - t.raw --raw", input: example_dump) == CommandResult {}
    expect run_command("import - t.raw --raw", input: text) == refusal(reason)
    expect run_command("check t.raw").stdout == "raw trace, 2 accesses, checksum 3c5416162e2c2eb4\n"
    expect run_command("import - new", input: text) == refusal(reason)
    expect read_file_bytes("new") is none
  })
}

test "a dump with comments and blank lines above it is still checked" with scenarios {
  with_tool(() => {
    expect run_command("import - t.mtz", input: "# run 7\n\n# end, 9 accesses\n{example_dump}")
      == CommandResult {}
    expect run_command(
      "import - t.mtz",
      input: "# run 7\n# mtrace text\n00400000 R 0000550010028fc0\n",
    ) == refusal("it's a dump that's cut short, with no closing line")
    expect run_command("dump t.mtz -") == CommandResult { stdout: example_dump }

    lost = example_dump.replace("00400000 R 0000550010028fc0\n", "")
    write_file("lost.txt", "  # run 7\r\n\t\n{lost}")
    expect run_command("import lost.txt t.mtz")
      == refusal("line 5: the closing line isn't the one for the accesses above it")

    expect run_command("import - t.mtz", input: "# nothing ran\n{dump_of([])}") == CommandResult {}
    expect read_file_bytes("t.mtz") == file_of(:compressed, [])
  })
}

test "a heading after an access is a comment" with scenarios {
  text = """
    400000 R 10
    # mtrace text
    00400000 R 0000550010028fc0
    # end, 2 accesses, checksum 3c5416162e2c2eb4
    0040000c W 000055004002dc80

    """

  with_tool(() => {
    expect run_command("import - t.mtz", input: text) == CommandResult {}
    expect run_command("check t.mtz").stdout.starts_with("compressed trace, 3 accesses,")
  })
}

// ## A text that grows

const most_operations = 40

const input_changed = CommandResult {
  exit_code: 3,
  stderr: "mtrace: the input changed while it was being read\n",
}

fn text_of(accesses: [Access], is_dump: Bool) -> Text {
  if is_dump { return dump_of(accesses) }
  accesses.map(one => "{plain_text.line_of(one)}\n").join("")
}

// The longer text has other accesses from its first line on. So a run can only save the shorter one
// if it had read all of that before the file grew.
test "whenever a text grows, import saves all that the file held, or else nothing" with scenarios {
  set_time_limit(120s)
  count = each(0, 1, 3)
  (shorter, longer) = (six_accesses[..count], six_accesses[1..])
  is_dump = each(false, true)
  with_tool(() => {
    var was_noticed = false
    for operation in 1..=most_operations {
      write_file("live", text_of(shorter, is_dump))
      write_file("out", "old")
      (result, growth) = sim.pause_at_file_operation(
        operation,
        1m,
        () => run_command("import live out --raw"),
        _ => write_file("live", text_of(longer, is_dump)),
      )

      if operation == most_operations { expect growth is none }  // So none was left out.

      saved_file = read_file_bytes("out") else []
      if result == CommandResult {} {
        expect [shorter, longer].any(whole => saved_file == file_of(:raw, [records_of(whole)]))
      } else {
        expect saved_file == "old".bytes
        is_empty = count == 0 and not is_dump
        expect growth is not none and result == input_changed
          or is_empty and result == refusal("it has no accesses")
      }

      if result == input_changed { was_noticed = true }
    }

    expect was_noticed
  })
}

// ## Windows

test "windows of a generated trace are dumped and restored" with scenarios {
  with_tool(() => {
    expect run_command("generate t.raw -n 40000") == CommandResult {}
    expect run_command("compress t.raw t.mtz") == CommandResult {}
    expect run_command("dump t.mtz - --skip 16383 --count 3") == CommandResult {
      stdout: """
        # mtrace text
        00400004 R 0000550020034740
        0040000c W 00007ffffffef6d8
        00400000 R 0000550010023e30
        # end, 3 accesses, checksum fbbb3d9f2c0013b8

        """,
    }

    expect run_command("dump t.raw - --count 2") == CommandResult {
      stdout: """
        # mtrace text
        00400000 R 0000550010019080
        00400004 R 000055002002c9c0
        # end, 2 accesses, checksum 36d16d4555139051

        """,
    }

    expect run_command("dump t.mtz - --skip 40000")
      == CommandResult { stdout: "# mtrace text\n# end, 0 accesses, checksum 0000000000000000\n" }

    expect run_command("restore t.mtz w.raw --skip 20000") == CommandResult {}
    expect run_command("check w.raw").stdout
      == "raw trace, 20000 accesses, checksum b949bca9d6e8bf49\n"
    expect run_command("restore t.mtz long.raw --skip 39999 --count 2") == past_end(40000)
    expect read_file_bytes("long.raw") is none
  })
}

test "a window has the input's blocks, cut down and never merged" with scenarios {
  cases: List<(Str, List<List<Int>>)> = [
    ("--skip 0", [[0, 1, 2], [3], [4, 5]]),
    ("--count 6", [[0, 1, 2], [3], [4, 5]]),
    ("--skip 2 --count 3", [[2], [3], [4]]),
    ("--count 1 --skip 1", [[1]]),
    ("--skip 3", [[3], [4, 5]]),
    ("--count 3", [[0, 1, 2]]),
    ("--count 0", []),
    ("--skip 6", []),
    ("--skip 6 --count 0", []),
  ]

  with_tool(() => {
    for (options, places) in cases {
      expect run_command("restore - out {options}", input: file_of(:compressed, six_blocks))
        == CommandResult {}
      expect read_file_bytes("out") == file_of(:raw, blocks_at(places))
      for format in Format.all {
        expect run_command("dump - - {options}", input: file_of(format, six_blocks))
          == CommandResult { stdout: dump_of(places.flatten().map(place => six_accesses[place])) }
      }
    }
  })
}

test "a window past the end exits with 2, and leaves nothing that passes for it" with scenarios {
  (options, sent) = each(
    ("--count 7", 6),
    ("--skip 5 --count 2", 1),
    ("--skip 6 --count 1", 0),
    ("--skip 7", 0),
    ("--skip 7 --count 0", 0),
    ("--skip {1 << 56} --count {1 << 56}", 0),
  )

  with_tool(() => {
    write_file("in", file_of(:compressed, six_blocks))
    write_file("kept", "old")
    for command in ["restore", "dump"] {
      expect run_command("{command} in kept {options}") == past_end(6)
      expect read_file_bytes("kept") == copy "old".bytes
    }

    unclosed = dump_of(six_accesses.last_items(sent)).cut_text("# end,").0
    expect run_command("dump in - {options}") == CommandResult { ..past_end(6), stdout: unclosed }
  })
}

test "a trace that's cut short or changed at any byte is refused, whatever the window"
    with scenarios {
  (command, format) = each(("restore", Format.compressed), ("dump", Format.raw))
  options = each("--count 0", "--skip 3 --count 1", "--skip 7")
  file = file_of(format, six_blocks)
  with_tool(() => {
    var damaged: List<List<u8>> = [file + [0]]
    for at, byte in file {
      damaged += [copy file[..at], with_byte(file, at, byte ^ 0x11)]
    }

    for input in damaged {
      result = run_command("{command} - out {options}", input: input)
      expect result == run_command("{command} - out", input: input)

      // One of the changes gives the raw signature, which `restore` takes for a mistake.
      is_mistake = command == "restore" and input.starts_with(Format.raw.signature)
      expect result.exit_code == if is_mistake { 2 } else { 1 }
      expect read_file_bytes("out") is none
    }
  })
}

test "a block that doesn't decode is refused, even after the window" with scenarios {
  var chain = framing.Chain.new(:compressed), file = copy Format.compressed.signature.bytes
  record = "first record".bytes
  for checksum in [crc.crc32c(0, record), 0] {
    payload = concat([checksum.le_bytes(), record])
    file = concat([file, chain.seal(1, payload), payload])
  }

  file.extend(chain.seal(0, []))
  with_tool(() => {
    expect run_command("dump - out --count 1", input: file)
      == refusal("a block's restored accesses don't match their checksum (at byte 40)")
  })
}

// ## The wrong input

test "files that are named in the wrong order, or twice, are left alone" with scenarios {
  (raw, small) = (file_of(:raw, ["first record".bytes]), file_of(:compressed, []))
  with_tool(() => {
    write_file("raw", raw)
    write_file("small", small)
    expect run_command("compress small raw")
      == CommandResult { exit_code: 2, stderr: "mtrace: the input is already a compressed trace\n" }
    expect run_command("restore raw small")
      == CommandResult { exit_code: 2, stderr: "mtrace: the input is already a raw trace\n" }
    expect run_command("compress raw ./raw")
      == CommandResult { exit_code: 2, stderr: "mtrace: the output would replace the input\n" }
    expect read_file_bytes("raw") == raw and read_file_bytes("small") == small
  })
}

test "to the commands that read traces, text isn't one" with scenarios {
  command = each("check -", "compress - out", "restore - out", "dump - out")
  with_tool(() => {
    expect run_command(command, input: example_dump)
      == refusal("it doesn't begin like a trace (at byte 0)")
  })
}

test "import exits with 2 if it's given a trace" with scenarios {
  format = each(Format.all)
  with_tool(() => {
    expect run_command("import - -", input: file_of(format, []))
      == CommandResult { exit_code: 2, stderr: "mtrace: the input is already a {format} trace\n" }
  })
}

test "an input that's the output's unfinished file is left alone" with scenarios {
  (command, contents) = each(
    ("compress", file_of(:raw, six_blocks)),
    ("compress", copy file_of(:raw, six_blocks)[..60]),
    ("restore", file_of(:compressed, six_blocks)),
    ("dump", file_of(:raw, six_blocks)),
    ("import", copy "00400000 R 0000550010028fc0\n0040000c W 000055004002dc80\n".bytes),
  )

  unfinished = ".t.mtz.ac8791712bb2681c.saving~"
  with_tool(() => {
    write_file(unfinished, contents)
    expect run_command("{command} {unfinished} t.mtz") == CommandResult {
      exit_code: 2,
      stderr: "mtrace: the input is the output's unfinished file, which a save would remove\n",
    }

    expect read_file_bytes(unfinished) == contents and read_file_bytes("t.mtz") is none

    write_file("copy", contents)
    expect run_command("{command} {unfinished} other.mtz") == run_command("{command} copy again")
    expect read_file_bytes("other.mtz") == read_file_bytes("again")
    expect read_file_bytes(unfinished) == contents

    expect run_command("{command} copy t.mtz") == run_command("{command} copy again")
    expect read_file_bytes(unfinished) is none
  })
}

// ## Kills, power losses and failing disks

test "whatever fails, the output is the old file or the whole new one" with scenarios {
  set_time_limit(120s)
  command =
    each("generate out -w sweeps -n 9", "compress raw out", "restore small out", "import text out")
  with_tool(() => {
    write_file("raw", file_of(:raw, ["first record".bytes]))
    write_file("small", file_of(:compressed, ["first record".bytes]))
    write_file("text", example_dump)
    write_file("out", file_of(:raw, []))
    check_all_or_nothing(command, reads: ["check out"])
  })
}

test "whatever fails, a dump is the old file or the whole new one" with scenarios {
  set_time_limit(120s)
  with_tool(() => {
    write_file("raw", file_of(:raw, ["first record".bytes]))
    write_file("out", "old")
    check_all_or_nothing("dump raw out")
  })
}
