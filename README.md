# mtrace
mtrace compresses memory traces, and gives them back exactly. A memory trace lists every load and store that a program made, in order. Each of those accesses has the address of its instruction, whether it's a load or a store, and the address accessed. It has no width or time.

It's for people who experiment with prefetchers or caches. They replay the same enormous traces again and again, and storing those raw soon fills a disk. mtrace generates traces from an invented processor that runs loops, array sweeps and pointer chases, and it can import your own as text. It handles tens of millions of accesses a second, in about 16 MB of memory however long the trace is.

## Compressing a trace
Build the program with `stet release -o out/mtrace`, and put out/ on your PATH. These commands then make a trace of ten million accesses, compress it, verify it and restore it:

    mtrace generate trace.raw -n 10000000 --workload mixed --seed 7
    mtrace compress trace.raw trace.mtz
    mtrace check trace.mtz
    mtrace restore trace.mtz back.raw
    cmp trace.raw back.raw && echo identical
    wc -c trace.raw trace.mtz

They print this:

    compressed trace, 10000000 accesses, checksum 3d63a3301b0bd2c7
    identical
    120009800 trace.raw
       605956 trace.mtz
    120615756 total

So 120 MB became 0.6 MB, and came back byte for byte. Regular patterns are what shrinks. A random trace doesn't shrink at all, and one of your own may shrink far less than this (see "Traces that shrink less").

`check` verifies a trace in either format, and prints how many accesses it has and their CRC-64, which is the same in both formats. There are two more commands: `dump` writes a trace as text for other programs to read, and `import` makes a trace from text (see "Text").

A file that's named `-` is standard input or output, so a long trace never has to be stored raw:

    mtrace generate - -n 1000000000 | mtrace compress - billion.mtz
    mtrace restore billion.mtz - | mtrace check -

An output file is replaced, but only once the whole new trace is on the disk. A run that fails exits with one of these codes:
- It's 1 if the input is damaged, truncated or not a trace, or is a text that breaks a rule.
- It's 2 for a wrong command line, which includes giving `import` a trace or asking for a window past a trace's end.
- It's 3 if reading or writing fails.

## What's proved
Stet's prover has checked each statement in this section, for every input. Each is about one part of the program, and not about a whole command. The next section has what's only tested, which includes how the parts are joined.

**Compressing and restoring**

A trace is stored in blocks of up to 16,384 accesses. The encoder and the decoder each keep a predictor, which guesses the next access.
- In either format, any block that's written is accepted, and gives back exactly its accesses.
- The two predictors start the same, and are the same again after each block. If they take one access at a time, they're the same after each access.
- The shortcuts for long runs give the same bytes, accesses and predictor as taking one access at a time.
- No block grows by more than four bytes.
- No bytes can crash the code that checks a block's header, or that encodes or decodes a block, or keep it going forever.

**Reading a trace**
- The bytes that arrive from a named regular file, if it isn't empty and doesn't change, are that file's own.
- However the input's bytes arrive, they're split into blocks with none lost or repeated. A block that has all arrived with a sound header is never taken to be cut short.
- A block in which any one byte has changed is refused.
- Reading only succeeds once it has found the block that marks the end, and a further read has given nothing.
- No bytes can crash the code that reads blocks, short of an input of 2^63 bytes, or make it hand on more than 400 KB of a file at a time.

**Dumping and importing text**
- The dump of any accesses, wherever their blocks begin and end, is read back as exactly those accesses, in order.
- What `dump` wrote is refused if its end is cut off, at any byte.
- Both of those still hold with comments and blank lines above the dump's heading.
- Whether a text is accepted, and the accesses that it gives, don't depend on how its bytes arrive.
- No line can crash the code that parses it, and its shortcuts agree with the plain way of parsing.
- No text can make `import` keep more than 4097 bytes of a line from one read to the next.
- Reading only succeeds once a read has given nothing.

**Cutting a window out of a trace**

A window is the part of a trace that `--skip` and `--count` choose.
- A window has exactly the accesses at its places, in order, wherever the trace's blocks begin and end. With no skip and no count, that's all of them.
- A window of a sound trace is refused if, and only if, it reaches past the last access. The refusal has the trace's length.

**Marking an output as whole**

Reading, coding and writing are done by separate threads. An output is marked as whole by its last block, or by a dump's closing line.
- `compress`, `restore`, `dump` and `import` only mark their output as whole once the thread that feeds them has said that it finished, and never if it said that it failed, or the wait for it was canceled.
- `import` only finishes parsing once the thread that reads has said so too, and the text may end there.
- A window is only marked as whole once the trace has been found long enough for it. That's only judged once reading has finished.

The claims stand beside the code, and their lemmas are in src/proofs/. Apart from the proofs, every run checks each restored block against the checksum of the original accesses.

## What's only tested
Tests have tried each statement in this section on some inputs, and none of them is proved.

**Whole commands**
- The commands join the proved parts correctly. They give each part their options and all of their input, in order, stop if it fails, and write all that it returns.
- Whole traces come back byte for byte, for generated inputs and for every workload.
- The threads keep the blocks in order, and report the first damage in a file. A thread only says that it finished if it did.
- The processor makes the same traces as a slow, plain one.
- The predictions are the same as an earlier build's, so files that it saved still open, with the same accesses (src/saved/).
- The example above prints what's shown.

**Reading and damage**
- The bytes that arrive from a pipe or standard input are the input's own. For both texts and traces, a read gives nothing just at the input's end.
- Whole files are refused if they're cut short or changed at any byte, or have blocks dropped, repeated or moved. So are those that have more after their end, as when two are joined with `cat`. The checksums catch accidents, and not forgery.
- None of a damaged block's accesses are passed on before it's refused.

**Text and windows**
- Other tools' lines are read by the rules under "Text". Texts are accepted or refused, at the same line, as by a slow, plain version of those rules. An imported trace's blocks are full but for the last.
- A text file that grows while it's being read isn't imported, wherever the run has got to and however the file is redirected.
- The filter under "Text", run as it's shown, leaves its output as it was if a step fails or is killed.
- A window's blocks are the input's, cut down and never merged. Every block is checked, so damage outside a window is refused as it is without one.

**Files and pipes**
- A kill, a power loss or a failing disk leaves the old output file or the whole new one.
- A run never changes or removes its input, however the two files are named, linked or redirected, and even if it's the unfinished file that a killed run left.
- An output pipe behaves the same by any name, and a signal stops a run that's waiting for one.

**Size and memory**
- The predictions are good: each workload but `random` shrinks at least 300 times. The two sweeps under "Traces that shrink less" take the sizes given there.
- Memory stays under 32 MB, and is within 5 MB for a trace that's 15 times as long, even with a slow reader, tiny blocks or an endless line. test/memory.sh is skipped where GNU time or python3 is missing.

Speed, the figures for memory under "Size and speed", and those for long loops and lists were measured by hand. slow/billion.sh runs a billion accesses of each workload through every command, in about seven minutes.

## Text
Other programs should read and write traces as text. `dump` takes a trace in either format, and writes a heading, a line for each access, and a closing line:

    # mtrace text
    00400000 R 0000550010028fc0
    0040000c W 000055004002dc80
    # end, 2 accesses, checksum 3c5416162e2c2eb4

A line has the instruction's address in 8 hex digits, `R` for a load or `W` for a store, and the address accessed in 16. The closing line has the count and checksum that `check` prints, and is only written once all of the input has been found sound.

`import` writes a compressed trace, or with `--raw` a raw one. Every block but the last is full, so a generated trace's dump gives the same bytes as `compress` or `generate` did. It also takes what other tools write, such as `0x400000 r 0x7FFC0`:
- A line has exactly three fields. Spaces or tabs separate them, and may begin and end the line.
- Numbers are always hex, with an optional `0x` and any number of leading zeros. Digits, the `x`, `R` and `W` may be in either case.
- The instruction's address must be even and fit in 32 bits, and the other must fit in 64.
- A blank line is skipped. So is a comment, whose first character other than a space or tab is `#`.
- Every line, even the last, ends with a line feed, or a carriage return and a line feed. It has at most 4096 bytes before that.

A refusal says what's wrong, and names the first line that's at fault, if one is.

If a named or redirected file has grown by the time `import` has read it, the run exits with 3 and says that the input changed, unless an earlier line was refused. **A writer that pauses for the whole run can't be noticed,** and nor can what's added once the reading is over. So wait for the writer to finish.

A text is a dump if a line that's exactly the heading comes after nothing but comments and blank lines. Those are skipped, but count in line numbers. Its closing line is the first after the heading that begins `# end,`. That has to be there, be just what `dump` would write for the accesses above it, and be the last line. In any other text those two lines are comments, and there has to be at least one access.

**A text without the heading can't be known to be whole.** If its writer stops at the end of a line, what it wrote so far is imported as a trace. A filter has to drop the heading, so import under a new name, and rename that only once every step has succeeded:

    bash -e -o pipefail -c '
      new=$(mktemp -d stores.XXXXXX)
      trap "rm -r $new" EXIT
      mtrace dump trace.mtz - | grep " W " | mtrace import - $new/trace
      mv $new/trace stores.mtz
    '

The text is never stored. If any step fails, or no access matches, this fails and leaves stores.mtz as it was.

## Windows
`restore` and `dump` can write just a window of a trace. `--skip N` leaves out the first N accesses, and `--count N` writes the next N. They work alone or together, and by default nothing is skipped and all the rest is written.

    mtrace dump trace.mtz sample.txt --skip 5000000 --count 1000000

The window is a trace of its own. Its dump closes with the window's count and checksum, and `restore` keeps the input's blocks, cut down to the window. A count of 0, or skipping exactly all of the accesses, gives an empty trace. To save a window as a compressed trace, use the first of these if the input is compressed, or the second for either format:

    mtrace restore trace.mtz - --skip 5000000 --count 1000000 | mtrace compress - sample.mtz
    mtrace dump trace.raw - --skip 5000000 --count 1000000 | mtrace import - sample.mtz

If the window reaches past the last access, the run exits with 2 and says how many accesses the trace has. That includes skipping more than there are, even with a count of 0.

All of the input is still read and verified, so a trace is refused even if its damage is outside the window. A small window takes about as long as `check`, wherever it is. If you'll use one often, save it.

## Size and speed
These are for 100 million accesses, which take 1.2 GB raw. Each time is the best of three, on four virtual CPUs of a shared Xeon, with the input cached. Generating and compressing save a file, and include its sync. Restoring writes to a pipe that `cat` reads, and the pipe alone takes 0.4 to 0.6 s.

| Workload | What the processor runs | Compressed | Generate | Compress | Check | Restore |
|-|-|-:|-:|-:|-:|-:|
| sweeps | strided passes over arrays | 0.14 MB | 0.5 s | 0.2 s | 0.1 s | 0.5 s |
| loops | matrix loops, with a rare branch | 2.6 MB | 0.5 s | 0.3 s | 0.2 s | 0.5 s |
| chases | walks of linked lists that slowly change | 0.65 MB | 0.5 s | 0.4 s | 0.3 s | 0.5 s |
| mixed | all of those, and hash lookups | 2.2 MB | 0.5 s | 0.2 s | 0.2 s | 0.5 s |
| random | random bits | 1.2 GB | 0.6 s | 2.0 s | 1.1 s | 1.3 s |

A billion mixed accesses go through either of the pipelines under "Compressing a trace" in 3.6 s. Memory stays at 13 to 16 MB for a compressed trace, 9 MB of which is the predictor, and at about 4 MB for a raw one.

Text takes 28 bytes an access. For 100 million mixed accesses, `dump` takes 1.8 s into a pipe that `cat` reads, and `import` takes 2.4 s from a file. For random ones they take 3.9 s and 3.6 s. Mixed accesses that aren't laid out as in a dump take 4.3 s to import. A window of a million takes 0.2 s to dump from the mixed trace, and 1.2 s from the random one.

## Traces that shrink less
The generated loops, sweeps and chases shrink a lot. An imported trace may not, since the predictor's tables have fixed sizes. Every access still comes back. These are the known limits:
- **Instructions that share a table entry** spoil each other's strides. There are 4,096 entries, picked by a hash of the instruction's address. If 400000 and 400a18 take turns to sweep distant arrays, two million accesses only shrink from 24 MB to 12 MB. With the second at 400a1c, they take 2,518 bytes.
- **One instruction that alternates between arrays** has no steady stride, unless the arrays have the same one. Those two sweeps also take 12 MB if one instruction does both.
- **Very long loops** crowd the tables. One loop of 256 strided instructions shrank about 4,000 times, one of 1,000 about 9 times, and one of 10,000 by little more than half.
- **Very long lists** outgrow the table of links, which has about a million entries. Once it had been learned, a shuffled list of half a million 64-byte nodes took next to nothing to walk again, but one of a million took 2 bytes an access.

## Killed runs
A run that's killed can leave its unfinished output beside that file, as `.NAME.*.saving~`, and the next save of the same output clears it away. You can read it into any other output. If it's the input for its own, however either is named, linked or redirected, the run exits with 2 and leaves both as they were.

## How it works
mtrace predicts each access's instruction from the last eight, and its address from that instruction's stride and from tables keyed by its recent addresses and strides. It writes only the accesses that surprised it, and the decoder keeps the same tables in step.

Reading, coding and writing each have a thread, and so does parsing a text (src/pipelines.stet). On Linux, the thread that reads a pipe keeps to one CPU, and if another mtrace is writing that pipe, its writing thread joins it there (src/pipes.stet).

Each format is described at the top of its file: an access's record in src/access.stet, the blocks and checksums of both kinds of file in src/framing.stet, and the codes in src/codec.stet. src/predictor.stet says what the codes refer to, and src/laps.stet and src/misses.stet apply its rules to whole runs at once.
