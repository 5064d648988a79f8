# Reviews

The owner settled all of the questions below on 2027-01-07. README.md and NOTES.md have today's rules.
- A text file that grows during `import` is a failure to read.
- A heading counts if only comments and blank lines are above it.
- An input wins over the clearing away of an unfinished file.
- `import` still can't know that a filter's text is short, and README.md has a safe way to filter.
- Only the generated workloads are promised to shrink a lot.
- A small window still reads the whole trace.

## 2027-01-06, at f5ca23a
No bug was found.

### What was tried
- **Windows:** 2,880 runs of `restore` and `dump`, on files and pipes, matched a separate model of the formats and checksums. The windows began and ended at, or next to, the edges of uneven blocks and the trace's end. As many runs on cut, changed, lengthened or doubled traces were all refused, and what a failed run wrote never passed for a trace.
- **Coding:** addresses that wrap around, loops of 1 to 257 instructions, and 18 seeds of each workload all came back exactly.
- **Text:** 6,000 short texts, most with stray bytes, CR LF endings or lines near the limit, gave the same accesses as the model, or were refused at the same line.
- **Limits:** odd ways to write a number, 2^56, a window across access 2^32 of a trace of five billion, and a window of a billion random accesses. Memory stayed under 16 MB on the long traces, and on 100 million accesses no window was slower than the whole, beyond noise.
- **Files:** links, odd names, a full device, two saves to one name at once, the program piped into itself, and an input that was replaced, overwritten or cut while in use.
- **Streams:** stalled, named and non-blocking pipes, sockets, a terminal, closed streams, signals, `nohup` and a single CPU.

### For the owner to decide
README.md or NOTES.md names each of these gaps, but they could still hurt a user.

1. **A filter lets a short window or a cut trace be saved as sound.** With 40,000 accesses in t.mtz, `mtrace dump t.mtz - --skip 39000 --count 5000 | grep ' W ' | mtrace import - stores.mtz` saves a trace of 334 accesses. `dump` complains and exits with 2, but `import` exits with 0. `set -o pipefail` reports the failure only after any old stores.mtz has been replaced.
2. **A text that's still being written is imported short, with no warning.** A line that was added to a million-line file during `import` was left out, and the run exited with 0. This needs a text without the heading, which ends at a line's end when it's opened. Should a file that grows be a failure, as one that shrinks is?
3. **A killed run's hidden file is removed even if it's the next run's input.** After SIGKILL stopped `mtrace generate t -n 1000000000`, `mtrace compress .t.*.saving~ t` refused that file as cut short, and deleted it. Until then, `dump` could get 40 million accesses out of it. NOTES.md says that such a file only lasts until the next save of that output, but also that a run never harms its input. Which should win?
4. **A small window costs a read of the whole trace.** `dump --count 1` took 12 s on a billion random accesses, where `dump | head -2` took 0.01 s. That's the price of refusing damage outside the window.

## 2027-01-06, a second review, at d2c9364
No bug was found. The first question below comes closest to one.

### What was tried
- **The compressed bytes:** 300 traces matched a separate model of the predictor and its codes byte for byte, and came back exactly. They mixed sweeps, chases and random runs, with instructions that share a slot, addresses at the edges of regions, and blocks of 1 to 16,384 accesses.
- **Bad codes under good checksums:** of 3,000 altered blocks whose headers were sealed again, 2,994 were refused, and 6 still gave exactly the original accesses. None crashed or hung.
- **Earlier builds:** 22b58df (before tuning) and 9fe6640 (before windows) gave the same bytes as today's, in every command that they have, on 30 traces across all workloads.
- **How much shrinks:** 500 seeds of each workload but `random`, and imported traces of shapes that `generate` doesn't make: nodes of 4 to 4,096 bytes, unrolled chases, tiles, and loops of up to 10,000 instructions.
- **Signals:** 6,300 runs of `import` got a signal just as their input ended, as with Ctrl-C on a pipeline, most of them on busy CPUs. The old output was always kept. Suspending and resuming a run over 100 times changed nothing.
- **Files:** appending by seven names for a stream, a partly read standard input, long and non-UTF-8 names, `..` through a link, swapped arguments, a private file's mode, chained named pipes, a failing pipeline that saves over its own source, and limits on file size and open files. All ran as root, so being denied access to a file wasn't tried.

### For the owner to decide
The four above are still open.

1. **Some plain sweeps only shrink by half.** Rule 6 in NOTES.md says that loops and sweeps shrink a lot, with no exception. This one has two instructions, each with a fixed stride:

       python3 -c 'for i in range(10**6): print("400000 R %x\n400a18 R %x" % (2**32 + 8*i, 2**33 + 16*i))' | mtrace import - t.mtz

   Its 24 MB become 12,002,491 bytes, where gzip makes 3.1 MB of the same records. With `400a1c` for `400a18`, they become 2,518 bytes. One instruction that reads both arrays in turn also gives 12 MB. Long loops of strided instructions lose too: one of 128 shrank 6,000 times, one of 300 shrank 106 times, and one of 1,000 shrank 13 times. Every access came back. It isn't counted as a bug, since SPEC.md leaves table sizes and hashing to the builder. Should rule 6 hold for imported traces, or only for generated ones?
2. **A comment above a dump's heading turns off its checks, with no warning.** With a dump of 40,000 accesses in t.txt, `sed '1i # run 7' t.txt | sed 100,199d | mtrace import - t.mtz` saves 39,900 and exits with 0, though the heading is there and the closing line says 40,000. A cut dump is also accepted if one letter of its heading has changed. README.md gives this rule, but someone who labels a dump wouldn't expect it. Should a heading that comes after nothing but comments count?
