# Reviews

## 2027-01-06, at f5ca23a
No bug was found.

### What was tried
- **Windows:** 2,880 runs of `restore` and `dump`, on files and pipes, matched a separate model of the formats and checksums. The windows began and ended at, or next to, the edges of uneven blocks and the trace's end. As many runs on cut, changed, lengthened or doubled traces were all refused, and what a failed run wrote never passed for a trace.
- **Coding:** addresses that wrap around, loops of 1 to 257 instructions, and 18 seeds of each workload all came back exactly.
- **Text:** 6,000 short texts, most with stray bytes, CR LF endings or lines near the limit, gave the same accesses as the model, or were refused at the same line.
- **Limits:** odd ways to write a number, 2^56, a window across access 2^32 of a trace of five billion, and a window of a billion random accesses. Memory stayed under 16 MB on the long traces, and on 100 million accesses no window was slower than the whole, beyond noise.
- **Files:** links, odd names, a full device, two saves to one name at once, the program piped into itself, and an input that was replaced, overwritten or cut while in use.
- **Streams:** stalled, named and non-blocking pipes, sockets, a terminal, closed streams, signals, `nohup` and a single CPU.

### For the owner to decide
README.md or NOTES.md names each of these gaps, but they could still hurt a user.

1. **A filter lets a short window or a cut trace be saved as sound.** With 40,000 accesses in t.mtz, `mtrace dump t.mtz - --skip 39000 --count 5000 | grep ' W ' | mtrace import - stores.mtz` saves a trace of 334 accesses. `dump` complains and exits with 2, but `import` exits with 0. `set -o pipefail` reports the failure only after any old stores.mtz has been replaced.
2. **A text that's still being written is imported short, with no warning.** A line that was added to a million-line file during `import` was left out, and the run exited with 0. This needs a text without the heading, which ends at a line's end when it's opened. Should a file that grows be a failure, as one that shrinks is?
3. **A killed run's hidden file is removed even if it's the next run's input.** After SIGKILL stopped `mtrace generate t -n 1000000000`, `mtrace compress .t.*.saving~ t` refused that file as cut short, and deleted it. Until then, `dump` could get 40 million accesses out of it. NOTES.md says that such a file only lasts until the next save of that output, but also that a run never harms its input. Which should win?
4. **A small window costs a read of the whole trace.** `dump --count 1` took 12 s on a billion random accesses, where `dump | head -2` took 0.01 s. That's the price of refusing damage outside the window.
