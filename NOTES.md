# Notes

## Open questions
None.

## Rules that must always hold
1. Every access comes back exactly and in order, however random the trace is.
2. The encoder and the decoder hold the same predictor state after each record.
3. A damaged or truncated file is refused, even if only a sound window of it is asked for, and never crashes the program.
4. A run that fails never leaves part of a trace that passes for the whole. A pipe has had the sound blocks before any damage, or what there was of a window that reaches past the end. But the end isn't marked, and a dump gets no closing line, so the next reader refuses the stream.
5. Memory doesn't grow with the trace, and tens of millions of accesses go through each second.
6. The generated workloads' loops, sweeps and pointer chases shrink a lot, though an imported trace's may not. No trace grows by more than a few bytes a block.
7. A file that an earlier build saved still opens, and has the same accesses.
8. Importing a trace's dump gives exactly that trace's accesses, in order, whatever they are.
9. A dump that's cut short at any byte is never imported, even with comments above it.
10. A window has exactly the accesses at those places in the trace, in order, wherever its blocks begin and end. One that reaches past the last access fails.
11. A text file that grows while it's being read is never saved as a trace. Only its size shows that an input has changed, so it can be touched, renamed or removed meanwhile.
    - A trace file that grows is read up to the size that it had when it was opened. Any input file that shrinks is a failure to read, which exits with 3.
    - Lines that are added to a text aren't judged, so a bad one still exits with 3. But if some of standard input was read before the run, as many added bytes may be judged, and refused with 1.
12. A run never changes or removes its input. It exits with 2 if the output is the input's file, whether by a name, a link or a redirected stream.

## Other rules
- `compress` never merges blocks, so a raw trace with tiny blocks is slow and hardly shrinks.
- `compress` refuses a trace that's already compressed, `restore` one that's raw, and `import` anything that begins with either signature. These exit with 2.
- A dump's heading and closing line may end with a carriage return and a line feed, and the lines between them may be written in any way that `import` takes.
- If anything follows a dump's closing line, even a blank line, the line at fault is the one that follows. No line is named if the closing line is missing, or if a text has no accesses.
- A damaged trace's length isn't known, so it's refused with 1 even if the window also reaches past its end.
- `--skip` and `--count` go up to 2^56, as `generate -n` does.
- A reader that closes the output pipe early is a failure to write, which exits with 3.
- An output that's named `-`, or is a pipe by any name, gets each block without waiting for more input. `import` has a block once it's full, and has the last once it has read a dump's closing line or another text's end. A window's last block doesn't wait for the rest of the trace to be read, but its end does.
- SIGINT, SIGTERM and SIGHUP stop a run, even one that's waiting for a pipe. If a signal or a failure to sync the folder comes just after the output has been replaced, the run fails, but the whole new file stays.
- An unfinished file is removed after those three signals, but another signal or a power loss can leave it. It belongs to the output's file, so it's refused as the input even for an output that's redirected or a hard link, though no save would then remove it. A run can't tell that it's the input in two cases, and goes ahead:
    - If both are named by hard links from other folders, nothing is removed.
    - If it's piped to a run that saves its output, it's still cleared away.
- The same workload and seed give the same trace, and a shorter trace is the start of a longer one.
- The predictor carries on from block to block, so a compressed trace can only be read from its start.
