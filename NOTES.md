# Notes

## Open questions
None.

## Rules that must always hold
1. Every access comes back exactly and in order, however random the trace is.
2. The encoder and the decoder hold the same predictor state after each record.
3. A damaged or truncated file is refused, even if only a sound window of it is asked for, and never crashes the program.
4. A run that fails never leaves part of a trace that passes for the whole.
5. Memory doesn't grow with the trace, and tens of millions of accesses go through each second.
6. The generated workloads' loops, sweeps and pointer chases shrink a lot, though an imported trace's may not. No trace grows by more than a few bytes a block.
7. A file that an earlier build saved still opens, and has the same accesses.
8. Importing a trace's dump gives exactly that trace's accesses, in order, whatever they are.
9. A dump that's cut short at any byte is never imported, even with comments above it.
10. A window has exactly the accesses at those places in the trace, in order, wherever its blocks begin and end. One that reaches past the last access fails.
11. Without `--skip` and `--count`, every command gives the same bytes as it did before there were windows.
12. A text file that grows while it's being read is never saved as a trace.
13. A run never changes or removes its input.

## Other rules
- An access is an instruction's address, whether it's a store, and the address accessed. It has no width or time.
- Blocks are never merged, so `restore` without a window gives back the same bytes. A raw trace with tiny blocks is slow and hardly shrinks, so other programs should write text.
- `compress` refuses a trace that's already compressed, `restore` one that's raw, and `import` anything that begins with either signature. Every command refuses an output that is its input's file, whether by a name, a link or a redirected stream. These exit with 2.
- Nothing may follow a trace's end, so two traces that are joined with `cat` are refused.
- A dump's lines may end with a carriage return and a line feed, even its heading and its closing line, and the lines between them may be written in any way that `import` takes.
- If anything follows a dump's closing line, even a blank line, the line at fault is the one that follows. No line is named if the closing line is missing, or if a text has no accesses.
- When the output is a pipe, the sound blocks before any damage have already been sent. The end isn't marked, and a dump gets no closing line, so the next reader refuses the stream.
- A window that reaches past the end fails in the same way: a pipe has had what there was of the window, with no end marked, and an output file is left as it was. If the trace is also damaged, its length isn't known, so that's a refusal, which exits with 1.
- `--skip` and `--count` go up to 2^56, as `generate -n` does.
- A reader that closes the output pipe early is a failure to write, which exits with 3.
- An output that's named `-`, or is a pipe by any name, gets each block without waiting for more input. `import` has a block once it's full, and has the last once it has read a dump's closing line or another text's end. A window's last block doesn't wait for the rest of the trace to be read, but its end does.
- SIGINT, SIGTERM and SIGHUP stop a run, even one that's waiting for a pipe, and remove the unfinished output file. Another signal or a power loss can leave it, under a hidden name beside the output, until the next run that saves that output.
- An unfinished file belongs to the output's file, so it's refused even for an output that's redirected or a hard link, though no save would then remove it. That can't be told if both are named by hard links from other folders, and such a run goes ahead.
- A run doesn't know where a pipe's bytes come from. So if an unfinished file is piped to a run that saves its output, it's still cleared away.
- If a signal or a failure to sync the folder comes just after the output has been replaced, the run fails, but the whole new file stays.
- A trace file is read up to the size that it had when it was opened. If an input file shrinks meanwhile, that's a failure to read, which exits with 3.
- Only its size shows that a text file has changed, so it can be touched, renamed or removed during `import`.
- Lines that are added to a text file during `import` aren't judged, so a bad one still exits with 3. But if some of standard input was read before the run, as many added bytes may be judged, and refused with 1.
- The same workload and seed give the same trace, and a shorter trace is the start of a longer one.
- The predictor carries on from block to block, so a compressed trace can only be read from its start.
