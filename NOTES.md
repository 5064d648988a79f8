# Notes

## Open questions
- The spec doesn't say what an access holds. Here it's a 32-bit instruction word, whose lowest bit marks a store, and a 64-bit address. Do experiments also need the access's width or its time?
- Will other programs write raw traces? The spec's speed relies on large blocks, such as mtrace writes. Blocks are never merged, so a trace with one access in each runs at about 4 million a second, and hardly shrinks. Merging them would mend that, but `restore` would then give back the same accesses, and not the same bytes.

## Rules that must always hold
1. Every access comes back exactly and in order, however random the trace is.
2. The encoder and the decoder hold the same predictor state after each record.
3. A damaged or truncated file is refused, and never crashes the program.
4. A run that fails never leaves part of a trace that passes for the whole, and never harms its input.
5. Memory doesn't grow with the trace, and tens of millions of accesses go through each second.
6. Loops, sweeps and pointer chases shrink a lot, and no trace grows by more than a few bytes a block.
7. A file that an earlier build saved still opens, and has the same accesses.

## Other rules
- `compress` refuses a trace that's already compressed, and `restore` one that's raw. Every command refuses an output that is its input's file, whether by a name, a link or a redirected stream. These exit with 2.
- Nothing may follow a trace's end, so two traces that are joined with `cat` are refused.
- When the output is a pipe, the sound blocks before any damage have already been sent. The end isn't marked, so the next reader refuses the stream.
- A reader that closes the output pipe early is a failure to write, which exits with 3.
- An output that's named `-`, or is a pipe by any name, gets each block without waiting for more input.
- SIGINT, SIGTERM and SIGHUP stop a run, even one that's waiting for a pipe, and remove the unfinished output file. Another signal or a power loss can leave it, under a hidden name beside the output, until the next run that saves that output.
- If a signal or a failure to sync the folder comes just after the output has been replaced, the run fails, but the whole new file stays.
- An input file is read up to the size that it had when it was opened. If it shrinks meanwhile, that's a failure to read, which exits with 3.
- The same workload and seed give the same trace, and a shorter trace is the start of a longer one.
- The predictor carries on from block to block, so a compressed trace can only be read from its start.
