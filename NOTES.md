# Notes

## Open questions
- The spec doesn't say what an access holds. Here it's a 32-bit instruction word, whose lowest bit marks a store, and a 64-bit address. Do experiments also need the access's width or its time?

## Rules that must always hold
1. Every access comes back exactly and in order, however random the trace is.
2. The encoder and the decoder hold the same predictor state after each record.
3. A damaged or truncated file is refused, and never crashes the program.
4. A run that fails never leaves output that passes for a whole trace, and never harms its input.
5. Memory doesn't grow with the trace, and tens of millions of accesses go through each second.
6. Loops, sweeps and pointer chases shrink a lot, and no trace grows by more than a few bytes a block.
