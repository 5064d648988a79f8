# mtrace
A lossless compressor for memory traces. SPEC.md describes it.
