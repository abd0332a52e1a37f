# Notes

## Open questions
- The spec lists the shortest absent patterns "up to a length limit", and names no limit. Here the caller chooses one from 1 to 56 bits, since the search keeps a window and its count in one 64-bit word. Is that long enough for real patterns?
- The spec doesn't say what the checksum covers. Here it covers the compressed stream, so that damage is found before anything is decoded.
- Rules 1 and 5 pull against each other, since 23 bytes can honestly stand for 2^40 zeros, and a package can't ask how much memory is left. So `max_bits` is 2^31 (256 MiB) by default, and a larger input only comes back if the caller raises it. A caller who allows more bits than there's memory for can still run out. Is that the right default?
- That default doesn't keep the decoder's tables small. A forged stream of 12.6 MB that states 2^31 bits takes 3.4 GB before it's refused, and 1 GB in `absent_patterns`. Honest streams can be as bad: 4 MB of repeated noise takes 600 MB to decode. Should the number of patterns have a limit too? Such input would then compress less, and some streams that are already written would be refused.
- The spec sets no limit on memory, and `compress` has none. Input that seldom repeats takes 85 to 150 times its size, so a few hundred megabytes of it would fill most machines. Is that acceptable? The alternative is to compress in blocks, which changes the format.

## Rules that must always hold
1. Whatever I compress comes back bit for bit and at its exact length, even if it's empty or ends in forced bits.
2. Every listed pattern really is absent from my input, is within my length limit, and has no shorter absent pattern inside it.
3. A pattern is only kept if it saves me more than it costs to store.
4. A stream that's cut short, or that fails its checksum, is refused.
5. No stream can crash the decoder, make it return more bits than I allowed, or make it take memory out of proportion to that limit.
6. The work for each bit doesn't grow with my input, so a few megabytes take seconds.

## Other rules
- A pattern costs two bits for each node that it adds to the trie. Patterns that share nodes are judged together, and a branch that only breaks even is dropped.
- A shortest absent pattern that forces no bit is never listed.
- A stream that's longer than it would be with no patterns is refused as malformed. `compress` never writes one.
- A stream's size is tested before its checksum, so damage to the size is reported as a cut or as trailing bytes.
- Bytes after the end of a stream are refused, and so are kept bits that are left over.
- `absent_patterns` tests a stream's size and checksum but doesn't decode it, so it may list the patterns of a forged stream that `decompress` refuses.
- `notation.to_text` refuses bits that end partway through a move.
