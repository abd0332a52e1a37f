# Reviews

## 2027-01-07: streams, the notation, albums and adding (at b86f046)
I found no lost data, wrong answer or panic. Three of README.md's figures for memory and time don't hold. All three are minor, and I saw them only on noise.

### What I tried
All of it ran through a built caller, on four cores.

- About 7,500 streams, 7,500 albums and 22,000 additions, of which 4,400 dropped patterns. Each matched a model that I wrote apart, byte for byte. They had lace, noise, repeats with a stray bit, the same piece twice, runs of about 56 bits, random limits, and sizes around each fast path's threshold. A quarter ran on one core.
- Adding to 6,000 forged albums, with arbitrary patterns or a flipped bit. `add` refused whatever `open` did, in the same way, and changed no piece of an album that could be read.
- Every cut of one album, a change in each of its bytes, the album twice over, and the album added to itself. Names with a NUL, a line feed, and both spellings of é.
- 500 texts in the notation, of up to a million characters, each also with a stray character and with its first bits removed.
- 2^31 zeros, streams and an album of more than 2^32 bits, albums of a million tiny or empty pieces, and 4 MB each of counters, prose and repeated noise.

### Bugs, worst first
The first two use this album of 688,952 bytes, which lists 754,572 patterns. It has 32 pieces, named `0` to `31`, and each is the same `random.new(1).bytes(125_000)`.

1. **Adding a large piece can take minutes.**
   - Input: add 264,000,000 random bytes to that album, which is within the default limit.
   - Right answer: README.md says "Adding 256 MiB of noise takes up to 15 s". It warns that very many patterns are slower, but gives 4.5 s for that. NOTES.md says that coding the pieces again takes about as long as making the album.
   - What happened: it took 209 s. Adding 32,000,000 random bytes took 28 s, where making the album of all 33 pieces afresh took 13 s.
2. **`add` takes more memory than the warning about untrusted input allows.**
   - Input: add a piece of 64 zero bits to that album. That drops one pattern.
   - Right answer: at most 350 times the album's size, or about 240 MB, besides 4 MB of pieces. README.md says that this bound "holds for `albums.open` and `albums.add` too", and offers it as a way to choose a safe size.
   - What happened: it peaked at 388 MB, which is 560 times. `open` alone took 226 MB.
3. **`make` takes more memory for short pieces than README.md says.**
   - Input: 400,000 pieces of 10 random bytes, named by their numbers.
   - Right answer: "about as much memory as one such input of their total size". Compressing 4 MB of noise peaked at 350 MB.
   - What happened: it peaked at 930 MB, of which about 45 MB were the caller's. Pieces of 16 bytes took 800 MB, and pieces of 100 bytes took 390 MB.

### For the owner to decide
- **One short piece of ordinary lace can undo much of an album's compression, and `add` doesn't say so.** This is the open question in NOTES.md. It doesn't need noise, and it can be far more than README.md's "several times larger". Adding never brings a pattern back, so the album stays large until it's made afresh. No piece is harmed. Should `add` refuse such a piece, tell its caller, or search again?

  | Album | Added | Before | After | Made afresh |
  |-|-|-:|-:|-:|
  | The benchmark's 2,000 edgings | `"CTC>  CTC\n\nTTC< TCTC PP\n"` | 2,453,376 bytes | 10,053,354 | 2,453,518 |
  | One piece, `"CTC> CTC> CTC> TTP\n"` 100,000 times | `"CC\n"` | 56 bytes | 75,064 | 63 |

- **`add` can succeed on a forged album that has a piece that can't be taken.** It did in 38 of my forged albums. The ticket allows that, and an accident would fail the checksum first. But a successful `add` doesn't show that the old pieces can be read.

## 2027-01-07, again: other builds, repetitive input and large results (at 262515f)
I found no lost data, wrong answer or panic. One addition takes minutes where seconds would do, and two of README.md's figures for memory don't hold on ordinary lace. I didn't try the bugs above again.

### What I tried
All of it ran in a separate project that took the package by `stet add`, on four cores.

- README.md's two examples, and `stet prove deps` in that project, which passed.
- 600 cases, each with a stream, an album and an addition, in five builds: native, without AVX-512, development, Wasm and JavaScript. The native one also ran with `STET_CORES` at 1, 2, 3 and 16. All gave the same checksums, and every piece came back.
- 1,000 more on input with a known structure and many ties: Fibonacci, Thue-Morse and Sturmian words, shift-register sequences, runs of 52 to 57 bits, and periods at the fast paths' limits. The patterns matched a model that I wrote apart, including in 242 additions that dropped some. Every piece came back with `max_bits` at exactly the total.
- Several threads taking pieces from one open album, and making and adding at the same time. Stopping `compress` by a limit on time or memory, and then making an album.
- Forged tries of up to 2 MB, shaped as full trees, chains and combs, and forged lists of a million names. `decompress`, `absent_patterns` and the list of names kept within README.md's figures for memory.
- Noise from 1 MB to 64 MB, which took about the same time for each bit. 250 MB of lace, as one piece and as up to a million. CR LF, a byte order mark, tabs and lower case in the notation.

### Bugs, worst first
1. **Adding eight bytes to an album of 551 KB can take over two minutes.** Unlike the first bug above, it's the old piece that's large. I saw minutes only on repeated noise.
   - Input: make an album of one piece, `random.new(1).bytes(100_000).repeat(2600)`, which is within the default limit. Add a piece of 64 zero bits. That drops one of its 603,632 patterns.
   - Right answer: a few seconds. NOTES.md says that coding the old pieces again "takes about as long as making the album". Making it took 5 s, and taking the piece out and making the album afresh with both took 6.5 s.
   - What happened: `add` took 137 s, though its result was right. With 320 repeats it took 19 s, against 1 s to make. On one piece of 249 MB of lace with mixed stitches, adding 64 ones took 11 s, against 2 s to make.
2. **Decompressing lace can take twice the memory of its result.** This is minor.
   - Input: the stream of the notation's bits for `"CTC> CTC> CTC> TTP\nCTC< CTC< CTC< TTP\n".repeat(8_000_000) + "TP\n"`. It has 1 MB, and the result has 98 MB.
   - Right answer: "Decoding lace takes little more memory than its result", in README.md. Without the last row, it peaked at 111 MB.
   - What happened: it peaked at 196 MB. Five, six and seven million repeats took twice their results too.
3. **Compressing a varied strip takes ten times its size in memory.** This is minor.
   - Input: the 6.3 MB of bits for `pieces.make(:strip, seed: 1, is_mixed: true)`, from bench/pieces.stet.
   - Right answer: "compressing a long strip takes not much more than its own size in memory", in README.md. The same strip without `is_mixed` peaked at 15 MB, including the input.
   - What happened: it peaked at 67 MB. With ten times the rows, 63 MB of bits took 413 MB.

### For the owner to decide
- **Limiting the size of untrusted bytes isn't enough by itself.** README.md says to pass a low `max_bits`, "or limit the stream's own size", and that the same holds for `add`. But with the default `max_bits`, a stream of 22 bytes took 363 MB to decompress. Adding 64 ones to an album of 26 bytes, whose piece is 2^31 - 64 zeros, took 793 MB and returned an album of 268 MB. The album in bug 1 is small too. A low `max_bits` refused the 26 bytes at once. Should the warning ask for that in every case?
- **An album's refusals call it a stream.** Adding to a cut album prints "the stream is cut short". The ticket's case 5, with a limit of 25, prints "the stream holds 26 bits", though the album holds 20 and the new piece has the other 6.
