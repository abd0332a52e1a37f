# Reviews

## 2027-01-07: streams, the notation, albums and adding (at b86f046)
I found no lost data, wrong answer or panic. Three of README.md's figures for memory and time don't hold. All three are minor, and I saw them only on noise.

### What I tried
All of it ran through a built caller, on four cores.

- About 7,500 streams, 7,500 albums and 22,000 additions, of which 4,400 dropped patterns. Each matched a model that I wrote apart, byte for byte. They had lace, noise, repeats with a stray bit, the same piece twice, runs of about 56 bits, random limits, and sizes around each fast path's threshold. A quarter ran on one core.
- Adding to 6,000 forged albums, with arbitrary patterns or a flipped bit. `add` refused whatever `open` did, in the same way, and changed no piece of an album that could be read.
- Every cut of one album, a change in each of its bytes, the album twice over, and the album added to itself. Names with a NUL, a line feed, and both spellings of é.
- 500 texts in the notation, of up to a million characters, each also with a stray character and with its first bits removed.
- 2^31 zeros, streams and an album of more than 2^32 bits, albums of a million tiny or empty pieces, and 4 MB each of counters, prose and repeated noise.

### Bugs, worst first
The first two use this album of 688,952 bytes, which lists 754,572 patterns. It has 32 pieces, named `0` to `31`, and each is the same `random.new(1).bytes(125_000)`.

1. **Adding a large piece can take minutes.**
   - Input: add 264,000,000 random bytes to that album, which is within the default limit.
   - Right answer: README.md says "Adding 256 MiB of noise takes up to 15 s". It warns that very many patterns are slower, but gives 4.5 s for that. NOTES.md says that coding the pieces again takes about as long as making the album.
   - What happened: it took 209 s. Adding 32,000,000 random bytes took 28 s, where making the album of all 33 pieces afresh took 13 s.
2. **`add` takes more memory than the warning about untrusted input allows.**
   - Input: add a piece of 64 zero bits to that album. That drops one pattern.
   - Right answer: at most 350 times the album's size, or about 240 MB, besides 4 MB of pieces. README.md says that this bound "holds for `albums.open` and `albums.add` too", and offers it as a way to choose a safe size.
   - What happened: it peaked at 388 MB, which is 560 times. `open` alone took 226 MB.
3. **`make` takes more memory for short pieces than README.md says.**
   - Input: 400,000 pieces of 10 random bytes, named by their numbers.
   - Right answer: "about as much memory as one such input of their total size". Compressing 4 MB of noise peaked at 350 MB.
   - What happened: it peaked at 930 MB, of which about 45 MB were the caller's. Pieces of 16 bytes took 800 MB, and pieces of 100 bytes took 390 MB.

### For the owner to decide
- **One short piece of ordinary lace can undo much of an album's compression, and `add` doesn't say so.** This is the open question in NOTES.md. It doesn't need noise, and it can be far more than README.md's "several times larger". Adding never brings a pattern back, so the album stays large until it's made afresh. No piece is harmed. Should `add` refuse such a piece, tell its caller, or search again?

  | Album | Added | Before | After | Made afresh |
  |-|-|-:|-:|-:|
  | The benchmark's 2,000 edgings | `"CTC>  CTC\n\nTTC< TCTC PP\n"` | 2,453,376 bytes | 10,053,354 | 2,453,518 |
  | One piece, `"CTC> CTC> CTC> TTP\n"` 100,000 times | `"CC\n"` | 56 bytes | 75,064 | 63 |

- **`add` can succeed on a forged album that has a piece that can't be taken.** It did in 38 of my forged albums. The ticket allows that, and an accident would fail the checksum first. But a successful `add` doesn't show that the old pieces can be read.
