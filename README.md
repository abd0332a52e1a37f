# lace
Compresses bobbin-lace instructions, or any other string of bits, with an antidictionary. It finds the shortest bit patterns that never occur in the input, keeps those that save more than they cost to store, and leaves out every bit whose opposite would complete one. Decompressing puts those bits back.

Add the package with `stet add PATH/TO/lace crafts/lace`, and then:

```stet
import crafts/lace
import crafts/lace/notation

fn main() {
  instructions = "CTC> CTC> CTC> TTP\nCTC< CTC< CTC< TTP\n".repeat(100)
  stream = lace.compress(notation.to_bits(instructions))
  Console.print("{instructions.size} characters in {stream.size} bytes")

  bits = lace.decompress(stream, max_bits: 1_000_000)
  Console.print("the same: {notation.to_text(bits) == instructions}")
}
```

demo/main.stet is a longer example. To build and run it, use `stet run demo/main.stet`.

| Call | What it does |
|-|-|
| `compress(bits, max_pattern_size)` | Returns a stream. Patterns may have up to 56 bits, unless you pass a lower limit, which is quicker. |
| `decompress(stream, max_bits)` | Returns the bits, or fails with a `Refusal` that says what's wrong. |
| `absent_patterns(stream)` | Returns the patterns that the stream lists, shortest first. They print as digits. |
| `Bits.of_bytes(bytes)`, `Bits.first(bytes, size)`, `Bits.parse("0110")` | Make a bit string, highest bit first. Read one with `.bytes`, `.size` and `.bit(at)`. |
| `notation.to_bits(text)`, `notation.to_text(bits)` | Turn written instructions into bits, and back into the same text. |

The notation has `C` for a cross, `T` for a twist, `P` for a pin, `<` and `>` for a step to the next pair, spaces and line feeds. Any other character is refused.

A few bytes can stand for any number of forced bits, so `decompress` refuses a stream of more than `max_bits`. That's 2^31 bits (256 MiB) unless you pass another limit. The checksum finds accidents, and not forgery. The format is described at the top of lace.stet.

**For a stream that you don't trust, always pass a low `max_bits`.** [Untrusted bytes](#untrusted-bytes) says how to choose one.

## Albums
A short piece can't pay for many patterns by itself. An album stores one antidictionary for many named pieces, and gives back any of them without decoding the others.

```stet
import crafts/lace/albums { Piece }
import crafts/lace/notation

fn main() {
  var stored = albums.make([
    Piece { name: "edging", bits: notation.to_bits("CTC> CTC> CTC> TTP\n".repeat(100)) },
    Piece { name: "rosé", bits: notation.to_bits("CTPCT> CTPCT\n") },
  ])

  stored = albums.add(stored, Piece { name: "corner", bits: notation.to_bits("CTC> TTP\n") })

  album = albums.open(stored, max_bits: 1_000_000)
  for listing in album.contents() { Console.print("{listing.name}: {listing.size} bits") }

  match album.piece("rosé") {
    some(bits) => Console.print(notation.to_text(bits))
    none => Console.print("no piece has that name")
  }
}
```

| Call | What it does |
|-|-|
| `albums.make(pieces, max_pattern_size)` | Returns an album's bytes. A name has 1 to 255 bytes. If one is empty, too long or repeated, it fails with a `BadName`, which has the `fault` and the first such piece's `position`. |
| `albums.add(stored, piece, max_bits, max_pattern_size)` | Returns the bytes of an album of the old pieces and then this one. `max_pattern_size` is as for `make`. It fails first with any `Refusal` that `open` would, then with a `BadName` at the position that the piece would have had, and then as `too_large` if all the pieces together exceed `max_bits`. |
| `albums.open(stored, max_bits)` | Returns an `Album`, or fails with a `Refusal`. `max_bits` limits all the pieces together, and has the same default as for a stream. |
| `album.contents()` | Returns each piece's `name` and its `size` in bits, in the order that you gave them. |
| `album.absent_patterns()` | Returns the patterns, shortest first. None occurs in any piece. |
| `album.piece(name)` | Returns the piece's bits, or none if no piece has that name. It fails as `malformed` if the piece was forged and makes no sense. |

If the album lists some patterns, and none of them occurs in the new piece or is longer than `max_pattern_size`, `add` keeps them all. It codes the piece with them, and copies the old pieces without decoding them. It looks for no new patterns then, so **a grown album can still be larger than one made afresh.**

Otherwise `add` decodes the old pieces, and returns just what `make` does for them and the new one under that limit. That's common in a small album, and always happens in one that lists no pattern. **It takes as much time and memory as taking the pieces out and making the album, however short the new piece is.** For a large piece of noise, whether it's old or new, that may not fit: 32 MB of noise take 13 s and 2.6 GB, and 256 MiB would take over 20 GB.

An album doesn't record the limit that it was made with, so if you want a low `max_pattern_size`, pass it each time that you add.

An album is never longer than its pieces' bytes and names, plus 24 bytes a piece, plus 40. A stream that's opened as an album is refused as `not_an_album`, and an album that's decompressed as `not_a_stream`. The format is described at the top of albums.stet and coder/entries.stet.

An open album keeps its own copy of the kept bits, so you can drop the bytes that it came from.

## Untrusted bytes
**Always pass a low `max_bits` to `decompress`, `open` and `add` if you don't trust the bytes.** Limiting their size isn't enough, since 22 bytes can stand for 256 MiB, and the default limit is far too high. For an album, limit its size as well, since its list of names takes memory whatever `max_bits` is.

| Call | The most memory that it takes, besides its arguments |
|-|-|
| `decompress` | 50 bytes for each bit that `max_bits` allows, plus 10 MB |
| `albums.open` | 50 bytes for each such bit, plus 100 times the album's size, plus 10 MB |
| `albums.add` | 100 bytes for each such bit, plus 100 times the album's size, plus 10 MB |

So with a `max_bits` of a million, a stream takes at most 60 MB, and adding to an album of up to 100 KB takes at most 120 MB. Most of that is for the tables of very many patterns, and lace takes far less. `lace.absent_patterns` has no `max_bits`, so limit the stream's size for that. It can take about 100 times as much.

## Speed
Both directions take constant work for each bit. bench/archive.stet times an archive of made-up lace, one piece after another. On four cores with AVX-512 it takes about 0.7 s, and peaks at 57 MB, of which 52 MB are the caller's own texts and bits.

| Pieces | Characters | `to_bits` | `compress` | `decompress` | `to_text` |
|-|-:|-:|-:|-:|-:|
| 10 long strips | 198 million | 35 ms | 80 ms | 45 ms | 50 ms |
| 2,000 edgings | 108 million | 8 ms | 95 ms | 40 ms | 8 ms |
| 20,000 motifs | 16 million | 9 ms | 220 ms | 65 ms | 11 ms |

A long input is shared among the cores, unless `STET_CORES` is 1, and the answers are the same either way. The archive takes about 1.2 s on one core, and about as long on four without AVX-512.

These are rough times for other input, from test/megabytes.stet and slow/large_dictionaries.stet.

| 4 MB of | Compressed size | Compress | Decompress |
|-|-:|-:|-:|
| Made-up lace, as the notation's bits | 286 KB | 7 ms | 4 ms |
| Zeros | 21 bytes | 1 ms | 6 ms |
| Noise | 21 bytes more | 1.6 s | 40 ms |
| One block of noise, 32 times | 689 KB | 0.9 s | 0.6 s |
| Noise with one bit in eight set | 3.9 MB | 3.4 s | 4.7 s |

test/albums.stet times these albums, and takes out every piece in shuffled order. The 20,000 motifs take 1.8 MB as separate streams.

| Pieces | As bits | Album, with names | Make | Open | Take all |
|-|-:|-:|-:|-:|-:|
| 10 long strips | 62 MB | 4.1 MB | 170 ms | 1 ms | 80 ms |
| 2,000 edgings | 33 MB | 2.5 MB | 180 ms | 1 ms | 20 ms |
| 20,000 motifs | 5.1 MB | 555 KB | 120 ms | 2 ms | 35 ms |
| 100,000 motifs | 26 MB | 2.8 MB | 600 ms | 15 ms | 240 ms |
| 100,000 scraps of noise, of 55 bits each | 700 KB | 1.5 MB | 650 ms | 12 ms | 140 ms |

The same script adds a piece to some of those albums.

| Pieces | Add the first piece again | Add noise, which makes the album afresh |
|-|-:|-:|
| 10 long strips | 10 ms | 180 ms |
| 2,000 edgings | 2 ms | 130 ms |
| 20,000 motifs | 1 ms | 100 ms |

Adding eight zero bytes to 260 MB of repeated noise, which lists 600,000 patterns, takes about 10 s. Most of that is making the album.

## Memory
The less that the input repeats itself, the more memory it takes to compress. These are multiples of the size of the bits, or of all the pieces' bits. Each call can take 20 MB more, and `make` another 500 bytes for each piece and three copies of its name.

| Input | `compress` | `make` | `decompress`, with its result |
|-|-:|-:|-:|
| Lace whose stitch lasts for some rows, as in the benchmark | 2 | 6 | 1 |
| Lace with each stitch drawn afresh, as in its mixed strip | 10 | 30 | 1 |
| Noise | 100 | 100 | 1 |
| The worst found, which is a shift register's output repeated seven times | 300 | 300 | 300 |

Noise that's repeated about seven times comes halfway to the worst. When `add` makes the album afresh, it takes a copy of all the pieces, and then as much as `open` or `make` does, whichever is more.

All the figures for memory are the peak that's resident in a native build, besides the call's arguments. test/memory.stet checks them on samples of each kind.

## What's proved
The proofs cover every input and every fast path, with two gaps.

- **`compress`, `make` and `add` aren't proved to return.** Each rule about them holds whenever they don't panic. The search for patterns isn't proved, so they check the patterns on every call, and would panic before they returned a wrong answer. The rules marked *(checked)* rest on that. The check is proved to notice every occurrence of a pattern.
- Any call can run out of memory. How much memory a call takes is only tested or measured.

For streams:

- **What you compress comes back,** bit for bit and at its exact length, as long as `max_bits` allows that many.
- **Every listed pattern is absent from your input,** and is within your limit on length *(checked)*. `absent_patterns` lists all of a stream's patterns, and no others.
- A stream is at most 27 bytes longer than its input *(checked)*.
- **A stream is refused if it's cut short, or if any one of its bytes has changed.** So are any bytes that start wrongly, don't have the size that they state, or fail their checksum.
- **No stream can crash or hang `decompress` or `absent_patterns`,** even a forged one.
- `decompress` never returns more than `max_bits` bits. It builds no tables for patterns that take more than `max_bits + 9` bits to store.
- `decompress` accepts just the streams that are in the format (coder/format.stet) and within `max_bits`. Even a forged stream can't list a pattern that occurs in the bits that it gives.

For albums, whether they came straight from `make` or have been added to since:

- **Each name gives back its own piece,** bit for bit and at its exact length. So adding never changes what an old name gives back. Any other name is unknown. Taking a piece can't change an album, which the compiler checks.
- **The contents are each piece's name and length, in order,** with an added piece last.
- `open` accepts the album if `max_bits` allows its pieces' total. Otherwise it refuses it as too large, with that total.
- **Every listed pattern is absent from every piece** *(checked)*. Each is within the limit on length that you gave to the latest `make` or `add` *(checked)*.
- **Adding either keeps just the album's patterns, or gives exactly the bytes that `make` does** for all the pieces under that limit. It's always the second if the album lists no pattern, or one that's too long or occurs in the new piece.
- An album is never longer than its pieces' bytes and names, plus 24 bytes a piece, plus 40 *(checked)*.
- `make` refuses just the lists that have a bad name. It reports the first one, with its fault and position.
- `add` refuses such an album for just three reasons, in this order. The old pieces exceed `max_bits`, the new name is bad, or all the pieces together exceed `max_bits`. It reports that total, or the name's fault and position. A total of more than 2^56 bits is refused as malformed.

For damaged or forged albums:

- **`open` refuses an album from `make` if it's cut short, has bytes after its end, or has any one byte changed.** Both `open` and `add` refuse any bytes that start wrongly, don't have the size that they state, or fail their checksum.
- No bytes are accepted both as a stream and as an album.
- **No bytes can crash or hang `open`, or an open album's calls.** For `add`, that's only tested.
- An open album's pieces have no more than `max_bits` bits in all. `open` has the same limit on tables as `decompress`.
- An album's `absent_patterns` lists all of its patterns, and no others. Even a forged album can't list one that occurs in a piece that it gives.

For the notation and bit strings:

- **Instructions come back exactly as you wrote them.** `to_bits` accepts just the texts of its seven characters, and otherwise reports where the first unknown one is. Any bits that `to_text` accepts come back too.
- No text or bits can crash or hang `to_bits` or `to_text`.
- Two `Bits` are equal exactly when they have the same bits.

The laws that join several calls are in proved.stet. The encoder and the decoder are proved against a model that takes one bit at a time (coder/model.stet), and the notation against one that takes a letter at a time (codes.stet). The longer proofs are in coder/proofs/ and proofs/.

## What's only tested
- **That `compress`, `make` and `add` don't panic on ordinary input.** A slip in searching, pruning, building the trie or encoding could cause a panic. `compress` is run on every input of up to 10 bits, and all three calls on generated inputs and on megabytes of lace.
- **That anything gets smaller.** A stream or an album with no patterns would satisfy every proof. That the search finds all the shortest absent patterns, with no shorter one inside them, is tested against a plain search. That each kept pattern pays for itself is tested against every other choice of up to eight patterns. Whole streams are tested against a plain `compress` (plain.tests).
- That `absent_patterns` lists each pattern once, and the shortest first, for a stream or an album.
- That `make` finds and keeps the right patterns. Whole albums are tested against the plain version too. It's also only tested that the pieces' order doesn't change the patterns, and that an album of one piece lists what its stream does.
- That `open` refuses a forged album with bad or repeated names.
- **That no forged album can crash or hang `add`.** It's run on albums with bits flipped under a good checksum, and on every trie of up to 12 bits. Those tests also check that it refuses a forged album as `open` does, changes none of its old pieces, and either keeps its patterns or makes it afresh.
- That `add` keeps the album's patterns whenever they suit the piece, and then decodes no old piece. Whole albums are tested against the plain version.
- Which `Refusal` a bad stream or a damaged album gets, and its words.
- `Bits.parse`, and the printing of bits and patterns as digits.
- That `max_bits` limits the memory that `decompress`, an album and `add` take, which is tested on forged ones.
- The figures for memory, which test/memory.stet checks on samples. Those for untrusted bytes are above the worst that was found, and aren't proved.
- That adding takes at most twice as long as taking the pieces out and making the album, which test/albums.stet times on several kinds of album and piece.
- The speed, the constant work for each bit and the time to take one piece among many are only measured.
