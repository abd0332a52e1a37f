# lace
This package makes an archive of bobbin-lace instructions much smaller, and gives every one of them back exactly as it was written. It's a library for programs in Stet, and it works on any other string of bits too.

Lace is worked in crosses and twists, and the craft rules out many sequences of them. So at many places in the instructions only one thing can come next, and there's no need to store it. The package finds the shortest patterns of bits that never occur in your lace, stores a list of them, and leaves out every bit that the list makes inevitable. Decompressing puts those bits back. Such a list is known as an antidictionary.

## Compress some lace
In your own project, add the package with `stet add PATH/TO/lace crafts/lace`. Then save this as main.stet, and run it with `stet run main.stet`.

```stet
import crafts/lace
import crafts/lace/notation

fn main() {
  instructions = "CTC> CTC> CTC> TTP\nCTC< CTC< CTC< TTP\n".repeat(100)
  stream = lace.compress(notation.to_bits(instructions))
  Console.print("{instructions.size} characters in {stream.size} bytes")

  bits = lace.decompress(stream, max_bits: 1_000_000)
  Console.print("the same: {notation.to_text(bits) == instructions}")
}
```

It prints:

```text
3800 characters in 77 bytes
the same: true
```

The instructions use `C` for a cross, `T` for a twist, `P` for a pin, `<` and `>` for a step to the next pair, spaces and line feeds. Any other character is refused. The compressed bytes are called a *stream*, and you can save them wherever you like.

| Call | What it does |
|-|-|
| `notation.to_bits(text)`, `notation.to_text(bits)` | They turn written instructions into bits, and back into the same text. |
| `lace.compress(bits, max_pattern_size)` | It returns a stream. Patterns may have up to 56 bits, unless you pass a lower limit, which is quicker. |
| `lace.decompress(stream, max_bits)` | It returns the bits, or fails with a `Refusal` that says what's wrong. It refuses more than `max_bits` bits, which is 2^31 (256 MiB) unless you pass another limit. |
| `lace.absent_patterns(stream)` | It returns the patterns that the stream lists, shortest first. They print as digits. |
| `Bits.of_bytes(bytes)`, `Bits.first(bytes, size)`, `Bits.parse("0110")` | They make a `lace.Bits` from other data, highest bit first. Read one with `.bytes`, `.size` and `.bit(at)`. |

**For bytes that you don't trust, always pass a low `max_bits`.** [Untrusted bytes](#untrusted-bytes) says how to choose one.

## Keep many pieces in an album
A short piece of lace saves too little to pay for its own list of patterns. An *album* stores one list for many named pieces, and gives back any of them without decoding the others.

```stet
import crafts/lace/albums { Piece }
import crafts/lace/notation

fn main() {
  var stored = albums.make([
    Piece { name: "edging", bits: notation.to_bits("CTC> CTC> CTC> TTP\n".repeat(100)) },
    Piece { name: "rosé", bits: notation.to_bits("CTPCT> CTPCT\n") },
  ])

  stored = albums.add(stored, Piece { name: "corner", bits: notation.to_bits("CTC> TTP\n") })

  album = albums.open(stored, max_bits: 1_000_000)
  for listing in album.contents() { Console.print("{listing.name}: {listing.size} bits") }

  match album.piece("rosé") {
    some(bits) => Console.print(notation.to_text(bits).trim_end())
    none => Console.print("no piece has that name")
  }
}
```

It prints:

```text
edging: 4900 bits
rosé: 32 bits
corner: 23 bits
CTPCT> CTPCT
```

| Call | What it does |
|-|-|
| `albums.make(pieces, max_pattern_size)` | It returns an album's bytes. A name has 1 to 255 bytes. If one is empty, too long or repeated, it fails with a `BadName`, which has the `fault` and the first such piece's `position`, counted from 0. |
| `albums.add(stored, piece, max_bits, max_pattern_size)` | It returns the bytes of an album of the old pieces and then this one. It fails first with any `Refusal` that `open` would, then with a `BadName` at the position that the piece would have had, and then as `too_large` if the new total exceeds `max_bits`. |
| `albums.open(stored, max_bits)` | It returns an `Album`, which has its own copy of what it needs, or fails with a `Refusal`. `max_bits` limits all the pieces together, and a refusal as `too_large` gives their total. |
| `album.contents()` | It returns each piece's `name` and its `size` in bits, in the order that you gave them. |
| `album.piece(name)` | It returns the piece's bits, or none if no piece has that name. It fails as `malformed` if the piece was forged and makes no sense. |
| `album.absent_patterns()` | It returns the album's patterns, shortest first. |

The two limits have the same defaults as for a stream. A stream that's opened as an album is refused as `not_an_album`, and an album that's decompressed is refused as `not_a_stream`.

### Before you add to an album
If the album lists some patterns, and none of them occurs in the new piece or is longer than `max_pattern_size`, `add` keeps them all and decodes no old piece. That's quick, but it looks for no new patterns, so **a grown album can be larger than one made afresh.**

Otherwise `add` decodes the old pieces, and returns just what `make` does for them and the new one. That's common in a small album, and always happens in one that lists no pattern. **It takes as much time and memory as taking the pieces out and making the album, however short the new piece is.** For a large piece of noise, whether it's old or new, that may not fit: 32 MB of noise take 13 s and 2.6 GB, and 256 MiB would take over 20 GB.

An album doesn't record the limit that it was made with, so if you want a low `max_pattern_size`, pass it each time that you add.

## What's proved
Stet's prover has checked these promises for every input. They have two limits. Any call can run out of memory. And `compress`, `make` and `add` aren't proved to return: the search for patterns isn't proved, so they check its answer on every call, and would panic rather than store a wrong one. The promises marked *(checked)* rest on that check.

- **What you compress comes back,** bit for bit and at its exact length, as long as `max_bits` allows that many. Written instructions come back exactly too, and `to_bits` refuses only a character that isn't in the notation.
- **Each name in an album gives back its own piece,** however many have been added since, and any other name is unknown. The contents are each piece's name and length, in order.
- **Every listed pattern really is absent** from your input, or from every piece, and is within the limit on length that you gave last *(checked)*. Even forged bytes can't list a pattern that occurs in the bits that they give.
- **Nothing grows by much** *(checked)*. A stream is at most 27 bytes longer than its input. An album is never longer than its pieces' bytes and names, plus 24 bytes a piece, plus 40.
- **Adding to an album from this package either keeps just its patterns, or gives exactly the bytes that `make` does.** It's always the second if the album lists no pattern, or one that's too long or occurs in the new piece.
- **Good input isn't refused.** `make` refuses only a bad name, and reports the first one. If an album came from this package, `open` refuses it only for exceeding `max_bits`, and `add` only for a bad name or too large a total, in the order given above.
- **Damage is noticed.** A stream from `compress` or an album from `make` is refused if it's cut short, or if any one of its bytes has changed. So are any bytes that start wrongly, don't have the size that they state, or fail their checksum. No bytes are accepted both as a stream and as an album.
- **No bytes can crash or hang the calls that read them,** which are `decompress`, `absent_patterns`, `open` and an open album's calls. Nor can any input crash or hang `to_bits` or `to_text`.
- **You never get more than `max_bits` bits** from a stream, or from an album's pieces in all. No lookup tables are built for a list of patterns that takes more than `max_bits + 9` bits to store.

## What's only tested
- Tests run `compress`, `make` and `add` on generated inputs and on megabytes of lace, to check that they don't panic. They also run `add` on forged albums, to check that it doesn't crash, hang or change an old piece.
- **It's only tested that anything gets smaller,** since a list with no patterns would satisfy every proof. Tests compare whole streams and albums with those of a slow, plain version. They also check that the patterns are the shortest absent ones, that each pays for itself, and that the pieces' order doesn't change them.
- It's only tested that `add` keeps the patterns whenever they suit the new piece.
- Tests check which `Refusal` damaged bytes get and how it's worded, and that `open` refuses a forged album with bad names. They also cover the order in which patterns are listed, `Bits.parse`, and the printing of bits and patterns.
- Everything about time and memory is only tested or measured. That includes the figures below, and that adding takes at most twice as long as taking the pieces out and making the album.

## Untrusted bytes
**Always pass a low `max_bits` to `decompress`, `open` and `add` if you don't trust the bytes.** The checksum finds accidents, and not forgery. Limiting their size isn't enough, since 22 bytes can stand for 256 MiB, and the default limit is far too high. For an album, limit its size as well, since its list of names takes memory whatever `max_bits` is.

| Call | The most memory that it takes, besides its arguments |
|-|-|
| `decompress` | 50 bytes for each bit that `max_bits` allows, plus 10 MB |
| `albums.open` | 50 bytes for each such bit, plus 100 times the album's size, plus 10 MB |
| `albums.add` | 100 bytes for each such bit, plus 100 times the album's size, plus 10 MB |

So with a `max_bits` of a million, a stream takes at most 60 MB, and adding to an album of up to 100 KB takes at most 120 MB. These bounds are above the worst that has been found, and real lace takes far less. `lace.absent_patterns` has no `max_bits`, so limit the stream's size for that. It can take about 100 times that size.

## Time and memory
Both directions take constant work for each bit. On four cores, 4 MB of lace take a few milliseconds each way, and an album of 20,000 short motifs takes about a tenth of a second to make. That album has 555 KB, where separate streams would have 1.8 MB. Input that's unlike lace is much slower, and 4 MB of noise can take up to 5 s each way. Long inputs are shared among the cores, unless `STET_CORES` is 1, and the answers are the same either way.

The less that the input repeats itself, the more memory it takes. These figures are multiples of the size of the bits, or of all the pieces' bits. Each call can take 20 MB more, and `make` another 500 bytes for each piece and three copies of its name.

| Input | `compress` | `make` | `decompress`, with its result |
|-|-:|-:|-:|
| Lace whose stitch lasts for some rows | 2 | 6 | 1 |
| Lace with each stitch drawn afresh | 10 | 30 | 1 |
| Noise | 100 | 100 | 1 |
| The worst found, which is a shift register's output repeated seven times | 300 | 300 | 300 |

Noise that's repeated about seven times comes halfway to the worst. When `add` makes the album afresh, it takes a copy of all the pieces, and then as much as `open` or `make` does, whichever is more.

All the figures for memory are the peak that's resident in a native build, besides the call's arguments. test/memory.stet checks them on samples of each kind.

## Working on the package
Run `stet prove` for the proofs, and `stet test --scripts` for the tests. `stet run demo/main.stet` runs a longer example. NOTES.md has the rules that a change has to keep.

In the code, a bit that the patterns make inevitable is *forced*, and the others are *kept*. The patterns are stored as a *trie*, which is a tree in which those that start alike share their first bits.

| To find | Look in |
|-|-|
| The calls, and the stored formats | lace.stet, albums.stet and notation.stet, and the top of coder/envelope.stet and coder/entries.stet |
| The steps that streams and albums share | coder/codebook.stet |
| The search for patterns | coder/search.stet |
| The proved laws that join several calls | proved.stet, with the longer proofs in proofs/ and coder/proofs/ |
| The plain versions that the fast code is held to | coder/model.stet and codes.stet for the proofs, and plain.tests for the tests |
| Programs that print timings | bench/archive.stet, test/albums.stet, test/megabytes.stet and slow/large_dictionaries.stet |
