# Notes

## Rules that must always hold
The rules about albums hold whether an album came straight from `make` or has been added to since.

1. Whatever I store comes back bit for bit and at its exact length, even if it's empty or ends in forced bits. In an album, each name gives back its own piece, whatever else is there, and whatever I added or took out before. That holds within my limit on bits and the memory available.
2. Every listed pattern really is absent from my input, or from every piece of an album, and has no shorter absent pattern inside it. It's within the limit on length that I gave last. No occurrence runs from one piece into the next.
3. A pattern is only kept if it saves me more than it costs to store. In an album, that's counted over all the pieces together.
4. A stream or an album that's cut short, or that fails its checksum, is refused. Neither is accepted as the other.
5. No bytes can crash or hang a call that reads them or adds to them, make it return more bits than I allowed, or make it take memory out of proportion to that limit. For an album, the limit is on all the pieces together, and only the list of names may take memory in proportion to the album's own size. If I allow more bits than there's memory for, a call can still run out.
6. The work for each bit doesn't grow with my input, or with the number of pieces in an album, so a few megabytes take seconds.
7. An album is never longer than its pieces' bytes and names, plus 24 bytes a piece, plus 40.
8. An album's contents are its pieces' names and lengths in the order that I gave them, with an added piece last.
9. Adding either keeps all of an album's patterns, or gives exactly the album that I'd make afresh.
10. Adding never takes much longer than taking the pieces out and making the album afresh.

## Other rules
- A pattern costs two bits for each node that it adds to the trie. Patterns that share nodes are judged together, and a branch that only breaks even is dropped.
- A shortest absent pattern that forces no bit is never listed.
- The same arguments always give the same bytes, in making an album and in adding to one.
- Names are compared byte for byte.
- Listing an album's contents decodes no piece, and the time to take one piece doesn't grow with the number of others.
- The stated size is tested before the checksum, so damage to the size is reported as a cut or as trailing bytes.
- A stream is malformed if it has kept bits left over, or if it's longer than it would be with no patterns. `compress` never writes either.
- A stream or an album that states a total of more than 2^56 bits is malformed, and not too large.
- `absent_patterns` tests a stream's size and checksum but doesn't decode it, so it may list the patterns of a forged stream that `decompress` refuses.
- Opening an album finds bad names and bad patterns. It also refuses patterns that take more room than all the pieces' bits, and a piece that's stored in more bytes than it has. Any other fault in a piece's kept bits is found when that piece is taken, and the other pieces can still be taken.
- If adding decodes the old pieces, it refuses a forged one that makes no sense as malformed. Otherwise that piece is carried over, and still fails when it's taken.
- `notation.to_text` refuses bits that end partway through a move.
