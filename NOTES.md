# Notes

## Rules that must always hold
1. Whatever I compress comes back bit for bit and at its exact length, even if it's empty or ends in forced bits. That holds within my limit on bits and the memory available.
2. Every listed pattern really is absent from my input, is within my length limit, and has no shorter absent pattern inside it.
3. A pattern is only kept if it saves me more than it costs to store.
4. A stream that's cut short, or that fails its checksum, is refused.
5. No stream can crash the decoder, make it return more bits than I allowed, or make it take memory out of proportion to that limit. That holds within my limit and the memory available, so if I allow more bits than there's memory for, it can still run out.
6. The work for each bit doesn't grow with my input, so a few megabytes take seconds. Nor does it grow with the number of pieces in an album.
7. Each name in an album gives back its own piece, bit for bit and at its exact length, whatever else is in the album and whatever I took out before.
8. Every pattern that an album lists is absent from every one of its pieces. Rules 2 and 3 hold for the pieces together, and no occurrence runs from one piece into the next.
9. A cut or damaged album is refused. A stream isn't accepted as an album, nor an album as a stream.
10. Rule 5 holds for albums too, with the limit on all the pieces together. Only the list of names may take memory in proportion to the album's own size.
11. An album is never longer than its pieces' bytes and names, plus 24 bytes a piece, plus 40.
12. After I add a piece, the contents are the old names and lengths in their order, and then the new one's. The result is an ordinary album, so rules 7 to 11 hold for it.
13. Adding never changes what an old name gives back.
14. No bytes can crash or hang the call that adds, within my limit on bits and the memory available.
15. Adding either keeps all of an album's patterns, or gives exactly the album that I'd make afresh.
16. After adding, no listed pattern occurs in any piece or is longer than the limit that I gave.
17. Adding never takes much longer than taking the pieces out and making the album afresh.

## Other rules
- A pattern costs two bits for each node that it adds to the trie. Patterns that share nodes are judged together, and a branch that only breaks even is dropped.
- A shortest absent pattern that forces no bit is never listed.
- A stream that's longer than it would be with no patterns is refused as malformed. `compress` never writes one.
- A stream's size is tested before its checksum, so damage to the size is reported as a cut or as trailing bytes.
- Bytes after the end of a stream are refused, and so are kept bits that are left over.
- `absent_patterns` tests a stream's size and checksum but doesn't decode it, so it may list the patterns of a forged stream that `decompress` refuses.
- `notation.to_text` refuses bits that end partway through a move.
- Making an album of the same pieces with the same limit always gives the same bytes, and their order never changes its patterns. Adding the same piece to the same album with the same limit always gives the same bytes.
- A name is text of 1 to 255 bytes, compared byte for byte. The first piece whose name is empty, too long or repeated is reported, by its position from 0.
- Listing an album's contents decodes no piece. Taking one decodes no other, and its time doesn't grow with their number.
- An album over the limit is refused as too large, with its pieces' total. A forged total of more than 2^56 bits is malformed, as it is in a stream.
- Opening an album finds bad names and bad patterns. It also refuses patterns that take more room than all the pieces' bits, and a piece that's stored in more bytes than it has. Any other fault in a piece's kept bits is found when that piece is taken, and the other pieces can still be taken.
- Adding refuses first what opening would, then a bad name, at the position that the piece would have had, and then a total over the limit, as too large. A total of more than 2^56 bits is malformed here too, since only a forged album can reach it.
- If adding decodes the old pieces, it refuses a forged one that makes no sense as malformed. Otherwise that piece is carried over, and still fails when it's taken.
