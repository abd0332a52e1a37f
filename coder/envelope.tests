import codec

test "the layout, with a checksum from zlib" {
  expect codec.hex(seal("hi", :stream)) == "4c414331" + "0200000000000000" + "6869" + "874e4ae9"
}

test "opening undoes sealing" (body: List<u8>) { expect open(seal(body, :stream), :stream) == body }

test "a refusal gives its reason" {
  stream = seal("bobbin", :stream)
  for size in 0..stream.size { expect open(stream[..size], :stream) fails :truncated }
  expect open(stream + [0], :stream) fails :trailing_bytes
  expect open(each("PK", "LAC2 and more than a header"), :stream) fails :not_a_stream

  for at in header_size..stream.size {
    var damaged = copy stream
    damaged[at] ^= 0x10
    expect open(damaged, :stream) fails :bad_checksum
  }
}

test "an album's envelope differs only in its start, and neither kind opens as the other" {
  album = seal("hi", :album)
  expect codec.hex(album) == "414c4231" + "0200000000000000" + "6869" + "cd123982"
  expect open(album, :album) == "hi".bytes
  expect open(album, :stream) fails :not_a_stream
  expect open(seal("hi", :stream), :album) fails :not_an_album
}
