test "only the refusal of the wrong kind of data names a kind" (refusal: Refusal) {
  expect "{refusal}".contains("stream") == (refusal is :not_a_stream)
  expect "{refusal}".contains("album") == (refusal is :not_an_album)
}
