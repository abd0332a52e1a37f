// The reasons that a compressed stream or an album may be refused.

pub type Refusal =
  | not_a_stream  // It doesn't start as this package's streams do.
  | not_an_album  // It doesn't start as this package's albums do.
  | truncated
  | trailing_bytes
  | bad_checksum
  | malformed        // Its checksum is right, but its contents make no sense.
  | too_large(Size)  // It holds this many bits, which is more than the caller allowed.

pub Refusal is Shown {
  fn text(self) -> Text {
    match self {
      :not_a_stream => "this isn't a compressed lace stream"
      :not_an_album => "this isn't a lace album"
      :truncated => "the stream is cut short"
      :trailing_bytes => "there's more data after the end of the stream"
      :bad_checksum => "the stream fails its checksum"
      :malformed => "the stream passes its checksum, but its contents are malformed"
      :too_large(size) => "the stream holds {size} bits, which is more than max_bits allows"
    }
  }
}
