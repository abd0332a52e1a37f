// The reasons that a compressed stream or an album may be refused.

pub type Refusal =
  | not_a_stream  // It doesn't start as this package's streams do.
  | not_an_album  // It doesn't start as this package's albums do.
  | truncated
  | trailing_bytes
  | bad_checksum
  | malformed        // Its checksum is right, but its contents make no sense.
  | too_large(Size)  // The total is this many bits, which is more than the caller allowed.

pub Refusal is Shown {
  fn text(self) -> Text {
    match self {
      :not_a_stream => "this isn't a compressed lace stream"
      :not_an_album => "this isn't a lace album"
      :truncated => "the data is cut short"
      :trailing_bytes => "the data has extra bytes after its end"
      :bad_checksum => "the data fails its checksum"
      :malformed => "the data passes its checksum, but its contents are malformed"
      :too_large(size) => "the total is {size} bits, which is more than max_bits allows"
    }
  }
}
