// Says exactly which bits a stream stands for, in the format at the top of lace.stet. `compress` is
// proved to write such a stream, and `decompress` to read every one of them and nothing else.

import leb128
import ./bit_string { Bits }
import ./digits { is_set, stretch }
import ./envelope
import ./model
import ./trie { Trie }

// The trie and the kept bits.
pub spec fn payload(stream: [u8]) -> [u8] {
  body = envelope.body_of(stream)
  body[leb128.end(body, 0)..]
}

// Whether a stream is intact, and starts with this size. Its payload can be no longer than a bare
// root and all of the input's bits would be.
pub spec fn states_size(stream: [u8], size: Int) -> Bool {
  body = envelope.body_of(stream)
  envelope.is_intact(stream, :stream)
    and leb128.end(body, 0) > 0
    and leb128.first(body) == size
    and payload(stream).size <= (2 + size + 7) / 8
}

// Whether it goes on with this trie.
pub spec fn opens(stream: [u8], size: Int, dictionary: Trie) -> Bool {
  states_size(stream, size) and dictionary.starts(payload(stream))
}

// Whether the bits from `start` on are just the input's kept bits, and then zeros up to a whole
// byte.
pub spec fn codes(bytes: [u8], start: Int, dictionary: Trie, input: Bits) -> Bool {
  kept = model.encoded(dictionary, input.digits())
  end = start + kept.size
  model.is_sound(dictionary)
    and model.accepts(dictionary, input.digits())
    and bytes.size == (end + 7) / 8
    and stretch(bytes, start, end) == kept
    and every at in end..8 * bytes.size { not is_set(bytes, at) }
}

pub spec fn stands_for(stream: [u8], dictionary: Trie, input: Bits) -> Bool {
  opens(stream, input.size, dictionary)
    and codes(payload(stream), dictionary.stored.size, dictionary, input)
}

// A body whose bits are a size, a trie and the kept bits is in the format.
pub proof fn is_written(stream: [u8], body: Bits, header: Bits, dictionary: Trie, input: Bits) {
  require envelope.is_intact(stream, :stream), envelope.body_of(stream) == body.bytes
  require header.bytes == leb128.encoding(input.size), header.size == 8 * header.bytes.size
  require model.is_sound(dictionary), model.accepts(dictionary, input.digits())
  require body.digits()
    == header.digits() + dictionary.stored.digits() + model.encoded(dictionary, input.digits())
  require body.size <= header.size + 2 + input.size
  claim stands_for(stream, dictionary, input)

  (start, kept) = (header.bytes.size, model.encoded(dictionary, input.digits()))
  (rest, middle) = (body.bytes[start..], dictionary.stored.size)
  prove body.size == header.size + middle + kept.size
  digits.bytes_agree(body.bytes[..start], 0, body.bytes, 0, start)

  digits.same_bytes(body.bytes[..start], header.bytes)
  leb128.reads_back(body.bytes, u64(input.size))
  prove payload(stream) == rest
  digits.bytes_agree(rest, 0, body.bytes, start, rest.size)
  prove stretch(rest, 0, middle + kept.size) == body.digits()[header.size..]
  prove body.digits()[header.size..] == dictionary.stored.digits() + kept
  prove stretch(rest, 0, middle) == stretch(rest, 0, middle + kept.size)[..middle]
  prove stretch(rest, middle, middle + kept.size) == stretch(rest, 0, middle + kept.size)[middle..]
}

// The plain decoder gets the input back from bytes that code it.
pub proof fn is_restored(bytes: [u8], start: Size, dictionary: Trie, input: Bits) {
  require codes(bytes, start, dictionary, input)
  claim model.restored(dictionary, stretch(bytes, start, 8 * bytes.size), input.size)
    == input.digits()

  model.decoding_undoes_encoding(dictionary, input.digits(), stretch(bytes, start, 8 * bytes.size))
}
