// Codes trace headers exactly, whatever they hold.
//
// Each word is expected to change by the median of its last three changes. That follows a count or
// a position that rises steadily, even as a float, and isn't thrown off by an operator's mark. What
// the word differs by is written in two halves, each with a model of its own.
import ./dt1 { header_size }
import ./model { Model }
import ./range_coder { Decoder, Encoder, Invalid, Symbol }

const word_size = 4
const symbols_per_word = 4

type Word { value: u32 = 0, changes: [i32; 3] = [0; 3], low: Model, high: Model }

pub type HeaderCoder { words: List<Word> }
  claim @words.size * word_size == header_size

pub fn HeaderCoder.new() -> HeaderCoder {
  HeaderCoder {
    words: List.filled(header_size / word_size, Word { low: Model.new(), high: Model.new() }),
  }
}

// Whether these symbols stand for this header, and leave the coder as `next`.
pub spec fn HeaderCoder.codes(self, header: [u8], symbols: [Symbol], next: HeaderCoder) -> Bool {
  opaque
  header.size == header_size
    and symbols.size == symbols_per_word * @words.size
    and @codes_words(@words.size, header, symbols, next.words)
}

// The same, of the first `count` words.
spec fn HeaderCoder.codes_words(
  self,
  count: Int,
  header: [u8],
  symbols: [Symbol],
  next: [Word],
) -> Bool {
  require count <= @words.size, header.size == header_size, next.size == @words.size
  require symbols.size >= symbols_per_word * count

  every i in 0..count {
    own = symbols[symbols_per_word * i..symbols_per_word * (i + 1)]
    @words[i].codes(header.load_le32(word_size * i), own, next[i])
  }
}

spec fn Word.codes(self, value: u32, symbols: [Symbol], next: Word) -> Bool {
  opaque
  (low, high) = split(value, @expected())
  symbols == @low.symbols(low) + @high.symbols(high)
    and @advanced(low, high) is some(word)
    and identical(word, next)
}

pub fn HeaderCoder.encode(edit self, header: [u8], edit encoder: Encoder) {
  require header.size == header_size
  claim (old encoder.written).is_prefix_of(encoder.written)
  claim (old self).codes(header, encoder.written[old encoder.written.size..], self)

  for i, edit word in @words { word.encode(header.load_le32(word_size * i), edit encoder) }
}

pub fn HeaderCoder.decode(edit self, edit decoder: Decoder, edit header: [u8]) {
  require header.size == header_size
  claim every sent: List<u8>, symbols: List<Symbol>, next: HeaderCoder {
    if (old self).codes(sent, symbols, next) and symbols.is_prefix_of(old decoder.coming) {
      succeeds
        and header == sent
        and identical(self, next)
        and decoder.coming == (old decoder.coming)[symbols.size..]
    }
  }

  for i, edit word in @words {
    invariant every k in i..@words.size { identical(@words[k], (old @words)[k]) }
    invariant every sent: List<u8>, symbols: List<Symbol>, next: HeaderCoder {
      if (old self).codes(sent, symbols, next) and symbols.is_prefix_of(old decoder.coming) {
        header[..word_size * i] == sent[..word_size * i]
          and identical(@words[..i], next.words[..i])
          and decoder.coming == (old decoder.coming)[symbols_per_word * i..]
      }
    }

    // This word's symbols come next.
    prove every sent: List<u8>, symbols: List<Symbol>, next: HeaderCoder {
      if (old self).codes(sent, symbols, next) and symbols.is_prefix_of(old decoder.coming) {
        decoder.coming.size >= symbols_per_word
          and word.codes(
            sent.load_le32(word_size * i),
            decoder.coming[..symbols_per_word],
            next.words[i],
          )
      }
    }

    store_word(edit header, word_size * i, word.decode(edit decoder))
  }
}

inline fn store_word(edit header: [u8], at: Size, value: u32) {
  require at + word_size <= header.size
  claim every sent: List<u8> {
    if sent.size == header.size
        and (old header)[..at] == sent[..at]
        and value == sent.load_le32(at) {
      header[..at + word_size] == sent[..at + word_size]
    }
  }

  header.store_le32(at, value)
}

inline fn Word.encode(edit self, value: u32, edit encoder: Encoder) {
  claim (old encoder.written).is_prefix_of(encoder.written)
  claim encoder.written.size == old encoder.written.size + symbols_per_word
  claim (old self).codes(value, encoder.written[old encoder.written.size..], self)

  (low, high) = split(value, @expected())
  @low.write(low, edit encoder)
  @high.write(high, edit encoder)
  @advance(low, high)
}

inline fn Word.decode(edit self, edit decoder: Decoder) -> u32 {
  claim every sent: u32, next: Word {
    if (old decoder.coming).size >= symbols_per_word
        and (old self).codes(sent, (old decoder.coming)[..symbols_per_word], next) {
      succeeds
        and result == sent
        and identical(self, next)
        and decoder.coming == (old decoder.coming)[symbols_per_word..]
    }
  }

  low = i16.of(@low.read(edit decoder)) else fail Invalid {}
  high = i16.of(@high.read(edit decoder)) else fail Invalid {}
  @advance(low, high)
  @value
}

fn Word.expected(self) -> u32 {
  [a, b, c] = @changes
  @value +% u32.wrap(max(min(a, b), min(max(a, b), c)))
}

// Moves on to the next trace's word, which differs from the expected one by these halves.
fn Word.advance(edit self, low: i16, high: i16) {
  claim @value == join(low, high, (old self).expected())

  next = join(low, high, @expected())
  @changes = [i32.wrap(next -% @value), @changes[0], @changes[1]]
  @value = next
  @low.learn(low)
  @high.learn(high)
}

// `advance`, in the form that a claim can call. To a proof, it's none if that would panic.
fn Word.advanced(self, low: i16, high: i16) -> Word? {
  var next = copy self
  next.advance(low, high)
  next
}

// Both halves are signed, so that a small difference of either sign has a high half of 0.
fn split(value: u32, expected: u32) -> (i16, i16) {
  claim join(result.0, result.1, expected) == value by bits

  difference = value -% expected
  (i16.wrap(difference), i16.wrap((difference +% 0x8000) >> 16))
}

fn join(low: i16, high: i16, expected: u32) -> u32 {
  expected +% u32.wrap(low) +% (u32.wrap(high) <<% 16)
}
