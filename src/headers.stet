// Codes trace headers exactly, whatever they hold.
//
// Each word is expected to change by the median of its last three changes. That follows a count or
// a position that rises steadily, even as a float, and isn't thrown off by an operator's mark. What
// the word differs by is written in two halves, each with a model of its own.
import ./dt1 { header_size }
import ./model { Model }
import ./range_coder { Decoder, Encoder, Invalid }

const word_size = 4

type Word { value: u32 = 0, changes: [i32; 3] = [0; 3], low: Model, high: Model }

pub type HeaderCoder { words: List<Word> }

pub fn HeaderCoder.new() -> HeaderCoder {
  HeaderCoder {
    words: List.filled(header_size / word_size, Word { low: Model.new(), high: Model.new() }),
  }
}

pub fn HeaderCoder.encode(edit self, header: [u8], edit encoder: Encoder) {
  require header.size == header_size

  for i, edit word in @words {
    (low, high) = split(header.load_le32(word_size * i), word.expected())
    word.low.write(low, edit encoder)
    word.high.write(high, edit encoder)
    word.advance(low, high)
  }
}

pub fn HeaderCoder.decode(edit self, edit decoder: Decoder, edit header: [u8]) {
  require header.size == header_size

  for i, edit word in @words {
    low = i16.of(word.low.read(edit decoder)) else fail Invalid {}
    high = i16.of(word.high.read(edit decoder)) else fail Invalid {}
    word.advance(low, high)
    header.store_le32(word_size * i, word.value)
  }
}

fn Word.expected(self) -> u32 {
  [a, b, c] = @changes
  @value +% u32.wrap(max(min(a, b), min(max(a, b), c)))
}

// Moves on to the next trace's word, which differs from the expected one by these halves.
fn Word.advance(edit self, low: i16, high: i16) {
  next = join(low, high, @expected())
  @changes = [i32.wrap(next -% @value), @changes[0], @changes[1]]
  @value = next
  @low.learn(low)
  @high.learn(high)
}

// Both halves are signed, so that a small difference of either sign has a high half of 0.
fn split(value: u32, expected: u32) -> (i16, i16) {
  claim join(result.0, result.1, expected) == value by bits

  difference = value -% expected
  (i16.wrap(difference), i16.wrap((difference +% 0x8000) >> 16))
}

fn join(low: i16, high: i16, expected: u32) -> u32 {
  expected +% u32.wrap(low) +% (u32.wrap(high) <<% 16)
}
