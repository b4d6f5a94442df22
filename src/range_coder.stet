// A range coder, which spends on each symbol the fraction of a bit that its probability calls for.
//
// The output is one long number, written in big-endian words of 32 bits. Each symbol narrows the
// range that the number lies in to its own part. The last 64 bits are the start of the final range.

const word_bits = 32
const min_range = u64(1) << word_bits

// A range is cut into 2 to this power parts.
pub type PartBits = Int where 0 <= it <= 16

// The bytes can't have come from an `Encoder`.
pub data Invalid {}

pub type Encoder { bytes: List<u8> = [], low: u64 = 0, range: u64 = u64.max_value() }

pub fn Encoder.new() -> Encoder { Encoder {} }

// How many bytes have been written so far.
pub fn Encoder.size(self) -> Size { @bytes.size }

// Narrows the range to `count` of its parts, starting at the part `first`.
pub inline fn Encoder.put(edit self, first: u16, count: u16, bits: PartBits) {
  part = @range >> bits
  offset = part * first
  @low = @low +% offset
  if @low < offset { carry(edit @bytes) }
  @range = part * count
  if @range < min_range {
    @bytes.put_be32(u32(@low >> word_bits))
    @low = @low <<% word_bits
    @range <<= word_bits
  }
}

// Adds 1 to the number that's been written.
fn carry(edit bytes: [u8]) {
  for at in reverse 0..bytes.size {
    bytes[at] = bytes[at] +% 1
    if bytes[at] != 0 { return }
  }

  panic("each range lies inside the first, so a carry can't leave the number")
}

pub fn Encoder.finish(take self) -> List<u8> {
  @bytes.put_be64(@low)
  @bytes
}

// `offset` is how far the number is from the start of the range.
pub type Decoder { bytes: [u8], position: Size, offset: u64, range: u64 }

pub fn Decoder.new(bytes: [u8]) -> Decoder fails Invalid {
  offset = bytes.be64(0) else fail Invalid {}
  Decoder { bytes, position: 8, offset, range: u64.max_value() }
}

// Returns the part of the range that the number lies in.
pub inline fn Decoder.peek(self, bits: PartBits) -> u16 fails Invalid {
  index = @offset / (@range >> bits)
  if index >= u64(1) << bits { fail Invalid {} }
  u16(index)
}

// Follows the encoder's `put`. The parts have to include the one that `peek` returned.
pub inline fn Decoder.advance(edit self, first: u16, count: u16, bits: PartBits) fails Invalid {
  part = @range >> bits
  @offset -= part * first
  @range = part * count
  if @range < min_range {
    word = @bytes.be32(@position) else fail Invalid {}
    @position += 4
    @offset = (@offset << word_bits) | u64(word)
    @range <<= word_bits
  }
}

// Fails unless the symbols that were read are all that the encoder wrote.
pub fn Decoder.finish(self) fails Invalid {
  if @position != @bytes.size or @offset != 0 { fail Invalid {} }
}
