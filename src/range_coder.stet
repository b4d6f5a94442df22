// A range coder, which spends on each symbol the fraction of a bit that its probability calls for.
//
// The output is one long number, written in big-endian words of 32 bits. Each symbol narrows the
// range that the number lies in to its own part. The last 64 bits are the start of the final range.
//
// For proofs, an encoder remembers the symbols that it wrote, and a decoder those that are coming.
part proofs/range_coder

const word_bits = 32
const min_range = u64(1) << word_bits

// A range is cut into 2 to this power parts.
pub type PartBits = Int where 0 <= it <= 16

// The bytes can't have come from an `Encoder`.
pub data Invalid {}

// A symbol takes `count` of a range's parts, starting at the part `first`.
pub spec data Symbol { first: Int, count: Int, bits: PartBits }

pub spec fn Symbol.is_valid(self) -> Bool {
  @first >= 0 and @count > 0 and @first + @count <= 1 << @bits
}

pub type Encoder {
  bytes: List<u8> = [],
  low: u64 = 0,
  range: u64 = u64.max_value(),
  pub readonly written: ProofOnly<List<Symbol>> = proof_only([]),
}
  claim @range >= min_range
  claim narrowed(whole_span(), @written) == span_of(@bytes, @low, @range)

pub fn Encoder.new() -> Encoder {
  claim result.written.is_empty()

  Encoder {}
}

// How many bytes have been written so far.
pub fn Encoder.size(self) -> Size { @bytes.size }

// Narrows the range to a symbol's parts.
pub inline fn Encoder.put(edit self, first: u16, count: u16, bits: PartBits) {
  proved require Symbol { first, count, bits }.is_valid()
  claim @written == old @written + [Symbol { first, count, bits }]

  spec symbol = Symbol { first, count, bits }
  proof narrows_last(whole_span(), @written, symbol)
  @written = proof_only(@written + [symbol])

  part = @range >> bits
  offset = part * first
  @low = @low +% offset
  if @low < offset { carry(edit @bytes) }
  @range = part * count
  if @range < min_range {
    proof adds_word(@bytes, u32(@low >> word_bits))
    @bytes.put_be32(u32(@low >> word_bits))
    @low = @low <<% word_bits
    @range <<= word_bits
  }
}

// Adds 1 to the number that's been written.
fn carry(edit bytes: [u8]) {
  claim big_endian(bytes) == big_endian(old bytes) + 1

  for at in reverse 0..bytes.size {
    // The carry has passed only through full bytes, and has left them 0.
    invariant bytes[..at] == (old bytes)[..at]
    invariant every later in at..bytes.size { bytes[later] == 0 and (old bytes)[later] == 255 }

    bytes[at] = bytes[at] +% 1
    if bytes[at] != 0 {
      proof adds_one(old bytes, bytes, at)
      return
    }
  }

  panic("each range lies inside the first, so a carry can't leave the number")
}

pub fn Encoder.finish(take self) -> List<u8> {
  claim carries(result, old @written)

  spec before = self
  @bytes.put_be64(@low)
  proof ends_inside(before.bytes, before.low, before.range, before.written, @bytes)
  @bytes
}

// `offset` is how far the number is from the start of the range.
pub type Decoder {
  bytes: [u8],
  position: Size,
  offset: u64,
  range: u64,
  pub readonly coming: ProofOnly<List<Symbol>> = proof_only([]),
}
  claim yields(@bytes, @position, @offset, @range, @coming)

// Whether a new decoder of these bytes comes to these symbols, in order.
pub spec fn carries(bytes: [u8], symbols: [Symbol]) -> Bool {
  opaque
  bytes.size >= 8 and yields(bytes, 8, big_endian(bytes[..8]), whole_span().range, symbols)
}

pub fn Decoder.new(bytes: [u8]) -> Decoder fails Invalid {
  offset = bytes.be64(0) else fail Invalid {}
  Decoder { bytes, position: 8, offset, range: u64.max_value() }
}

// The same decoder, for a proof that knows what the bytes carry.
pub fn Decoder.of_sent(bytes: [u8], sent: ProofOnly<List<Symbol>>) -> Decoder fails Invalid {
  proved require carries(bytes, sent)
  claim succeeds and result.coming == sent

  Decoder { ..Decoder.new(bytes), coming: sent }
}

// Returns the part of the range that the number lies in.
pub inline fn Decoder.peek(self, bits: PartBits) -> u16 fails Invalid {
  claim if @coming.first() is some(next) and next.bits == bits {
    succeeds and next.first <= result < next.first + next.count
  }

  index = @offset / (@range >> bits)
  if index >= u64(1) << bits { fail Invalid {} }
  u16(index)
}

// Follows the encoder's `put`. The parts have to include the one that `peek` returned.
pub inline fn Decoder.advance(edit self, first: u16, count: u16, bits: PartBits) fails Invalid {
  claim if (old @coming).first() == Symbol { first, count, bits } {
    succeeds and @coming == (old @coming)[1..]
  }

  spec is_next = @coming.first() == Symbol { first, count, bits }
  @coming = proof_only(if is_next { @coming[1..] } else { [] })

  part = @range >> bits
  @offset -= part * first
  @range = part * count
  if @range < min_range {
    word = @bytes.be32(@position) else fail Invalid {}
    @position += 4
    @offset = (@offset << word_bits) | u64(word)
    @range <<= word_bits
  }
}

// Fails unless the symbols that were read are all that the encoder wrote.
pub fn Decoder.finish(self) fails Invalid {
  if @position != @bytes.size or @offset != 0 { fail Invalid {} }
}
