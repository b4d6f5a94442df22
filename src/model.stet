// Codes small signed numbers, giving short codes to those that have been common.
//
// A number is written as a token for its rough size, then its sign and its low bits as they are.
// The sizes 0 to 3 have a token each, and above that each doubling has two: 4-5, 6-7, 8-11, 12-15…
//
// A model changes only in `learn`, so until then `cost` says just what `write` would spend.
import ./range_coder { Decoder, Encoder, Invalid, Symbol }

const token_count = 32
const probability_bits = 15
const whole = 1 << probability_bits

// Every token starts with a count of 1, and each use adds this, so the first few uses count most.
const count_per_use = 32

// The counts are halved when they reach this total, so that old uses fade.
const max_total = 16384 * count_per_use
const max_uses_between_updates = 512

// Costs are counted in this fraction of a bit.
pub const cost_per_bit = 4096

pub type Number = Int where -65535 <= it <= 65535
type Magnitude = Int where 0 <= it <= 65535
pub type Token = Int where 0 <= it < token_count
type LowBits = Int where 0 <= it <= 14

type Counts = [u32; token_count]

pub type Model { shares: Shares, counts: Counts, uses_until_update: Int }

// A token has the parts of the range from its start up to the next token's.
type Shares { starts: [u16; token_count + 1], costs: [u32; token_count] }
  // Whatever has been learned, any number can be written.
  claim @starts[0] == 0 and @starts[token_count] == whole
  claim rises(@starts, token_count)
  // A cost is never out of date.
  claim every token in 0..token_count { is_priced(@starts, @costs, token) }

spec fn rises(starts: [u16; token_count + 1], last: Int) -> Bool {
  last <= token_count and every later in 0..=last {
    every earlier in 0..later { starts[earlier] < starts[later] }
  }
}

spec fn is_priced(starts: [u16; token_count + 1], costs: [u32; token_count], token: Token) -> Bool {
  parts = Int(starts[token + 1]) - starts[token]
  costs[token] == price_of(parts, probability_bits) + price_of(1, plain_bits(token))
}

// What some symbols cost, going only by the share of the range that each one takes.
pub spec fn price(symbols: [Symbol]) -> Int {
  symbols.sum(symbol => price_of(symbol.count, symbol.bits))
}

spec fn price_of(parts: Int, bits: Int) -> Int {
  bits * cost_per_bit - if 0 < parts <= whole { log2_of(u16(parts)) } else { 0 }
}

pub fn Model.new() -> Model {
  counts: Counts = [1; token_count]
  Model { shares: Shares.of(counts), counts, uses_until_update: 1 }
}

pub inline fn Model.cost(self, number: Number) -> u32 {
  claim result == price(@symbols(number))

  @shares.costs[token_of(number.abs())]
}

// What a number is written as: its token, and then its low bits and its sign.
pub spec fn Model.symbols(self, number: Number) -> [Symbol] {
  opaque

  claim result.size == 2

  token = token_of(number.abs())
  rest = 2 * (number.abs() - smallest_of(token)) + Int(number < 0)
  [@symbol(token), Symbol { first: rest, count: 1, bits: plain_bits(token) }]
}

pub spec fn Model.symbol(self, token: Token) -> Symbol {
  Symbol {
    first: @shares.starts[token],
    count: @shares.starts[token + 1] - @shares.starts[token],
    bits: probability_bits,
  }
}

pub inline fn Model.write(self, number: Number, edit encoder: Encoder) {
  claim encoder.written == old encoder.written + @symbols(number)

  magnitude = number.abs()
  token = token_of(magnitude)
  @write_token(token, edit encoder)

  // The number 0 has no more bits, and putting none changes nothing. That saves a branch.
  rest = 2 * (magnitude - smallest_of(token)) + Int(number < 0)
  encoder.put(u16(rest), 1, plain_bits(token))
}

pub inline fn Model.read(self, edit decoder: Decoder) -> Number fails Invalid {
  claim every number: Number {
    if @symbols(number).is_prefix_of(old decoder.coming) {
      succeeds and result == number and decoder.coming == (old decoder.coming)[2..]
    }
  }

  token = @read_token(edit decoder)
  rest = decoder.peek(plain_bits(token))
  decoder.advance(rest, 1, plain_bits(token))
  magnitude = smallest_of(token) + rest / 2
  if rest % 2 == 1 { -magnitude } else { magnitude }
}

pub inline fn Model.learn(edit self, number: Number) { @learn_token(token_of(number.abs())) }

// These three take tokens as they are, for symbols that have no size or sign.
pub inline fn Model.write_token(self, token: Token, edit encoder: Encoder) {
  claim encoder.written == old encoder.written + [@symbol(token)]

  encoder.put(
    @shares.starts[token],
    @shares.starts[token + 1] - @shares.starts[token],
    probability_bits,
  )
}

pub inline fn Model.read_token(self, edit decoder: Decoder) -> Token fails Invalid {
  claim every token: Token {
    if (old decoder.coming).first() == @symbol(token) {
      succeeds and result == token and decoder.coming == (old decoder.coming)[1..]
    }
  }

  part = decoder.peek(probability_bits)
  var passed = u16(0)
  for next in 1..=token_count {
    invariant passed < next and @shares.starts[passed] <= part
    invariant passed + 1 == next or part < @shares.starts[passed + 1]

    passed += u16(@shares.starts[next] <= part)
  }

  token: Token = Int(passed)
  decoder.advance(
    @shares.starts[token],
    @shares.starts[token + 1] - @shares.starts[token],
    probability_bits,
  )
  token
}

pub inline fn Model.learn_token(edit self, token: Token) {
  @counts[token] += count_per_use
  @uses_until_update -= 1
  if @uses_until_update == 0 { @update() }
}

// A young model does this often, and a settled one seldom.
fn Model.update(edit self) {
  if total_of(@counts) >= max_total {
    for edit count in @counts { count = count.ceil_div(2) }
  }

  @shares = Shares.of(@counts)
  @uses_until_update = min(1 + total_of(@counts) / (16 * count_per_use), max_uses_between_updates)
}

inline fn total_of(counts: Counts) -> Int { counts.sum(count => Int(count)) }

// Shares out the range by the counts.
fn Shares.of(counts: Counts) -> Shares {
  require total_of(counts) > 0

  total = total_of(counts)
  var starts = [u16(0); token_count + 1], costs = [u32(0); token_count], counted = 0
  for token in 0..token_count {
    invariant starts[0] == 0 and counted == counts[..token].sum()
    invariant starts[token] == counted * (whole - token_count) / total + token
    invariant rises(starts, token)
    invariant every earlier in 0..token { is_priced(starts, costs, earlier) }

    // Each token gets one part besides its share, so that any number can be written.
    counted += counts[token]
    starts[token + 1] = u16(counted * (whole - token_count) / total + token + 1)
    parts = starts[token + 1] - starts[token]
    costs[token] = u32((probability_bits + plain_bits(token)) * cost_per_bit - log2_of(parts))
  }

  Shares { starts, costs }
}

// The logarithm of a number of parts, in the units of a cost.
fn log2_of(parts: u16) -> Int {
  require 0 < parts <= whole

  if parts == 1 { return 0 }
  (F64(parts).log2() * F64(cost_per_bit)).round().to_int_clamped(0, probability_bits * cost_per_bit)
}

inline fn token_of(magnitude: Magnitude) -> Token {
  claim smallest_of(result) <= magnitude < smallest_of(result) + (1 << low_bits(result))

  dropped = u32(magnitude | 2).bit_width() - 2
  2 * dropped + (magnitude >> dropped)
}

inline fn low_bits(token: Token) -> LowBits { max(token / 2 - 1, 0) }

inline fn smallest_of(token: Token) -> Magnitude {
  (token - 2 * low_bits(token)) << low_bits(token)
}

// How many bits follow a token, counting the sign.
inline fn plain_bits(token: Token) -> range_coder.PartBits { low_bits(token) + Int(token > 0) }
