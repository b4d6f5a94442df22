// Why a decoder comes to the symbols that were written: the encoder's last number lies inside the
// range of each symbol before it.
part of range_coder

// A range, in numbers of any length. They have `size` bytes.
spec data Span { size: Int, start: Int, range: Int }

spec fn whole_span() -> Span { Span { size: 8, start: 0, range: (1 << 64) - 1 } }

spec fn span_of(bytes: [u8], low: Int, range: Int) -> Span {
  Span { size: bytes.size + 8, start: big_endian(bytes) * (1 << 64) + low, range }
}

spec fn Span.after(self, symbol: Symbol) -> Span {
  part = @range >> symbol.bits
  start = @start + part * symbol.first
  range = part * symbol.count
  if range >= min_range { return Span { size: @size, start, range } }
  Span { size: @size + 4, start: start * (1 << word_bits), range: range * (1 << word_bits) }
}

// After a symbol that isn't valid, nothing is left.
spec fn narrowed(span: Span, symbols: [Symbol]) -> Span {
  decreases symbols.size

  next = symbols.first() else return span
  if not next.is_valid() { return Span { ..span, range: 0 } }
  narrowed(span.after(next), symbols[1..])
}

// Whether the number that the bytes begin with is in the range.
spec fn Span.holds(self, bytes: [u8]) -> Bool {
  0 <= @size <= bytes.size and 0 <= big_endian(bytes[..@size]) - @start < @range
}

// Whether a decoder in this state comes to these symbols, in order.
spec fn yields(bytes: [u8], position: Int, offset: Int, range: Int, symbols: [Symbol]) -> Bool {
  decreases symbols.size

  next = symbols.first() else return true
  part = range >> next.bits
  left = offset - part * next.first
  narrower = part * next.count
  if not (next.is_valid() and 0 <= left < narrower) { return false }
  if narrower >= min_range { return yields(bytes, position, left, narrower, symbols[1..]) }
  if not 0 <= position <= bytes.size - 4 { return false }

  longer = left * (1 << word_bits) + big_endian(bytes[position..position + 4])
  yields(bytes, position + 4, longer, narrower * (1 << word_bits), symbols[1..])
}

proof fn narrows_last(span: Span, symbols: [Symbol], last: Symbol) {
  require narrowed(span, symbols).range > 0, last.is_valid()
  claim narrowed(span, symbols + [last]) == narrowed(span, symbols).after(last)
  decreases symbols.size

  if symbols.first() is some(next) { narrows_last(span.after(next), symbols[1..], last) }
}

proof fn follows(bytes: [u8], span: Span, symbols: [Symbol]) {
  require span.size >= 0, narrowed(span, symbols).holds(bytes)
  claim span.holds(bytes)
  claim yields(bytes, span.size, big_endian(bytes[..span.size]) - span.start, span.range, symbols)
  decreases symbols.size

  if symbols.first() is some(next) {
    follows(bytes, span.after(next), symbols[1..])
    stays_inside(span.range, next)
    if span.after(next).size > span.size {
      big_endian_join(bytes[..span.size], bytes[span.size..span.size + 4])
    }
  }
}

proof fn stays_inside(range: Int, symbol: Symbol) {
  require symbol.is_valid(), (range >> symbol.bits) * symbol.count > 0
  claim (range >> symbol.bits) * symbol.first >= 0
  claim (range >> symbol.bits) * symbol.first + (range >> symbol.bits) * symbol.count <= range
}

proof fn ends_inside(before: [u8], low: u64, range: Int, symbols: [Symbol], bytes: [u8]) {
  require narrowed(whole_span(), symbols) == span_of(before, low, range), range > 0
  require bytes == before + big_endian_bytes(low, 8)
  claim carries(bytes, symbols)

  big_endian_join(before, big_endian_bytes(low, 8))
  follows(bytes, whole_span(), symbols)
}

proof fn adds_word(bytes: [u8], word: u32) {
  claim big_endian(bytes + big_endian_bytes(word, 4)) == big_endian(bytes) * (1 << word_bits) + word
}

proof fn adds_one(before: [u8], after: [u8], at: Int) {
  require 0 <= at < before.size, after.size == before.size
  require after[..at] == before[..at], after[at] == before[at] + 1
  require every later in at + 1..before.size { after[later] == 0 and before[later] == 255 }
  claim big_endian(after) == big_endian(before) + 1
  decreases before.size

  last = before.size - 1
  if at < last { adds_one(before[..last], after[..last], at) }
}
