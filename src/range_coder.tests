// A symbol that takes some of the 65,536 parts of a range.
data Parts { first: u16, count: u16 } where count > 0 and Int(first) + count <= 65536

fn encode(symbols: [Parts]) -> List<u8> {
  var encoder = Encoder.new()
  for symbol in symbols { encoder.put(symbol.first, symbol.count, 16) }
  encoder.finish()
}

fn expect_symbols(bytes: [u8], symbols: [Parts]) {
  var decoder = Decoder.new(bytes)
  for symbol in symbols {
    expect symbol.first <= decoder.peek(16) < Int(symbol.first) + symbol.count
    decoder.advance(symbol.first, symbol.count, 16)
  }

  decoder.finish()
}

test "symbols are read as they were written" (symbols: List<Parts>) {
  expect_symbols(encode(symbols), symbols)
}

test "a long run takes the bits that its probabilities call for" {
  symbols = List.filled_by(8000, i => Parts { first: u16(i * 7919 % 49152), count: 16384 })
  bytes = encode(symbols)
  expect 2000 <= bytes.size <= 2008
  expect_symbols(bytes, symbols)
}

test "a carry passes through bytes that are full" {
  var bytes: List<u8> = [7, 1, 255, 255]
  carry(edit bytes)
  expect bytes == [7, 2, 0, 0]
}

test "bytes that are missing, left over or impossible are refused" {
  symbols = List.filled(5, Parts { first: 9, count: 1 })
  bytes = encode(symbols)
  expect expect_symbols(bytes[..bytes.size - 1], symbols) fails Invalid {}
  expect expect_symbols(bytes + [0], symbols) fails Invalid {}
  expect Decoder.new([1, 2, 3]) fails Invalid {}
  expect Decoder.new([u8(255); 8]).peek(16) fails Invalid {}
}
