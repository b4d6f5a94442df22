import ./made_up

// Returns the size of the headers once they're encoded.
fn expect_round_trip(headers: [List<u8>]) -> Size {
  var writer = HeaderCoder.new(), encoder = Encoder.new()
  for header in headers { writer.encode(header, edit encoder) }
  bytes = encoder.finish()

  var reader = HeaderCoder.new(), decoder = Decoder.new(bytes), restored = [u8(0); header_size]
  for header in headers {
    reader.decode(edit decoder, edit restored)
    expect restored[..] == header
  }

  decoder.finish()
  bytes.size
}

test "any headers come back exactly" (headers: List<[u32; 32]>) {
  _ = expect_round_trip(headers.map(words => words.flat_map(word => copy word.le_bytes()[..])))
}

test "a steady walk with a few marks takes under a byte for each trace" {
  headers =
    List.filled_by(1000, i => made_up.header(i, 512, if i % 400 == 7 { "cairn" } else { "" }))
  expect expect_round_trip(headers) < 1000
}
