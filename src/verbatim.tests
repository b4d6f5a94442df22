// Returns the size of the bytes once they're encoded.
fn expect_round_trip(bytes: [u8]) -> Size {
  var writer = ByteCoder.new(), encoder = Encoder.new()
  writer.encode(bytes, edit encoder)
  coded = encoder.finish()

  var reader = ByteCoder.new(), decoder = Decoder.new(coded)
  var restored = List.filled(bytes.size, u8(0))
  reader.decode(edit decoder, edit restored)
  decoder.finish()
  expect restored == bytes
  coded.size
}

test "any bytes come back exactly" (bytes: List<u8>) { _ = expect_round_trip(bytes) }

test "a GPS log shrinks to under half" {
  var log = ""
  for second in 0..300 {
    log.add(
      "$GPGGA,{101500 + second},2257.{4100 + 7 * second},N,05718.{2000 + second},E,1,09,0.9\n"
    )
  }

  expect expect_round_trip(log) < log.size / 2
}
