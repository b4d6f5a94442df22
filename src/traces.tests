import ./made_up

// Checks each sample that comes back against its error, and returns the encoded size.
fn expect_round_trip(traces: [List<i16>], errors: [MaxError]) -> Size {
  samples = traces[0].size
  var writer = TraceCoder.new(samples, errors), encoder = Encoder.new(), promised = copy traces
  for edit trace in promised { writer.encode(edit trace, edit encoder) }
  bytes = encoder.finish()

  var reader = TraceCoder.new(samples, errors), decoder = Decoder.new(bytes)
  var restored = List.filled(samples, i16(0))
  for number, trace in traces {
    reader.decode(edit decoder, edit restored)
    expect restored == promised[number]
    for depth, sample in trace {
      expect (Int(restored[depth]) - sample).abs() <= errors[depth / 32]
    }
  }

  decoder.finish()
  bytes.size
}

test "any samples come back within their errors" (
  first: [i16; 70],
  rest: List<[i16; 70]>,
  errors: [MaxError; 3],
) {
  _ = expect_round_trip([copy first[..]] + rest.map(trace => copy trace[..]), errors)
}

test "a trace may end anywhere in a band" {
  samples = each(1, 2, 31, 32, 33, 64, 65)
  errors = List.filled(band_count(samples), each(MaxError(0), 9))
  _ = expect_round_trip(made_up.layers(20, samples, 1.5), errors)
}

test "samples that swing from one end of their range to the other" {
  traces = List.filled_by(40, number => List.filled_by(64, depth => {
    if (number + depth / 3) % 2 == 0 { i16(32767) } else { -32768 }
  }))

  _ = expect_round_trip(traces, [0, each(MaxError(1), 20_000, 65535)])
}

// Each trace is within the error of the one before, so a coder that predicted from recorded samples
// would store nothing, and fall ever further behind.
test "a slow drift doesn't build up an error" {
  traces = List.filled_by(3000, number => List.filled(8, i16(3 * number)))
  _ = expect_round_trip(traces, [10])
}

test "doubling the step saves a bit for each sample of noise" {
  traces = made_up.noise(125, 64, 1000)
  saved = expect_round_trip(traces, [10, 10]) - expect_round_trip(traces, [21, 21])
  expect 950 <= saved <= 1150
}
