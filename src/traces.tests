import ./made_up

// Checks each sample that comes back against its error, and returns the encoded size.
fn expect_round_trip(traces: [List<i16>], errors: [MaxError]) -> Size {
  samples = traces[0].size
  var writer = TraceCoder.new(samples, errors), encoder = Encoder.new(), promised = copy traces
  for edit trace in promised { _ = writer.encode(edit trace, edit encoder) }
  bytes = encoder.finish()

  var reader = TraceCoder.new(samples, errors), decoder = Decoder.new(bytes)
  var restored = List.filled(samples, i16(0))
  for number, trace in traces {
    reader.decode(edit decoder, edit restored)
    expect restored == promised[number]
    for depth, sample in trace {
      expect (Int(restored[depth]) - sample).abs() <= errors[depth / 32]
    }
  }

  decoder.finish()
  bytes.size
}

test "any samples come back within their errors" (
  first: [i16; 70],
  rest: List<[i16; 70]>,
  errors: [MaxError; 3],
) {
  _ = expect_round_trip([copy first[..]] + rest.map(trace => copy trace[..]), errors)
}

test "a trace may end anywhere in a band" {
  samples = each(1, 2, 31, 32, 33, 64, 65)
  errors = List.filled(band_count(samples), each(MaxError(0), 9))
  _ = expect_round_trip(made_up.layers(20, samples, 1.5), errors)
}

test "samples that swing from one end of their range to the other" {
  traces = List.filled_by(40, number => List.filled_by(64, depth => {
    if (number + depth / 3) % 2 == 0 { i16(32767) } else { -32768 }
  }))

  _ = expect_round_trip(traces, [0, each(MaxError(1), 20_000, 65535)])
}

// Each trace is within the error of the one before, so a coder that predicted from recorded samples
// would store nothing, and fall ever further behind.
test "a slow drift doesn't build up an error" {
  traces = List.filled_by(3000, number => List.filled(8, i16(3 * number)))
  _ = expect_round_trip(traces, [10])
}

test "doubling the step saves a bit for each sample of noise" {
  traces = made_up.noise(125, 64, 1000)
  saved = expect_round_trip(traces, [10, 10]) - expect_round_trip(traces, [21, 21])
  expect 950 <= saved <= 1150
}

fn slopes_stored(traces: [List<i16>], error: MaxError) -> SlopeTally {
  var coder = TraceCoder.new(traces[0].size, List.filled(band_count(traces[0].size), error))
  var encoder = Encoder.new(), restored = copy traces, tally = SlopeTally {}
  for edit trace in restored { tally.add(coder.encode(edit trace, edit encoder)) }
  tally
}

test "steep layers cost little more than gentle ones" {
  errors = List<MaxError>.filled(8, 20)
  gentle = expect_round_trip(made_up.layers(100, 256, 0.5), errors)
  steep = expect_round_trip(made_up.layers(100, 256, each(-4.5, 2.5)), errors)
  expect 10 * steep < 13 * gentle
}

// While the background is being found, the inherited slope may be a quarter off, and is corrected.
test "a steady slope is stored only at the start of a line" {
  tally = slopes_stored(made_up.layers(100, 256, 2.0), 20)
  expect tally.count >= 8 and tally == slopes_stored(made_up.layers(30, 256, 2.0), 20)
  expect tally.saved > tally.cost
}

test "a slope that's real isn't stored if the rounding hides it anyway" {
  expect slopes_stored(made_up.layers(100, 256, 2.0), 65535).count == 0
}

// The bits that the range coder really spends on the first band, found by writing it many times.
fn bits_spent(coder: TraceCoder, choice: Choice) -> F64 {
  var encoder = Encoder.new()
  for _ in 0..128 {
    coder.slope_model.write(choice.forecast.slope - coder.bands[0].slope, edit encoder)
    for i, steps in choice.rounded.steps {
      coder.step_models[choice.rounded.contexts[i]].write(steps, edit encoder)
    }
  }

  8.0 * F64(encoder.size()) / 128.0
}

// Noise often seems to match along some slope, by too little to pay for it.
test "a slope that's stored never makes its band longer" {
  var traces = made_up.noise(150, 32, 300) + made_up.layers(50, 32, -1.0)
  var coder = TraceCoder.new(32, [20]), encoder = Encoder.new(), stored = 0, turned_down = 0
  for edit trace in traces {
    current = coder.bands[0].slope
    choice = coder.choose_slope(0, trace, Above.surface())
    if choice.forecast.slope != current {
      expect bits_spent(coder, choice)
        <= bits_spent(coder, coder.try_slope(0, trace, Above.surface(), current))
    } else if coder.ground.better_slope(0, trace, current) is not none {
      turned_down += 1
    }

    stored += coder.encode(edit trace, edit encoder).count
  }

  expect stored > 0 and turned_down > 0
}

// How many bits an encoder has used, to a hundredth, found by filling up its last word.
fn bits_used(encoder: Encoder) -> F64 {
  var probe = copy encoder, bits = 8.0 * F64(encoder.size())
  while probe.size() == encoder.size() {
    probe.put(0, 65_100, 16)
    bits += (65_100.0 / 65_536.0).log2()
  }

  bits
}

// Writes a band along the slope that it inherited.
fn write_inherited(
  coder: TraceCoder,
  band: Size,
  samples: [i16],
  above: Above,
  edit encoder: Encoder,
) {
  forecast = coder.forecast(band, coder.bands[band].slope)
  rounded = descent.round_band(samples, coder.errors[band], forecast, above)
  coder.slope_model.write(0, edit encoder)
  for i in 0..samples.size {
    coder.step_models[rounded.contexts[i]].write(rounded.steps[i], edit encoder)
  }
}

// The bands have different errors, and the last is short. Some stored slopes only just pay.
test "in every band, a stored slope saves the bits that the tally says" {
  errors: List<MaxError> = [60, 3, 20, 0]
  var traces =
    made_up.layers(12, 107, 2.5) + made_up.noise(40, 107, 300) + made_up.layers(12, 107, -1.0)
  var coder = TraceCoder.new(107, errors), encoder = Encoder.new()
  var stored = [0; 4], least_gain = F64.infinity()
  for edit trace in traces {
    var by_band = copy coder, written = copy encoder, above = Above.surface(), tally = SlopeTally {}
    for band in 0..4 {
      samples = trace.chunk_up_to(band, 32)
      inherited = by_band.bands[band].slope
      var unwritten = copy written
      write_inherited(by_band, band, samples, above, edit unwritten)
      choice = by_band.encode_band(band, samples, above, edit written)
      if choice.forecast.slope == inherited {
        expect written.finish() == unwritten.finish() and choice.stored == SlopeTally {}
      } else {
        gain = bits_used(unwritten) - bits_used(written)
        expect gain > 0.0 and choice.stored.count == 1
        expect (gain - F64(choice.stored.saved - choice.stored.cost) / 4096.0).abs() < 0.02
        stored[band] += 1
        least_gain = min(least_gain, gain)
      }

      above = choice.rounded.above
      tally.add(choice.stored)
    }

    expect coder.encode(edit trace, edit encoder) == tally and encoder.finish() == written.finish()
  }

  expect stored.all(count => count > 0) and least_gain < 0.5
}

// Were it not, a change too small to pay for itself in one trace would never be followed.
test "a slope is followed even when storing it costs too much" {
  var traces = made_up.layers(2, 32, 0.25)
  var coder = TraceCoder.new(32, [100])
  var encoder = Encoder.new()
  for _ in 0..20_000 { coder.slope_model.learn(0) }
  for edit trace in traces { expect coder.encode(edit trace, edit encoder).count == 0 }
  expect coder.bands[0].slope > 0
}

// No slope reaches the neighbor's layers here, and rounding alone would take over 9 bits a sample.
// This expects under 8.
test "a smooth trace is predicted from the samples above" {
  expect expect_round_trip(made_up.layers(100, 256, 77.0), List<MaxError>.filled(8, 20)) < 100 * 256
}
