import ./bands
import ./made_up

// Returns the mean miss over the last 20 traces' second band, with every band on this slope.
fn mean_miss(traces: [List<i16>], slope: Slope) -> Int {
  var ground = Ground.new(3), total = 0
  for number, trace in traces {
    for band in 0..3 {
      samples = bands.row_of(trace.chunk(band, band_size))
      outlook = ground.outlook(band, slope)
      if band == 1 and number >= traces.size - 20 {
        for i, sample in samples { total += (Int(sample) - outlook.expected[i]).abs() }
      }

      ground.learn(band, band_size, outlook, samples)
    }

    ground.finish_trace()
  }

  total / (20 * band_size)
}

// Their echoes are about 8,000, so these are misses of under 1%.
test "sloping layers are predicted, from early in a line" {
  expect mean_miss(made_up.layers(40, 96, 2.0), 8) < 80
}

test "sloping layers are predicted under the antennas' ringing" {
  var traces = made_up.layers(200, 96, 2.0)
  for edit trace in traces {
    for depth, edit sample in trace {
      sample += if depth % 10 < 5 { 4000 } else { -4000 }
    }
  }

  expect mean_miss(traces, 8) < 80
}

// Guessing 0 misses by 500, and guessing the neighbor by 667.
test "a neighbor that's only noise is ignored" {
  expect mean_miss(made_up.noise(200, 96, 1000), 0) < 520
}
