import ./bands
import ./made_up

fn shiftable(trace: [i16]) -> Shiftable {
  var shiftable = Shiftable.new(bands.band_count(trace.size))
  for band, samples in trace.chunks(band_size).list() { shiftable.set(band, bands.row_of(samples)) }
  shiftable
}

// The plain version works from the spline's formula, a sample at a time.
fn plain_shifted(trace: [i16], depth: Int, slope: Int) -> F64 {
  source = F64(depth) - F64(slope) / 4.0
  var total = 0.0
  for at, sample in trace {
    x = (F64(at) - source).abs()
    if x < 1.0 { total += F64(sample) * ((1.5 * x - 2.5) * x * x + 1.0) }
    if 1.0 <= x < 2.0 {
      total += F64(sample) * (((2.5 - 0.5 * x) * x - 4.0) * x + 2.0)
    }
  }

  total.clamp(-32768.0, 32767.0)
}

test "a shift agrees with the plain version" (trace: [i16; 64], slope: Slope) {
  for band in 0..2 {
    for i, value in shiftable(trace).shifted(band, slope) {
      expect (F64(value) - plain_shifted(trace, band * band_size + i, slope)).abs() <= 0.5
    }
  }
}

test "the slope of some layers is found, up or down" {
  slope = each(-32, -13, -2, 1, 4, 7, 32)
  traces = made_up.layers(2, 96, F64(slope) / 4.0)
  next = traces[1][32..each(64, 57)]
  expect shiftable(traces[0]).better_slope(1, next, 0) == slope
  expect shiftable(traces[0]).better_slope(1, next, slope) is none
}
