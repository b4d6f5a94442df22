// Shifts a trace along a slope, and finds the slope at which it best matches the next one.
import ./bands { Row, band_size }

const parts_per_sample = 4

// At half a cycle of the pulse or more, a layer can't be told from the next one anyway.
const max_shift = 8
const max_slope = max_shift * parts_per_sample

// How far a layer sinks from one trace to the next, in quarters of a sample.
pub type Slope = Int where -max_slope <= it <= max_slope

type Weight = i16 where -128 <= it <= 128

// The weights of the four samples around each quarter, in 128ths, for a Catmull-Rom spline.
const spline: [[Weight; 4]; parts_per_sample] = [
  [0, 128, 0, 0],
  [-9, 111, 29, -3],
  [-8, 72, 72, -8],
  [-3, 29, 111, -9],
]

const margin = max_shift + 2

// A trace, with a margin of zeros at both ends for a shift to read.
pub type Shiftable { values: List<i16> }

pub fn Shiftable.new(band_count: Size) -> Shiftable {
  Shiftable { values: List.filled(band_count * band_size + 2 * margin, 0) }
}

pub inline fn Shiftable.set(edit self, band: Size, row: Row) {
  @values[margin + band * band_size..][..band_size].copy_from(row)
}

// Returns a band as it would be one trace further along the slope.
pub inline fn Shiftable.shifted(self, band: Size, slope: Slope) -> Row {
  near =
    @values[margin + band * band_size + (-slope).floor_div(parts_per_sample) - 1..][..band_size + 3]
  [a, b, c, d] = spline[(-slope).floor_mod(parts_per_sample)]
  var row: Row = [0; band_size]
  for i in 0..band_size {
    sum = i32(a) * near[i] + i32(b) * near[i + 1] + i32(c) * near[i + 2] + i32(d) * near[i + 3]
    row[i] = i16(((sum + 64) >> 7).clamp(-32768, 32767))
  }

  row
}

// Returns the slope at which this trace best matches a band of the next, if that's clearly better
// than the current one. It tries each whole shift, and then the fractions around the best.
pub simd fn Shiftable.better_slope(self, band: Size, next: [i16], current: Slope) -> Slope? {
  require next.size <= band_size

  current_mismatch = mismatch(next, @shifted(band, current))
  var best = current, least = current_mismatch
  for shift in -max_shift..=max_shift {
    found = mismatch(next, @values[margin + band * band_size - shift..])
    if found < least { (best, least) = (shift * parts_per_sample, found) }
  }

  for reach in [2, 1] {
    for nearby in [best - reach, best + reach] {
      slope = Slope.of(nearby) else continue
      found = mismatch(next, @shifted(band, slope))
      if found < least { (best, least) = (slope, found) }
    }
  }

  if 16 * least < 15 * current_mismatch { best } else { none }
}

inline fn mismatch(next: [i16], shifted: [i16]) -> Int {
  require next.size <= band_size <= shifted.size

  // A whole band is the usual case, and its loop has a count that the compiler can see.
  if next.size == band_size { return distance(next[..band_size], shifted) }
  distance(next, shifted)
}

pub inline fn distance(a: [i16], b: [i16]) -> Int {
  require a.size <= band_size <= b.size

  var total = u32(0)
  for i in 0..a.size { total += (i32(a[i]) - b[i]).abs() }
  total
}
