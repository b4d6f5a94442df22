// Predicts a band from the traces before it.
//
// A trace is taken to be a background, which is the same all along the line, plus echoes, which
// follow the slope. The echoes are predicted from the neighbor's, and from a running average along
// the slope, which is older but has less noise. Early in a line, the background is still full of
// echoes, so a third source is how it would change if it followed the slope too. Each band learns
// how far to trust each source.
import ./bands { Row, band_size }
import ./regression { Regression }
import ./slopes { Shiftable, Slope }

// The background is an average of about 2 to this power traces.
const background_bits = 9

// A sample, with enough bits after the point to take in one trace's small share.
const fine_bits = 14
type Fine = i32 where -32768 * (1 << fine_bits) <= it <= 32767 * (1 << fine_bits)

type History { neighbor: Shiftable, average: Shiftable, background: Shiftable }

type Band { background: [Fine; band_size] = [0; band_size], blend: Regression<3> }

// `next` is filled in as a trace is coded, while a shift may still read any band of `last`.
pub type Ground { bands: List<Band>, last: History, next: History, pub readonly traces: Size = 0 }

// A band's expected samples, and the shifted rows that they were blended from.
pub type Outlook { pub readonly expected: Row, sources: [Row; 3] }

pub fn Ground.new(band_count: Size) -> Ground {
  zeros = Shiftable.new(band_count)
  silence = History { neighbor: zeros, average: zeros, background: zeros }
  Ground {
    bands: List.filled(band_count, Band {
      blend: Regression.new([i16(1 << regression.weight_bits), 0, 0]),
    }),
    last: silence,
    next: silence,
  }
}

pub inline fn Ground.better_slope(self, band: Size, samples: [i16], current: Slope) -> Slope? {
  echo = @bands[band].echo(bands.row_of(samples))
  @last.neighbor.better_slope(band, echo[..samples.size], current)
}

pub inline fn Ground.outlook(self, band: Size, slope: Slope) -> Outlook {
  neighbor = @last.neighbor.shifted(band, slope)
  average = @last.average.shifted(band, slope)
  known = @bands[band]
  drift = known.echo(@last.background.shifted(band, slope))
  var expected: Row = [0; band_size]
  for i in 0..band_size {
    blended = known.level(i)
      + regression.weighted_sum(known.blend.weights, [neighbor[i], average[i], drift[i]])
    expected[i] = i16(blended.clamp(-32768, 32767))
  }

  Outlook { expected, sources: [neighbor, average, drift] }
}

// Takes in a band of `size` samples, once it's been restored.
pub inline fn Ground.learn(edit self, band: Size, size: Size, outlook: Outlook, restored: Row) {
  edit known = @bands[band]
  echo = known.echo(restored)
  var sources = copy outlook.sources
  if size < band_size {
    for edit source in sources { source[size..].fill(0) }
  }

  known.blend.observe(sources, echo)
  if regression.is_due(@traces) { known.blend.solve() }

  var average: Row = [0; band_size]
  for i in 0..band_size {
    average[i] = i16((3 * i32(sources[1][i]) + echo[i] + 2) >> 2)
  }

  @next.neighbor.set(band, echo)
  @next.average.set(band, average)
  @next.background.set(band, known.levels())

  // The first traces count for more, so that the background is soon found.
  shift = min((@traces + 1).bit_width(), background_bits)
  for i in 0..band_size {
    known.background[i] += (i32(restored[i]) * (1 << fine_bits) - known.background[i]) >> shift
  }
}

pub fn Ground.finish_trace(edit self) {
  swap(edit @last, edit @next)
  @traces += 1
}

inline fn Band.level(self, i: Size) -> i32 {
  (@background[i] + (1 << (fine_bits - 1))) >> fine_bits
}

inline fn Band.levels(self) -> Row {
  var levels: Row = [0; band_size]
  for i in 0..band_size { levels[i] = i16(@level(i)) }
  levels
}

inline fn Band.echo(self, samples: Row) -> Row {
  var echo: Row = [0; band_size]
  for i in 0..band_size { echo[i] = i16((samples[i] - @level(i)).clamp(-32768, 32767)) }
  echo
}
