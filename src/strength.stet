// Measures how strong a line's returns are in each band.
//
// A trace is compared with one from a little earlier, so that what's the same in all of them, such
// as the receiver's offset and the antennas' ringing, doesn't count. A band's strength is the
// median of those comparisons, so that a buried pipe or a glitch doesn't make a faint depth seem
// strong.
import ./bands { band_count, band_size }

// The trace to compare with is replaced this often.
const traces_per_anchor = 32

// A mean difference between samples, in 32nds.
pub const strength_per_unit = 32
pub type Strength = Int where 1 <= it < 65536 * strength_per_unit

// Strengths are counted in classes, with 8 for each doubling.
const class_count = 152
type Class = Int where 1 <= it < class_count

pub type Gauge { anchor: List<i16>, traces: Size, counts: List<[Size; class_count]> }

pub fn Gauge.new(samples: Size) -> Gauge {
  Gauge {
    anchor: List.filled(samples, 0),
    traces: 0,
    counts: List.filled(band_count(samples), [0; class_count]),
  }
}

pub simd fn Gauge.add(edit self, trace: [i16]) {
  require trace.size == @anchor.size

  if @traces > 0 {
    for band, edit counts in @counts {
      samples = trace.chunk_up_to(band, band_size)
      anchor = @anchor.chunk_up_to(band, band_size)
      var total = u32(0)
      for i in 0..samples.size { total += (i32(samples[i]) - anchor[i]).abs() }

      // Traces that are dead or repeated say nothing about the ground.
      if total > 0 {
        counts[class_of(Int(total) * strength_per_unit / samples.size)] += 1
      }
    }
  }

  if @traces % traces_per_anchor == 0 { @anchor.copy_from(trace) }
  @traces += 1
}

// Returns each band's strength, rounded down. A band that nothing is known of counts as the
// faintest.
pub fn Gauge.strengths(self) -> List<Strength> { @counts.map(counts => weakest_of(median(counts))) }

fn median(counts: [Size; class_count]) -> Class {
  total = counts.sum()
  var class: Class = 1, passed = counts[1]
  while 2 * passed < total {
    class += 1
    passed += counts[class]
  }

  class
}

fn class_of(strength: Strength) -> Class {
  claim weakest_of(result) <= strength

  dropped = u32(strength | 8).bit_width() - 4
  8 * dropped + (strength >> dropped)
}

fn weakest_of(class: Class) -> Strength {
  dropped = max(class / 8 - 1, 0)
  (class - 8 * dropped) << dropped
}
