// Tells a lone burst of radio interference from the ground, which changes little between traces.
//
// A burst is rounded within the same errors as any trace. But it's left out when strength is
// measured, so one that's missed can raise those errors, as well as cost bytes.
import ./bands { band_size }
import ./slopes

const min_contrast = 4

// A band can stand out by chance, as the direct wave's does when the antenna bounces. So a trace
// needs one in this many.
const bands_per_hit = 8

// Is shown a line's traces in order. It remembers the latest, and whether the last two stood out.
pub type BurstFinder { before: List<i16>? = none, stood_out: [Bool; 2] = [false; 2] }

pub fn BurstFinder.new() -> BurstFinder { BurstFinder {} }

// Where traces alternate, as when every other one is dead, the coder does better to learn that. So
// a trace is a burst only if it stands out and the two before it didn't.
pub fn BurstFinder.is_burst(edit self, trace: [i16], after: [i16]) -> Bool {
  is_lone = not @stood_out.has(true)
  @stood_out = [@before is some(before) and stands_out(before, trace, after), @stood_out[0]]
  @before = copy trace
  @stood_out[0] and is_lone
}

// Whether a trace is far further from both of its neighbors than they are from each other, in
// enough whole bands.
simd fn stands_out(before: [i16], trace: [i16], after: [i16]) -> Bool {
  require before.size == trace.size, after.size == trace.size

  bands = trace.size / band_size
  var hits = 0
  for band in 0..bands {
    // Adding a unit for each sample keeps a flicker in a flat band from counting.
    far = min_contrast * (distance(band, before, after) + band_size)
    if distance(band, trace, before) > far and distance(band, trace, after) > far { hits += 1 }
  }

  hits > 0 and hits * bands_per_hit >= bands
}

inline fn distance(band: Size, a: [i16], b: [i16]) -> Int {
  slopes.distance(a.chunk(band, band_size), b.chunk(band, band_size))
}
