// Measures how strong a stretch's returns are in each band.
//
// Traces that are near each other are compared in pairs, so that what's the same in all of them,
// such as the antennas' ringing, doesn't count. Nor does an offset between the two, since the
// receiver's may drift. A band's strength is the median of those comparisons. No trace is in two
// pairs, so a buried pipe or a glitch spoils only one for each trace that it's in. Each still moves
// the median toward the strongest of the rest.
import ./bands { band_count, band_size }
import ./pieces { Kind }
import ./stretches { Stretch }

// A group is paired from its ends inward, so that its pairs are at all distances.
const group_size = 32

// A mean difference between samples, in 32nds.
pub const strength_per_unit = 32
pub type Strength = Int where 1 <= it < 65536 * strength_per_unit

// Strengths are counted in classes, with 8 for each doubling.
const class_count = 152
type Class = Int where 1 <= it < class_count

// For each band, how many comparisons fell in each class.
type Gauge { counts: List<[Size; class_count]> }

// Returns each band's strength, rounded down. A band that nothing is known of counts as the
// faintest.
//
// Only two traces are held at once. `read_next` fetches each piece in turn and gives its kind, and
// `read_again` fetches one that counts, by its number, when it's to be compared.
pub fn of_stretch<E>(
  samples: Size,
  stretch: Stretch,
  read_next: fn(edit [i16]) -> Kind fails E,
  read_again: fn(Size, edit [i16]) fails E,
) -> List<Strength> fails E {
  var gauge = Gauge { counts: List.filled(band_count(samples), [0; class_count]) }
  var trace = List.filled(samples, i16(0)), partner = List.filled(samples, i16(0))
  var group = List<Size>()
  for number in stretch.start..stretch.end {
    kind = read_next(edit trace)
    if shows_ground(kind, trace) { group.push(number) }
    if group.size == group_size or number == stretch.end - 1 {
      for k in 0..group.size / 2 {
        read_again(group[k], edit trace)
        read_again(group[group.size - 1 - k], edit partner)
        gauge.compare(trace, partner)
      }

      group.clear()
    }
  }

  gauge.counts.map(counts => weakest_of(median(counts)))
}

// A spoiled piece, a burst or a dead trace says nothing about the ground.
fn shows_ground(kind: Kind, trace: [i16]) -> Bool {
  kind is :sound and trace.any(sample => sample != 0)
}

simd fn Gauge.compare(edit self, trace: [i16], partner: [i16]) {
  require trace.size == partner.size

  for band, edit counts in @counts {
    samples = trace.chunk_up_to(band, band_size)
    total = total_difference(samples, partner.chunk_up_to(band, band_size))

    // A difference of 0 counts too, or a quiet band would be judged by its one glitch.
    counts[class_of(max(total * strength_per_unit / samples.size, 1))] += 1
  }
}

// Adds up the differences in a band, once their median is taken out of each.
inline fn total_difference(samples: [i16], others: [i16]) -> Int {
  require 0 < samples.size <= band_size, others.size == samples.size

  var differences = [i32.max_value(); band_size]
  for i in 0..samples.size { differences[i] = i32(samples[i]) - others[i] }
  offset = nth_smallest(differences, samples.size / 2)

  var total = u32(0)
  for i in 0..samples.size { total += (differences[i] - offset).abs() }
  total
}

// `n` counts from 0. With vectors, comparing every two values is quicker than selecting or sorting.
inline fn nth_smallest(values: [i32; band_size], n: Size) -> i32 {
  var smaller = [i32(0); band_size]
  for other in values {
    for i in 0..band_size {
      smaller[i] += if other < values[i] { 1 } else { 0 }
    }
  }

  var found = i32.min_value()
  for i in 0..band_size {
    found = max(found, if smaller[i] <= n { values[i] } else { i32.min_value() })
  }

  found
}

fn median(counts: [Size; class_count]) -> Class {
  total = counts.sum()
  var class: Class = 1, passed = counts[1]
  while 2 * passed < total {
    class += 1
    passed += counts[class]
  }

  class
}

fn class_of(strength: Strength) -> Class {
  claim weakest_of(result) <= strength

  dropped = u32(strength | 8).bit_width() - 4
  8 * dropped + (strength >> dropped)
}

fn weakest_of(class: Class) -> Strength {
  dropped = max(class / 8 - 1, 0)
  (class - 8 * dropped) << dropped
}
