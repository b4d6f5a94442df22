// Made-up recordings, and plain ways to judge what became of them, for the other tests.
import random

// A DT1 header for a trace that's 5 cm past the one before.
pub fn header(number: Int, samples: Int, mark: Str = "") -> List<u8> {
  var bytes = List<u8>()
  for value in [F32(number + 1), 0.05 * F32(number), F32(samples), 0.0, 0.0, 2.0] {
    bytes.put_le32(value.bits())
  }

  bytes.grow_to(96, 0)
  bytes.put_le32(F32(Int(not mark.is_empty())).bits())
  bytes.extend(mark)
  bytes.grow_to(128, 0)
  bytes
}

// Traces of layers that sink by `slope` samples from each trace to the next, under a little noise.
// Their echoes are about 8,000 at the surface, and halve every `halving` samples.
pub fn layers(count: Size, samples: Size, slope: F64, halving: F64 = 1e9) -> List<List<i16>> {
  var rng = random.new(1), waves = List<(F64, F64)>(), traces = List<List<i16>>()
  for _ in 0..8 { waves.push((0.2 + 0.7 * rng.float(), 6.3 * rng.float())) }
  for number in 0..count {
    traces.push(List.filled_by(samples, depth => {
      layer = F64(depth) - slope * F64(number)
      echo = waves.sum(((rate, phase)) => (rate * layer + phase).sin())
      value = 4000.0 * echo * (-F64(depth) / halving).exp2() + 3.0 * rng.normal()
      i16(value.round().to_int_clamped(-32768, 32767))
    }))
  }

  traces
}

// Traces in which each sample is anything from `-height` to `height`.
pub fn noise(count: Size, samples: Size, height: i16) -> List<List<i16>> {
  var rng = random.new(2)
  List.filled_by(count, _ => List.filled_by(samples, _ => i16(rng.between(-height, height))))
}

// A trace with interference of up to `height` in every sample.
pub fn with_burst(trace: [i16], height: i16) -> List<i16> {
  added = noise(1, trace.size, height)[0]
  List.filled_by(trace.size, depth => trace[depth].saturating_add(added[depth]))
}

// A DT1 file of these traces, in which the operator marked the third.
pub fn line(traces: [List<i16>]) -> List<u8> {
  var bytes = List<u8>()
  for number, trace in traces {
    bytes.extend(header(number, trace.size, if number == 2 { "wadi edge" } else { "" }))
    for sample in trace { bytes.put_le16(u16.wrap(sample)) }
  }

  bytes
}

// Whether a piece of a line is unfinished, or doesn't give these samples and 16 bits.
pub fn is_bad(piece: [u8], samples: Size) -> Bool {
  piece.size < 128 + 2 * samples
    or piece.load_le32(8) != F32(samples).bits()
    or piece.load_le32(20) != F32(2).bits()
}

// Whether each piece of a line has to come back exactly: a bad one, and the one just before it.
pub fn spoiled_pieces(recorded: [u8], samples: Size) -> List<Bool> {
  var spoiled = List<Bool>()
  for piece in recorded.chunks(128 + 2 * samples) {
    if is_bad(piece, samples) and spoiled.size > 0 { spoiled[spoiled.size - 1] = true }
    spoiled.push(is_bad(piece, samples))
  }

  spoiled
}

// A line's traces as strength takes them, in which a spoiled piece or a lone burst is a dead trace.
pub fn counted_traces(recorded: [u8], samples: Size) -> List<List<i16>> {
  size = 128 + 2 * samples
  traces = List.filled_by(recorded.size / size, number => List.filled_by(samples, depth => {
    i16.wrap(recorded.load_le16(number * size + 128 + 2 * depth))
  }))

  spoiled = spoiled_pieces(recorded, samples)
  sound = List.filled_by(traces.size, number => number).filter(number => not spoiled[number])
  standing_out = List.filled_by(sound.size, k => {
    k > 0
      and traces.get(sound[k] + 1) is some(after)
      and stands_out(traces[sound[k - 1]], traces[sound[k]], after)
  })

  var counted = noise(traces.size, samples, 0)
  for k, number in sound {
    if not standing_out[k] or standing_out[..k].last_items(2).has(true) {
      counted[number] = traces[number]
    }
  }

  counted
}

fn stands_out(before: [i16], trace: [i16], after: [i16]) -> Bool {
  hits = List.filled_by(trace.size / 32, band => {
    min(gap(trace, before, band), gap(trace, after, band)) > 4 * (gap(before, after, band) + 32)
  })

  hits.has(true) and 8 * hits.count(hit => hit) >= hits.size
}

fn gap(a: [i16], b: [i16], band: Size) -> Int {
  List.filled_by(32, k => (Int(a[32 * band + k]) - b[32 * band + k]).abs()).sum()
}

// Whether each sample of a sound trace is within its band's error, and every other byte is the
// same.
pub fn is_faithful(restored: [u8], recorded: [u8], samples: Size, errors: [u16]) -> Bool {
  count = recorded.size / (128 + 2 * samples)
  is_faithful_by_trace(restored, recorded, samples, List.filled(count, copy errors))
}

// The same, where each trace has its own errors.
pub fn is_faithful_by_trace(
  restored: [u8],
  recorded: [u8],
  samples: Size,
  errors: [List<u16>],
) -> Bool {
  if restored.size != recorded.size { return false }
  trace_size = 128 + 2 * samples
  whole_size = recorded.size - recorded.size % trace_size
  spoiled = spoiled_pieces(recorded, samples)
  for start in 0..whole_size by trace_size {
    exact_size = if spoiled[start / trace_size] { trace_size } else { 128 }
    if restored[start..][..exact_size] != recorded[start..][..exact_size] { return false }
    for depth in 0..samples {
      at = start + 128 + 2 * depth
      miss = Int(i16.wrap(restored.load_le16(at))) - i16.wrap(recorded.load_le16(at))
      if miss.abs() > errors[start / trace_size][depth / 32] { return false }
    }
  }

  restored[whole_size..] == recorded[whole_size..]
}

// A line's stretches as (start, end), found the plain way.
pub fn plain_stretches(count: Size, length: Size) -> List<(Size, Size)> {
  var found = List<(Size, Size)>()
  for start in 0..count by length {
    end = min(start + length, count)
    if end - start < 32 and found.size > 0 {
      found[found.size - 1].1 = end
    } else {
      found.push((start, end))
    }
  }

  found
}

// A band's strength in 32nds, found the plain way, by keeping every comparison and sorting them.
pub fn plain_strength(traces: [List<i16>], band: Size) -> Int {
  start = 32 * band
  end = min(start + 32, traces[0].size)
  var means = List<Int>()
  for group in traces.filter(trace => trace.any(sample => sample != 0)).chunks(32) {
    for k in 0..group.size / 2 {
      (a, b) = (group[k], group.reversed()[k])
      differences = List.filled_by(end - start, at => Int(a[start + at]) - b[start + at]).sorted()
      total = differences.sum(difference => (difference - differences[(end - start - 1) / 2]).abs())
      means.push(max(32 * total / (end - start), 1))
    }
  }

  if means.is_empty() { 1 } else { means.sorted()[(means.size - 1) / 2] }
}
