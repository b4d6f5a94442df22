// The DT1 files that pulseEKKO and Noggin radars record.
//
// A file is a row of traces. Each has a header of 32 little-endian words, and then its samples from
// the surface down. Most of the words are floats:
//
//   0   the trace's number           5      bytes in a sample
//   1   its position along the line  8-13   its GPS position
//   2   samples in the trace         24-31  the operator's mark and its comment
import ./bands

must not panic

pub const header_size = 128
const sample_count_offset = 8
const sample_size_offset = 20

// Memory is set aside by this number, so it needs a limit. A radar records a few thousand at most.
pub const max_samples = 1 << 20

pub type SampleCount = Int where 1 <= it <= max_samples

pub fn is_line(name: Str) -> Bool { name.lower_ascii().ends_with(".dt1") }

pub fn trace_size(samples: SampleCount) -> Size { header_size + 2 * samples }

// The shape of a radar line whose first header is good. `trace_count` counts every whole piece, and
// may be 0. Any other file has no Line, and is carried exactly.
pub data Line { samples: SampleCount, trace_count: Size }

pub fn Line.in_file(size: Size, samples: SampleCount) -> Line {
  Line { samples, trace_count: size / trace_size(samples) }
}

pub fn Line.trace_size(self) -> Size { trace_size(@samples) }

// A file has an error for each of these.
pub fn bands_in(line: Line?) -> Size {
  if line is some(shape) { bands.band_count(shape.samples) } else { 0 }
}

// Returns the number of samples that follow a header, or none if it doesn't give that and 16 bits.
pub fn sample_count(header: [u8]) -> SampleCount? {
  require header.size == header_size

  stated = F32.from_bits(header.load_le32(sample_count_offset))
  count = try stated.to_int(1, max_samples)
  if F32(count) != stated { return none }
  if F32.from_bits(header.load_le32(sample_size_offset)) != 2.0 { return none }
  count
}

// A line is taken as pieces the size of its first trace, which has `samples`. This is whether the
// piece at the start of these bytes is unfinished, or has a header that's unlike the first.
pub fn is_bad(bytes: [u8], samples: SampleCount) -> Bool {
  bytes.size < trace_size(samples) or sample_count(bytes[..header_size]) != samples
}

// Whether a piece is bad or just before a bad one, in which case it may be a short trace and the
// start of the next. `bytes` has the piece and the one after it, as far as the file goes.
pub fn is_spoiled(bytes: [u8], samples: SampleCount) -> Bool {
  size = trace_size(samples)
  is_bad(bytes, samples) or (bytes.size > size and is_bad(bytes[size..], samples))
}

// A sample is signed, and has its low byte first.
spec fn sample_at(bytes: [u8], depth: Int) -> Int {
  require 0 <= 2 * depth < bytes.size - 1

  unsigned = Int(bytes[2 * depth]) + 256 * Int(bytes[2 * depth + 1])
  if unsigned < 32768 { unsigned } else { unsigned - 65536 }
}

pub simd fn read_samples(bytes: [u8], edit samples: [i16]) {
  require bytes.size == 2 * samples.size
  claim every depth, sample in samples { sample == sample_at(bytes, depth) }

  for i in 0..samples.size { samples[i] = i16.wrap(bytes.load_le16(2 * i)) }
}

pub simd fn write_samples(samples: [i16], edit bytes: [u8]) {
  require bytes.size == 2 * samples.size
  claim every depth, sample in samples { sample == sample_at(bytes, depth) }

  for i in 0..samples.size { bytes.store_le16(2 * i, u16.wrap(samples[i])) }
}
