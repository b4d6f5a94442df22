// What an archive's frames hold. Each file has an entry, and then blocks that make up its size.
//
// An entry is the file's name with its length first, its size, the number of samples in each of its
// traces, and the error of each band. A block is the number of bytes that it restores, their
// CRC-32, and the range coder's bytes. A CRC is little-endian, and the other numbers are LEB128.
//
// An entry's errors hold until a change, which may come before any block of traces. That's a 0,
// which no block begins with, and then the new error of each band.
import cursor
import leb128
import ./bands { band_count }
import ./dt1 { SampleCount }
import ./frames { Damaged }
import ./rounding { MaxError }

// A name that can't lead out of the folder that it's unpacked in.
pub type FileName = Text
  where not it.is_empty() and it != "." and it != ".." and not it.has('/') and not it.has(0)

// A file starts with as many traces as fit in it. If it has none, `samples` is 0.
pub data Entry { name: FileName, size: Size, samples: SampleCountOrZero, errors: List<MaxError> }
  where errors.size == band_count(samples)

pub type SampleCountOrZero = Int where 0 <= it <= dt1.max_samples

// The checksum is of the restored bytes, so it shows that the decoder got what the encoder meant.
pub data Block { size: Size, checksum: u32, coded: [u8] }

pub fn Entry.trace_count(self) -> Size {
  if SampleCount.of(@samples) is some(samples) { @size / dt1.trace_size(samples) } else { 0 }
}

pub fn Entry.trace_size(self) -> Size { dt1.header_size + 2 * @samples }

// How many of the file's bytes come after its last whole trace.
pub fn Entry.size_of_rest(self) -> Size { @size - @trace_count() * @trace_size() }

pub fn Entry.encode(self) -> List<u8> {
  var bytes = List<u8>()
  cursor.put_length_prefixed(edit bytes, @name)
  leb128.put(edit bytes, u64(@size))
  leb128.put(edit bytes, u64(@samples))
  for error in @errors { leb128.put(edit bytes, error) }
  bytes
}

pub fn Entry.decode(bytes: [u8]) -> Entry fails Damaged {
  var fields = cursor.new(bytes)
  {
    text = fields.length_prefixed().utf8() else fail Damaged.malformed
    name = FileName.of(copy text) else fail Damaged.malformed
    size = fields.varint_size()
    samples = SampleCountOrZero.of(fields.varint_size()) else fail Damaged.malformed
    Entry { name, size, samples, errors: decode_errors(fields.rest, samples) }
  } catch _ {
    fail Damaged.malformed
  }
}

fn decode_errors(bytes: [u8], samples: Size) -> List<MaxError> fails Damaged {
  var fields = cursor.new(bytes), errors = List<MaxError>()
  while not fields.is_at_end() {
    error = fields.varint() catch _ { fail Damaged.malformed }
    errors.push(MaxError.of(error) else fail Damaged.malformed)
  }

  if errors.size != band_count(samples) { fail Damaged.malformed }
  errors
}

pub fn encode_change(errors: [MaxError]) -> List<u8> {
  var bytes: List<u8> = [0]
  for error in errors { leb128.put(edit bytes, error) }
  bytes
}

pub fn is_change(bytes: [u8]) -> Bool { bytes.first() == 0 }

// Returns the new errors, for traces of this many samples.
pub fn decode_change(bytes: [u8], samples: Size) -> List<MaxError> fails Damaged {
  require is_change(bytes)

  decode_errors(bytes[1..], samples)
}

pub fn Block.encode(self) -> List<u8> {
  var bytes = List<u8>()
  leb128.put(edit bytes, u64(@size))
  bytes.put_le32(@checksum)
  bytes.extend(@coded)
  bytes
}

pub fn Block.decode(bytes: [u8]) -> Block fails Damaged {
  var fields = cursor.new(bytes)
  size = fields.varint_size() catch _ { fail Damaged.malformed }
  checksum = fields.le32() catch _ { fail Damaged.malformed }
  Block { size, checksum, coded: fields.rest }
}
