// What an archive's frames hold. Each file has an entry, and then blocks that make up its size.
//
// An entry is the file's name with its length first, its size, the number of samples in each of its
// traces or 0 if it isn't a line, and the error of each band. A block is the number of bytes that
// it restores, their CRC-32, and the range coder's bytes. A CRC is little-endian, and the other
// numbers are LEB128.
//
// An entry's errors hold until a change, which may come before any block of traces. That's a 0,
// which no block begins with, and then the new error of each band.
import cursor
import leb128
import ./bands { band_count }
import ./dt1 { Line, SampleCount }
import ./frames { Damaged }
import ./rounding { MaxError }

const not_a_line = 0

// A name that can't lead out of the folder that it's unpacked in.
pub type FileName = Text
  where not it.is_empty() and it != "." and it != ".." and not it.has('/') and not it.has(0)

// A line starts with as many traces as fit in its size.
pub data Entry { name: FileName, size: Size, line: Line?, errors: List<MaxError> }
  where errors.size == dt1.bands_in(line)

// The checksum is of the restored bytes, so it shows that the decoder got what the encoder meant.
pub data Block { size: Size, checksum: u32, coded: [u8] }

// How many of the file's bytes come after its last whole trace.
pub fn Entry.size_of_rest(self) -> Size {
  if @line is some(line) { @size - line.trace_count * line.trace_size() } else { @size }
}

pub fn Entry.encode(self) -> List<u8> {
  var bytes = List<u8>()
  cursor.put_length_prefixed(edit bytes, @name)
  leb128.put(edit bytes, u64(@size))
  leb128.put(edit bytes, u64(@line?.samples else not_a_line))
  for error in @errors { leb128.put(edit bytes, error) }
  bytes
}

pub fn Entry.decode(bytes: [u8]) -> Entry fails Damaged {
  var fields = cursor.new(bytes)
  {
    text = fields.length_prefixed().utf8() else fail Damaged.malformed
    name = FileName.of(copy text) else fail Damaged.malformed
    size = fields.varint_size()
    line = decode_line(size, fields.varint_size())
    Entry { name, size, line, errors: decode_errors(fields.rest, dt1.bands_in(line)) }
  } catch _ {
    fail Damaged.malformed
  }
}

fn decode_line(size: Size, samples: Size) -> Line? fails Damaged {
  if samples == not_a_line { return none }
  Line.in_file(size, SampleCount.of(samples) else fail Damaged.malformed)
}

fn decode_errors(bytes: [u8], count: Size) -> List<MaxError> fails Damaged {
  var fields = cursor.new(bytes), errors = List<MaxError>()
  while not fields.is_at_end() {
    error = fields.varint() catch _ { fail Damaged.malformed }
    errors.push(MaxError.of(error) else fail Damaged.malformed)
  }

  if errors.size != count { fail Damaged.malformed }
  errors
}

pub fn encode_change(errors: [MaxError]) -> List<u8> {
  var bytes: List<u8> = [0]
  for error in errors { leb128.put(edit bytes, error) }
  bytes
}

pub fn is_change(bytes: [u8]) -> Bool { bytes.first() == 0 }

// Returns the new errors, for traces of this many samples.
pub fn decode_change(bytes: [u8], samples: Size) -> List<MaxError> fails Damaged {
  require is_change(bytes)

  decode_errors(bytes[1..], band_count(samples))
}

pub fn Block.encode(self) -> List<u8> {
  var bytes = List<u8>()
  leb128.put(edit bytes, u64(@size))
  bytes.put_le32(@checksum)
  bytes.extend(@coded)
  bytes
}

pub fn Block.decode(bytes: [u8]) -> Block fails Damaged {
  var fields = cursor.new(bytes)
  size = fields.varint_size() catch _ { fail Damaged.malformed }
  checksum = fields.le32() catch _ { fail Damaged.malformed }
  Block { size, checksum, coded: fields.rest }
}
