// Reads the files in an archive, to restore them one trace at a time or to list their errors.
import crc
import io
import ./dt1 { Line, SampleCount, header_size }
import ./frames { Damaged, FrameReader }
import ./pieces { PieceCoder }
import ./range_coder { Decoder, Invalid }
import ./records { Block, Entry }
import ./rounding { MaxError }
import ./verbatim { ByteCoder }

const bytes_per_write = 4096

// Returns none at the end of the archive. Otherwise, the file's blocks have to be read next.
pub fn next_entry(edit reader: FrameReader) -> Entry? { Entry.decode(try reader.next()) }

// The traces from `start` up to `end`, which all have the same errors. That may be several
// stretches, since an archive only says where the errors change.
pub data ErrorRun { start: Size, end: Size, samples: SampleCount, errors: List<MaxError> }

// Reads the errors that are stated for a file, for `list`. It checks the blocks for damage, but
// doesn't decode them.
pub fn each_error_run(entry: Entry, edit reader: FrameReader, visit: fn(ErrorRun)) {
  if entry.line is some(line) {
    var run = ErrorRun { start: 0, end: 0, samples: line.samples, errors: entry.errors }
    each_block_of_traces(line, entry.errors, edit reader, (block, errors) => {
      if errors != run.errors {
        if run.end > 0 { visit(run) }
        run.start = run.end
        run.errors = errors
      }

      run.end += block.size / line.trace_size()
    })

    if run.end > 0 { visit(run) }
  }

  each_block_of_rest(entry, edit reader, _ => {})
}

// Passes a file's bytes to `add`. If it fails, some of those may have been wrong.
pub fn restore_file(entry: Entry, edit reader: FrameReader, add: fn([u8]) fails io.Error) {
  claim before PieceCoder.new(samples, _) { samples == entry.line?.samples }

  // A block is restored with the errors that were stated last, by a change or else by the entry.
  claim before restore_traces(_, errors) {
    if records.decode_change never called {
      errors == entry.errors
    } else {
      last records.decode_change returned stated and errors == stated
    }
  }

  if entry.line is some(line) {
    is_first_format = reader.is_first_format
    var coder = PieceCoder.new(line.samples, entry.errors)
    each_block_of_traces(line, entry.errors, edit reader, (block, errors) => {
      restore_traces(block, errors, line, is_first_format, edit coder, add)
    })
  }

  if entry.size_of_rest() == 0 { return }
  var byte_coder = ByteCoder.new()
  each_block_of_rest(entry, edit reader, block => {
    decode_block(block, bytes_per_write, add, (edit decoder, edit bytes) => {
      byte_coder.decode(edit decoder, edit bytes)
    })
  })
}

fn restore_traces(
  block: Block,
  errors: [MaxError],
  line: Line,
  is_first_format: Bool,
  edit coder: PieceCoder,
  add: fn([u8]) fails io.Error,
) {
  claim before PieceCoder.decode_as(used) { used.errors() == errors }

  coder.set_errors(errors)
  var trace = List.filled(line.samples, i16(0))
  decode_block(block, line.trace_size(), add, (edit decoder, edit bytes) => {
    if is_first_format {
      coder.decode_as(:sound, edit decoder, edit bytes[..header_size], edit trace)
    } else {
      coder.decode(edit decoder, edit bytes[..header_size], edit trace)
    }

    dt1.write_samples(trace, edit bytes[header_size..])
  })
}

// Visits the blocks that make up a line's whole traces, each with the errors that are stated for
// it.
fn each_block_of_traces<E>(
  line: Line,
  first_errors: [MaxError],
  edit reader: FrameReader,
  visit: fn(Block, [MaxError]) fails E,
) {
  var errors = copy first_errors, left = line.trace_count * line.trace_size()
  while left > 0 {
    frame = reader.next() else fail Damaged.malformed
    if records.is_change(frame) {
      errors = records.decode_change(frame, line.samples)
      continue
    }

    block = Block.decode(frame)
    if not 0 < block.size <= left or block.size % line.trace_size() != 0 { fail Damaged.malformed }
    visit(block, errors)
    left -= block.size
  }
}

// Visits the blocks that come after those.
fn each_block_of_rest<E>(entry: Entry, edit reader: FrameReader, visit: fn(Block) fails E) {
  var left = entry.size_of_rest()
  while left > 0 {
    frame = reader.next() else fail Damaged.malformed
    block = Block.decode(frame)
    if not 0 < block.size <= left { fail Damaged.malformed }
    visit(block)
    left -= block.size
  }
}

// Has `decode` fill one piece of the block after another.
fn decode_block(
  block: Block,
  piece_size: Size,
  add: fn([u8]) fails io.Error,
  decode: fn(edit Decoder, edit [u8]) fails Invalid,
) {
  require piece_size > 0

  var buffer = List.filled(piece_size, u8(0)), checksum = u32(0)
  {
    var decoder = Decoder.new(block.coded)
    for start in 0..block.size by piece_size {
      edit piece = buffer.first_items(block.size - start)
      decode(edit decoder, edit piece)
      checksum = crc.crc32(checksum, piece)
      add(piece)
    }

    decoder.finish()
  } catch Invalid(_) {
    fail Damaged.malformed
  }

  if checksum != block.checksum { fail Damaged.malformed }
}
