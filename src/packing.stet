// Writes files into an archive, reading only one trace ahead.
import crc
import io
import ./dt1 { header_size }
import ./error_rule { Rank, Setting }
import ./frames { FrameWriter }
import ./measuring { StrengthMeter }
import ./pieces { PieceCoder }
import ./range_coder { Encoder }
import ./reading { PieceReader }
import ./records { Block, Entry }
import ./rounding { MaxError }
import ./sources { Source }
import ./stretches { Stretch }
import ./traces { SlopeTally }
import ./verbatim { ByteCoder }

// A block ends once it has this many coded bytes.
const block_size = 32 * 1024
const bytes_per_read = 4096

// A file, its place in the day, and the largest error that each of its bands may have.
pub data Planned { number: Size, source: Source, limits: List<MaxError> }
  where limits.size == dt1.bands_in(source.line)

// Returns the error of each band in a stretch. With no setting, they're the limits.
//
// The stretch is measured again each time that it's packed, so that nothing is kept for it.
fn Planned.errors_in(
  self,
  stretch: Stretch,
  setting: Setting?,
  edit meter: StrengthMeter,
) -> List<MaxError> {
  proved require meter.reader.source == @source
  claim meter.reader.source == @source
  claim if succeeds { @allows(result) }
  claim if succeeds and setting is some(chosen) {
    last StrengthMeter.measure(used, measured) returned strengths
      and used.reader.source == @source
      and measured == stretch
      and strengths.size == result.size
      and every band, error in result { chosen.allows(error, strengths[band]) }
  }

  chosen = setting else return @limits
  strengths = meter.measure(stretch)
  List.filled_by(@limits.size, band => {
    chosen.error(Rank.of(@number, stretch, band, strengths[band]), @limits[band])
  })
}

spec fn Planned.allows(self, errors: [MaxError]) -> Bool {
  errors.size == @limits.size and every band, error in errors { error <= @limits[band] }
}

// The slopes that were stored, and whether every error that was stated is 0.
pub data Tally { slopes: SlopeTally = SlopeTally {}, is_exact: Bool = true }

pub fn Tally.add(edit self, other: Tally) {
  @slopes.add(other.slopes)
  @is_exact = @is_exact and other.is_exact
}

fn Tally.add_errors(edit self, errors: [MaxError]) {
  @is_exact = @is_exact and errors.all(error => error == 0)
}

// The block that's being filled.
type OpenBlock { encoder: Encoder = Encoder.new(), size: Size = 0, checksum: u32 = 0 }

// Notes the bytes that the decoder will get from what was just encoded.
fn OpenBlock.restores(edit self, bytes: [u8]) {
  @size += bytes.size
  @checksum = crc.crc32(@checksum, bytes)
}

fn OpenBlock.flush(edit self, edit writer: FrameWriter, add: fn([u8]) fails io.Error) {
  OpenBlock { encoder, size, checksum } = replace(edit self, OpenBlock {})
  if size == 0 { return }
  coded = encoder.finish()
  writer.write(Block { size, checksum, coded }.encode(), add)
}

// Writes a file's entry and blocks, and a change wherever a stretch has other errors than the last.
pub fn write_file(
  file: Planned,
  setting: Setting?,
  edit writer: FrameWriter,
  add: fn([u8]) fails io.Error,
) -> Tally {
  // A piece is rounded to the errors that were chosen for its own stretch, by this setting.
  claim before PieceCoder.encode(coder) {
    last Planned.errors_in(planned, stretch, given) returned chosen
      and planned == file
      and given == setting
      and stretch.start <= PieceCoder.encode.calls.size < stretch.end
      and file.source.line is some(shape)
      and stretch.is_cut_by(setting?.length else stretches.whole_line, shape.trace_count)
      and coder.errors() == chosen
  }

  // Those are the errors that were stated last, by a change or else by the entry.
  claim before PieceCoder.encode(coder) {
    if records.encode_change never called {
      last Entry.encode(entry) returned _ and entry.errors == coder.errors()
    } else {
      last records.encode_change(stated) returned _ and stated == coder.errors()
    }
  }

  source = file.source
  line = source.line else {
    write_other_file(source, edit writer, add)
    return Tally {}
  }

  length = setting?.length else stretches.whole_line

  // Each stretch is measured before it's coded, by a reader of its own.
  var meter = StrengthMeter.open(source)
  var stretch = stretches.starting_at(0, line.trace_count, length)
  var errors = file.errors_in(stretch, setting, edit meter)
  writer.write(source.entry(errors).encode(), add)

  opened = source.reopen()
  var reader = PieceReader.new(source, opened), coder = PieceCoder.new(line.samples, errors)
  var header = [u8(0); header_size], trace = List.filled(line.samples, i16(0))
  var block = OpenBlock {}, restored = List.filled(2 * line.samples, u8(0))
  var tally = Tally {}
  tally.add_errors(errors)
  for number in 0..line.trace_count {
    invariant PieceCoder.encode.calls.size == number and stretch.start <= number <= stretch.end
    invariant stretch.is_cut_by(length, line.trace_count) and coder.errors() == errors
    invariant last Planned.errors_in(planned, measured, given) returned chosen
      and planned == file
      and given == setting
      and measured == stretch
      and chosen == errors

    if number == stretch.end {
      stretch = stretches.starting_at(number, line.trace_count, length)
      before = replace(edit errors, file.errors_in(stretch, setting, edit meter))
      if errors != before {
        block.flush(edit writer, add)
        writer.write(records.encode_change(errors), add)
        coder.set_errors(errors)
        tally.add_errors(errors)
      }
    }

    kind = reader.read(edit header, edit trace)
    tally.slopes.add(coder.encode(kind, header, edit trace, edit block.encoder))
    dt1.write_samples(trace, edit restored)
    block.restores(header)
    block.restores(restored)
    if block.encoder.size() >= block_size { block.flush(edit writer, add) }
  }

  block.flush(edit writer, add)
  write_rest(source, edit reader.input, edit writer, add)
  tally
}

fn write_other_file(source: Source, edit writer: FrameWriter, add: fn([u8]) fails io.Error) {
  file = source.reopen()
  writer.write(source.entry([]).encode(), add)
  var input = file.reader()
  write_rest(source, edit input, edit writer, add)
}

// Writes all that's left of the input, exactly.
fn write_rest(
  source: Source,
  edit input: io.Reader,
  edit writer: FrameWriter,
  add: fn([u8]) fails io.Error,
) {
  if input.fill(1) > 0 { write_verbatim(edit input, edit writer, add) }
  if input.position() != source.size { fail io.error(source.path, :changed) }
}

fn write_verbatim(edit input: io.Reader, edit writer: FrameWriter, add: fn([u8]) fails io.Error) {
  var coder = ByteCoder.new(), block = OpenBlock {}
  while input.fill(bytes_per_read) > 0 {
    bytes = input.buffered().first_items(bytes_per_read)
    coder.encode(bytes, edit block.encoder)
    block.restores(bytes)
    input.skip(bytes.size)
    if block.encoder.size() >= block_size { block.flush(edit writer, add) }
  }

  block.flush(edit writer, add)
}
