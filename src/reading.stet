// Reads a line's whole pieces in order, and tells each one's kind by looking one piece ahead.
import io
import ./bursts { BurstFinder }
import ./dt1 { Line, header_size }
import ./pieces { Kind }
import ./sources { Source }

// After the last whole piece, the rest of the file is left in `input`.
pub type PieceReader {
  pub readonly source: Source,
  pub readonly line: Line,
  pub input: io.Reader,
  finder: BurstFinder,
  after: List<i16>,
}
  claim @source.line == @line

// `file` is the source, reopened. The reader works only while that stays open.
pub fn PieceReader.new(source: Source, file: io.File) -> PieceReader {
  line = source.line else panic("only a line has pieces")
  after = List.filled(line.samples, i16(0))
  PieceReader { source, line, input: file.reader(), finder: BurstFinder.new(), after }
}

pub fn PieceReader.pieces_read(self) -> Int { @input.position() / @line.trace_size() }

pub fn PieceReader.read(edit self, edit header: [u8], edit trace: [i16]) -> Kind {
  trace_size = @line.trace_size()
  wanted = min(2 * trace_size, @source.size - @input.position())
  if @input.fill(wanted) < wanted { fail io.error(@source.path, :changed) }
  bytes = @input.buffered()[..wanted]
  header.copy_from(bytes[..header_size])
  dt1.read_samples(bytes[header_size..trace_size], edit trace)
  var kind: Kind = if dt1.is_spoiled(bytes, @line.samples) { :spoiled } else { :sound }
  if kind is :sound and wanted > trace_size {
    dt1.read_samples(bytes[trace_size + header_size..], edit @after)
    if @finder.is_burst(trace, @after) { kind = :burst }
  }

  @input.skip(trace_size)
  kind
}
