// Reads a line's stretches from its file, so that their strength can be measured.
import io
import ./dt1 { Line, header_size }
import ./reading { PieceReader }
import ./sources { Source }
import ./strength { Strength }
import ./stretches { Stretch }

// Traces up to this size are read again many at a time. A read for each would take up to a quarter
// as long as coding them.
const max_shallow_trace_size = 512
const shallow_traces_per_read = 64

// One reader goes through the whole line, since it can take another stretch's pieces to tell that a
// piece is spoiled or a burst.
pub type StrengthMeter { file: io.File, pub readonly reader: PieceReader }

pub fn StrengthMeter.open(source: Source) -> StrengthMeter {
  file = source.reopen()
  reader = PieceReader.new(source, file)
  StrengthMeter { file, reader }
}

// Reads the next stretch, and returns the strength of each band in it.
pub fn StrengthMeter.measure(edit self, stretch: Stretch) -> List<Strength> {
  if stretch.start != @reader.pieces_read() { panic("stretches are measured in order") }

  line = @reader.line
  var header = [u8(0); header_size], cache = TraceCache { line }
  strength.of_stretch(
    line.samples,
    stretch,
    read_next: (edit trace) => @reader.read(edit header, edit trace),
    read_again: (number, edit trace) => cache.read(@file, number, edit trace),
  )
}

// Fetches traces in any order. `bytes` has those of the latest read, from trace number `first` on.
type TraceCache { line: Line, first: Size = 0, bytes: List<u8> = [] }

fn TraceCache.read(edit self, file: io.File, number: Size, edit trace: [i16]) {
  trace_size = @line.trace_size()
  if not 0 <= (number - @first) * trace_size < @bytes.size {
    per_read = if trace_size <= max_shallow_trace_size { shallow_traces_per_read } else { 1 }
    count = min(per_read, @line.trace_count - number)
    @bytes = file.read_exact(number * trace_size, count * trace_size) else fail file.error(:changed)
    @first = number
  }

  dt1.read_samples(@bytes.chunk(number - @first, trace_size)[header_size..], edit trace)
}
