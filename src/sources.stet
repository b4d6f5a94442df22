// The files that `pack` was given. Each is read several times, and has to stay as we first saw it.
import io
import ./dt1 { Line, header_size }
import ./records { Entry, FileName }
import ./rounding { MaxError }

// A file to pack, as it was at our first look.
pub data Source { path: Path, name: FileName, stat: io.Stat, size: Size, line: Line? }

// Whether a look at the file has found the size, time and identity that it had at first.
pub spec fn Source.was_seen_unchanged(self) -> Bool {
  any io.stat(path) returned found { path == @path and found == @stat }
}

pub fn Source.open(path: Path, name: FileName) -> Source {
  claim if succeeds {
    result.path == path and io.stat(path) returned some(result.stat)
  }

  claim if succeeds and result.line is some(shape) {
    shape.trace_count == result.size / shape.trace_size()
  }

  // A pipe wouldn't do, since a file may be read more than once.
  stat = io.stat(path) else fail io.error(path, :missing)
  if stat.kind is :folder { fail io.error(path, :is_folder) }
  if stat.kind is not :file { fail io.error(path, :not_file) }

  file = open_unchanged(path, stat)
  var line: Line? = none
  if dt1.is_line(name) and stat.size >= header_size {
    header = file.read_exact(0, header_size) else fail file.error(:changed)
    line = dt1.sample_count(header).map(samples => Line.in_file(stat.size, samples))
  }

  Source { path, name, stat, size: stat.size, line }
}

// Fails if the file has another size or modification time by now, or was replaced or removed.
pub fn Source.check_unchanged(self) {
  if io.stat(@path) != @stat { fail io.error(@path, :changed) }
}

pub fn Source.reopen(self) -> io.File { open_unchanged(@path, @stat) }

// The last look wouldn't notice a file that had taken this one's place only while we read.
fn open_unchanged(path: Path, first_look: io.Stat) -> io.File {
  file = io.open(path) catch failure {
    fail if io.stat(path) == first_look { failure } else { io.error(path, :changed) }
  }

  if file.stat() != first_look { fail io.error(path, :changed) }
  file
}

pub fn Source.entry(self, errors: [MaxError]) -> Entry {
  Entry { name: @name, size: @size, line: @line, errors }
}

// Returns the number of a line's first whole piece that's bad, counting from 1. If the first header
// is bad, there's no size for a piece, so the header alone has to be whole.
pub fn Source.first_bad_header(self) -> Int? {
  if not dt1.is_line(@name) or @size < header_size { return none }
  line = @line else return 1

  file = @reopen()
  var input = file.reader()
  trace_size = line.trace_size()
  for number in 1..=line.trace_count {
    if input.fill(trace_size) < trace_size { fail io.error(@path, :changed) }
    if dt1.is_bad(input.buffered(), line.samples) { return number }
    input.skip(trace_size)
  }

  none
}
