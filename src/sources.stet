// The files that `pack` was given. Each is read several times, and has to stay as we first saw it.
import io
import ./dt1
import ./records
import ./rounding
import ./stretches

// A file to pack, as it was at our first look. Only a radar line with a good first header has
// `samples`.
pub data Source {
  path: Path,
  name: records.FileName,
  stat: io.Stat,
  size: Size,
  samples: dt1.SampleCount?,
}

// Whether a look at the file has found the size, time and identity that it had at first.
pub spec fn Source.was_seen_unchanged(self) -> Bool {
  any io.stat(path) returned found { path == @path and found == @stat }
}

pub fn Source.open(path: Path, name: records.FileName) -> Source {
  claim if succeeds {
    result.path == path and io.stat(path) returned some(result.stat)
  }

  // A pipe wouldn't do, since a file may be read more than once.
  stat = io.stat(path) else fail io.error(path, :missing)
  if stat.kind is :folder { fail io.error(path, :is_folder) }
  if stat.kind is not :file { fail io.error(path, :not_file) }

  file = open_unchanged(path, stat)
  var samples: dt1.SampleCount? = none
  if dt1.is_line(name) and stat.size >= dt1.header_size {
    header = file.read_exact(0, dt1.header_size) else fail file.error(:changed)
    samples = dt1.sample_count(header)
  }

  Source { path, name, stat, size: stat.size, samples }
}

// Fails if the file has another size or modification time by now, or was replaced or removed.
pub fn Source.check_unchanged(self) {
  if io.stat(@path) != @stat { fail io.error(@path, :changed) }
}

pub fn Source.reopen(self) -> io.File { open_unchanged(@path, @stat) }

// The last look wouldn't notice a file that had taken this one's place only while we read.
fn open_unchanged(path: Path, first_look: io.Stat) -> io.File {
  file = io.open(path) catch failure {
    fail if io.stat(path) == first_look { failure } else { io.error(path, :changed) }
  }

  if file.stat() != first_look { fail io.error(path, :changed) }
  file
}

pub fn Source.entry(self, errors: [rounding.MaxError]) -> records.Entry {
  records.Entry { name: @name, size: @size, samples: @samples else 0, errors }
}

// Returns the number of a line's first whole piece that's bad, counting from 1. If the first header
// is bad, there's no size for a piece, so the header alone has to be whole.
pub fn Source.first_bad_header(self) -> Int? {
  if not dt1.is_line(@name) or @size < dt1.header_size { return none }
  samples = @samples else return 1

  file = @reopen()
  var input = file.reader()
  trace_size = dt1.trace_size(samples)
  for number in 1..=@size / trace_size {
    if input.fill(trace_size) < trace_size { fail io.error(@path, :changed) }
    if dt1.is_bad(input.buffered(), samples) { return number }
    input.skip(trace_size)
  }

  none
}

// How many whole pieces it has.
pub fn Source.trace_count(self) -> Size {
  if @samples is some(samples) { @size / dt1.trace_size(samples) } else { 0 }
}

pub fn Source.stretch_at(self, start: Size, length: stretches.Length) -> stretches.Stretch {
  stretches.starting_at(start, @trace_count(), length)
}
