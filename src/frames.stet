// The outside of an archive: a signature, some frames, and then an empty frame.
//
// A frame is a 32-bit size, that many bytes, and a CRC-32 of the signature and of the sizes and
// bytes of all the frames so far, both little-endian. So a frame that's lost, repeated or moved is
// noticed too.
import crc
import io

const signature = "strata3\n"

// In the second format, a line's errors never changed, so it's read just like this one.
const second_signature = "strata2\n"

// In the first format, a line's pieces had no kinds, and the CRC left out the signature.
const first_signature = "strata1\n"

const size_bytes = 4
const checksum_bytes = 4
pub const empty_archive_size = signature.size + size_bytes + checksum_bytes

// This is twice what the longest trace could need.
const max_frame_size = 1 << 23

pub table Damaged | message: Str {
  not_archive     | "it isn't a strata archive"
  cut_short       | "the archive is cut short"
  checksum        | "the archive is damaged"
  malformed       | "the archive wasn't written by this version of strata"
  trailing_bytes  | "there's more data after the archive's end"
}

// `size` counts the bytes that have been written.
pub type FrameWriter { pub readonly size: Size, checksum: u32 }

pub fn FrameWriter.start(add: fn([u8]) fails io.Error) -> FrameWriter {
  add(signature)
  FrameWriter { size: signature.size, checksum: crc.crc32(0, signature) }
}

pub fn FrameWriter.write(edit self, contents: [u8], add: fn([u8]) fails io.Error) {
  require contents.size <= max_frame_size

  size = u32(contents.size).le_bytes()
  @checksum = crc.crc32(crc.crc32(@checksum, size), contents)
  add(size)
  add(contents)
  add(@checksum.le_bytes())
  @size += size_bytes + contents.size + checksum_bytes
}

pub fn FrameWriter.finish(edit self, add: fn([u8]) fails io.Error) { @write([], add) }

pub type FrameReader { pub readonly is_first_format: Bool, input: io.Reader, checksum: u32 }

pub fn FrameReader.open(path: Path) -> FrameReader {
  var input = io.reader(path)
  _ = input.fill(signature.size)
  start = input.buffered().first_items(signature.size)
  is_first_format = start == first_signature.bytes
  if not is_first_format and start != second_signature.bytes and start != signature.bytes {
    fail Damaged.not_archive
  }

  checksum = if is_first_format { 0 } else { crc.crc32(0, start) }
  input.skip(signature.size)
  FrameReader { is_first_format, input, checksum }
}

// Lets `look` read on, and then comes back to where it began. A pipe won't do.
pub fn FrameReader.look_ahead<E>(edit self, look: fn(edit FrameReader) fails E) {
  if @input.size() is none { fail io.Error { path: @input.name, reason: :not_file } }
  position = @input.position()
  checksum = @checksum
  look(edit self)
  if not @input.seek(position) { fail Damaged.cut_short }
  @checksum = checksum
}

// Whether saving an archive here would lose nothing but an older archive.
pub fn may_replace(path: Path) -> Bool {
  stat = io.stat(path) else return true
  if stat.kind is not :file or stat.size == 0 { return true }

  // The signature is plain text, which anyone might write. A frame's checksum isn't.
  {
    var reader = FrameReader.open(path)
    _ = reader.next()
  } catch Damaged(_) {
    return false
  }

  true
}

// Returns a frame's contents once they've been checked, or none at the end of the archive.
pub fn FrameReader.next(edit self) -> List<u8>? {
  if @input.fill(size_bytes) < size_bytes { fail Damaged.cut_short }
  size = Int(@input.buffered().load_le32(0))
  if size > max_frame_size { fail Damaged.checksum }

  end = size_bytes + size
  if @input.fill(end + checksum_bytes) < end + checksum_bytes { fail Damaged.cut_short }
  @checksum = crc.crc32(@checksum, @input.buffered()[..end])
  if @input.buffered().load_le32(end) != @checksum { fail Damaged.checksum }

  contents = copy @input.buffered()[size_bytes..end]
  @input.skip(end + checksum_bytes)
  if size > 0 { return contents }
  if @input.fill(1) > 0 { fail Damaged.trailing_bytes }
  none
}
