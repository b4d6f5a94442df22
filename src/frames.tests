import system { FakeDisk }

with Fs, Disk, FileInfo, FileControl = FakeDisk.new()

fn archive_of(frames: [Str]) -> List<u8> {
  var output = List<u8>()
  var writer = FrameWriter.start(bytes => output.extend(bytes))
  for frame in frames { writer.write(frame, bytes => output.extend(bytes)) }
  writer.finish(bytes => output.extend(bytes))
  output
}

fn frames_in(archive: [u8]) -> List<Text> {
  io.save("archive", archive)
  var reader = FrameReader.open("archive"), frames = List<Text>()
  while reader.next() is some(frame) { frames.push(frame.utf8_lossy()) }
  frames
}

test "frames are read as they were written" {
  expect frames_in(archive_of(["one", "two"])) == ["one", "two"]
  expect frames_in(archive_of([])) == []
}

test "frames that were looked at ahead are read again" {
  long = "x".repeat(200_000)
  io.save("archive", archive_of(["one", long, "two"]))
  var reader = FrameReader.open("archive")
  _ = reader.next()
  reader.look_ahead((edit ahead) => {
    while ahead.next() is not none {}
  })

  expect reader.next()?.utf8_lossy() == long and reader.next()?.utf8_lossy() == "two"
  expect reader.next() is none
}

// The search goes by this count, and never sees the bytes.
test "the writer counts every byte that it hands over" (frames: List<List<u8>>) {
  var handed = 0
  var writer = FrameWriter.start(bytes => { handed += bytes.size })
  for frame in frames {
    writer.write(frame, bytes => { handed += bytes.size })
  }

  writer.finish(bytes => { handed += bytes.size })
  expect writer.size == handed
  expect archive_of([]).size == empty_archive_size
}

test "any flipped bit is noticed" {
  archive = archive_of(["one", "two"])
  for bit in 0..8 * archive.size {
    var damaged = copy archive
    damaged[bit / 8] ^= u8(1) << (bit % 8)
    expect frames_in(damaged) fails Damaged(_)
  }
}

test "an archive can't pass for one in an earlier format" {
  earlier = each(first_signature, second_signature)
  expect frames_in(concat([earlier, archive_of(["one"])[signature.size..]])) fails :checksum
}

test "an archive that's cut short anywhere, or too long, is refused" {
  archive = archive_of(["one", "two"])
  for size in signature.size..archive.size { expect frames_in(archive[..size]) fails :cut_short }
  expect frames_in(archive + [0]) fails :trailing_bytes
  expect frames_in([]) fails :not_archive
}

test "a frame that's lost whole is noticed" {
  archive = archive_of(["one", "two"])
  expect frames_in(archive[..8] + archive[19..]) fails :checksum
}

test "no text may be replaced, however much of the signature it begins with" (cut: u8, rest: Text) {
  start = each(signature, second_signature, first_signature)
  text = "{start[..start.size - cut % (start.size + 1)]}{rest}"
  io.save("file", text)
  expect may_replace("file") == text.is_empty()
}

test "an archive may be replaced, even if its end is lost" {
  archive = archive_of(["one", "two"])
  io.save("file", archive[..each(19..=archive.size)])
  expect may_replace("file")
}
