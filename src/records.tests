test "an entry, worked by hand" {
  entry = Entry { name: "a", size: 400, samples: 33, errors: [300, 2] }
  expect entry.encode() == [1, 'a', 0x90, 3, 33, 0xac, 2, 2]
  expect Entry.decode(entry.encode()) == entry
  expect entry.trace_count() == 2
}

test "a name that could lead out of the folder is refused" {
  name = each("", ".", "..", "../a", "/etc/passwd", "a/b", "a\0")
  expect Entry.decode(concat([[u8(name.size)], name, [0, 0]])) fails :malformed
}

test "an entry needs one error for each band" {
  expect Entry.decode([1, 'a', 0, 33, 5]) fails :malformed
  expect Entry.decode([1, 'a', 0, 33, 5, 5, 5]) fails :malformed
  expect Entry.decode([1, 'a', 0, 1, 0x80, 0x80, 4]) fails :malformed
}

test "a block is read as it was written" (size: Size, checksum: u32, coded: List<u8>) {
  block = Block { size, checksum, coded }
  bytes = block.encode()
  expect Block.decode(bytes) == block
}

test "an entry is read as it was written" (
  name: FileName,
  size: Size,
  errors: List<MaxError>,
  missing: u8,
) {
  samples = max(32 * errors.size - missing % 32, 0)
  entry = Entry { name, size, samples, errors }
  expect Entry.decode(entry.encode()) == entry
}
