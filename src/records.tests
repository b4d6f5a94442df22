test "an entry, worked by hand" {
  entry = Entry { name: "a", size: 400, line: Line.in_file(400, 33), errors: [300, 2] }
  expect entry.encode() == [1, 'a', 0x90, 3, 33, 0xac, 2, 2]
  expect Entry.decode(entry.encode()) == entry
  expect entry.line?.trace_count == 2
}

test "a name that could lead out of the folder is refused" {
  name = each("", ".", "..", "../a", "/etc/passwd", "a/b", "a\0")
  expect Entry.decode(concat([[u8(name.size)], name, [0, 0]])) fails :malformed
}

test "an entry needs one error for each band" {
  expect Entry.decode([1, 'a', 0, 33, 5]) fails :malformed
  expect Entry.decode([1, 'a', 0, 33, 5, 5, 5]) fails :malformed
  expect Entry.decode([1, 'a', 0, 1, 0x80, 0x80, 4]) fails :malformed
}

test "a block is read as it was written" (size: Size, checksum: u32, coded: List<u8>) {
  block = Block { size, checksum, coded }
  bytes = block.encode()
  expect Block.decode(bytes) == block
}

test "an entry is read as it was written" (
  name: FileName,
  size: Size,
  errors: List<MaxError>,
  missing: u8,
) {
  samples = max(32 * errors.size - missing % 32, 0)
  line = SampleCount.of(samples).map(count => Line.in_file(size, count))
  entry = Entry { name, size, line, errors }
  expect Entry.decode(entry.encode()) == entry
}

test "a change of errors, worked by hand" {
  expect encode_change([300, 2]) == [0, 0xac, 2, 2]
  expect decode_change([0, 0xac, 2, 2], 33) == [300, 2]
  expect decode_change([0, 0xac, 2, 2], each(32, 65)) fails :malformed
  expect decode_change([0, 0xac], 1) fails :malformed
  expect decode_change([0, 0x80, 0x80, 4], 1) fails :malformed
}

test "a change is read as it was written" (errors: List<MaxError>) {
  expect decode_change(encode_change(errors), 32 * errors.size) == errors
}

test "a block that restores anything isn't taken for a change" (size: Size, coded: List<u8>) {
  expect not is_change(Block { size: max(size, 1), checksum: 0, coded }.encode())
}
