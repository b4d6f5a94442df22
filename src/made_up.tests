// Made-up recordings, for the other tests.

// A DT1 header for a trace that's 5 cm past the one before.
pub fn header(number: Int, samples: Int, mark: Str = "") -> List<u8> {
  var bytes = List<u8>()
  for value in [F32(number + 1), 0.05 * F32(number), F32(samples), 0.0, 0.0, 2.0] {
    bytes.put_le32(value.bits())
  }

  bytes.grow_to(96, 0)
  bytes.put_le32(F32(Int(not mark.is_empty())).bits())
  bytes.extend(mark)
  bytes.grow_to(128, 0)
  bytes
}
