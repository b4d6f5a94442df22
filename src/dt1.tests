import ./made_up

fn header_with(offset: Size, value: F32) -> List<u8> {
  var header = made_up.header(0, 512)
  header.store_le32(offset, value.bits())
  header
}

test "a header gives the number of samples" {
  samples = each(1, 512, max_samples)
  expect sample_count(made_up.header(7, samples)) == samples
}

test "a header that we can't follow gives none" {
  count = each(F32(0), -4.0, 2.5, 1048577.0, F32.infinity(), F32.from_bits(0x7fc0_0000))
  expect sample_count(header_with(8, count)) is none
  expect sample_count(header_with(20, 4.0)) is none
}

test "samples are signed, with the low byte first" {
  var samples = [i16(0); 3], bytes = [u8(0); 6]
  read_samples([1, 2, 0xff, 0xff, 0, 0x80], edit samples)
  expect samples == [513, -1, -32768]
  write_samples(samples, edit bytes)
  expect bytes == [1, 2, 0xff, 0xff, 0, 0x80]
}
