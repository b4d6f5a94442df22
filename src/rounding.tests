test steps_between {
  100, 100, 0      => 0
  100, 97, 0       => -3
  100, 102, 2      => 0
  100, 103, 2      => 1
  100, 97, 2       => -1
  -32768, 32767, 0 => 65535
  32767, -32768, 0 => -65535
  0, -32768, 65535 => 0
}

test restore {
  100, 1, 2     => 105
  32760, 1, 5   => 32767
  -32760, -1, 5 => -32768
}

test "a sample comes back within the error" (prediction: i16, sample: i16, error: MaxError) {
  restored = restore(prediction, steps_between(prediction, sample, error), error)
  expect (Int(restored) - sample).abs() <= error
}
