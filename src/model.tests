import random

// Returns the bytes, and what the model said that they'd cost.
fn encode(numbers: [Number]) -> (List<u8>, Int) {
  var model = Model.new(), encoder = Encoder.new(), cost = 0
  for number in numbers {
    cost += model.cost(number)
    model.write(number, edit encoder)
    model.learn(number)
  }

  (encoder.finish(), cost)
}

fn decode(bytes: [u8], count: Size) -> List<Number> {
  var model = Model.new(), decoder = Decoder.new(bytes), numbers = List<Number>()
  for _ in 0..count {
    number = model.read(edit decoder)
    model.learn(number)
    numbers.push(number)
  }

  decoder.finish()
  numbers
}

test token_of {
  0     => 0
  3     => 3
  5     => 4
  6     => 5
  8     => 6
  65535 => 31
}

// The claims on prices take this function's word.
test "the logarithm of every number of parts is right to the nearest unit" {
  for parts in 1..=whole {
    at = F64(log2_of(u16(parts)))
    expect ((at - 0.5) / 4096.0).exp2() <= F64(parts) <= ((at + 0.5) / 4096.0).exp2()
  }
}

test "numbers are read as they were written" (numbers: List<Number>) {
  expect decode(encode(numbers).0, numbers.size) == numbers
}

test "every number can be written, even after a long run of zeros" {
  var numbers = List<Number>.filled(40_000, 0)
  for number in -65535..=65535 { numbers.push(number) }
  expect decode(encode(numbers).0, numbers.size) == numbers
}

test "the cost is what's written" {
  spread = each(0, 1, 20, 60_000)
  var rng = random.new(1), numbers = List<Number>()
  for _ in 0..20_000 { numbers.push(rng.between(-spread, spread)) }
  (bytes, cost) = encode(numbers)

  // The coder ends with 4 to 8 bytes of its own.
  expect 3 <= bytes.size - cost / (8 * cost_per_bit) <= 9
}

test "a number that never changes costs almost nothing" {
  expect encode(List<Number>.filled(10_000, 0)).0.size <= 16
}
