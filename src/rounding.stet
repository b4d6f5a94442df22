// Rounds the difference between a sample and its prediction to a whole number of steps.
//
// The bound on the error holds whatever the prediction is. So a prediction that was made from
// rounded neighbors can cost bits, but it can't pass their errors on.

must not panic

// The most by which a restored sample may differ from the recorded one. 0 keeps it exact.
pub type MaxError = u16

// A signed number of steps. Two samples are never further apart than this.
pub type Steps = Int where -65535 <= it <= 65535

// This is enough for a product with the reciprocal to round down just as the quotient does.
const reciprocal_bits = 40

// The widest step that leaves no sample further than `error` from a multiple of it.
inline fn step_for(error: MaxError) -> Int { 2 * Int(error) + 1 }

pub inline fn steps_between(prediction: i16, sample: i16, error: MaxError) -> Steps {
  claim (Int(restore(prediction, result, error)) - sample).abs() <= error

  // The next sample waits for this one, so we don't divide here. Adding `lift` steps makes the
  // difference positive, and both that and the step's reciprocal are worked out once for a whole
  // band.
  step = step_for(error)
  lift = 65535 / step + 1
  divide(Int(sample) + error + lift * step - prediction, step) - lift
}

inline fn divide(dividend: Int, divisor: Int) -> Int {
  require 0 <= dividend < 1 << 19, 1 <= divisor < 1 << 17
  claim result * divisor <= dividend < (result + 1) * divisor

  reciprocal = (1 << reciprocal_bits) / divisor + 1

  // The reciprocal is a little too large, but never by enough to reach the next whole quotient.
  spec excess = reciprocal * divisor - (1 << reciprocal_bits)
  prove dividend * excess < 1 << reciprocal_bits

  (dividend * reciprocal) >> reciprocal_bits
}

// The last step may pass the end of a sample's range. The sample didn't, so the end is closer to
// it.
pub inline fn restore(prediction: i16, steps: Steps, error: MaxError) -> i16 {
  nearest_sample(prediction + steps * step_for(error))
}

// A branch that's almost never taken delays the next sample less than a clamp does.
pub inline fn nearest_sample(value: Int) -> i16 {
  if i16.of(value) is some(sample) { return sample }
  if value < 0 { -32768 } else { 32767 }
}
