// Rounds the difference between a sample and its prediction to a whole number of steps.
//
// The bound on the error holds whatever the prediction is. So a prediction that was made from
// rounded neighbors can cost bits, but it can't pass their errors on.

must not panic

// The most by which a restored sample may differ from the recorded one. 0 keeps it exact.
pub type MaxError = u16

// A signed number of steps. Two samples are never further apart than this.
pub type Steps = Int where -65535 <= it <= 65535

// The widest step that leaves no sample further than `error` from a multiple of it.
inline fn step_for(error: MaxError) -> Int { 2 * Int(error) + 1 }

pub inline fn steps_between(prediction: i16, sample: i16, error: MaxError) -> Steps {
  claim (Int(restore(prediction, result, error)) - sample).abs() <= error

  difference = Int(sample) - prediction
  steps = Int(u32(difference.abs() + error) / u32(step_for(error)))
  if difference < 0 { -steps } else { steps }
}

// The last step may pass the end of a sample's range. The sample didn't, so the end is closer to
// it.
pub inline fn restore(prediction: i16, steps: Steps, error: MaxError) -> i16 {
  nearest_sample(prediction + steps * step_for(error))
}

pub inline fn nearest_sample(value: Int) -> i16 { i16(value.clamp(-32768, 32767)) }
