// Goes down a band a sample at a time. The encoder and the decoder both do so through
// `Rounded.add`.
//
// A miss is how far a restored sample is from what the earlier traces led us to expect. The radar's
// pulse is smooth, so the misses just above a sample say much about its own, and correct its
// prediction.
import ./bands { Row, band_size, row_of }
import ./contexts { Activity, Context }
import ./ground { Outlook }
import ./regression { Regression }
import ./rounding { MaxError, Steps, nearest_sample }
import ./slopes { Slope }

const misses_used = 3

// The weights of the last few misses, with the nearest first.
pub type Correction = Regression<misses_used>

// What's known of a band before its samples are coded.
pub data Forecast {
  slope: Slope,
  outlook: Outlook,
  correction: [i16; misses_used],
  around: [Activity; band_size],
}

// What the samples above say about the next one. The nearest miss is first.
pub type Above { activity: Activity, misses: [i16; misses_used] }

// A band's samples, as they're written and as they come back. `misses` begins above the band.
pub type Rounded {
  pub readonly above: Above,
  pub readonly steps: [Steps; band_size] = [0; band_size],
  pub readonly contexts: [Context; band_size] = [0; band_size],
  pub readonly restored: Row = [0; band_size],
  misses: [i16; misses_used + band_size] = [0; misses_used + band_size],
}

pub fn no_correction() -> Correction { Regression.new([i16(0); misses_used]) }

pub fn Above.surface() -> Above { Above { activity: 0, misses: [0; misses_used] } }

pub fn round_band(samples: [i16], error: MaxError, forecast: Forecast, above: Above) -> Rounded {
  require samples.size <= band_size
  claim every i in 0..samples.size { (Int(result.restored[i]) - samples[i]).abs() <= error }
  claim result == descend(above, result.steps[..samples.size], error, forecast)

  var rounded = Rounded.new(above)
  for i, sample in samples {
    // A sample that's been restored is left alone.
    invariant every k in 0..i { (Int(rounded.restored[k]) - samples[k]).abs() <= error }
    invariant rounded == descend(above, rounded.steps[..i], error, forecast)

    steps = rounding.steps_between(rounded.prediction(i, forecast), sample, error)
    rounded.add(i, steps, error, forecast)
  }

  rounded
}

// The band that these steps restore. It knows nothing of the recorded samples.
pub spec fn descend(above: Above, steps: [Steps], error: MaxError, forecast: Forecast) -> Rounded {
  require steps.size <= band_size
  decreases steps.size

  last = steps.last() else return Rounded.new(above)
  descend(above, steps[..steps.size - 1], error, forecast)
    .added(steps.size - 1, last, error, forecast)
}

// A sample's context depends only on the steps above it, which the decoder has by then.
pub proof fn context_is_known(
  above: Above,
  steps: [Steps],
  error: MaxError,
  forecast: Forecast,
  i: Size,
) {
  require i < steps.size <= band_size
  claim descend(above, steps, error, forecast).contexts[i]
    == descend(above, steps[..i], error, forecast).context(i, forecast)
  decreases steps.size

  if i < steps.size - 1 {
    context_is_known(above, steps[..steps.size - 1], error, forecast, i)
  }
}

// `add`, in the form that a claim can call.
fn Rounded.added(self, i: Size, steps: Steps, error: MaxError, forecast: Forecast) -> Rounded {
  require i < band_size
  claim never panics

  var next = copy self
  next.add(i, steps, error, forecast)
  next
}

pub inline fn Rounded.new(above: Above) -> Rounded {
  var rounded = Rounded { above }
  for k in 0..misses_used { rounded.misses[misses_used - 1 - k] = above.misses[k] }
  rounded
}

inline fn Rounded.prediction(self, i: Size, forecast: Forecast) -> i16 {
  nearest_sample(
    forecast.outlook.expected[i] + regression.weighted_sum(forecast.correction, @above.misses)
  )
}

pub inline fn Rounded.context(self, i: Size, forecast: Forecast) -> Context {
  contexts.context_for(forecast.around[i], @above.activity)
}

// Restores the next sample, which is number i.
pub inline fn Rounded.add(edit self, i: Size, steps: Steps, error: MaxError, forecast: Forecast) {
  restored = rounding.restore(@prediction(i, forecast), steps, error)
  miss = nearest_sample(Int(restored) - forecast.outlook.expected[i])
  @steps[i] = steps
  @contexts[i] = @context(i, forecast)
  @restored[i] = restored
  @misses[misses_used + i] = miss

  @above.activity = contexts.activity_after(@above.activity, steps)
  for k in reverse 1..misses_used { @above.misses[k] = @above.misses[k - 1] }
  @above.misses[0] = miss
}

// Shows a correction how each of the band's `size` misses followed from those above it.
pub inline fn Rounded.teach(self, edit correction: Correction, size: Size) {
  var earlier: [Row; misses_used] = [[0; band_size]; misses_used]
  for k in 0..misses_used { earlier[k] = row_of(@misses[misses_used - 1 - k..][..size]) }
  correction.observe(earlier, row_of(@misses[misses_used..]))
}
