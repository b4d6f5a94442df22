// Codes the samples of a line, a trace at a time and from the surface down.
//
// The encoder predicts only from restored samples, and never from recorded ones. So it makes the
// same predictions as the decoder, and each sample's error is that of its own rounding alone.
import ./bands { Row, band_count, band_size, row_of }
import ./contexts { Activity, ActivityMap, Context }
import ./model { Model }
import ./range_coder { Decoder, Encoder }
import ./rounding { MaxError, Steps }

type Band { error: MaxError, neighbor: Row = [0; band_size] }

pub type TraceCoder {
  samples: Size,
  bands: List<Band>,
  activity: ActivityMap,
  step_models: List<Model>,
}

// What's known of a band before its samples are coded.
type Forecast { base: Row, around: [Activity; band_size] }

// What the samples above say about the next one.
type Above { activity: Activity = 0 }

// A band's samples, as they're written and as they come back.
type Rounded {
  above: Above,
  steps: [Steps; band_size] = [0; band_size],
  contexts: [Context; band_size] = [0; band_size],
  restored: Row = [0; band_size],
}

// `errors` has the error of each band.
pub fn TraceCoder.new(samples: Size, errors: [MaxError]) -> TraceCoder {
  require errors.size == band_count(samples)

  TraceCoder {
    samples,
    bands: errors.map(error => Band { error }),
    activity: ActivityMap.new(errors.size),
    step_models: List.filled(contexts.context_count, Model.new()),
  }
}

// Writes a trace, and replaces its samples with those that the decoder will get.
pub simd fn TraceCoder.encode(edit self, edit trace: [i16], edit encoder: Encoder) {
  require trace.size == @samples

  var above = Above {}
  for band in 0..@bands.size {
    edit samples = trace.chunk_up_to(band, band_size)
    rounded = round_band(samples, @bands[band].error, @forecast(band), above)
    for i in 0..samples.size {
      @step_models[rounded.contexts[i]].write(rounded.steps[i], edit encoder)
    }

    samples.copy_from(rounded.restored[..samples.size])
    @learn(band, samples.size, rounded)
    above = rounded.above
  }
}

pub simd fn TraceCoder.decode(edit self, edit decoder: Decoder, edit trace: [i16]) {
  require trace.size == @samples

  var above = Above {}
  for band in 0..@bands.size {
    edit samples = trace.chunk_up_to(band, band_size)
    forecast = @forecast(band)
    var rounded = Rounded { above }
    for i in 0..samples.size {
      steps = @step_models[rounded.context(i, forecast)].read(edit decoder)
      rounded.add(i, steps, @bands[band].error, forecast)
    }

    samples.copy_from(rounded.restored[..samples.size])
    @learn(band, samples.size, rounded)
    above = rounded.above
  }
}

inline fn TraceCoder.forecast(self, band: Size) -> Forecast {
  Forecast { base: @bands[band].neighbor, around: @activity.around(band) }
}

inline fn TraceCoder.learn(edit self, band: Size, size: Size, rounded: Rounded) {
  for i in 0..size { @step_models[rounded.contexts[i]].learn(rounded.steps[i]) }
  @activity.record(band, rounded.steps)
  @bands[band].neighbor = rounded.restored
}

fn round_band(samples: [i16], error: MaxError, forecast: Forecast, above: Above) -> Rounded {
  require samples.size <= band_size
  claim every i in 0..samples.size { (Int(result.restored[i]) - samples[i]).abs() <= error }

  var rounded = Rounded { above }
  for i, sample in samples {
    steps = rounding.steps_between(rounded.prediction(i, forecast), sample, error)
    rounded.add(i, steps, error, forecast)
  }

  rounded
}

inline fn Rounded.prediction(self, i: Size, forecast: Forecast) -> i16 { forecast.base[i] }

inline fn Rounded.context(self, i: Size, forecast: Forecast) -> Context {
  contexts.context_for(forecast.around[i], @above.activity)
}

inline fn Rounded.add(edit self, i: Size, steps: Steps, error: MaxError, forecast: Forecast) {
  @steps[i] = steps
  @contexts[i] = @context(i, forecast)
  @restored[i] = rounding.restore(@prediction(i, forecast), steps, error)
  @above.activity = contexts.activity_after(@above.activity, steps)
}
