// Codes the samples of a line, a trace at a time and from the surface down.
//
// The encoder predicts only from restored samples, and never from recorded ones. So it makes the
// same predictions as the decoder, and each sample's error is that of its own rounding alone.
//
// Both sides also measure a band's slope once it's restored, and the next trace inherits that for
// free. So a band is written as a change to its inherited slope, which is usually 0, and then the
// steps of each sample.
part proofs/traces

import ./bands { band_count, band_size }
import ./contexts { ActivityMap }
import ./descent { Above, Forecast, Rounded, Correction }
import ./ground { Ground }
import ./model { Model }
import ./range_coder { Decoder, Encoder, Invalid, Symbol }
import ./regression
import ./rounding { MaxError }
import ./slopes { Slope }

type Band { slope: Slope = 0, correction: Correction = descent.no_correction() }

// The slopes that were stored. Costs are in the model's units, and leave out what it would have
// cost to say that a slope stays as it is.
pub data SlopeTally { count: Int = 0, cost: Int = 0, saved: Int = 0 }

// All of this is the same in the encoder and the decoder.
pub type TraceCoder {
  pub readonly samples: Size,
  pub readonly errors: List<MaxError>,
  bands: List<Band>,
  ground: Ground,
  activity: ActivityMap,
  step_models: List<Model>,
  slope_model: Model = Model.new(),
}
  claim @errors.size == band_count(@samples) and @bands.size == @errors.size
  claim @step_models.size == contexts.context_count

// `errors` has the error of each band.
pub fn TraceCoder.new(samples: Size, errors: [MaxError]) -> TraceCoder {
  require errors.size == band_count(samples)

  TraceCoder {
    samples,
    errors,
    bands: List.filled(errors.size, Band {}),
    ground: Ground.new(errors.size),
    activity: ActivityMap.new(errors.size),
    step_models: List.filled(contexts.context_count, Model.new()),
  }
}

// Changes the errors from the next trace on. All that's been learned of the ground is kept.
pub fn TraceCoder.set_errors(edit self, errors: [MaxError]) {
  require errors.size == @errors.size
  claim @errors == errors

  @errors = errors
}

// Writes a trace, and replaces its samples with those that the decoder will get. Returns the slopes
// that it stored.
pub simd fn TraceCoder.encode(edit self, edit trace: [i16], edit encoder: Encoder) -> SlopeTally {
  require trace.size == @samples

  // This holds whatever came before, so errors can't build up along the line.
  claim every depth in 0..trace.size {
    (Int(trace[depth]) - (old trace)[depth]).abs() <= (old @errors)[depth / band_size]
  }

  claim (old encoder.written).is_prefix_of(encoder.written)
  claim (old self).codes(CodedTrace {
    restored: trace,
    symbols: encoder.written[old encoder.written.size..],
    next: self,
  })

  claim @samples == old @samples and @errors == old @errors

  spec var coded = List<CodedBand>()
  var above = Above.surface(), tally = SlopeTally {}
  for band in 0..@bands.size {
    invariant every depth in band * band_size..trace.size { trace[depth] == (old trace)[depth] }
    invariant coded.size == band and (old self).codes_bands(coded)
    invariant identical(self, (old self).before(coded, band)) and above == above_of(coded, band)
    invariant encoder.written == old encoder.written + symbols_of(coded)
    invariant restores(coded, trace, min(band * band_size, trace.size))

    spec start = encoder.written.size
    edit samples = trace.chunk_up_to(band, band_size)
    choice = @encode_band(band, samples, above, edit encoder)
    samples.copy_from(choice.rounded.restored[..samples.size])
    above = choice.rounded.above
    tally.add(choice.stored)
    spec coded += [choice.coded_as(encoder.written[start..], self)]
  }

  @finish_trace()
  tally
}

pub simd fn TraceCoder.decode(edit self, edit decoder: Decoder, edit trace: [i16]) {
  require trace.size == @samples
  claim every sent: CodedTrace {
    if (old self).codes(sent) and sent.symbols.is_prefix_of(old decoder.coming) {
      succeeds
        and trace == sent.restored
        and identical(self, sent.next)
        and old decoder.coming == sent.symbols + decoder.coming
    }
  }

  var above = Above.surface()
  for band in 0..@bands.size {
    invariant @samples == old @samples
    invariant every coded: List<CodedBand> {
      if coded.size == old @bands.size
          and (old self).codes_bands(coded)
          and symbols_of(coded).is_prefix_of(old decoder.coming) {
        identical(self, (old self).before(coded, band))
          and above == above_of(coded, band)
          and old decoder.coming == symbols_of(coded[..band]) + decoder.coming
          and restores(coded, trace, min(band * band_size, trace.size))
      }
    }

    edit samples = trace.chunk_up_to(band, band_size)
    rounded = @decode_band(band, samples.size, above, edit decoder)
    samples.copy_from(rounded.restored[..samples.size])
    above = rounded.above
  }

  @finish_trace()
}

inline fn TraceCoder.encode_band(
  edit self,
  band: Size,
  samples: [i16],
  above: Above,
  edit encoder: Encoder,
) -> Choice {
  require band < @bands.size, samples.size <= band_size
  claim every i in 0..samples.size {
    (Int(result.rounded.restored[i]) - samples[i]).abs() <= @errors[band]
  }

  claim @samples == old @samples and @errors == old @errors
  claim (old encoder.written).is_prefix_of(encoder.written)
  claim (old self).codes_band(
    band,
    samples.size,
    above,
    result.coded_as(encoder.written[old encoder.written.size..], self),
  )

  // A new slope is written only if the band then costs less in all, with the slope counted.
  claim (old self).slope_pays(
    band,
    samples,
    above,
    result.forecast.slope,
    encoder.written[old encoder.written.size..],
  )

  choice = @choose_slope(band, samples, above)
  @slope_model.write(choice.forecast.slope - @bands[band].slope, edit encoder)
  for i in 0..samples.size {
    invariant encoder.written
      == old encoder.written + @band_symbols(band, i, choice.forecast.slope, choice.rounded)

    @step_models[choice.rounded.contexts[i]].write(choice.rounded.steps[i], edit encoder)
  }

  @learn(band, samples.size, choice.forecast, choice.rounded)
  choice
}

inline fn TraceCoder.decode_band(
  edit self,
  band: Size,
  size: Size,
  above: Above,
  edit decoder: Decoder,
) -> Rounded {
  require band < @bands.size, size <= band_size
  claim @samples == old @samples
  claim every coded: CodedBand {
    if (old self).codes_band(band, size, above, coded)
        and coded.symbols.is_prefix_of(old decoder.coming) {
      succeeds
        and result == coded.rounded
        and identical(self, coded.next)
        and old decoder.coming == coded.symbols + decoder.coming
    }
  }

  slope = Slope.of(@bands[band].slope + @slope_model.read(edit decoder)) else fail Invalid {}
  forecast = @forecast(band, slope)
  var rounded = Rounded.new(above)
  for i in 0..size {
    invariant every coded: CodedBand {
      if @codes_band(band, size, above, coded) and coded.symbols.is_prefix_of(old decoder.coming) {
        slope == coded.slope
          and rounded == descent.descend(above, coded.rounded.steps[..i], @errors[band], forecast)
          and decoder.coming == (old decoder.coming)[2 + 2 * i..]
      }
    }

    prove every coded: CodedBand {
      if @codes_band(band, size, above, coded) and coded.symbols.is_prefix_of(old decoder.coming) {
        @step_models[rounded.context(i, forecast)].symbols(coded.rounded.steps[i])
          .is_prefix_of(decoder.coming)
      }
    } by {
      descent.context_is_known(above, coded.rounded.steps[..size], @errors[band], forecast, i)
    }

    steps = @step_models[rounded.context(i, forecast)].read(edit decoder)
    rounded.add(i, steps, @errors[band], forecast)
  }

  @learn(band, size, forecast, rounded)
  rounded
}

// How a band is to be written. `stored` counts its slope, if that's a new one.
type Choice { forecast: Forecast, rounded: Rounded, stored: SlopeTally = SlopeTally {} }

// Rounds a band along the slope that it has, and along a better one if there seems to be one. Both
// are priced by the very models that will write them, which don't change until the band is done.
simd fn TraceCoder.choose_slope(self, band: Size, samples: [i16], above: Above) -> Choice {
  require band < @bands.size, samples.size <= band_size
  claim every i in 0..samples.size {
    (Int(result.rounded.restored[i]) - samples[i]).abs() <= @errors[band]
  }

  claim @forecast_along(band, result.forecast.slope) == result.forecast
  claim result.rounded
    == descent.descend(above, result.rounded.steps[..samples.size], @errors[band], result.forecast)

  claim @slope_pays(
    band,
    samples,
    above,
    result.forecast.slope,
    @band_symbols(band, samples.size, result.forecast.slope, result.rounded),
  )

  current = @bands[band].slope
  kept = @try_slope(band, samples, above, current)
  slope = @ground.better_slope(band, samples, current) else return kept
  changed = @try_slope(band, samples, above, slope)
  saved = @steps_cost(kept.rounded, samples.size) - @steps_cost(changed.rounded, samples.size)
  cost = @slope_cost(slope - current)
  if saved <= cost { return kept }
  Choice { ..changed, stored: SlopeTally { count: 1, cost, saved } }
}

inline fn TraceCoder.try_slope(
  self,
  band: Size,
  samples: [i16],
  above: Above,
  slope: Slope,
) -> Choice {
  forecast = @forecast(band, slope)
  Choice { forecast, rounded: descent.round_band(samples, @errors[band], forecast, above) }
}

fn TraceCoder.steps_cost(self, rounded: Rounded, size: Size) -> Int {
  require size <= band_size
  claim result == model.price(@step_symbols(size, rounded))

  var cost = 0
  for i in 0..size {
    cost += @step_models[rounded.contexts[i]].cost(rounded.steps[i])
  }

  cost
}

fn TraceCoder.slope_cost(self, change: model.Number) -> Int {
  Int(@slope_model.cost(change)) - @slope_model.cost(0)
}

pub fn SlopeTally.add(edit self, other: SlopeTally) {
  @count += other.count
  @cost += other.cost
  @saved += other.saved
}

inline fn TraceCoder.forecast(self, band: Size, slope: Slope) -> Forecast {
  claim result.slope == slope

  Forecast {
    slope,
    outlook: @ground.outlook(band, slope),
    correction: @bands[band].correction.weights,
    around: @activity.around(band),
  }
}

inline fn TraceCoder.learn(
  edit self,
  band: Size,
  size: Size,
  forecast: Forecast,
  rounded: Rounded,
) {
  claim @samples == old @samples and @errors == old @errors

  @slope_model.learn(forecast.slope - @bands[band].slope)
  @bands[band].slope =
    @ground.better_slope(band, rounded.restored[..size], forecast.slope) else forecast.slope
  for i in 0..size { @step_models[rounded.contexts[i]].learn(rounded.steps[i]) }
  @activity.record(band, rounded.steps)
  @ground.learn(band, size, forecast.outlook, rounded.restored)
  rounded.teach(edit @bands[band].correction, size)
  if regression.is_due(@ground.traces) { @bands[band].correction.solve() }
}

fn TraceCoder.finish_trace(edit self) { @ground.finish_trace() }
