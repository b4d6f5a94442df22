// What it means for some symbols to stand for a trace. `encode` claims that the symbols that it
// writes do, and `decode` that it gets the trace from any that do.
part of traces

// One band: what was written for it, what that restores, and the coder after it.
spec data CodedBand { slope: Slope, rounded: Rounded, symbols: List<Symbol>, next: TraceCoder }

// The same, for a whole trace.
pub spec data CodedTrace { restored: List<i16>, symbols: List<Symbol>, next: TraceCoder }

// Whether the symbols restore those samples, and leave the coder as `next`.
pub spec fn TraceCoder.codes(self, trace: CodedTrace) -> Bool {
  opaque
  any coded: List<CodedBand> { @codes_by(coded, trace) }
}

spec fn TraceCoder.codes_by(self, coded: [CodedBand], trace: CodedTrace) -> Bool {
  coded.size == @bands.size
    and trace.restored.size == @samples
    and @codes_bands(coded)
    and restores(coded, trace.restored, @samples)
    and trace.symbols == symbols_of(coded)
    and @before(coded, coded.size).finished() is some(last)
    and identical(last, trace.next)
}

spec fn Choice.coded_as(self, symbols: [Symbol], next: TraceCoder) -> CodedBand {
  CodedBand { slope: @forecast.slope, rounded: @rounded, symbols, next }
}

// Whether each band is coded from where the one above it left off.
spec fn TraceCoder.codes_bands(self, coded: [CodedBand]) -> Bool {
  every band in 0..coded.size {
    size = min(@samples - band * band_size, band_size)
    @before(coded, band).codes_band(band, size, above_of(coded, band), coded[band])
  }
}

spec fn TraceCoder.codes_band(self, band: Int, size: Int, above: Above, coded: CodedBand) -> Bool {
  opaque
  0 <= band < @bands.size
    and 0 <= size <= band_size
    and @forecast_along(band, coded.slope) is some(forecast)
    and coded.rounded
      == descent.descend(above, coded.rounded.steps[..size], @errors[band], forecast)
    and coded.symbols == @band_symbols(band, size, coded.slope, coded.rounded)
    and @learned(band, size, forecast, coded.rounded) is some(next)
    and identical(next, coded.next)
}

// What's written for a band's slope, and for the first `count` of its samples.
spec fn TraceCoder.band_symbols(
  self,
  band: Size,
  count: Int,
  slope: Slope,
  rounded: Rounded,
) -> [Symbol] {
  require band < @bands.size, 0 <= count <= band_size

  @slope_model.symbols(slope - @bands[band].slope) + @step_symbols(count, rounded)
}

spec fn TraceCoder.step_symbols(self, count: Int, rounded: Rounded) -> [Symbol] {
  require 0 <= count <= band_size
  claim result.size == 2 * count
  claim every i in 0..count {
    result[2 * i..2 * i + 2] == @step_models[rounded.contexts[i]].symbols(rounded.steps[i])
  }

  decreases count

  if count == 0 { return [] }
  last = count - 1
  @step_symbols(last, rounded) + @step_models[rounded.contexts[last]].symbols(rounded.steps[last])
}

// Whether a band keeps its inherited slope, or else these symbols cost less than if it had.
spec fn TraceCoder.slope_pays(
  self,
  band: Size,
  samples: [i16],
  above: Above,
  slope: Slope,
  symbols: [Symbol],
) -> Bool {
  require band < @bands.size, samples.size <= band_size

  inherited = @bands[band].slope
  slope == inherited
    or (@rounded_along(band, samples, above, inherited) is some(kept)
      and model.price(symbols) < model.price(@band_symbols(band, samples.size, inherited, kept)))
}

// Whether the first `count` samples of a trace are those of these bands.
spec fn restores(coded: [CodedBand], trace: [i16], count: Int) -> Bool {
  count <= min(trace.size, coded.size * band_size) and every depth in 0..count {
    trace[depth] == coded[depth / band_size].rounded.restored[depth % band_size]
  }
}

spec fn symbols_of(coded: [CodedBand]) -> [Symbol] { coded.flat_map(band => band.symbols) }

spec fn TraceCoder.before(self, coded: [CodedBand], band: Int) -> TraceCoder {
  if 0 < band <= coded.size { coded[band - 1].next } else { self }
}

spec fn above_of(coded: [CodedBand], band: Int) -> Above {
  if 0 < band <= coded.size { coded[band - 1].rounded.above } else { Above.surface() }
}

// The rest are the coder's own steps, in the form that a claim can call. To a proof, each is none
// if the step would panic.
fn TraceCoder.forecast_along(self, band: Size, slope: Slope) -> Forecast? { @forecast(band, slope) }

fn TraceCoder.rounded_along(
  self,
  band: Size,
  samples: [i16],
  above: Above,
  slope: Slope,
) -> Rounded? {
  descent.round_band(samples, @errors[band], @forecast(band, slope), above)
}

fn TraceCoder.learned(
  self,
  band: Size,
  size: Size,
  forecast: Forecast,
  rounded: Rounded,
) -> TraceCoder? {
  var next = copy self
  next.learn(band, size, forecast, rounded)
  next
}

fn TraceCoder.finished(self) -> TraceCoder? {
  var next = copy self
  next.finish_trace()
  next
}
