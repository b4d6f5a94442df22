// Rules 1 and 2, for what comes home. No command calls this. It's here for its claims, which join
// those of the real coders on both sides, through the bytes between them.
import ./bands { band_count, band_size }
import ./dt1 { header_size }
import ./headers { HeaderCoder }
import ./range_coder { Decoder, Encoder, Symbol }
import ./rounding { MaxError }
import ./traces { CodedTrace, TraceCoder }

pub data Trace { header: List<u8>, samples: List<i16> }

// Encodes a line as one block, and returns what a new decoder makes of its bytes.
pub fn send(line: [Trace], samples: Size, errors: [MaxError]) -> List<Trace> {
  require errors.size == band_count(samples)
  require every trace in line {
    trace.header.size == header_size and trace.samples.size == samples
  }

  claim succeeds and result.size == line.size
  claim succeeds
    and every number, recorded in line { is_faithful(result[number], recorded, errors) }

  start = Coders { headers: HeaderCoder.new(), traces: TraceCoder.new(samples, errors) }
  var writers = copy start, encoder = Encoder.new(), coded = List<Coded>()
  for number, recorded in line {
    invariant writers.traces.samples == samples and writers.traces.errors == errors
    invariant coded.size == number and start.code_all(coded)
    invariant identical(writers, start.before(coded, number))
    invariant encoder.written == symbols_of(coded)
    invariant every k in 0..number { is_faithful(coded[k].trace, line[k], errors) }

    latest = writers.encode(recorded, edit encoder)
    proof codes_one_more(start, coded, latest)
    coded.push(latest)
  }

  sent = encoder.written
  bytes = encoder.finish()

  var readers = copy start, decoder = Decoder.of_sent(bytes, sent), restored = List<Trace>()
  for number, expected in coded {
    invariant identical(readers, start.before(coded, number))
    invariant decoder.coming == symbols_of(coded[number..])
    invariant restored.size == number and every k in 0..number { restored[k] == coded[k].trace }

    restored.push(readers.decode(edit decoder, expected))
  }

  restored
}

// The header is exact, and each sample is within the error for its depth.
spec fn is_faithful(restored: Trace, recorded: Trace, errors: [MaxError]) -> Bool {
  restored.header == recorded.header
    and restored.samples.size == recorded.samples.size
    and recorded.samples.size <= errors.size * band_size
    and every depth, sample in recorded.samples {
      (Int(restored.samples[depth]) - sample).abs() <= errors[depth / band_size]
    }
}

data Coders { headers: HeaderCoder, traces: TraceCoder }

// A trace as the encoder restored it, the symbols of its two parts, and the coders after it.
data Coded {
  trace: Trace,
  header: ProofOnly<List<Symbol>>,
  samples: ProofOnly<List<Symbol>>,
  next: Coders,
}

fn Coders.encode(edit self, take trace: Trace, edit encoder: Encoder) -> Coded {
  claim (old self).code(result) and identical(self, result.next)
  claim encoder.written == old encoder.written + (result.header + result.samples)
  claim is_faithful(result.trace, old trace, @traces.errors)
  claim @traces.samples == old @traces.samples and @traces.errors == old @traces.errors

  spec start = encoder.written.size
  @headers.encode(trace.header, edit encoder)
  spec header = encoder.written[start..]
  spec middle = encoder.written.size
  _ = @traces.encode(edit trace.samples, edit encoder)
  Coded {
    trace,
    header: proof_only(header),
    samples: proof_only(encoder.written[middle..]),
    next: self,
  }
}

// Only the claims read `_expected`.
fn Coders.decode(edit self, edit decoder: Decoder, _expected: Coded) -> Trace {
  proved require @code(_expected)
  proved require (_expected.header + _expected.samples).is_prefix_of(decoder.coming)
  claim succeeds and result == _expected.trace and identical(self, _expected.next)
  claim old decoder.coming == _expected.header + _expected.samples + decoder.coming

  var header = List.filled(header_size, u8(0)), samples = List.filled(@traces.samples, i16(0))
  @headers.decode(edit decoder, edit header)
  @traces.decode(edit decoder, edit samples)
  Trace { header, samples }
}

spec fn Coders.code(self, coded: Coded) -> Bool {
  opaque
  @headers.codes(coded.trace.header, coded.header, coded.next.headers)
    and @traces.codes(CodedTrace {
      restored: coded.trace.samples,
      symbols: coded.samples,
      next: coded.next.traces,
    })
}

// Whether each trace is coded from where the one before it left off.
spec fn Coders.code_all(self, coded: [Coded]) -> Bool {
  opaque
  every number, each in coded { @before(coded, number).code(each) }
}

proof fn codes_one_more(start: Coders, coded: [Coded], last: Coded) {
  require start.code_all(coded), start.before(coded, coded.size).code(last)
  claim start.code_all(coded + [last])
}

spec fn Coders.before(self, coded: [Coded], number: Int) -> Coders {
  if 0 < number <= coded.size { coded[number - 1].next } else { self }
}

spec fn symbols_of(coded: [Coded]) -> [Symbol] {
  coded.flat_map(each => each.header + each.samples)
}
