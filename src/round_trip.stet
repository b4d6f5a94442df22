// NOTES.md's rules 1 and 2, for what comes home. No command calls this. It's here for its claims,
// which join those of the real coders on both sides, through the bytes between them.
import ./bands { band_count }
import ./dt1 { header_size }
import ./pieces { CodedPiece, Kind, PieceCoder }
import ./range_coder { Decoder, Encoder, Symbol }
import ./rounding { MaxError }

pub data Trace { header: List<u8>, samples: List<i16> }

// Encodes a line as one block, and returns what a new decoder makes of its bytes. Its pieces may be
// of any `kinds`, and each has its own `errors`, which both sides are told.
pub fn send(line: [Trace], kinds: [Kind], samples: Size, errors: [List<MaxError>]) -> List<Trace> {
  require errors.size == line.size, kinds.size == line.size
  require every each in errors { each.size == band_count(samples) }
  require every trace in line {
    trace.header.size == header_size and trace.samples.size == samples
  }

  claim succeeds and result.size == line.size
  claim succeeds and every number, recorded in line {
    is_faithful(result[number], recorded, kinds[number], errors[number])
  }

  start = PieceCoder.new(samples, List.filled(band_count(samples), MaxError(0)))
  var writer = copy start, encoder = Encoder.new(), coded = List<Coded>()
  for number, recorded in line {
    invariant coded.size == number
    invariant every k, each in coded {
      with_errors(coder_before(start, coded, k), errors[k]) is some(before)
        and identical(each.before, before)
    }

    invariant identical(writer, coder_before(start, coded, number))
    invariant encoder.written == symbols_of(coded)
    invariant every k in 0..number { is_faithful(coded[k].trace, line[k], kinds[k], errors[k]) }

    writer.set_errors(errors[number])
    coded.push(encode(edit writer, kinds[number], recorded, edit encoder))
  }

  sent = encoder.written
  bytes = encoder.finish()

  var reader = copy start, decoder = Decoder.of_sent(bytes, sent), restored = List<Trace>()
  for number, expected in coded {
    invariant identical(reader, coder_before(start, coded, number))
    invariant decoder.coming == symbols_of(coded[number..])
    invariant restored.size == number and every k in 0..number { restored[k] == coded[k].trace }

    reader.set_errors(errors[number])
    restored.push(decode(edit reader, samples, edit decoder, expected))
  }

  restored
}

// The header is exact. So are a spoiled piece's samples, and any other's are within the errors.
spec fn is_faithful(restored: Trace, recorded: Trace, kind: Kind, errors: [MaxError]) -> Bool {
  restored.header == recorded.header
    and if kind is :spoiled {
      restored.samples == recorded.samples
    } else {
      pieces.is_within(restored.samples, recorded.samples, errors)
    }
}

// A piece as the encoder restored it, its symbols, and the coder before and after it.
type Coded {
  before: PieceCoder,
  kind: Kind,
  trace: Trace,
  symbols: ProofOnly<List<Symbol>>,
  next: PieceCoder,
}
  claim @before.codes(piece_of(@kind, @trace, @symbols), @next)

spec fn piece_of(kind: Kind, trace: Trace, symbols: [Symbol]) -> CodedPiece {
  CodedPiece { kind, header: trace.header, samples: trace.samples, symbols }
}

fn encode(edit coder: PieceCoder, kind: Kind, take trace: Trace, edit encoder: Encoder) -> Coded {
  claim identical(result.before, old coder) and identical(coder, result.next)
  claim encoder.written == old encoder.written + result.symbols
  claim is_faithful(result.trace, old trace, kind, coder.errors())
  claim coder.errors() == (old coder).errors()

  before = copy coder
  spec start = encoder.written.size
  _ = coder.encode(kind, trace.header, edit trace.samples, edit encoder)
  spec symbols = encoder.written[start..]
  prove (old coder).codes(piece_of(kind, trace, symbols), coder)
  Coded { before, kind, trace, symbols: proof_only(symbols), next: coder }
}

// Only the claims read `_expected`.
fn decode(edit coder: PieceCoder, size: Size, edit decoder: Decoder, _expected: Coded) -> Trace {
  proved require identical(coder, _expected.before), _expected.symbols.is_prefix_of(decoder.coming)
  claim succeeds and result == _expected.trace and identical(coder, _expected.next)
  claim old decoder.coming == _expected.symbols + decoder.coming

  spec piece = piece_of(_expected.kind, _expected.trace, _expected.symbols)
  proof codes_alike(_expected.before, coder, piece, _expected.next)
  var header = List.filled(header_size, u8(0)), samples = List.filled(size, i16(0))
  coder.decode(edit decoder, edit header, edit samples)
  Trace { header, samples }
}

proof fn codes_alike(writer: PieceCoder, reader: PieceCoder, piece: CodedPiece, next: PieceCoder) {
  require identical(writer, reader), writer.codes(piece, next)
  claim reader.codes(piece, next)
}

// The coder's own step, in the form that a claim can call. To a proof, it's none if it would panic.
fn with_errors(coder: PieceCoder, errors: [MaxError]) -> PieceCoder? {
  var next = copy coder
  next.set_errors(errors)
  next
}

spec fn coder_before(start: PieceCoder, coded: [Coded], number: Int) -> PieceCoder {
  if 0 < number <= coded.size { coded[number - 1].next } else { start }
}

spec fn symbols_of(coded: [Coded]) -> [Symbol] { coded.flat_map(each => each.symbols) }
