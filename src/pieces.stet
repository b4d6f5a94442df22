// Codes a line, a piece at a time. A piece is as long as the line's first trace, and is written as
// its kind, its header and its samples.
part proofs/pieces

import ./bands { band_count, band_size }
import ./headers { HeaderCoder }
import ./model { Model }
import ./range_coder { Decoder, Encoder, Invalid, Symbol }
import ./rounding { MaxError }
import ./traces { CodedTrace, SlopeTally, TraceCoder }

// An archive holds a kind as its position here.
pub type Kind =
  | sound    // a trace, which is rounded
  | spoiled  // perhaps not one trace, so there may be a header among its samples, and it's exact
  | burst    // a trace that's rounded too, but that later ones aren't predicted from

// Spoiled pieces have coders of their own, so that the traces' coders learn nothing from them.
pub type PieceCoder { kinds: Model, rounded: Coders, exact: Coders }
  claim every error in @exact.traces.errors { error == 0 }

// `errors` has the error of each band.
pub fn PieceCoder.new(samples: Size, errors: [MaxError]) -> PieceCoder {
  require errors.size == band_count(samples)
  claim result.errors() == errors

  PieceCoder {
    kinds: Model.new(),
    rounded: Coders.new(samples, errors),
    exact: Coders.new(samples, List.filled(errors.size, MaxError(0))),
  }
}

// Changes the errors from the next piece on. The decoder has to do so at the same piece.
pub fn PieceCoder.set_errors(edit self, errors: [MaxError]) {
  claim @errors() == errors

  @rounded.traces.set_errors(errors)
}

// Writes a piece, and replaces its samples with those that the decoder will get. Returns the slopes
// that it stored.
pub fn PieceCoder.encode(
  edit self,
  kind: Kind,
  header: [u8],
  edit samples: [i16],
  edit encoder: Encoder,
) -> SlopeTally {
  claim if kind is :spoiled {
    samples == old samples
  } else {
    is_within(samples, old samples, @errors())
  }

  claim @errors() == (old self).errors()
  claim (old encoder.written).is_prefix_of(encoder.written)
  claim (old self).codes(
    CodedPiece { kind, header, samples, symbols: encoder.written[old encoder.written.size..] },
    self,
  )

  @kinds.write_token(Int(kind), edit encoder)
  @kinds.learn_token(Int(kind))
  edit coders = if kind is :spoiled { @exact } else { @rounded }
  coders.encode(kind, header, edit samples, edit encoder)
}

pub fn PieceCoder.decode(edit self, edit decoder: Decoder, edit header: [u8], edit samples: [i16]) {
  claim @errors() == (old self).errors()
  claim every sent: CodedPiece, next: PieceCoder {
    if (old self).codes(sent, next) and sent.symbols.is_prefix_of(old decoder.coming) {
      succeeds
        and header == sent.header
        and samples == sent.samples
        and identical(self, next)
        and old decoder.coming == sent.symbols + decoder.coming
    }
  }

  kind = Kind.all.get(@kinds.read_token(edit decoder)) else fail Invalid {}
  @kinds.learn_token(Int(kind))

  // The rest of the piece's symbols come next.
  prove every sent: CodedPiece, next: PieceCoder {
    if (old self).codes(sent, next) and sent.symbols.is_prefix_of(old decoder.coming) {
      sent.symbols.size > 0
        and sent.kind == kind
        and identical(@kinds, next.kinds)
        and @codes_rest(sent.rest(), next)
        and sent.rest().symbols.is_prefix_of(decoder.coming)
        and old decoder.coming == sent.symbols[..1] + decoder.coming
    }
  }

  @decode_as(kind, edit decoder, edit header, edit samples)
}

// Reads what follows a piece's kind.
pub fn PieceCoder.decode_as(
  edit self,
  kind: Kind,
  edit decoder: Decoder,
  edit header: [u8],
  edit samples: [i16],
) {
  claim @errors() == (old self).errors()
  claim every sent: CodedPiece, next: PieceCoder {
    if sent.kind == kind
        and identical((old self).kinds, next.kinds)
        and (old self).codes_rest(sent, next)
        and sent.symbols.is_prefix_of(old decoder.coming) {
      succeeds
        and header == sent.header
        and samples == sent.samples
        and identical(self, next)
        and old decoder.coming == sent.symbols + decoder.coming
    }
  }

  edit coders = if kind is :spoiled { @exact } else { @rounded }
  coders.decode(kind, edit decoder, edit header, edit samples)
}

type Coders { headers: HeaderCoder, traces: TraceCoder }

fn Coders.new(samples: Size, errors: [MaxError]) -> Coders {
  Coders { headers: HeaderCoder.new(), traces: TraceCoder.new(samples, errors) }
}

// A burst's samples go through a copy of the coder, so all that's learned from them is dropped.
fn Coders.encode(
  edit self,
  kind: Kind,
  header: [u8],
  edit samples: [i16],
  edit encoder: Encoder,
) -> SlopeTally {
  claim is_within(samples, old samples, @traces.errors) and @traces.errors == old @traces.errors
  claim (old encoder.written).is_prefix_of(encoder.written)
  claim (old self).codes(
    CodedPiece { kind, header, samples, symbols: encoder.written[old encoder.written.size..] },
    self,
  )

  @headers.encode(header, edit encoder)
  if kind is not :burst { return @traces.encode(edit samples, edit encoder) }
  var spare = copy @traces
  spare.encode(edit samples, edit encoder)
}

fn Coders.decode(
  edit self,
  kind: Kind,
  edit decoder: Decoder,
  edit header: [u8],
  edit samples: [i16],
) {
  claim @traces.errors == old @traces.errors
  claim every sent: CodedPiece, next: Coders {
    if sent.kind == kind
        and (old self).codes(sent, next)
        and sent.symbols.is_prefix_of(old decoder.coming) {
      succeeds
        and header == sent.header
        and samples == sent.samples
        and identical(self, next)
        and old decoder.coming == sent.symbols + decoder.coming
    }
  }

  @headers.decode(edit decoder, edit header)
  if kind is not :burst { return @traces.decode(edit decoder, edit samples) }
  var spare = copy @traces
  spare.decode(edit decoder, edit samples)
}
