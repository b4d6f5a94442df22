// What it means for some symbols to stand for a piece. `encode` claims that the symbols that it
// writes do, and `decode` that it gets the piece from any that do.
part of pieces

// A piece as it's restored, and all that was written for it.
pub spec data CodedPiece { kind: Kind, header: List<u8>, samples: List<i16>, symbols: List<Symbol> }

// Whether the symbols restore that piece, and leave the coder as `next`.
pub spec fn PieceCoder.codes(self, piece: CodedPiece, next: PieceCoder) -> Bool {
  opaque
  piece.symbols.first() == @kinds.symbol(Int(piece.kind))
    and learned(@kinds, piece.kind) is some(kinds)
    and identical(kinds, next.kinds)
    and @codes_rest(piece.rest(), next)
}

spec fn CodedPiece.rest(self) -> CodedPiece {
  require @symbols.size > 0

  CodedPiece { ..self, symbols: @symbols[1..] }
}

// The same, of the symbols that follow its kind.
spec fn PieceCoder.codes_rest(self, piece: CodedPiece, next: PieceCoder) -> Bool {
  opaque
  if piece.kind is :spoiled {
    @exact.codes(piece, next.exact) and identical(next.rounded, @rounded)
  } else {
    @rounded.codes(piece, next.rounded) and identical(next.exact, @exact)
  }
}

spec fn Coders.codes(self, piece: CodedPiece, next: Coders) -> Bool {
  opaque
  any header: List<Symbol>, trace: CodedTrace { @codes_by(header, trace, piece, next) }
}

spec fn Coders.codes_by(
  self,
  header: [Symbol],
  trace: CodedTrace,
  piece: CodedPiece,
  next: Coders,
) -> Bool {
  piece.symbols == header + trace.symbols
    and piece.samples == trace.restored
    and @headers.codes(piece.header, header, next.headers)
    and @traces.codes(trace)
    and identical(next.traces, if piece.kind is :burst { @traces } else { trace.next })
}

// Whether each sample is within the error for its depth.
pub spec fn is_within(restored: [i16], recorded: [i16], errors: [MaxError]) -> Bool {
  restored.size == recorded.size
    and recorded.size <= errors.size * band_size
    and every depth, sample in recorded {
      (Int(restored[depth]) - sample).abs() <= errors[depth / band_size]
    }
}

// The errors of the pieces that are rounded.
pub spec fn PieceCoder.errors(self) -> [MaxError] { @rounded.traces.errors }

// The coder's own step, in the form that a claim can call. To a proof, it's none if it would panic.
fn learned(kinds: Model, kind: Kind) -> Model? {
  var next = copy kinds
  next.learn_token(Int(kind))
  next
}
