// Codes a line, a piece at a time. A piece is as long as the line's first trace, and is written as
// its kind, its header and its samples.
import ./bands { band_count }
import ./headers { HeaderCoder }
import ./model { Model }
import ./range_coder { Decoder, Encoder, Invalid }
import ./rounding { MaxError }
import ./traces { SlopeTally, TraceCoder }

// An archive holds a kind as its position here.
pub type Kind =
  | sound    // a trace, which is rounded
  | spoiled  // perhaps not one trace, so there may be a header among its samples, and it's exact
  | burst    // a trace that's rounded too, but that later ones aren't predicted from

// Spoiled pieces have coders of their own, so that the traces' coders learn nothing from them.
pub type PieceCoder { kinds: Model, rounded: Coders, exact: Coders }

// `errors` has the error of each band.
pub fn PieceCoder.new(samples: Size, errors: [MaxError]) -> PieceCoder {
  require errors.size == band_count(samples)

  PieceCoder {
    kinds: Model.new(),
    rounded: Coders.new(samples, errors),
    exact: Coders.new(samples, List.filled(errors.size, MaxError(0))),
  }
}

// Writes a piece, and replaces its samples with those that the decoder will get. Returns the slopes
// that it stored.
pub fn PieceCoder.encode(
  edit self,
  kind: Kind,
  header: [u8],
  edit samples: [i16],
  edit encoder: Encoder,
) -> SlopeTally {
  @kinds.write_token(Int(kind), edit encoder)
  @kinds.learn_token(Int(kind))
  edit coders = if kind is :spoiled { @exact } else { @rounded }
  coders.encode(kind is :burst, header, edit samples, edit encoder)
}

pub fn PieceCoder.decode(edit self, edit decoder: Decoder, edit header: [u8], edit samples: [i16]) {
  kind = Kind.all.get(@kinds.read_token(edit decoder)) else fail Invalid {}
  @kinds.learn_token(Int(kind))
  @decode_as(kind, edit decoder, edit header, edit samples)
}

// Reads what follows a piece's kind.
pub fn PieceCoder.decode_as(
  edit self,
  kind: Kind,
  edit decoder: Decoder,
  edit header: [u8],
  edit samples: [i16],
) {
  edit coders = if kind is :spoiled { @exact } else { @rounded }
  coders.decode(kind is :burst, edit decoder, edit header, edit samples)
}

type Coders { headers: HeaderCoder, traces: TraceCoder }

fn Coders.new(samples: Size, errors: [MaxError]) -> Coders {
  Coders { headers: HeaderCoder.new(), traces: TraceCoder.new(samples, errors) }
}

// A burst's samples go through a copy of the coder, so all that's learned from them is dropped.
fn Coders.encode(
  edit self,
  is_burst: Bool,
  header: [u8],
  edit samples: [i16],
  edit encoder: Encoder,
) -> SlopeTally {
  @headers.encode(header, edit encoder)
  if not is_burst { return @traces.encode(edit samples, edit encoder) }
  var spare = copy @traces
  spare.encode(edit samples, edit encoder)
}

fn Coders.decode(
  edit self,
  is_burst: Bool,
  edit decoder: Decoder,
  edit header: [u8],
  edit samples: [i16],
) {
  @headers.decode(edit decoder, edit header)
  if not is_burst { return @traces.decode(edit decoder, edit samples) }
  var spare = copy @traces
  spare.decode(edit decoder, edit samples)
}
