// Codes bytes that aren't traces, such as a line's HD and GPS files, exactly.
//
// A byte is written in two halves. Each has a model for what the byte before was, and the low one
// for what the high one was too.
import ./model { Model }
import ./range_coder { Decoder, Encoder, Invalid }

type Half = Int where 0 <= it < 16

pub type ByteCoder { previous: u8, high: List<Model>, low: List<Model> }

pub fn ByteCoder.new() -> ByteCoder {
  ByteCoder {
    previous: 0,
    high: List.filled(256, Model.new()),
    low: List.filled(256 * 16, Model.new()),
  }
}

pub fn ByteCoder.encode(edit self, bytes: [u8], edit encoder: Encoder) {
  for byte in bytes {
    write_half(byte / 16, edit @high[@previous], edit encoder)
    write_half(byte % 16, edit @low[16 * Int(@previous) + byte / 16], edit encoder)
    @previous = byte
  }
}

pub fn ByteCoder.decode(edit self, edit decoder: Decoder, edit bytes: [u8]) {
  for edit byte in bytes {
    high = read_half(edit @high[@previous], edit decoder)
    low = read_half(edit @low[16 * Int(@previous) + high], edit decoder)
    byte = u8(16 * high + low)
    @previous = byte
  }
}

fn write_half(half: Half, edit halves: Model, edit encoder: Encoder) {
  halves.write_token(half, edit encoder)
  halves.learn_token(half)
}

fn read_half(edit halves: Model, edit decoder: Decoder) -> Half {
  half = Half.of(halves.read_token(edit decoder)) else fail Invalid {}
  halves.learn_token(half)
  half
}
