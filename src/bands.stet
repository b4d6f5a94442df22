// A trace is cut into bands of depth. Each has its own error and its own slope.

must not panic

// That's a few cycles of the radar's pulse, at the usual sampling rates.
pub const band_size = 32

// A value for each sample of a band. Past the end of a trace, the values are 0.
pub type Row = [i16; band_size]

pub fn band_count(samples: Size) -> Size { samples.ceil_div(band_size) }

pub inline fn row_of(samples: [i16]) -> Row {
  require samples.size <= band_size

  var row: Row = [0; band_size]
  row[..samples.size].copy_from(samples)
  row
}
