// The errors that the operator will accept, such as "0:200,128:20,384:2". That's 200 from the
// surface, 20 from sample 128, and 2 from sample 384 down. A single number applies to every depth.
import ./bands { band_count, band_size }
import ./rounding { MaxError }

data Zone { from: Size, error: MaxError }

// Each zone ends where the next begins.
pub type Limits { zones: List<Zone> } where covers_every_depth(zones)

fn covers_every_depth(zones: [Zone]) -> Bool {
  zones.size > 0
    and zones[0].from == 0
    and every k in 1..zones.size { zones[k - 1].from < zones[k].from }
}

pub Limits is Shown {
  fn text(self) -> Text { @zones.map(zone => "{zone.from}:{zone.error}").join(",") }
}

pub Limits is FromText {
  misfit = "must be an error up to 65535, or a list like 0:200,128:20 whose depths rise from 0"

  fn read(text: Str) -> Limits? {
    var zones = List<Zone>()
    for part in text.split(',') {
      (first, second) = part.cut(':')
      (from, error) = if second is some(digits) { (first, digits) } else { ("0", first) }
      zones.push(Zone {
        from: try Size.of(try from.parse_digits(10)),
        error: try MaxError.of(try error.parse_digits(10)),
      })
    }

    if covers_every_depth(zones) { Limits { zones } } else { none }
  }
}

// Returns the limit for each band of a trace.
pub fn Limits.by_band(self, samples: Size) -> List<MaxError> {
  claim result.size == band_count(samples)
  claim every depth in 0..samples { @allows(depth, result[depth / band_size]) }

  List.filled_by(band_count(samples), band => {
    @strictest(band * band_size, min((band + 1) * band_size, samples))
  })
}

fn Limits.strictest(self, start: Size, end: Size) -> MaxError {
  claim every depth in start..end { @allows(depth, result) }

  var strictest = MaxError.max_value()
  for k, zone in @zones {
    reaches_start = k + 1 == @zones.size or @zones[k + 1].from > start
    if reaches_start and zone.from < end { strictest = min(strictest, zone.error) }
  }

  strictest
}

// Whether each sample of a trace is in a band whose error these limits allow at its depth.
pub spec fn Limits.are_kept_by(self, samples: Size, errors: [MaxError]) -> Bool {
  errors.size == band_count(samples)
    and every depth in 0..samples { @allows(depth, errors[depth / band_size]) }
}

spec fn Limits.allows(self, depth: Int, error: Int) -> Bool {
  every k in 0..@zones.size {
    if @zones[k].from <= depth and (k + 1 == @zones.size or depth < @zones[k + 1].from) {
      error <= @zones[k].error
    }
  }
}
