// Chooses the model for each sample, by how many steps were needed near it: at that depth in the
// last few traces, and just above it in this one. Those are measured in 64ths of a step.
import ./bands { band_size }
import ./rounding { Steps }

pub const context_count = 84
const remembered_traces = 4
const margin = 2

pub type Context = Int where 0 <= it < context_count
pub type Activity = u32 where it < 1 << 22

// A running average for each depth, with a margin of zeros at both ends.
pub type ActivityMap { by_depth: List<Activity> }

pub fn ActivityMap.new(band_count: Size) -> ActivityMap {
  ActivityMap { by_depth: List.filled(band_count * band_size + 2 * margin, 0) }
}

// Returns the average around each sample of a band.
pub inline fn ActivityMap.around(self, band: Size) -> [Activity; band_size] {
  near = @by_depth[band * band_size..][..band_size + 2 * margin]
  var around: [Activity; band_size] = [0; band_size]
  for i in 0..band_size {
    around[i] = (near[i] + 2 * (near[i + 1] + near[i + 2] + near[i + 3]) + near[i + 4]) / 8
  }

  around
}

pub inline fn ActivityMap.record(edit self, band: Size, steps: [Steps; band_size]) {
  edit averages = @by_depth[margin + band * band_size..][..band_size]
  for i in 0..band_size {
    averages[i] =
      (averages[i] * (remembered_traces - 1) + activity_of(steps[i])) / remembered_traces
  }
}

// Returns the running average down a trace, one sample further on.
pub inline fn activity_after(above: Activity, steps: Steps) -> Activity {
  (3 * above + activity_of(steps)) / 4
}

// Each doubling of the activity has four contexts.
pub inline fn context_for(around: Activity, above: Activity) -> Context {
  level = (3 * around + above) / 4 + 4
  dropped = level.bit_width() - 3
  4 * dropped + Int(level >> dropped) - 4
}

inline fn activity_of(steps: Steps) -> Activity { 64 * u32(steps.abs()) }
