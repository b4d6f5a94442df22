// Turns one setting for the whole day, the level, into an error for each band.
//
// A level allows the same share of each band's strength, so a faint depth is kept as well, for its
// size, as a strong one. Level 0 is exact, and the share doubles every 32 levels.
import ./rounding { MaxError }
import ./strength { Strength, strength_per_unit }

pub const levels_per_doubling = 32

// At this level the error is the whole strength. At 0 it's a 65,536th of it, which rounds down
// to 0.
const whole_level = 16 * levels_per_doubling

// As far as we go unless the operator has given limits: half the strength.
pub const half_level = whole_level - levels_per_doubling

// Here even the faintest band has reached its limit.
pub const top_level = whole_level + 21 * levels_per_doubling

pub type Level = Int where 0 <= it <= top_level

pub fn error_at(level: Level, strength: Strength, limit: MaxError) -> MaxError {
  claim result <= limit
  claim if level == 0 { result == 0 }
  claim if level <= half_level { 2 * Int(result) * strength_per_unit <= strength }
  claim is_within_share(result, level, strength)
  claim if level == top_level { result == limit }

  MaxError(min(i128(strength) * share(level) / (strength_per_unit * share(whole_level)), limit))
}

// Whether an error is no more of its band's strength than the level's `percentage`.
pub spec fn is_within_share(error: Int, level: Level, strength: Int) -> Bool {
  error * strength_per_unit * share(whole_level) <= strength * share(level)
}

// The error that a level allows, as a percentage of the strength.
pub fn percentage(level: Level) -> F64 { 100.0 * F64(share(level)) / F64(share(whole_level)) }

// Within a doubling, the share rises in even steps.
fn share(level: Level) -> Int {
  (levels_per_doubling + level % levels_per_doubling) << (level / levels_per_doubling)
}

// At any level, a fainter band is never allowed a larger error than a stronger one.
pub proof fn fainter_is_finer(
  level: Level,
  fainter: Strength,
  stronger: Strength,
  limit: MaxError,
) {
  require fainter <= stronger
  claim error_at(level, fainter, limit) <= error_at(level, stronger, limit)
}
