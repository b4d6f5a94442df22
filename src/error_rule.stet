// The rule that gives each band of each stretch its error, when a day has to fit an allowance.
//
// It takes a few numbers for the whole day. A table of the errors would grow with the lines.
import ./levels { Level }
import ./rounding { MaxError }
import ./strength { Strength, strength_per_unit }
import ./stretches { Length, Stretch }

// A band's place in line for what's left of an allowance. The faintest come first, then the
// deepest, and then the earliest in the day.
pub data Rank { strength: Strength, height: Int, file: Size, start: Size }

pub Rank is Ordered

pub fn Rank.of(file: Size, stretch: Stretch, band: Size, strength: Strength) -> Rank {
  Rank { strength, height: -band, file, start: stretch.start }
}

// The bands up to `last_refined` have the level below.
pub data Setting { length: Length, level: Level, last_refined: Rank? = none }

pub fn Setting.error(self, rank: Rank, limit: MaxError) -> MaxError {
  claim result <= limit and @allows(result, rank.strength)

  is_refined = @level > 0 and @last_refined is some(last) and rank <= last
  levels.error_at(if is_refined { @level - 1 } else { @level }, rank.strength, limit)
}

// Whether an error is within the share that `pack` prints, and within half of the strength unless
// the level is one that only `--error` allows.
pub spec fn Setting.allows(self, error: Int, strength: Int) -> Bool {
  levels.is_within_share(error, @level, strength)
    and if @level <= levels.half_level { 2 * error * strength_per_unit <= strength }
}
