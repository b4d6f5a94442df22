// The rule that gives each band of each stretch its error, when a day has to fit an allowance.
//
// It takes a few numbers for the whole day. A table of the errors would grow with the lines.
import random
import ./levels { Level }
import ./rounding { MaxError }
import ./strength { Strength, strength_per_unit }
import ./stretches { Length, Stretch }

// A band's place in line for what's left of an allowance. The faintest come first, then the
// deepest, and then the earliest in the day.
pub data Rank { strength: Strength, height: Int, file: Size, start: Size }

pub Rank is Ordered

pub fn Rank.of(file: Size, stretch: Stretch, band: Size, strength: Strength) -> Rank {
  Rank { strength, height: -band, file, start: stretch.start }
}

// The bands up to `last_refined` have the level below.
pub data Setting { length: Length, level: Level, last_refined: Rank? = none }

pub fn Setting.error(self, rank: Rank, limit: MaxError) -> MaxError {
  claim result <= limit and @allows(result, rank.strength)

  is_refined = @level > 0 and @last_refined is some(last) and rank <= last
  levels.error_at(if is_refined { @level - 1 } else { @level }, rank.strength, limit)
}

// Whether an error is within the share that `pack` prints, and within half of the strength unless
// the level is one that only `--error` allows.
pub spec fn Setting.allows(self, error: Int, strength: Int) -> Bool {
  levels.is_within_share(error, @level, strength)
    and if @level <= levels.half_level { 2 * error * strength_per_unit <= strength }
}

// The search tries only a few places to stop refining, so it needs no more than this to pick from.
const max_sampled = 1024

// The ranks that it's shown, or a fair sample if there are many. It's the same on every run.
pub type RankSample { ranks: List<Rank> = [], shown: Size = 0, rng: random.Rng = random.new(0) }
  claim @ranks.size <= max_sampled

pub fn RankSample.new() -> RankSample { RankSample {} }

pub fn RankSample.add(edit self, rank: Rank) {
  @shown += 1
  if @ranks.size < max_sampled {
    @ranks.push(rank)
  } else {
    at = @rng.below(@shown)
    if at < max_sampled { @ranks[at] = rank }
  }
}

pub fn RankSample.sorted(self) -> List<Rank> { @ranks.sorted() }
