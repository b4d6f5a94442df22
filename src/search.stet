// Finds the level that just fits the allowance.
//
// Each try packs the whole day, so it makes few: it aims along the line through its last two, and
// only falls back on halving if that's slow to close in. That line is drawn against a rough count
// of the bytes that rounding saves, which is cheap to work out and never falls as the level rises.
import ./levels { Level, half_level, levels_per_doubling, top_level }

const aimed_tries = 8
const max_leftover_tries = 5

// A sixteenth of the strength, which is a typical answer.
const first_guess = half_level - 3 * levels_per_doubling

data Try { level: Level, size: Size }

// `size_below` is the size at the level below, if there is one.
pub data Found { level: Level, size: Size, size_below: Size }

// `needed` is an allowance that would do.
pub data TooSmall { needed: Size }

// Returns level 0 if that fits. Otherwise it returns a level that fits, where the one below
// doesn't. A higher level nearly always gives a smaller size, so that's the finest there is, or
// close to it.
pub fn finest_fit<E>(
  allowance: Size,
  coarsest: Level,
  saving_at: fn(Level) -> F64,
  size_at: fn(Level) -> Size fails E,
) -> Found fails E | TooSmall {
  claim if succeeds { result.size <= allowance and result.level <= coarsest }

  exact = Try { level: 0, size: size_at(0) }
  if exact.size <= allowance {
    return Found { level: 0, size: exact.size, size_below: exact.size }
  }

  var too_large = exact, fitting: Try? = none, last: Try? = none, tries = 0
  var guess: Int? = first_guess
  loop {
    ceiling = fitting?.level else coarsest + 1
    if ceiling == too_large.level + 1 { break }

    halfway = (too_large.level + ceiling) / 2
    is_open = fitting is none
    aimed = if guess is some(at) and too_large.level < at and (is_open or at <= ceiling) {
      at
    } else {
      halfway
    }

    level = min(aimed, ceiling - 1)
    latest = Try { level, size: size_at(level) }
    if latest.size <= allowance { fitting = latest } else { too_large = latest }

    tries += 1
    guess = if tries < aimed_tries { aim(allowance, latest, last, saving_at) } else { none }
    last = latest
  }

  finest = fitting else fail TooSmall { needed: min(exact.size, too_large.size) }
  Found { level: finest.level, size: finest.size, size_below: too_large.size }
}

// Returns the level at which the size seems to meet the allowance, or none if it isn't falling.
fn aim(allowance: Size, latest: Try, before: Try?, saving_at: fn(Level) -> F64) -> Int? {
  saving = saving_at(latest.level)
  real_share = if before is some(other) and saving_at(other.level) != saving {
    F64(other.size - latest.size) / (saving - saving_at(other.level))
  } else {
    1.0
  }

  if not real_share > 0.0 { return none }
  needed = saving + F64(latest.size - allowance) / real_share
  List.filled_by(top_level + 1, level => level).partition_point(level => saving_at(level) < needed)
}

// Errors are whole numbers, so many bands can change at one level, and leave much of the allowance
// unused. This finds how many of them can have the level below after all, and returns that with
// the size. With none of them it's `size`, and with all `count` it's `size_below`, which is too
// large.
pub fn spend_leftover<E>(
  allowance: Size,
  size: Size,
  size_below: Size,
  count: Size,
  saving_with: fn(Size) -> F64,
  size_with: fn(Size) -> Size fails E,
) -> (Size, Size) fails E {
  require size <= allowance
  claim if succeeds { result.0 <= count and result.1 <= allowance }

  var fitting: Size = 0, fitting_size = size, too_many = count, too_large = size_below
  for _ in 0..max_leftover_tries {
    if too_many - fitting <= 1 or allowance - fitting_size <= allowance / 100 { break }

    // It aims for the middle of the last hundredth.
    part = F64(allowance - allowance / 200 - fitting_size) / F64(too_large - fitting_size)
    next = part_way(fitting, too_many, part, saving_with)
    found = size_with(next)
    if found <= allowance {
      (fitting, fitting_size) = (next, found)
    } else {
      (too_many, too_large) = (next, found)
    }
  }

  (fitting, fitting_size)
}

// Returns the count between two others that gives up about this part of the saving between them, or
// the one halfway if the saving doesn't show a difference.
fn part_way(low: Size, high: Size, part: F64, saving_with: fn(Size) -> F64) -> Size {
  require low + 1 < high
  claim low < result < high

  whole = saving_with(low) - saving_with(high)
  if not whole > 0.0 { return (low + high) / 2 }
  least = saving_with(low) - part * whole
  further = List.filled_by(high - low - 2, k => low + 2 + k)
  low + 1 + further.partition_point(count => saving_with(count) >= least)
}
