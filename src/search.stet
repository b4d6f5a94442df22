// Finds the level that just fits the allowance.
//
// Each try packs the whole day, so it makes few: it aims along the line through its last two, and
// only falls back on halving if that's slow to close in.
import ./levels { Level, half_level, levels_per_doubling }

const aimed_tries = 8
const max_leftover_tries = 5

// A sixteenth of the strength, which is a typical answer.
const first_guess = half_level - 3 * levels_per_doubling

pub data Try { level: Level, size: Size }

// `needed` is an allowance that would do.
pub data TooSmall { needed: Size }

// Returns level 0 if that fits. Otherwise it returns a level that fits, where the one below
// doesn't. A higher level nearly always gives a smaller size, so that's the finest there is, or
// close to it.
//
// `samples` is how many there are in all. Doubling the errors saves up to a bit on each.
pub fn finest_fit<E>(
  allowance: Size,
  coarsest: Level,
  samples: Size,
  size_at: fn(Level) -> Size fails E,
) -> Try fails E | TooSmall {
  claim if succeeds { result.size <= allowance and result.level <= coarsest }

  exact = Try { level: 0, size: size_at(0) }
  if exact.size <= allowance { return exact }

  var too_large = exact, fitting: Try? = none, last: Try? = none, tries = 0
  var guess: Int? = first_guess
  loop {
    ceiling = fitting?.level else coarsest + 1
    if ceiling == too_large.level + 1 { break }

    halfway = (too_large.level + ceiling) / 2
    is_open = fitting is none
    aimed = if guess is some(at) and too_large.level < at and (is_open or at <= ceiling) {
      at
    } else {
      halfway
    }

    level = min(aimed, ceiling - 1)
    latest = Try { level, size: size_at(level) }
    if latest.size <= allowance { fitting = latest } else { too_large = latest }

    tries += 1
    guess = if tries < aimed_tries { aim(allowance, latest, last, samples) } else { none }
    last = latest
  }

  fitting else fail TooSmall { needed: min(exact.size, too_large.size) }
}

// Returns the level at which the size seems to meet the allowance, or none if it isn't falling.
fn aim(allowance: Size, latest: Try, before: Try?, samples: Size) -> Int? {
  bytes_per_level = if before is some(other) {
    F64(other.size - latest.size) / F64(latest.level - other.level)
  } else {
    F64(samples) / F64(8 * levels_per_doubling)
  }

  if not bytes_per_level > 0.0 { return none }
  (F64(latest.level) + F64(latest.size - allowance) / bytes_per_level).ceil().to_int()
}

// Errors are whole numbers, so many bands can change at one level, and leave much of the allowance
// unused. This finds how many of them can have the level below after all, and returns that with
// the size. With none of them it's `size`, and with all `count` it's too large.
pub fn spend_leftover<E>(
  allowance: Size,
  size: Size,
  count: Size,
  size_with: fn(Size) -> Size fails E,
) -> (Size, Size) fails E {
  require size <= allowance
  claim if succeeds { result.0 <= count and result.1 <= allowance }

  var fitting: Size = 0, fitting_size = size, too_many = count
  for _ in 0..max_leftover_tries {
    if too_many - fitting <= 1 or allowance - fitting_size <= allowance / 100 { break }
    halfway = (fitting + too_many) / 2
    found = size_with(halfway)
    if found <= allowance { (fitting, fitting_size) = (halfway, found) } else { too_many = halfway }
  }

  (fitting, fitting_size)
}
