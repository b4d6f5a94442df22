// Finds the level that just fits the allowance.
//
// Each try packs the whole day, so it makes few: it aims along the line through its last two, and
// only falls back on halving if that's slow to close in.
import ./levels { Level, half_level, levels_per_doubling }

const aimed_tries = 8

// A sixteenth of the strength, which is a typical answer.
const first_guess = half_level - 3 * levels_per_doubling

pub data Try { level: Level, size: Size }

// `needed` is an allowance that would do.
pub data TooSmall { needed: Size }

// Returns level 0 if that fits. Otherwise it returns a level that fits, where the one below
// doesn't. A higher level nearly always gives a smaller size, so that's the finest there is, or
// close to it.
//
// `samples` is how many there are in all. Doubling the errors saves up to a bit on each.
pub fn finest_fit<E>(
  allowance: Size,
  coarsest: Level,
  samples: Size,
  size_at: fn(Level) -> Size fails E,
) -> Try fails E | TooSmall {
  claim if succeeds { result.size <= allowance and result.level <= coarsest }

  exact = Try { level: 0, size: size_at(0) }
  if exact.size <= allowance { return exact }

  var too_large = exact, fitting: Try? = none, last: Try? = none, tries = 0
  var guess: Int? = first_guess
  loop {
    ceiling = fitting?.level else coarsest + 1
    if ceiling == too_large.level + 1 { break }

    halfway = (too_large.level + ceiling) / 2
    is_open = fitting is none
    aimed = if guess is some(at) and too_large.level < at and (is_open or at <= ceiling) {
      at
    } else {
      halfway
    }

    level = min(aimed, ceiling - 1)
    latest = Try { level, size: size_at(level) }
    if latest.size <= allowance { fitting = latest } else { too_large = latest }

    tries += 1
    guess = if tries < aimed_tries { aim(allowance, latest, last, samples) } else { none }
    last = latest
  }

  fitting else fail TooSmall { needed: min(exact.size, too_large.size) }
}

// Returns the level at which the size seems to meet the allowance, or none if it isn't falling.
fn aim(allowance: Size, latest: Try, before: Try?, samples: Size) -> Int? {
  bytes_per_level = if before is some(other) {
    F64(other.size - latest.size) / F64(latest.level - other.level)
  } else {
    F64(samples) / F64(8 * levels_per_doubling)
  }

  if not bytes_per_level > 0.0 { return none }
  (F64(latest.level) + F64(latest.size - allowance) / bytes_per_level).ceil().to_int()
}
