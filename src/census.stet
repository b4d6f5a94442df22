// A sample of the bands in all of a day's stretches, from which the search aims its tries.
//
// It only guides the search. Every size that's relied on comes from packing the day.
import random
import ./error_rule { Rank, Setting }
import ./levels { Level, levels_per_doubling }
import ./rounding { MaxError }

// A short day has fewer bands than this, and then all of them are kept.
const max_kept = 2048

// One band of one stretch, and how many samples it has in all of the stretch's traces.
pub data Cell { rank: Rank, limit: MaxError, samples: Size }

// `samples` is about how many the day's lines have. The same cells are kept on every run.
pub type Census {
  samples: Size,
  has_second_stretch: Bool = false,
  cells: List<Cell> = [],
  shown: Size = 0,
  rng: random.Rng = random.new(0),
}
  claim @cells.size <= max_kept

pub fn Census.new(samples: Size) -> Census { Census { samples } }

pub fn Census.add(edit self, cell: Cell) {
  @shown += 1
  @has_second_stretch = @has_second_stretch or cell.rank.start > 0
  if @cells.size < max_kept {
    @cells.push(cell)
  } else {
    at = @rng.below(@shown)
    if at < max_kept { @cells[at] = cell }
  }
}

// Returns the bands that would have a smaller error at the level below, in order of rank.
pub fn Census.refinements(self, setting: Setting) -> List<Rank> {
  finer = Setting { ..setting, level: max(setting.level - 1, 0) }
  @cells.filter(cell => cell.error(finer) < cell.error(setting)).map(cell => cell.rank).sorted()
}

// Estimates the bytes that rounding saves, as if each doubling of a step saved a bit on every
// sample. It really saves less.
//
// Neither estimate can stand in for the other without changing archives. A short line's size wavers
// from level to level, so a search that's aimed differently can end at other errors.
pub fn Census.saving(self, setting: Setting) -> F64 {
  if @has_second_stretch { @saving_by_errors(setting) } else { @saving_by_level(setting.level) }
}

// This is for a day in which some line has several stretches. It works out the kept bands' errors,
// and scales up to all the bands. So it jumps where the real size does, as when many errors go from
// 0 to 1.
fn Census.saving_by_errors(self, setting: Setting) -> F64 {
  bits = @cells.sum(cell => F64(cell.samples) * (2.0 * F64(cell.error(setting)) + 1.0).log2())
  bits / 8.0 * F64(@shown) / F64(@cells.size)
}

// This is for a day in which every line is a single stretch. It ignores the bands and their limits,
// and takes every step to double when the level's share does. So it rises in a straight line.
fn Census.saving_by_level(self, level: Level) -> F64 {
  F64(@samples) * F64(level) / F64(8 * levels_per_doubling)
}

fn Cell.error(self, setting: Setting) -> MaxError { setting.error(@rank, @limit) }
