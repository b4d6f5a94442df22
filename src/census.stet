// A sample of the bands in all of a day's stretches, from which the search aims its tries.
//
// It only guides the search. Every size that's relied on comes from packing the day.
import random
import ./fitting { Rank, Setting }
import ./levels { levels_per_doubling }
import ./rounding { MaxError }

// A short day has fewer bands than this, and then all of them are kept.
const max_kept = 2048

// One band of one stretch, and how many samples it has in all of the stretch's traces.
pub data Cell { rank: Rank, limit: MaxError, samples: Size }

// `samples` is about how many the day's lines have, and `is_cut` is whether any of them has a
// second stretch. The same cells are kept on every run.
pub type Census {
  samples: Size,
  is_cut: Bool = false,
  cells: List<Cell> = [],
  shown: Size = 0,
  rng: random.Rng = random.new(0),
}
  claim @cells.size <= max_kept

pub fn Census.new(samples: Size) -> Census { Census { samples } }

pub fn Census.add(edit self, cell: Cell) {
  @shown += 1
  @is_cut = @is_cut or cell.rank.start > 0
  if @cells.size < max_kept {
    @cells.push(cell)
  } else {
    at = @rng.below(@shown)
    if at < max_kept { @cells[at] = cell }
  }
}

// Returns the bands that would have a smaller error at the level below, in order of rank.
pub fn Census.refinements(self, setting: Setting) -> List<Rank> {
  finer = Setting { ..setting, level: max(setting.level - 1, 0) }
  @cells.filter(cell => cell.error(finer) < cell.error(setting)).map(cell => cell.rank).sorted()
}

// The bytes that rounding would save if each doubling of a step saved a bit on every sample. It
// really saves less, but this jumps where the real size does, as when many errors go from 0 to 1.
pub fn Census.saving(self, setting: Setting) -> F64 {
  // A short line's size wavers from level to level, so other tries would end at other errors. With
  // this, a day of whole lines gets those that it got before there were stretches.
  if not @is_cut {
    return F64(@samples) * F64(setting.level) / F64(8 * levels_per_doubling)
  }

  bits = @cells.sum(cell => F64(cell.samples) * (2.0 * F64(cell.error(setting)) + 1.0).log2())
  bits / 8.0 * F64(@shown) / F64(@cells.size)
}

fn Cell.error(self, setting: Setting) -> MaxError { setting.error(@rank, @limit) }
