// A line is cut into stretches of traces. Each has its own strength and error for each band.

// That's one of the groups in which strength is measured.
pub const min_length = 32

// How many traces a stretch has, unless it's a line's last.
pub type Length = Size where it >= min_length

pub const default_length: Length = 256
pub const whole_line: Length = Size.largest()

// The traces from `start` up to `end`, counting every whole piece from 0.
pub data Stretch { start: Size, end: Size } where start <= end

// Returns the stretch that begins at `start` in a line of `count` traces. It takes in the rest of
// the line if too little would be left for another.
pub fn starting_at(start: Size, count: Size, length: Length) -> Stretch {
  require start <= count
  claim result.start == start and result.is_cut_by(length, count)

  Stretch { start, end: if count - start - length < min_length { count } else { start + length } }
}

// Whether a stretch has this length and leaves room for another, or is the last and couldn't.
pub spec fn Stretch.is_cut_by(self, length: Int, count: Int) -> Bool {
  if @end == count {
    count - @start < length + 32
  } else {
    @end == @start + length and count - @end >= 32
  }
}
