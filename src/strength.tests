import ./made_up

// The strength of a stretch of these traces, none of which is spoiled or a burst.
pub fn measure(traces: [List<i16>]) -> List<Strength> {
  measure_pieces(traces, List.filled(traces.size, Kind.sound))
}

fn measure_pieces(traces: [List<i16>], kinds: [Kind]) -> List<Strength> {
  var pieces_read = 0
  of_stretch(
    traces[0].size,
    Stretch { start: 0, end: traces.size },
    read_next: (edit trace) => {
      trace.copy_from(traces[pieces_read])
      pieces_read += 1
      kinds[pieces_read - 1]
    },
    read_again: (number, edit trace) => trace.copy_from(traces[number]),
  )
}

fn expect_near_plain(traces: [List<i16>]) {
  for band, strength in measure(traces) {
    plain = made_up.plain_strength(traces, band)
    expect strength <= plain and 8 * plain < 9 * strength + 8
  }
}

test "strength is within an eighth below the plain version" (
  first: [i16; 35],
  rest: List<[i16; 35]>,
) {
  expect_near_plain([copy first[..]] + rest.map(trace => copy trace[..]))
}

test "strength is near the plain version for a long line, and for the largest differences" {
  expect_near_plain(made_up.layers(100, 100, 1.5, halving: 10.0))
  expect_near_plain([[-32768], [32767]])
  expect_near_plain([[-32768, 32767], [32767, -32768]])
}

test "ringing, glitches and dead traces barely change the strength of a faint band" {
  var traces = made_up.noise(300, 32, 6)
  expect measure(traces) == [128]
  for edit trace in traces {
    for depth, edit sample in trace { sample += i16(900 * (depth % 7)) }
  }

  for number in [0, 50, 51, 200] { traces[number].fill(32767) }
  for _ in 0..600 { traces.push(List.filled(32, 0)) }

  // The median stays in its class. A mean would be a thousand times as large.
  expect measure(traces) == [128]
}

// Noise that differs by 4 units on average, under ringing that's far stronger.
fn faint_line(count: Size) -> List<List<i16>> {
  made_up.noise(count, 32, 6)
    .map(trace => List.filled_by(32, depth => { trace[depth] + i16(900 * (depth % 7)) }))
}

fn expect_faint(traces: [List<i16>]) { expect measure(traces)[0] <= 5 * strength_per_unit }

test "a glitch that recurs doesn't make a faint band seem strong" {
  var traces = faint_line(320)
  for number in 0..320 by each(16, 32) { traces[number].fill(32767) }
  expect_faint(traces)
}

test "dead traces don't let the ringing count as returns" {
  var traces = faint_line(40)
  for number in 0..40 by each(2, 40) { traces[number].fill(0) }
  expect_faint(traces)
}

test "a pipe doesn't make a band that's otherwise flat seem strong" {
  var traces = List.filled(100, faint_line(1)[0])
  traces[50].fill(9000)
  expect_faint(traces)
}

// These two are about the harm, and don't know which traces are compared.
type TraceCount = Int where 1 <= it <= 130

test "whatever a quarter of the traces hold, no band seems stronger than the rest make it" (
  count: TraceCount,
  background: [i8; 35],
  height: u8,
  glitches: List<(u8, [i16; 35])>,
) {
  var traces = made_up.noise(count, 35, height)
  for edit trace in traces {
    for depth, edit sample in trace { sample += 200 * i16(background[depth]) }
    trace[0] = 30_000  // The direct wave, so that none of these is dead.
  }

  var number = 0
  for (gap, glitch) in glitches.first_items(count / 4) {
    number = (number + gap) % count
    traces[number].copy_from(glitch)
  }

  // No two sound traces differ by more than twice the noise's height.
  for strength in measure(traces) {
    expect strength <= max(2 * Int(height) * strength_per_unit, 1)
  }
}

test "dead traces change nothing, however many there are" (count: TraceCount, places: List<u8>) {
  live = made_up.layers(count, 35, 1.5)
  var traces = copy live
  for place in places { traces.insert(place % (traces.size + 1), List.filled(35, 0)) }
  expect measure(traces) == measure(live)
}

test "spoiled pieces and bursts change nothing, whatever they hold" (rest: List<Kind>) {
  kinds = [Kind.sound] + rest
  traces = made_up.noise(kinds.size, 35, 9000)
  var sound = List<List<i16>>()
  for number, kind in kinds {
    if kind is :sound { sound.push(traces[number]) }
  }

  expect measure_pieces(traces, kinds) == measure(sound)
}

// This is about the harm too, and doesn't know how an offset is found.
type HalfSample = i16 where -16384 <= it < 16384

test "offsets change nothing, whatever each trace has in each band" (
  first: [HalfSample; 35],
  rest: List<([HalfSample; 35], [HalfSample; 2])>,
) {
  var level = [List.filled_by(35, depth => i16(first[depth]))].list(), shifted = copy level
  for (trace, offsets) in rest {
    recorded = List.filled_by(35, depth => i16(trace[depth]))
    moved = List.filled_by(35, depth => trace[depth] + offsets[depth / band_size])
    level.push(recorded)

    // A dead trace isn't compared at all, so an offset mustn't make one or end one.
    is_live = recorded.any(sample => sample != 0) and moved.any(sample => sample != 0)
    shifted.push(if is_live { moved } else { recorded })
  }

  expect measure(shifted) == measure(level)
}

test "a band of one sample has no strength" {
  expect measure(made_up.noise(40, each(1, 33), 30_000)).last() == 1
}
