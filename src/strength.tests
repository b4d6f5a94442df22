import ./made_up

fn measure(traces: [List<i16>]) -> List<Strength> {
  var gauge = Gauge.new(traces[0].size)
  for trace in traces { gauge.add(trace) }
  gauge.strengths()
}

// The plain version keeps every comparison, and sorts them.
fn plain_strength(traces: [List<i16>], start: Size, end: Size) -> Int {
  var means = List<Int>()
  for number in 1..traces.size {
    anchor = traces[(number - 1) / 32 * 32]
    var total = 0
    for depth in start..end { total += (Int(traces[number][depth]) - anchor[depth]).abs() }
    if total > 0 { means.push(32 * total / (end - start)) }
  }

  if means.is_empty() { 1 } else { means.sorted()[(means.size - 1) / 2] }
}

fn expect_near_plain(traces: [List<i16>]) {
  for band, strength in measure(traces) {
    plain = plain_strength(traces, 32 * band, min(32 * band + 32, traces[0].size))
    expect strength <= plain and 8 * plain < 9 * strength + 8
  }
}

test "it's within an eighth below the plain version" (first: [i16; 35], rest: List<[i16; 35]>) {
  expect_near_plain([copy first[..]] + rest.map(trace => copy trace[..]))
}

test "so it is for a long line, and for the largest differences" {
  expect_near_plain(made_up.layers(100, 100, 1.5, halving: 10.0))
  expect_near_plain([[-32768], [32767]])
}

test "ringing, glitches and dead traces barely change the strength of a faint band" {
  var traces = made_up.noise(300, 32, 6)
  expect measure(traces) == [128]
  for edit trace in traces {
    for depth, edit sample in trace { sample += i16(900 * (depth % 7)) }
  }

  for number in [0, 50, 51, 200] { traces[number].fill(32767) }
  for _ in 0..600 { traces.push(List.filled(32, 0)) }

  // The outliers move the median up by one class. A mean would be a thousand times as large.
  expect measure(traces) == [144]
}
