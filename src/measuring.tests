import system { FakeDisk }
import ./made_up
import ./sources { source_of }

with Fs, Disk, FileInfo, FileControl = FakeDisk.new()

// The strength of a whole line, as one stretch.
pub fn strengths_of(source: Source) -> List<Strength> {
  line = source.line else panic("only a line has strengths")
  var meter = StrengthMeter.open(source)
  meter.measure(Stretch { start: 0, end: line.trace_count })
}

test "a line's strength is that of its sound traces' samples" {
  // Shallow traces are read many at a time, and deep ones aren't.
  samples = each(40, 200)
  var traces = made_up.layers(70, samples, 1.5, halving: 12.0)
  if each(false, true) { traces[3].fill(0) }
  source = source_of("a.DT1", made_up.line(traces) + made_up.header(70, samples))
  expect strengths_of(source) == strength.measure(traces[..69])

  io.save("input", made_up.line(traces[..69]))
  expect strengths_of(source) fails io.Error { reason: :changed, .. }
}

test "a stretch is measured as a line of its own, but the next one may spoil its last piece" {
  traces = made_up.layers(100, 40, 1.5, halving: 12.0)
  var recorded = made_up.line(traces)
  recorded.chunk(67, dt1.trace_size(40))[..header_size].fill(0)
  (start, end, sound) = each(
    (0, 33, copy traces[..33]),
    (33, 67, copy traces[33..66]),
    (64, 68, copy traces[64..66]),
    (65, 67, copy traces[65..66]),
    (67, 100, copy traces[68..]),
  )

  var meter = StrengthMeter.open(source_of("a.DT1", recorded))
  _ = meter.measure(Stretch { start: 0, end: start })
  measured = meter.measure(Stretch { start, end })
  expect measured == strengths_of(source_of("b.DT1", made_up.line(sound)))
}
