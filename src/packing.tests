import random
import system { FakeDisk }
import ./frames { Damaged, FrameReader }
import ./levels { Level }
import ./made_up
import ./measuring { strengths_of }
import ./sources { source_of }
import ./strength
import ./unpacking { stated_errors }

with Fs, Disk, FileInfo, FileControl = FakeDisk.new()

// Saves an archive of this one file as "archive", which `unpack` restores.
pub fn pack(source: Source, limits: [MaxError], setting: Setting? = none) {
  io.save_with("archive", add => {
    var writer = FrameWriter.start(add)
    _ = write_file(Planned { number: 0, source, limits }, setting, edit writer, add)
    writer.finish(add)
  })
}

pub fn unpack() -> List<u8> {
  var reader = FrameReader.open("archive"), restored = List<u8>()
  while unpacking.next_entry(edit reader) is some(entry) {
    unpacking.restore_file(entry, edit reader, bytes => restored.extend(bytes))
  }

  restored
}

test "a line of several blocks comes back within its errors" {
  recorded = made_up.line(made_up.noise(700, 70, 20_000))
  pack(source_of("a.DT1", recorded), [50, 3, 0])
  expect io.read("archive").size > 2 * block_size
  expect made_up.is_faithful(unpack(), recorded, 70, [50, 3, 0])
}

// The proofs are about the coders. This is about the entry, the blocks and the frames around them.
test "any line comes back from its file, whatever its headers hold" (
  traces: List<([u32; 32], [i16; 35])>,
  errors: [MaxError; 2],
  rest: List<u8>,
) {
  var recorded = made_up.line(made_up.noise(1, 35, 9))
  for (words, samples) in traces {
    var header = words.flat_map(word => copy word.le_bytes()[..])
    header.store_le32(8, F32(35).bits())
    header.store_le32(20, F32(2).bits())
    recorded.extend(header)
    for sample in samples { recorded.put_le16(u16.wrap(sample)) }
  }

  recorded.extend(rest.first_items(dt1.trace_size(35) - 1))
  pack(source_of("a.DT1", recorded), errors)
  expect made_up.is_faithful(unpack(), recorded, 35, errors)
}

test "a last trace that the radar didn't finish comes back exactly" {
  recorded =
    made_up.line(made_up.layers(3, 32, 1.0))[..each(0, 127, 128, 191, 192, 193, 575)].list()
  source = source_of("a.dt1", recorded)
  pack(source, if source.line is none { List<MaxError>() } else { [40] })
  expect made_up.is_faithful(unpack(), recorded, 32, [40])
}

test "a short trace doesn't cost the next one its position and mark" {
  whole = made_up.line(made_up.layers(6, 160, 1.5))
  start = 5 * dt1.trace_size(160)
  short = whole[..start - 2 * 110]
  header = made_up.header(5, 160, "well 3")
  pack(source_of("a.DT1", concat([short, header, whole[start + header_size..]])), [200; 5])
  expect unpack()[short.size..][..header_size] == header
}

// What may become of a trace as it's recorded.
type Damage = intact | cut_by(u8) | zeroed | header_overwritten([u8; 24])

const damaged_samples = 50

// Returns what's left of each of a line's traces. All of them are marked.
fn damaged_traces(damages: [Damage]) -> List<List<u8>> {
  var traces = List<List<u8>>()
  for number, samples in made_up.layers(damages.size, damaged_samples, 1.5) {
    var bytes = made_up.header(number, damaged_samples, "well {number}")
    for sample in samples { bytes.put_le16(u16.wrap(sample)) }
    match damages[number] {
      :intact => {}
      :cut_by(lost) => bytes.truncate(max(bytes.size - lost, 0))
      :zeroed => bytes.fill(0)
      :header_overwritten(junk) => bytes[..junk.size].copy_from(junk)
    }

    traces.push(bytes)
  }

  traces
}

// This is about the harm. It knows where the radar put each header, and not how we find them.
test "every position and mark comes back, whatever became of the traces" (damages: List<Damage>) {
  traces = damaged_traces(damages + [Damage.intact])
  source = source_of("a.DT1", traces.flat_map(bytes => copy bytes))
  pack(source, List.filled(dt1.bands_in(source.line), 200))

  restored = unpack()
  var starts: List<Int> = [0]
  for bytes in traces { starts.push(starts[starts.size - 1] + bytes.size) }

  size = dt1.trace_size(damaged_samples)
  for number, bytes in traces {
    // Short traces that add up to just one piece pass for a whole trace, as README.md says.
    piece = starts[number] / size * size
    if piece != starts[number] and starts.has(piece) and starts.has(piece + size) { continue }
    expect restored[starts[number]..].starts_with(bytes.first_items(header_size))
  }
}

type Gap = Int where 1 <= it <= 5

test "spoiled pieces are exact, and the rest are rounded and measured as a line of their own" (
  damages: List<(Gap, Damage)>,
  last_gap: Gap,
) {
  fates = damages.flat_map(((gap, damage)) => List.filled(gap, Damage.intact) + [damage])
  traces = damaged_traces(fates + List.filled(last_gap, Damage.intact))
  recorded = traces.flat_map(bytes => copy bytes)
  source = source_of("a.DT1", recorded)
  pack(source, [200, 20])
  restored = unpack()
  expect made_up.is_faithful(restored, recorded, damaged_samples, [200, 20])

  size = dt1.trace_size(damaged_samples)
  first_bad = recorded.chunks(size)
    .map(piece => piece.size == size and made_up.is_bad(piece, damaged_samples))
    .find(true)
  expect source.first_bad_header() == first_bad.map(number => number + 1)

  strengths = strengths_of(source)
  sound = sound_pieces(recorded, recorded)
  if sound.is_empty() { return }
  alone = source_of("b.DT1", sound)
  expect strengths == strengths_of(alone)
  pack(alone, [200, 20])
  expect sound_pieces(restored, recorded) == unpack()
}

test "a line with no sound trace counts as the faintest, and comes back exactly" {
  recorded = damaged_traces([:intact, :zeroed, :intact, :cut_by(9)]).flat_map(bytes => copy bytes)
  source = source_of("a.DT1", recorded)
  expect strengths_of(source) == [1, 1]
  pack(source, [200, 20])
  expect unpack() == recorded
}

// The parts of `bytes` that lie where the recording has sound traces.
fn sound_pieces(bytes: [u8], recorded: [u8]) -> List<u8> {
  var sound = List<u8>()
  for number, is_spoiled in made_up.spoiled_pieces(recorded, damaged_samples) {
    if not is_spoiled {
      sound.extend(bytes.chunk(number, dt1.trace_size(damaged_samples)))
    }
  }

  sound
}

type InnerTrace = Int where 1 <= it <= 78
type Height = i16 where it >= 0

// This is about the harm, and doesn't know how a burst is told from a trace.
test "a lone burst, however loud, costs no more than twice its trace's size" (
  number: InnerTrace,
  height: Height,
) {
  errors: List<MaxError> = [200, 20, 3, 1]
  var traces = made_up.layers(80, 128, 1.5, halving: 12.0)
  pack(source_of("a.DT1", made_up.line(traces)), errors)
  clean_size = io.read("archive").size

  traces[number] = made_up.with_burst(traces[number], height)
  recorded = made_up.line(traces)
  pack(source_of("a.DT1", recorded), errors)
  expect io.read("archive").size <= clean_size + 2 * dt1.trace_size(128)
  expect made_up.is_faithful(unpack(), recorded, 128, errors)
}

// What a few traces in a row may hold.
type Patch = noise(Height) | faint | dead | burst | bad_header
type PatchLength = Int where 1 <= it <= 40
type ShortLength = Int where 32 <= it <= 50

fn patchy_line(patches: [(Patch, PatchLength)]) -> List<u8> {
  var traces = made_up.noise(30, 35, 900), bad = List<Size>()
  for (patch, count) in patches {
    match patch {
      :noise(height) => traces += made_up.noise(count, 35, height)
      :faint => traces += made_up.noise(count, 35, 9)
      :dead => traces += made_up.noise(count, 35, 0)
      :burst => traces += made_up.noise(1, 35, 30_000)
      :bad_header => {
        bad.push(traces.size)
        traces += made_up.noise(1, 35, 900)
      }
    }
  }

  var recorded = made_up.line(traces)
  for number in bad {
    recorded.chunk(number, dt1.trace_size(35))[..header_size].fill(0)
  }

  recorded
}

type FittingLevel = Level where levels.half_level - 200 <= it <= levels.half_level

test "each stretch has the errors of its own strength, and comes back within them" (
  patches: [(Patch, PatchLength); 8],
  length: ShortLength,
  level: FittingLevel,
) {
  recorded = patchy_line(patches)
  pack(source_of("a.DT1", recorded), [65535, 300], Setting { length, level })
  stated = stated_errors("archive")
  expect made_up.is_faithful_by_trace(unpack(), recorded, 35, stated)

  traces = made_up.counted_traces(recorded, 35)
  for (start, end) in made_up.plain_stretches(traces.size, length) {
    expect stated[start..end].all(errors => errors == stated[start])
    for band, limit in [MaxError(65535), 300] {
      // The measured strength is up to an eighth below the plain one.
      plain = made_up.plain_strength(traces[start..end], band)
      expect stated[start][band] >= levels.error_at(level, max(8 * plain / 9, 1), limit)
      expect stated[start][band] <= levels.error_at(level, plain, limit)
      expect 2 * 32 * Int(stated[start][band]) <= plain
    }
  }
}

type Fate = quiet(u8) | loud | dead | bad_header

// Only the traces around a stretch's end are live, so that it shows if even one is miscounted.
test "strength leaves out just the real line's bursts, whatever lies around a stretch's end" (
  fates: [Fate; 12],
) {
  var traces = made_up.noise(64, 32, 0)
  for k, fate in fates {
    height: i16 = match fate {
      :quiet(step) => 20 + i16(step) / 8
      :loud => 30_000
      :dead | :bad_header => 0
    }

    traces[26 + k] = made_up.noise(fates.size, 32, height)[k]
  }

  var recorded = made_up.line(traces)
  for k, fate in fates {
    if fate is :bad_header { recorded.chunk(26 + k, dt1.trace_size(32)).fill(0) }
  }

  pack(source_of("a.DT1", recorded), [65535], Setting { length: 32, level: levels.half_level })
  counted = made_up.counted_traces(recorded, 32)
  for start in [0, 32] {
    measured = strength.measure(counted[start..][..32])
    expect stated_errors("archive")[start]
      == [levels.error_at(levels.half_level, measured[0], 65535)]
  }
}

type Period = Int where 3 <= it <= 9
type LoudHeight = i16 where it >= 1000

// This is about the harm, and doesn't know how bursts are found or traces are paired.
test "lone bursts, however many and loud, give the clean traces no larger errors" (
  period: Period,
  height: LoudHeight,
) {
  var traces = made_up.layers(80, 128, 1.5, halving: 12.0), clean = List<List<i16>>()
  for number, edit trace in traces {
    if number % period == 1 and number < 79 {
      trace = made_up.with_burst(trace, height)
    } else {
      clean.push(trace)
    }
  }

  setting = Setting { length: stretches.whole_line, level: levels.half_level }
  pack(source_of("a.DT1", made_up.line(clean)), [65535; 4], setting)
  alone = stated_errors("archive")[0]
  pack(source_of("a.DT1", made_up.line(traces)), [65535; 4], setting)
  expect stated_errors("archive")[0] == alone
}

test "the errors may fall at a burst or a spoiled piece, or just after one" {
  var traces = made_up.noise(32, 35, 900) + made_up.noise(32, 35, 9)
  number = each(30..=33)
  traces[number] = made_up.with_burst(traces[number], 30_000)
  var recorded = made_up.line(traces)
  if each(false, true) {
    recorded.chunk(number, dt1.trace_size(35))[..header_size].fill(0)
  }

  pack(source_of("a.DT1", recorded), [999, 999], Setting { length: 32, level: levels.half_level })
  stated = stated_errors("archive")
  expect stated[31][0] > 200 and 0 < stated[32][0] < 4
  expect made_up.is_faithful_by_trace(unpack(), recorded, 35, stated)
}

test "stretches with the same errors take no more room than one" {
  source = source_of("a.DT1", made_up.line(made_up.noise(100, 35, 900)))
  pack(source, [9, 0])
  whole = io.read("archive")
  pack(source, [9, 0], Setting { length: 32, level: levels.half_level })
  expect io.read("archive") == whole
}

test "any other file comes back exactly" {
  var rng = random.new(3)
  contents = rng.bytes(each(0, 1, 4096, 70_000))
  pack(source_of("a.GPS", contents), [])
  expect unpack() == contents
}

test "a line whose traces differ in length is exact from there on" {
  recorded = made_up.line(made_up.layers(2, 32, 1.0) + made_up.layers(3, 40, 1.0))
  source = source_of("a.DT1", recorded)
  pack(source, [9])
  expect source.first_bad_header() == 3
  expect unpack()[dt1.trace_size(32)..] == recorded[dt1.trace_size(32)..]
  expect source_of("a.DT1", [u8(0); 128]).first_bad_header() == 1
}

test "a file that's still being recorded is refused" {
  source = source_of("a.DT1", made_up.line(made_up.layers(2, 32, 1.0)))
  io.save("input", made_up.line(made_up.layers(3, 32, 1.0)))
  expect pack(source, [9]) fails io.Error { reason: :changed, .. }
}

test "a file that stands in for the real one isn't read, though that may be put back" {
  source = source_of("a.HD", "Line 3")
  io.rename("input", "aside")
  io.save("input", "Line 4")
  expect pack(source, []) fails io.Error { reason: :changed, .. }
}

// The frames' checksums keep ordinary damage from the decoder, so this makes them match again.
fn forge(alter: fn(edit List<List<u8>>)) {
  var reader = FrameReader.open("archive"), contents = List<List<u8>>()
  while reader.next() is some(frame) { contents.push(frame) }
  alter(edit contents)
  io.save_with("archive", add => {
    var writer = FrameWriter.start(add)
    for frame in contents { writer.write(frame, add) }
    writer.finish(add)
  })
}

test "a forged block is refused, or else changes nothing" (position: u16, byte: u8) {
  recorded = made_up.line(made_up.layers(6, 40, 1.0)) + [1, 2, 3]
  pack(source_of("a.DT1", recorded), [0, 0])
  forge((edit contents) => {
    edit block = contents[1 + Int(position) % 2]
    block[Int(position) / 2 % block.size] = byte
  })

  expect (unpack() catch Damaged(_) { return }) == recorded
}

test "a forged change of errors is refused" {
  traces = made_up.noise(32, 35, 900) + made_up.noise(32, 35, 9)
  source = source_of("a.DT1", made_up.line(traces))
  pack(source, [999, 999], Setting { length: 32, level: levels.half_level })
  forged = records.encode_change(each(List<MaxError>(), [1], [1, 1], [1, 1, 1]))
  forge((edit contents) => { contents[2] = forged })
  expect unpack() fails Damaged.malformed
}
