import file_details
import io
import system { FakeDisk }
import tasks
import ./frames { FrameReader }
import ./made_up
import ./stretches { Stretch }
import ./unpacking

with Fs, Disk, FileInfo, FileControl = FakeDisk.new()

fn noisy_line(height: i16) -> Source {
  io.save("line", made_up.line(made_up.noise(30, 512, height)))
  Source.open("line", "line.DT1")
}

// Every band is about as strong, so one level takes them all from exact to an error of 1.
test "an allowance between two levels is spent on the deepest of the faintest bands" {
  sources = [noisy_line(5)]
  (exact, _) = write_archive(plan_by_limits(sources, none), "day")
  allowance = exact.size * 8 / 10
  plan = plan_by_allowance(sources, none, allowance, stretches.whole_line)
  size = write_archive(plan, "day").0.size
  expect size == io.read("day").size and 96 * allowance <= 100 * size <= 100 * allowance

  var meter = StrengthMeter.open(sources[0])
  bands = meter.measure(Stretch { start: 0, end: 30 })
  var reader = FrameReader.open("day")
  errors = unpacking.next_entry(edit reader)?.errors else panic("the line has an entry")
  expect errors.has(0) and errors.has(1)
  for a in 0..bands.size {
    for b in 0..bands.size {
      if (bands[a], -a) < (bands[b], -b) { expect errors[a] <= errors[b] }
    }
  }
}

test "a line that's rewritten after the search can't take the archive over the allowance" {
  plan = plan_by_allowance([noisy_line(5)], none, 6000, stretches.default_length)

  // Its time is put back, so a look at the file can't tell.
  Fs.write_file("line", made_up.line(made_up.noise(30, 512, 500)))
  modified = plan.files[0].source.stat.modified
  file_details.set_times("line", modified, modified)
  expect write_archive(plan, "day") fails sized_file.WrongSize {}
  expect not io.exists("day")
}

test "a line that's rewritten at the same size isn't sent" {
  plan = plan_by_limits([noisy_line(5)], none)
  _ = tasks.sleep(1s)
  Fs.write_file("line", made_up.line(made_up.noise(30, 512, 500)))
  expect write_archive(plan, "day") fails io.Error { path: "line", reason: :changed, .. }
  expect not io.exists("day")
}

test "a recording that's saved under the archive's name during the search is kept" {
  plan = plan_by_allowance([noisy_line(5)], none, 6000, stretches.default_length)
  io.save("day", "a new recording")
  expect write_archive(plan, "day") fails Taken {}
  expect io.read_text("day") == "a new recording"
}

// The fainter ground is at the end of one line and the start of the next.
test "what's left goes to the faintest bands, in whichever stretch and line they are" {
  (strong, faint) = (made_up.noise(64, 96, 3000), made_up.noise(64, 96, 1000))
  io.save("a", made_up.line(strong + faint))
  io.save("b", made_up.line(faint + strong))
  sources = [Source.open("a", "a.DT1"), Source.open("b", "b.DT1")]
  plan = plan_by_allowance(sources, none, 14_000, 32)
  level = plan.solution?.setting.level else panic("there's an allowance")

  // The search would stop this near to an allowance, so it's told how many bands to refine.
  setting = Setting { length: 32, level }
  choices = take_census(plan.files, 32).refinements(setting)
  count = each(1, 5, 12, 13, 23)
  fitted = refined(setting, choices[..count])
  _ = write_archive(
    Plan { ..plan, solution: Solution { setting: fitted, size: archive_size(plan.files, fitted) } },
    "day",
  )

  stated = unpacking.stated_errors("day")
  var finer = List<Int>(), coarser = List<Int>()
  var meters = sources.map(source => StrengthMeter.open(source))
  for start in 0..256 by 32 {
    strengths = meters[start / 128].measure(stretches.starting_at(start % 128, 128, 32))
    for band, strength in strengths {
      error = stated[start][band]
      if error == levels.error_at(level, strength, 65535) {
        coarser.push(strength)
      } else {
        expect error == levels.error_at(level - 1, strength, 65535)
        finer.push(strength)
      }
    }
  }

  expect finer.size == count and finer.all(a => coarser.all(b => a <= b))
}
