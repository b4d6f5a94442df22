// Errors follow the strength of the ground, from one stretch to the next.
import server/scenarios { CommandResult, run_command, write_file }
import /src/made_up
import /src/main { with_files }
import ./helpers/machine { bytes_of, expect_too_small, refusal, succeed, with_survey }
import ./helpers/printed { stated_by_trace, stated_errors, stated_runs, stated_share }

// Ground that's strong for `strong` traces, and then 30 times as faint.
fn sand_then_salt(strong: Size, faint: Size) -> List<List<i16>> {
  made_up.noise(strong, 40, 3000) + made_up.noise(faint, 40, 100)
}

// Two stretches of 32 traces that each differ from the one before by `step`, which is given a
// depth, and then one stretch of faint noise.
fn steps_then_faint_noise(step: fn(Size) -> Int) -> List<u8> {
  var traces = List.filled_by(64, number => List.filled_by(128, depth => {
    i16(0x3061 + step(depth) * number)
  }))

  for trace in made_up.noise(32, 128, 32) { traces.push(trace.map(sample => sample + 0x6f50)) }
  made_up.line(traces)
}

// Two faint traces, a burst and a dead trace.
const burst_line: [u8] = embed "../golden/burst.DT1"

// Twelve faint traces, each 1,024 above the one before.
const drift_line: [u8] = embed "../golden/drift.DT1"

// Seventy traces of 32 samples, which are strong at first and then faint.
const two_stretches: [u8] = embed "../golden/two_stretches.DT1"

test "faint ground keeps its returns, and the printed share holds in every stretch" with scenarios {
  with_survey(() => {
    traces = sand_then_salt(256, 70)
    write_file("a.DT1", made_up.line(traces))
    (option, length) = each(("", 256), (" -s 32", 32), (" --stretch 100", 100))
    share = stated_share(succeed("pack -o day -a 5K{option} a.DT1"))
    expect 4850 <= bytes_of("day").size <= 5000 and share <= 50.0

    stated = stated_by_trace("day")
    for (start, end) in made_up.plain_stretches(traces.size, length) {
      for band in 0..2 {
        allowed = share / 100.0 * F64(made_up.plain_strength(traces[start..end], band)) / 32.0
        for errors in stated[start..end] { expect 0.7 * allowed < F64(errors[band]) <= allowed }
      }
    }

    expect stated_errors("day")
      == [0, 1].map(band => stated.map(errors => errors[band]).max() else 0)
    _ = succeed("unpack day -o home")
    expect made_up.is_faithful_by_trace(bytes_of("home/a.DT1"), bytes_of("a.DT1"), 40, stated)
  })
}

test "a last stretch of under 32 traces joins the one before" with scenarios {
  with_survey(() => {
    (count, option, runs) = each(
      (287, "", [(1, 287)].list()),
      (288, "", [(1, 256), (257, 288)]),
      (288, " -s line", [(1, 288)]),
      (288, " -s 99999999999999999999999", [(1, 288)]),
    )

    write_file("a.DT1", made_up.line(sand_then_salt(256, count - 256)))
    _ = succeed("pack -o day -a 5K{option} a.DT1")
    expect stated_runs("day") == runs
  })
}

test "limits hold in every stretch, and neighbors with the same errors share a heading"
    with scenarios {
  with_survey(() => {
    write_file("a.DT1", made_up.line(made_up.noise(64, 40, 0) + made_up.noise(96, 40, 3000)))

    // That leaves room for one change of errors, and little else.
    _ = succeed("pack -o limits -e 0:20,32:5 a.DT1")
    _ = succeed("pack -o day -a {bytes_of("limits").size + 45} -s 32 -e 0:20,32:5 a.DT1")
    expect succeed("list --by-stretch day") == """
      a.DT1: 160 traces of 40 samples
        traces 1-64
          samples 0-39: exact
        traces 65-160
          samples 0-31: within 20
          samples 32-39: within 5

      """
  })
}

test "a line isn't called exact because its first or last stretch is" with scenarios {
  with_survey(() => {
    dead = made_up.noise(32, 40, 0)
    write_file("a.DT1", made_up.line(dead + made_up.noise(32, 40, 3000) + dead))
    expect succeed("pack -o day -a 2500 -s 32 a.DT1").contains("errors are at most")
    expect stated_runs("day") == [(1, 32), (33, 64), (65, 96)]
  })
}

test "damage in a line's last stretch keeps its first from being listed" with scenarios {
  with_survey(() => {
    write_file("a.DT1", made_up.line(sand_then_salt(32, 32)) + [1, 2, 3])
    _ = succeed("pack -o day -a 2K -s 32 a.HD a.DT1")
    var archive = bytes_of("day")
    archive[archive.size - each(15, 60)] ^= 1
    write_file("day", archive)
    expect run_command(each("list day", "list --by-stretch day"))
      == CommandResult { ..refusal(1, "the archive is damaged"), stdout: "a.HD: 27 bytes, exact\n" }
  })
}

test "an allowance that only a faint stretch's loss would meet is refused" with scenarios {
  with_survey(() => {
    // A step in every other sample counts as a strong return.
    write_file("F.DT1", steps_then_faint_noise(depth => if depth % 2 == 0 { 256 } else { 0 }))
    expect_too_small("pack -o day -a 2000 -s 32 F.DT1")

    // As one stretch, the line has the strength of its first part, and the noise is rounded away.
    _ = succeed("pack -o day -a 2000 -s line F.DT1")
  })
}

test "traces that differ only by offsets don't let a faint part be rounded away" with scenarios {
  with_survey(() => {
    write_file("F.DT1", steps_then_faint_noise(_ => 256))
    expect_too_small("pack -o day -a 800 -s {each("32", "line")} F.DT1")
  })
}

test "an allowance that only a burst's or a drift's strength would meet is refused" with scenarios {
  (recorded, allowance) = each((burst_line, 500), (drift_line, 800))
  with_files([("a.DT1", recorded)], () => { expect_too_small("pack -o day -a {allowance} a.DT1") })
}

test "stretches add nothing to a file that's carried exactly" with scenarios {
  with_survey(() => {
    write_file("notes.txt", "Wadi floor, dry. Line 3 was walked twice.\n")
    expect succeed("pack -o day -a 500K --stretch {each("line", "32")} notes.txt")
      == "packed 42 bytes into 105\neverything is exact\n"
    expect succeed("list --by-stretch day") == "notes.txt: 42 bytes, exact\n"
  })
}

test "the search ends at a known size and errors for a line of two stretches" with scenarios {
  with_files([("L.DT1", two_stretches)], () => {
    expect succeed("pack -o day -a 1.5K -s 32 L.DT1") == """
      packed 13,440 bytes into 1,485
      errors are at most 28.91% of the strength at each depth
      slopes stored: 10, which cost 75 bits and saved 154

      """

    expect succeed("list --by-stretch day") == """
      L.DT1: 70 traces of 32 samples
        traces 1-32
          samples 0-31: within 370
        traces 33-70
          samples 0-31: within 4

      """
  })
}
