// These tests run the real main on a simulated machine.
import file_details
import io
import sim
import server/scenarios {
  CommandResult, check_all_or_nothing, check_concurrent, main_host, read_file, read_file_bytes,
  run_command, write_file,
}
import ./frames { FrameWriter }
import ./made_up
import ./records { Entry }
import ./end_to_end/helpers/archives {
  golden_line, strata1_archive, strata2_archive, strata3_archive,
}
import ./end_to_end/helpers/disturbing { Change, at_each_file_operation, make_change }
import ./end_to_end/helpers/machine {
  bytes_of, differs, expect_too_small, home_listing, line, notes, refusal, remove, succeed, taken,
  with_survey,
}
import ./end_to_end/helpers/printed { stated_by_trace, stated_errors, stated_runs, stated_share }

// Runs the scene on a simulated machine that has the real main and these files.
pub fn with_files(files: [(Str, [u8])], scene: fn()) {
  scenarios.run(main, autostart: false, files: files, scene)
}

test "with no options, everything comes back exactly" with scenarios {
  with_survey(() => {
    summary = succeed("pack -o day a.DT1 a.HD")
    expect summary.starts_with("packed 12,827 bytes into {bytes_of("day").size.with_commas()}\n")
    expect succeed("unpack day -o home") == ""
    expect bytes_of("home/a.DT1") == line()
    expect read_file("home/a.HD") == notes
  })
}

test "the errors that were asked for are stated and kept" with scenarios {
  with_survey(() => {
    _ = succeed("pack -o day --error 0:200,70:0 a.DT1 ./a.HD")
    expect succeed("list day") == """
      a.DT1: 40 traces of 96 samples
        samples 0-63: within 200
        samples 64-95: exact
      a.HD: 27 bytes, exact

      """

    expect succeed("list --by-stretch day") == """
      a.DT1: 40 traces of 96 samples
        traces 1-40
          samples 0-63: within 200
          samples 64-95: exact
      a.HD: 27 bytes, exact

      """

    _ = succeed("unpack day -o home")
    expect made_up.is_faithful(bytes_of("home/a.DT1"), line(), 96, [200, 200, 0])
  })
}

test "an allowance is nearly filled, and the deep returns get the smallest errors" with scenarios {
  with_survey(() => {
    allowance = each(2000, 2500, 3500)
    expect succeed("pack -o day -a {allowance} a.DT1 a.HD")
      .contains("% of the strength at each depth")
    size = bytes_of("day").size
    errors = stated_errors("day")
    expect size <= allowance
    if allowance == 2000 {
      // More is left here, since the faintest band comes next, and making it exact won't fit.
      _ = succeed("pack -o finer -e 0:{errors[0]},32:{errors[1]},64:0 a.DT1 a.HD")
      expect errors[2] == 1 and bytes_of("finer").size > allowance
    } else {
      expect 97 * allowance <= 100 * size
    }

    // The echoes halve every 12 samples.
    expect errors[0] > 4 * errors[1] and errors[1] >= 4 * errors[2]
    _ = succeed("unpack day -o home")
    expect made_up.is_faithful(bytes_of("home/a.DT1"), line(), 96, errors)
  })
}

test "an allowance that holds everything, to the byte, loses nothing" with scenarios {
  with_survey(() => {
    _ = succeed("pack -o exact a.DT1 a.HD")
    size = bytes_of("exact").size
    expect succeed("pack -o day -a {size} a.DT1 a.HD").contains("everything is exact")
    expect bytes_of("day") == bytes_of("exact")
    _ = succeed("pack -o day -a {size - 1} a.DT1 a.HD")
    expect bytes_of("day").size < size
  })
}

// Packs a.DT1 into the allowance that's asked for when half a kilobyte is refused.
fn pack_tightly() {
  result = run_command("pack -o day -a 0.5K a.DT1")
  expect result.exit_code == 1 and read_file_bytes("day") is none
  needed = result.stderr.replace(",", "").words().filter_map(word => word.to_int())[0]
  _ = succeed("pack -o day -a {needed} a.DT1")
}

// Each error should be about half of its band's typical sample, and no more than that whole.
fn expect_returns_kept() {
  traces = made_up.layers(40, 96, 1.5, halving: 12.0)
  for band, error in stated_errors("day") {
    expect error < traces.sum(trace => trace.chunk(band, 32).sum(x => Int(x).abs())) / (40 * 32)
  }
}

test "an allowance that's too small is refused, with one that would do" with scenarios {
  with_survey(() => {
    pack_tightly()
    expect_returns_kept()
  })
}

test "a glitch in a line's first trace doesn't cost it its deep returns" with scenarios {
  with_survey(() => {
    var traces = made_up.layers(40, 96, 1.5, halving: 12.0)
    traces[0] = made_up.noise(1, 96, 20_000)[0]
    write_file("a.DT1", made_up.line(traces))
    pack_tightly()
    expect_returns_kept()
  })
}

test "the search keeps to the operator's limits, even if they're looser than ours" with scenarios {
  with_survey(() => {
    _ = succeed("pack -o day -a 2500 -e 0:65535,64:0 a.DT1")
    expect stated_errors("day")[2] == 0 and bytes_of("day").size <= 2500
    expect run_command("pack -o day -a 2500 -e 1 a.DT1").exit_code == 1
    _ = succeed("pack -o day -a 0.5K -e 65535 a.DT1")
    expect bytes_of("day").size <= 500
  })
}

// Lines that differ in length and in strength, two of which end partway through a band.
fn uneven_lines() -> List<(Text, List<List<i16>>)> {
  [
    ("short.DT1", made_up.noise(20, 20, 40)),
    ("deep.DT1", made_up.layers(20, 150, 1.5, halving: 20.0)),
    ("middle.DT1", made_up.layers(30, 64, -0.5, halving: 9.0)),
  ]
}

fn with_uneven_day(scene: fn()) {
  with_survey(() => {
    for (name, traces) in uneven_lines() { write_file(name, made_up.line(traces)) }
    scene()
  })
}

// Packs and unpacks those lines, with another file among them, and returns what `pack` printed.
fn send_uneven_day(allowance: Int, options: Str = "") -> Text {
  summary = succeed("pack -o day -a {allowance}{options} short.DT1 a.HD deep.DT1 middle.DT1")
  expect bytes_of("day").size <= allowance

  _ = succeed("unpack day -o home")
  expect read_file("home/a.HD") == notes
  for (name, traces) in uneven_lines() {
    errors = stated_errors("day", name)
    expect made_up.is_faithful(bytes_of("home/{name}"), bytes_of(name), traces[0].size, errors)
  }

  summary
}

test "no error passes the share of its strength that's printed, and one comes close"
    with scenarios {
  with_uneven_day(() => {
    share = stated_share(send_uneven_day(each(3000, 3700, 4500, 5500)))
    var largest = 0.0
    for (name, traces) in uneven_lines() {
      for band, error in stated_errors("day", name) {
        strength = F64(made_up.plain_strength(traces, band)) / 32.0
        largest = max(largest, 100.0 * F64(error) / strength)
      }
    }

    // The share is rounded up to a hundredth, and the measured strength down by up to an eighth.
    expect 0.8 * (share - 0.01) < largest <= share <= 50.0
  })
}

test "lines of different lengths each keep to the limits of their own depths" with scenarios {
  with_uneven_day(() => {
    // The second zone begins below the short line's last sample, but inside the others' first band.
    option = " -e 0:90,25:40,60:300,140:0"
    _ = succeed("pack -o coarsest{option} short.DT1 a.HD deep.DT1 middle.DT1")
    expect stated_errors("coarsest", "short.DT1") == [90]
    expect stated_errors("coarsest", "middle.DT1") == [40, 40]
    expect stated_errors("coarsest", "deep.DT1") == [40, 40, 300, 300, 0]

    // So little room is left that the search has to press against the limits.
    _ = send_uneven_day(bytes_of("coarsest").size + each(0, 40, 400), option)
    for (name, _) in uneven_lines() {
      limits = stated_errors("coarsest", name)
      for band, error in stated_errors("day", name) { expect error <= limits[band] }
    }

    expect stated_errors("day", "deep.DT1")[0] == 40
  })
}

// Ground that's strong for `strong` traces, and then 30 times as faint.
fn sand_then_salt(strong: Size, faint: Size) -> List<List<i16>> {
  made_up.noise(strong, 40, 3000) + made_up.noise(faint, 40, 100)
}

test "faint ground keeps its returns, and the printed share holds in every stretch" with scenarios {
  with_survey(() => {
    traces = sand_then_salt(256, 70)
    write_file("a.DT1", made_up.line(traces))
    (option, length) = each(("", 256), (" -s 32", 32), (" --stretch 100", 100))
    share = stated_share(succeed("pack -o day -a 5K{option} a.DT1"))
    expect 4850 <= bytes_of("day").size <= 5000 and share <= 50.0

    stated = stated_by_trace("day")
    for (start, end) in made_up.plain_stretches(traces.size, length) {
      for band in 0..2 {
        allowed = share / 100.0 * F64(made_up.plain_strength(traces[start..end], band)) / 32.0
        for errors in stated[start..end] { expect 0.7 * allowed < F64(errors[band]) <= allowed }
      }
    }

    expect stated_errors("day")
      == [0, 1].map(band => stated.map(errors => errors[band]).max() else 0)
    _ = succeed("unpack day -o home")
    expect made_up.is_faithful_by_trace(bytes_of("home/a.DT1"), bytes_of("a.DT1"), 40, stated)
  })
}

test "a last stretch of under 32 traces joins the one before" with scenarios {
  with_survey(() => {
    (count, option, runs) = each(
      (287, "", [(1, 287)].list()),
      (288, "", [(1, 256), (257, 288)]),
      (288, " -s line", [(1, 288)]),
      (288, " -s 99999999999999999999999", [(1, 288)]),
    )

    write_file("a.DT1", made_up.line(sand_then_salt(256, count - 256)))
    _ = succeed("pack -o day -a 5K{option} a.DT1")
    expect stated_runs("day") == runs
  })
}

test "limits hold in every stretch, and neighbors with the same errors share a heading"
    with scenarios {
  with_survey(() => {
    write_file("a.DT1", made_up.line(made_up.noise(64, 40, 0) + made_up.noise(96, 40, 3000)))

    // That leaves room for one change of errors, and little else.
    _ = succeed("pack -o limits -e 0:20,32:5 a.DT1")
    _ = succeed("pack -o day -a {bytes_of("limits").size + 45} -s 32 -e 0:20,32:5 a.DT1")
    expect succeed("list --by-stretch day") == """
      a.DT1: 160 traces of 40 samples
        traces 1-64
          samples 0-39: exact
        traces 65-160
          samples 0-31: within 20
          samples 32-39: within 5

      """
  })
}

test "a line isn't called exact because its first or last stretch is" with scenarios {
  with_survey(() => {
    dead = made_up.noise(32, 40, 0)
    write_file("a.DT1", made_up.line(dead + made_up.noise(32, 40, 3000) + dead))
    expect succeed("pack -o day -a 2500 -s 32 a.DT1").contains("errors are at most")
    expect stated_runs("day") == [(1, 32), (33, 64), (65, 96)]
  })
}

test "damage in a line's last stretch keeps its first from being listed" with scenarios {
  with_survey(() => {
    write_file("a.DT1", made_up.line(sand_then_salt(32, 32)) + [1, 2, 3])
    _ = succeed("pack -o day -a 2K -s 32 a.HD a.DT1")
    var archive = bytes_of("day")
    archive[archive.size - each(15, 60)] ^= 1
    write_file("day", archive)
    expect run_command(each("list day", "list --by-stretch day"))
      == CommandResult { ..refusal(1, "the archive is damaged"), stdout: "a.HD: 27 bytes, exact\n" }
  })
}

// Two stretches of 32 traces that each differ from the one before by `step`, which is given a
// depth, and then one stretch of faint noise.
fn steps_then_faint_noise(step: fn(Size) -> Int) -> List<u8> {
  var traces = List.filled_by(64, number => List.filled_by(128, depth => {
    i16(0x3061 + step(depth) * number)
  }))

  for trace in made_up.noise(32, 128, 32) { traces.push(trace.map(sample => sample + 0x6f50)) }
  made_up.line(traces)
}

test "an allowance that only a faint stretch's loss would meet is refused" with scenarios {
  with_survey(() => {
    // A step in every other sample counts as a strong return.
    write_file("F.DT1", steps_then_faint_noise(depth => if depth % 2 == 0 { 256 } else { 0 }))
    expect_too_small("pack -o day -a 2000 -s 32 F.DT1")

    // As one stretch, the line has the strength of its first part, and the noise is rounded away.
    _ = succeed("pack -o day -a 2000 -s line F.DT1")
  })
}

test "traces that differ only by offsets don't let a faint part be rounded away" with scenarios {
  with_survey(() => {
    write_file("F.DT1", steps_then_faint_noise(_ => 256))
    expect_too_small("pack -o day -a 800 -s {each("32", "line")} F.DT1")
  })
}

// Two faint traces, a burst and a dead trace.
const burst_line: [u8] = embed "golden/burst.DT1"

// Twelve faint traces, each 1,024 above the one before.
const drift_line: [u8] = embed "golden/drift.DT1"

test "an allowance that only a burst's or a drift's strength would meet is refused" with scenarios {
  (recorded, allowance) = each((burst_line, 500), (drift_line, 800))
  with_files([("a.DT1", recorded)], () => { expect_too_small("pack -o day -a {allowance} a.DT1") })
}

test "a stretch has to be 32 or more, and needs an allowance" with scenarios {
  with_survey(() => {
    (options, named) = each(
      ("-a 500K --stretch 31", "32"),
      ("-a 500K -s {each("0", "-64", "64.5", "1K", "+64", "Line")}", "32"),
      ("-a 500K --stretch=", "32"),
      ("-e 5 --stretch 64", "--allowance"),
      ("-s line", "--allowance"),
    )

    result = run_command("pack -o day {options} a.HD")
    expect result.exit_code == 2 and result.stdout == "" and result.stderr.contains(named)
    expect read_file_bytes("day") is none
  })
}

test "stretches add nothing to a file that's carried exactly" with scenarios {
  with_survey(() => {
    write_file("notes.txt", "Wadi floor, dry. Line 3 was walked twice.\n")
    expect succeed("pack -o day -a 500K --stretch {each("line", "32")} notes.txt")
      == "packed 42 bytes into 105\neverything is exact\n"
    expect succeed("list --by-stretch day") == "notes.txt: 42 bytes, exact\n"
  })
}

test "no recording is overwritten" with scenarios {
  with_survey(() => {
    expect run_command("pack -o a.DT1 a.HD")
      == refusal(2, "a.DT1 exists and isn't an archive, so it wasn't replaced")
    _ = succeed("pack -o day -e 99 a.DT1")
    _ = succeed("pack -o day -e 50 a.DT1")
    expect run_command("pack -o day ./day")
      == refusal(2, "day is both the archive and a file to put in it")
    expect run_command("unpack day -o .")
      == refusal(2, "a.DT1 is already in that folder, so it wasn't replaced")
    expect bytes_of("a.DT1") == line()
  })
}

test "notes that begin like an archive aren't overwritten" with scenarios {
  with_survey(() => {
    write_file("layers.txt", "strata1\nsand, to 2 m\n")
    expect run_command("pack -o layers.txt a.DT1")
      == refusal(2, "layers.txt exists and isn't an archive, so it wasn't replaced")
    expect read_file("layers.txt") == "strata1\nsand, to 2 m\n"
  })
}

test "pack refuses a repeated name, a missing file, a folder and unclear limits" with scenarios {
  with_survey(() => {
    write_file("b/A.hd", "")
    expect run_command("pack -o day a.HD b/A.hd") == refusal(2, "two of the files are named A.hd")
    write_file("notes.txt", "Wadi floor, dry. Line 3 was walked twice.\n")
    write_file("grid2/NOTES.TXT", "Second grid.\n")
    expect run_command("pack -o day notes.txt grid2/NOTES.TXT")
      == refusal(2, "two of the files are named NOTES.TXT")
    expect run_command("pack -o day c.DT1") == refusal(2, "c.DT1: no such file or folder")
    expect run_command("pack -o day b") == refusal(2, "b: it's a folder")
    expect run_command("pack -o day -e 5:1 a.DT1").exit_code == 2
    expect read_file_bytes("day") is none
  })
}

fn warning(name: Str, number: Int) -> Text {
  "strata: {name}: bad header at trace {number}, kept exactly\n"
}

test "zeros that a power cut left in a line don't stop the day" with scenarios {
  with_survey(() => {
    (number, count) = each((11, 1), (41, 4))
    var recorded = line()
    recorded.grow_to(320 * (number - 1 + count), 0)
    recorded[320 * (number - 1)..][..320 * count].fill(0)
    write_file("day/a.DT1", recorded)

    result = run_command("pack -o sent -a 3K day/a.DT1 a.HD")
    expect result.exit_code == 0 and result.stderr == warning("a.DT1", number)
    expect succeed("list sent").starts_with("a.DT1: {recorded.size / 320} traces of 96 samples\n")
    _ = succeed("unpack sent -o home")
    expect made_up.is_faithful(bytes_of("home/a.DT1"), recorded, 96, stated_errors("sent"))
  })
}

test "a line whose first header is bad is carried like any other file" with scenarios {
  with_survey(() => {
    text = "This line was never recorded: the battery failed at the first flag.\n".repeat(3)
    for name in ["B.DT1", "B.TXT"] { write_file(name, text) }
    expect run_command("pack -o day -e 9 B.DT1") == CommandResult {
      exit_code: 0,
      stdout: "packed 204 bytes into 167\neverything is exact\n",
      stderr: warning("B.DT1", 1),
    }

    expect succeed("list day") == "B.DT1: 204 bytes, exact\n"
    _ = succeed("unpack day -o home")
    expect read_file("home/B.DT1") == text
    expect succeed("pack -o day -e 9 B.TXT").starts_with("packed 204 bytes into 167\n")
  })
}

test "each file's first bad header is named, even if the allowance is too small" with scenarios {
  with_survey(() => {
    trace = concat([made_up.header(0, 8), "a1b2c3d4e5f6g7h8"])
    zeros = List.filled(trace.size, u8(0))
    write_file("C.DT1", concat([trace, trace, zeros, trace]))
    write_file("D.DT1", concat([trace, zeros, trace, zeros]))

    // These end in a piece that's unfinished, which is nothing to report.
    write_file("E.DT1", concat([trace, zeros[1..]]))
    write_file("F.DT1", zeros[..127])

    result = run_command("pack -o day -a 10 C.DT1 a.DT1 D.DT1 E.DT1 F.DT1")
    warnings = warning("C.DT1", 3) + warning("D.DT1", 2)
    expect result.exit_code == 1 and result.stdout == "" and read_file_bytes("day") is none
    expect result.stderr.starts_with("{warnings}strata: the allowance is too small")
  })
}

test "an allowance in bits is refused" with scenarios {
  with_survey(() => {
    write_file("notes.txt", "Wadi floor, dry. Line 3 was walked twice.\n")
    result = run_command("pack -o day -a 4Mb notes.txt")
    expect result.exit_code == 2 and result.stdout == "" and result.stderr.contains("in bytes")
    expect read_file_bytes("day") is none
    expect succeed("pack -o day -a 4MB notes.txt")
      == "packed 42 bytes into 105\neverything is exact\n"
  })
}

test "an allowance is never read as more bytes than its unit might mean" (count: u16) {
  units = [("", 1), ("K", 1000), ("k", 1000), ("M", 1_000_000), ("Ki", 1024), ("Mi", 1 << 20)]
  gap = each("", " ")
  for (unit, factor) in units {
    size = "{count}{gap}{unit}"
    expect Allowance.read("{size}B")?.bytes == Int(count) * factor
    expect Allowance.read("{size}b") is none
    expect Allowance.read("{size}bit") is none
  }
}

test "an option that's given twice is refused, in either spelling" with scenarios {
  with_survey(() => {
    _ = succeed("pack -o sent a.HD")
    result = run_command(
      each(
        "pack -o day -a 500K -a 2M a.DT1",
        "pack -o day -a 500K --allowance 500K a.DT1",
        "pack -o day -e 0:200,384:2 -e 50 a.DT1",
        "pack -o day --error=1 a.DT1 -e1",
        "pack -o day -a 500K -s 64 --stretch line a.HD",
        "pack -o day --out other a.DT1",
        "unpack sent --out day -o other",
        "unpack sent --resume --resume -o day",
        "list --by-stretch --by-stretch sent",
      )
    )

    expect result.exit_code == 2 and result.stdout == "" and result.stderr.contains("twice")
    for name in ["day", "other", "day/a.HD", "other/a.HD"] { expect read_file_bytes(name) is none }
  })
}

// The options come from the help, so one that's added later is tried too.
test "every option of every command is taken once, and refused twice" with scenarios {
  with_survey(() => {
    _ = succeed("pack -o sent a.HD")
    command = each("pack a.HD", "list sent", "unpack sent")
    options = succeed("{command} --help").lines().filter_map(row => {
      option = (try row.cut_text("--").1).cut_text("  ").0
      (name, value) = option.cut(' ')
      if name == "help" { return none }

      // This will do for a file, a folder, a size, an error or a length.
      ("--{name}", if value is none { "--{name}" } else { "--{name} 999" })
    })

    once = "{command} {options.map(option => option.1).join(" ")}"
    expect not options.is_empty()
    for (name, again) in options {
      expect run_command("{once} {again}") == refusal(2, "{name} was given twice (see --help)")
    }

    _ = succeed(once)
  })
}

test "a file that's named like an option isn't a repeat of it" with scenarios {
  with_survey(() => {
    _ = succeed("pack -o ./--by-stretch a.HD")
    expect succeed("list --by-stretch -- --by-stretch") == "a.HD: 27 bytes, exact\n"
  })
}

test "names that differ only in capitals are refused, in any alphabet" with scenarios {
  with_survey(() => {
    (first, second) = each(("Écran.HD", "écran.HD"), ("ВАДИ.HD", "вади.HD"), ("ΟΔΟΣ", "οδος"))
    for name in [first, second, "ecran.HD"] { write_file(name, notes) }
    expect run_command("pack -o day {first} {second}")
      == refusal(2, "two of the files are named {second}")
    _ = succeed("pack -o day {first} ecran.HD")
  })
}

test "a damaged archive gives only the files before the damage" with scenarios {
  with_survey(() => {
    _ = succeed("pack -o day a.HD a.DT1")
    var archive = bytes_of("day")
    write_file("short", archive[..archive.size / 2])
    archive[archive.size / 2] ^= 1
    write_file("day", archive)
    expect run_command("unpack day -o home") == refusal(1, "the archive is damaged")
    expect read_file("home/a.HD") == notes and read_file_bytes("home/a.DT1") is none
    list = each("list", "list --by-stretch")
    expect run_command("{list} short") == CommandResult {
      ..refusal(1, "the archive is cut short"),
      stdout: "a.HD: 27 bytes, exact\n",
    }

    expect run_command("{list} a.HD") == refusal(1, "it isn't a strata archive")
  })
}

test "whatever fails, the archive is the old one or the new one" with scenarios {
  with_survey(() => {
    _ = succeed("pack -o day a.HD")
    check_all_or_nothing("pack -o day -e 99 a.DT1", reads: ["list day"])
  })
}

data Packed { result: CommandResult, archive: List<u8> }

// A small day, and an earlier archive for it to replace.
fn write_small_day() {
  for name in ["a.DT1", "a.HD"] { remove(name) }
  write_file("a.DT1", made_up.line(made_up.noise(4, 8, 900)))
  write_file("a.HD", notes)
  write_file("day", strata1_archive)
}

test "whenever an input changes, and however, pack names it and saves nothing" with scenarios {
  set_time_limit(120s)
  with_survey(() => {
    change = each(Change.all)
    name = each("a.DT1", "a.HD")

    // The first allowance takes a search, and the second is too small.
    (options, exit_code) = each(("", 0), (" -e 5", 0), (" -a 279 -s 32", 0), (" -a 10", 1))
    var runs = List<Packed>()
    last_result = at_each_file_operation(
      "pack -o day{options} a.DT1 a.HD",
      prepare: write_small_day,
      disturb: _ => make_change(change, name),
      judge: result => runs.push(Packed { result, archive: bytes_of("day") }),
    )

    undisturbed = Packed { result: last_result, archive: bytes_of("day") }
    expect undisturbed.result.exit_code == exit_code

    // Only a change before the first look, or after the last, gets by.
    refused = Packed {
      result: refusal(2, "{name}: it has changed since it was read"),
      archive: strata1_archive,
    }

    expect runs.has(refused)
    first = runs.find(refused) else panic("it has one")
    end = first + runs.count(packed => packed == refused)
    expect runs[..first].all(packed => packed == runs[0])
    expect runs[end..].all(packed => packed == undisturbed)

    // Those are the operations that it takes to look at both files, and to save the archive.
    expect first <= 6 and runs.size - end <= 11
  })
}

test "two runs that unpack the same name don't replace each other's file" with scenarios {
  with_survey(() => {
    _ = succeed("pack -o fine -e 1 a.DT1")
    _ = succeed("pack -o coarse -e 99 a.DT1")
    check_concurrent("unpack fine -o home", "unpack coarse -o home")
  })
}

// Another program, such as a copy from the radar's card, knows nothing of our lock.
test "a recording that arrives during an unpacking isn't overwritten" with scenarios {
  with_survey(() => {
    _ = succeed("pack -o day a.HD")
    _ = at_each_file_operation(
      "unpack day -o home",
      prepare: () => remove("home"),
      disturb: _ => write_file("home/a.HD", "a new recording"),
      judge: _ => { expect read_file("home/a.HD") == "a new recording" },
    )

    expect read_file("home/a.HD") == notes
  })
}

test "a day that arrived damaged is picked up where it stopped" with scenarios {
  with_survey(() => {
    _ = succeed("pack -o day a.HD a.DT1")
    write_file("short", bytes_of("day")[..1000])
    expect run_command("unpack --resume short -o home")
      == CommandResult { ..refusal(1, "the archive is cut short"), stdout: "a.HD: restored\n" }
    expect run_command("unpack day -o home") == taken("a.HD")
    expect succeed("unpack --resume day -o home") == "a.HD: already here\na.DT1: restored\n"
    expect bytes_of("home/a.DT1") == line() and read_file("home/a.HD") == notes

    before = home_listing()
    expect succeed("unpack --resume day -o home") == "a.HD: already here\na.DT1: already here\n"
    expect home_listing() == before
  })
}

// Returns each file's name and text.
fn pack_day_of_notes() -> List<(Text, Text)> {
  day: List<(Text, Text)> = [
    ("LINE00.HD", "NUMBER OF TRACES   = 2000\nNUMBER OF PTS/TRC  = 512\n"),
    ("notes.txt", "Wadi floor, dry. Line 3 was walked twice.\n"),
    ("LINE00.GPS", "57.3000,22.9000\n57.3008,22.9004\n"),
    ("blank.txt", ""),
  ]

  for (name, text) in day { write_file(name, text) }
  expect succeed("pack -o day LINE00.HD notes.txt LINE00.GPS blank.txt")
    == "packed 125 bytes into 280\neverything is exact\n"
  day
}

test "each file is restored, finished or passed over, and others are left alone" with scenarios {
  with_survey(() => {
    day = pack_day_of_notes()
    write_file("home/LINE00.HD", day[0].1)
    write_file("home/notes.txt", "Wadi floor, dry.")
    write_file("home/blank.txt", "")
    write_file("home/other.txt", "Not from this day.\n")
    expect run_command("unpack day -o home") == taken("LINE00.HD")
    expect succeed("unpack --resume day -o home") == """
      LINE00.HD: already here
      notes.txt: finished
      LINE00.GPS: restored
      blank.txt: already here

      """

    expect succeed("unpack --resume day -o home")
      == day.map(((name, _)) => "{name}: already here\n").join("")
    for (name, text) in day { expect read_file("home/{name}") == text }
    expect read_file("home/other.txt") == "Not from this day.\n" and home_listing().size == 5
    expect succeed("unpack --resume day -o fresh")
      == day.map(((name, _)) => "{name}: restored\n").join("")

    write_file("stick/LINE00.HD", "")
    write_file("stick/notes.txt", "{day[1].1}Line 4 too.\n")
    expect run_command("unpack day -o stick") == taken("LINE00.HD")
    expect run_command("unpack --resume day -o stick")
      == CommandResult { ..taken("notes.txt"), stdout: "LINE00.HD: finished\n" }
    expect run_command("unpack --resume notes.txt -o home")
      == refusal(1, "it isn't a strata archive")
  })
}

test "a file of the full size that holds something else isn't already here" with scenarios {
  with_survey(() => {
    day = pack_day_of_notes()
    write_file("home/LINE00.HD", day[0].1)
    write_file("home/LINE00.GPS", "57.3000,22.9000\n57.3008,22.90041")
    for outcome in ["restored", "already here"] {
      stdout = "LINE00.HD: already here\nnotes.txt: {outcome}\n"
      expect run_command("unpack --resume day -o home")
        == CommandResult { ..differs("LINE00.GPS"), stdout }
    }

    write_file("zeros/LINE00.HD", [u8(0); 51])
    expect run_command("unpack --resume day -o zeros") == differs("LINE00.HD")

    for (name, text) in day { write_file("good/{name}", text) }
    write_file("good/notes.txt", day[1].1.trim_end())
    expect succeed("unpack --resume day -o good") == """
      LINE00.HD: already here
      notes.txt: finished
      LINE00.GPS: already here
      blank.txt: already here

      """
  })
}

test "a coarser packing of the same day isn't already here" with scenarios {
  with_survey(() => {
    _ = succeed("pack -o coarse -a 2500 a.DT1")
    _ = succeed("pack -o exact a.DT1")
    _ = succeed("unpack coarse -o home")
    expect run_command("unpack --resume exact -o home") == differs("a.DT1")
  })
}

// What may have become of a restored file.
type Mishap = untouched | bit_flipped(u16) | zeroed_from(u16) | cut_to(u16) | longer

fn after_mishap(take bytes: List<u8>, mishap: Mishap) -> List<u8> {
  size = bytes.size
  match mishap {
    :untouched => {}
    :bit_flipped(back) => bytes[size - 1 - back % size] ^= 1
    :zeroed_from(at) => bytes[at % size..].fill(0)
    :cut_to(kept) => bytes.truncate(kept % size)
    :longer => bytes.push(0)
  }

  bytes
}

// This is about the harm, and doesn't know how a file is judged.
test "resuming succeeds just when it can leave what a plain unpacking would" (
  mishaps: [Mishap; 2],
  error: u8,
) with scenarios {
  with_survey(() => {
    names = ["a.HD", "a.DT1"]
    write_file("a.DT1", made_up.line(made_up.noise(5, 40, 900)) + [1, 2, 3])
    _ = succeed("pack -o day -e {error} a.HD a.DT1")
    _ = succeed("unpack day -o plain")
    found = List.filled_by(2, at => after_mishap(bytes_of("plain/{names[at]}"), mishaps[at]))
    for at, name in names { write_file("home/{name}", found[at]) }

    result = run_command("unpack --resume day -o home")
    var is_refused = false
    for at, name in names {
      restored = bytes_of("plain/{name}")
      if not is_refused and not restored.starts_with(found[at]) {
        expect result.stderr.starts_with("strata: {name} ")
        is_refused = true
      }

      expect bytes_of("home/{name}") == if is_refused { found[at] } else { restored }
    }

    expect result.exit_code == if is_refused { 2 } else { 0 }
    expect home_listing().size == 2
  })
}

test "finding out whether a file is already here writes nothing" with scenarios {
  with_survey(() => {
    _ = succeed("pack -o day a.DT1")
    (mishap, exit_code) = each((Mishap.untouched, 0), (Mishap.bit_flipped(0), 2))
    write_file("home/a.DT1", after_mishap(line(), mishap))
    before = home_listing()
    main_host().edit_disk(disk => { disk.free_bytes = 0 })
    main_host().run_function(() => file_details.chmod("home", 0o500))
    result = run_command("unpack --resume day -o home")
    expect result.exit_code == exit_code and home_listing() == before
    if exit_code == 2 { expect result == differs("a.DT1") }
  })
}

test "a shorter recording of the same name isn't overwritten" with scenarios {
  with_survey(() => {
    _ = succeed("pack -o day -e 99 a.DT1")

    // Another day's line, and this one's exact start, which the archive only has rounded.
    recorded = each(made_up.line(made_up.noise(9, 96, 500)), copy line()[..5000])
    write_file("home/a.DT1", recorded)
    expect run_command("unpack --resume day -o home") == taken("a.DT1")
    expect bytes_of("home/a.DT1") == recorded and home_listing().size == 1
  })
}

test "a damaged archive leaves a shorter file as it was" with scenarios {
  with_survey(() => {
    _ = succeed("pack -o day a.DT1")
    var archive = bytes_of("day")
    archive[archive.size - 20] ^= 1
    write_file("day", archive)
    write_file("home/a.DT1", line()[..5000])
    before = home_listing()
    expect run_command("unpack --resume day -o home") == refusal(1, "the archive is damaged")
    expect home_listing() == before
  })
}

test "damage is refused even in a file that's already here" with scenarios {
  with_survey(() => {
    _ = succeed("pack -o day a.HD a.DT1")
    var archive = bytes_of("day")
    archive[archive.size / 2] ^= 1
    write_file("day", archive)
    if each(false, true) { write_file("a.DT1", line().reversed()) }
    expect run_command("unpack --resume day -o .")
      == CommandResult { ..refusal(1, "the archive is damaged"), stdout: "a.HD: already here\n" }
  })
}

test "resuming leaves the recording that a rounded line was made from" with scenarios {
  with_survey(() => {
    _ = succeed("pack -o day -e 99 a.DT1")
    expect run_command("unpack --resume day -o .") == differs("a.DT1")
    expect bytes_of("a.DT1") == line()
  })
}

test "resuming stops at a longer file, a folder or a link" with scenarios {
  with_survey(() => {
    write_file("b.HD", notes)
    _ = succeed("pack -o day a.HD a.DT1 b.HD")
    write_file("home/right", line())
    main_host().run_function(() => match each("longer", "folder", "link", "broken link") {
      "longer" => io.save("home/a.DT1", line() + [0])
      "folder" => io.make_folders("home/a.DT1")
      "link" => file_details.make_symlink("right", "home/a.DT1")
      else => file_details.make_symlink("nothing", "home/a.DT1")
    })

    before = read_file_bytes("home/a.DT1")
    expect run_command("unpack --resume day -o home")
      == CommandResult { ..taken("a.DT1"), stdout: "a.HD: restored\n" }
    expect read_file("home/a.HD") == notes and read_file_bytes("home/a.DT1") == before
    expect read_file("home/b.HD") is none
  })
}

test "resuming prints a name as list does, and has no short form" with scenarios {
  with_survey(() => {
    write_file("a\u{1b}b", "")
    _ = succeed("pack -o day a\u{1b}b")
    name = succeed("list day").trim_suffix(": 0 bytes, exact\n")
    expect not name.has(0x1b) and succeed("unpack --resume day -o home") == "{name}: restored\n"
    expect run_command("unpack -r day -o home").exit_code == 2
  })
}

test "a name that comes twice in an archive doesn't pass for itself" with scenarios {
  with_survey(() => {
    var archive = List<u8>()
    var writer = FrameWriter.start(bytes => archive.extend(bytes))
    entry = Entry { name: "twice", size: 0, line: none, errors: [] }
    for _ in 0..2 { writer.write(entry.encode(), bytes => archive.extend(bytes)) }
    writer.finish(bytes => archive.extend(bytes))
    write_file("day", archive)
    expect run_command("unpack --resume day -o home")
      == CommandResult { ..taken("twice"), stdout: "twice: restored\n" }
  })
}

test "two runs that resume take turns" with scenarios {
  with_survey(() => {
    write_file("b.HD", "Another day's notes, which are longer.\n")
    _ = succeed("pack -o day a.HD b.HD")
    write_file("home/a.HD", notes[..9])
    check_concurrent("unpack --resume day -o home", "unpack --resume day -o home")
  })
}

fn leave_only_short_notes() {
  remove("home")
  write_file("home/a.HD", notes[..9])
}

test "a recording that arrives over a short file isn't overwritten" with scenarios {
  with_survey(() => {
    _ = succeed("pack -o day a.HD")

    // It has the short file's size, so that can't give it away.
    _ = at_each_file_operation(
      "unpack --resume day -o home",
      prepare: leave_only_short_notes,
      disturb: _ => write_file("home/a.HD", "recording"),
      judge: _ => { expect read_file("home/a.HD") == "recording" },
    )

    expect read_file("home/a.HD") == notes
  })
}

test "a file that changes while it's compared isn't already here" with scenarios {
  with_survey(() => {
    _ = succeed("pack -o day a.HD")
    change = each(Change.all)
    var passed = List<Bool>()
    _ = at_each_file_operation(
      "unpack --resume day -o .",
      prepare: () => {
        remove("a.HD")
        write_file("a.HD", notes)
      },
      disturb: _ => make_change(change, "a.HD"),
      judge: result => passed.push(result.stdout.contains("already here")),
    )

    // The last operation looks for the archive's end, once the file is done.
    expect passed.find(true) == passed.size - 1
  })
}

fn expect_resumed() {
  _ = succeed("unpack --resume day -o home")
  expect read_file("home/a.HD") == notes and read_file("home/b.HD") == notes
}

test "a resuming that's killed at any point can be resumed" with scenarios {
  with_survey(() => {
    write_file("b.HD", notes)
    _ = succeed("pack -o day a.HD b.HD")
    _ = at_each_file_operation(
      "unpack --resume day -o home",
      prepare: leave_only_short_notes,
      disturb: process => sim.kill(process),
      judge: _ => expect_resumed(),
    )

    expect_resumed()
  })
}

test "a strata1 archive is still read" with scenarios {
  with_files([("old", strata1_archive)], () => {
    _ = succeed("unpack old -o home")

    // The first format rounded the trace before an unfinished one too, so they're judged apart.
    restored = bytes_of("home/line.DT1")
    end = 64 * (128 + 2 * 80)
    expect made_up.is_faithful(restored[..end], golden_line[..end], 80, [60, 8, 0])
    expect restored[end..] == golden_line[end..]

    _ = succeed("pack -o old home/line.DT1")
  })
}

test "a strata2 archive with spoiled pieces and a burst is still read" with scenarios {
  var recorded = copy golden_line
  recorded[20 * 288..21 * 288].fill(0)
  for i in 0..160 { recorded[40 * 288 + 128 + i] = u8(i * i % 251) }
  with_files([("sent", strata2_archive)], () => {
    _ = succeed("unpack sent -o home")
    expect made_up.is_faithful(bytes_of("home/line.DT1"), recorded, 80, [60, 8, 0])
  })
}

test "a line in a strata1 or strata2 archive is listed as one stretch" with scenarios {
  archive = each(strata1_archive, strata2_archive)
  with_files([("sent", archive)], () => {
    expect succeed("list --by-stretch sent") == """
      line.DT1: 64 traces of 80 samples
        traces 1-64
          samples 0-31: within 60
          samples 32-63: within 8
          samples 64-79: exact

      """
  })
}

test "a strata3 archive whose errors change is still read" with scenarios {
  with_files([("sent", strata3_archive)], () => {
    stated = stated_by_trace("sent")
    expect stated
      == List.filled(32, [u16(7), 97, 97].list()) + List.filled(32, [u16(6), 126, 87].list())
    _ = succeed("unpack sent -o home")
    expect made_up.is_faithful_by_trace(bytes_of("home/line.DT1"), golden_line, 80, stated)
  })
}

test "an archive of any format can be resumed" with scenarios {
  archive = each(strata1_archive, strata2_archive, strata3_archive)
  with_files([("sent", archive)], () => {
    _ = succeed("unpack sent -o plain")
    whole = bytes_of("plain/line.DT1")
    write_file("home/line.DT1", whole[..each(0, 5000, whole.size - 1)])
    expect succeed("unpack --resume sent -o home") == "line.DT1: finished\n"
    expect succeed("unpack --resume sent -o home") == "line.DT1: already here\n"
    expect bytes_of("home/line.DT1") == whole
  })
}

// Three noisy traces of 128 samples.
const three_traces: [u8] = embed "golden/three_traces.DT1"

// Seventy traces of 32 samples, which are strong at first and then faint.
const two_stretches: [u8] = embed "golden/two_stretches.DT1"

test "a rounded line is listed by band, and replaces no recording at either end" with scenarios {
  with_files([("Z.DT1", three_traces)], () => {
    expect succeed("pack -o day -e 0:20,40:3,96:0 Z.DT1") == "packed 1,152 bytes into 800\n"
    expect succeed("list day") == """
      Z.DT1: 3 traces of 128 samples
        samples 0-31: within 20
        samples 32-95: within 3
        samples 96-127: exact

      """

    write_file("home/Z.DT1", "Another day's line.\n")
    expect run_command("unpack --resume day -o home") == taken("Z.DT1")
    expect run_command("pack -o Z.DT1 day")
      == refusal(2, "Z.DT1 exists and isn't an archive, so it wasn't replaced")
  })
}

test "the search ends at a known size and share for a line of one stretch" with scenarios {
  with_files([("Z.DT1", three_traces)], () => {
    expect succeed("pack -o day -a 580 Z.DT1") == """
      packed 1,152 bytes into 576
      errors are at most 3.33% of the strength at each depth

      """
  })
}

test "the search ends at a known size and errors for a line of two stretches" with scenarios {
  with_files([("L.DT1", two_stretches)], () => {
    expect succeed("pack -o day -a 1.5K -s 32 L.DT1") == """
      packed 13,440 bytes into 1,485
      errors are at most 28.91% of the strength at each depth
      slopes stored: 10, which cost 75 bits and saved 154

      """

    expect succeed("list --by-stretch day") == """
      L.DT1: 70 traces of 32 samples
        traces 1-32
          samples 0-31: within 370
        traces 33-70
          samples 0-31: within 4

      """
  })
}

test "damage is reported even in a file whose name is taken" with scenarios {
  with_survey(() => {
    _ = succeed("pack -o day a.DT1")
    write_file("short", bytes_of("day")[..1000])
    write_file("home/a.DT1", line() + [0])
    expect run_command("{each("unpack", "unpack --resume")} short -o home")
      == refusal(1, "the archive is cut short")
  })
}
