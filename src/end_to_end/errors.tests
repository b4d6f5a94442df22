// The errors that `pack` chooses, with and without an allowance.
import server/scenarios { read_file, read_file_bytes, run_command, write_file }
import /src/made_up
import /src/main { with_files }
import ./helpers/machine { bytes_of, line, notes, refusal, succeed, taken, with_survey }
import ./helpers/printed { stated_errors, stated_share }

// Packs a.DT1 into the allowance that's asked for when half a kilobyte is refused.
fn pack_tightly() {
  result = run_command("pack -o day -a 0.5K a.DT1")
  expect result.exit_code == 1 and read_file_bytes("day") is none
  needed = result.stderr.replace(",", "").words().filter_map(word => word.to_int())[0]
  _ = succeed("pack -o day -a {needed} a.DT1")
}

// Each error should be about half of its band's typical sample, and no more than that whole.
fn expect_returns_kept() {
  traces = made_up.layers(40, 96, 1.5, halving: 12.0)
  for band, error in stated_errors("day") {
    expect error < traces.sum(trace => trace.chunk(band, 32).sum(x => Int(x).abs())) / (40 * 32)
  }
}

// Lines that differ in length and in strength, two of which end partway through a band.
fn uneven_lines() -> List<(Text, List<List<i16>>)> {
  [
    ("short.DT1", made_up.noise(20, 20, 40)),
    ("deep.DT1", made_up.layers(20, 150, 1.5, halving: 20.0)),
    ("middle.DT1", made_up.layers(30, 64, -0.5, halving: 9.0)),
  ]
}

fn with_uneven_day(scene: fn()) {
  with_survey(() => {
    for (name, traces) in uneven_lines() { write_file(name, made_up.line(traces)) }
    scene()
  })
}

// Packs and unpacks those lines, with another file among them, and returns what `pack` printed.
fn send_uneven_day(allowance: Int, options: Str = "") -> Text {
  summary = succeed("pack -o day -a {allowance}{options} short.DT1 a.HD deep.DT1 middle.DT1")
  expect bytes_of("day").size <= allowance

  _ = succeed("unpack day -o home")
  expect read_file("home/a.HD") == notes
  for (name, traces) in uneven_lines() {
    errors = stated_errors("day", name)
    expect made_up.is_faithful(bytes_of("home/{name}"), bytes_of(name), traces[0].size, errors)
  }

  summary
}

// Three noisy traces of 128 samples.
const three_traces: [u8] = embed "../golden/three_traces.DT1"

test "with no options, everything comes back exactly" with scenarios {
  with_survey(() => {
    summary = succeed("pack -o day a.DT1 a.HD")
    expect summary.starts_with("packed 12,827 bytes into {bytes_of("day").size.with_commas()}\n")
    expect succeed("unpack day -o home") == ""
    expect bytes_of("home/a.DT1") == line()
    expect read_file("home/a.HD") == notes
  })
}

test "the errors that were asked for are stated and kept" with scenarios {
  with_survey(() => {
    _ = succeed("pack -o day --error 0:200,70:0 a.DT1 ./a.HD")
    expect succeed("list day") == """
      a.DT1: 40 traces of 96 samples
        samples 0-63: within 200
        samples 64-95: exact
      a.HD: 27 bytes, exact

      """

    expect succeed("list --by-stretch day") == """
      a.DT1: 40 traces of 96 samples
        traces 1-40
          samples 0-63: within 200
          samples 64-95: exact
      a.HD: 27 bytes, exact

      """

    _ = succeed("unpack day -o home")
    expect made_up.is_faithful(bytes_of("home/a.DT1"), line(), 96, [200, 200, 0])
  })
}

test "a rounded line is listed by band, and replaces no recording at either end" with scenarios {
  with_files([("Z.DT1", three_traces)], () => {
    expect succeed("pack -o day -e 0:20,40:3,96:0 Z.DT1") == "packed 1,152 bytes into 800\n"
    expect succeed("list day") == """
      Z.DT1: 3 traces of 128 samples
        samples 0-31: within 20
        samples 32-95: within 3
        samples 96-127: exact

      """

    write_file("home/Z.DT1", "Another day's line.\n")
    expect run_command("unpack --resume day -o home") == taken("Z.DT1")
    expect run_command("pack -o Z.DT1 day")
      == refusal(2, "Z.DT1 exists and isn't an archive, so it wasn't replaced")
  })
}

test "an allowance is nearly filled, and the deep returns get the smallest errors" with scenarios {
  with_survey(() => {
    allowance = each(2000, 2500, 3500)
    expect succeed("pack -o day -a {allowance} a.DT1 a.HD")
      .contains("% of the strength at each depth")
    size = bytes_of("day").size
    errors = stated_errors("day")
    expect size <= allowance
    if allowance == 2000 {
      // More is left here, since the faintest band comes next, and making it exact won't fit.
      _ = succeed("pack -o finer -e 0:{errors[0]},32:{errors[1]},64:0 a.DT1 a.HD")
      expect errors[2] == 1 and bytes_of("finer").size > allowance
    } else {
      expect 97 * allowance <= 100 * size
    }

    // The echoes halve every 12 samples.
    expect errors[0] > 4 * errors[1] and errors[1] >= 4 * errors[2]
    _ = succeed("unpack day -o home")
    expect made_up.is_faithful(bytes_of("home/a.DT1"), line(), 96, errors)
  })
}

test "an allowance that holds everything, to the byte, loses nothing" with scenarios {
  with_survey(() => {
    _ = succeed("pack -o exact a.DT1 a.HD")
    size = bytes_of("exact").size
    expect succeed("pack -o day -a {size} a.DT1 a.HD").contains("everything is exact")
    expect bytes_of("day") == bytes_of("exact")
    _ = succeed("pack -o day -a {size - 1} a.DT1 a.HD")
    expect bytes_of("day").size < size
  })
}

test "an allowance that's too small is refused, with one that would do" with scenarios {
  with_survey(() => {
    pack_tightly()
    expect_returns_kept()
  })
}

test "a glitch in a line's first trace doesn't cost it its deep returns" with scenarios {
  with_survey(() => {
    var traces = made_up.layers(40, 96, 1.5, halving: 12.0)
    traces[0] = made_up.noise(1, 96, 20_000)[0]
    write_file("a.DT1", made_up.line(traces))
    pack_tightly()
    expect_returns_kept()
  })
}

test "the search keeps to the operator's limits, even if they're looser than ours" with scenarios {
  with_survey(() => {
    _ = succeed("pack -o day -a 2500 -e 0:65535,64:0 a.DT1")
    expect stated_errors("day")[2] == 0 and bytes_of("day").size <= 2500
    expect run_command("pack -o day -a 2500 -e 1 a.DT1").exit_code == 1
    _ = succeed("pack -o day -a 0.5K -e 65535 a.DT1")
    expect bytes_of("day").size <= 500
  })
}

test "no error passes the share of its strength that's printed, and one comes close"
    with scenarios {
  with_uneven_day(() => {
    share = stated_share(send_uneven_day(each(3000, 3700, 4500, 5500)))
    var largest = 0.0
    for (name, traces) in uneven_lines() {
      for band, error in stated_errors("day", name) {
        strength = F64(made_up.plain_strength(traces, band)) / 32.0
        largest = max(largest, 100.0 * F64(error) / strength)
      }
    }

    // The share is rounded up to a hundredth, and the measured strength down by up to an eighth.
    expect 0.8 * (share - 0.01) < largest <= share <= 50.0
  })
}

test "lines of different lengths each keep to the limits of their own depths" with scenarios {
  with_uneven_day(() => {
    // The second zone begins below the short line's last sample, but inside the others' first band.
    option = " -e 0:90,25:40,60:300,140:0"
    _ = succeed("pack -o coarsest{option} short.DT1 a.HD deep.DT1 middle.DT1")
    expect stated_errors("coarsest", "short.DT1") == [90]
    expect stated_errors("coarsest", "middle.DT1") == [40, 40]
    expect stated_errors("coarsest", "deep.DT1") == [40, 40, 300, 300, 0]

    // So little room is left that the search has to press against the limits.
    _ = send_uneven_day(bytes_of("coarsest").size + each(0, 40, 400), option)
    for (name, _) in uneven_lines() {
      limits = stated_errors("coarsest", name)
      for band, error in stated_errors("day", name) { expect error <= limits[band] }
    }

    expect stated_errors("day", "deep.DT1")[0] == 40
  })
}

test "the search ends at a known size and share for a line of one stretch" with scenarios {
  with_files([("Z.DT1", three_traces)], () => {
    expect succeed("pack -o day -a 580 Z.DT1") == """
      packed 1,152 bytes into 576
      errors are at most 3.33% of the strength at each depth

      """
  })
}
