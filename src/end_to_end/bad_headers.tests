// A line with a bad header is packed all the same, with a warning.
import server/scenarios { CommandResult, read_file, read_file_bytes, run_command, write_file }
import /src/made_up
import ./helpers/machine { bytes_of, line, succeed, with_survey }
import ./helpers/printed { stated_errors }

fn warning(name: Str, number: Int) -> Text {
  "strata: {name}: bad header at trace {number}, kept exactly\n"
}

test "zeros that a power cut left in a line don't stop the day" with scenarios {
  with_survey(() => {
    (number, count) = each((11, 1), (41, 4))
    var recorded = line()
    recorded.grow_to(320 * (number - 1 + count), 0)
    recorded[320 * (number - 1)..][..320 * count].fill(0)
    write_file("day/a.DT1", recorded)

    result = run_command("pack -o sent -a 3K day/a.DT1 a.HD")
    expect result.exit_code == 0 and result.stderr == warning("a.DT1", number)
    expect succeed("list sent").starts_with("a.DT1: {recorded.size / 320} traces of 96 samples\n")
    _ = succeed("unpack sent -o home")
    expect made_up.is_faithful(bytes_of("home/a.DT1"), recorded, 96, stated_errors("sent"))
  })
}

test "a line whose first header is bad is carried like any other file" with scenarios {
  with_survey(() => {
    text = "This line was never recorded: the battery failed at the first flag.\n".repeat(3)
    for name in ["B.DT1", "B.TXT"] { write_file(name, text) }
    expect run_command("pack -o day -e 9 B.DT1") == CommandResult {
      exit_code: 0,
      stdout: "packed 204 bytes into 167\neverything is exact\n",
      stderr: warning("B.DT1", 1),
    }

    expect succeed("list day") == "B.DT1: 204 bytes, exact\n"
    _ = succeed("unpack day -o home")
    expect read_file("home/B.DT1") == text
    expect succeed("pack -o day -e 9 B.TXT").starts_with("packed 204 bytes into 167\n")
  })
}

test "each file's first bad header is named, even if the allowance is too small" with scenarios {
  with_survey(() => {
    trace = concat([made_up.header(0, 8), "a1b2c3d4e5f6g7h8"])
    zeros = List.filled(trace.size, u8(0))
    write_file("C.DT1", concat([trace, trace, zeros, trace]))
    write_file("D.DT1", concat([trace, zeros, trace, zeros]))

    // These end in a piece that's unfinished, which is nothing to report.
    write_file("E.DT1", concat([trace, zeros[1..]]))
    write_file("F.DT1", zeros[..127])

    result = run_command("pack -o day -a 10 C.DT1 a.DT1 D.DT1 E.DT1 F.DT1")
    warnings = warning("C.DT1", 3) + warning("D.DT1", 2)
    expect result.exit_code == 1 and result.stdout == "" and read_file_bytes("day") is none
    expect result.stderr.starts_with("{warnings}strata: the allowance is too small")
  })
}
