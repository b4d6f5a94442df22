// Tests of the options. Those of what the commands do are in end_to_end/, by subject.
import server/scenarios { read_file_bytes, run_command, write_file }
import ./end_to_end/helpers/machine { refusal, succeed, with_survey }

// Runs the scene on a simulated machine that has the real main and these files.
pub fn with_files(files: [(Str, [u8])], scene: fn()) {
  scenarios.run(main, autostart: false, files: files, scene)
}

test "a stretch has to be 32 or more, and needs an allowance" with scenarios {
  with_survey(() => {
    (options, named) = each(
      ("-a 500K --stretch 31", "32"),
      ("-a 500K -s {each("0", "-64", "64.5", "1K", "+64", "Line")}", "32"),
      ("-a 500K --stretch=", "32"),
      ("-e 5 --stretch 64", "--allowance"),
      ("-s line", "--allowance"),
    )

    result = run_command("pack -o day {options} a.HD")
    expect result.exit_code == 2 and result.stdout == "" and result.stderr.contains(named)
    expect read_file_bytes("day") is none
  })
}

test "an allowance in bits is refused" with scenarios {
  with_survey(() => {
    write_file("notes.txt", "Wadi floor, dry. Line 3 was walked twice.\n")
    result = run_command("pack -o day -a 4Mb notes.txt")
    expect result.exit_code == 2 and result.stdout == "" and result.stderr.contains("in bytes")
    expect read_file_bytes("day") is none
    expect succeed("pack -o day -a 4MB notes.txt")
      == "packed 42 bytes into 105\neverything is exact\n"
  })
}

test "an allowance is never read as more bytes than its unit might mean" (count: u16) {
  units = [("", 1), ("K", 1000), ("k", 1000), ("M", 1_000_000), ("Ki", 1024), ("Mi", 1 << 20)]
  gap = each("", " ")
  for (unit, factor) in units {
    size = "{count}{gap}{unit}"
    expect Allowance.read("{size}B")?.bytes == Int(count) * factor
    expect Allowance.read("{size}b") is none
    expect Allowance.read("{size}bit") is none
  }
}

test "an option that's given twice is refused, in either spelling" with scenarios {
  with_survey(() => {
    _ = succeed("pack -o sent a.HD")
    result = run_command(
      each(
        "pack -o day -a 500K -a 2M a.DT1",
        "pack -o day -a 500K --allowance 500K a.DT1",
        "pack -o day -e 0:200,384:2 -e 50 a.DT1",
        "pack -o day --error=1 a.DT1 -e1",
        "pack -o day -a 500K -s 64 --stretch line a.HD",
        "pack -o day --out other a.DT1",
        "unpack sent --out day -o other",
        "unpack sent --resume --resume -o day",
        "list --by-stretch --by-stretch sent",
      )
    )

    expect result.exit_code == 2 and result.stdout == "" and result.stderr.contains("twice")
    for name in ["day", "other", "day/a.HD", "other/a.HD"] { expect read_file_bytes(name) is none }
  })
}

// The options come from the help, so one that's added later is tried too.
test "every option of every command is taken once, and refused twice" with scenarios {
  with_survey(() => {
    _ = succeed("pack -o sent a.HD")
    command = each("pack a.HD", "list sent", "unpack sent")
    options = succeed("{command} --help").lines().filter_map(row => {
      option = (try row.cut_text("--").1).cut_text("  ").0
      (name, value) = option.cut(' ')
      if name == "help" { return none }

      // This will do for a file, a folder, a size, an error or a length.
      ("--{name}", if value is none { "--{name}" } else { "--{name} 999" })
    })

    once = "{command} {options.map(option => option.1).join(" ")}"
    expect not options.is_empty()
    for (name, again) in options {
      expect run_command("{once} {again}") == refusal(2, "{name} was given twice (see --help)")
    }

    _ = succeed(once)
  })
}

test "a file that's named like an option isn't a repeat of it" with scenarios {
  with_survey(() => {
    _ = succeed("pack -o ./--by-stretch a.HD")
    expect succeed("list --by-stretch -- --by-stretch") == "a.HD: 27 bytes, exact\n"
  })
}
