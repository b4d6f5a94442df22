// Neither `pack` nor a plain `unpack` loses a file.
import server/scenarios {
  check_all_or_nothing, check_concurrent, read_file, run_command, write_file,
}
import ./helpers/disturbing { at_each_file_operation }
import ./helpers/machine { bytes_of, line, notes, refusal, remove, succeed, with_survey }

test "no recording is overwritten" with scenarios {
  with_survey(() => {
    expect run_command("pack -o a.DT1 a.HD")
      == refusal(2, "a.DT1 exists and isn't an archive, so it wasn't replaced")
    _ = succeed("pack -o day -e 99 a.DT1")
    _ = succeed("pack -o day -e 50 a.DT1")
    expect run_command("pack -o day ./day")
      == refusal(2, "day is both the archive and a file to put in it")
    expect run_command("unpack day -o .")
      == refusal(2, "a.DT1 is already in that folder, so it wasn't replaced")
    expect bytes_of("a.DT1") == line()
  })
}

test "notes that begin like an archive aren't overwritten" with scenarios {
  with_survey(() => {
    write_file("layers.txt", "strata1\nsand, to 2 m\n")
    expect run_command("pack -o layers.txt a.DT1")
      == refusal(2, "layers.txt exists and isn't an archive, so it wasn't replaced")
    expect read_file("layers.txt") == "strata1\nsand, to 2 m\n"
  })
}

test "whatever fails, the archive is the old one or the new one" with scenarios {
  with_survey(() => {
    _ = succeed("pack -o day a.HD")
    check_all_or_nothing("pack -o day -e 99 a.DT1", reads: ["list day"])
  })
}

test "two runs that unpack the same name don't replace each other's file" with scenarios {
  with_survey(() => {
    _ = succeed("pack -o fine -e 1 a.DT1")
    _ = succeed("pack -o coarse -e 99 a.DT1")
    check_concurrent("unpack fine -o home", "unpack coarse -o home")
  })
}

// Another program, such as a copy from the radar's card, knows nothing of our lock.
test "a recording that arrives during an unpacking isn't overwritten" with scenarios {
  with_survey(() => {
    _ = succeed("pack -o day a.HD")
    _ = at_each_file_operation(
      "unpack day -o home",
      prepare: () => remove("home"),
      disturb: _ => write_file("home/a.HD", "a new recording"),
      judge: _ => { expect read_file("home/a.HD") == "a new recording" },
    )

    expect read_file("home/a.HD") == notes
  })
}
