// `unpack --resume` beside other programs, and after a kill.
import sim
import server/scenarios { check_concurrent, read_file, write_file }
import ./helpers/disturbing { Change, at_each_file_operation, make_change }
import ./helpers/machine { notes, remove, succeed, with_survey }

fn leave_only_short_notes() {
  remove("home")
  write_file("home/a.HD", notes[..9])
}

fn expect_resumed() {
  _ = succeed("unpack --resume day -o home")
  expect read_file("home/a.HD") == notes and read_file("home/b.HD") == notes
}

test "two runs that resume take turns" with scenarios {
  with_survey(() => {
    write_file("b.HD", "Another day's notes, which are longer.\n")
    _ = succeed("pack -o day a.HD b.HD")
    write_file("home/a.HD", notes[..9])
    check_concurrent("unpack --resume day -o home", "unpack --resume day -o home")
  })
}

test "a recording that arrives over a short file isn't overwritten" with scenarios {
  with_survey(() => {
    _ = succeed("pack -o day a.HD")

    // It has the short file's size, so that can't give it away.
    _ = at_each_file_operation(
      "unpack --resume day -o home",
      prepare: leave_only_short_notes,
      disturb: _ => write_file("home/a.HD", "recording"),
      judge: _ => { expect read_file("home/a.HD") == "recording" },
    )

    expect read_file("home/a.HD") == notes
  })
}

test "a file that changes while it's compared isn't already here" with scenarios {
  with_survey(() => {
    _ = succeed("pack -o day a.HD")
    change = each(Change.all)
    var passed = List<Bool>()
    _ = at_each_file_operation(
      "unpack --resume day -o .",
      prepare: () => {
        remove("a.HD")
        write_file("a.HD", notes)
      },
      disturb: _ => make_change(change, "a.HD"),
      judge: result => passed.push(result.stdout.contains("already here")),
    )

    // The last operation looks for the archive's end, once the file is done.
    expect passed.find(true) == passed.size - 1
  })
}

test "a resuming that's killed at any point can be resumed" with scenarios {
  with_survey(() => {
    write_file("b.HD", notes)
    _ = succeed("pack -o day a.HD b.HD")
    _ = at_each_file_operation(
      "unpack --resume day -o home",
      prepare: leave_only_short_notes,
      disturb: process => sim.kill(process),
      judge: _ => expect_resumed(),
    )

    expect_resumed()
  })
}
