// The inputs that `pack` refuses, at the start or because they changed.
import server/scenarios { CommandResult, read_file_bytes, run_command, write_file }
import /src/made_up
import ./helpers/archives { strata1_archive }
import ./helpers/disturbing { Change, at_each_file_operation, make_change }
import ./helpers/machine { bytes_of, notes, refusal, remove, succeed, with_survey }

data Packed { result: CommandResult, archive: List<u8> }

// A small day, and an earlier archive for it to replace.
fn write_small_day() {
  for name in ["a.DT1", "a.HD"] { remove(name) }
  write_file("a.DT1", made_up.line(made_up.noise(4, 8, 900)))
  write_file("a.HD", notes)
  write_file("day", strata1_archive)
}

test "pack refuses a repeated name, a missing file, a folder and unclear limits" with scenarios {
  with_survey(() => {
    write_file("b/A.hd", "")
    expect run_command("pack -o day a.HD b/A.hd") == refusal(2, "two of the files are named A.hd")
    write_file("notes.txt", "Wadi floor, dry. Line 3 was walked twice.\n")
    write_file("grid2/NOTES.TXT", "Second grid.\n")
    expect run_command("pack -o day notes.txt grid2/NOTES.TXT")
      == refusal(2, "two of the files are named NOTES.TXT")
    expect run_command("pack -o day c.DT1") == refusal(2, "c.DT1: no such file or folder")
    expect run_command("pack -o day b") == refusal(2, "b: it's a folder")
    expect run_command("pack -o day -e 5:1 a.DT1").exit_code == 2
    expect read_file_bytes("day") is none
  })
}

test "names that differ only in capitals are refused, in any alphabet" with scenarios {
  with_survey(() => {
    (first, second) = each(("Écran.HD", "écran.HD"), ("ВАДИ.HD", "вади.HD"), ("ΟΔΟΣ", "οδος"))
    for name in [first, second, "ecran.HD"] { write_file(name, notes) }
    expect run_command("pack -o day {first} {second}")
      == refusal(2, "two of the files are named {second}")
    _ = succeed("pack -o day {first} ecran.HD")
  })
}

test "whenever an input changes, and however, pack names it and saves nothing" with scenarios {
  set_time_limit(120s)
  with_survey(() => {
    change = each(Change.all)
    name = each("a.DT1", "a.HD")

    // The first allowance takes a search, and the second is too small.
    (options, exit_code) = each(("", 0), (" -e 5", 0), (" -a 279 -s 32", 0), (" -a 10", 1))
    var runs = List<Packed>()
    last_result = at_each_file_operation(
      "pack -o day{options} a.DT1 a.HD",
      prepare: write_small_day,
      disturb: _ => make_change(change, name),
      judge: result => runs.push(Packed { result, archive: bytes_of("day") }),
    )

    undisturbed = Packed { result: last_result, archive: bytes_of("day") }
    expect undisturbed.result.exit_code == exit_code

    // Only a change before the first look, or after the last, gets by.
    refused = Packed {
      result: refusal(2, "{name}: it has changed since it was read"),
      archive: strata1_archive,
    }

    expect runs.has(refused)
    first = runs.find(refused) else panic("it has one")
    end = first + runs.count(packed => packed == refused)
    expect runs[..first].all(packed => packed == runs[0])
    expect runs[end..].all(packed => packed == undisturbed)

    // Those are the operations that it takes to look at both files, and to save the archive.
    expect first <= 6 and runs.size - end <= 11
  })
}
