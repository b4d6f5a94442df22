// What each command does with a damaged archive.
import server/scenarios { CommandResult, read_file, read_file_bytes, run_command, write_file }
import ./helpers/machine { bytes_of, home_listing, line, notes, refusal, succeed, with_survey }

test "a damaged archive gives only the files before the damage" with scenarios {
  with_survey(() => {
    _ = succeed("pack -o day a.HD a.DT1")
    var archive = bytes_of("day")
    write_file("short", archive[..archive.size / 2])
    archive[archive.size / 2] ^= 1
    write_file("day", archive)
    expect run_command("unpack day -o home") == refusal(1, "the archive is damaged")
    expect read_file("home/a.HD") == notes and read_file_bytes("home/a.DT1") is none
    list = each("list", "list --by-stretch")
    expect run_command("{list} short") == CommandResult {
      ..refusal(1, "the archive is cut short"),
      stdout: "a.HD: 27 bytes, exact\n",
    }

    expect run_command("{list} a.HD") == refusal(1, "it isn't a strata archive")
  })
}

test "damage is reported even in a file whose name is taken" with scenarios {
  with_survey(() => {
    _ = succeed("pack -o day a.DT1")
    write_file("short", bytes_of("day")[..1000])
    write_file("home/a.DT1", line() + [0])
    expect run_command("{each("unpack", "unpack --resume")} short -o home")
      == refusal(1, "the archive is cut short")
  })
}

test "a damaged archive leaves a shorter file as it was" with scenarios {
  with_survey(() => {
    _ = succeed("pack -o day a.DT1")
    var archive = bytes_of("day")
    archive[archive.size - 20] ^= 1
    write_file("day", archive)
    write_file("home/a.DT1", line()[..5000])
    before = home_listing()
    expect run_command("unpack --resume day -o home") == refusal(1, "the archive is damaged")
    expect home_listing() == before
  })
}

test "damage is refused even in a file that's already here" with scenarios {
  with_survey(() => {
    _ = succeed("pack -o day a.HD a.DT1")
    var archive = bytes_of("day")
    archive[archive.size / 2] ^= 1
    write_file("day", archive)
    if each(false, true) { write_file("a.DT1", line().reversed()) }
    expect run_command("unpack --resume day -o .")
      == CommandResult { ..refusal(1, "the archive is damaged"), stdout: "a.HD: already here\n" }
  })
}
