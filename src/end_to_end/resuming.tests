// What `unpack --resume` does with whatever it finds in the folder.
import file_details
import io
import server/scenarios {
  CommandResult, main_host, read_file, read_file_bytes, run_command, write_file,
}
import /src/frames { FrameWriter }
import /src/made_up
import /src/records { Entry }
import ./helpers/machine {
  bytes_of, differs, home_listing, line, notes, refusal, succeed, taken, with_survey,
}

// Returns each file's name and text.
fn pack_day_of_notes() -> List<(Text, Text)> {
  day: List<(Text, Text)> = [
    ("LINE00.HD", "NUMBER OF TRACES   = 2000\nNUMBER OF PTS/TRC  = 512\n"),
    ("notes.txt", "Wadi floor, dry. Line 3 was walked twice.\n"),
    ("LINE00.GPS", "57.3000,22.9000\n57.3008,22.9004\n"),
    ("blank.txt", ""),
  ]

  for (name, text) in day { write_file(name, text) }
  expect succeed("pack -o day LINE00.HD notes.txt LINE00.GPS blank.txt")
    == "packed 125 bytes into 280\neverything is exact\n"
  day
}

// What may have become of a restored file.
type Mishap = untouched | bit_flipped(u16) | zeroed_from(u16) | cut_to(u16) | longer

fn after_mishap(take bytes: List<u8>, mishap: Mishap) -> List<u8> {
  size = bytes.size
  match mishap {
    :untouched => {}
    :bit_flipped(back) => bytes[size - 1 - back % size] ^= 1
    :zeroed_from(at) => bytes[at % size..].fill(0)
    :cut_to(kept) => bytes.truncate(kept % size)
    :longer => bytes.push(0)
  }

  bytes
}

test "a day that arrived damaged is picked up where it stopped" with scenarios {
  with_survey(() => {
    _ = succeed("pack -o day a.HD a.DT1")
    write_file("short", bytes_of("day")[..1000])
    expect run_command("unpack --resume short -o home")
      == CommandResult { ..refusal(1, "the archive is cut short"), stdout: "a.HD: restored\n" }
    expect run_command("unpack day -o home") == taken("a.HD")
    expect succeed("unpack --resume day -o home") == "a.HD: already here\na.DT1: restored\n"
    expect bytes_of("home/a.DT1") == line() and read_file("home/a.HD") == notes

    before = home_listing()
    expect succeed("unpack --resume day -o home") == "a.HD: already here\na.DT1: already here\n"
    expect home_listing() == before
  })
}

test "each file is restored, finished or passed over, and others are left alone" with scenarios {
  with_survey(() => {
    day = pack_day_of_notes()
    write_file("home/LINE00.HD", day[0].1)
    write_file("home/notes.txt", "Wadi floor, dry.")
    write_file("home/blank.txt", "")
    write_file("home/other.txt", "Not from this day.\n")
    expect run_command("unpack day -o home") == taken("LINE00.HD")
    expect succeed("unpack --resume day -o home") == """
      LINE00.HD: already here
      notes.txt: finished
      LINE00.GPS: restored
      blank.txt: already here

      """

    expect succeed("unpack --resume day -o home")
      == day.map(((name, _)) => "{name}: already here\n").join("")
    for (name, text) in day { expect read_file("home/{name}") == text }
    expect read_file("home/other.txt") == "Not from this day.\n" and home_listing().size == 5
    expect succeed("unpack --resume day -o fresh")
      == day.map(((name, _)) => "{name}: restored\n").join("")

    write_file("stick/LINE00.HD", "")
    write_file("stick/notes.txt", "{day[1].1}Line 4 too.\n")
    expect run_command("unpack day -o stick") == taken("LINE00.HD")
    expect run_command("unpack --resume day -o stick")
      == CommandResult { ..taken("notes.txt"), stdout: "LINE00.HD: finished\n" }
    expect run_command("unpack --resume notes.txt -o home")
      == refusal(1, "it isn't a strata archive")
  })
}

test "a file of the full size that holds something else isn't already here" with scenarios {
  with_survey(() => {
    day = pack_day_of_notes()
    write_file("home/LINE00.HD", day[0].1)
    write_file("home/LINE00.GPS", "57.3000,22.9000\n57.3008,22.90041")
    for outcome in ["restored", "already here"] {
      stdout = "LINE00.HD: already here\nnotes.txt: {outcome}\n"
      expect run_command("unpack --resume day -o home")
        == CommandResult { ..differs("LINE00.GPS"), stdout }
    }

    write_file("zeros/LINE00.HD", [u8(0); 51])
    expect run_command("unpack --resume day -o zeros") == differs("LINE00.HD")

    for (name, text) in day { write_file("good/{name}", text) }
    write_file("good/notes.txt", day[1].1.trim_end())
    expect succeed("unpack --resume day -o good") == """
      LINE00.HD: already here
      notes.txt: finished
      LINE00.GPS: already here
      blank.txt: already here

      """
  })
}

test "a coarser packing of the same day isn't already here" with scenarios {
  with_survey(() => {
    _ = succeed("pack -o coarse -a 2500 a.DT1")
    _ = succeed("pack -o exact a.DT1")
    _ = succeed("unpack coarse -o home")
    expect run_command("unpack --resume exact -o home") == differs("a.DT1")
  })
}

// This is about the harm, and doesn't know how a file is judged.
test "resuming succeeds just when it can leave what a plain unpacking would" (
  mishaps: [Mishap; 2],
  error: u8,
) with scenarios {
  with_survey(() => {
    names = ["a.HD", "a.DT1"]
    write_file("a.DT1", made_up.line(made_up.noise(5, 40, 900)) + [1, 2, 3])
    _ = succeed("pack -o day -e {error} a.HD a.DT1")
    _ = succeed("unpack day -o plain")
    found = List.filled_by(2, at => after_mishap(bytes_of("plain/{names[at]}"), mishaps[at]))
    for at, name in names { write_file("home/{name}", found[at]) }

    result = run_command("unpack --resume day -o home")
    var is_refused = false
    for at, name in names {
      restored = bytes_of("plain/{name}")
      if not is_refused and not restored.starts_with(found[at]) {
        expect result.stderr.starts_with("strata: {name} ")
        is_refused = true
      }

      expect bytes_of("home/{name}") == if is_refused { found[at] } else { restored }
    }

    expect result.exit_code == if is_refused { 2 } else { 0 }
    expect home_listing().size == 2
  })
}

test "finding out whether a file is already here writes nothing" with scenarios {
  with_survey(() => {
    _ = succeed("pack -o day a.DT1")
    (mishap, exit_code) = each((Mishap.untouched, 0), (Mishap.bit_flipped(0), 2))
    write_file("home/a.DT1", after_mishap(line(), mishap))
    before = home_listing()
    main_host().edit_disk(disk => { disk.free_bytes = 0 })
    main_host().run_function(() => file_details.chmod("home", 0o500))
    result = run_command("unpack --resume day -o home")
    expect result.exit_code == exit_code and home_listing() == before
    if exit_code == 2 { expect result == differs("a.DT1") }
  })
}

test "a shorter recording of the same name isn't overwritten" with scenarios {
  with_survey(() => {
    _ = succeed("pack -o day -e 99 a.DT1")

    // Another day's line, and this one's exact start, which the archive only has rounded.
    recorded = each(made_up.line(made_up.noise(9, 96, 500)), copy line()[..5000])
    write_file("home/a.DT1", recorded)
    expect run_command("unpack --resume day -o home") == taken("a.DT1")
    expect bytes_of("home/a.DT1") == recorded and home_listing().size == 1
  })
}

test "resuming leaves the recording that a rounded line was made from" with scenarios {
  with_survey(() => {
    _ = succeed("pack -o day -e 99 a.DT1")
    expect run_command("unpack --resume day -o .") == differs("a.DT1")
    expect bytes_of("a.DT1") == line()
  })
}

test "resuming stops at a longer file, a folder or a link" with scenarios {
  with_survey(() => {
    write_file("b.HD", notes)
    _ = succeed("pack -o day a.HD a.DT1 b.HD")
    write_file("home/right", line())
    main_host().run_function(() => match each("longer", "folder", "link", "broken link") {
      "longer" => io.save("home/a.DT1", line() + [0])
      "folder" => io.make_folders("home/a.DT1")
      "link" => file_details.make_symlink("right", "home/a.DT1")
      else => file_details.make_symlink("nothing", "home/a.DT1")
    })

    before = read_file_bytes("home/a.DT1")
    expect run_command("unpack --resume day -o home")
      == CommandResult { ..taken("a.DT1"), stdout: "a.HD: restored\n" }
    expect read_file("home/a.HD") == notes and read_file_bytes("home/a.DT1") == before
    expect read_file("home/b.HD") is none
  })
}

test "resuming prints a name as list does, and has no short form" with scenarios {
  with_survey(() => {
    write_file("a\u{1b}b", "")
    _ = succeed("pack -o day a\u{1b}b")
    name = succeed("list day").trim_suffix(": 0 bytes, exact\n")
    expect not name.has(0x1b) and succeed("unpack --resume day -o home") == "{name}: restored\n"
    expect run_command("unpack -r day -o home").exit_code == 2
  })
}

test "a name that comes twice in an archive doesn't pass for itself" with scenarios {
  with_survey(() => {
    var archive = List<u8>()
    var writer = FrameWriter.start(bytes => archive.extend(bytes))
    entry = Entry { name: "twice", size: 0, line: none, errors: [] }
    for _ in 0..2 { writer.write(entry.encode(), bytes => archive.extend(bytes)) }
    writer.finish(bytes => archive.extend(bytes))
    write_file("day", archive)
    expect run_command("unpack --resume day -o home")
      == CommandResult { ..taken("twice"), stdout: "twice: restored\n" }
  })
}
