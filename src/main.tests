// These tests run the real main on a simulated machine.
import file_details
import io
import sim
import server/scenarios {
  CommandResult, check_all_or_nothing, check_concurrent, main_host, read_file, read_file_bytes,
  run_command, write_file,
}
import ./frames { FrameWriter }
import ./made_up
import ./records { Entry }
import ./end_to_end/helpers/archives {
  golden_line, strata1_archive, strata2_archive, strata3_archive,
}
import ./end_to_end/helpers/disturbing { Change, at_each_file_operation, make_change }
import ./end_to_end/helpers/machine {
  bytes_of, differs, home_listing, line, notes, refusal, remove, succeed, taken, with_survey,
}
import ./end_to_end/helpers/printed { stated_by_trace, stated_errors }

// Runs the scene on a simulated machine that has the real main and these files.
pub fn with_files(files: [(Str, [u8])], scene: fn()) {
  scenarios.run(main, autostart: false, files: files, scene)
}

test "a stretch has to be 32 or more, and needs an allowance" with scenarios {
  with_survey(() => {
    (options, named) = each(
      ("-a 500K --stretch 31", "32"),
      ("-a 500K -s {each("0", "-64", "64.5", "1K", "+64", "Line")}", "32"),
      ("-a 500K --stretch=", "32"),
      ("-e 5 --stretch 64", "--allowance"),
      ("-s line", "--allowance"),
    )

    result = run_command("pack -o day {options} a.HD")
    expect result.exit_code == 2 and result.stdout == "" and result.stderr.contains(named)
    expect read_file_bytes("day") is none
  })
}

test "no recording is overwritten" with scenarios {
  with_survey(() => {
    expect run_command("pack -o a.DT1 a.HD")
      == refusal(2, "a.DT1 exists and isn't an archive, so it wasn't replaced")
    _ = succeed("pack -o day -e 99 a.DT1")
    _ = succeed("pack -o day -e 50 a.DT1")
    expect run_command("pack -o day ./day")
      == refusal(2, "day is both the archive and a file to put in it")
    expect run_command("unpack day -o .")
      == refusal(2, "a.DT1 is already in that folder, so it wasn't replaced")
    expect bytes_of("a.DT1") == line()
  })
}

test "notes that begin like an archive aren't overwritten" with scenarios {
  with_survey(() => {
    write_file("layers.txt", "strata1\nsand, to 2 m\n")
    expect run_command("pack -o layers.txt a.DT1")
      == refusal(2, "layers.txt exists and isn't an archive, so it wasn't replaced")
    expect read_file("layers.txt") == "strata1\nsand, to 2 m\n"
  })
}

test "pack refuses a repeated name, a missing file, a folder and unclear limits" with scenarios {
  with_survey(() => {
    write_file("b/A.hd", "")
    expect run_command("pack -o day a.HD b/A.hd") == refusal(2, "two of the files are named A.hd")
    write_file("notes.txt", "Wadi floor, dry. Line 3 was walked twice.\n")
    write_file("grid2/NOTES.TXT", "Second grid.\n")
    expect run_command("pack -o day notes.txt grid2/NOTES.TXT")
      == refusal(2, "two of the files are named NOTES.TXT")
    expect run_command("pack -o day c.DT1") == refusal(2, "c.DT1: no such file or folder")
    expect run_command("pack -o day b") == refusal(2, "b: it's a folder")
    expect run_command("pack -o day -e 5:1 a.DT1").exit_code == 2
    expect read_file_bytes("day") is none
  })
}

fn warning(name: Str, number: Int) -> Text {
  "strata: {name}: bad header at trace {number}, kept exactly\n"
}

test "zeros that a power cut left in a line don't stop the day" with scenarios {
  with_survey(() => {
    (number, count) = each((11, 1), (41, 4))
    var recorded = line()
    recorded.grow_to(320 * (number - 1 + count), 0)
    recorded[320 * (number - 1)..][..320 * count].fill(0)
    write_file("day/a.DT1", recorded)

    result = run_command("pack -o sent -a 3K day/a.DT1 a.HD")
    expect result.exit_code == 0 and result.stderr == warning("a.DT1", number)
    expect succeed("list sent").starts_with("a.DT1: {recorded.size / 320} traces of 96 samples\n")
    _ = succeed("unpack sent -o home")
    expect made_up.is_faithful(bytes_of("home/a.DT1"), recorded, 96, stated_errors("sent"))
  })
}

test "a line whose first header is bad is carried like any other file" with scenarios {
  with_survey(() => {
    text = "This line was never recorded: the battery failed at the first flag.\n".repeat(3)
    for name in ["B.DT1", "B.TXT"] { write_file(name, text) }
    expect run_command("pack -o day -e 9 B.DT1") == CommandResult {
      exit_code: 0,
      stdout: "packed 204 bytes into 167\neverything is exact\n",
      stderr: warning("B.DT1", 1),
    }

    expect succeed("list day") == "B.DT1: 204 bytes, exact\n"
    _ = succeed("unpack day -o home")
    expect read_file("home/B.DT1") == text
    expect succeed("pack -o day -e 9 B.TXT").starts_with("packed 204 bytes into 167\n")
  })
}

test "each file's first bad header is named, even if the allowance is too small" with scenarios {
  with_survey(() => {
    trace = concat([made_up.header(0, 8), "a1b2c3d4e5f6g7h8"])
    zeros = List.filled(trace.size, u8(0))
    write_file("C.DT1", concat([trace, trace, zeros, trace]))
    write_file("D.DT1", concat([trace, zeros, trace, zeros]))

    // These end in a piece that's unfinished, which is nothing to report.
    write_file("E.DT1", concat([trace, zeros[1..]]))
    write_file("F.DT1", zeros[..127])

    result = run_command("pack -o day -a 10 C.DT1 a.DT1 D.DT1 E.DT1 F.DT1")
    warnings = warning("C.DT1", 3) + warning("D.DT1", 2)
    expect result.exit_code == 1 and result.stdout == "" and read_file_bytes("day") is none
    expect result.stderr.starts_with("{warnings}strata: the allowance is too small")
  })
}

test "an allowance in bits is refused" with scenarios {
  with_survey(() => {
    write_file("notes.txt", "Wadi floor, dry. Line 3 was walked twice.\n")
    result = run_command("pack -o day -a 4Mb notes.txt")
    expect result.exit_code == 2 and result.stdout == "" and result.stderr.contains("in bytes")
    expect read_file_bytes("day") is none
    expect succeed("pack -o day -a 4MB notes.txt")
      == "packed 42 bytes into 105\neverything is exact\n"
  })
}

test "an allowance is never read as more bytes than its unit might mean" (count: u16) {
  units = [("", 1), ("K", 1000), ("k", 1000), ("M", 1_000_000), ("Ki", 1024), ("Mi", 1 << 20)]
  gap = each("", " ")
  for (unit, factor) in units {
    size = "{count}{gap}{unit}"
    expect Allowance.read("{size}B")?.bytes == Int(count) * factor
    expect Allowance.read("{size}b") is none
    expect Allowance.read("{size}bit") is none
  }
}

test "an option that's given twice is refused, in either spelling" with scenarios {
  with_survey(() => {
    _ = succeed("pack -o sent a.HD")
    result = run_command(
      each(
        "pack -o day -a 500K -a 2M a.DT1",
        "pack -o day -a 500K --allowance 500K a.DT1",
        "pack -o day -e 0:200,384:2 -e 50 a.DT1",
        "pack -o day --error=1 a.DT1 -e1",
        "pack -o day -a 500K -s 64 --stretch line a.HD",
        "pack -o day --out other a.DT1",
        "unpack sent --out day -o other",
        "unpack sent --resume --resume -o day",
        "list --by-stretch --by-stretch sent",
      )
    )

    expect result.exit_code == 2 and result.stdout == "" and result.stderr.contains("twice")
    for name in ["day", "other", "day/a.HD", "other/a.HD"] { expect read_file_bytes(name) is none }
  })
}

// The options come from the help, so one that's added later is tried too.
test "every option of every command is taken once, and refused twice" with scenarios {
  with_survey(() => {
    _ = succeed("pack -o sent a.HD")
    command = each("pack a.HD", "list sent", "unpack sent")
    options = succeed("{command} --help").lines().filter_map(row => {
      option = (try row.cut_text("--").1).cut_text("  ").0
      (name, value) = option.cut(' ')
      if name == "help" { return none }

      // This will do for a file, a folder, a size, an error or a length.
      ("--{name}", if value is none { "--{name}" } else { "--{name} 999" })
    })

    once = "{command} {options.map(option => option.1).join(" ")}"
    expect not options.is_empty()
    for (name, again) in options {
      expect run_command("{once} {again}") == refusal(2, "{name} was given twice (see --help)")
    }

    _ = succeed(once)
  })
}

test "a file that's named like an option isn't a repeat of it" with scenarios {
  with_survey(() => {
    _ = succeed("pack -o ./--by-stretch a.HD")
    expect succeed("list --by-stretch -- --by-stretch") == "a.HD: 27 bytes, exact\n"
  })
}

test "names that differ only in capitals are refused, in any alphabet" with scenarios {
  with_survey(() => {
    (first, second) = each(("Écran.HD", "écran.HD"), ("ВАДИ.HD", "вади.HD"), ("ΟΔΟΣ", "οδος"))
    for name in [first, second, "ecran.HD"] { write_file(name, notes) }
    expect run_command("pack -o day {first} {second}")
      == refusal(2, "two of the files are named {second}")
    _ = succeed("pack -o day {first} ecran.HD")
  })
}

test "a damaged archive gives only the files before the damage" with scenarios {
  with_survey(() => {
    _ = succeed("pack -o day a.HD a.DT1")
    var archive = bytes_of("day")
    write_file("short", archive[..archive.size / 2])
    archive[archive.size / 2] ^= 1
    write_file("day", archive)
    expect run_command("unpack day -o home") == refusal(1, "the archive is damaged")
    expect read_file("home/a.HD") == notes and read_file_bytes("home/a.DT1") is none
    list = each("list", "list --by-stretch")
    expect run_command("{list} short") == CommandResult {
      ..refusal(1, "the archive is cut short"),
      stdout: "a.HD: 27 bytes, exact\n",
    }

    expect run_command("{list} a.HD") == refusal(1, "it isn't a strata archive")
  })
}

test "whatever fails, the archive is the old one or the new one" with scenarios {
  with_survey(() => {
    _ = succeed("pack -o day a.HD")
    check_all_or_nothing("pack -o day -e 99 a.DT1", reads: ["list day"])
  })
}

data Packed { result: CommandResult, archive: List<u8> }

// A small day, and an earlier archive for it to replace.
fn write_small_day() {
  for name in ["a.DT1", "a.HD"] { remove(name) }
  write_file("a.DT1", made_up.line(made_up.noise(4, 8, 900)))
  write_file("a.HD", notes)
  write_file("day", strata1_archive)
}

test "whenever an input changes, and however, pack names it and saves nothing" with scenarios {
  set_time_limit(120s)
  with_survey(() => {
    change = each(Change.all)
    name = each("a.DT1", "a.HD")

    // The first allowance takes a search, and the second is too small.
    (options, exit_code) = each(("", 0), (" -e 5", 0), (" -a 279 -s 32", 0), (" -a 10", 1))
    var runs = List<Packed>()
    last_result = at_each_file_operation(
      "pack -o day{options} a.DT1 a.HD",
      prepare: write_small_day,
      disturb: _ => make_change(change, name),
      judge: result => runs.push(Packed { result, archive: bytes_of("day") }),
    )

    undisturbed = Packed { result: last_result, archive: bytes_of("day") }
    expect undisturbed.result.exit_code == exit_code

    // Only a change before the first look, or after the last, gets by.
    refused = Packed {
      result: refusal(2, "{name}: it has changed since it was read"),
      archive: strata1_archive,
    }

    expect runs.has(refused)
    first = runs.find(refused) else panic("it has one")
    end = first + runs.count(packed => packed == refused)
    expect runs[..first].all(packed => packed == runs[0])
    expect runs[end..].all(packed => packed == undisturbed)

    // Those are the operations that it takes to look at both files, and to save the archive.
    expect first <= 6 and runs.size - end <= 11
  })
}

test "two runs that unpack the same name don't replace each other's file" with scenarios {
  with_survey(() => {
    _ = succeed("pack -o fine -e 1 a.DT1")
    _ = succeed("pack -o coarse -e 99 a.DT1")
    check_concurrent("unpack fine -o home", "unpack coarse -o home")
  })
}

// Another program, such as a copy from the radar's card, knows nothing of our lock.
test "a recording that arrives during an unpacking isn't overwritten" with scenarios {
  with_survey(() => {
    _ = succeed("pack -o day a.HD")
    _ = at_each_file_operation(
      "unpack day -o home",
      prepare: () => remove("home"),
      disturb: _ => write_file("home/a.HD", "a new recording"),
      judge: _ => { expect read_file("home/a.HD") == "a new recording" },
    )

    expect read_file("home/a.HD") == notes
  })
}

test "a day that arrived damaged is picked up where it stopped" with scenarios {
  with_survey(() => {
    _ = succeed("pack -o day a.HD a.DT1")
    write_file("short", bytes_of("day")[..1000])
    expect run_command("unpack --resume short -o home")
      == CommandResult { ..refusal(1, "the archive is cut short"), stdout: "a.HD: restored\n" }
    expect run_command("unpack day -o home") == taken("a.HD")
    expect succeed("unpack --resume day -o home") == "a.HD: already here\na.DT1: restored\n"
    expect bytes_of("home/a.DT1") == line() and read_file("home/a.HD") == notes

    before = home_listing()
    expect succeed("unpack --resume day -o home") == "a.HD: already here\na.DT1: already here\n"
    expect home_listing() == before
  })
}

// Returns each file's name and text.
fn pack_day_of_notes() -> List<(Text, Text)> {
  day: List<(Text, Text)> = [
    ("LINE00.HD", "NUMBER OF TRACES   = 2000\nNUMBER OF PTS/TRC  = 512\n"),
    ("notes.txt", "Wadi floor, dry. Line 3 was walked twice.\n"),
    ("LINE00.GPS", "57.3000,22.9000\n57.3008,22.9004\n"),
    ("blank.txt", ""),
  ]

  for (name, text) in day { write_file(name, text) }
  expect succeed("pack -o day LINE00.HD notes.txt LINE00.GPS blank.txt")
    == "packed 125 bytes into 280\neverything is exact\n"
  day
}

test "each file is restored, finished or passed over, and others are left alone" with scenarios {
  with_survey(() => {
    day = pack_day_of_notes()
    write_file("home/LINE00.HD", day[0].1)
    write_file("home/notes.txt", "Wadi floor, dry.")
    write_file("home/blank.txt", "")
    write_file("home/other.txt", "Not from this day.\n")
    expect run_command("unpack day -o home") == taken("LINE00.HD")
    expect succeed("unpack --resume day -o home") == """
      LINE00.HD: already here
      notes.txt: finished
      LINE00.GPS: restored
      blank.txt: already here

      """

    expect succeed("unpack --resume day -o home")
      == day.map(((name, _)) => "{name}: already here\n").join("")
    for (name, text) in day { expect read_file("home/{name}") == text }
    expect read_file("home/other.txt") == "Not from this day.\n" and home_listing().size == 5
    expect succeed("unpack --resume day -o fresh")
      == day.map(((name, _)) => "{name}: restored\n").join("")

    write_file("stick/LINE00.HD", "")
    write_file("stick/notes.txt", "{day[1].1}Line 4 too.\n")
    expect run_command("unpack day -o stick") == taken("LINE00.HD")
    expect run_command("unpack --resume day -o stick")
      == CommandResult { ..taken("notes.txt"), stdout: "LINE00.HD: finished\n" }
    expect run_command("unpack --resume notes.txt -o home")
      == refusal(1, "it isn't a strata archive")
  })
}

test "a file of the full size that holds something else isn't already here" with scenarios {
  with_survey(() => {
    day = pack_day_of_notes()
    write_file("home/LINE00.HD", day[0].1)
    write_file("home/LINE00.GPS", "57.3000,22.9000\n57.3008,22.90041")
    for outcome in ["restored", "already here"] {
      stdout = "LINE00.HD: already here\nnotes.txt: {outcome}\n"
      expect run_command("unpack --resume day -o home")
        == CommandResult { ..differs("LINE00.GPS"), stdout }
    }

    write_file("zeros/LINE00.HD", [u8(0); 51])
    expect run_command("unpack --resume day -o zeros") == differs("LINE00.HD")

    for (name, text) in day { write_file("good/{name}", text) }
    write_file("good/notes.txt", day[1].1.trim_end())
    expect succeed("unpack --resume day -o good") == """
      LINE00.HD: already here
      notes.txt: finished
      LINE00.GPS: already here
      blank.txt: already here

      """
  })
}

test "a coarser packing of the same day isn't already here" with scenarios {
  with_survey(() => {
    _ = succeed("pack -o coarse -a 2500 a.DT1")
    _ = succeed("pack -o exact a.DT1")
    _ = succeed("unpack coarse -o home")
    expect run_command("unpack --resume exact -o home") == differs("a.DT1")
  })
}

// What may have become of a restored file.
type Mishap = untouched | bit_flipped(u16) | zeroed_from(u16) | cut_to(u16) | longer

fn after_mishap(take bytes: List<u8>, mishap: Mishap) -> List<u8> {
  size = bytes.size
  match mishap {
    :untouched => {}
    :bit_flipped(back) => bytes[size - 1 - back % size] ^= 1
    :zeroed_from(at) => bytes[at % size..].fill(0)
    :cut_to(kept) => bytes.truncate(kept % size)
    :longer => bytes.push(0)
  }

  bytes
}

// This is about the harm, and doesn't know how a file is judged.
test "resuming succeeds just when it can leave what a plain unpacking would" (
  mishaps: [Mishap; 2],
  error: u8,
) with scenarios {
  with_survey(() => {
    names = ["a.HD", "a.DT1"]
    write_file("a.DT1", made_up.line(made_up.noise(5, 40, 900)) + [1, 2, 3])
    _ = succeed("pack -o day -e {error} a.HD a.DT1")
    _ = succeed("unpack day -o plain")
    found = List.filled_by(2, at => after_mishap(bytes_of("plain/{names[at]}"), mishaps[at]))
    for at, name in names { write_file("home/{name}", found[at]) }

    result = run_command("unpack --resume day -o home")
    var is_refused = false
    for at, name in names {
      restored = bytes_of("plain/{name}")
      if not is_refused and not restored.starts_with(found[at]) {
        expect result.stderr.starts_with("strata: {name} ")
        is_refused = true
      }

      expect bytes_of("home/{name}") == if is_refused { found[at] } else { restored }
    }

    expect result.exit_code == if is_refused { 2 } else { 0 }
    expect home_listing().size == 2
  })
}

test "finding out whether a file is already here writes nothing" with scenarios {
  with_survey(() => {
    _ = succeed("pack -o day a.DT1")
    (mishap, exit_code) = each((Mishap.untouched, 0), (Mishap.bit_flipped(0), 2))
    write_file("home/a.DT1", after_mishap(line(), mishap))
    before = home_listing()
    main_host().edit_disk(disk => { disk.free_bytes = 0 })
    main_host().run_function(() => file_details.chmod("home", 0o500))
    result = run_command("unpack --resume day -o home")
    expect result.exit_code == exit_code and home_listing() == before
    if exit_code == 2 { expect result == differs("a.DT1") }
  })
}

test "a shorter recording of the same name isn't overwritten" with scenarios {
  with_survey(() => {
    _ = succeed("pack -o day -e 99 a.DT1")

    // Another day's line, and this one's exact start, which the archive only has rounded.
    recorded = each(made_up.line(made_up.noise(9, 96, 500)), copy line()[..5000])
    write_file("home/a.DT1", recorded)
    expect run_command("unpack --resume day -o home") == taken("a.DT1")
    expect bytes_of("home/a.DT1") == recorded and home_listing().size == 1
  })
}

test "a damaged archive leaves a shorter file as it was" with scenarios {
  with_survey(() => {
    _ = succeed("pack -o day a.DT1")
    var archive = bytes_of("day")
    archive[archive.size - 20] ^= 1
    write_file("day", archive)
    write_file("home/a.DT1", line()[..5000])
    before = home_listing()
    expect run_command("unpack --resume day -o home") == refusal(1, "the archive is damaged")
    expect home_listing() == before
  })
}

test "damage is refused even in a file that's already here" with scenarios {
  with_survey(() => {
    _ = succeed("pack -o day a.HD a.DT1")
    var archive = bytes_of("day")
    archive[archive.size / 2] ^= 1
    write_file("day", archive)
    if each(false, true) { write_file("a.DT1", line().reversed()) }
    expect run_command("unpack --resume day -o .")
      == CommandResult { ..refusal(1, "the archive is damaged"), stdout: "a.HD: already here\n" }
  })
}

test "resuming leaves the recording that a rounded line was made from" with scenarios {
  with_survey(() => {
    _ = succeed("pack -o day -e 99 a.DT1")
    expect run_command("unpack --resume day -o .") == differs("a.DT1")
    expect bytes_of("a.DT1") == line()
  })
}

test "resuming stops at a longer file, a folder or a link" with scenarios {
  with_survey(() => {
    write_file("b.HD", notes)
    _ = succeed("pack -o day a.HD a.DT1 b.HD")
    write_file("home/right", line())
    main_host().run_function(() => match each("longer", "folder", "link", "broken link") {
      "longer" => io.save("home/a.DT1", line() + [0])
      "folder" => io.make_folders("home/a.DT1")
      "link" => file_details.make_symlink("right", "home/a.DT1")
      else => file_details.make_symlink("nothing", "home/a.DT1")
    })

    before = read_file_bytes("home/a.DT1")
    expect run_command("unpack --resume day -o home")
      == CommandResult { ..taken("a.DT1"), stdout: "a.HD: restored\n" }
    expect read_file("home/a.HD") == notes and read_file_bytes("home/a.DT1") == before
    expect read_file("home/b.HD") is none
  })
}

test "resuming prints a name as list does, and has no short form" with scenarios {
  with_survey(() => {
    write_file("a\u{1b}b", "")
    _ = succeed("pack -o day a\u{1b}b")
    name = succeed("list day").trim_suffix(": 0 bytes, exact\n")
    expect not name.has(0x1b) and succeed("unpack --resume day -o home") == "{name}: restored\n"
    expect run_command("unpack -r day -o home").exit_code == 2
  })
}

test "a name that comes twice in an archive doesn't pass for itself" with scenarios {
  with_survey(() => {
    var archive = List<u8>()
    var writer = FrameWriter.start(bytes => archive.extend(bytes))
    entry = Entry { name: "twice", size: 0, line: none, errors: [] }
    for _ in 0..2 { writer.write(entry.encode(), bytes => archive.extend(bytes)) }
    writer.finish(bytes => archive.extend(bytes))
    write_file("day", archive)
    expect run_command("unpack --resume day -o home")
      == CommandResult { ..taken("twice"), stdout: "twice: restored\n" }
  })
}

test "two runs that resume take turns" with scenarios {
  with_survey(() => {
    write_file("b.HD", "Another day's notes, which are longer.\n")
    _ = succeed("pack -o day a.HD b.HD")
    write_file("home/a.HD", notes[..9])
    check_concurrent("unpack --resume day -o home", "unpack --resume day -o home")
  })
}

fn leave_only_short_notes() {
  remove("home")
  write_file("home/a.HD", notes[..9])
}

test "a recording that arrives over a short file isn't overwritten" with scenarios {
  with_survey(() => {
    _ = succeed("pack -o day a.HD")

    // It has the short file's size, so that can't give it away.
    _ = at_each_file_operation(
      "unpack --resume day -o home",
      prepare: leave_only_short_notes,
      disturb: _ => write_file("home/a.HD", "recording"),
      judge: _ => { expect read_file("home/a.HD") == "recording" },
    )

    expect read_file("home/a.HD") == notes
  })
}

test "a file that changes while it's compared isn't already here" with scenarios {
  with_survey(() => {
    _ = succeed("pack -o day a.HD")
    change = each(Change.all)
    var passed = List<Bool>()
    _ = at_each_file_operation(
      "unpack --resume day -o .",
      prepare: () => {
        remove("a.HD")
        write_file("a.HD", notes)
      },
      disturb: _ => make_change(change, "a.HD"),
      judge: result => passed.push(result.stdout.contains("already here")),
    )

    // The last operation looks for the archive's end, once the file is done.
    expect passed.find(true) == passed.size - 1
  })
}

fn expect_resumed() {
  _ = succeed("unpack --resume day -o home")
  expect read_file("home/a.HD") == notes and read_file("home/b.HD") == notes
}

test "a resuming that's killed at any point can be resumed" with scenarios {
  with_survey(() => {
    write_file("b.HD", notes)
    _ = succeed("pack -o day a.HD b.HD")
    _ = at_each_file_operation(
      "unpack --resume day -o home",
      prepare: leave_only_short_notes,
      disturb: process => sim.kill(process),
      judge: _ => expect_resumed(),
    )

    expect_resumed()
  })
}

test "a strata1 archive is still read" with scenarios {
  with_files([("old", strata1_archive)], () => {
    _ = succeed("unpack old -o home")

    // The first format rounded the trace before an unfinished one too, so they're judged apart.
    restored = bytes_of("home/line.DT1")
    end = 64 * (128 + 2 * 80)
    expect made_up.is_faithful(restored[..end], golden_line[..end], 80, [60, 8, 0])
    expect restored[end..] == golden_line[end..]

    _ = succeed("pack -o old home/line.DT1")
  })
}

test "a strata2 archive with spoiled pieces and a burst is still read" with scenarios {
  var recorded = copy golden_line
  recorded[20 * 288..21 * 288].fill(0)
  for i in 0..160 { recorded[40 * 288 + 128 + i] = u8(i * i % 251) }
  with_files([("sent", strata2_archive)], () => {
    _ = succeed("unpack sent -o home")
    expect made_up.is_faithful(bytes_of("home/line.DT1"), recorded, 80, [60, 8, 0])
  })
}

test "a line in a strata1 or strata2 archive is listed as one stretch" with scenarios {
  archive = each(strata1_archive, strata2_archive)
  with_files([("sent", archive)], () => {
    expect succeed("list --by-stretch sent") == """
      line.DT1: 64 traces of 80 samples
        traces 1-64
          samples 0-31: within 60
          samples 32-63: within 8
          samples 64-79: exact

      """
  })
}

test "a strata3 archive whose errors change is still read" with scenarios {
  with_files([("sent", strata3_archive)], () => {
    stated = stated_by_trace("sent")
    expect stated
      == List.filled(32, [u16(7), 97, 97].list()) + List.filled(32, [u16(6), 126, 87].list())
    _ = succeed("unpack sent -o home")
    expect made_up.is_faithful_by_trace(bytes_of("home/line.DT1"), golden_line, 80, stated)
  })
}

test "an archive of any format can be resumed" with scenarios {
  archive = each(strata1_archive, strata2_archive, strata3_archive)
  with_files([("sent", archive)], () => {
    _ = succeed("unpack sent -o plain")
    whole = bytes_of("plain/line.DT1")
    write_file("home/line.DT1", whole[..each(0, 5000, whole.size - 1)])
    expect succeed("unpack --resume sent -o home") == "line.DT1: finished\n"
    expect succeed("unpack --resume sent -o home") == "line.DT1: already here\n"
    expect bytes_of("home/line.DT1") == whole
  })
}

test "damage is reported even in a file whose name is taken" with scenarios {
  with_survey(() => {
    _ = succeed("pack -o day a.DT1")
    write_file("short", bytes_of("day")[..1000])
    write_file("home/a.DT1", line() + [0])
    expect run_command("{each("unpack", "unpack --resume")} short -o home")
      == refusal(1, "the archive is cut short")
  })
}
