// What each command does with its files, and what it prints.
import cli
import file_changes
import io
import printf
import system
import unicode
import ./bands { band_size }
import ./day { Plan }
import ./frames { FrameReader }
import ./levels
import ./limits { Limits }
import ./model { cost_per_bit }
import ./packing { Tally }
import ./placing
import ./records { Entry, FileName }
import ./refusals { Refused }
import ./rounding { MaxError }
import ./sources { Source }
import ./stretches { Length }
import ./traces { SlopeTally }
import ./unpacking

// `length` is that of a stretch, which matters only with an allowance.
pub fn pack(files: [cli.File], out: Path, limits: Limits?, allowance: Size?, length: Length) {
  claim before day.write_archive(plan, _) {
    if limits is some(given) { day.keeps_limits(plan.files, given) }
  }

  claim before day.write_archive(plan, _) {
    if limits is none and allowance is none { day.is_exact(plan.files) }
  }

  // So the search's claims, on half the strength and on the share, are about what's written.
  claim before day.write_archive(plan, _) {
    if allowance is not none {
      last day.plan_by_allowance(_, given, _, cut) returned chosen
        and given == limits
        and cut == length
        and chosen == plan
    }
  }

  // No file is left out of the plan, which has each as it was at the first look.
  claim before day.write_archive(plan, _) { plan.files.size == files.size }
  claim before day.write_archive(plan, _) {
    open_sources.calls.size == 1
      and last open_sources returned sources
      and plan.files.map(file => file.source) == sources
  }

  claim if succeeds and allowance is some(bytes) {
    last day.write_archive returned (saved, _) and saved.contents.size <= bytes
  }

  claim never uses files except [files.read, day.write_archive]

  sources = open_sources(files)
  {
    check_output(out, sources)
    warn_of_bad_headers(sources)
    plan = choose_plan(sources, limits, allowance, length)
    (saved, tally) = day.write_archive(plan, out) catch day.Taken(_) {
      fail Refused.not_archive("{out}")
    }

    print_summary(plan, saved.size, tally)
  } catch failure {
    // A change can pass for something else, such as a failed read or too small an allowance.
    for source in sources { source.check_unchanged() }
    fail failure
  }
}

fn open_sources(files: [cli.File]) -> List<Source> {
  claim if succeeds { result.size == files.size }

  var sources = List<Source>(), names = Set<Text>()
  for file in files {
    (front, back) = file.setting().path_text().cut_last('/')
    name = FileName.of(copy (back else front)) else fail io.error(file.path(), :not_file)

    // The disk at home may not tell capitals apart.
    if not names.add(unicode.fold_simple(name)) { fail Refused.same_name(name) }
    sources.push(Source.open(file.path(), name))
  }

  sources
}

// Without this, a slip such as `pack -o *.DT1` would write over the first line.
fn check_output(out: Path, sources: [Source]) {
  if io.stat(out) is none { return }
  for source in sources {
    if io.is_same_file(out, source.path) { fail Refused.output_is_input("{out}") }
  }

  if not frames.may_replace(out) { fail Refused.not_archive("{out}") }
}

fn warn_of_bad_headers(sources: [Source]) {
  for source in sources {
    number = source.first_bad_header() else continue
    name = system.unquoted_line(source.name)
    Log.line("strata: {name}: bad header at trace {number}, kept exactly")
  }
}

fn choose_plan(sources: [Source], limits: Limits?, allowance: Size?, length: Length) -> Plan {
  match allowance {
    some(bytes) => day.plan_by_allowance(sources, limits, bytes, length)
    none => day.plan_by_limits(sources, limits)
  }
}

fn print_summary(plan: Plan, archive_size: Size, tally: Tally) {
  recorded = plan.files.sum(file => file.source.size)
  Console.print("packed {recorded.with_commas()} bytes into {archive_size.with_commas()}")
  if tally.is_exact {
    Console.print("everything is exact")
  } else if plan.solution is some(solution) {
    share = ((100.0 * levels.percentage(solution.setting.level)).ceil() / 100.0).to_fixed(2)
    Console.print("errors are at most {share}% of the strength at each depth")
  }

  if tally.slopes.count > 0 { print_slopes(tally.slopes) }
}

fn print_slopes(tally: SlopeTally) {
  cost = (tally.cost / cost_per_bit).with_commas()
  saved = (tally.saved / cost_per_bit).with_commas()
  Console.print(
    "slopes stored: {tally.count.with_commas()}, which cost {cost} bits and saved {saved}"
  )
}

// Nothing is printed for a file until all of it has been checked.
pub fn list(archive: Path, by_stretch: Bool) {
  var reader = FrameReader.open(archive)
  while unpacking.next_entry(edit reader) is some(entry) {
    if by_stretch { list_stretches(entry, edit reader) } else { list_largest(entry, edit reader) }
  }
}

fn list_largest(entry: Entry, edit reader: FrameReader) {
  var largest = List.filled(entry.errors.size, MaxError(0))
  unpacking.each_error_run(entry, edit reader, run => {
    for band, error in run.errors { largest[band] = max(largest[band], error) }
  })

  print_heading(entry)
  if entry.line is some(line) and line.trace_count > 0 { print_errors("  ", line.samples, largest) }
}

// It reads the file twice, since holding the stretches until it's checked would take memory for
// each.
fn list_stretches(entry: Entry, edit reader: FrameReader) {
  reader.look_ahead((edit ahead) => unpacking.each_error_run(entry, edit ahead, _ => {}))
  print_heading(entry)
  unpacking.each_error_run(entry, edit reader, run => {
    Console.print("  traces {run.start + 1}-{run.end}")
    print_errors("    ", run.samples, run.errors)
  })
}

fn print_heading(entry: Entry) {
  name = printf.replace_control_chars(entry.name)
  if entry.line is some(line) and line.trace_count > 0 {
    traces = line.trace_count.with_noun("trace", "traces")
    Console.print("{name}: {traces} of {line.samples.with_noun("sample", "samples")}")
  } else {
    Console.print("{name}: {entry.size.with_noun("byte", "bytes")}, exact")
  }
}

fn print_errors(indent: Str, samples: Size, errors: [MaxError]) {
  var start = 0
  for run in errors.chunks_by(error => error) {
    end = min(start + band_size * run.size, samples)
    accuracy = if run[0] == 0 { "exact" } else { "within {run[0]}" }
    Console.print("{indent}samples {start}-{end - 1}: {accuracy}")
    start = end
  }
}

// Each file appears only once it's whole and checked. Those before any damage are kept.
pub fn unpack(archive: Path, path: Path, resume: Bool) {
  claim before file_changes.SaveBatch.stage(_, _, _, options, _) { options.overwrite is :nothing }
  claim if not resume { placing.finish never called }

  // Every file is decoded, even one that's already here.
  claim never uses unpacking.each_error_run

  // It succeeds only at the archive's end, with every file before that placed.
  claim if succeeds {
    last unpacking.next_entry returned none
      and placing.place.calls.size == unpacking.next_entry.calls.size - 1
  }

  claim never uses files except [
    files.read,
    io.make_folders,
    io.Folder.open_to_edit,
    io.Folder.lock,
    file_changes.save_many,
    file_changes.SaveBatch.stage,
    placing.finish,
  ]

  var reader = FrameReader.open(archive)
  io.make_folders(path)
  folder = io.Folder.open_to_edit(path)

  // Two runs take turns, so that the folder doesn't get some files from each.
  _lock = folder.lock()
  var names = Set<Text>()
  while unpacking.next_entry(edit reader) is some(entry) {
    // `pack` never repeats a name, but if an archive did, one file might pass for the other.
    if not names.add(entry.name) { fail Refused.exists(entry.name) }
    outcome = placing.place(folder, entry, resume, edit reader)
    if resume {
      Console.print("{printf.replace_control_chars(entry.name)}: {outcome.message}")
    }
  }
}
