// Reads the errors and the share out of what `list` and `pack` print.
import ./machine { succeed }

// The error that `list` states for each band of a line.
pub fn stated_errors(archive: Str, name: Str = "a.DT1") -> List<u16> {
  listing = succeed("list {archive}")
  var rows = List<Str>(), is_named = false
  for row in listing.lines() {
    if not row.starts_with(" ") { is_named = row.starts_with("{name}: ") }
    if is_named { rows.push(row) }
  }

  errors_in(rows)
}

fn errors_in(rows: [Str]) -> List<u16> {
  var errors = List<u16>()
  for row in rows {
    ["samples", range, ..] = row.words().list() else continue
    end = range.trim_suffix(":").cut('-').1?.to_int() else panic("a range has an end")
    errors.grow_to(end / 32 + 1, u16(row.words().last()?.to_int() else 0))
  }

  errors
}

// Each heading of `list --by-stretch`, as (first, last), for an archive of one line.
pub fn stated_runs(archive: Str) -> List<(Int, Int)> {
  succeed("list --by-stretch {archive}").lines().filter_map(row => {
    (first, last) = (try row.strip_prefix("  traces ")).cut('-')
    (try first.to_int(), try last?.to_int())
  })
}

// The errors that `list --by-stretch` states for each trace of that line.
pub fn stated_by_trace(archive: Str) -> List<List<u16>> {
  var stated = List<List<u16>>()
  sections = succeed("list --by-stretch {archive}").split_text("\n  traces ").map(text => copy text)
  for at, (first, last) in stated_runs(archive) {
    expect first == stated.size + 1
    stated.grow_to(last, errors_in(sections[at + 1].lines()))
  }

  stated
}

// The N of "errors are at most N% of the strength".
pub fn stated_share(summary: Str) -> F64 {
  percentage = summary.words().first_where(word => word.ends_with("%"))
  percentage?.trim_suffix("%").to_float() else panic("no share is stated")
}
