// Chooses the errors for a day's files, and writes their archive.
import cores
import ./bands { band_count, band_size }
import ./census { Cell, Census }
import ./error_rule { Rank, Setting }
import ./frames { FrameWriter }
import ./levels
import ./limits { Limits }
import ./measuring { StrengthMeter }
import ./packing { Planned, Tally }
import ./rounding { MaxError }
import ./search
import ./sized_file { Saved }
import ./sources { Source }
import ./stretches { Length }

// `solution` is what the search found, if there was an allowance.
pub data Plan { files: List<Planned>, solution: Solution? }

pub data Solution { setting: Setting, size: Size }

// With no allowance to fit, the errors are the limits. With no limits either, everything is exact.
pub fn plan_by_limits(sources: [Source], limits: Limits?) -> Plan {
  claim result.files.map(file => file.source) == sources
  claim if limits is some(given) { keeps_limits(result.files, given) }
  claim if limits is none { is_exact(result.files) }

  Plan { files: with_limits(sources, limits, 0), solution: none }
}

// The whole day has one level, so that no line or stretch is kept better than another.
pub fn plan_by_allowance(
  sources: [Source],
  limits: Limits?,
  allowance: Size,
  length: Length,
) -> Plan {
  claim if succeeds {
    result.solution is some(solution)
      and solution.size <= allowance
      and solution.setting.length == length
  }

  claim if succeeds { result.files.map(file => file.source) == sources }
  claim if succeeds and limits is some(given) { keeps_limits(result.files, given) }
  claim if succeeds and limits is none { keeps_half(result) }

  files = with_limits(sources, limits, MaxError.max_value())
  coarsest = if limits is none { levels.half_level } else { levels.top_level }
  census = take_census(files, length)
  found = search.finest_fit(
    allowance,
    coarsest,
    level => census.saving(Setting { length, level }),
    level => archive_size(files, Setting { length, level }),
  )

  setting = Setting { length, level: found.level }
  choices = census.refinements(setting)
  (count, size) = search.spend_leftover(
    allowance,
    found.size,
    found.size_below,
    choices.size,
    count => census.saving(refined(setting, choices[..count])),
    count => archive_size(files, refined(setting, choices[..count])),
  )

  Plan { files, solution: Solution { setting: refined(setting, choices[..count]), size } }
}

// These three say what bounds a plan sets. `packing.write_file` claims that every error keeps them.
pub spec fn is_exact(files: [Planned]) -> Bool {
  every file in files {
    every limit in file.limits { limit == 0 }
  }
}

pub spec fn keeps_limits(files: [Planned], limits: Limits) -> Bool {
  every file in files {
    if file.source.line is some(line) {
      limits.are_kept_by(line.samples, file.limits)
    } else {
      file.limits.is_empty()
    }
  }
}

spec fn keeps_half(plan: Plan) -> Bool {
  plan.solution is some(solution) and solution.setting.level <= levels.half_level
}

fn take_census(files: [Planned], length: Length) -> Census {
  lines = files.filter(file => file.source.line is not none)
  var census = Census.new(lines.sum(file => file.source.size / 2))
  for file in files {
    line = file.source.line else continue
    var meter = StrengthMeter.open(file.source), start = 0
    while start < line.trace_count {
      stretch = stretches.starting_at(start, line.trace_count, length)
      for band, strength in meter.measure(stretch) {
        depth = min(line.samples - band * band_size, band_size)
        census.add(Cell {
          rank: Rank.of(file.number, stretch, band, strength),
          limit: file.limits[band],
          samples: depth * (stretch.end - stretch.start),
        })
      }

      start = stretch.end
    }
  }

  census
}

fn refined(setting: Setting, chosen: [Rank]) -> Setting {
  Setting { ..setting, last_refined: chosen.last() }
}

fn with_limits(sources: [Source], limits: Limits?, otherwise: MaxError) -> List<Planned> {
  List.filled_by(sources.size, number => {
    source = sources[number]
    Planned { number, source, limits: limits_by_band(source, limits, otherwise) }
  })
}

fn limits_by_band(source: Source, limits: Limits?, otherwise: MaxError) -> List<MaxError> {
  line = source.line else return []
  limits?.by_band(line.samples) else List.filled(band_count(line.samples), otherwise)
}

// Packs the files side by side, and keeps only the size. So that's exact, and not an estimate.
fn archive_size(files: [Planned], setting: Setting) -> Size {
  sizes = cores.map(files, file => {
    var writer = FrameWriter.start(_ => {})
    before = writer.size
    _ = packing.write_file(file, setting, edit writer, _ => {})
    writer.size - before
  })

  frames.empty_archive_size + sizes.sum()
}

// Returns what was saved, and a tally of what's in it.
pub fn write_archive(plan: Plan, path: Path) -> (Saved, Tally) {
  claim if succeeds and plan.solution is some(solution) { result.0.contents.size == solution.size }
  claim never uses files except [files.read, sized_file.save_with]

  // Each file is written once, in order, with its planned limits and the day's setting.
  claim before packing.write_file(file, setting) {
    plan.files.get(packing.write_file.calls.size) == file and setting == plan.solution?.setting
  }

  claim if succeeds { packing.write_file.calls.size == plan.files.size }

  // Once they've all been read, each is found to be as it was at the first look.
  claim if succeeds {
    after packing.write_file returned _ {
      every file in plan.files { file.source.was_seen_unchanged() }
    }
  }

  var tally = Tally {}
  saved = sized_file.save_with(path, plan.solution?.size, add => {
    var writer = FrameWriter.start(add)
    for file in plan.files {
      tally.add(packing.write_file(file, plan.solution?.setting, edit writer, add))
    }

    writer.finish(add)

    // Packing may take minutes, so we look again at the last moment.
    check_unchanged(plan.files)
    if not frames.may_replace(path) { fail Taken {} }
  })

  (saved, tally)
}

fn check_unchanged(files: [Planned]) {
  claim if succeeds {
    every file in files { file.source.was_seen_unchanged() }
  }

  for file in files { file.source.check_unchanged() }
}

// Something that isn't an archive was saved under the archive's name meanwhile.
pub data Taken {}
