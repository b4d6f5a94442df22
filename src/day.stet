// Chooses the errors for a day's files, and writes their archive.
import cores
import io
import ./bands { band_count }
import ./frames { FrameWriter }
import ./levels { Level }
import ./limits { Limits }
import ./packing { Source }
import ./rounding { MaxError }
import ./saving { Saved }
import ./search
import ./strength { Strength, strength_per_unit }
import ./stretches
import ./traces { SlopeTally }

// A file, and the error of each of its bands.
pub data Planned { source: Source, errors: List<MaxError> }

// `search` is what the search found, if there was an allowance.
pub data Plan { files: List<Planned>, search: search.Try? }

// A file, with the strength and the limit of each of its bands.
data Measured { source: Source, bands: List<(Strength, MaxError)> }

// With no allowance to fit, the errors are the limits. With no limits either, everything is exact.
pub fn plan_by_limits(sources: [Source], limits: Limits?) -> Plan {
  claim result.files.map(file => file.source) == sources
  claim if limits is some(given) { keeps_limits(result.files, given) }
  claim if limits is none { is_exact(result.files) }

  files = sources.map(source => Planned { source, errors: limits_by_band(source, limits, 0) })
  Plan { files, search: none }
}

// The whole day has one level, so that no line is kept better than another.
pub fn plan_by_allowance(sources: [Source], limits: Limits?, allowance: Size) -> Plan {
  claim if succeeds { result.search is some(found) and found.size <= allowance }
  claim if succeeds { result.files.map(file => file.source) == sources }
  claim if succeeds and limits is some(given) { keeps_limits(result.files, given) }
  claim if succeeds and limits is none {
    any measure_day returned measured { keeps_half(result.files, measured) }
  }

  // This is the share that `pack` prints.
  claim if succeeds and result.search is some(found) {
    any measure_day returned measured { keeps_share(result.files, measured, found.level) }
  }

  measured = measure_day(sources, limits)
  coarsest = if limits is none { levels.half_level } else { levels.top_level }
  samples = sources.filter(source => source.samples is not none).sum(source => source.size / 2)
  found = search.finest_fit(allowance, coarsest, samples, level => {
    archive_size(plan_at(measured, level))
  })

  fitting = plan_at(measured, found.level)
  choices = if found.level == 0 { List<Refinement>() } else { refinements(measured, found.level) }
  (count, size) = search.spend_leftover(allowance, found.size, choices.size, count => {
    archive_size(refined(fitting, choices[..count]))
  })

  files = refined(fitting, choices[..count])

  // Spending the leftover only ever lowers an error.
  prove is_as_fine_as(files, measured, found.level)
  prove every at, file in files {
    every band, error in file.errors { error <= measured[at].bands[band].1 }
  }

  Plan { files, search: search.Try { ..found, size } }
}

pub spec fn is_exact(files: [Planned]) -> Bool {
  every file in files {
    every error in file.errors { error == 0 }
  }
}

pub spec fn keeps_limits(files: [Planned], limits: Limits) -> Bool {
  every file in files { limits.are_kept_by(file.source.samples else 0, file.errors) }
}

spec fn keeps_half(files: [Planned], measured: [Measured]) -> Bool {
  has_same_bands(files, measured) and every at, file in files {
    every band, error in file.errors { 2 * error * strength_per_unit <= measured[at].bands[band].0 }
  }
}

spec fn keeps_share(files: [Planned], measured: [Measured], level: Level) -> Bool {
  has_same_bands(files, measured) and every at, file in files {
    every band, error in file.errors {
      levels.is_within_share(error, level, measured[at].bands[band].0)
    }
  }
}

spec fn has_same_bands(files: [Planned], measured: [Measured]) -> Bool {
  files.size == measured.size and every at, file in files {
    file.source == measured[at].source and file.errors.size == measured[at].bands.size
  }
}

// Whether no error is larger than this level's.
spec fn is_as_fine_as(files: [Planned], measured: [Measured], level: Level) -> Bool {
  has_same_bands(files, measured) and every at, file in files {
    every band, error in file.errors { error <= measured[at].error_at(level, band) }
  }
}

// The smaller error that a band would have at the level below.
data Refinement { file: Size, band: Size, strength: Strength, error: MaxError }

// The faintest bands come first, and the deepest among equals.
fn refinements(measured: [Measured], level: Level) -> List<Refinement> {
  require level > 0
  claim every each in result {
    each.file < measured.size
      and each.band < measured[each.file].bands.size
      and each.error < measured[each.file].error_at(level, each.band)
  }

  var found = List<Refinement>()
  for file, each in measured {
    for band, (strength, limit) in each.bands {
      error = levels.error_at(level - 1, strength, limit)
      if error < levels.error_at(level, strength, limit) {
        found.push(Refinement { file, band, strength, error })
      }
    }
  }

  found.sorted_by(each => (each.strength, -each.band))
}

fn refined(take files: List<Planned>, chosen: [Refinement]) -> List<Planned> {
  for each in chosen { files[each.file].errors[each.band] = each.error }
  files
}

fn limits_by_band(source: Source, limits: Limits?, otherwise: MaxError) -> List<MaxError> {
  samples = source.samples else 0
  limits?.by_band(samples) else List.filled(band_count(samples), otherwise)
}

fn measure_day(sources: [Source], limits: Limits?) -> List<Measured> {
  claim if succeeds { result.map(file => file.source) == sources }
  claim if succeeds and limits is some(given) {
    every file in result { file.has_limits(given) }
  }

  cores.map(sources, source => measure(source, limits))
}

fn measure(source: Source, limits: Limits?) -> Measured {
  claim if succeeds { result.source == source }
  claim if succeeds and limits is some(given) { result.has_limits(given) }

  strengths = source.strengths(source.stretch_at(0, stretches.whole_line))
  largest = limits_by_band(source, limits, MaxError.max_value())
  Measured {
    source,
    bands: List.filled_by(strengths.size, band => (strengths[band], largest[band])),
  }
}

spec fn Measured.has_limits(self, limits: Limits) -> Bool {
  limits.are_kept_by(@source.samples else 0, @bands.map(band => band.1))
}

spec fn Measured.error_at(self, level: Level, band: Size) -> MaxError {
  require band < @bands.size

  levels.error_at(level, @bands[band].0, @bands[band].1)
}

fn plan_at(measured: [Measured], level: Level) -> List<Planned> {
  claim is_as_fine_as(result, measured, level)

  measured.map(file => Planned {
    source: file.source,
    errors: file.bands.map(((strength, limit)) => levels.error_at(level, strength, limit)),
  })
}

// Packs the files side by side, and keeps only the size. So that's exact, and not an estimate.
fn archive_size(files: [Planned]) -> Size {
  sizes = cores.map(files, file => {
    var writer = FrameWriter.start(_ => {})
    before = writer.size
    _ = packing.write_file(file.source, file.errors, edit writer, _ => {})
    writer.size - before
  })

  frames.empty_archive_size + sizes.sum()
}

// Returns what was saved, and the slopes in it.
pub fn write_archive(plan: Plan, path: Path) -> (Saved, SlopeTally) {
  claim if succeeds and plan.search is some(found) { result.0.contents.size == found.size }
  claim never uses files except [files.read, saving.save_with]

  // Each file is written once, in order, with its planned errors.
  claim before packing.write_file(source, errors) {
    plan.files.get(packing.write_file.calls.size) is some(file)
      and file.source == source
      and file.errors == errors
  }

  claim if succeeds { packing.write_file.calls.size == plan.files.size }

  var tally = SlopeTally {}
  saved = saving.save_with(path, plan.search?.size, add => {
    var writer = FrameWriter.start(add)
    for file in plan.files {
      tally.add(packing.write_file(file.source, file.errors, edit writer, add))
    }

    writer.finish(add)

    // Packing may take minutes, so we look again at the last moment.
    if not frames.may_replace(path) { fail Taken {} }
  }) catch saving.WrongSize(_) {
    fail Changed {}
  }

  (saved, tally)
}

// A file was rewritten between the search and the writing.
pub data Changed {}

// Something that isn't an archive was saved under the archive's name meanwhile.
pub data Taken {}
