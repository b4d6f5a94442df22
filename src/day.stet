// Chooses the errors for a day's files, and writes their archive.
import cores
import io
import ./bands { band_count }
import ./frames { FrameWriter }
import ./levels { Level }
import ./limits { Limits }
import ./packing { Source }
import ./rounding { MaxError }
import ./search
import ./strength { Gauge, Strength }
import ./traces { SlopeTally }

// A file, and the error of each of its bands.
pub data Planned { source: Source, errors: List<MaxError> }

// `search` is what the search found, if there was an allowance.
pub data Plan { files: List<Planned>, search: search.Try? }

// A file, with the strength and the limit of each of its bands.
data Measured { source: Source, bands: List<(Strength, MaxError)> }

// With no allowance to fit, the errors are the limits. With no limits either, everything is exact.
pub fn plan_by_limits(sources: [Source], limits: Limits?) -> Plan {
  files = sources.map(source => Planned { source, errors: limits_by_band(source, limits, 0) })
  Plan { files, search: none }
}

// The whole day has one level, so that no line is kept better than another.
pub fn plan_by_allowance(sources: [Source], limits: Limits?, allowance: Size) -> Plan {
  claim if succeeds { result.search is some(found) and found.size <= allowance }

  measured = cores.map(sources, source => measure(source, limits))
  coarsest = if limits is none { levels.half_level } else { levels.top_level }
  samples = sources.filter(source => source.samples is not none).sum(source => source.size / 2)
  found = search.finest_fit(allowance, coarsest, samples, level => {
    archive_size(plan_at(measured, level))
  })

  fitting = plan_at(measured, found.level)
  choices = if found.level == 0 { List<Refinement>() } else { refinements(measured, found.level) }
  (count, size) = search.spend_leftover(allowance, found.size, choices.size, count => {
    archive_size(refined(fitting, choices[..count]))
  })

  Plan { files: refined(fitting, choices[..count]), search: search.Try { ..found, size } }
}

// The smaller error that a band would have at the level below.
data Refinement { file: Size, band: Size, strength: Strength, error: MaxError }

// The faintest bands come first, and the deepest among equals.
fn refinements(measured: [Measured], level: Level) -> List<Refinement> {
  require level > 0

  var found = List<Refinement>()
  for file, each in measured {
    for band, (strength, limit) in each.bands {
      error = levels.error_at(level - 1, strength, limit)
      if error < levels.error_at(level, strength, limit) {
        found.push(Refinement { file, band, strength, error })
      }
    }
  }

  found.sorted_by(each => (each.strength, -each.band))
}

fn refined(take files: List<Planned>, chosen: [Refinement]) -> List<Planned> {
  for each in chosen { files[each.file].errors[each.band] = each.error }
  files
}

fn limits_by_band(source: Source, limits: Limits?, otherwise: MaxError) -> List<MaxError> {
  samples = source.samples else 0
  limits?.by_band(samples) else List.filled(band_count(samples), otherwise)
}

fn measure(source: Source, limits: Limits?) -> Measured {
  var gauge = Gauge.new(source.samples else 0)
  _ = source.each_trace((_, edit trace) => gauge.add(trace))
  strengths = gauge.strengths()
  largest = limits_by_band(source, limits, MaxError.max_value())
  Measured {
    source,
    bands: List.filled_by(strengths.size, band => (strengths[band], largest[band])),
  }
}

fn plan_at(measured: [Measured], level: Level) -> List<Planned> {
  measured.map(file => Planned {
    source: file.source,
    errors: file.bands.map(((strength, limit)) => levels.error_at(level, strength, limit)),
  })
}

// Packs the files side by side, and keeps only the size. So that's exact, and not an estimate.
fn archive_size(files: [Planned]) -> Size {
  sizes = cores.map(files, file => {
    var writer = FrameWriter.start(_ => {})
    before = writer.size
    _ = packing.write_file(file.source, file.errors, edit writer, _ => {})
    writer.size - before
  })

  frames.empty_archive_size + sizes.sum()
}

// Returns the archive's size, and the slopes in it.
pub fn write_archive(plan: Plan, path: Path) -> (Size, SlopeTally) {
  claim if succeeds and plan.search is some(found) { result.0 == found.size }

  var size = 0, tally = SlopeTally {}
  io.save_with(path, add => {
    var writer = FrameWriter.start(add)
    for file in plan.files {
      tally.add(packing.write_file(file.source, file.errors, edit writer, add))
    }

    writer.finish(add)
    size = writer.size

    // Failing here leaves no archive, and so none that's over the allowance.
    if plan.search is some(found) and size != found.size { fail Changed {} }
  })

  (size, tally)
}

// A file was rewritten between the search and the writing.
pub data Changed {}
