// The command line. It exits with 1 if an archive or the allowance is refused, and with 2 for a
// mistake in the arguments or a file that can't be read or written.
import cli
import io
import settings
import system
import ./commands
import ./frames
import ./limits { Limits }
import ./refusals { Refused }
import ./search
import ./sized_file
import ./stretches

// Compresses ground-penetrating radar lines, with an error that suits each depth.
type Command =
  | pack(files: Files, PackOptions)  // put DT1 lines, and other files as they are, in an archive
  | list(archive: cli.File, ListOptions)  // check an archive, and state its errors at each depth
  | unpack(archive: cli.File, UnpackOptions)  // restore an archive's files

type Files = List<cli.File> where it.size > 0

data PackOptions {
  out: cli.File,            // the archive to write
  allowance: Allowance?,    // the most bytes that the archive may take, such as 500K or 2.5M
  error: Limits?,           // the largest error, as N or by depth in samples: 0:200,128:20
  stretch: StretchLength?,  // traces in a stretch: 32 or more, or line (default: 256)
}

data ListOptions {
  by_stretch: Bool,  // state the errors of each stretch, and not the largest along each line
}

data UnpackOptions {
  out: cli.File,  // the folder to put the files in
  resume: Bool,   // pass over the files that are already there, and finish any that were cut short
}

data Allowance { bytes: Size }

Allowance is Shown {
  fn text(self) -> Text { "{@bytes}" }
}

// K and M are powers of 1,000, the smaller of the two things that a link's bill might mean.
Allowance is FromText {
  misfit = "must be in bytes, such as 80000, 500K or 2.5MB, where a small b would mean bits"

  fn read(text: Str) -> Allowance? {
    if text.ends_with("b") { return none }
    Allowance { bytes: try Size.of(try settings.SizeBase.decimal.parse_size(text)) }
  }
}

data StretchLength { traces: stretches.Length }

StretchLength is Shown {
  fn text(self) -> Text {
    if @traces == stretches.whole_line { "line" } else { "{@traces}" }
  }
}

StretchLength is FromText {
  misfit = "must be a whole number from 32 up, or line"

  fn read(text: Str) -> StretchLength? {
    if text == "line" { return StretchLength { traces: stretches.whole_line } }

    // A number that's too large for a Size is longer than any line too.
    StretchLength { traces: try stretches.Length.of(try text.bytes.parse_size_clamped()) }
  }
}

Command is cli.Cli

PackOptions is cli.Cli {
  out as "-o --out ARCHIVE",
  allowance as "-a --allowance SIZE",
  error as "-e --error LIMITS",
  stretch as "-s --stretch N"
}

ListOptions is cli.Cli
UnpackOptions is cli.Cli { out as "-o --out FOLDER" }

fn run(command: Command) {
  match command {
    :pack(files, options) => {
      length = options.stretch?.traces else stretches.default_length
      commands.pack(files, options.out.path(), options.error, options.allowance?.bytes, length)
    }
    :list(archive, options) => commands.list(archive.path(), options.by_stretch)
    :unpack(archive, options) => commands.unpack(archive.path(), options.out.path(), options.resume)
  }
}

fn report(exit_code: u8, message: Str) -> u8 {
  io.report(exit_code, "strata: {system.unquoted_line(message)}")
}

// `reject_repeats` only covers options that take a value.
fn repeated_flag() -> Text? {
  var seen = Set<Text>()
  for argument in Env.args().map(argument => "{argument}") {
    if argument == "--" { break }
    if argument.starts_with("--") and not seen.add(argument) { return argument }
  }

  none
}

fn main() -> u8 {
  command = cli.read<Command>("strata", reject_repeats: true) catch e { return cli.report(e) }
  if command is :pack(_, options) and options.stretch is not none and options.allowance is none {
    return cli.report(cli.invalid("strata", "--stretch needs --allowance"))
  }

  if repeated_flag() is some(flag) {
    return cli.report(cli.invalid("strata", "{system.unquoted_line(flag)} was given twice"))
  }

  run(command) catch failure {
    return match failure {
      Refused(refused) => report(2, refused.text())
      io.Error(error) => report(2, error.unquoted())
      search.TooSmall(small) => report(
        1,
        "the allowance is too small: this takes {small.needed.with_commas()} bytes, unless --error allows more",
      )
      // A look at an input catches most changes, as an io.Error. This one kept its size and time,
      // and showed only in an archive of another size than the search found.
      sized_file.WrongSize(_) => report(2, "a file changed while it was being packed")
      frames.Damaged(damage) => report(1, damage.message)
    }
  }

  0
}
