// The errors that an archive states for each trace, in one line after another.
pub fn stated_errors(archive: Path) -> List<List<MaxError>> {
  var reader = FrameReader.open(archive), stated = List<List<MaxError>>()
  while next_entry(edit reader) is some(entry) {
    var in_line = List<List<MaxError>>()
    each_error_run(entry, edit reader, run => {
      expect run.start == in_line.size < run.end and in_line.last() != run.errors
      in_line.grow_to(run.end, run.errors)
    })

    stated.append(in_line)
  }

  stated
}
