// What other programs may do while a command runs.
import file_details
import io
import sim
import server/scenarios { CommandResult, main_host, run_command }

// Runs a command again and again, and pauses it for `disturb` just before its first file operation,
// then its second, and so on. `disturb` is given the process. `prepare` sets the scene for each
// run, and `judge` gets each one's result. Returns the result of a last run that isn't disturbed.
pub fn at_each_file_operation(
  arguments: Str,
  prepare: fn(),
  disturb: concurrent fn(Int),
  judge: fn(CommandResult),
) -> CommandResult {
  var operation = 1
  loop {
    prepare()
    (result, disturbed) =
      sim.pause_at_file_operation(operation, 1m, () => run_command(arguments), disturb)
    if disturbed is none {
      expect operation > 1
      return result
    }

    judge(result)
    operation += 1
  }
}

// What another program may do to an input.
pub type Change = grown | cut | rewritten | backdated | replaced | removed | made_a_folder

// Each change gives itself away by just one of the file's size, time and identity.
pub fn make_change(change: Change, name: Str) {
  main_host().run_function(() => {
    path: Path = "./{name}"
    var modified = io.stat(path)?.modified else panic("{name} is missing")

    // A line keeps its headers, so there's nothing to warn of.
    var other = io.read(path)
    other.last_items(16).reverse()
    match change {
      :grown => io.open_to_write(path).add("more")
      :cut => io.open_to_write(path).resize(9)
      :rewritten | :backdated => {
        io.open_to_write(path).write_at(0, other)
        modified.seconds += if change is :rewritten { 1 } else { -1 }
      }
      :replaced => io.save(path, other)
      :removed | :made_a_folder => io.remove(path)
    }

    if change is :made_a_folder { io.make_folders(path) }
    if change is not :removed { file_details.set_times(path, modified, modified) }
  })
}
