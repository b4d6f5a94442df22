// Runs commands on a simulated machine, and says what they may answer.
import io
import server/scenarios { CommandResult, main_host, read_file_bytes, run_command }
import /src/made_up
import /src/main { with_files }

pub const notes = "ANTENNA SEPARATION = 0.25\r\n"

pub fn line() -> List<u8> { made_up.line(made_up.layers(40, 96, 1.5, halving: 12.0)) }

// Runs the scene on a machine that has a.DT1, which is `line()`, and a.HD, which is `notes`.
pub fn with_survey(scene: fn()) {
  recorded = line()
  with_files([("a.DT1", recorded), ("a.HD", notes)], scene)
}

// Returns what the command printed.
pub fn succeed(arguments: Str) -> Text {
  result = run_command(arguments)
  expect result.exit_code == 0 and result.stderr == ""
  result.stdout
}

pub fn expect_too_small(arguments: Str) {
  result = run_command(arguments)
  expect result.exit_code == 1 and result.stdout == "" and result.stderr.contains("too small")
}

pub fn refusal(exit_code: Int, message: Str) -> CommandResult {
  CommandResult { exit_code, stderr: "strata: {message}\n" }
}

pub fn taken(name: Str) -> CommandResult {
  refusal(2, "{name} is already in that folder, so it wasn't replaced")
}

pub fn differs(name: Str) -> CommandResult {
  refusal(2, "{name} is already in that folder with other contents, so it wasn't replaced")
}

pub fn bytes_of(path: Str) -> List<u8> { read_file_bytes(path) else panic("{path} is missing") }

// Each name in home/, with the size, time and identity of what has it.
pub fn home_listing() -> List<io.Entry> { main_host().run_function(() => io.list("home")) }

// Removes a file or a whole folder, if it's there.
pub fn remove(name: Str) { main_host().run_function(() => io.remove_tree("./{name}")) }
