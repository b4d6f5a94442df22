import system { FakeDisk }

with Fs, Disk, FileInfo, FileControl = FakeDisk.new()

fn finish_with(short: [u8], whole: [u8]) {
  Fs.files["home/line"] = short
  finish(io.Folder.open_to_edit("home"), "line", add => add(whole))
}

fn expect_only(contents: [u8]) {
  expect io.list_names("home") == ["line"] and io.read("home/line") == contents
}

test "a file gives way just when the whole one begins with it" (short: List<u8>, more: List<u8>) {
  whole = each(short + more, more + short, more)
  finish_with(short, whole) catch failure {
    expect failure.reason is :exists and not whole.starts_with(short)
    expect_only(short)
    return
  }

  expect whole.starts_with(short)
  expect_only(whole)
}

test "one byte that differs keeps a long file, wherever it is" {
  whole = List.filled_by(3 * bytes_per_read, at => u8(at % 251))
  var short = copy whole[..2 * bytes_per_read + 9]
  finish_with(short, whole)
  expect_only(whole)

  short[each(0, bytes_per_read - 1, bytes_per_read, short.size - 1)] ^= 1
  expect finish_with(short, whole) fails io.Error { reason: :exists, .. }
  expect_only(short)
}

test "a file that's still being written is left to its writer" {
  io.make_folders("home")
  file = io.open_to_write("home/line")
  expect finish_with("", "whole") fails io.Error { reason: :busy, .. }
  file.add("a new recording")
  expect_only("a new recording")
}

test "a disk with no links, such as a stick's, will do" {
  (Fs.supports_links, Fs.supports_swaps, Fs.supports_new_renames) = (false, false, false)
  finish_with("wh", "whole")
  expect_only("whole")
}
