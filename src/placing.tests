import system { FakeDisk }
import ./dt1 { header_size }
import ./made_up
import ./packing { pack, unpack }
import ./sources { source_of }

with Fs, Disk, FileInfo, FileControl = FakeDisk.new()

test "one byte that differs from the restored file's is found, wherever it is" {
  pack(source_of("a.DT1", made_up.line(made_up.noise(300, 70, 20_000)) + [1, 2, 3]), [50, 3, 0])
  restored = unpack()
  var found: List<List<u8>> = [restored, restored + [0], restored[..restored.size - 1]]
  for at in [0, header_size, 70_000, restored.size - 4, restored.size - 1] {
    found.push(restored)
    found[found.size - 1][at] ^= 1
  }

  for contents in found {
    io.save("found", contents)
    var reader = FrameReader.open("archive")
    entry = unpacking.next_entry(edit reader) else panic("there's one file")
    expect is_restored_in(io.open("found"), entry, edit reader) == (contents == restored)
  }
}

fn finish_with(short: [u8], whole: [u8]) {
  Fs.files["home/line"] = short
  finish(io.Folder.open_to_edit("home"), "line", add => add(whole))
}

fn expect_only(contents: [u8]) {
  expect io.list_names("home") == ["line"] and io.read("home/line") == contents
}

test "a file gives way just when the whole one begins with it" (short: List<u8>, more: List<u8>) {
  whole = each(short + more, more + short, more)
  finish_with(short, whole) catch failure {
    expect failure.reason is :exists and not whole.starts_with(short)
    expect_only(short)
    return
  }

  expect whole.starts_with(short)
  expect_only(whole)
}

test "one byte that differs keeps a long file, wherever it is" {
  whole = List.filled_by(3 * bytes_per_read, at => u8(at % 251))
  var short = copy whole[..2 * bytes_per_read + 9]
  finish_with(short, whole)
  expect_only(whole)

  short[each(0, bytes_per_read - 1, bytes_per_read, short.size - 1)] ^= 1
  expect finish_with(short, whole) fails io.Error { reason: :exists, .. }
  expect_only(short)
}

test "a file that's still being written is left to its writer" {
  io.make_folders("home")
  file = io.open_to_write("home/line")
  expect finish_with("", "whole") fails io.Error { reason: :busy, .. }
  file.add("a new recording")
  expect_only("a new recording")
}

test "a disk with no links, such as a stick's, will do" {
  (Fs.supports_links, Fs.supports_swaps, Fs.supports_new_renames) = (false, false, false)
  finish_with("wh", "whole")
  expect_only("whole")
}

// The short file may have been moved aside, but it's never lost before the whole one has its name.
fn expect_nothing_lost() {
  if io.exists("home/line") {
    expect io.read_text("home/line") is "wh" | "whole"
  } else {
    expect io.list_names("home")
      .any(name => name.ends_with(".aside~") and io.read_text("home/{name}") == "wh")
  }
}

test "a power cut at any point leaves the short file or the whole one" {
  io.make_folders("home")
  io.save("home/line", "wh")
  changes = each(0..=20)
  Disk.power_loss_after = changes
  var is_done = true
  finish(io.Folder.open_to_edit("home"), "line", add => add("whole")) catch _ { is_done = false }
  Disk.restart(each(0..6))
  expect_nothing_lost()
  if changes == 20 { expect is_done }  // So no change was left out.
  if is_done { expect_only("whole") }
}

test "a failure of any call leaves the short file or the whole one" {
  calls = each(0..=80)
  Fs.failing_calls = [calls]
  var is_done = true
  finish_with("wh", "whole") catch _ { is_done = false }
  if calls == 80 { expect not Fs.failing_calls.is_empty() }  // So no call was left out.
  Fs.failing_calls = []
  expect_nothing_lost()
  if is_done { expect_only("whole") }
}
