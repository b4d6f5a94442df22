import system { FakeDisk }

with Fs, Disk, FileInfo, FileControl = FakeDisk.new()

test "a file is replaced just when it has the planned size" (pieces: List<List<u8>>) {
  contents = pieces.flatten()
  planned = max(contents.size + each(-1, 0, 1), 0)
  io.save("file", "old")
  saved = save_with("file", planned, add => for piece in pieces { add(piece) }) catch WrongSize(_) {
    expect planned != contents.size and io.read_text("file") == "old"
    return
  }

  expect saved.size == planned and io.read("file") == contents and contents.size == planned
}
