// Saves a file as "input", and opens it to be packed under this name.
pub fn source_of(name: FileName, contents: [u8]) -> Source {
  io.save("input", contents)
  Source.open("input", name)
}
