// Saves a file only if it has the size that was planned.
//
// The bytes are counted here, as they go to the file, so this takes no writer's word for them.
import io

// For proofs, `contents` is all that was handed to the file.
pub type Saved {
  pub readonly size: Size = 0,
  pub readonly contents: ProofOnly<List<u8>> = proof_only([]),
}
  claim @size == @contents.size

// It came to another size, so it wasn't saved.
pub data WrongSize {}

// Like `io.save_with`. With no `size`, any will do.
pub fn save_with<E>(
  path: Path,
  size: Size?,
  fill: fn(fn([u8]) fails io.Error) fails E | io.Error,
) -> Saved fails E | io.Error | WrongSize {
  claim if succeeds and size is some(planned) { result.contents.size == planned }

  var saved = Saved {}
  io.save_with(path, add => {
    fill(bytes => saved.hand_over(bytes, add))

    // Failing here leaves the file as it was.
    if size is some(planned) and saved.size != planned { fail WrongSize {} }
  })

  saved
}

fn Saved.hand_over(edit self, bytes: [u8], add: fn([u8]) fails io.Error) {
  claim if succeeds { @contents == old @contents + bytes }

  add(bytes)
  @size += bytes.size
  @contents = proof_only(@contents + bytes)
}
