// Puts a whole file in the place of one that was cut short.
//
// A shorter file of the same name may be another day's recording, so it gives way only if the whole
// one begins with every byte of it.
import codec
import io

const bytes_per_read = 64 * 1024

// Fails with `exists` if the file isn't the start of what `fill` adds.
pub fn finish<E>(folder: io.Folder, name: Str, fill: fn(fn([u8]) fails io.Error) fails E | io.Error)
    fails E | io.Error {
  // Nothing is written or renamed over. All that's removed is our own new file, or one that was
  // just found to be its start.
  claim never uses files except [
    files.read,
    io.Folder.stage_with,
    io.Folder.rename_new,
    io.Folder.remove,
  ]
  claim before io.Folder.remove(place, removed) {
    last io.Folder.stage_with(at: staged) returned _
      and (removed == staged
        or (last is_start_of(start, file) returned true
          and start.name == place.name_of(removed)
          and file.name == place.name_of(staged)))
  }

  claim if succeeds {
    last io.Folder.stage_with(at: staged) returned _
      and last io.Folder.rename_new(_, from, to) returned _
      and from == staged
      and to == name
  }

  hidden = ".{codec.hex(Random.bytes(8))}"
  whole = "{hidden}.saving~"
  folder.stage_with(name, at: whole, mode: 0o666, fill: fill)
  put_in_place(folder, name, whole, "{hidden}.aside~") catch failure {
    folder.remove(whole)
    fail failure
  }
}

// A rename over the short file would lose whatever another program had saved since we looked. So
// it's moved aside, where nobody else will find it, and checked again there.
fn put_in_place(folder: io.Folder, name: Str, whole: Str, aside: Str) {
  check_start(folder, name, whole)
  folder.rename_new(name, aside)
  {
    check_start(folder, aside, whole)
    folder.rename_new(whole, name)
  } catch failure {
    folder.rename_new(aside, name)
    fail failure
  }

  folder.remove(aside)
}

fn check_start(folder: io.Folder, short: Str, whole: Str) {
  // It may be a recording that has only just begun to arrive.
  if folder.is_open_for_writing(short) == true { fail folder.error(short, :busy) }
  if not is_start_of(folder.open(short), folder.open(whole)) { fail folder.error(short, :exists) }
}

fn is_start_of(short: io.File, whole: io.File) -> Bool {
  claim never uses files except [files.read]
  claim every start: List<u8>, all: List<u8> {
    if succeeds and io.holds(short.name, start) and io.holds(whole.name, all) {
      result == (start.size <= all.size and all[..start.size] == start)
    }
  }

  size = short.size()
  var at = 0
  while at < size {
    invariant 0 <= at <= size
    invariant every start: List<u8>, all: List<u8> {
      if io.holds(short.name, start) and io.holds(whole.name, all) {
        size == start.size and at <= all.size and all[..at] == start[..at]
      }
    }

    count = min(bytes_per_read, size - at)
    bytes = short.read_exact(at, count) else return false
    if whole.read_exact(at, count) != bytes { return false }
    at += count
  }

  true
}
