// Puts an archive's file in a folder, without losing anything that's there already.
import codec
import file_changes
import io
import ./frames { FrameReader }
import ./records { Entry }
import ./refusals { Refused }
import ./unpacking

const bytes_per_read = 64 * 1024

pub table Outcome | message: Str {
  restored        | "restored"
  already_here    | "already here"
  finished        | "finished"
}

// What's in the folder under a file's name. An obstacle is a longer file, or isn't a file at all.
type Occupant = nothing | shorter_file | full_size_file | obstacle

fn Occupant.of(found: io.Stat?, full_size: Size) -> Occupant {
  stat = found else return :nothing
  if stat.kind is not :file or stat.size > full_size { return :obstacle }
  if stat.size == full_size { :full_size_file } else { :shorter_file }
}

// Reads the entry's blocks, which have to come next. Without `resume`, the name has to be free.
pub fn place(folder: io.Folder, entry: Entry, resume: Bool, edit reader: FrameReader) -> Outcome {
  // A file is compared only if one of its name and full size was just seen in the folder.
  claim before check_same(_, checked) {
    last io.Folder.stat(_, name) returned some(found)
      and name == checked.name
      and found.kind is :file
      and found.size == checked.size
  }

  // It's already here only if it was then found to be the restored one.
  claim if succeeds and result is :already_here {
    last is_restored_in(file, compared) returned true
      and file.name == folder.name_of(entry.name)
      and compared == entry
  }

  // No other file is passed over.
  claim if succeeds and result is not :already_here { save_new returned _ or finish returned _ }

  if not resume {
    save_new(folder, entry, edit reader)
    return :restored
  }

  match Occupant.of(folder.stat(entry.name), entry.size) {
    // `save_new` refuses an obstacle after decoding, so that any damage is reported first.
    :nothing | :obstacle => {
      save_new(folder, entry, edit reader)
      :restored
    }
    :full_size_file => {
      check_same(folder, entry, edit reader)
      :already_here
    }
    :shorter_file => {
      finish_shorter(folder, entry, edit reader)
      :finished
    }
  }
}

// It's the rename that refuses a name that's taken. An earlier look would miss a recording that
// another program saves while we decode.
fn save_new(folder: io.Folder, entry: Entry, edit reader: FrameReader) {
  options = file_changes.SaveOptions { mode: 0o666, overwrite: :nothing }
  file_changes.save_many((edit batch) => {
    batch.stage(folder, entry.name, options, add => unpacking.restore_file(entry, edit reader, add))
  }) catch io.Error { reason: :exists, .. } {
    fail Refused.exists(entry.name)
  }
}

// Fails unless the file in the folder is byte for byte the restored one.
fn check_same(folder: io.Folder, entry: Entry, edit reader: FrameReader) {
  claim never uses files except [files.read]

  file = folder.open(entry.name)
  first_look = file.stat()
  if not is_restored_in(file, entry, edit reader) { fail Refused.differs(entry.name) }

  // Decoding takes a while, and another program may have changed what we'd already compared.
  if folder.stat(entry.name) != first_look { fail file.error(:changed) }
}

// Whether a file holds just what `restore_file` gives. It decodes to the end even after a
// difference, so that a damaged archive isn't blamed on the file.
fn is_restored_in(file: io.File, entry: Entry, edit reader: FrameReader) -> Bool {
  var input = file.reader(), is_same = true
  unpacking.restore_file(entry, edit reader, bytes => {
    is_same =
      is_same and input.fill(bytes.size) >= bytes.size and input.buffered().starts_with(bytes)
    if is_same { input.skip(bytes.size) }
  })

  is_same and input.fill(1) == 0
}

fn finish_shorter(folder: io.Folder, entry: Entry, edit reader: FrameReader) {
  finish(folder, entry.name, add => {
    unpacking.restore_file(entry, edit reader, add)
  }) catch io.Error { reason: :exists, .. } {
    fail Refused.exists(entry.name)
  }
}

// Puts a whole file in the place of one that was cut short. That may be another day's recording, so
// this fails with `exists` unless it's the start of what `fill` adds.
pub fn finish<E>(folder: io.Folder, name: Str, fill: fn(fn([u8]) fails io.Error) fails E | io.Error)
    fails E | io.Error {
  // Nothing is written or renamed over. All that's removed is our own new file, or one that was
  // just found to be its start.
  claim never uses files except [
    files.read,
    io.Folder.stage_with,
    io.Folder.rename_new,
    io.Folder.remove,
  ]
  claim before io.Folder.remove(place, removed) {
    last io.Folder.stage_with(at: staged) returned _
      and (removed == staged
        or (last is_start_of(start, file) returned true
          and start.name == place.name_of(removed)
          and file.name == place.name_of(staged)))
  }

  claim if succeeds {
    last io.Folder.stage_with(at: staged) returned _
      and last io.Folder.rename_new(_, from, to) returned _
      and from == staged
      and to == name
  }

  hidden = ".{codec.hex(Random.bytes(8))}"
  whole = "{hidden}.saving~"
  folder.stage_with(name, at: whole, mode: 0o666, fill: fill)
  put_in_place(folder, name, whole, "{hidden}.aside~") catch failure {
    folder.remove(whole)
    fail failure
  }
}

// A rename over the short file would lose whatever another program had saved since we looked. So
// it's moved aside, where nobody else will find it, and checked again there.
fn put_in_place(folder: io.Folder, name: Str, whole: Str, aside: Str) {
  check_start(folder, name, whole)
  folder.rename_new(name, aside)
  {
    check_start(folder, aside, whole)
    folder.rename_new(whole, name)
  } catch failure {
    folder.rename_new(aside, name)
    fail failure
  }

  folder.remove(aside)
}

fn check_start(folder: io.Folder, short: Str, whole: Str) {
  // It may be a recording that has only just begun to arrive.
  if folder.is_open_for_writing(short) == true { fail folder.error(short, :busy) }
  if not is_start_of(folder.open(short), folder.open(whole)) { fail folder.error(short, :exists) }
}

fn is_start_of(short: io.File, whole: io.File) -> Bool {
  claim never uses files except [files.read]
  claim every start: List<u8>, all: List<u8> {
    if succeeds and io.holds(short.name, start) and io.holds(whole.name, all) {
      result == (start.size <= all.size and all[..start.size] == start)
    }
  }

  size = short.size()
  var at = 0
  while at < size {
    invariant 0 <= at <= size
    invariant every start: List<u8>, all: List<u8> {
      if io.holds(short.name, start) and io.holds(whole.name, all) {
        size == start.size and at <= all.size and all[..at] == start[..at]
      }
    }

    count = min(bytes_per_read, size - at)
    bytes = short.read_exact(at, count) else return false
    if whole.read_exact(at, count) != bytes { return false }
    at += count
  }

  true
}
