// Keeps a journal in a file, which no other game may use meanwhile.
//
// The file is written in place, since replacing it would lose its lock. Nothing waits for the disk
// until the sitting ends, so keys stay quick.
import io
import ./journal { Flaw, Journal, header, header_size, title }

pub table Conflict | message: Str {
  in_use           | "it's in use by another game"
  not_ours         | "it holds progress that this game didn't load or make"
}

pub type SaveFile {
  pub readonly path: Path,
  // The open file, which has the lock.
  held: io.File? = none,
  can_write: Bool = false,
  // How the file looked when it was last read or written, unless something has failed since.
  seen: io.Stat? = none,
  // Sizes of the journal's records: those that were loaded, those in the file when it was seen, and
  // all that this game has loaded or tried to write.
  loaded_size: Size = 0,
  stored_size: Size = 0,
  own_size: Size = 0,
}

pub fn SaveFile.new(take path: Path) -> SaveFile { SaveFile { path } }

// A game that has just been killed takes a moment to let go of its file.
const time_to_let_go = 250ms

// Fails if the file has to be refused. One that only can't be made or written is left to `store`.
pub fn SaveFile.load(edit self) -> Journal {
  @can_write = true
  file = io.open_to_write(@path) catch _ {
    @can_write = false
    io.open(@path) catch io.Error { reason: :missing | :not_folder, .. } { return Journal.new() }
  }

  // A file that's only open to read can't have the whole lock, but a share keeps out writers.
  lock(file, time_to_let_go, shared: not @can_write) catch io.Error(_) { @can_write = false }
  (found, stat) = read_journal(file)
  size = found.records.size
  (@held, @seen, @loaded_size, @stored_size, @own_size) = (file, stat, size, size, size)
  found
}

// Brings the file up to date with a journal that has grown from the one that was loaded.
pub fn SaveFile.store(edit self, journal: Journal) {
  if journal.records.is_empty() { return }

  seen = @seen.take()
  is_as_left = seen is not none and io.stat(@path) == seen
  if is_as_left and @stored_size == journal.records.size {
    @seen = seen
    return
  }

  if not (is_as_left and @can_write) { @reopen(journal) }
  file = @held else panic("a file that was seen or reopened is held")
  @own_size = journal.records.size
  append(file, @stored_size, journal.records[@stored_size..])
  (@seen, @stored_size) = (file.stat(), journal.records.size)
}

// Takes up whatever file now has the name, if adding to it can't cost anyone's progress.
fn SaveFile.reopen(edit self, journal: Journal) {
  file = io.open_to_write(@path)
  is_held = @held is some(held) and @can_write and held.stat().is_same_file(file.stat())
  if not is_held {
    @held = none  // Its lock would keep out our own.
    lock(file, 0s)
  }

  (found, _) = read_journal(file)
  if not journal.records[..@own_size].starts_with(found.records) { fail Conflict.not_ours }

  @stored_size = found.records.size
  if not is_held { (@held, @can_write) = (file, true) }
}

// Stores the journal for good, and lets go of the file.
pub fn SaveFile.close(edit self, journal: Journal) {
  @store(journal)
  if journal.records.size == @loaded_size { return }

  file = @held.take() else panic("a file that was stored is held")
  file.sync() catch e {
    // What failed to sync still reads back, so the next sitting would build on bytes that are lost.
    _ = Disk.truncate_and_reopen(file.into_handle(), header_size + @loaded_size)
    fail e
  }

  // This needs no sync, since the old header is still true.
  file.write_at(0, header(journal.records.size))
}

fn lock(file: io.File, wait: Duration, shared: Bool = false) {
  file.lock(wait, shared) catch io.Error { reason: :busy, .. } { fail Conflict.in_use }
}

// Also returns how the file looked just before it was read.
fn read_journal(file: io.File) -> (Journal, io.Stat) {
  stat = file.stat()
  if stat.kind is not :file {
    fail file.error(if stat.kind is :folder { :is_folder } else { :not_file })
  }

  // Someone else's file may be too large to read.
  if stat.size > 0 and file.read_exact(0, title.size) != title.bytes { fail Flaw.not_a_save }
  (Journal.read(file.read_all()), stat)
}

// Writes records after the `stored_size` bytes of them that the file has.
fn append(file: io.File, stored_size: Size, records: [u8]) {
  size = file.size()
  if size == 0 {
    file.write_at(0, header(0)) catch e {
      file.resize(0)  // Part of a header would be refused.
      fail e
    }
  }

  end = header_size + stored_size
  if size > end { file.resize(end) }  // A write was interrupted.
  file.write_at(end, records)
}
