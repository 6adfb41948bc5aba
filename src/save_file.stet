// Keeps a journal in a file, which no other game may use meanwhile.
//
// During play the file is written in place, since replacing it would lose its lock. Adding to it
// doesn't wait for the disk, so keys stay quick, and a disk that can't sync still saves.
import io
import unix { FileControl, FileInfo }
import ./journal { Flaw, Journal, header, header_size, sealed_size_of, title }

pub table Conflict | message: Str {
  in_use           | "it's in use by another game"
  not_ours         | "it holds progress that this game didn't load or make"
}

pub type SaveFile {
  pub readonly path: Path,
  // The open file, which has the lock.
  held: io.File? = none,
  can_write: Bool = false,
  // How the file looked when it was last read or written, unless something has failed since.
  seen: io.Stat? = none,
  // Sizes of the journal's records: those in the file when it was seen, and all that this game has
  // loaded or tried to write.
  stored_size: Size = 0,
  own_size: Size = 0,
  // The size of the records that were sealed when the file was last read.
  sealed_size: Size = 0,
  // Whether the file has been found with more than was sealed. A failed sync may have lost those
  // bytes, though they read back, and then no later sync of this file can be trusted to save them.
  is_in_doubt: Bool = false,
}

pub fn SaveFile.new(take path: Path) -> SaveFile { SaveFile { path } }

// A game that has just been killed takes a moment to let go of its file.
const time_to_let_go = 250ms

// Fails if the file has to be refused. One that only can't be made or written is left to `store`.
pub fn SaveFile.load(edit self) -> Journal {
  found = @load_once()
  if (@is_as_left() catch _ { true }) { return found }

  // The game that we waited for may have put a sealed copy in the file's place.
  self = SaveFile.new(@path)
  @load_once()
}

fn SaveFile.is_as_left(self) -> Bool { @seen is not none and @seen == io.stat(@path) }

fn SaveFile.load_once(edit self) -> Journal {
  @can_write = true
  file = io.open_to_write(@path, durable: false) catch _ {
    @can_write = false
    io.open(@path) catch io.Error { reason: :missing | :not_folder, .. } { return Journal.new() }
  }

  // A file that's only open to read can't have the whole lock, but a share keeps out writers.
  lock(file, time_to_let_go, shared: not @can_write) catch io.Error(_) { @can_write = false }
  (found, stat) = @read(file)
  size = found.records.size
  (@held, @seen, @stored_size, @own_size) = (file, stat, size, size)
  found
}

// Brings the file up to date with a journal that has grown from the one that was loaded.
pub fn SaveFile.store(edit self, journal: Journal) {
  if journal.records.is_empty() { return }

  // A disk that's too broken to say how the file looks has still taken what was written.
  has_written_all = @stored_size == journal.records.size
  is_as_left = @is_as_left() catch e { has_written_all and e.reason is :other }
  if is_as_left and has_written_all { return }

  @seen = none
  if not (is_as_left and @can_write) { @reopen(journal) }
  file = @held else panic("a file that was seen or reopened is held")
  @own_size = journal.records.size
  append(@path, file, @stored_size, journal.records[@stored_size..])
  (@seen, @stored_size) = (file.stat(), journal.records.size)
}

// Takes up whatever file now has the name, if adding to it can't cost anyone's progress.
fn SaveFile.reopen(edit self, journal: Journal) {
  file = io.open_to_write(@path, durable: false)
  is_held = @held is some(held) and @can_write and held.stat().is_same_file(file.stat())
  if not is_held {
    @let_go()  // Its lock would keep out our own.
    lock(file, 0s)
  }

  (found, _) = @read(file)
  if not journal.records[..@own_size].starts_with(found.records) { fail Conflict.not_ours }

  @stored_size = found.records.size
  if not is_held { (@held, @can_write) = (file, true) }
}

// Makes the journal that was just stored outlast a power cut. If this fails, the file is left as a
// kill would leave it.
pub fn SaveFile.seal(edit self, journal: Journal) {
  // Whatever fails, this never cuts the file short in place, or removes it.
  claim never uses files except [
    files.read,
    io.open_to_write,
    io.File.lock,
    io.File.write_at,
    io.File.sync,
    io.sync_parent,
    io.update,
    FileInfo.open_parent,
    FileControl.check_write_access_in,
  ]

  if journal.records.is_empty() { return }

  // A file that's still only open to read has had no change stored in it, so this is no failure.
  if not @can_write {
    @reopen(journal) catch _ { return }
  }

  sealed_before = @sealed_size
  @write_seal(journal) catch e {
    @unseal(journal, sealed_before) catch _ {}  // The new seal is true too, if it has to stay.
    fail e
  }
}

fn SaveFile.write_seal(self, journal: Journal) {
  file = @held else panic("a file that was stored is held")
  if @is_in_doubt {
    if replace_with_sealed_copy(@path, journal) { return }

    // This mends less than a copy does, but cutting the file to write it again could lose it.
    file.write_at(header_size + @sealed_size, journal.records[@sealed_size..])
  }

  // The records have to reach the disk before a header that vouches for them.
  file.sync()
  io.sync_parent(@path)
  file.write_at(0, header(journal.records.size))
  file.sync()
}

// Returns false if the file can only be written in place, as when its folder is read-only.
fn replace_with_sealed_copy(path: Path, journal: Journal) -> Bool {
  if is_in_read_only_folder(path) { return false }

  io.update(path, wait: 0s, contents => {
    found = Journal.read(contents else [])
    if not journal.records.starts_with(found.records) { fail Conflict.not_ours }
    header(journal.records.size) + journal.records
  }) catch io.Error { reason: :denied | :read_only | :busy, .. } {
    return false
  }

  true
}

// It's better to ask than to try, since the runtime tells the player of a save that's denied.
fn is_in_read_only_folder(path: Path) -> Bool {
  :ok(folder) = FileInfo.open_parent(path, :manage) else return false
  name = path.name() else return false
  FileControl.check_write_access_in(folder, name.bytes, false) is :failed(:denied)
}

// Puts back the earlier seal. It writes the records again too, since the system may forget what it
// has failed to sync.
fn SaveFile.unseal(edit self, journal: Journal, sealed_size: Size) {
  @let_go()  // Nothing can be written through a handle whose sync has failed.
  @reopen(journal)
  file = @held else panic("a file that was reopened is held")
  file.write_at(0, header(sealed_size) + journal.records)
}

pub fn SaveFile.let_go(edit self) {
  if @held.take() is some(file) { close(file) }
}

// If a file is just dropped after a failed sync, the runtime reports that in words of its own.
fn close(take file: io.File) {
  file.close() catch _ {}
}

fn lock(file: io.File, wait: Duration, shared: Bool = false) {
  file.lock(wait, shared) catch io.Error { reason: :busy, .. } { fail Conflict.in_use }
}

// Also returns how the file looked just before it was read.
fn SaveFile.read(edit self, file: io.File) -> (Journal, io.Stat) {
  stat = file.stat()
  if stat.kind is not :file {
    fail file.error(if stat.kind is :folder { :is_folder } else { :not_file })
  }

  // Someone else's file may be too large to read.
  if stat.size > 0 and file.read_exact(0, title.size) != title.bytes { fail Flaw.not_a_save }
  contents = file.read_all()
  found = Journal.read(contents)
  @sealed_size = sealed_size_of(contents)
  synced_size = if @sealed_size == 0 { 0 } else { header_size + @sealed_size }
  if contents.size > synced_size { @is_in_doubt = true }
  (found, stat)
}

// Writes records after the `stored_size` bytes of them that the file has.
fn append(path: Path, file: io.File, stored_size: Size, records: [u8]) {
  size = file.size()
  if size == 0 {
    file.write_at(0, header(0)) catch e {
      file.resize(0)  // Part of a header would be refused.
      fail e
    }
  }

  end = header_size + stored_size
  if size > end {
    // A write was interrupted, or there's a gap. If a power cut undid the resize, old records would
    // follow the new ones, which is damage.
    file.resize(end)
    sync_apart(path) catch _ {
      // A zero after the records hides the old ones, and makes the next write try again.
      return file.write_at(end, concat([records, "\x00"]))
    }
  }

  file.write_at(end, records)
}

// Syncs through a handle of its own, so that the one with the lock can still write if this fails.
fn sync_apart(path: Path) {
  file = io.open(path)
  file.sync() catch e {
    close(file)
    fail e
  }
}
