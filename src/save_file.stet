// Keeps a journal in a file, which no other game may use meanwhile. sealing.stet ends a sitting.
//
// During play the file is written in place, since replacing it would lose its lock. Storing a
// change waits for the disk only when there's a gap to cut off, and goes on even if that sync
// fails. So keys stay quick, and a disk that can't sync still saves.
part sealing

import io
import unix { FileControl, FileInfo }
import ./journal { Flaw, Journal, header, header_size, sealed_size_of, title }

pub table Conflict | message: Str {
  in_use           | "it's in use by another game"
  not_ours         | "it holds progress that this game didn't load or make"
}

// A sitting's save. Different files may have its name in turn, as when it's deleted during play.
pub type SaveFile {
  pub readonly path: Path,
  // This is none while there's no file that we could open, lock and call our own.
  held: HeldFile? = none,
  // The size of the records that this game has loaded or tried to write. Any more are another's.
  own_size: Size = 0,
  // Whether any file that was read here was in doubt.
  is_in_doubt: Bool = false,
}

// An open file, which has the lock, and what we know of it.
type HeldFile {
  file: io.File,
  // This is false if the file is only open to read, or if the system couldn't lock it.
  can_write: Bool,
  // The size of the records in the file, and of those that its header had sealed when it was read.
  stored_size: Size,
  sealed_size: Size,
  // How the file looked when it was last loaded or written, unless something has failed since.
  seen: io.Stat? = none,
}

// What a file was found to hold.
data Reading {
  journal: Journal,
  sealed_size: Size,
  // Whether it has bytes that no seal vouches for. A failed sync may have lost those, though they
  // read back, and then no later sync of this file can be trusted to save them.
  is_in_doubt: Bool,
  // How it looked just before it was read.
  stat: io.Stat,
}

pub fn SaveFile.new(take path: Path) -> SaveFile { SaveFile { path } }

// A game that has just been killed takes a moment to let go of its file.
const time_to_let_go = 250ms

// Fails if the file has to be refused. One that only can't be made or written is left to `store`.
pub fn SaveFile.load(edit self) -> Journal {
  journal = @load_once()

  // A check that fails is no sign of a new file, and no reason to refuse the one that was just
  // read. `store` checks again before it writes anything.
  if @held is some(held) and (held.is_as_left(@path) catch _ { true }) { return journal }

  // The game that we waited for may have put a sealed copy in the file's place.
  self = SaveFile.new(@path)
  @load_once()
}

fn SaveFile.load_once(edit self) -> Journal {
  var can_write = true
  file = io.open_to_write(@path, durable: false) catch _ {
    can_write = false
    io.open(@path) catch io.Error { reason: :missing | :not_folder, .. } { return Journal.new() }
  }

  // A file that's only open to read can't have the whole lock, but a share keeps out writers.
  lock(file, time_to_let_go, shared: not can_write) catch io.Error(_) { can_write = false }
  Reading { journal, sealed_size, is_in_doubt, stat } = read_save(file)
  stored_size = journal.records.size
  @held = HeldFile { file, can_write, stored_size, sealed_size, seen: stat }
  (@own_size, @is_in_doubt) = (stored_size, is_in_doubt)
  journal
}

// Brings the file up to date with a journal that has grown from the one that was loaded.
pub fn SaveFile.store(edit self, journal: Journal) {
  if journal.records.is_empty() { return }
  if edit @held is some(held) {
    // A disk that's too broken to say how the file looks has still taken what was written.
    has_written_all = held.stored_size == journal.records.size
    is_as_left = held.is_as_left(@path) catch e { has_written_all and e.reason is :other }
    if is_as_left and has_written_all { return }

    held.seen = none
    if is_as_left and held.can_write {
      @own_size = journal.records.size
      return held.catch_up(@path, journal)
    }
  }

  @reopen(journal).catch_up(@path, journal)
}

// Takes up whatever file now has the name, to write this journal to it, if that can't cost anyone's
// progress.
fn SaveFile.reopen(edit self, journal: Journal) -> edit HeldFile fails Conflict | Flaw | io.Error {
  opened = io.open_to_write(@path, durable: false)
  if not (@held is some(held) and held.can_write and held.is_same_file(opened)) {
    @let_go()  // Its lock would keep out our own.
    lock(opened, 0s)
  }

  found = read_save(opened)
  if found.is_in_doubt { @is_in_doubt = true }
  stored = found.journal.records
  if not journal.records[..@own_size].starts_with(stored) { fail Conflict.not_ours }

  // If the file is still held, it's the earlier handle that has the lock.
  file = if @held.take() is some(earlier) { earlier.file } else { opened }
  @own_size = journal.records.size
  @held = HeldFile {
    file,
    can_write: true,
    stored_size: stored.size,
    sealed_size: found.sealed_size,
  }

  @held else never
}

pub fn SaveFile.let_go(edit self) {
  if @held.take() is some(held) { close(held.file) }
}

fn HeldFile.is_as_left(self, path: Path) -> Bool { @seen is not none and @seen == io.stat(path) }

fn HeldFile.is_same_file(self, other: io.File) -> Bool { @file.stat().is_same_file(other.stat()) }

// Writes the journal's records that the file doesn't have yet.
fn HeldFile.catch_up(edit self, path: Path, journal: Journal) {
  size = @file.size()
  if size == 0 { write_first_header(@file) }

  (end, records) = (header_size + @stored_size, journal.records[@stored_size..])
  if size > end { write_over_gap(path, @file, end, records) } else { @file.write_at(end, records) }
  (@seen, @stored_size) = (@file.stat(), journal.records.size)
}

fn write_first_header(file: io.File) {
  file.write_at(0, header(0)) catch e {
    file.resize(0)  // Part of a header would be refused.
    fail e
  }
}

// Puts records in place of all that follows `end`, which is a gap or an interrupted write.
fn write_over_gap(path: Path, file: io.File, end: Size, records: [u8]) {
  // If a power cut undid the resize, old records would follow the new ones, which is damage.
  file.resize(end)
  sync_apart(path) catch _ {
    // A zero after the records hides the old ones, and makes the next write try again.
    return file.write_at(end, concat([records, "\x00"]))
  }

  file.write_at(end, records)
}

// Fails if the file isn't a save, or is damaged.
fn read_save(file: io.File) -> Reading {
  stat = file.stat()
  if stat.kind is not :file {
    fail file.error(if stat.kind is :folder { :is_folder } else { :not_file })
  }

  // Someone else's file may be too large to read.
  if stat.size > 0 and file.read_exact(0, title.size) != title.bytes { fail Flaw.not_a_save }
  contents = file.read_all()
  journal = Journal.read(contents)
  sealed_size = sealed_size_of(contents)

  // A seal of 0 means that no sitting has ended well, so even the header may not be synced.
  synced_size = if sealed_size == 0 { 0 } else { header_size + sealed_size }
  Reading { journal, sealed_size, is_in_doubt: contents.size > synced_size, stat }
}

fn lock(file: io.File, wait: Duration, shared: Bool = false) {
  file.lock(wait, shared) catch io.Error { reason: :busy, .. } { fail Conflict.in_use }
}

// Syncs through a handle of its own, so that the one with the lock can still write if this fails.
fn sync_apart(path: Path) {
  file = io.open(path)
  file.sync() catch e {
    close(file)
    fail e
  }
}

// If a file is just dropped after a failed sync, the runtime reports that in words of its own.
fn close(take file: io.File) {
  file.close() catch _ {}
}
