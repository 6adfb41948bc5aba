// Seals a save as its sitting ends, so that it outlasts a power cut.
//
// A file is synced in place and given a new header, unless it's in doubt. Then a sealed copy
// replaces it, or where that's not allowed, what wasn't sealed is first written again in place.
part of save_file

// Seals the journal that was just stored. If this fails, the file is left as a kill would leave it.
pub fn SaveFile.seal(edit self, journal: Journal) {
  // Whatever fails, this never cuts the file short in place, or removes it.
  claim never uses files except [
    files.read,
    io.open_to_write,
    io.File.lock,
    io.File.write_at,
    io.File.sync,
    io.sync_parent,
    io.update,
    FileInfo.open_parent,
    FileControl.check_write_access_in,
  ]

  if journal.records.is_empty() { return }

  // A file that's still only open to read has had no change stored in it, so this is no failure.
  held = @hold_to_write(journal) catch _ { return }
  sealed_before = held.sealed_size
  @write_seal(held, journal) catch e {
    @unseal(journal, sealed_before) catch _ {}  // The new seal is true too, if it has to stay.
    fail e
  }
}

fn SaveFile.hold_to_write(edit self, journal: Journal) -> edit HeldFile
    fails Conflict | Flaw | io.Error {
  if edit @held is some(held) and held.can_write { return held }
  @reopen(journal)
}

fn SaveFile.write_seal(self, held: HeldFile, journal: Journal) {
  if @is_in_doubt {
    if replace_with_sealed_copy(@path, journal) { return }

    // This mends less than a copy does, but cutting the file to write it again could lose it.
    held.file.write_at(header_size + held.sealed_size, journal.records[held.sealed_size..])
  }

  // The records have to reach the disk before a header that vouches for them.
  held.file.sync()
  io.sync_parent(@path)
  held.file.write_at(0, header(journal.records.size))
  held.file.sync()
}

// Returns false if the file can only be written in place, as when its folder is read-only.
fn replace_with_sealed_copy(path: Path, journal: Journal) -> Bool {
  if is_in_read_only_folder(path) { return false }

  io.update(path, wait: 0s, contents => {
    found = Journal.read(contents else [])
    if not journal.records.starts_with(found.records) { fail Conflict.not_ours }
    header(journal.records.size) + journal.records
  }) catch io.Error { reason: :denied | :read_only | :busy, .. } {
    return false
  }

  true
}

// It's better to ask than to try, since the runtime tells the player of a save that's denied.
fn is_in_read_only_folder(path: Path) -> Bool {
  :ok(folder) = FileInfo.open_parent(path, :manage) else return false
  name = path.name() else return false
  FileControl.check_write_access_in(folder, name.bytes, false) is :failed(:denied)
}

// Puts back the earlier seal. It writes the records again too, since the system may forget what it
// has failed to sync.
fn SaveFile.unseal(edit self, journal: Journal, sealed_size: Size) {
  @let_go()  // Nothing can be written through a handle whose sync has failed.
  @reopen(journal).file.write_at(0, header(sealed_size) + journal.records)
}
