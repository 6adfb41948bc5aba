import file_details
import system { FakeDisk }
import ./saves { journal_of, save_of, unsealed }

with Fs, Disk, FileInfo, FileControl = FakeDisk.new()

fn loaded_file(path: Path = "vault.save") -> SaveFile {
  var file = SaveFile.new(path)
  _ = file.load()
  file
}

fn SaveFile.close(edit self, journal: Journal) {
  @store(journal)
  @seal(journal)
  @let_go()
}

fn found_in(path: Path = "vault.save") -> Journal { Journal.read(io.read(path)) }

test "each store can be loaded, and closing seals it" {
  var first = loaded_file()
  first.store(journal_of("d"))
  expect found_in() == journal_of("d")
  first.close(journal_of("dd"))
  expect io.read("vault.save") == save_of("dd")

  var second = SaveFile.new("vault.save")
  expect second.load() == journal_of("dd")
  second.close(journal_of("dd s"))
  expect io.read("vault.save") == save_of("dd s")
}

test "a file is in use from when it's loaded until it's let go, even while the disk is full" {
  var first = loaded_file()
  expect loaded_file() fails Conflict.in_use
  Fs.free_bytes = 0
  for _ in 0..2 {
    expect first.store(journal_of("d")) fails io.Error { reason: :full, .. }
    expect loaded_file() fails Conflict.in_use
  }

  _ = take first
  _ = loaded_file()
}

test "a file that's refused stays as it was" {
  contents = each(copy "hello".bytes, copy save_of("dd")[..header_size + 5])
  io.save("vault.save", contents)
  expect loaded_file() fails Flaw(_)
  expect io.read("vault.save") == contents
}

test "a folder is refused, and so is a file that can't be read" {
  io.make_folders("folder")
  expect loaded_file("folder") fails io.Error { reason: :is_folder, .. }
  io.save("vault.save", save_of("d"))
  Fs.denied = ["vault.save"]
  expect loaded_file() fails io.Error { reason: :denied, .. }
}

test "wherever the disk fills, the last good save opens, and all is stored once there's room" {
  earlier = each("", "dd")
  var file = loaded_file()
  file.store(journal_of(earlier))
  Fs.free_bytes = each(0..(if earlier == "" { header_size + 25 } else { 15 }))
  expect file.store(journal_of("dd sa")) fails io.Error { reason: :full, .. }
  expect found_in().records.starts_with(journal_of(earlier).records)

  Fs.free_bytes = 1000
  file.close(journal_of("dd sas"))
  expect io.read("vault.save") == save_of("dd sas")
}

test "the end of an interrupted write is cut off by the next" {
  io.save("vault.save", save_of("dd") + journal_of("dd ").records[10..13] + List.filled(20, u8(0)))
  var file = loaded_file()
  file.close(journal_of("dda"))
  expect io.read("vault.save") == save_of("dda")
}

test "a file that's deleted, emptied or put back to an earlier copy is brought up to date" {
  var file = loaded_file()
  file.store(journal_of("dd "))
  match each(0..3) {
    0 => io.remove("vault.save")
    1 => io.open_to_write("vault.save").resize(0)
    else => io.save("vault.save", save_of("d"))
  }

  keys = each("dd ", "dd s")
  file.store(journal_of(keys))
  expect found_in() == journal_of(keys)
  expect loaded_file() fails Conflict.in_use
}

test "whatever takes the file's place during play is left alone" {
  var file = loaded_file()
  file.store(journal_of("dd"))
  contents = each(copy "hello".bytes, save_of("s"), save_of("sw"), save_of("dd "), save_of("dd sa"))
  Fs.time += 1_000_000_000
  if each(true, false) {
    io.save("vault.save", contents)
  } else {
    in_place = io.open_to_write("vault.save")
    in_place.resize(0)
    in_place.add(contents)
  }

  expect file.store(journal_of("dd ")) fails _
  expect file.close(journal_of("dd s")) fails _
  expect io.read("vault.save") == contents
}

test "a save that turns up with its missing folder is left alone, and is free for another game" {
  var file = loaded_file("gone/vault.save")
  expect file.store(journal_of("d")) fails io.Error { reason: :missing, .. }
  expect not io.exists("gone")

  io.make_folders("gone")
  contents = save_of(each("s", "d", "dd", "dd "))
  io.save("gone/vault.save", contents)
  expect file.store(journal_of("dd")) fails Conflict.not_ours
  expect io.read("gone/vault.save") == contents
  _ = loaded_file("gone/vault.save")
}

test "a save that can't be written still loads, and is stored once it can be" {
  io.save("vault.save", save_of("d"))
  file_details.chmod("vault.save", 0o444)
  var file = SaveFile.new("vault.save")
  expect file.load() == journal_of("d")
  file.store(journal_of("d"))
  expect file.store(journal_of("dd")) fails io.Error { reason: :denied, .. }

  file_details.chmod("vault.save", 0o644)
  expect loaded_file() fails Conflict.in_use
  file.store(journal_of("dd"))
  expect found_in() == journal_of("dd")
}

test "if the last sync fails, the save is left as a kill would leave it" {
  io.save("vault.save", save_of("d"))
  var file = loaded_file()
  Fs.failing_syncs = 1
  expect file.close(journal_of("dd")) fails io.Error { .. }
  expect io.read("vault.save") == header(5) + journal_of("dd").records
}

test "a save in a folder that can't be written is sealed in place, even after a failed sync" {
  io.make_folders("folder")
  io.save("folder/vault.save", save_of("d"))
  file_details.chmod("folder", 0o555)
  var file = loaded_file("folder/vault.save")
  Fs.failing_syncs = 1
  expect file.close(journal_of("dd")) fails io.Error { .. }
  file.let_go()

  file = loaded_file("folder/vault.save")
  file.close(journal_of("dd "))
  expect io.read("folder/vault.save") == save_of("dd ")
  Disk.restart(each(0..10))
  expect found_in("folder/vault.save") == journal_of("dd ")
}

test "a sealed copy doesn't replace what has taken the file's place" {
  io.save("vault.save", unsealed(journal_of("d")))
  var file = loaded_file()
  file.store(journal_of("dd"))
  contents = each(copy "hello".bytes, save_of("s"), save_of("dd "))
  io.save("vault.save", contents)
  expect file.seal(journal_of("dd")) fails _
  expect io.read("vault.save") == contents
}

test "a power cut during a sitting leaves a save that opens, with all of the earlier sittings" {
  var file = loaded_file()
  file.close(journal_of("dd"))
  file = loaded_file()
  for keys in ["dd ", "dd s", "dd sa"] { file.store(journal_of(keys)) }
  is_closed = each(false, true)
  if is_closed { file.close(journal_of("dd sa")) }
  Disk.restart(each(0..20))
  expect found_in().records.starts_with(journal_of(if is_closed { "dd sa" } else { "dd" }).records)
}

test "a power cut doesn't bring back what followed an earlier one's gap" {
  io.save("vault.save", save_of("dd") + List.filled(5, u8(0)) + journal_of("dd sa").records[15..])
  var file = loaded_file()
  file.store(journal_of("dda"))
  Disk.restart(each(0..20))
  expect found_in().records.starts_with(journal_of("dd").records)
}

test "nor if the disk can't sync, and then the save is sealed once it can" {
  io.save("vault.save", save_of("dd") + List.filled(5, u8(0)) + journal_of("dd sase").records[15..])
  var file = loaded_file()
  Fs.syncs_before_failure = 0
  for keys in ["dda", "ddas"] {
    file.store(journal_of(keys))
    expect found_in() == journal_of(keys)
  }

  Fs.syncs_before_failure = none
  is_closed = each(false, true)
  if is_closed { file.close(journal_of("ddas")) }
  Disk.restart(each(0..40))
  expect found_in().records.starts_with(journal_of(if is_closed { "ddas" } else { "dd" }).records)
}
