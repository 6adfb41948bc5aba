// Plays many sittings on a disk that fails, and checks what each leaves for the next.
import file_details
import io
import system { FakeDisk }
import ./journal { header, header_size }
import ./saves { advice, sealed }

with Fs, Disk, FileInfo, FileControl = FakeDisk.new()

const path = "vault.save"

// The longer ones reach into another sector of the disk, and another block.
table Length | changes: Size {
  idle       | 0
  brief      | 3
  long       | 110
  very_long  | 830
}

// How many calls work before the disk fails.
type Calls = u8 where it < 24

type Ending =
  | kill
  | quit
  | delete_and_quit
  | one_sync_fails
  | syncs_stop(Calls)
  | one_change_fails(Calls)
  | disk_fills
  | power_fails(Calls, seed: u8)

// How long a sitting will be, and how it will end.
data SittingPlan { length: Length, ending: Ending }
type SittingPlans = List<SittingPlan> where it.size <= 6

// What the player has seen, as the changes that lead to it.
data Seen { sittings: Size = 0, latest: List<u8> = [], at_last_good_end: List<u8> = [] }

fn journal_on_opening() -> Journal { Saver.open(path).0.journal }

// Whether the save would open if it were cut off after this size of records.
fn opens_with_only(size: Size) -> Bool {
  _ = Journal.read(io.read(path)[..header_size + size]) catch Flaw(_) { return false }
  true
}

fn Seen.play(edit self, sitting: SittingPlan) {
  var (saver, game) = Saver.open(path)
  @sittings += 1

  // Each sitting has a stride of its own, so it never writes just what an earlier one lost.
  for _ in 0..sitting.length.changes { saver.obey(edit game, :go_to(game.room_after(@sittings))) }

  expect saver.has_everything()
  @latest = saver.journal.records
  match sitting.ending {
    :kill => return
    :quit => {}
    :delete_and_quit => io.remove(path)
    :one_sync_fails => Fs.failing_syncs = 1
    :syncs_stop(calls) => Fs.syncs_before_failure = Int(calls) % 4
    :one_change_fails(calls) => Fs.failing_changes = [Int(calls)]
    :disk_fills => Fs.free_bytes = 0
    :power_fails(calls, _) => Disk.power_loss_after = Int(calls) % 8
  }

  warning = saver.close()
  if warning is none { @at_last_good_end = @latest }
  if sitting.ending is :quit | :delete_and_quit { expect warning is none }

  Fs.failing_syncs = 0
  Fs.syncs_before_failure = none
  Fs.failing_changes = []
  Fs.free_bytes = 1_000_000_000
  if sitting.ending is :power_fails(_, seed) { @cut_power(seed) }
}

fn Seen.cut_power(edit self, seed: Int) {
  Disk.restart(seed)
  if @at_last_good_end.is_empty() {
    _ = journal_on_opening() catch _ {
      io.remove(path)  // It has lost its header.
      Journal.new()
    }
  }

  kept = journal_on_opening().records
  expect kept.starts_with(@at_last_good_end)
  @latest = kept
  @expect_good_ends_sealed()
}

fn Seen.expect_good_ends_sealed(self) {
  if not @at_last_good_end.is_empty() { expect not opens_with_only(@at_last_good_end.size - 1) }
}

test "however a sitting ends, the next has all that it showed" (sittings: SittingPlans) {
  var seen = Seen {}
  for sitting in sittings {
    seen.play(sitting)
    expect journal_on_opening().records == seen.latest
  }
}

test "a save may lose just what has been played since an ending with no failure" (
  sittings: SittingPlans,
) {
  var seen = Seen {}
  for sitting in sittings.filter(it => it.ending is not :power_fails(_, _)) {
    seen.play(sitting)
    seen.expect_good_ends_sealed()
    if not seen.latest.is_empty() { expect opens_with_only(seen.at_last_good_end.size) }
  }
}

// The power may also fail after a sitting, in the way that its seed chooses.
type Evenings = List<(SittingPlan, u8?)> where it.size <= 6

test "no power cut costs a sitting that ended with no failure" (evenings: Evenings, last_seed: u8) {
  var seen = Seen {}
  for (sitting, power_cut) in evenings {
    seen.play(sitting)
    if power_cut is some(seed) { seen.cut_power(seed) }
  }

  seen.cut_power(last_seed)
}

// Few of the evenings above have one gap after another, so these all do.
type Outages = List<(u8, u8)> where it.size <= 8

test "nor do many power cuts in a row, each in the middle of a sitting" (outages: Outages) {
  var seen = Seen {}
  seen.play(SittingPlan { length: :brief, ending: :quit })
  for (length, seed) in outages {
    seen.play(SittingPlan { length: if length % 3 == 0 { :long } else { :brief }, ending: :kill })
    seen.cut_power(seed)
  }
}

test "a save that can only be read ends quietly if nothing changed, and is sealed if it can be" {
  var seen = Seen {}
  seen.play(SittingPlan { length: :brief, ending: :kill })
  file_details.chmod(path, 0o444)
  var (saver, _) = Saver.open(path)
  becomes_writable = each(false, true)
  if becomes_writable { file_details.chmod(path, 0o644) }
  expect saver.close() is none
  expect journal_on_opening().records == seen.latest and opens_with_only(0) == not becomes_writable
}

fn trouble_opening(file: Path) -> Text? {
  _ = Saver.open(file) catch trouble { return trouble.message }
  none
}

test "whatever a file holds, it opens, or the player is told to move it away" (
  commands: List<Command>,
  kept: u8,
  added: List<u8>,
) {
  var journal = Journal.new()
  for command in commands { journal.add(command) }
  save = sealed(journal)
  io.save(path, save.first_items(kept) + added)
  if trouble_opening(path) is some(message) { expect message.ends_with(advice) }
}

test "so is a player whose save is spoiled during play" {
  var (saver, game) = Saver.open(path)
  saver.obey(edit game, :go_to(1))
  io.save(path, each(copy "hello".bytes, header(5)))
  expect saver.close() is some(warning) and warning.ends_with(advice)
}

test "nobody is told to move a file that may be a good save, or a folder" {
  io.make_folders("folder")
  _in_use = Saver.open(path)
  io.save("denied.save", header(0))
  Fs.denied = ["denied.save"]
  files: List<Path> = [path, "denied.save", "folder"]
  for file in files {
    expect trouble_opening(file) is some(text) and not text.contains(advice)
  }
}
