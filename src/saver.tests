// Plays many sittings on a disk that fails, and checks what each leaves for the next.
import system { FakeDisk }
import ./rooms { rooms }

with Fs, Disk, FileInfo, FileControl = FakeDisk.new()

const path = "vault.save"

// The longer ones reach into another sector of the disk, and another block.
table Length | changes: Size {
  idle       | 0
  brief      | 3
  long       | 110
  very_long  | 830
}

// How many calls work before the disk fails.
type Calls = u8 where it < 24

type Ending =
  | kill
  | quit
  | one_sync_fails
  | syncs_stop(Calls)
  | one_change_fails(Calls)
  | disk_fills

data Sitting { length: Length, stride: u8, ending: Ending }
type Sittings = List<Sitting> where it.size <= 6

// What the player has seen, as the changes that lead to it.
data Seen { latest: List<u8> = [], at_last_good_end: List<u8> = [] }

fn opened() -> Journal { Saver.open(path).0.journal }

fn Seen.play(edit self, sitting: Sitting) {
  var (saver, game) = Saver.open(path)
  for _ in 0..sitting.length.changes {
    saver.obey(edit game, :go_to(game.room_after(1 + sitting.stride % (rooms.size - 1))))
  }

  expect saver.has_everything()
  @latest = saver.journal.records
  match sitting.ending {
    :kill => return
    :quit => {}
    :one_sync_fails => Fs.failing_syncs = 1
    :syncs_stop(calls) => Fs.syncs_before_failure = Int(calls) % 4
    :one_change_fails(calls) => Fs.failing_changes = [Int(calls)]
    :disk_fills => Fs.free_bytes = 0
  }

  warning = saver.close()
  if warning is none and sitting.length is not :idle { @at_last_good_end = @latest }
  if sitting.ending is :quit { expect warning is none }

  Fs.failing_syncs = 0
  Fs.syncs_before_failure = none
  Fs.failing_changes = []
  Fs.free_bytes = 1_000_000_000
}

test "however a sitting ends, the next has all that it showed" (sittings: Sittings) {
  var seen = Seen {}
  for sitting in sittings {
    seen.play(sitting)
    expect opened().records == seen.latest
  }
}

test "no power cut costs a sitting that ended with no failure" (sittings: Sittings, seed: u8) {
  var seen = Seen {}
  for sitting in sittings { seen.play(sitting) }
  Disk.restart(seed)
  if not seen.at_last_good_end.is_empty() {
    expect opened().records.starts_with(seen.at_last_good_end)
  }
}
