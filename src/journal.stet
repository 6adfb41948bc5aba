// What a save file holds: every command that has changed the game, in order. Loading plays them
// again from the start, so a file can only lead to rooms that play could have reached.
//
// A file is a header, and then a record for each command. The header is the title, the size of the
// records that are sealed, and a checksum of both. A record is a checksum of all the commands so
// far, and then its own command's code.
//
// A sitting only adds records, and seals them as it ends. So a file that has lost sealed records is
// damaged, while a last record that isn't sealed may just have been interrupted.
import crc
import ./game { Command, Game }
import ./rooms { rooms }

pub const title = "The Bag Collector, save 1\n"
pub const header_size = title.size + 12
const record_size = 5

// Codes are letters, so that one flipped bit can't turn a code into the zero of an interrupted
// write.
const first_code = Int('A')

// These are in the order of their codes, which saves depend on.
const commands: List<Command> = all_commands()

fn all_commands() -> List<Command> {
  var all: List<Command> = [
    :play(:walk(:north)),
    :play(:walk(:east)),
    :play(:walk(:south)),
    :play(:walk(:west)),
    :play(:exchange),
    :play(:swap_labels),
    :play(:open_or_shut),
    :undo,
    :restart,
  ]
  for room in 0..rooms.size { all.push(:go_to(room)) }
  all.push(:bring_back_best)
  all
}

pub table Flaw | message: Str {
  not_a_save   | "it isn't a save of this game"
  damaged      | "it's damaged"
}

pub type Journal { pub readonly records: List<u8> = [], checksum: u32 = 0 }

pub fn Journal.new() -> Journal { Journal {} }

pub fn Journal.add(edit self, command: Command) {
  code = u8(first_code + (commands.find(command) else panic("every command has a code")))
  @checksum = crc.crc32(@checksum, [code])
  @records.put_le32(@checksum)
  @records.push(code)
}

pub fn header(sealed_size: Size) -> List<u8> {
  var bytes = copy title.bytes
  bytes.put_le64(u64(sealed_size))
  bytes.put_le32(crc.crc32(0, bytes))
  bytes
}

// Reads the header, or fails with a Flaw. An empty file has nothing sealed.
pub fn sealed_size_of(file: [u8]) -> Size {
  if file.is_empty() { return 0 }
  if not file.starts_with(title) { fail Flaw.not_a_save }

  stated_size = file.le64(title.size) else fail Flaw.damaged
  sealed_size = Size.of(stated_size) else fail Flaw.damaged
  if not file.starts_with(header(sealed_size)) { fail Flaw.damaged }
  sealed_size
}

// Fails with a Flaw. An empty file has no commands.
pub fn Journal.read(file: [u8]) -> Journal {
  var journal = Journal {}
  if file.is_empty() { return journal }

  sealed_size = sealed_size_of(file)
  for record in before_lost_writes(file[header_size..]).chunks(record_size) {
    if record.size == record_size {
      journal.add(command_in(record))
      if not journal.records.ends_with(record) { fail Flaw.damaged }
    } else if not journal.could_go_on_with(record) {
      fail Flaw.damaged
    }
  }

  if journal.records.size < sealed_size { fail Flaw.damaged }
  journal
}

// A power cut can leave zeros in place of records, and those after the gap can't be played. No
// record ends in a zero, so whole ones never look like that.
fn before_lost_writes(body: [u8]) -> [u8] {
  (kept, _) = body.cut_bytes(List.filled(record_size, u8(0)))
  kept[..(kept.find_last_where(byte => byte != 0) else -1) + 1]
}

fn command_in(record: [u8]) -> Command {
  commands.get(Int(record[record_size - 1]) - first_code) else fail Flaw.damaged
}

// Whether some command's record would begin with these bytes.
fn Journal.could_go_on_with(self, part: [u8]) -> Bool {
  commands.any(command => {
    var next = Journal { checksum: @checksum }
    next.add(command)
    next.records.starts_with(part)
  })
}

// Fails if a command changes nothing, since the game would never have written that one.
pub fn Journal.replay(self) -> Game {
  var game = Game.new(0)
  for record in @records.chunks(record_size) {
    if not game.obey(command_in(record)) { fail Flaw.damaged }
  }

  game
}
