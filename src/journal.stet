// What a save file holds: every command that has changed the game, in order. Loading plays them
// again from the start, so a file can only lead to rooms that play could have reached.
//
// A file is a header, and then a record for each command. The header is the title, the size of the
// records that are sealed, and a checksum of both. A record is a checksum of all the commands so
// far, and then its own command's code.
//
// A sitting only adds records, and seals them as it ends. So a file that has lost sealed records is
// damaged, while those that aren't sealed may have been cut short, or lost to a power cut, which
// leaves a gap of zeros.
import crc
import ./game { Command, Game }
import ./rooms { rooms }

pub const title = "The Bag Collector, save 1\n"
pub const header_size = title.size + 12
const record_size = 5

// Codes are letters, so that one flipped bit can't turn a code into the zero of an interrupted
// write.
const first_code = Int('A')

// These are in the order of their codes, which saves depend on.
const commands: List<Command> = all_commands()

fn all_commands() -> List<Command> {
  var all: List<Command> = [
    :play(:walk(:north)),
    :play(:walk(:east)),
    :play(:walk(:south)),
    :play(:walk(:west)),
    :play(:exchange),
    :play(:swap_labels),
    :play(:open_or_shut),
    :undo,
    :restart,
  ]
  for room in 0..rooms.size { all.push(:go_to(room)) }
  all.push(:bring_back_best)
  all
}

pub table Flaw | message: Str {
  not_a_save   | "it isn't a save of this game"
  damaged      | "it's damaged"
}

pub type Journal { pub readonly records: List<u8> = [], checksum: u32 = 0 }

pub fn Journal.new() -> Journal { Journal {} }

pub fn Journal.add(edit self, command: Command) {
  code = u8(first_code + (commands.find(command) else panic("every command has a code")))
  @checksum = crc.crc32(@checksum, [code])
  @records.put_le32(@checksum)
  @records.push(code)
}

pub fn header(sealed_size: Size) -> List<u8> {
  var bytes = copy title.bytes
  bytes.put_le64(u64(sealed_size))
  bytes.put_le32(crc.crc32(0, bytes))
  bytes
}

// Reads the header, or fails with a Flaw. An empty file has nothing sealed.
pub fn sealed_size_of(file: [u8]) -> Size {
  if file.is_empty() { return 0 }
  if not file.starts_with(title) { fail Flaw.not_a_save }

  stated_size = file.le64(title.size) else fail Flaw.damaged
  sealed_size = Size.of(stated_size) else fail Flaw.damaged
  if not file.starts_with(header(sealed_size)) { fail Flaw.damaged }
  sealed_size
}

// Fails with a Flaw. An empty file has no commands.
pub fn Journal.read(file: [u8]) -> Journal {
  var journal = Journal {}
  if file.is_empty() { return journal }

  sealed_size = sealed_size_of(file)
  for record in file[header_size..].chunks(record_size) {
    if command_in(record) is some(command) and record == journal.record_for(command) {
      journal.add(command)
    } else if commands.any(lost => is_remnant(record, journal.record_for(lost))) {
      break  // What follows a gap can't be played.
    } else {
      fail Flaw.damaged
    }
  }

  if journal.records.size < sealed_size { fail Flaw.damaged }
  journal
}

fn command_in(record: [u8]) -> Command? {
  code = try record.get(record_size - 1)
  commands.get(Int(code) - first_code)
}

// The record that would come next, if this command did.
fn Journal.record_for(self, command: Command) -> List<u8> {
  var next = Journal { checksum: @checksum }
  next.add(command)
  next.records
}

// Whether `found` is the record, but for bytes that are missing from its end or have become zeros.
fn is_remnant(found: [u8], record: [u8]) -> Bool {
  for at, byte in found {
    if byte != 0 and byte != record[at] { return false }
  }

  true
}

// Fails if a command changes nothing, since the game would never have written that one.
pub fn Journal.replay(self) -> Game {
  var game = Game.new(0)
  for record in @records.chunks(record_size) {
    command = command_in(record) else panic("a journal's records are whole")
    if not game.obey(command) { fail Flaw.damaged }
  }

  game
}
