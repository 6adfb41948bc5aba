// What the tests of saving share: journals, and the files that hold them.
import ./game { Game }
import ./journal { Journal, header }
import ./moves { command_of }

pub const advice = "To start a new game, move that file away."

// The journal of a new game in which each of these keys makes a change.
pub fn journal_of(keys: Str) -> Journal {
  var game = Game.new(0), journal = Journal.new()
  for key in keys.chars {
    command = command_of(key, game)
    expect game.obey(command)
    journal.add(command)
  }

  journal
}

// The file that a proper end leaves.
pub fn sealed(journal: Journal) -> List<u8> { header(journal.records.size) + journal.records }

// The file that a first sitting leaves if it's killed.
pub fn unsealed(journal: Journal) -> List<u8> { header(0) + journal.records }

pub fn save_of(keys: Str) -> List<u8> { sealed(journal_of(keys)) }

pub fn with_zeros(bytes: [u8], at: Size, count: Size) -> List<u8> {
  bytes[..at] + List.filled(count, u8(0)) + bytes[at + count..]
}
