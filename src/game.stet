// A sitting at the game: which room is being played, and what has happened in each.
import ./rooms { Room, rooms }
import ./vault { Action, Event, Refusal, Vault }

// A turn that has been played, with the room as it stood before it.
pub data Turn { before: Vault, events: List<Event> }

// The player's progress in one room. `best` is the fewest turns that they've finished it in.
pub data Visit { vault: Vault, turns: List<Turn> = [], best: Size? = none }

pub type Page = room | handbook | ledger

pub type Game {
  pub readonly room_index: Size,
  // There's one for each room, so leaving a room loses nothing.
  pub readonly visits: List<Visit>,
  // Why the last action was refused, if it was.
  pub readonly refusal: Refusal? = none,
  pub page: Page = :room,
}

pub fn Game.new(room_index: Size) -> Game {
  Game { room_index, visits: rooms.map(room => Visit { vault: room.start }) }
}

pub fn Game.room(self) -> read Room { rooms[@room_index] }

pub fn Game.visit(self) -> read Visit { @visits[@room_index] }

pub fn Game.stamp_count(self) -> Size { @visits.count(visit => visit.best is not none) }

pub fn Game.play(edit self, action: Action) {
  @refusal = none
  @visits[@room_index].play(action) catch refusal { @refusal = refusal }
}

fn Visit.play(edit self, action: Action) {
  before = @vault
  events = @vault.play(action)
  @turns.push(Turn { before, events })
  if @vault.is_finished() { @best = min(@best else @turns.size, @turns.size) }
}

pub fn Game.undo(edit self) {
  @refusal = none
  edit visit = @visits[@room_index]
  if visit.turns.pop() is some(turn) { visit.vault = turn.before }
}

pub fn Game.restart(edit self) {
  @refusal = none
  @visits[@room_index] = Visit { vault: @room().start, best: @visit().best }
}

// Goes forward by `step` rooms, or back if it's negative. The first room follows the last.
pub fn Game.change_room(edit self, step: Int) {
  @refusal = none
  @room_index = (@room_index + step).floor_mod(rooms.size)
}
