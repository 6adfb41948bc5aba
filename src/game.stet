// A sitting at the game: which room is being played, and what has happened in each.
import ./census { Entry }
import ./rooms { Room, rooms }
import ./vault { Action, Event, Refusal, Vault }

// A turn that has been played, with the room as it stood before it.
pub data Turn { before: Vault, events: List<Event> }

// The player's progress in one room. `best` is the fewest turns that they've finished it in.
pub data Visit { vault: Vault, turns: List<Turn> = [], best: Size? = none }

pub type Page = room | handbook | ledger

pub type Game {
  pub readonly room_index: Size,
  // There's one for each room, so leaving a room loses nothing.
  pub readonly visits: List<Visit>,
  // Why the last action was refused, if it was.
  pub readonly refusal: Refusal? = none,
  pub page: Page = :room,
}
  claim @room_index < rooms.size and @visits.size == rooms.size

  // Whatever keys are pressed, each room has all that it started with, and nothing else. So does
  // each state that undo can go back to, and the earliest of those is the room's start.
  claim every at, visit in @visits { at < rooms.size and visit.began_with(rooms[at].start) }

spec fn Visit.began_with(self, start: Vault) -> Bool {
  has_same_things(@vault, start)
    and (every turn in @turns { has_same_things(turn.before, start) })
    and start == if @turns.size == 0 { @vault } else { @turns[0].before }
}

spec fn has_same_things(a: Vault, b: Vault) -> Bool {
  every entry: Entry { a.census(entry) == b.census(entry) }
}

spec fn Game.here(self) -> Visit { @visits[@room_index] }

// Whether the player is still in the same room, and no other room has changed.
spec fn Game.differs_only_here(self, earlier: Game) -> Bool {
  @room_index == earlier.room_index and @visits == earlier.visits.with_item_at(@room_index, @here())
}

pub fn Game.new(room_index: Size) -> Game {
  require room_index < rooms.size

  claim result.room_index == room_index
  claim every visit in result.visits { visit.turns.is_empty() and visit.best is none }

  Game { room_index, visits: rooms.map(room => Visit { vault: room.start }) }
}

pub fn Game.room(self) -> read Room { rooms[@room_index] }

pub fn Game.visit(self) -> read Visit { @visits[@room_index] }

pub fn Game.stamp_count(self) -> Size { @visits.count(visit => visit.best is not none) }

pub fn Game.play(edit self, action: Action) {
  claim @differs_only_here(old self)

  // A move does to the room just what `Vault.play` does, and is recorded with that turn's reports.
  // One that's refused takes no turn.
  claim match outcome((old self).here().vault, action) {
    :played(vault, events) => @refusal is none
      and @here().vault == vault
      and @here().turns
        == (old self).here().turns + [Turn { before: (old self).here().vault, events }]
    :refused(refusal) => @refusal == refusal and @here() == (old self).here()
  }

  // Only finishing a room stamps it, and the best score never gets worse.
  claim if @refusal is none and @here().vault.plan.tile(@here().vault.clerk) is :counter {
    @here().best is some(best)
      and best == min(@here().turns.size, (old self).here().best else @here().turns.size)
  } else {
    @here().best == (old self).here().best
  }

  @refusal = none
  @visits[@room_index].play(action) catch refusal { @refusal = refusal }
}

type Outcome = played(Vault, List<Event>) | refused(Refusal)

// A claim can't call `Vault.play`, which edits the room, so this plays the move on a copy.
fn outcome(take vault: Vault, action: Action) -> Outcome {
  events = vault.play(action) catch refusal { return :refused(refusal) }
  :played(vault, events)
}

fn Visit.play(edit self, action: Action) {
  before = @vault
  events = @vault.play(action)
  @turns.push(Turn { before, events })
  if @vault.is_finished() { @best = min(@best else @turns.size, @turns.size) }
}

pub fn Game.undo(edit self) {
  claim @differs_only_here(old self) and @here().best == (old self).here().best
  claim match (old self).here().turns.last() {
    some(turn) => @here().vault == turn.before and @here().turns + [turn] == (old self).here().turns
    none => @here() == (old self).here()
  }

  @refusal = none
  edit visit = @visits[@room_index]
  if visit.turns.pop() is some(turn) { visit.vault = turn.before }
}

// Any turn can be taken back, even the one that finishes a room. Nothing calls this.
pub fn undo_takes_back(game: Game, action: Action) -> Bool {
  claim result

  var later = copy game
  later.play(action)
  if later.refusal is none { later.undo() }
  later.visit().vault == game.visit().vault and later.visit().turns == game.visit().turns
}

pub fn Game.restart(edit self) {
  claim @differs_only_here(old self) and @here().best == (old self).here().best
  claim @here().vault == rooms[@room_index].start and @here().turns.is_empty()

  @refusal = none
  @visits[@room_index] = Visit { vault: @room().start, best: @visit().best }
}

// Goes forward by `step` rooms, or back if it's negative. The first room follows the last.
pub fn Game.change_room(edit self, step: Int) {
  claim @visits == old @visits
  claim (@room_index - old @room_index - step) % rooms.size == 0

  @refusal = none
  @room_index = (@room_index + step).floor_mod(rooms.size)
}
