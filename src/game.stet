// A sitting at the game: which room is being played, and what has happened in each.
part game_proofs

import ./census { Entry }
import ./rooms { Room, rooms }
import ./vault { Action, Event, Refusal, Vault }

// A turn that has been played, with the room as it stood before it. Turns are kept Frozen, so that
// a best finish shares their boards with every attempt that starts from it.
pub data Turn { before: Vault, events: List<Event> }

// A room's board, with the turns that led to it from the start.
pub data Attempt { vault: Vault, turns: List<Frozen<Turn>> = [] }

// An attempt that a restart or the best finish took the place of. A refusal was its latest news.
pub data GivenUp { attempt: Attempt, refusal: Refusal? }

// The player's progress in one room.
pub data Visit {
  attempt: Attempt,
  // The earliest comes first.
  given_up: List<GivenUp> = [],
  // The shortest attempt that has reached the counter, and the earliest of those that tie.
  best: Attempt? = none,
}

pub fn Visit.best_score(self) -> Size? { @best.map(finish => finish.turns.size) }

pub type RoomIndex = Size where it < rooms.size

// All that the player can do to the rooms.
pub type Command = play(Action) | undo | restart | bring_back_best | go_to(RoomIndex)

pub type Game {
  pub readonly room_index: RoomIndex,
  // There's one for each room, so leaving a room loses nothing.
  pub readonly visits: List<Visit>,
  // Why the last action was refused, if it was.
  pub readonly refusal: Refusal? = none,
}
  claim @visits.size == rooms.size

  // Whatever keys are pressed, each room has all that it started with, and nothing else. So does
  // each state that undo can go back to, and every attempt begins at the room's start.
  claim every at, visit in @visits { at < rooms.size and visit.began_with(rooms[at].start) }

  // The same goes for a best finish, which ends at the counter.
  claim every at, visit in @visits {
    at < rooms.size and if visit.best is some(best) { best.is_finish_from(rooms[at].start) }
  }

pub fn Game.new(room_index: RoomIndex) -> Game {
  claim result.room_index == room_index
  claim every visit in result.visits {
    visit.attempt.turns.is_empty() and visit.given_up.is_empty() and visit.best is none
  }

  Game { room_index, visits: rooms.map(room => Visit { attempt: Attempt { vault: room.start } }) }
}

pub fn Game.room(self) -> read Room { rooms[@room_index] }

pub fn Game.visit(self) -> read Visit { @visits[@room_index] }

pub fn Game.attempt(self) -> read Attempt { @visits[@room_index].attempt }

pub fn Game.stamp_count(self) -> Size { @visits.count(visit => visit.best is not none) }

// Whether any room has a stamp, or anything that undo could take back.
pub fn Game.has_progress(self) -> Bool {
  // There's nothing to lose just when every room is as a new game would have it.
  claim result == any at, visit in @visits {
    visit != Visit { attempt: Attempt { vault: rooms[at].start } }
  }

  @visits.any(visit => {
    visit.best is not none or not visit.attempt.turns.is_empty() or not visit.given_up.is_empty()
  })
}

pub fn Game.play(edit self, action: Action) {
  spec was = (old self).here()

  claim @differs_only_here(old self) and @here().given_up == was.given_up

  // A move does to the room just what `Vault.play` does, and is recorded with that turn's reports.
  // One that's refused takes no turn.
  claim match outcome(was.attempt.vault, action) {
    :played(vault, events) => @refusal is none
      and @here().attempt.vault == vault
      and @here().attempt.turns
        == was.attempt.turns + [Frozen.of(Turn { before: was.attempt.vault, events })]
    :refused(refusal) => @refusal == refusal and @here() == was
  }

  // Only finishing a room stamps it. The finish that was just played becomes the best if it's the
  // first or is shorter, so the best score never gets worse.
  claim if @refusal is none
      and is_at_counter(@here().attempt.vault)
      and not (was.best is some(best) and best.turns.size <= @here().attempt.turns.size) {
    @stands_at_best()
  } else {
    @here().best == was.best
  }

  @refusal = none
  @visits[@room_index].play(action) catch refusal { @refusal = refusal }
}

fn Visit.play(edit self, action: Action) {
  before = @attempt.vault
  events = @attempt.vault.play(action)
  @attempt.turns.push(Frozen.of(Turn { before, events }))
  if not @attempt.vault.is_finished() { return }
  if @best_score() is some(score) and score <= @attempt.turns.size { return }
  @best = @attempt
}

// Takes back the latest turn, or at turn 0, the latest restart.
pub fn Game.undo(edit self) {
  spec was = (old self).here()

  claim @differs_only_here(old self) and @here().best == was.best
  claim if was.attempt.turns.last() is some(turn) {
    @here().attempt.vault == turn.before
      and @here().attempt.turns + [turn] == was.attempt.turns
      and @here().given_up == was.given_up
  } else if was.given_up.last() is some(latest) {
    @as_given_up() == latest and @here().given_up + [latest] == was.given_up
  } else {
    @here() == was
  }

  @refusal = none
  edit visit = @visits[@room_index]
  if visit.attempt.turns.pop() is some(turn) {
    visit.attempt.vault = turn.before
  } else if visit.given_up.pop() is some(latest) {
    GivenUp { attempt, refusal } = take latest
    (visit.attempt, @refusal) = (attempt, refusal)
  }
}

pub fn Game.restart(edit self) {
  spec was = (old self).here()

  claim @differs_only_here(old self) and @here().best == was.best
  claim @here().attempt == Attempt { vault: rooms[@room_index].start }

  // The attempt is kept for undo. At turn 0 there's none to give up.
  claim if was.attempt.turns.is_empty() {
    @here() == was
  } else {
    @here().given_up == was.given_up + [(old self).as_given_up()]
  }

  refusal = @refusal.take()
  edit visit = @visits[@room_index]
  if visit.attempt.turns.is_empty() { return }

  attempt = replace(edit visit.attempt, Attempt { vault: rooms[@room_index].start })
  visit.given_up.push(GivenUp { attempt, refusal })
}

// Puts the best finish in place of the attempt, which is given up just as by a restart.
pub fn Game.bring_back_best(edit self) {
  spec was = (old self).here()

  claim @differs_only_here(old self) and @here().best == was.best
  claim if was.best is none or (old self).stands_at_best() {
    self == old self
  } else {
    @stands_at_best()
      and @refusal is none
      and @here().given_up
        == was.given_up + if was.attempt.turns.is_empty() { [] } else { [(old self).as_given_up()] }
  }

  // A stamped room ends up at the counter, on the turn that the heading gives as its best score.
  claim if was.best is not none {
    is_at_counter(@here().attempt.vault) and was.best_score() == @here().attempt.turns.size
  }

  best = @visit().best else return
  if @attempt() == best { return }

  finish = copy best
  @restart()
  @visits[@room_index].attempt = finish
}

// Counts forward by `step` rooms, or back if it's negative. The first room follows the last.
pub fn Game.room_after(self, step: Int) -> RoomIndex {
  claim (result - @room_index - step) % rooms.size == 0

  (@room_index + step).floor_mod(rooms.size)
}

fn Game.go_to(edit self, room: RoomIndex) {
  claim @visits == old @visits and @room_index == room

  @refusal = none
  @room_index = room
}

// Returns whether the command changed anything but the news of a refused move.
pub fn Game.obey(edit self, command: Command) -> Bool {
  claim result == not is_same_but_for_refusals(self, old self)

  // A best finish was really played in its room. Only a move there can make one, and that's the
  // attempt which the move has just finished.
  claim every at in 0..rooms.size {
    @visits[at].best == (old self).visits[at].best
      or (command is :play(_) and at == @room_index and @stands_at_best())
  }

  before = @place()
  match command {
    :play(action) => @play(action)
    :undo => @undo()
    :restart => @restart()
    :bring_back_best => @bring_back_best()
    :go_to(room) => @go_to(room)
  }

  @place() != before
}

// Every change alters the room, its turn or how many attempts it has given up, so this finds one
// without comparing whole histories.
fn Game.place(self) -> (Size, Size, Size) {
  (@room_index, @attempt().turns.size, @visit().given_up.size)
}

// The rest of this file defines the terms that the claims use, and never runs.

spec fn Visit.began_with(self, start: Vault) -> Bool {
  @attempt.comes_from(start) and every earlier in @given_up {
    earlier.attempt.turns.size > 0 and earlier.attempt.comes_from(start)
  }
}

spec fn Attempt.is_finish_from(self, start: Vault) -> Bool {
  @turns.size > 0 and @comes_from(start) and is_at_counter(@vault)
}

spec fn is_at_counter(vault: Vault) -> Bool { vault.plan.tile(vault.clerk) is :counter }

spec fn Attempt.comes_from(self, start: Vault) -> Bool {
  has_same_things(@vault, start)
    and (every turn in @turns { has_same_things(turn.before, start) })
    and start == if @turns.size == 0 { @vault } else { @turns[0].before }
}

spec fn has_same_things(a: Vault, b: Vault) -> Bool {
  every entry: Entry { a.census(entry) == b.census(entry) }
}

spec fn Game.here(self) -> Visit { @visits[@room_index] }

spec fn Game.as_given_up(self) -> GivenUp {
  GivenUp { attempt: @here().attempt, refusal: @refusal }
}

spec fn Game.stands_at_best(self) -> Bool { @here().best == @here().attempt }

// Whether the player is still in the same room, and no other room has changed.
spec fn Game.differs_only_here(self, earlier: Game) -> Bool {
  @room_index == earlier.room_index and @visits == earlier.visits.with_item_at(@room_index, @here())
}

// Whether two games are in the same room, and have the same boards, turns, reports, attempts and
// best finishes in every room.
spec fn is_same_but_for_refusals(a: Game, b: Game) -> Bool {
  a.room_index == b.room_index
    and every at in 0..rooms.size { is_same_visit(a.visits[at], b.visits[at]) }
}

spec fn is_same_visit(a: Visit, b: Visit) -> Bool {
  a.attempt == b.attempt
    and a.best == b.best
    and a.given_up.size == b.given_up.size
    and every at, earlier in a.given_up { earlier.attempt == b.given_up[at].attempt }
}

type Outcome = played(Vault, List<Event>) | refused(Refusal)

// A claim can't call `Vault.play`, which edits the room, so this plays the move on a copy.
fn outcome(take vault: Vault, action: Action) -> Outcome {
  events = vault.play(action) catch refusal { return :refused(refusal) }
  :played(vault, events)
}
