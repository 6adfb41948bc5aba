// Rules that take more than one command to state. These functions are proved, and never run.
part of game

// Any turn can be taken back, even the one that finishes a room.
pub fn undo_takes_back(game: Game, action: Action) -> Bool {
  claim result

  var later = copy game
  later.play(action)
  if later.refusal is none { later.undo() }
  later.visit() == Visit { ..game.visit(), best: later.visit().best }
}

// One undo takes back a restart, even if its key was held.
pub fn undo_takes_back_restart(game: Game, is_held: Bool) -> Bool {
  require not game.attempt().turns.is_empty()

  claim result

  var later = copy game
  later.restart()
  if is_held { later.restart() }
  later.undo()
  later == game
}

// A game that has forgotten its refusals goes on just as one that hasn't, so this also covers
// what's played after loading.
fn obey_in_both(edit a: Game, edit b: Game, command: Command) -> (Bool, Bool) {
  proved require is_same_but_for_refusals(a, b)
  claim is_same_but_for_refusals(a, b) and result.0 == result.1
  claim if not result.0 { is_same_but_for_refusals(a, old b) }

  (a.obey(command), b.obey(command))
}

// Obeying just the commands that were changes, as loading does, leads to the game that was played,
// and each of them is a change again.
pub fn changes_lead_to_the_same_game(commands: [Command]) -> ProofOnly<Bool> {
  claim result

  var played = Game.new(0), loaded = Game.new(0)
  for command in commands {
    var next = copy loaded
    (is_change, is_change_again) = obey_in_both(edit played, edit next, command)
    if is_change != is_change_again { return proof_only(false) }
    if is_change { loaded = next }
  }

  proof_only(is_same_but_for_refusals(played, loaded))
}
