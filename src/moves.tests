// Tests write their moves as the keys that a player would press.
import ./game { Command, Game }
import ./vault { Action, Vault }

pub fn action_of(key: Char) -> Action {
  match key {
    'w' => :walk(:north)
    'd' => :walk(:east)
    's' => :walk(:south)
    'a' => :walk(:west)
    ' ' => :exchange
    'e' => :open_or_shut
    'x' => :swap_labels
    else => panic("{key} isn't a move")
  }
}

// Fails if one of the moves is refused.
pub fn after(take vault: Vault, keys: Str) -> Vault {
  for key in keys.chars { _ = vault.play(action_of(key)) }
  vault
}

pub fn command_of(key: Char, game: Game) -> Command {
  match key {
    'u' => :undo
    'r' => :restart
    'b' => :bring_back_best
    'n' => :go_to(game.room_after(1))
    'p' => :go_to(game.room_after(-1))
    else => :play(action_of(key))
  }
}
