import ./moves { action_of, command_of }
import ./solutions { solutions }

fn game_after(keys: Str) -> Game {
  var game = Game.new(0)
  for key in keys.chars { _ = game.obey(command_of(key, game)) }
  game
}

test "a command counts as a change only if it takes a turn, takes one back, or leaves the room" {
  var game = Game.new(0)
  for idle in [Command.undo, :restart, :go_to(0), :play(action_of('a')), :play(action_of('x'))] {
    expect not game.obey(idle)
  }

  for change in [Command.play(action_of('d')), :restart, :undo, :undo, :go_to(11)] {
    expect game.obey(change)
  }
}

test "a room keeps its shortest finish, and the earlier of two that tie, whatever is undone" {
  (first, second, best) = each(("da", "", ""), ("", "da", ""), ("da", "sw", "da"))
  played = game_after("{best}{solutions[0]}").attempt()
  afterward = each("", "r", "u".repeat(60))
  game = game_after("{first}{solutions[0]}r{second}{solutions[0]}{afterward}")
  expect game.visit().best == played
  expect game.visit().best_score() == 24 + best.size
}

test "bringing back the best finish is a change, unless there's none or the room stands at it" {
  solution = solutions[0][..]
  (keys, is_change) = each(
    ("dd"[..], false),
    ("{solution}n"[..], false),
    ("{solution}s"[..], false),
    ("{solution}r{solution}"[..], false),
    ("{solution}u"[..], true),
    ("{solution}r"[..], true),
    ("da{solution}rsw{solution}"[..], true),
  )
  before = game_after(keys)
  var game = copy before
  expect game.obey(:bring_back_best) == is_change and (game != before) == is_change
  if is_change {
    expect game.visit().best_score() == game.attempt().turns.size
  }
}
