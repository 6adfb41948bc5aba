// A Session runs the view with no terminal.
import ./plan { Spot }

// Types the keys, and returns the text on the screen.
fn press(edit game: Game, keys: Str) -> Text {
  var session = ui.Session.new((80, 24))
  session.send_keys(keys)
  session.render((edit provider) => with ui.View = edit provider { show(edit game) }).text()
}

test "the arrows walk, and so do w, a, s and d" {
  var game = Game.new(0)
  (keys, x, y) =
    each(("\x1b[A", 0, 0), ("\x1b[B", 0, 2), ("\x1b[A\x1b[C\x1b[C\x1b[D", 1, 0), ("wddas", 1, 1))
  _ = press(edit game, keys)
  expect game.vault.clerk == Spot { x, y }
}
