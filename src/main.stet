// bag-collector
//
// Runs the game on the terminal until the player quits.
import cli
import io
import screen_io { ScreenIo }
import terminal
import extra/term_ui as ui
import ./game { Game }
import ./view

// A puzzle game in a lost property vault. Press ? in the game for its rules.
data Options is cli.Cli {}

// How long the program has to finish after a signal such as SIGTERM.
const time_to_stop = 5s

// Takes over the terminal, runs the view until it ends, and then puts the terminal back.
fn run_on_screen(edit game: Game) -> ui.Ending {
  (ending, received) = terminal.full_screen(time_to_stop, screen => with ScreenIo = screen.io() {
    options = ui.Options { uses_mouse: false, uses_alt: false }

    // `ui.run` would copy the game at every key, and so get slower as the history grew.
    ui.run_without_undo(options, (edit provider) => with ui.View = edit provider {
      view.show(edit game)
    })
  })

  // If a signal stopped the program, it exits by that signal once main has returned.
  if received is some(signal) { Signals.exit_with_signal(signal) }
  ending
}

fn main() -> u8 {
  _ = cli.read<Options>("bag-collector") catch e { return cli.report(e) }
  var game = Game.new(0)
  ending = run_on_screen(edit game) catch e {
    return io.report(1, "bag-collector: can't use the terminal: {e}")
  }

  match ending {
    :quit => 0
    :interrupted => 130  // as a shell reports Ctrl-C
  }
}
