// bag-collector
//
// Runs the game on the terminal until the player quits.
import cli
import io
import screen_io { ScreenIo }
import settings
import system { unquoted_line }
import terminal
import extra/term_ui as ui
import ./controls { ScreenState }
import ./game { Game }
import ./saver { Saver }
import ./view

// A puzzle game in a lost property vault. Press ? in the game for its rules.
// The game saves by itself, to .bag-collector.save in your home folder.
// To start afresh, quit and delete that file.
data Options {
  save: cli.File?,  // keep the game in this file instead
  no_save: Bool,    // start a new game, and read and write nothing
} where save is none or not no_save, "--save and --no-save can't be used together"

Options is cli.Cli { save as "--save FILE" }

// How long the program has to finish after a signal such as SIGTERM.
const time_to_stop = 5s

// Takes over the terminal, runs the view until it ends, and then puts the terminal back.
fn run_on_screen(edit game: Game, edit saver: Saver) -> ui.Ending {
  var state = ScreenState.new()
  (ending, received) = terminal.full_screen(time_to_stop, screen => with ScreenIo = screen.io() {
    options = ui.Options { uses_mouse: false, uses_alt: false }

    // `ui.run` would copy the game at every key, and so get slower as the history grew.
    ui.run_without_undo(options, (edit provider) => with ui.View = edit provider {
      view.show(edit state, edit game, edit saver)
    })
  })

  // If a signal stopped the program, it exits by that signal once main has returned.
  if received is some(signal) { Signals.exit_with_signal(signal) }
  ending
}

// Returns the exit code.
fn play(edit game: Game, edit saver: Saver) -> u8 {
  ending = run_on_screen(edit game, edit saver) catch e {
    return io.report(1, "bag-collector: can't use the terminal: {e}")
  }

  match ending {
    :quit => 0
    :interrupted => 130  // as a shell reports Ctrl-C
  }
}

fn open_game(options: Options) -> (Saver, Game) {
  if options.no_save { return (Saver.off(), Game.new(0)) }
  if options.save is some(file) { return Saver.open(file.path()) }

  // A HOME that can't be a path is no home folder either.
  Saver.open(settings.path("HOME/.bag-collector.save") catch _ { none })
}

fn main() -> u8 {
  options = cli.read<Options>("bag-collector") catch e { return cli.report(e) }
  var (saver, game) = open_game(options) catch e {
    return io.report(1, "bag-collector: can't open {unquoted_line(e.message)}")
  }

  exit_code = play(edit game, edit saver)
  if saver.close() is some(warning) { Log.line("bag-collector: {unquoted_line(warning)}") }
  exit_code
}
