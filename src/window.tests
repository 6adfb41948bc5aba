// Runs the view with no terminal. Saving is off here, and sittings.tests has it on.
import extra/term_ui as ui
import extra/tui { Frame }
import ./controls { ScreenState }
import ./game { Attempt, Game, RoomIndex, Visit }
import ./saver { Saver }
import ./solutions { solutions }
import ./view

pub const asked = "Quit, and lose your progress? Y quits, and any other key stays."
pub const way_on = "Press Enter for the next room."

pub data Window { game: Game, screen: ScreenState, session: ui.Session }

pub fn Window.new(room: RoomIndex = 0, size: (Int, Int) = (80, 24)) -> Window {
  Window { game: Game.new(room), screen: ScreenState.new(), session: ui.Session.new(size) }
}

// Types the keys, and returns the screen.
pub fn Window.render(edit self, keys: Str) -> Frame {
  @session.send_keys(keys)
  var saver = Saver.off()
  @session.render((edit provider) => with ui.View = edit provider {
    view.show(edit @screen, edit @game, edit saver)
  })
}

// Types the keys, and returns the text on the screen.
pub fn Window.press(edit self, keys: Str) -> Text { @render(keys).text() }

pub fn Window.has_quit(self) -> Bool { @session.has_quit() }

pub fn Window.visit(self) -> read Visit { @game.visit() }

pub fn Window.attempt(self) -> read Attempt { @game.attempt() }

// All that the program keeps from one key to the next, apart from what its widgets do.
pub fn Window.state(self) -> (Game, ScreenState) { (@game, @screen) }

// A refused move, a finished room, the handbook, the register, a scrolled ledger and a small
// window.
pub fn busy_window() -> Window {
  (keys, size) = each(
    ("dd d", (80, 24)),
    (solutions[0][..], (80, 24)),
    ("d?", (80, 24)),
    ("dms", (80, 24)),
    ("dd {"e".repeat(40)}l\x1b[A\x1b[A"[..], (80, 24)),
    ("d", (40, 10)),
  )
  var window = Window()
  _ = window.press(keys)
  window.session.resize(size)
  window
}
