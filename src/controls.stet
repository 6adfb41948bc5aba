// What each key does.
import extra/term_ui as ui
import extra/tui { Event, Key, Mods }
import ./game { Command, Game, RoomIndex }
import ./rooms { rooms }
import ./saver { Saver }

pub table Page | key_summary: Str {
  room         | "←↑↓→ walk  Space lift/drop  E open/shut  X swap  U undo  M rooms  ? help  Q quit"
  handbook     | "↑↓ scroll  Esc back  Q quit"
  ledger       | "↑↓ scroll  Esc back  Q quit"
  register     | "↑↓ choose  Enter go  Esc back  Q quit"
}

// What the screen shows besides the game. No save keeps this.
pub type ScreenState {
  pub readonly page: Page = :room,
  // The room that's marked in the register, while that's open.
  pub readonly chosen_room: RoomIndex = 0,
  // Whether the player has pressed Q, and has yet to answer the question.
  pub readonly is_asking_to_quit: Bool = false,
}

pub fn ScreenState.new() -> ScreenState { ScreenState {} }

type Intent =
  | obey(Command)
  | change_room(step: Int)
  | leave_if_finished
  | move_choice(step: Int)
  | go_to_choice
  | toggle(Page)
  | close_page
  | quit

// This is every key but the answers to the question. The handbook and the ledger scroll by
// themselves, and term_ui has Ctrl-C, Ctrl-L and Ctrl-Z.
table intent_of(page: Page, key: Key) -> Intent? {
  :room     | :up or :char('w')        => :obey(:play(:walk(:north)))
  :room     | :right or :char('d')     => :obey(:play(:walk(:east)))
  :room     | :down or :char('s')      => :obey(:play(:walk(:south)))
  :room     | :left or :char('a')      => :obey(:play(:walk(:west)))
  :room     | :char(' ')               => :obey(:play(:exchange))
  :room     | :char('e')               => :obey(:play(:open_or_shut))
  :room     | :char('x')               => :obey(:play(:swap_labels))
  :room     | :backspace or :char('u') => :obey(:undo)
  :room     | :char('r')               => :obey(:restart)
  :room     | :char('b')               => :obey(:bring_back_best)
  :room     | :char('n')               => :change_room(1)
  :room     | :char('p')               => :change_room(-1)
  :room     | :enter                   => :leave_if_finished
  :register | :up or :char('w')        => :move_choice(-1)
  :register | :down or :char('s')      => :move_choice(1)
  :register | :enter                   => :go_to_choice
  _         | :char('?')               => :toggle(:handbook)
  _         | :char('l')               => :toggle(:ledger)
  _         | :char('m')               => :toggle(:register)
  _         | :escape                  => :close_page
  _         | :char('q')               => :quit
  _         | _                        => none
}

// The screen names keys by their capitals, so either case works. Some terminals send Backspace as
// Ctrl-H.
table plain_key(key: Key, mods: Mods) -> Key? {
  :char(letter) | :plain => :char(letter.lower_ascii())
  _             | :plain => key
  :char('h')    | :ctrl  => :backspace
  _             | _      => none
}

// Handles a key or a paste. Returns false to leave it to term_ui and its widgets.
pub fn ScreenState.handle(
  edit self,
  event: Event,
  edit game: Game,
  edit saver: Saver,
  is_too_small: Bool,
) -> Bool {
  // Every key tries again to save, and notices if the file has gone, before Q relies on it.
  saver.save()

  :key(pressed, mods) = event else return false
  if pressed == :char('c') and mods is :ctrl { return false }  // It's no answer to the question.

  key = plain_key(pressed, mods)
  if @is_asking_to_quit {
    if key == :char('y') { ui.quit() } else { @is_asking_to_quit = false }
    return true
  }

  intent = intent_of(@page, key else return false) else return false
  if is_too_small and intent is not :quit { return false }
  @carry_out(intent, edit game, edit saver)
  true
}

fn ScreenState.carry_out(edit self, intent: Intent, edit game: Game, edit saver: Saver) {
  match intent {
    :obey(command) => saver.obey(edit game, command)
    :change_room(step) => saver.obey(edit game, :go_to(game.room_after(step)))
    :leave_if_finished => if game.attempt().vault.is_finished() {
      saver.obey(edit game, :go_to(game.room_after(1)))
    }
    :move_choice(step) => @chosen_room = (@chosen_room + step).clamp(0, rooms.size - 1)
    :go_to_choice => {
      saver.obey(edit game, :go_to(@chosen_room))
      @page = :room
    }
    :toggle(page) => {
      if page is :register { @chosen_room = game.room_index }
      @page = if @page == page { :room } else { page }
    }
    :close_page => @page = :room
    :quit => {
      has_something_to_lose = not saver.has_everything() and game.has_progress()
      if has_something_to_lose { @is_asking_to_quit = true } else { ui.quit() }
    }
  }
}
