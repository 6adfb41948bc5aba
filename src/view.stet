// What the screen shows, and what each key does.
import extra/term_ui as ui
import extra/tui { Event, Key, Run, Style }
import ./board
import ./game { Command, Game, Page }
import ./inventory
import ./pages
import ./plan { Direction }
import ./rooms { rooms }
import ./saver { Saver }
import ./words

// A panel's border takes a cell on each side.
const border = 2

const min_columns = 80
const min_rows = 24

const key_summary =
  "←↑↓→ walk  Space lift/drop  E open/shut  X swap  U undo  M rooms  ? help  Q quit"

const question = "Quit, and lose your progress? Y quits, and any other key stays."
const warning_style = Style { color: :yellow, bold: true, reverse: true }

// This runs again after every key, so change the state only inside a handler.
pub fn show(edit game: Game, edit saver: Saver) {
  // Every key tries again to save, and notices if the file has gone, before Q relies on it.
  ui.intercept_keys(_ => {
    saver.save()
    false
  })

  if game.is_asking_to_quit { ui.intercept_keys(event => answer(edit game, event)) }

  ui.with_size((columns, rows) => {
    if columns >= min_columns and rows >= min_rows { return show_page(edit game, edit saver) }
    if game.is_asking_to_quit { return ui.text(question, style: warning_style) }
    ui.text(
      "The vault needs a window of {min_columns} by {min_rows}. Enlarge it, or press Q to quit."
    )
  })

  if is_typed('q') {
    has_something_to_lose = not saver.has_everything() and game.has_progress()
    if has_something_to_lose { game.is_asking_to_quit = true } else { ui.quit() }
  }
}

// Returns whether the event was an answer, which nothing else may then act on.
fn answer(edit game: Game, event: Event) -> Bool {
  match event {
    :key(:char('c'), :ctrl) => return false  // term_ui ends the game.
    :key(:char('y' | 'Y'), :plain) => ui.quit()
    :key(_, _) => game.is_asking_to_quit = false
    else => return false
  }

  true
}

fn show_page(edit game: Game, edit saver: Saver) {
  match game.page {
    :room => show_room(game, is_unsaved: saver.failure is not none)
    :handbook => pages.handbook()
    :ledger => pages.ledger(game.visit().turns)
    :register => pages.register(game.visits, game.chosen_room)
  }

  match game.page {
    :room => {
      show_keys(game, key_summary)
      if room_command(game) is some(command) { saver.obey(edit game, command) }
    }
    :handbook | :ledger => show_keys(game, "↑↓ scroll  Esc back  Q quit")
    :register => {
      show_keys(game, "↑↓ choose  Enter go  Esc back  Q quit")
      handle_register_keys(edit game, edit saver)
    }
  }

  if game.page is not :room and ui.is_pressed(:escape) { game.page = :room }
  if ui.is_pressed(:char('?')) { toggle(edit game, :handbook) }
  if is_typed('l') { toggle(edit game, :ledger) }
  if is_typed('m') {
    game.chosen_room = game.room_index
    toggle(edit game, :register)
  }
}

fn show_keys(game: Game, keys: Str) {
  if game.is_asking_to_quit { return ui.label(question, style: warning_style) }
  ui.label(keys, style: Style { dim: true })
}

fn toggle(edit game: Game, page: Page) {
  game.page = if game.page == page { :room } else { page }
}

fn show_room(game: Game, is_unsaved: Bool) {
  show_heading(game, is_unsaved)
  ui.column(height: :fixed(2), () => ui.text(game.room().note))
  ui.row(height: :fixed(board.height + border), () => {
    ui.panel("", width: :fixed(board.width + border), () => {
      ui.canvas((edit frame) => board.draw(edit frame, game.visit().vault))
    })

    ui.panel("Bags", width: :fill, () => inventory.show(game.visit().vault))
  })

  show_orders(game)
  ui.column(height: :fill, () => {
    show_news(game)
    if game.visit().vault.is_finished() { ui.text(farewell(game), style: board.counter_style) }
  })
}

fn show_heading(game: Game, is_unsaved: Bool) {
  visit = game.visit()
  best = if visit.best_score() is some(turns) { "best {turns} · " } else { "" }
  ui.row(() => {
    ui.label(
      "{game.room_index + 1}. {game.room().title}",
      style: Style { bold: true },
      width: :fill,
    )
    ui.label("turn {visit.turns.size} · {best}par {game.room().par} · ")
    if is_unsaved { return ui.label("NOT SAVED", style: warning_style) }
    ui.label("{game.stamp_count()}/{rooms.size} stamped")
  })
}

fn show_orders(game: Game) {
  var ticket: List<Run> = [Run { text: "CLAIM", style: board.counter_style }]
  for sought in game.visit().vault.plan.ticket {
    box = if game.visit().vault.carries(sought) { "[x]" } else { "[ ]" }
    ticket.push(Run { text: " {box} {words.sought_name(sought)}" })
  }

  ui.styled_text(ticket)
  for inspector in game.visit().vault.plan.inspectors() {
    ui.styled_text([
      Run { text: "{inspector.name} ", style: board.inspector_style },
      Run { text: words.standing_order(inspector) },
    ])
  }
}

// Shows why an action was refused, or else the last thing that happened.
fn show_news(game: Game) {
  if game.refusal is some(refusal) {
    return ui.text(words.complaint(refusal), style: Style { color: :yellow })
  }

  turns = game.visit().turns
  at = turns.find_last_where(turn => not turn.events.is_empty()) else return
  is_stale = at + 1 < turns.size
  latest = turns[at].events.last() else panic("the turn was chosen for having events")
  ui.text(words.report(latest), style: Style { dim: is_stale })
}

fn farewell(game: Game) -> Str {
  if game.stamp_count() < rooms.size { return "Press Enter for the next room." }
  "Every ticket is stamped, and nothing was lost. You are the Bag Collector!"
}

// Returns what the key that was just pressed does in a room, if anything.
fn room_command(game: Game) -> Command? {
  for direction in Direction.all {
    (arrow, letter) = walking_keys(direction)
    if ui.is_pressed(arrow) or is_typed(letter) { return :play(:walk(direction)) }
  }

  if ui.is_pressed(:char(' ')) { return :play(:exchange) }
  if is_typed('e') { return :play(:open_or_shut) }
  if is_typed('x') { return :play(:swap_labels) }
  if is_typed('u') or is_backspace() { return :undo }
  if is_typed('r') { return :restart }
  if is_typed('b') { return :bring_back_best }
  if is_typed('n') { return :go_to(game.room_after(1)) }
  if is_typed('p') { return :go_to(game.room_after(-1)) }
  if game.visit().vault.is_finished() and ui.is_pressed(:enter) {
    return :go_to(game.room_after(1))
  }

  none
}

fn handle_register_keys(edit game: Game, edit saver: Saver) {
  if ui.is_pressed(:up) or is_typed('w') { game.chosen_room = max(game.chosen_room - 1, 0) }
  if ui.is_pressed(:down) or is_typed('s') {
    game.chosen_room = min(game.chosen_room + 1, rooms.size - 1)
  }

  if ui.is_pressed(:enter) {
    saver.obey(edit game, :go_to(game.chosen_room))
    game.page = :room
  }
}

// The screen names keys by their capitals, so either case works.
fn is_typed(letter: Char) -> Bool {
  ui.is_pressed(:char(letter)) or ui.is_pressed(:char(letter.upper_ascii()))
}

// Some terminals send it as Ctrl-H.
fn is_backspace() -> Bool {
  ui.is_pressed(:backspace) or ui.is_pressed(:char('h'), :ctrl)
}

table walking_keys(direction: Direction) -> (Key, Char) {
  :north => (:up, 'w')
  :east  => (:right, 'd')
  :south => (:down, 's')
  :west  => (:left, 'a')
}
