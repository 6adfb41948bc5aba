// What the screen shows. controls.stet says what each key does.
import extra/term_ui as ui
import extra/tui { Run, Style }
import ./board
import ./controls { ScreenState }
import ./game { Game }
import ./inventory
import ./pages
import ./rooms { rooms }
import ./saver { Saver }
import ./words

// A panel's border takes a cell on each side.
const border = 2

const min_columns = 80
const min_rows = 24

const question = "Quit, and lose your progress? Y quits, and any other key stays."
const warning_style = Style { color: :yellow, bold: true, reverse: true }

// This runs again after every key, so change the state only inside the handler.
pub fn show(edit screen: ScreenState, edit game: Game, edit saver: Saver) {
  ui.with_size((columns, rows) => {
    is_too_small = columns < min_columns or rows < min_rows
    ui.intercept_keys(event => screen.handle(event, edit game, edit saver, is_too_small))
    if is_too_small { return show_small_window(screen) }
    show_page(screen, game, is_unsaved: saver.failure is not none)
    show_last_line(screen)
  })
}

fn show_small_window(screen: ScreenState) {
  if screen.is_asking_to_quit { return ui.text(question, style: warning_style) }
  ui.text(
    "The vault needs a window of {min_columns} by {min_rows}. Enlarge it, or press Q to quit."
  )
}

fn show_page(screen: ScreenState, game: Game, is_unsaved: Bool) {
  match screen.page {
    :room => show_room(game, is_unsaved)
    :handbook => pages.handbook()
    :ledger => pages.ledger(game.attempt().turns)
    :register => pages.register(game.visits, screen.chosen_room)
  }
}

fn show_last_line(screen: ScreenState) {
  if screen.is_asking_to_quit { return ui.label(question, style: warning_style) }
  ui.label(screen.page.key_summary, style: Style { dim: true })
}

fn show_room(game: Game, is_unsaved: Bool) {
  show_heading(game, is_unsaved)
  ui.column(height: :fixed(2), () => ui.text(game.room().note))
  ui.row(height: :fixed(board.height + border), () => {
    ui.panel("", width: :fixed(board.width + border), () => {
      ui.canvas((edit frame) => board.draw(edit frame, game.attempt().vault))
    })

    ui.panel("Bags", width: :fill, () => inventory.show(game.attempt().vault))
  })

  show_orders(game)
  ui.column(height: :fill, () => {
    show_news(game)
    if game.attempt().vault.is_finished() { ui.text(farewell(game), style: board.counter_style) }
  })
}

fn show_heading(game: Game, is_unsaved: Bool) {
  visit = game.visit()
  best = if visit.best_score() is some(turns) { "best {turns} · " } else { "" }
  ui.row(() => {
    ui.label(
      "{game.room_index + 1}. {game.room().title}",
      style: Style { bold: true },
      width: :fill,
    )
    ui.label("turn {visit.attempt.turns.size} · {best}par {game.room().par} · ")
    if is_unsaved { return ui.label("NOT SAVED", style: warning_style) }
    ui.label("{game.stamp_count()}/{rooms.size} stamped")
  })
}

fn show_orders(game: Game) {
  var ticket: List<Run> = [Run { text: "CLAIM", style: board.counter_style }]
  for sought in game.attempt().vault.plan.ticket {
    box = if game.attempt().vault.carries(sought) { "[x]" } else { "[ ]" }
    ticket.push(Run { text: " {box} {words.sought_name(sought)}" })
  }

  ui.styled_text(ticket)
  for inspector in game.attempt().vault.plan.inspectors() {
    ui.styled_text([
      Run { text: "{inspector.name} ", style: board.inspector_style },
      Run { text: words.standing_order(inspector) },
    ])
  }
}

// Shows why an action was refused, or else the last thing that happened.
fn show_news(game: Game) {
  if game.refusal is some(refusal) {
    return ui.text(words.complaint(refusal), style: Style { color: :yellow })
  }

  turns = game.attempt().turns
  at = turns.find_last_where(turn => not turn.events.is_empty()) else return
  is_stale = at + 1 < turns.size
  latest = turns[at].events.last() else panic("the turn was chosen for having events")
  ui.text(words.report(latest), style: Style { dim: is_stale })
}

fn farewell(game: Game) -> Str {
  if game.stamp_count() < rooms.size { return "Press Enter for the next room." }
  "Every ticket is stamped, and nothing was lost. You are the Bag Collector!"
}
