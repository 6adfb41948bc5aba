// What the screen shows, and what each key does.
import extra/term_ui as ui
import extra/tui { Key, Run, Style }
import ./board
import ./game { Game }
import ./inventory
import ./plan { Direction }
import ./words

// A panel's border takes a cell on each side.
const border = 2

// This runs again after every key, so change the state only inside a handler.
pub fn show(edit game: Game) {
  ui.label("The Bag Collector · {game.room().title}", style: Style { bold: true })
  ui.column(height: :fixed(2), () => ui.text(game.room().note))
  ui.row(height: :fixed(board.height + border), () => {
    ui.panel("", width: :fixed(board.width + border), () => {
      ui.canvas((edit frame) => board.draw(edit frame, game.vault))
    })

    ui.panel("Bags", width: :fill, () => inventory.show(game.vault))
  })

  show_orders(game)
  ui.column(height: :fill, () => show_news(game))
  ui.label("←↑↓→ walk  Space lift/drop  e open/shut  x swap labels  q quit", style: Style {
    dim: true,
  })

  handle_keys(edit game)
}

fn show_orders(game: Game) {
  var ticket: List<Run> = [Run { text: "CLAIM", style: board.counter_style }]
  for sought in game.vault.plan.ticket {
    box = if game.vault.carries(sought) { "[x]" } else { "[ ]" }
    ticket.push(Run { text: " {box} {words.sought_name(sought)}" })
  }

  ui.styled_text(ticket)
  for inspector in game.vault.plan.inspectors() {
    ui.styled_text([
      Run { text: "{inspector.name} ", style: board.inspector_style },
      Run { text: words.standing_order(inspector) },
    ])
  }
}

// Shows why an action was refused, or else the latest turn in which something happened.
fn show_news(game: Game) {
  if game.refusal is some(refusal) {
    return ui.text(words.complaint(refusal), style: Style { color: :yellow })
  }

  at = game.turns.find_last_where(turn => not turn.events.is_empty()) else return
  is_stale = at + 1 < game.turns.size
  ui.text(game.turns[at].events.map(words.report).join(" "), style: Style { dim: is_stale })
}

fn handle_keys(edit game: Game) {
  for direction in Direction.all {
    if walking_keys(direction).any(key => ui.is_pressed(key)) { game.play(:walk(direction)) }
  }

  if ui.is_pressed(:char(' ')) { game.play(:exchange) }
  if ui.is_pressed(:char('e')) { game.play(:open_or_shut) }
  if ui.is_pressed(:char('x')) { game.play(:swap_labels) }
  if ui.is_pressed(:char('q')) { ui.quit() }
}

table walking_keys(direction: Direction) -> [Key; 2] {
  :north => [:up, :char('w')]
  :east  => [:right, :char('d')]
  :south => [:down, :char('s')]
  :west  => [:left, :char('a')]
}
