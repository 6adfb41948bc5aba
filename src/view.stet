// What the screen shows, and what each key does.
import extra/term_ui as ui
import extra/tui { Key, Style }
import ./board
import ./game { Game }
import ./plan { Direction }

// A panel's border takes a cell on each side.
const border = 2

// This runs again after every key, so change the state only inside a handler.
pub fn show(edit game: Game) {
  ui.label("The Bag Collector · {game.room().title}", style: Style { bold: true })
  ui.column(height: :fixed(2), () => ui.text(game.room().note))
  ui.row(height: :fixed(board.height + border), () => {
    ui.panel("", width: :fixed(board.width + border), () => {
      ui.canvas((edit frame) => board.draw(edit frame, game.vault))
    })
  })

  ui.spacer()
  ui.label("←↑↓→ walk  q quit", style: Style { dim: true })

  handle_keys(edit game)
}

fn handle_keys(edit game: Game) {
  for direction in Direction.all {
    if walking_keys(direction).any(key => ui.is_pressed(key)) { game.play(:walk(direction)) }
  }

  if ui.is_pressed(:char('q')) { ui.quit() }
}

table walking_keys(direction: Direction) -> [Key; 2] {
  :north => [:up, :char('w')]
  :east  => [:right, :char('d')]
  :south => [:down, :char('s')]
  :west  => [:left, :char('a')]
}
