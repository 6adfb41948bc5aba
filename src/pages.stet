// The pages that cover the room: the handbook, the ledger and the register.
import extra/term_ui as ui
import extra/tui { Style }
import ./game { Turn, Visit }
import ./rooms { rooms }
import ./words

const keys = [
  ("←↑↓→ or WASD", "Walk. Items block the way, but you can stand on a bag."),
  ("Space", "Lift the bag underfoot, put yours down, or exchange the two."),
  ("E", "Open or shut the bag in hand."),
  ("X", "Swap the labels of the bag in hand and the bag underfoot."),
  ("U and R", "Undo a turn, or restart the room. U takes back a restart too."),
  ("B", "Bring back your best finish. U then steps back through it."),
  ("N and P", "Go to the next or the previous room."),
  ("L", "Read the ledger, which explains all that has happened here."),
  ("M", "Open the register, to see what's left and choose a room."),
]

const regulations = [
  "Carry everything on the ticket to the CLAIM counter, in one bag.",
  "After each move, an open bag swallows whatever is under you or on the four tiles beside "
    + "you, if its label describes it. A * marks what it describes.",
  "Labels are judged as things stood at the start of the turn. A bag holds whatever its inner "
    + "bags hold.",
  "An open bag that fits its own label spills, rather than swallow itself.",
  "If swallowing itself would make the label false, the bag also turns inside out, and shows "
    + "its gray lining.",
  "An inspector stops you for anything forbidden that the search turns up.",
]

pub fn handbook() {
  ui.panel("The Bag Collector: a clerk's handbook", height: :fill, padding: (1, 0), () => {
    ui.scroll("handbook", () => {
      for (key, meaning) in keys { entry(key, 14, meaning) }
      ui.label("")
      for at, regulation in regulations { entry("{at + 1}.", 3, regulation) }
      ui.text("The game saves by itself as you play, unless you start it with --no-save.")
    })
  })
}

// Lists every event in the room, by its turn.
pub fn ledger(turns: [Frozen<Turn>]) {
  // Only the lines that are on the screen are put into words.
  var lines = List<(Size, Size)>()
  for turn in 0..turns.size {
    for event in 0..turns[turn].events.size { lines.push((turn, event)) }
  }

  ui.panel("Ledger", height: :fill, padding: (1, 0), () => {
    if lines.is_empty() { ui.text("Nothing has happened in this room yet.") }
    ui.scroll_list("ledger", lines.size, follows_end: true, at => {
      (turn, event) = lines[at]
      entry("turn {turn + 1}", 11, words.report(turns[turn].events[event]))
    })
  })
}

// Lists how far the player has got in each room.
pub fn register(visits: [Visit], chosen: Size) {
  ui.panel("Register", height: :fill, padding: (1, 0), () => {
    for at, visit in visits {
      mark = if at == chosen { ">" } else { " " }
      best = if visit.best_score() is some(turns) { "best {turns}" } else { "" }
      turn = if visit.attempt.turns.is_empty() { "" } else { "turn {visit.attempt.turns.size}" }
      room = "{"{at + 1}".pad_start(2)}. {rooms[at].title.pad_end(22)} par {rooms[at].par}"
      ui.label("{mark} {room}   {best.pad_end(11)} {turn}", style: Style { reverse: at == chosen })
    }
  })
}

fn entry(heading: Str, indent: Size, text: Str) {
  ui.row(() => {
    ui.label(heading, style: Style { bold: true }, width: :fixed(indent))
    ui.text(text, width: :fill)
  })
}
