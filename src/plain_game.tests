// Compares the whole game, from its keys to its heading, with a plainer one.
import ./model { Model }
import ./moves { action_of }
import ./random_play { Step }
import ./rooms { rooms }
import ./screen { unwrapped }
import ./window { Window, asked }

// The moves are the keys that led here from the room's start.
data State { model: Model, moves: Text = "" }

// A plainer sitting, which keeps every state that each room has been through in one list. A restart
// is just one more state, and B restarts and types the best finish's moves again.
data PlainGame {
  histories: List<List<State>>,
  bests: List<Text?>,
  at: Int = 0,
  page: Char? = none,
  choice: Int = 0,
}

fn PlainGame.new() -> PlainGame {
  PlainGame {
    histories: rooms.map(room => [State { model: Model.of(room.start) }]),
    bests: rooms.map(_ => none),
  }
}

fn PlainGame.latest(self, room: Int) -> read State {
  @histories[room].last() else panic("a room's start is never undone")
}

fn PlainGame.press(edit self, key: Char) {
  if key is 'l' | '?' | 'm' {
    (@page, @choice) = (if @page == key { none } else { key }, @at)
    return
  }

  if @page == 'm' {
    if key == 'w' and @choice > 0 { @choice -= 1 }
    if key == 's' and @choice < 11 { @choice += 1 }
    if key == '\r' { (@at, @page) = (@choice, none) }
    return
  }

  if @page is not none { return }

  var State { model, moves } = copy @latest(@at)
  if key == 'b' {
    if @bests[@at] is some(best) and best != moves {
      for again in "r{best}".char_list() { @press(again) }
    }

    return
  }

  edit history = @histories[@at]
  match key {
    'u' => history.truncate(max(history.size - 1, 1))
    'r' => if moves.size > 0 { history.push(State { model: Model.of(rooms[@at].start) }) }
    'n' => @at = (@at + 1) % rooms.size
    'p' => @at = (@at + rooms.size - 1) % rooms.size
    '\r' => if model.is_finished() { @at = (@at + 1) % rooms.size }
    else => if model.play(action_of(key)) {
      moves.push_char(key)
      score_to_beat = @bests[@at].map(best => best.size) else Int.max_value()
      if model.is_finished() and moves.size < score_to_beat { @bests[@at] = moves }
      history.push(State { model, moves })
    }
  }
}

fn PlainGame.heading(self) -> Text {
  best = if @bests[@at] is some(moves) { "best {moves.size} · " } else { "" }
  "{@at + 1}. {rooms[@at].title} turn {@latest(@at).moves.size} · {best}"
    + "par {rooms[@at].par} · {@bests.count(it => it is not none)}/12 stamped"
}

fn PlainGame.has_something_to_lose(self) -> Bool {
  @histories.any(history => history.size > 1) or @bests.any(best => best is not none)
}

// Once every room is stamped, the ending takes the place of the way on.
fn PlainGame.can_move_on(self) -> Bool { @latest(@at).model.is_finished() and @bests.has(none) }

// What may follow a step, with keys that only the screen understands.
type Aside = enter | glance(at_ledger: Bool) | choose(ups: u8, downs: u8, goes: Bool)

fn Aside.keys(self) -> Text {
  match self {
    :enter => "\r"
    :glance(at_ledger) => if at_ledger { "ldurben\rl" } else { "?a xbp?" }
    :choose(ups, downs, goes) => {
      "m{"w".repeat(ups % 14)}dubn{"s".repeat(downs % 14)}{if goes { "\r" } else { "m" }}"
    }
  }
}

// Types the keys into both, and compares them.
fn press_in_both(edit window: Window, edit plain: PlainGame, keys: Str, uses_capitals: Bool) {
  screen = window.press(if uses_capitals { keys.upper_ascii() } else { keys })
  for key in keys.chars { plain.press(key) }
  expect unwrapped(screen.lines()[0]) == plain.heading()
  expect screen.contains("Press Enter") == plain.can_move_on()
  for at, visit in window.game.visits {
    expect plain.latest(at).model.agrees_with(visit.attempt.vault)
  }

  // Finishes that tie can end on the same board, so this compares the way there too.
  history = plain.histories[plain.at].last_items(window.attempt().turns.size + 1)
  for at, turn in window.attempt().turns { expect history[at].model.agrees_with(turn.before) }
}

type StepsWithAsides = List<(Step, Aside?)> where it.size <= 30

test "any keys, in any rooms, agree with a plainer sitting" (
  steps: StepsWithAsides,
  uses_capitals: Bool,
) {
  var window = Window(), plain = PlainGame.new()
  for (step, aside) in steps {
    press_in_both(edit window, edit plain, step.keys(plain.at), uses_capitals)
    if aside is some(it) {
      press_in_both(edit window, edit plain, it.keys(), uses_capitals)
    }
  }

  expect window.press("q").contains(asked) == plain.has_something_to_lose()
  expect window.has_quit() == not plain.has_something_to_lose()
}
