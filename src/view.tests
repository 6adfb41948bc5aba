import ./game { Attempt, Visit }
import ./model { Model }
import ./moves { action_of }
import ./plan { Spot }
import ./random_play { Detour, Step }
import ./screen { Picture, caption, orders, page_text, unwrapped }
import ./solutions { solutions }
import ./window { Window, asked, way_on }

test "the arrows walk, and so do w, a, s and d" {
  var window = Window()
  (keys, x, y) =
    each(("\x1b[A", 0, 0), ("\x1b[B", 0, 2), ("\x1b[A\x1b[C\x1b[C\x1b[D", 1, 0), ("wDdAs", 1, 1))
  _ = window.press(keys)
  expect window.visit().vault.clerk == Spot { x, y }
}

test "the screen says where each bag is, and what the clerk did with it" {
  var window = Window()
  expect window.press("dd").contains("A tan bag underfoot")
  screen = window.press(" ")
  expect screen.contains("A tan bag in hand")
  expect screen.contains("You lift bag A, labeled “red things”.")
}

test "a refusal is explained, and takes no turn" {
  var window = Window()
  expect window.press("x").contains("You need a bag.") and window.visit().turns.is_empty()
  expect not window.press("d").contains("You need a bag.")
}

test "a swallowing is explained by its label" {
  var window = Window()
  screen = window.press("dd esass")
  expect screen.contains("Bag A swallows the red hat, because its label says “red things”.")
  expect screen.contains("in hand, OPEN") and screen.contains("│ red hat")
}

test "U takes back one turn at a time, and R takes back all of them" {
  var window = Window()
  _ = window.press("dd esas")
  before_the_meal = copy window.visit()
  _ = window.press(each("su", "sdu\x7f", "sauUs"))
  expect window.visit() == before_the_meal
  given_up = Attempt { vault: window.visit().vault, turns: window.visit().turns, refusal: none }
  (keys, kept) = each(("r", 1), ("u".repeat(20), 0), ("r" + "u".repeat(20), 0))
  _ = window.press(keys)
  expect window.visit() == Visit { vault: rooms[0].start, given_up: List.filled(kept, given_up) }
  if kept == 0 { expect window.state() == Window().state() }
}

test "Backspace undoes whether it's sent as Ctrl-H or as Delete, but not behind a page" {
  var window = Window()
  expect window.press("dd\x08").contains("turn 1 ")
  expect window.press("\x7f").contains("turn 0 ")
  expect window.press("dl\x08l").contains("turn 1 ")
}

test "U brings back the attempt that R gave up, and goes on back through its turns" {
  var window = Window()
  start = window.render("")
  before = window.render("dd ")
  expect before.text().contains("turn 3 ") and before.text().contains("A tan bag in hand")
  expect window.render("r").runs() == start.runs()
  expect window.press("l").contains("Nothing has happened")
  expect window.render(each("lu", "l\x7f")).runs() == before.runs()
  expect page_text(window.press("l")) == "turn 3 You lift bag A, labeled “red things”."
  screen = window.press("lu")
  expect screen.contains("turn 2 ") and screen.contains("A tan bag underfoot")
}

test "an attempt comes back with its news, even if that was old or a refusal" {
  var window = Window()
  (keys, news) = each(("dd a", "You lift bag A"), ("dd d", "That's a wall."))
  before = window.render(keys)
  expect before.text().contains(news)
  expect not window.press("r").contains(news)
  expect window.render(each("u", "xru", "npu", "suu")).runs() == before.runs()
}

test "a held R costs one U" {
  var window = Window()
  screen = window.press("dd rrru")
  expect screen.contains("turn 3 ") and screen.contains("A tan bag in hand")
}

test "several restarts come back one by one, the latest first" {
  var window = Window()
  expect window.press("dd rsru").contains("turn 1 ")
  expect window.visit().vault.clerk == Spot { x: 0, y: 2 }
  expect window.press("u").contains("turn 0 ")
  screen = window.press("u")
  expect screen.contains("turn 3 ") and screen.contains("A tan bag in hand")
  expect window.press("uuu").contains("turn 0 ") and window.state() == Window().state()
  _ = window.press("u")
  expect window.state() == Window().state()
}

test "each room keeps its own restarts, and a score counts only the turns since the latest" {
  var window = Window()
  expect window.press("ddr{solutions[0]}").contains("turn 24 · best 24")
  screen = window.press("rnu")
  expect screen.contains("2. Second Thoughts") and screen.contains("turn 0 ")
  finished = window.press("pu")
  expect finished.contains("turn 24 · best 24")
  expect finished.contains(way_on)
}

test "U goes back through every screen of a room, whatever turns and restarts led there" (
  detour: Detour,
) {
  at = detour.room()
  keys = detour.opening() + detour.strays(among: "wasd xerr")
  var window = Window(at), earlier = List<(Size, Picture)>()
  var now = (window.visit().turns.size, Picture.read(window.press("")))
  for key in keys.chars {
    picture = Picture.read(window.press("{key}"))
    if window.visit().turns.size != now.0 { earlier.push(now) }
    now = (window.visit().turns.size, picture)
  }

  for (turn, picture) in reverse earlier {
    screen = window.press("u")
    expect screen.contains("turn {turn} ") and Picture.read(screen) == picture
  }

  expect window.visit() == Visit { vault: rooms[at].start, best: window.visit().best }
}

test "a finished room is stamped, and keeps its best score" {
  var window = Window()
  expect window.press("ws{solutions[0]}").contains("turn 26 · best 26 · par 24 · 1/")
  expect window.press("r{solutions[0]}").contains("turn 24 · best 24 · par 24 · 1/")
  expect window.press("rwsws{solutions[0]}").contains("turn 28 · best 24 · par 24 · 1/")
}

test "B brings back the finish just as it stood, with its ledger, and Enter goes on" {
  var window = Window()
  finished = window.render(solutions[0])
  expect finished.text().contains("turn 24 · best 24") and finished.text().contains(way_on)
  ledger = window.press("l")
  expect page_text(ledger).starts_with("turn 3 You lift bag A")

  // The last two leave the news of a refused move, which isn't part of the finish.
  expect window.render(each("lrb", "lrB", "lsrb", "lrdxb")).runs() == finished.runs()
  expect window.press("l") == ledger
  expect window.press("l\r").starts_with("2. Second Thoughts")
}

test "U steps back through the finish that B brought back, and play goes on from there" {
  var window = Window()
  finished = window.press(solutions[0])
  expect window.press("u".repeat(21)).contains("turn 3 ")
  expect window.press("b") == finished
  before = window.state()
  expect window.press("b") == finished and window.state() == before
  screen = window.press("u")
  expect screen.contains("turn 23 ") and screen.contains("A tan bag in hand, OPEN")
  expect not screen.contains(way_on)
  expect window.press("s") == finished
}

test "B brings back a later finish if it's shorter" {
  var window = Window()
  expect window.press("da{solutions[0]}").contains("best 26")
  expect window.press("rb").contains("turn 26 ")
  expect page_text(window.press("l")).starts_with("turn 5 You lift bag A")
  expect window.press("l{"u".repeat(26)}").contains("turn 0 ")
  expect window.press(solutions[0]).contains("best 24")
  expect window.press("rb").contains("turn 24 ")
  expect page_text(window.press("l")).starts_with("turn 3 You lift bag A")
}

test "B doesn't bring back a later finish that's longer" {
  var window = Window()
  expect window.press("{solutions[0]}rda{solutions[0]}").contains("turn 26 · best 24")
  expect window.press(each("rb", "b")).contains("turn 24 · best 24")
}

test "of two finishes with the same score, B brings back the earlier, even from the later" {
  var window = Window()
  expect window.press("da{solutions[0]}rsw{solutions[0]}").contains("turn 26 · best 26")
  expect window.press("{each("rb", "b")}{"u".repeat(25)}").contains("turn 1 ")
  expect window.visit().vault.clerk == Spot { x: 1, y: 1 }
}

test "B does nothing in a room with no stamp, or behind a page" {
  var window = Window()
  screen = window.press("ddb")
  expect screen.contains("turn 2 ") and screen.contains("A tan bag underfoot")
  other = window.press("r{solutions[0]}rnb")
  expect other.starts_with("2. Second Thoughts") and other.contains("turn 0 ")
  page = each("l", "?", "m")
  first = window.press("p{page}b{page}")
  expect first.starts_with("1. Red Things") and first.contains("turn 0 ")
}

test "a B that has nothing to do leaves even the news of a refused move" {
  var window = Window()
  (keys, news) = each(("dd d", "That's a wall."), ("{solutions[0]}s"[..], "already stamped"))
  before = window.press(keys)
  expect before.contains(news) and window.press("b") == before
}

test "U goes on back through the finish to the attempt that B replaced, even if B was held" {
  var window = Window()
  replaced = window.render("{solutions[0]}rdd d")
  before = window.state()
  expect window.press("bbb{"u".repeat(24)}").contains("turn 0 ")
  expect window.render("u").runs() == replaced.runs() and window.state() == before
}

test "N and P change rooms, and a room stays as it was left" {
  var window = Window()
  expect window.press("dd n").contains("2. Second Thoughts")
  expect window.press("p").contains("A tan bag in hand")
  expect window.press("p").contains("{rooms.size}. ")
}

test "Enter moves on only from a finished room, and stamping the last ends the game" {
  var window = Window()
  expect window.press("\r").contains("1. Red Things")
  expect window.press(solutions[0]).contains(way_on)
  screen = window.press("\r" + solutions[1..].join("\r"))
  expect screen.contains("You are the Bag Collector!")
}

test "a player who holds a key into the counter still sees the way on, and the ending" {
  var window = Window()
  expect window.press("{solutions[0]}ss").contains(way_on)
  expect window.press("\r{solutions[1..].join("\r")}aa").contains("You are the Bag Collector!")
}

test "nothing is cut off on an 80 by 24 screen while a room is solved" {
  at = each(0..rooms.size)
  var window = Window(at)
  for key in solutions[at].chars { expect not window.press("{key}").contains("…") }
}

test "the handbook fits on the screen, and no turn is played behind it" {
  var window = Window()
  screen = window.press("?dd")
  expect screen.contains("Walk. Items block") and screen.contains("the search turns up.")
  expect window.press(each("\x1b", "?")).contains("turn 0")
}

test "the ledger explains every swallowing, and forgets those that are undone" {
  var window = Window()
  expect window.press("l").contains("Nothing has happened")
  screen = window.press("l{solutions[0]}l")
  expect screen.count("Bag A swallows") == 5 and screen.count("because its label says") == 5
  expect window.press("luuuul").count("Bag A swallows") == 4
}

test "a star marks what the label in hand describes, even if that's its own bag" {
  var window = Window()
  expect window.press("dd").count("*") == 0
  screen = window.press(" ")
  expect screen.count("red *") == 5 and screen.count("*") == 5
  expect window.press("nnnndd sassx").contains("A red bag in hand, shut *")
}

test "a window that's too small says so, and still quits" (columns: u8, rows: u8) {
  var window = Window(size: (Int(columns), Int(rows)))
  frame = window.render("dq")
  fits = columns >= 80 and rows >= 24
  expect window.has_quit() == not fits and window.visit().turns.size == if fits { 1 } else { 0 }
  if columns >= 30 and rows >= 4 { expect frame.text().contains("needs a window") == not fits }
  if fits { _ = window.press("y") }
  expect window.has_quit()
}

test "Q quits at once when there's nothing to lose" {
  var window = Window()
  _ = window.press(each("", "a", "n", "r", "du", "druu", "?", "l", "m"))
  _ = window.press(each("q", "Q"))
  expect window.has_quit()
}

test "Q asks first when any room has a turn, a restart or a stamp, and Y quits" {
  var window = Window()
  stamped = solutions[0] + "u".repeat(24)
  keys = each("d", "dn", "dr", "drn", stamped, "{stamped}p", "dl", "d?", "dm")
  before = window.render(keys)
  asking = window.render(each("q", "Q"))
  expect not window.has_quit()

  // The question takes the place of the dim line of keys, and stands out.
  expect asking.runs()[..23] == before.runs()[..23] and asking.text().lines()[23] == asked
  expect before.runs()[23][0].style.dim and asking.runs()[23][0].style.reverse

  _ = window.press(each("y", "Y"))
  expect window.has_quit()
}

test "the game goes on once the question is withdrawn, and Y alone does nothing" {
  var window = Window()
  expect window.press("dq").contains(asked)
  for keys in ["d", "qq", "y"] {
    screen = window.press(keys)
    expect not screen.contains(asked) and screen.contains("turn 1 ") and not window.has_quit()
  }

  expect window.press("d").contains("turn 2 ")
}

// Every key of one byte but Ctrl-C, and then arrows, Page Up, Home, F2, Shift-Tab and Alt-Y.
fn all_keys() -> List<Text> {
  List.filled_by(128, code => "{Char(u8(code))}").filter(key => key != "\x03")
    + ["\x1b[A", "\x1b[D", "\x1b[5~", "\x1b[H", "\x1bOQ", "\x1b[Z", "\x1by", "é"]
}

// A refused move, a finished room, the handbook, the register, a scrolled ledger and a small
// window.
fn busy_window() -> Window {
  (keys, size) = each(
    ("dd d", (80, 24)),
    (solutions[0][..], (80, 24)),
    ("d?", (80, 24)),
    ("dms", (80, 24)),
    ("dd {"e".repeat(40)}l\x1b[A\x1b[A"[..], (80, 24)),
    ("d", (40, 10)),
  )
  var window = Window()
  _ = window.press(keys)
  window.session.resize(size)
  window
}

test "any key but Y only withdraws the question, wherever it's asked" {
  var window = busy_window()
  screen = window.render("")
  before = window.state()
  for key in all_keys().filter(key => key.lower_ascii() != "y") {
    expect window.press("q").contains("Quit, and lose")
    expect window.render(key).runs() == screen.runs()
    expect window.state() == before and not window.has_quit()
  }
}

test "Backspace does just what U does, wherever it's pressed and however it's sent" {
  var window = busy_window()
  _ = window.press(each("", "q", "r", "l"))
  var with_u = copy window
  screen = with_u.render("u")
  expect window.render(each("\x08", "\x7f")).runs() == screen.runs()
  expect window.state() == with_u.state()
}

test "no single key ends a sitting that has something to lose, even if it's held" {
  busy = busy_window()
  for key in all_keys() {
    var window = copy busy
    _ = window.press(key.repeat(3))
    expect not window.has_quit()
  }
}

test "the question takes the place of a small window's message, and outlasts resizing" {
  var window = Window()
  _ = window.press("d")
  window.session.resize((40, 10))
  expect unwrapped(window.press("q")) == asked
  window.session.resize((80, 24))
  expect window.press("").lines()[23] == asked
  window.session.resize((40, 10))
  expect unwrapped(window.press("")) == asked
  expect not window.has_quit()
  _ = window.press("y")
  expect window.has_quit()
}

test "a paste doesn't answer the question" {
  var window = Window()
  expect window.press("dq\x1b[200~y\x1b[201~").contains(asked)
  expect not window.has_quit()
}

test "random play cuts nothing off the screen, and can all be undone" (detour: Detour) {
  at = detour.room()
  var window = Window(at)
  _ = window.press(detour.opening())
  for key in detour.strays(among: "wasd xe").chars {
    expect not window.press("{key}").contains("…")
  }

  while not window.visit().turns.is_empty() { window.game.undo() }
  expect window.visit().vault == rooms[at].start
}

// Another way through the last room, which takes four turns over par.
const long_way = "w wwx exeasaawsdddexsew aewd s e xdeddddsssaaa"
const last_room: [u8] = embed "golden/last_room.txt"

test "a whole screen, with a bag in a bag and most of the ticket in hand" {
  var window = Window(11)
  expect window.press(long_way.first_bytes(32)).lines() == last_room.utf8_lossy().lines()
}

const handbook: [u8] = embed "golden/handbook.txt"

test "the handbook gives the keys and the rules" {
  var window = Window()
  expect window.press("?").lines() == handbook.utf8_lossy().lines()
}

test "a report is dim once it's no longer about the latest turn" {
  var window = Window()
  (keys, is_dim) = each(("dd ", false), ("dd a", true), ("dd au", false))
  runs = window.render(keys).runs()[18].filter(run => run.text.contains("You lift bag A"))
  expect runs.map(run => run.style.dim) == [is_dim]
}

// Presses the keys one at a time, and reads all of the room from the screen after each.
fn expect_true_screens(edit window: Window, keys: Str) {
  for key in keys.chars {
    screen = window.press("{key}")
    vault = window.visit().vault
    expect Picture.read(screen) == Picture.of(vault)

    events = window.visit().turns.flat_map(turn => turn.events)
    news = window.game.refusal.map(words.complaint) else events.last().map(words.report)
    var expected = orders(vault)
    if news is some(text) { expected.add(" {text}") }
    if vault.is_finished() { expected.add(" {way_on}") }
    expect caption(screen) == expected
  }
}

test "the screen shows all that's in the room, at every step of its solution" {
  at = each(0..rooms.size)
  var window = Window(at)
  expect_true_screens(edit window, "r{solutions[at]}d")
  if at == 11 { expect_true_screens(edit window, "r{long_way}d") }
}

test "the screen shows all that's in the room, wherever the player strays" (detour: Detour) {
  at = detour.room()
  var window = Window(at)
  _ = window.press(detour.opening())
  expect_true_screens(edit window, detour.strays(among: "wasd xeu"))
}

test "the ledger gives every event of a room's solution, in order and by its turn" {
  at = each(0..rooms.size)
  var window = Window(at, size: (80, 60)), vault = copy rooms[at].start, entries = List<Text>()
  for turn, key in solutions[at].char_list() {
    for event in vault.play(action_of(key)) {
      entries.push("turn {turn + 1} {words.report(event)}")
    }
  }

  expect page_text(window.press("{solutions[at]}l")) == entries.join(" ")
}

test "a long ledger opens at its end, and scrolls back to the first swallowing" {
  var window = Window()
  first = "turn 8 Bag A swallows the red hat"
  text = page_text(window.press("dd esass{"e".repeat(40)}l"))
  expect text.ends_with("turn 48 You open bag A.") and not text.contains(first)
  expect page_text(window.press("\x1b[A".repeat(40))).contains(first)
}

// Returns the register's lines, without the border or the spaces that line up its columns.
fn register_lines(screen: Str) -> List<Text> {
  screen.lines()[1..22]
    .map(line => unwrapped(line.replace("│", "")))
    .filter(line => not line.is_empty())
}

test "the register has a line for each room, with its par, its best score and its turn" {
  var window = Window()
  lines = register_lines(window.press("{solutions[0]}\rdm"))
  expect lines.size == 12
  expect lines[0] == "1. Red Things par 24 best 24 turn 24"
  expect lines[1] == "> 2. Second Thoughts par 17 turn 1"
  expect lines[2] == "3. Nothing to Declare par 27"
  for at in 3..12 {
    expect lines[at] == "{at + 1}. {rooms[at].title} par {rooms[at].par}"
  }

  screen = window.press("\x1b[A\x1b[A\r")
  expect screen.starts_with("1. Red Things") and screen.contains("turn 24 · best 24")
  expect screen.contains(way_on)
  expect window.press("m\x1b[B\x1b") == screen
  expect register_lines(window.press("rm"))[0] == "> 1. Red Things par 24 best 24"
}

test "the register's choice starts at the current room, and stops at the ends" {
  (keys, chosen) = each(
    ("", 4),
    ("w", 3),
    ("SS\x1b[A", 5),
    ("W".repeat(9) + "s", 1),
    ("\x1b[B".repeat(20), 11),
    ("s".repeat(20) + "w", 10),
    ("ssmM", 4),
    ("sslm", 4),
  )
  var window = Window(4)
  lines = register_lines(window.press("m{keys}"))
  expect lines.count(line => line.starts_with(">")) == 1 and lines[chosen].starts_with(">")
  expect window.press("\r").starts_with("{chosen + 1}. {rooms[chosen].title}")
  expect window.game.visits == Game.new(0).visits
}

test "no turn is played behind the register, and closing it goes back to the same screen" {
  var window = Window()
  before = window.press("dd d")
  expect window.press("{each("m", "lm", "?m")}sad exurnp{each("m", "\x1b")}") == before
}

// The moves are the keys that led here from the room's start.
data State { model: Model, moves: Text = "" }

// A plainer sitting, which keeps every state that each room has been through in one list. A restart
// is just one more state, and B restarts and types the best finish's moves again.
data PlainGame {
  histories: List<List<State>>,
  bests: List<Text?>,
  at: Int = 0,
  page: Char? = none,
  choice: Int = 0,
}

fn PlainGame.new() -> PlainGame {
  PlainGame {
    histories: rooms.map(room => [State { model: Model.of(room.start) }]),
    bests: rooms.map(_ => none),
  }
}

fn PlainGame.latest(self, room: Int) -> read State {
  @histories[room].last() else panic("a room's start is never undone")
}

fn PlainGame.press(edit self, key: Char) {
  if key is 'l' | '?' | 'm' {
    (@page, @choice) = (if @page == key { none } else { key }, @at)
    return
  }

  if @page == 'm' {
    if key == 'w' and @choice > 0 { @choice -= 1 }
    if key == 's' and @choice < 11 { @choice += 1 }
    if key == '\r' { (@at, @page) = (@choice, none) }
    return
  }

  if @page is not none { return }

  var State { model, moves } = copy @latest(@at)
  if key == 'b' {
    if @bests[@at] is some(best) and best != moves {
      for again in "r{best}".char_list() { @press(again) }
    }

    return
  }

  edit history = @histories[@at]
  match key {
    'u' => history.truncate(max(history.size - 1, 1))
    'r' => if moves.size > 0 { history.push(State { model: Model.of(rooms[@at].start) }) }
    'n' => @at = (@at + 1) % rooms.size
    'p' => @at = (@at + rooms.size - 1) % rooms.size
    '\r' => if model.is_finished() { @at = (@at + 1) % rooms.size }
    else => if model.play(action_of(key)) {
      moves.push_char(key)
      score_to_beat = @bests[@at].map(best => best.size) else Int.max_value()
      if model.is_finished() and moves.size < score_to_beat { @bests[@at] = moves }
      history.push(State { model, moves })
    }
  }
}

fn PlainGame.heading(self) -> Text {
  best = if @bests[@at] is some(moves) { "best {moves.size} · " } else { "" }
  "{@at + 1}. {rooms[@at].title} turn {@latest(@at).moves.size} · {best}"
    + "par {rooms[@at].par} · {@bests.count(it => it is not none)}/12 stamped"
}

fn PlainGame.has_something_to_lose(self) -> Bool {
  @histories.any(history => history.size > 1) or @bests.any(best => best is not none)
}

// Once every room is stamped, the ending takes the place of the way on.
fn PlainGame.can_move_on(self) -> Bool { @latest(@at).model.is_finished() and @bests.has(none) }

// What may follow a step, with keys that only the screen understands.
type Aside = enter | glance(at_ledger: Bool) | choose(ups: u8, downs: u8, goes: Bool)

fn Aside.keys(self) -> Text {
  match self {
    :enter => "\r"
    :glance(at_ledger) => if at_ledger { "ldurben\rl" } else { "?a xbp?" }
    :choose(ups, downs, goes) => {
      "m{"w".repeat(ups % 14)}dubn{"s".repeat(downs % 14)}{if goes { "\r" } else { "m" }}"
    }
  }
}

// Types the keys into both, and compares them.
fn press_in_both(edit window: Window, edit plain: PlainGame, keys: Str, uses_capitals: Bool) {
  screen = window.press(if uses_capitals { keys.upper_ascii() } else { keys })
  for key in keys.chars { plain.press(key) }
  expect unwrapped(screen.lines()[0]) == plain.heading()
  expect screen.contains("Press Enter") == plain.can_move_on()
  for at, visit in window.game.visits { expect plain.latest(at).model.agrees_with(visit.vault) }

  // Finishes that tie can end on the same board, so this compares the way there too.
  history = plain.histories[plain.at].last_items(window.visit().turns.size + 1)
  for at, turn in window.visit().turns { expect history[at].model.agrees_with(turn.before) }
}

type StepsWithAsides = List<(Step, Aside?)> where it.size <= 30

test "any keys, in any rooms, agree with a plainer sitting" (
  steps: StepsWithAsides,
  uses_capitals: Bool,
) {
  var window = Window(), plain = PlainGame.new()
  for (step, aside) in steps {
    press_in_both(edit window, edit plain, step.keys(plain.at), uses_capitals)
    if aside is some(it) {
      press_in_both(edit window, edit plain, it.keys(), uses_capitals)
    }
  }

  expect window.press("q").contains(asked) == plain.has_something_to_lose()
  expect window.has_quit() == not plain.has_something_to_lose()
}
