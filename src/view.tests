// A Session runs the view with no terminal. Saving is off here, and main.tests has it on.
import extra/tui { Frame }
import ./game { Attempt, Visit }
import ./model { Model }
import ./moves { action_of }
import ./plan { Spot }
import ./screen { Picture, caption, orders, page_text }
import ./solutions { solutions }

// Types the keys, and returns the text on the screen.
fn press(edit game: Game, keys: Str, rows: Int = 24) -> Text {
  render(edit game, keys, rows).text()
}

fn render(edit game: Game, keys: Str, rows: Int = 24) -> Frame {
  var session = ui.Session.new((80, rows))
  send(edit session, edit game, keys)
}

fn send(edit session: ui.Session, edit game: Game, keys: Str) -> Frame {
  session.send_keys(keys)
  var saver = Saver.off()
  session.render((edit provider) => with ui.View = edit provider { show(edit game, edit saver) })
}

test "the arrows walk, and so do w, a, s and d" {
  var game = Game.new(0)
  (keys, x, y) =
    each(("\x1b[A", 0, 0), ("\x1b[B", 0, 2), ("\x1b[A\x1b[C\x1b[C\x1b[D", 1, 0), ("wDdAs", 1, 1))
  _ = press(edit game, keys)
  expect game.visit().vault.clerk == Spot { x, y }
}

test "the screen says where each bag is, and what the clerk did with it" {
  var game = Game.new(0)
  expect press(edit game, "dd").contains("A tan bag underfoot")
  screen = press(edit game, " ")
  expect screen.contains("A tan bag in hand")
  expect screen.contains("You lift bag A, labeled “red things”.")
}

test "a refusal is explained, and takes no turn" {
  var game = Game.new(0)
  expect press(edit game, "x").contains("You need a bag.") and game.visit().turns.is_empty()
  expect not press(edit game, "d").contains("You need a bag.")
}

test "a swallowing is explained by its label" {
  var game = Game.new(0)
  screen = press(edit game, "dd esass")
  expect screen.contains("Bag A swallows the red hat, because its label says “red things”.")
  expect screen.contains("in hand, OPEN") and screen.contains("│ red hat")
}

test "U takes back one turn at a time, and R takes back all of them" {
  var game = Game.new(0)
  _ = press(edit game, "dd esas")
  before_the_meal = copy game.visit()
  _ = press(edit game, each("su", "sdu\x7f", "sauUs"))
  expect game.visit() == before_the_meal
  given_up = Attempt { vault: game.visit().vault, turns: game.visit().turns, refusal: none }
  (keys, kept) = each(("r", 1), ("u".repeat(20), 0), ("r" + "u".repeat(20), 0))
  _ = press(edit game, keys)
  expect game.visit() == Visit { vault: rooms[0].start, given_up: List.filled(kept, given_up) }
  if kept == 0 { expect game == Game.new(0) }
}

test "Backspace undoes whether it's sent as Ctrl-H or as Delete, but not behind a page" {
  var game = Game.new(0)
  expect press(edit game, "dd\x08").contains("turn 1 ")
  expect press(edit game, "\x7f").contains("turn 0 ")
  expect press(edit game, "dl\x08l").contains("turn 1 ")
}

test "U brings back the attempt that R gave up, and goes on back through its turns" {
  var game = Game.new(0)
  start = render(edit game, "")
  before = render(edit game, "dd ")
  expect before.text().contains("turn 3 ") and before.text().contains("A tan bag in hand")
  expect render(edit game, "r").runs() == start.runs()
  expect press(edit game, "l").contains("Nothing has happened")
  expect render(edit game, each("lu", "l\x7f")).runs() == before.runs()
  expect page_text(press(edit game, "l")) == "turn 3 You lift bag A, labeled “red things”."
  screen = press(edit game, "lu")
  expect screen.contains("turn 2 ") and screen.contains("A tan bag underfoot")
}

test "an attempt comes back with its news, even if that was old or a refusal" {
  var game = Game.new(0)
  (keys, news) = each(("dd a", "You lift bag A"), ("dd d", "That's a wall."))
  before = render(edit game, keys)
  expect before.text().contains(news)
  expect not press(edit game, "r").contains(news)
  expect render(edit game, each("u", "xru", "npu", "suu")).runs() == before.runs()
}

test "a held R costs one U" {
  var game = Game.new(0)
  screen = press(edit game, "dd rrru")
  expect screen.contains("turn 3 ") and screen.contains("A tan bag in hand")
}

test "several restarts come back one by one, the latest first" {
  var game = Game.new(0)
  expect press(edit game, "dd rsru").contains("turn 1 ")
  expect game.visit().vault.clerk == Spot { x: 0, y: 2 }
  expect press(edit game, "u").contains("turn 0 ")
  screen = press(edit game, "u")
  expect screen.contains("turn 3 ") and screen.contains("A tan bag in hand")
  expect press(edit game, "uuu").contains("turn 0 ") and game == Game.new(0)
  _ = press(edit game, "u")
  expect game == Game.new(0)
}

test "each room keeps its own restarts, and a score counts only the turns since the latest" {
  var game = Game.new(0)
  expect press(edit game, "ddr{solutions[0]}").contains("turn 24 · best 24")
  screen = press(edit game, "rnu")
  expect screen.contains("2. Second Thoughts") and screen.contains("turn 0 ")
  finished = press(edit game, "pu")
  expect finished.contains("turn 24 · best 24")
  expect finished.contains("Press Enter for the next room.")
}

test "U goes back through every screen of a room, whatever turns and restarts led there" (
  room: u8,
  followed: u8,
  strays: List<u8>,
) {
  at = room % rooms.size
  opening = solutions[at].char_list().first_items(followed % (rooms[at].par + 1))
  keys = opening + strays.first_items(40).map(stray => "wasd xerr".char_list()[stray % 9])
  var game = Game.new(at), earlier = List<(Size, Picture)>()
  var now = (game.visit().turns.size, Picture.read(press(edit game, "")))
  for key in keys {
    picture = Picture.read(press(edit game, "{key}"))
    if game.visit().turns.size != now.0 { earlier.push(now) }
    now = (game.visit().turns.size, picture)
  }

  for (turn, picture) in reverse earlier {
    screen = press(edit game, "u")
    expect screen.contains("turn {turn} ") and Picture.read(screen) == picture
  }

  expect game.visit() == Visit { vault: rooms[at].start, best: game.visit().best }
}

test "a finished room is stamped, and keeps its best score" {
  var game = Game.new(0)
  expect press(edit game, "ws{solutions[0]}").contains("turn 26 · best 26 · par 24 · 1/")
  expect press(edit game, "r{solutions[0]}").contains("turn 24 · best 24 · par 24 · 1/")
  expect press(edit game, "rwsws{solutions[0]}").contains("turn 28 · best 24 · par 24 · 1/")
}

const way_on = "Press Enter for the next room."

test "B brings back the finish just as it stood, with its ledger, and Enter goes on" {
  var game = Game.new(0)
  finished = render(edit game, solutions[0])
  expect finished.text().contains("turn 24 · best 24") and finished.text().contains(way_on)
  ledger = press(edit game, "l")
  expect page_text(ledger).starts_with("turn 3 You lift bag A")

  // The last two leave the news of a refused move, which isn't part of the finish.
  expect render(edit game, each("lrb", "lrB", "lsrb", "lrdxb")).runs() == finished.runs()
  expect press(edit game, "l") == ledger
  expect press(edit game, "l\r").starts_with("2. Second Thoughts")
}

test "U steps back through the finish that B brought back, and play goes on from there" {
  var game = Game.new(0)
  finished = press(edit game, solutions[0])
  expect press(edit game, "u".repeat(21)).contains("turn 3 ")
  expect press(edit game, "b") == finished
  before = copy game
  expect press(edit game, "b") == finished and game == before
  screen = press(edit game, "u")
  expect screen.contains("turn 23 ") and screen.contains("A tan bag in hand, OPEN")
  expect not screen.contains(way_on)
  expect press(edit game, "s") == finished
}

test "B brings back a later finish if it's shorter" {
  var game = Game.new(0)
  expect press(edit game, "da{solutions[0]}").contains("best 26")
  expect press(edit game, "rb").contains("turn 26 ")
  expect page_text(press(edit game, "l")).starts_with("turn 5 You lift bag A")
  expect press(edit game, "l{"u".repeat(26)}").contains("turn 0 ")
  expect press(edit game, solutions[0]).contains("best 24")
  expect press(edit game, "rb").contains("turn 24 ")
  expect page_text(press(edit game, "l")).starts_with("turn 3 You lift bag A")
}

test "B doesn't bring back a later finish that's longer" {
  var game = Game.new(0)
  expect press(edit game, "{solutions[0]}rda{solutions[0]}").contains("turn 26 · best 24")
  expect press(edit game, each("rb", "b")).contains("turn 24 · best 24")
}

test "of two finishes with the same score, B brings back the earlier, even from the later" {
  var game = Game.new(0)
  expect press(edit game, "da{solutions[0]}rsw{solutions[0]}").contains("turn 26 · best 26")
  expect press(edit game, "{each("rb", "b")}{"u".repeat(25)}").contains("turn 1 ")
  expect game.visit().vault.clerk == Spot { x: 1, y: 1 }
}

test "B does nothing in a room with no stamp, or behind a page" {
  var game = Game.new(0)
  screen = press(edit game, "ddb")
  expect screen.contains("turn 2 ") and screen.contains("A tan bag underfoot")
  other = press(edit game, "r{solutions[0]}rnb")
  expect other.starts_with("2. Second Thoughts") and other.contains("turn 0 ")
  page = each("l", "?", "m")
  first = press(edit game, "p{page}b{page}")
  expect first.starts_with("1. Red Things") and first.contains("turn 0 ")
}

test "a B that has nothing to do leaves even the news of a refused move" {
  var game = Game.new(0)
  (keys, news) = each(("dd d", "That's a wall."), ("{solutions[0]}s"[..], "already stamped"))
  before = press(edit game, keys)
  expect before.contains(news) and press(edit game, "b") == before
}

test "U goes on back through the finish to the attempt that B replaced, even if B was held" {
  var game = Game.new(0)
  replaced = render(edit game, "{solutions[0]}rdd d")
  before = copy game
  expect press(edit game, "bbb{"u".repeat(24)}").contains("turn 0 ")
  expect render(edit game, "u").runs() == replaced.runs() and game == before
}

test "N and P change rooms, and a room stays as it was left" {
  var game = Game.new(0)
  expect press(edit game, "dd n").contains("2. Second Thoughts")
  expect press(edit game, "p").contains("A tan bag in hand")
  expect press(edit game, "p").contains("{rooms.size}. ")
}

test "Enter moves on only from a finished room, and stamping the last ends the game" {
  var game = Game.new(0)
  expect press(edit game, "\r").contains("1. Red Things")
  expect press(edit game, solutions[0]).contains("Press Enter for the next room.")
  screen = press(edit game, "\r" + solutions[1..].join("\r"))
  expect screen.contains("You are the Bag Collector!")
}

test "a player who holds a key into the counter still sees the way on, and the ending" {
  var game = Game.new(0)
  expect press(edit game, "{solutions[0]}ss").contains("Press Enter for the next room.")
  expect press(edit game, "\r{solutions[1..].join("\r")}aa").contains("You are the Bag Collector!")
}

test "nothing is cut off on an 80 by 24 screen while a room is solved" {
  at = each(0..rooms.size)
  var game = Game.new(at)
  for key in solutions[at].chars { expect not press(edit game, "{key}").contains("…") }
}

test "the handbook fits on the screen, and no turn is played behind it" {
  var game = Game.new(0)
  screen = press(edit game, "?dd")
  expect screen.contains("Walk. Items block") and screen.contains("the search turns up.")
  expect press(edit game, each("\x1b", "?")).contains("turn 0")
}

test "the ledger explains every swallowing, and forgets those that are undone" {
  var game = Game.new(0)
  expect press(edit game, "l").contains("Nothing has happened")
  screen = press(edit game, "l{solutions[0]}l")
  expect screen.count("Bag A swallows") == 5 and screen.count("because its label says") == 5
  expect press(edit game, "luuuul").count("Bag A swallows") == 4
}

test "a star marks what the label in hand describes, even if that's its own bag" {
  var game = Game.new(0)
  expect press(edit game, "dd").count("*") == 0
  screen = press(edit game, " ")
  expect screen.count("red *") == 5 and screen.count("*") == 5
  expect press(edit game, "nnnndd sassx").contains("A red bag in hand, shut *")
}

test "a window that's too small says so, and still quits" (columns: u8, rows: u8) {
  var game = Game.new(0), session = ui.Session.new((Int(columns), Int(rows)))
  frame = send(edit session, edit game, "dq")
  fits = columns >= 80 and rows >= 24
  expect session.has_quit() == not fits and game.visit().turns.size == if fits { 1 } else { 0 }
  if columns >= 30 and rows >= 4 { expect frame.text().contains("needs a window") == not fits }
  if fits { _ = send(edit session, edit game, "y") }
  expect session.has_quit()
}

const asked = "Quit, and lose your progress? Y quits, and any other key stays."

test "Q quits at once when there's nothing to lose" {
  var game = Game.new(0), session = ui.Session.new((80, 24))
  _ = send(edit session, edit game, each("", "a", "n", "r", "du", "druu", "?", "l", "m"))
  _ = send(edit session, edit game, each("q", "Q"))
  expect session.has_quit()
}

test "Q asks first when any room has a turn, a restart or a stamp, and Y quits" {
  var game = Game.new(0), session = ui.Session.new((80, 24))
  stamped = solutions[0] + "u".repeat(24)
  keys = each("d", "dn", "dr", "drn", stamped, "{stamped}p", "dl", "d?", "dm")
  before = send(edit session, edit game, keys)
  asking = send(edit session, edit game, each("q", "Q"))
  expect not session.has_quit()

  // The question takes the place of the dim line of keys, and stands out.
  expect asking.runs()[..23] == before.runs()[..23] and asking.text().lines()[23] == asked
  expect before.runs()[23][0].style.dim and asking.runs()[23][0].style.reverse

  _ = send(edit session, edit game, each("y", "Y"))
  expect session.has_quit()
}

test "the game goes on once the question is withdrawn, and Y alone does nothing" {
  var game = Game.new(0), session = ui.Session.new((80, 24))
  expect send(edit session, edit game, "dq").text().contains(asked)
  for keys in ["d", "qq", "y"] {
    screen = send(edit session, edit game, keys).text()
    expect not screen.contains(asked) and screen.contains("turn 1 ") and not session.has_quit()
  }

  expect send(edit session, edit game, "d").text().contains("turn 2 ")
}

// Every key of one byte but Ctrl-C, and then arrows, Page Up, Home, F2, Shift-Tab and Alt-Y.
fn all_keys() -> List<Text> {
  List.filled_by(128, code => "{Char(u8(code))}").filter(key => key != "\x03")
    + ["\x1b[A", "\x1b[D", "\x1b[5~", "\x1b[H", "\x1bOQ", "\x1b[Z", "\x1by", "é"]
}

// A refused move, a finished room, the handbook, the register, a scrolled ledger and a small
// window.
fn busy_sitting(edit game: Game) -> ui.Session {
  (keys, size) = each(
    ("dd d", (80, 24)),
    (solutions[0][..], (80, 24)),
    ("d?", (80, 24)),
    ("dms", (80, 24)),
    ("dd {"e".repeat(40)}l\x1b[A\x1b[A"[..], (80, 24)),
    ("d", (40, 10)),
  )
  var session = ui.Session.new((80, 24))
  _ = send(edit session, edit game, keys)
  session.resize(size)
  session
}

test "any key but Y only withdraws the question, wherever it's asked" {
  var game = Game.new(0), session = busy_sitting(edit game)
  screen = send(edit session, edit game, "")
  before = copy game
  for key in all_keys().filter(key => key.lower_ascii() != "y") {
    expect send(edit session, edit game, "q").text().contains("Quit, and lose")
    expect send(edit session, edit game, key).runs() == screen.runs()
    expect game == before and not session.has_quit()
  }
}

test "Backspace does just what U does, wherever it's pressed and however it's sent" {
  var game = Game.new(0), session = busy_sitting(edit game)
  _ = send(edit session, edit game, each("", "q", "r", "l"))
  var with_u = copy game, session_with_u = copy session
  screen = send(edit session_with_u, edit with_u, "u")
  expect send(edit session, edit game, each("\x08", "\x7f")).runs() == screen.runs()
  expect game == with_u
}

test "no single key ends a sitting that has something to lose, even if it's held" {
  var busy = Game.new(0)
  shown = busy_sitting(edit busy)
  for key in all_keys() {
    var game = copy busy, session = copy shown
    _ = send(edit session, edit game, key.repeat(3))
    expect not session.has_quit()
  }
}

test "the question takes the place of a small window's message, and outlasts resizing" {
  var game = Game.new(0), session = ui.Session.new((80, 24))
  _ = send(edit session, edit game, "d")
  session.resize((40, 10))
  expect send(edit session, edit game, "q").text().words().list().join(" ") == asked
  session.resize((80, 24))
  expect send(edit session, edit game, "").text().lines()[23] == asked
  session.resize((40, 10))
  expect send(edit session, edit game, "").text().words().list().join(" ") == asked
  expect not session.has_quit()
  _ = send(edit session, edit game, "y")
  expect session.has_quit()
}

test "a paste doesn't answer the question" {
  var game = Game.new(0), session = ui.Session.new((80, 24))
  expect send(edit session, edit game, "dq\x1b[200~y\x1b[201~").text().contains(asked)
  expect not session.has_quit()
}

test "random play cuts nothing off the screen, and can all be undone" (
  room: u8,
  followed: u8,
  strays: List<u8>,
) {
  at = room % rooms.size
  var game = Game.new(at)
  _ = press(edit game, solutions[at].first_bytes(followed % rooms[at].par))
  for stray in strays.first_items(40) {
    expect not press(edit game, "{"wasd xe".char_list()[stray % 7]}").contains("…")
  }

  while not game.visit().turns.is_empty() { game.undo() }
  expect game.visit().vault == rooms[at].start
}

// Another way through the last room, which takes four turns over par.
const long_way = "w wwx exeasaawsdddexsew aewd s e xdeddddsssaaa"
const last_room: [u8] = embed "golden/last_room.txt"

test "a whole screen, with a bag in a bag and most of the ticket in hand" {
  var game = Game.new(11)
  expect press(edit game, long_way.first_bytes(32)).lines() == last_room.utf8_lossy().lines()
}

const handbook: [u8] = embed "golden/handbook.txt"

test "the handbook gives the keys and the rules" {
  var game = Game.new(0)
  expect press(edit game, "?").lines() == handbook.utf8_lossy().lines()
}

test "a report is dim once it's no longer about the latest turn" {
  var game = Game.new(0)
  (keys, is_dim) = each(("dd ", false), ("dd a", true), ("dd au", false))
  runs = render(edit game, keys).runs()[18].filter(run => run.text.contains("You lift bag A"))
  expect runs.map(run => run.style.dim) == [is_dim]
}

// Presses the keys one at a time, and reads all of the room from the screen after each.
fn expect_true_screens(edit game: Game, keys: Str) {
  for key in keys.chars {
    screen = press(edit game, "{key}")
    vault = game.visit().vault
    expect Picture.read(screen) == Picture.of(vault)

    events = game.visit().turns.flat_map(turn => turn.events)
    news = game.refusal.map(words.complaint) else events.last().map(words.report)
    var expected = orders(vault)
    if news is some(text) { expected.add(" {text}") }
    if vault.is_finished() { expected.add(" Press Enter for the next room.") }
    expect caption(screen) == expected
  }
}

test "the screen shows all that's in the room, at every step of its solution" {
  at = each(0..rooms.size)
  var game = Game.new(at)
  expect_true_screens(edit game, "r{solutions[at]}d")
  if at == 11 { expect_true_screens(edit game, "r{long_way}d") }
}

test "the screen shows all that's in the room, wherever the player strays" (
  room: u8,
  followed: u8,
  strays: List<u8>,
) {
  at = room % rooms.size
  var game = Game.new(at)
  _ = press(edit game, solutions[at].first_bytes(followed % rooms[at].par))
  keys = strays.first_items(40).map(stray => "{"wasd xeu".char_list()[stray % 8]}")
  expect_true_screens(edit game, keys.join(""))
}

test "the ledger gives every event of a room's solution, in order and by its turn" {
  at = each(0..rooms.size)
  var game = Game.new(at), vault = copy rooms[at].start, entries = List<Text>()
  for turn, key in solutions[at].char_list() {
    for event in vault.play(action_of(key)) {
      entries.push("turn {turn + 1} {words.report(event)}")
    }
  }

  expect page_text(press(edit game, "{solutions[at]}l", rows: 60)) == entries.join(" ")
}

test "a long ledger opens at its end, and scrolls back to the first swallowing" {
  var game = Game.new(0)
  first = "turn 8 Bag A swallows the red hat"
  text = page_text(press(edit game, "dd esass{"e".repeat(40)}l"))
  expect text.ends_with("turn 48 You open bag A.") and not text.contains(first)
  expect page_text(press(edit game, "\x1b[A".repeat(40))).contains(first)
}

// Returns the register's lines, without the border or the spaces that line up its columns.
fn register_lines(screen: Str) -> List<Text> {
  screen.lines()[1..22]
    .map(line => line.replace("│", "").words().list().join(" "))
    .filter(line => not line.is_empty())
}

test "the register has a line for each room, with its par, its best score and its turn" {
  var game = Game.new(0)
  lines = register_lines(press(edit game, "{solutions[0]}\rdm"))
  expect lines.size == 12
  expect lines[0] == "1. Red Things par 24 best 24 turn 24"
  expect lines[1] == "> 2. Second Thoughts par 17 turn 1"
  expect lines[2] == "3. Nothing to Declare par 27"
  for at in 3..12 {
    expect lines[at] == "{at + 1}. {rooms[at].title} par {rooms[at].par}"
  }

  screen = press(edit game, "\x1b[A\x1b[A\r")
  expect screen.starts_with("1. Red Things") and screen.contains("turn 24 · best 24")
  expect screen.contains("Press Enter for the next room.")
  expect press(edit game, "m\x1b[B\x1b") == screen
  expect register_lines(press(edit game, "rm"))[0] == "> 1. Red Things par 24 best 24"
}

test "the register's choice starts at the current room, and stops at the ends" {
  (keys, chosen) = each(
    ("", 4),
    ("w", 3),
    ("SS\x1b[A", 5),
    ("W".repeat(9) + "s", 1),
    ("\x1b[B".repeat(20), 11),
    ("s".repeat(20) + "w", 10),
    ("ssmM", 4),
    ("sslm", 4),
  )
  var game = Game.new(4)
  lines = register_lines(press(edit game, "m{keys}"))
  expect lines.count(line => line.starts_with(">")) == 1 and lines[chosen].starts_with(">")
  expect press(edit game, "\r").starts_with("{chosen + 1}. {rooms[chosen].title}")
  expect game.visits == Game.new(0).visits
}

test "no turn is played behind the register, and closing it goes back to the same screen" {
  var game = Game.new(0)
  before = press(edit game, "dd d")
  expect press(edit game, "{each("m", "lm", "?m")}sad exurnp{each("m", "\x1b")}") == before
}

// The moves are the keys that led here from the room's start.
data State { model: Model, moves: Text = "" }

// A plainer sitting, which keeps every state that each room has been through in one list. A restart
// is just one more state, and B restarts and types the best finish's moves again.
data Sitting {
  histories: List<List<State>>,
  bests: List<Text?>,
  at: Int = 0,
  page: Char? = none,
  choice: Int = 0,
}

fn Sitting.new() -> Sitting {
  Sitting {
    histories: rooms.map(room => [State { model: Model.of(room.start) }]),
    bests: rooms.map(_ => none),
  }
}

fn Sitting.latest(self, room: Int) -> read State {
  @histories[room].last() else panic("a room's start is never undone")
}

fn Sitting.press(edit self, key: Char) {
  if key is 'l' | '?' | 'm' {
    (@page, @choice) = (if @page == key { none } else { key }, @at)
    return
  }

  if @page == 'm' {
    if key == 'w' and @choice > 0 { @choice -= 1 }
    if key == 's' and @choice < 11 { @choice += 1 }
    if key == '\r' { (@at, @page) = (@choice, none) }
    return
  }

  if @page is not none { return }

  var State { model, moves } = copy @latest(@at)
  if key == 'b' {
    if @bests[@at] is some(best) and best != moves {
      for again in "r{best}".char_list() { @press(again) }
    }

    return
  }

  edit history = @histories[@at]
  match key {
    'u' => history.truncate(max(history.size - 1, 1))
    'r' => if moves.size > 0 { history.push(State { model: Model.of(rooms[@at].start) }) }
    'n' => @at = (@at + 1) % rooms.size
    'p' => @at = (@at + rooms.size - 1) % rooms.size
    '\r' => if model.is_finished() { @at = (@at + 1) % rooms.size }
    else => if model.play(action_of(key)) {
      moves.push_char(key)
      score_to_beat = @bests[@at].map(best => best.size) else Int.max_value()
      if model.is_finished() and moves.size < score_to_beat { @bests[@at] = moves }
      history.push(State { model, moves })
    }
  }
}

fn Sitting.heading(self) -> Text {
  best = if @bests[@at] is some(moves) { "best {moves.size} · " } else { "" }
  "{@at + 1}. {rooms[@at].title} turn {@latest(@at).moves.size} · {best}"
    + "par {rooms[@at].par} · {@bests.count(it => it is not none)}/12 stamped"
}

fn Sitting.has_something_to_lose(self) -> Bool {
  @histories.any(history => history.size > 1) or @bests.any(best => best is not none)
}

// Once every room is stamped, the ending takes the place of the way on.
fn Sitting.can_move_on(self) -> Bool { @latest(@at).model.is_finished() and @bests.has(none) }

// Random keys would never finish a room, so some steps play all or part of its solution.
type Step =
  | stray(u8)
  | command(u8)
  | rewind(u8)
  | follow(u8)
  | solve(dawdles: Bool)
  | tie(u8)
  | bring_back
  | glance(at_ledger: Bool)
  | choose(ups: u8, downs: u8, goes: Bool)

type Steps = List<Step> where it.size <= 30

test "any keys, in any rooms, agree with a plainer sitting" (steps: Steps, uses_capitals: Bool) {
  var game = Game.new(0), sitting = Sitting.new()
  for step in steps {
    solution = solutions[sitting.at]
    keys: Text = match step {
      :stray(choice) => "{"wasd xe".char_list()[choice % 7]}"
      :command(choice) => "{"unpr\r".char_list()[choice % 5]}"
      :rewind(count) => "u".repeat(count % 50)
      :follow(count) => "r{solution.first_bytes(count % solution.size)}"
      :solve(dawdles) => "r{if dawdles { there_and_back(solution) } else { "" }}{solution}"
      :tie(choice) => "r{["da", "ws", "sw"][choice % 3]}{solution}"
      :bring_back => "b"
      :glance(at_ledger) => if at_ledger { "ldurben\rl" } else { "?a xbp?" }
      :choose(ups, downs, goes) => {
        "m{"w".repeat(ups % 14)}dubn{"s".repeat(downs % 14)}{if goes { "\r" } else { "m" }}"
      }
    }

    screen = press(edit game, if uses_capitals { keys.upper_ascii() } else { keys })
    for key in keys.chars { sitting.press(key) }
    expect screen.lines()[0].words().list().join(" ") == sitting.heading()
    expect screen.contains("Press Enter") == sitting.can_move_on()
    for at, visit in game.visits { expect sitting.latest(at).model.agrees_with(visit.vault) }

    // Finishes that tie can end on the same board, so this compares the way there too.
    history = sitting.histories[sitting.at].last_items(game.visit().turns.size + 1)
    for at, turn in game.visit().turns { expect history[at].model.agrees_with(turn.before) }
  }

  var session = ui.Session.new((80, 24))
  expect send(edit session, edit game, "q").text().contains(asked)
    == sitting.has_something_to_lose()
  expect session.has_quit() == not sitting.has_something_to_lose()
}

// Every solution starts by walking north or east.
fn there_and_back(solution: Str) -> Str {
  if solution.starts_with("w") { "ws" } else { "da" }
}
