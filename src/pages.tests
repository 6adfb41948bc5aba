// The handbook, the ledger and the register, as the player sees them.
import ./game { Game }
import ./moves { action_of }
import ./screen { page_text, unwrapped }
import ./solutions { solutions }
import ./window { Window, way_on }

const handbook_screen: [u8] = embed "golden/handbook.txt"

test "the handbook gives the keys and the rules" {
  var window = Window()
  expect window.press("?").lines() == handbook_screen.utf8_lossy().lines()
}

test "the handbook fits on the screen, and no turn is played behind it" {
  var window = Window()
  screen = window.press("?dd")
  expect screen.contains("Walk. Items block") and screen.contains("the search turns up.")
  expect window.press(each("\x1b", "?")).contains("turn 0")
}

test "the ledger explains every swallowing, and forgets those that are undone" {
  var window = Window()
  expect window.press("l").contains("Nothing has happened")
  screen = window.press("l{solutions[0]}l")
  expect screen.count("Bag A swallows") == 5 and screen.count("because its label says") == 5
  expect window.press("luuuul").count("Bag A swallows") == 4
}

test "the ledger gives every event of a room's solution, in order and by its turn" {
  at = each(0..rooms.size)
  var window = Window(at, size: (80, 60)), vault = copy rooms[at].start, entries = List<Text>()
  for turn, key in solutions[at].char_list() {
    for event in vault.play(action_of(key)) {
      entries.push("turn {turn + 1} {words.report(event)}")
    }
  }

  expect page_text(window.press("{solutions[at]}l")) == entries.join(" ")
}

test "a long ledger opens at its end, and scrolls back to the first swallowing" {
  var window = Window()
  first = "turn 8 Bag A swallows the red hat"
  text = page_text(window.press("dd esass{"e".repeat(40)}l"))
  expect text.ends_with("turn 48 You open bag A.") and not text.contains(first)
  expect page_text(window.press("\x1b[A".repeat(40))).contains(first)
}

// Returns the register's lines, without the border or the spaces that line up its columns.
fn register_lines(screen: Str) -> List<Text> {
  screen.lines()[1..22]
    .map(line => unwrapped(line.replace("│", "")))
    .filter(line => not line.is_empty())
}

test "the register has a line for each room, with its par, its best score and its turn" {
  var window = Window()
  lines = register_lines(window.press("{solutions[0]}\rdm"))
  expect lines.size == 12
  expect lines[0] == "1. Red Things par 24 best 24 turn 24"
  expect lines[1] == "> 2. Second Thoughts par 17 turn 1"
  expect lines[2] == "3. Nothing to Declare par 27"
  for at in 3..12 {
    expect lines[at] == "{at + 1}. {rooms[at].title} par {rooms[at].par}"
  }

  screen = window.press("\x1b[A\x1b[A\r")
  expect screen.starts_with("1. Red Things") and screen.contains("turn 24 · best 24")
  expect screen.contains(way_on)
  expect window.press("m\x1b[B\x1b") == screen
  expect register_lines(window.press("rm"))[0] == "> 1. Red Things par 24 best 24"
}

test "the register's choice starts at the current room, and stops at the ends" {
  (typed, chosen) = each(
    ("", 4),
    ("w", 3),
    ("SS\x1b[A", 5),
    ("W".repeat(9) + "s", 1),
    ("\x1b[B".repeat(20), 11),
    ("s".repeat(20) + "w", 10),
    ("ssmM", 4),
    ("sslm", 4),
  )
  var window = Window(4)
  lines = register_lines(window.press("m{typed}"))
  expect lines.count(line => line.starts_with(">")) == 1 and lines[chosen].starts_with(">")
  expect window.press("\r").starts_with("{chosen + 1}. {rooms[chosen].title}")
  expect window.game.visits == Game.new(0).visits
}

test "no turn is played behind the register, and closing it goes back to the same screen" {
  var window = Window()
  before = window.press("dd d")
  expect window.press("{each("m", "lm", "?m")}sad exurnp{each("m", "\x1b")}") == before
}
