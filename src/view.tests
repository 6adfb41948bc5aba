// What the screen shows of a room.
import ./random_play { Detour }
import ./screen { Picture, caption, orders }
import ./solutions { solutions }
import ./window { Window, asked, way_on }

const readme: [u8] = embed "../README.md"

test "the example in README.md runs as shown" {
  var window = Window()
  expect readme.contains("```\n{window.press("dd sasse").trim_end()}\n```")
  expect window.press("dddwwwddssddwsss").contains("The ticket is stamped")
  expect window.press("\r").starts_with("2. ") and window.press("q").contains(asked)
  _ = window.press("y")
  expect window.has_quit()
}

test "the screen says where each bag is, and what the clerk did with it" {
  var window = Window()
  expect window.press("dd").contains("A tan bag underfoot")
  screen = window.press(" ")
  expect screen.contains("A tan bag in hand")
  expect screen.contains("You lift bag A, labeled “red things”.")
}

test "a refusal is explained, and takes no turn" {
  var window = Window()
  expect window.press("x").contains("You need a bag.") and window.attempt().turns.is_empty()
  expect not window.press("d").contains("You need a bag.")
}

test "a swallowing is explained by its label" {
  var window = Window()
  screen = window.press("dd esass")
  expect screen.contains("Bag A swallows the red hat, because its label says “red things”.")
  expect screen.contains("in hand, OPEN") and screen.contains("│ red hat")
}

test "a player who holds a key into the counter still sees the way on, and the ending" {
  var window = Window()
  expect window.press("{solutions[0]}ss").contains(way_on)
  expect window.press("\r{solutions[1..].join("\r")}aa").contains("You are the Bag Collector!")
}

test "nothing is cut off on an 80 by 24 screen while a room is solved" {
  at = each(0..rooms.size)
  var window = Window(at)
  for key in solutions[at].chars { expect not window.press("{key}").contains("…") }
}

test "a star marks what the label in hand describes, even if that's its own bag" {
  var window = Window()
  expect window.press("dd").count("*") == 0
  screen = window.press(" ")
  expect screen.count("red *") == 5 and screen.count("*") == 5
  expect window.press("nnnndd sassx").contains("A red bag in hand, shut *")
}

test "random play cuts nothing off the screen, and can all be undone" (detour: Detour) {
  at = detour.room()
  var window = Window(at)
  _ = window.press(detour.opening())
  for key in detour.strays(among: "wasd xe").chars {
    expect not window.press("{key}").contains("…")
  }

  while not window.attempt().turns.is_empty() { window.game.undo() }
  expect window.attempt().vault == rooms[at].start
}

// Another way through the last room, which takes four turns over par.
const long_way = "w wwx exeasaawsdddexsew aewd s e xdeddddsssaaa"
const last_room: [u8] = embed "golden/last_room.txt"

test "a whole screen, with a bag in a bag and most of the ticket in hand" {
  var window = Window(11)
  expect window.press(long_way.first_bytes(32)).lines() == last_room.utf8_lossy().lines()
}

test "a report is dim once it's no longer about the latest turn" {
  var window = Window()
  (keys, is_dim) = each(("dd ", false), ("dd a", true), ("dd au", false))
  runs = window.render(keys).runs()[18].filter(run => run.text.contains("You lift bag A"))
  expect runs.map(run => run.style.dim) == [is_dim]
}

// Presses the keys one at a time, and reads all of the room from the screen after each.
fn expect_true_screens(edit window: Window, keys: Str) {
  for key in keys.chars {
    screen = window.press("{key}")
    vault = window.attempt().vault
    expect Picture.read(screen) == Picture.of(vault)

    events = window.attempt().turns.flat_map(turn => turn.events)
    news = window.game.refusal.map(words.complaint) else events.last().map(words.report)
    var expected = orders(vault)
    if news is some(text) { expected.add(" {text}") }
    if vault.is_finished() { expected.add(" {way_on}") }
    expect caption(screen) == expected
  }
}

test "the screen shows all that's in the room, at every step of its solution" {
  at = each(0..rooms.size)
  var window = Window(at)
  expect_true_screens(edit window, "r{solutions[at]}d")
  if at == 11 { expect_true_screens(edit window, "r{long_way}d") }
}

test "the screen shows all that's in the room, wherever the player strays" (detour: Detour) {
  at = detour.room()
  var window = Window(at)
  _ = window.press(detour.opening())
  expect_true_screens(edit window, detour.strays(among: "wasd xeu"))
}
