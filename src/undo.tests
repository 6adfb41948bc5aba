// U and R, as the player sees them.
import ./game { Attempt, GivenUp, Visit }
import ./plan { Spot }
import ./random_play { Detour }
import ./rooms { rooms }
import ./screen { Picture, page_text }
import ./solutions { solutions }
import ./window { Window, busy_window, way_on }

test "U takes back one turn at a time, and R takes back all of them" {
  var window = Window()
  _ = window.press("dd esas")
  before_the_meal = copy window.visit()
  _ = window.press(each("su", "sdu\x7f", "sauUs"))
  expect window.visit() == before_the_meal
  given_up = GivenUp { attempt: window.attempt(), refusal: none }
  (keys, kept) = each(("r", 1), ("u".repeat(20), 0), ("r" + "u".repeat(20), 0))
  _ = window.press(keys)
  expect window.visit()
    == Visit { attempt: Attempt { vault: rooms[0].start }, given_up: List.filled(kept, given_up) }
  if kept == 0 { expect window.state() == Window().state() }
}

test "Backspace undoes whether it's sent as Ctrl-H or as Delete, but not behind a page" {
  var window = Window()
  expect window.press("dd\x08").contains("turn 1 ")
  expect window.press("\x7f").contains("turn 0 ")
  expect window.press("dl\x08l").contains("turn 1 ")
}

test "Backspace does just what U does, wherever it's pressed and however it's sent" {
  var window = busy_window()
  _ = window.press(each("", "q", "r", "l"))
  var with_u = copy window
  screen = with_u.render("u")
  expect window.render(each("\x08", "\x7f")).runs() == screen.runs()
  expect window.state() == with_u.state()
}

test "U brings back the attempt that R gave up, and goes on back through its turns" {
  var window = Window()
  start = window.render("")
  before = window.render("dd ")
  expect before.text().contains("turn 3 ") and before.text().contains("A tan bag in hand")
  expect window.render("r").runs() == start.runs()
  expect window.press("l").contains("Nothing has happened")
  expect window.render(each("lu", "l\x7f")).runs() == before.runs()
  expect page_text(window.press("l")) == "turn 3 You lift bag A, labeled “red things”."
  screen = window.press("lu")
  expect screen.contains("turn 2 ") and screen.contains("A tan bag underfoot")
}

test "an attempt comes back with its news, even if that was old or a refusal" {
  var window = Window()
  (keys, news) = each(("dd a", "You lift bag A"), ("dd d", "That's a wall."))
  before = window.render(keys)
  expect before.text().contains(news)
  expect not window.press("r").contains(news)
  expect window.render(each("u", "xru", "npu", "suu")).runs() == before.runs()
}

test "a held R costs one U" {
  var window = Window()
  screen = window.press("dd rrru")
  expect screen.contains("turn 3 ") and screen.contains("A tan bag in hand")
}

test "several restarts come back one by one, the latest first" {
  var window = Window()
  expect window.press("dd rsru").contains("turn 1 ")
  expect window.attempt().vault.clerk == Spot { x: 0, y: 2 }
  expect window.press("u").contains("turn 0 ")
  screen = window.press("u")
  expect screen.contains("turn 3 ") and screen.contains("A tan bag in hand")
  expect window.press("uuu").contains("turn 0 ") and window.state() == Window().state()
  _ = window.press("u")
  expect window.state() == Window().state()
}

test "each room keeps its own restarts, and a score counts only the turns since the latest" {
  var window = Window()
  expect window.press("ddr{solutions[0]}").contains("turn 24 · best 24")
  screen = window.press("rnu")
  expect screen.contains("2. Second Thoughts") and screen.contains("turn 0 ")
  finished = window.press("pu")
  expect finished.contains("turn 24 · best 24")
  expect finished.contains(way_on)
}

test "U goes back through every screen of a room, whatever turns and restarts led there" (
  detour: Detour,
) {
  at = detour.room()
  keys = detour.opening() + detour.strays(among: "wasd xerr")
  var window = Window(at), earlier = List<(Size, Picture)>()
  var now = (window.attempt().turns.size, Picture.read(window.press("")))
  for key in keys.chars {
    picture = Picture.read(window.press("{key}"))
    if window.attempt().turns.size != now.0 { earlier.push(now) }
    now = (window.attempt().turns.size, picture)
  }

  for (turn, picture) in reverse earlier {
    screen = window.press("u")
    expect screen.contains("turn {turn} ") and Picture.read(screen) == picture
  }

  expect window.visit()
    == Visit { attempt: Attempt { vault: rooms[at].start }, best: window.visit().best }
}
