// Stamps, best scores and B, as the player sees them.
import ./plan { Spot }
import ./screen { page_text }
import ./solutions { solutions }
import ./window { Window, way_on }

test "a finished room is stamped, and keeps its best score" {
  var window = Window()
  expect window.press("ws{solutions[0]}").contains("turn 26 · best 26 · par 24 · 1/")
  expect window.press("r{solutions[0]}").contains("turn 24 · best 24 · par 24 · 1/")
  expect window.press("rwsws{solutions[0]}").contains("turn 28 · best 24 · par 24 · 1/")
}

test "B brings back the finish just as it stood, with its ledger, and Enter goes on" {
  var window = Window()
  finished = window.render(solutions[0])
  expect finished.text().contains("turn 24 · best 24") and finished.text().contains(way_on)
  ledger = window.press("l")
  expect page_text(ledger).starts_with("turn 3 You lift bag A")

  // The last two leave the news of a refused move, which isn't part of the finish.
  expect window.render(each("lrb", "lrB", "lsrb", "lrdxb")).runs() == finished.runs()
  expect window.press("l") == ledger
  expect window.press("l\r").starts_with("2. Second Thoughts")
}

test "U steps back through the finish that B brought back, and play goes on from there" {
  var window = Window()
  finished = window.press(solutions[0])
  expect window.press("u".repeat(21)).contains("turn 3 ")
  expect window.press("b") == finished
  before = window.state()
  expect window.press("b") == finished and window.state() == before
  screen = window.press("u")
  expect screen.contains("turn 23 ") and screen.contains("A tan bag in hand, OPEN")
  expect not screen.contains(way_on)
  expect window.press("s") == finished
}

test "B brings back a later finish if it's shorter" {
  var window = Window()
  expect window.press("da{solutions[0]}").contains("best 26")
  expect window.press("rb").contains("turn 26 ")
  expect page_text(window.press("l")).starts_with("turn 5 You lift bag A")
  expect window.press("l{"u".repeat(26)}").contains("turn 0 ")
  expect window.press(solutions[0]).contains("best 24")
  expect window.press("rb").contains("turn 24 ")
  expect page_text(window.press("l")).starts_with("turn 3 You lift bag A")
}

test "B doesn't bring back a later finish that's longer" {
  var window = Window()
  expect window.press("{solutions[0]}rda{solutions[0]}").contains("turn 26 · best 24")
  expect window.press(each("rb", "b")).contains("turn 24 · best 24")
}

test "of two finishes with the same score, B brings back the earlier, even from the later" {
  var window = Window()
  expect window.press("da{solutions[0]}rsw{solutions[0]}").contains("turn 26 · best 26")
  expect window.press("{each("rb", "b")}{"u".repeat(25)}").contains("turn 1 ")
  expect window.attempt().vault.clerk == Spot { x: 1, y: 1 }
}

test "B does nothing in a room with no stamp, or behind a page" {
  var window = Window()
  screen = window.press("ddb")
  expect screen.contains("turn 2 ") and screen.contains("A tan bag underfoot")
  other = window.press("r{solutions[0]}rnb")
  expect other.starts_with("2. Second Thoughts") and other.contains("turn 0 ")
  page = each("l", "?", "m")
  first = window.press("p{page}b{page}")
  expect first.starts_with("1. Red Things") and first.contains("turn 0 ")
}

test "a B that has nothing to do leaves even the news of a refused move" {
  var window = Window()
  (keys, news) = each(("dd d", "That's a wall."), ("{solutions[0]}s"[..], "already stamped"))
  before = window.press(keys)
  expect before.contains(news) and window.press("b") == before
}

test "U goes on back through the finish to the attempt that B replaced, even if B was held" {
  var window = Window()
  replaced = window.render("{solutions[0]}rdd d")
  before = window.state()
  expect window.press("bbb{"u".repeat(24)}").contains("turn 0 ")
  expect window.render("u").runs() == replaced.runs() and window.state() == before
}
