// The keys that walk and change rooms. Undo, B, Q and the pages have their own files of tests.
import ./plan { Spot }
import ./rooms { rooms }
import ./solutions { solutions }
import ./window { Window, way_on }

test "the arrows walk, and so do w, a, s and d" {
  var window = Window()
  (keys, x, y) =
    each(("\x1b[A", 0, 0), ("\x1b[B", 0, 2), ("\x1b[A\x1b[C\x1b[C\x1b[D", 1, 0), ("wDdAs", 1, 1))
  _ = window.press(keys)
  expect window.attempt().vault.clerk == Spot { x, y }
}

test "N and P change rooms, and a room stays as it was left" {
  var window = Window()
  expect window.press("dd n").contains("2. Second Thoughts")
  expect window.press("p").contains("A tan bag in hand")
  expect window.press("p").contains("{rooms.size}. ")
}

test "Enter moves on only from a finished room, and stamping the last ends the game" {
  var window = Window()
  expect window.press("\r").contains("1. Red Things")
  expect window.press(solutions[0]).contains(way_on)
  screen = window.press("\r" + solutions[1..].join("\r"))
  expect screen.contains("You are the Bag Collector!")
}
