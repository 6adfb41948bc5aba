// Q, and the question that it asks when there's something to lose.
import ./screen { unwrapped }
import ./solutions { solutions }
import ./window { Window, asked, busy_window }

test "Q quits at once when there's nothing to lose" {
  var window = Window()
  _ = window.press(each("", "a", "n", "r", "du", "druu", "?", "l", "m"))
  _ = window.press(each("q", "Q"))
  expect window.has_quit()
}

test "Q asks first when any room has a turn, a restart or a stamp, and Y quits" {
  var window = Window()
  stamped = solutions[0] + "u".repeat(24)
  keys = each("d", "dn", "dr", "drn", stamped, "{stamped}p", "dl", "d?", "dm")
  before = window.render(keys)
  asking = window.render(each("q", "Q"))
  expect not window.has_quit()

  // The question takes the place of the dim line of keys, and stands out.
  expect asking.runs()[..23] == before.runs()[..23] and asking.text().lines()[23] == asked
  expect before.runs()[23][0].style.dim and asking.runs()[23][0].style.reverse

  _ = window.press(each("y", "Y"))
  expect window.has_quit()
}

test "the game goes on once the question is withdrawn, and Y alone does nothing" {
  var window = Window()
  expect window.press("dq").contains(asked)
  for keys in ["d", "qq", "y"] {
    screen = window.press(keys)
    expect not screen.contains(asked) and screen.contains("turn 1 ") and not window.has_quit()
  }

  expect window.press("d").contains("turn 2 ")
}

// Every key of one byte but Ctrl-C, and then arrows, Page Up, Home, F2, Shift-Tab and Alt-Y.
fn all_keys() -> List<Text> {
  List.filled_by(128, code => "{Char(u8(code))}").filter(key => key != "\x03")
    + ["\x1b[A", "\x1b[D", "\x1b[5~", "\x1b[H", "\x1bOQ", "\x1b[Z", "\x1by", "é"]
}

test "any key but Y only withdraws the question, wherever it's asked" {
  var window = busy_window()
  screen = window.render("")
  before = window.state()
  for key in all_keys().filter(key => key.lower_ascii() != "y") {
    expect window.press("q").contains("Quit, and lose")
    expect window.render(key).runs() == screen.runs()
    expect window.state() == before and not window.has_quit()
  }
}

test "no single key ends a sitting that has something to lose, even if it's held" {
  busy = busy_window()
  for key in all_keys() {
    var window = copy busy
    _ = window.press(key.repeat(3))
    expect not window.has_quit()
  }
}

test "a window that's too small says so, and still quits" (columns: u8, rows: u8) {
  var window = Window(size: (Int(columns), Int(rows)))
  frame = window.render("dq")
  fits = columns >= 80 and rows >= 24
  expect window.has_quit() == not fits and window.attempt().turns.size == if fits { 1 } else { 0 }
  if columns >= 30 and rows >= 4 { expect frame.text().contains("needs a window") == not fits }
  if fits { _ = window.press("y") }
  expect window.has_quit()
}

test "the question takes the place of a small window's message, and outlasts resizing" {
  var window = Window()
  _ = window.press("d")
  window.session.resize((40, 10))
  expect unwrapped(window.press("q")) == asked
  window.session.resize((80, 24))
  expect window.press("").lines()[23] == asked
  window.session.resize((40, 10))
  expect unwrapped(window.press("")) == asked
  expect not window.has_quit()
  _ = window.press("y")
  expect window.has_quit()
}

test "a paste doesn't answer the question" {
  var window = Window()
  expect window.press("dq\x1b[200~y\x1b[201~").contains(asked)
  expect not window.has_quit()
}
