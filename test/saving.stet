// Checks what a simulated machine can't show of saving: its speed, real locks and the file limits
// in package.stet.
import exec
import io
import ./player { Player }

fn main() {
  program = Env.get("PROGRAM") else panic("PROGRAM isn't set")
  keeps_a_long_game("{program}")
  brings_back_a_long_finish("{program}")
  survives_any_ending("{program} --save ending.save")
  waits_for_its_folder("{program} --save gone/vault.save")
  survives_a_failed_write("{program} --save small.save")
}

fn must_take_under<E>(limit: Duration, what: Str, work: fn() fails E) {
  began = Clock.monotonic()
  work()
  took = Clock.monotonic() - began
  if took > limit { panic("{what} took {took}") }
}

fn keeps_a_long_game(game: exec.Command) {
  var first = Player.start(game)
  first.press("", until: "turn 0 ")
  first.press("dd ad", until: "turn 5 ")
  for batch in 1..=25 {
    first.press("e".repeat(2000), until: "turn {5 + batch * 2000} ")
  }

  first.expect_exit("q", 0)
  if not io.exists(".bag-collector.save") { panic("it didn't save in the home folder") }

  var second = Player.start(game)
  must_take_under(2s, "opening", () => second.press("", until: "turn 50005 "))
  must_take_under(
    2s,
    "a hundred keys",
    () => for _ in 0..25 {
      second.press("a", until: "turn 50006 ")
      second.press("r", until: "turn 0 ")
      second.press("u", until: "turn 50006 ")
      second.press("u", until: "turn 50005 ")
    },
  )
  second.expect_exit("q", 0)
}

// This goes on from the long game above.
fn brings_back_a_long_finish(game: exec.Command) {
  var first = Player.start(game)
  first.press("", until: "turn 50005 ")
  first.press("sassedddwwwddssddwsss", until: "turn 50026 · best 50026 ")
  must_take_under(
    2s,
    "a hundred keys with B",
    () => for _ in 0..25 {
      first.press("r", until: "turn 0 ")
      first.press("b", until: "turn 50026 ")
      first.press("u", until: "turn 50025 ")
      first.press("b", until: "turn 50026 ")
    },
  )
  first.expect_exit("q", 0)

  var second = Player.start(game)
  must_take_under(2s, "opening after B", () => second.press("", until: "turn 50026 "))
  second.expect_exit("q", 0)
}

fn survives_any_ending(game: exec.Command) {
  var killed = Player.start(game)
  killed.press("", until: "turn 0 ")
  killed.press("d", until: "turn 1 ")

  var rival = Player.start(game)
  rival.press("", until: "in use")
  rival.expect_exit("", 1)
  _ = Exec.signal(killed.child, :kill, false)

  left_by_kill = io.stat("ending.save") else panic("it wasn't saved")
  var closed = Player.start(game)
  closed.press("", until: "turn 1 ")
  closed.press("d", until: "turn 2 ")
  closed.close_window()

  // If the limits denied the copy, the game would quietly seal the file in place.
  sealed = io.stat("ending.save") else panic("it's gone")
  if sealed.is_same_file(left_by_kill) { panic("it wasn't sealed by a new copy") }

  var last = Player.start(game)
  last.press("", until: "turn 2 ")
  last.expect_exit("\x03", 130)
}

fn waits_for_its_folder(game: exec.Command) {
  var first = Player.start(game)
  first.press("", until: "turn 0 ")
  first.press("d", until: "NOT SAVED")
  io.make_folders("gone")
  first.press("d", until: "turn 2 · par 24 · 0/12 stamped")
  first.expect_exit("q", 0)

  var second = Player.start(game)
  second.press("", until: "turn 2 ")
  second.expect_exit("q", 0)
}

// The limit leaves room for the header, two turns and part of a third.
fn survives_a_failed_write(game: exec.Command) {
  var first = Player.start(game, [exec.ResourceLimit { resource: :file_size, soft: 50, hard: 50 }])
  first.press("", until: "turn 0 ")
  first.press("dd a", until: "turn 4 · par 24 · NOT SAVED")
  first.press("qy", until: "not saved: small.save")
  first.expect_exit("", 0)

  var second = Player.start(game)
  second.press("", until: "turn 2 ")
  second.expect_exit("q", 0)
}
