// Types into the built program, PROGRAM, on a terminal of its own, and checks what it draws.
//
// This plays just the first room. Whole screens are tested with a ui.Session.
import ./player { Player }

fn main() {
  program = Env.get("PROGRAM") else panic("PROGRAM isn't set")
  var player = Player.start("{program} --no-save")
  player.press("", until: "Red Things")
  player.press("dd ", until: "You lift bag A")

  // Pace for a very long sitting, restart by mistake, take that back, and finish the room.
  player.press("ad".repeat(2000), until: "turn 4003")
  player.press("r", until: "turn 0")
  player.press("u", until: "turn 4003")
  player.press("sassedddwwwddssddwsss", until: "The ticket is stamped")
  player.press("\r", until: "Second Thoughts")
  player.press("q", until: "Quit, and lose your progress?")
  player.expect_exit("y", 0)
}
