// Runs the built program on saves that are links, and on a named pipe.
import exec
import file_details
import io
import ./player { Player }

fn main() {
  program = Env.get("PROGRAM") else panic("PROGRAM isn't set")
  keeps_a_symbolic_link("{program}")
  io.remove(".bag-collector.save")
  leaves_other_hard_links_behind("{program}", "{program} --save other.save")
  refuses_a_pipe("{program} --save pipe.save")
}

fn start_at(turn: Int, game: exec.Command) -> Player {
  var player = Player.start(game)
  player.press("", until: "turn {turn} ")
  player
}

fn play_two_turns_and_kill(game: exec.Command) {
  var player = start_at(0, game)
  player.press("dd", until: "turn 2 ")
  player.kill()
}

fn keeps_a_symbolic_link(game: exec.Command) {
  io.save("real.save", "")
  file_details.chmod("real.save", 0o640)
  file_details.make_symlink("real.save", ".bag-collector.save")
  play_two_turns_and_kill(game)
  said = start_at(2, game).last_words(" q", 0)
  if not said.is_empty() { panic("it said {said}") }

  if file_details.link_target(".bag-collector.save") != "real.save".bytes { panic("it's relinked") }
  real = file_details.metadata("real.save", follow: false) else panic("it's gone")
  if real.size != 53 or real.mode != 0o640 { panic("it has {real.size} bytes, mode {real.mode}") }
  start_at(3, game).expect_exit("q", 0)
}

fn leaves_other_hard_links_behind(game: exec.Command, game_on_other_link: exec.Command) {
  play_two_turns_and_kill(game)
  file_details.make_hard_link(".bag-collector.save", "other.save")
  start_at(2, game).expect_exit("q", 0)
  start_at(2, game).expect_exit(" q", 0)

  start_at(3, game).expect_exit("q", 0)
  start_at(2, game_on_other_link).expect_exit("q", 0)
}

fn refuses_a_pipe(game: exec.Command) {
  file_details.make_pipe("pipe.save", 0o644)
  ended = exec.run(game, timeout: 5s)
  said = ended.error.utf8_lossy()
  if ended.code() != 1 or not said.contains("it's a pipe") or said.contains("move that file") {
    panic("it exited with {ended.code()}, and said {said}")
  }

  if io.stat("pipe.save")?.kind != :pipe { panic("the pipe is gone") }
}
