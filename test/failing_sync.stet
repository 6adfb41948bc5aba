// Runs the built program with every sync failing, to see all that the player is told. A simulated
// machine leaves the runtime's own messages out of standard error.
import exec
import io
import ./player { Player }

const warning = "bag-collector: this sitting may not survive a power cut: "
  + "./.bag-collector.save: the system reported an error"

fn main() {
  program = Env.get("PROGRAM") else panic("PROGRAM isn't set")
  if not can_trace() {
    skip_file = Env.get("SKIP_FILE") else panic("SKIP_FILE isn't set")
    return io.save("{skip_file}", "strace can't run here")
  }

  // The second sitting starts from a save that the first couldn't seal, and that ends in a gap.
  for turn in 1..=2 {
    var player = Player.start(
      "strace -fqq -o trace -e inject=fsync,fdatasync:error=EIO {exec.any_argument(program)}"
    )
    player.press("", until: "turn {turn - 1} ")
    player.press("d", until: "turn {turn} · par 24 · 0/12 stamped")
    said = player.last_words("q", 0).filter(line => not is_for_developers(line))
    if said != [warning] { panic("it said {said}") }
    io.open_to_write(".bag-collector.save").add([0, 0, 0])
  }
}

// Scripts get a development build, which alone also reports each kind of call that has failed.
fn is_for_developers(line: Str) -> Bool { line.ends_with(" failed: other (said once an hour)") }

fn can_trace() -> Bool {
  (exec.run("strace -o trace true") catch _ { return false }).output_if_ok() is not none
}
