// Runs the built program, PROGRAM, on a terminal of its own, for the scripts beside this file.
import exec
import net
import tasks
import extra/tui

// `screen` is a terminal emulator.
pub type Player { pub readonly child: exec.Child, screen: tui.Pane }

pub fn Player.start(command: exec.Command, take limits: List<exec.ResourceLimit> = []) -> Player {
  options = exec.Start {
    input: :terminal,
    output: :terminal,
    error: :terminal,
    rows: 24,
    columns: 80,
    input_permit: exec.any_input(),
    // A script starts in an empty folder, so this keeps the game away from a real save.
    settings: [exec.EnvVar { name: "HOME", value: "." }],
    limits,
  }

  :started(child) = exec.start(command, options) else panic("it didn't start")
  Player { child, screen: tui.Pane.new(80, 24, 0) }
}

// Types the keys, and plays the program's output on the screen until that shows `text`.
pub fn Player.press(edit self, keys: Str, until: Str) {
  terminal = Exec.stream(@child, :input) else panic("it has no terminal")
  terminal.add(keys.bytes)
  while not @screen.frame(0).text().contains(until) {
    output = tasks.limit_waits(10s, () => terminal.next()) catch _ { none }
    _ = @screen.push(output else panic("it didn't show {until}, but {@screen.frame(0).text()}"))
  }
}

pub fn Player.expect_exit(take self, keys: Str, exit_code: Int) { _ = @end(keys, exit_code) }

// Also returns the lines that the program prints after leaving the screen.
pub fn Player.last_words(take self, keys: Str, exit_code: Int) -> List<Text> {
  output = @end(keys, exit_code)
  (_, some(printed)) = output.cut_bytes("\x1b[?1049l") else panic("it didn't leave the screen")
  printed.utf8_lossy().lines().map(line => "{line}")
}

// Types keys that end the program with this code, and returns the rest of its output.
fn Player.end(take self, keys: Str, exit_code: Int) -> List<u8> {
  terminal = Exec.stream(@child, :input) else panic("it has no terminal")
  terminal.add(keys.bytes)

  // Read to the end, since it can't end while the terminal's buffer is full.
  var output = List<u8>()
  while tasks.limit_waits(10s, () => terminal.next()) is some(more) { output.extend(more) }
  if not (exec.wait_for_end(@child) is :exited(code) and code == exit_code) {
    panic("it didn't exit with {exit_code}")
  }

  output
}

pub fn Player.kill(take self) {
  _ = Exec.signal(@child, :kill, false)
  _ = exec.wait_for_end(@child)
}

pub fn Player.close_window(take self) {
  Net.close(Exec.stream(@child, :input) else panic("it has no terminal"))
  if tasks.limit_waits(10s, () => exec.wait_for_end(@child)) is :timed_out {
    panic("it didn't end")
  }
}
