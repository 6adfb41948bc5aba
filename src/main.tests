// These tests run the real main on a fake terminal. Time is simulated, so waiting takes no time.
import sockets { FakeSignals }
import system { FakeEnv, FakeLog, FakeStdin, FakeStdout }
import unix { FakeTerminal }

with Env = FakeEnv { arguments: ["--no-save"] },
  Log = FakeLog.new(),
  Signals = FakeSignals.new(),
  Stdin = FakeStdin { input: [], stays_open: true },
  Stdout, Console = FakeStdout.new(),
  Terminal = FakeTerminal.new()

test "q quits at once if there's nothing to lose, and the terminal is put back" {
  // If the q were lost, the program would rightly keep running.
  run_as_written()
  Stdin.after(1s, each("", "a", "n", "r", "du") + "q")
  expect main() == 0 and Terminal.mode is :normal
  expect Stdout.out.contains("Things")
}

test "q and then y quits, and the terminal is put back" {
  run_as_written()
  Stdin.after(1s, "d")
  Stdin.after(2s, "q")
  Stdin.after(3s, each("y", "Y"))
  expect main() == 0 and Terminal.mode is :normal
  expect Stdout.out.contains("Things") and Stdout.out.contains("progress?")
}

test "Ctrl-C ends the game at once, even at the question, and isn't a success" {
  run_as_written()
  Stdin.after(1s, each("", "d", "dq") + "\x03")
  expect main() == 130
}

test "the terminal is put back after SIGTERM" {
  run_as_written()  // If the signal were lost, the program would rightly keep running.
  if each(false, true) { Stdin.after(500ms, "dq") }
  Signals.after(1s, :term)
  _ = main()
  expect Terminal.mode is :normal and Signals.exit_signal == :term
}

test "it says so if there's no terminal" {
  Terminal.attached = false
  expect main() == 1 and Log.lines.any(line => line.contains("can't use the terminal"))
}
