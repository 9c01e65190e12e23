// These tests run the real main on a fake terminal. Time is simulated, so waiting takes no time.
import sockets { FakeSignals }
import system { FakeEnv, FakeLog, FakeStdin, FakeStdout }
import unix { FakeTerminal }
import extra/tui

with Env = FakeEnv.new(),
  Log = FakeLog.new(),
  Signals = FakeSignals.new(),
  Stdin = FakeStdin { input: [], stays_open: true },
  Stdout, Console = FakeStdout.new(),
  Terminal = FakeTerminal.new()

test "q quits, and the terminal is put back" {
  // If the q were lost, the program would rightly keep running.
  run_as_written()
  Stdin.after(1s, " ")
  Stdin.after(2s, "qy")
  expect main() == 0 and Terminal.mode is :normal
  expect Stdout.out.contains("Mon 08:00")
}

test "Ctrl-C isn't a success" {
  run_as_written()
  Stdin.after(1s, "\x03")
  expect main() == 130
}

test "the terminal is put back after SIGTERM" {
  run_as_written()  // If the signal were lost, the program would rightly keep running.
  Signals.after(1s, :term)
  _ = main()
  expect Terminal.mode is :normal and Signals.exit_signal == :term
}

test "it says so if there's no terminal" {
  Terminal.attached = false
  expect main() == 1 and Log.lines.any(line => line.contains("can't use the terminal"))
}

// Sleeps through the week, and returns the last screen.
fn feast_screen() -> Text {
  Stdin.after(1s, " " + "zy".repeat(6))
  Stdin.after(2s, "q")
  expect main() == 0

  // Only the cells that change are sent, so replay them up to where the screen is put back.
  var screen = tui.Pane.new(80, 24, 0)
  _ = screen.push(Stdout.out.cut_bytes("\x1b[?1049l").0)
  screen.frame(0).text()
}

test "--seed chooses the shore" {
  run_as_written()
  Env.arguments = ["--seed", "42"]
  expect feast_screen().contains("--seed 42.")
}

test "without --seed, the shore is drawn at random" {
  run_as_written()
  Random.below.answer_next(77)
  expect feast_screen().contains("--seed 77.")
  expect Random.below(100_000) called
}

test "a seed that isn't a number in range is refused" {
  Env.arguments = ["--seed", each("rye", "-1", "4294967296")]
  expect main() == 2
}
