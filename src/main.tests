// These tests run the real main on a fake terminal. Time is simulated, so waiting takes no time.
import sockets { FakeSignals }
import system { FakeEnv, FakeLog, FakeStdin, FakeStdout }
import unix { FakeTerminal }
import extra/tui

with Env = FakeEnv.new(),
  Log = FakeLog.new(),
  Signals = FakeSignals.new(),
  Stdin = FakeStdin { input: [], stays_open: true },
  Stdout, Console = FakeStdout.new(),
  Terminal = FakeTerminal.new()

// Only the cells that change are written, so this plays the output on a terminal emulator, up to
// the point where the program leaves the full screen.
fn last_screen() -> Text {
  var pane = tui.Pane.new(80, 24, 0)
  _ = pane.push(Stdout.out.cut_bytes("\x1b[?1049l").0)
  pane.frame(0).text()
}

test "q quits, and the terminal is put back" {
  // If the q were lost, the program would rightly keep running.
  run_as_written()
  Stdin.after(1s, "  ")
  Stdin.after(2s, "q")
  expect main() == 0 and Terminal.mode is :normal
  expect Stdout.out.contains("HOLDING ABOVE THE STORM") and Stdout.out.contains("12:00")
}

test "q quits while the game is asking about a diversion" {
  run_as_written()
  Env.arguments = ["--day", "1"]
  Stdin.after(1s, each("?vjjjx", "?vjjjh"))
  Stdin.after(2s, "q")
  expect main() == 0 and last_screen().contains("y or n")
}

test "Ctrl-C isn't a success" {
  run_as_written()
  Stdin.after(1s, "\x03")
  expect main() == 130
}

test "the terminal is put back after SIGTERM" {
  run_as_written()  // If the signal were lost, the program would rightly keep running.
  Signals.after(1s, :term)
  _ = main()
  expect Terminal.mode is :normal and Signals.exit_signal == :term
}

test "it says so if there's no terminal" {
  Terminal.attached = false
  expect main() == 1 and Log.lines.any(line => line.contains("can't use the terminal"))
}

test "--day picks the day" {
  run_as_written()
  Env.arguments = ["--day", "4294967295"]
  Stdin.after(1s, "  ")
  Stdin.after(2s, "q")
  expect main() == 0 and Stdout.out.contains("Day 4294967295")
}

test "a day that isn't a number in range is refused" {
  Env.arguments = ["--day", each("monday", "-1", "4294967296")]
  expect main() == 2
}

test "a whole day can be played through to its evening report" {
  run_as_written()
  set_time_limit(120s)
  Env.arguments = ["--day", "1"]
  Stdin.after(1s, "  f")
  Stdin.after(2m, "q")
  expect main() == 0 and last_screen().contains("80 flights were scheduled")
}
