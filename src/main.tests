// These tests run the real main on a fake terminal. Time is simulated, so waiting takes no time.
import sockets { FakeSignals }
import system { FakeEnv, FakeLog, FakeStdin, FakeStdout }
import unix { FakeTerminal }
import ./helpers

with Env = FakeEnv.new(),
  Log = FakeLog.new(),
  Signals = FakeSignals.new(),
  Stdin = FakeStdin { input: [], stays_open: true },
  Stdout, Console = FakeStdout.new(),
  Terminal = FakeTerminal.new()

test "q quits, and the terminal is put back" {
  // If the q were lost, the program would rightly keep running.
  run_as_written()
  Stdin.after(1s, "d")
  Stdin.after(2s, "q")
  expect main() == 0 and Terminal.mode is :normal
  expect Stdout.out.contains("Morning")
}

// Opens Good Morning and wins it. The aim starts on Ada, so Space and Space wave to her.
const win = "\r" + helpers.first_win.replace("A", "  ")

test "after a win, q and y quit, and the terminal is put back" {
  run_as_written()
  Stdin.after(1s, "{win}q")
  Stdin.after(2s, "y")
  expect main() == 0 and Terminal.mode is :normal
  expect Stdout.out.contains("Nothing is saved. Quit? Press y or n.")
}

test "Ctrl-C always quits, and isn't a success" {
  run_as_written()
  Stdin.after(1s, each("d", win, "{win}q"))
  Stdin.after(2s, "\x03")
  expect main() == 130
}

test "the terminal is put back after SIGTERM" {
  run_as_written()  // If the signal were lost, the program would rightly keep running.
  Signals.after(1s, :term)
  _ = main()
  expect Terminal.mode is :normal and Signals.exit_signal == :term
}

test "it says so if there's no terminal" {
  Terminal.attached = false
  expect main() == 1 and Log.lines.any(line => line.contains("can't use the terminal"))
}
