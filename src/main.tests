// These tests run the real main on a fake terminal. Time is simulated, so waiting takes no time.
import sockets { FakeSignals }
import system { FakeEnv, FakeLog, FakeStdin, FakeStdout }
import unix { FakeTerminal }

with Env = FakeEnv.new(),
  Log = FakeLog.new(),
  Signals = FakeSignals.new(),
  Stdin = FakeStdin { input: [], stays_open: true },
  Stdout, Console = FakeStdout.new(),
  Terminal = FakeTerminal.new()

test "a second q quits, and the terminal is put back" {
  // If a q were lost, the program would rightly keep running.
  run_as_written()
  Stdin.after(1s, "\r")
  Stdin.after(2s, "qq")
  expect main() == 0 and Terminal.mode is :normal
  expect Stdout.out.contains("The shelf")
}

test "Ctrl-C isn't a success" {
  run_as_written()
  Stdin.after(1s, "\x03")
  expect main() == 130
}

test "the terminal is put back after SIGTERM" {
  run_as_written()  // If the signal were lost, the program would rightly keep running.
  Signals.after(1s, :term)
  _ = main()
  expect Terminal.mode is :normal and Signals.exit_signal == :term
}

test "with no terminal, the program says so and fails" {
  Terminal.attached = false
  expect main() == 1 and Log.lines.any(line => line.contains("can't use the terminal"))
}

test "--round and --seed choose the first shelf" {
  run_as_written()
  Env.arguments = ["--round", "6", "--seed", "1"]
  Stdin.after(1s, "\r")
  Stdin.after(2s, "\rrobot\r")
  Stdin.after(3s, "qq")
  expect main() == 0
  expect Stdout.out.contains("Round 6") and Stdout.out.contains("A lucky guess! It's the robot")
}

test "the command and keys of README.md's first round lead to its verdict" {
  run_as_written()
  Env.arguments = ["--round", "1", "--seed", "1"]
  Stdin.after(1s, "\r")
  Stdin.after(2s, "1")
  Stdin.after(4s, "\rrobot\r")
  Stdin.after(5s, "qq")
  expect main() == 0 and Stdout.out.contains("Yes, it's the robot!")
}

test "a round that doesn't exist is refused" {
  run_as_written()
  Env.arguments = ["--round", each("0", "9")]
  expect main() == 2 and Log.lines.any(line => line.contains("must be from 1 to 8"))
}
