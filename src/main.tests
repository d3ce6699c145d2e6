// These tests run the real main on a fake terminal. Time is simulated, so waiting takes no time.
import sockets { FakeSignals }
import system { FakeDisk, FakeEnv, FakeLog, FakeStdin, FakeStdout }
import unix { FakeTerminal }
import ./samples { dinner_kitchen }

fn disk_with_menu() -> FakeDisk {
  var disk = FakeDisk.new()
  disk.files["menu/kitchen.txt"] = dinner_kitchen("Steak, Mash").into_bytes()
  disk
}

with Env = FakeEnv { vars: Map(), arguments: ["menu"] },
  Fs, Disk, FileInfo, FileControl = disk_with_menu(),
  Log = FakeLog.new(),
  Signals = FakeSignals.new(),
  Stdin = FakeStdin { input: [], stays_open: true },
  Stdout, Console = FakeStdout.new(),
  Terminal = FakeTerminal.new()

test "q quits, and the terminal is put back" {
  // If the q were lost, the program would rightly keep running.
  run_as_written()
  Stdin.after(1s, "x")
  Stdin.after(2s, "q")
  expect main() == 0 and Terminal.mode is :normal
  expect Stdout.out.contains("butter") and folder.load("menu").plan.questions().is_empty()
}

test "Ctrl-C isn't a success" {
  run_as_written()
  Stdin.after(1s, "\x03")
  expect main() == 130
}

test "the terminal is put back after SIGTERM" {
  run_as_written()  // If the signal were lost, the program would rightly keep running.
  Signals.after(1s, :term)
  _ = main()
  expect Terminal.mode is :normal and Signals.exit_signal == :term
}

test "it says so if there's no terminal" {
  Terminal.attached = false
  expect main() == 1 and Log.lines.any(line => line.contains("can't use the terminal"))
}

test "a mistake in the kitchen is reported with its line" {
  Fs.files["menu/kitchen.txt"] = copy "[Labels]\nmilk: diary".bytes
  Stdin.after(1s, "q")
  expect main() == 1 and Log.lines.any(line => line.contains("kitchen.txt, line 2"))
}

test "a menu that's open in one window can't be opened in another" {
  run_as_written()
  _lock = io.Folder.open_to_edit("menu").lock()
  Stdin.after(1s, "xq")
  expect main() == 1 and Log.lines.any(line => line.contains("open in another window"))
  expect not io.exists("menu/decisions.json")
}
