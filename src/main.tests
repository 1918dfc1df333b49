// These tests run the real main on a fake terminal. Time is simulated, so waiting takes no time.
import clock { FakeClock }
import sockets { FakeSignals }
import system { FakeDisk, FakeEnv, FakeLog, FakeStdin, FakeStdout }
import unix { FakeTerminal }
import ./samples { dates, in_first_bisque, january, mug, weekday_bisques }

with Env = FakeEnv.new(),
  Fs, Disk, FileInfo, FileControl = FakeDisk.new(),
  Log = FakeLog.new(),
  Signals = FakeSignals.new(),
  Stdin = FakeStdin { input: [], stays_open: true },
  Stdout, Console = FakeStdout.new(),
  Terminal = FakeTerminal.new()

test "q quits, and the terminal is put back" {
  // If the q were lost, the program would rightly keep running.
  run_as_written()
  Stdin.after(2s, "q")
  expect main() == 0 and Terminal.mode is :normal
  expect Stdout.out.contains("Kiln")
}

test "Ctrl-C isn't a success" {
  run_as_written()
  Stdin.after(1s, "\x03")
  expect main() == 130
}

test "the terminal is put back after SIGTERM" {
  run_as_written()  // If the signal were lost, the program would rightly keep running.
  Signals.after(1s, :term)
  _ = main()
  expect Terminal.mode is :normal and Signals.exit_signal == :term
}

test "the planner says so if there's no terminal" {
  Terminal.attached = false
  expect main() == 1 and Log.lines.any(line => line.contains("can't use the terminal"))
}

const add_mug = "aMug\tAna\t12\t9\t8\r"

fn saved_piece_count() -> Size { existing_plan("kiln-plan").records.pieces.size }

test "the next run starts with what was entered, and undo is saved too" {
  run_as_written()
  Stdin.after(1s, add_mug + "aJug\t\t10\t\t20\r")
  Stdin.after(2s, "uq")
  expect main() == 0 and saved_piece_count() == 1
  Stdin.after(1s, "aBowl\t\t10\t\t5\rq")
  expect main() == 0 and saved_piece_count() == 2
}

test "firings that were put off have their new dates in the next run"
    with Clock = FakeClock { ms: january(8).start_of_day().ms() } {
  run_as_written()
  io.make_folders("kiln-plan")
  io.save("kiln-plan/plan.json", storage.encode(weekday_bisques([11, 13, 18, 25])))
  Stdin.after(1s, ">>>uq")
  expect main() == 0
  expect dates(existing_plan("kiln-plan"))
    == ["Wed 13 Jan", "Fri 15 Jan", "Mon 18 Jan", "Mon 25 Jan"]
}

test "a plan that can't be saved says so, and is printed at the end" {
  run_as_written()
  io.make_folders("kiln-plan")
  Fs.free_bytes = 0
  Stdin.after(1s, add_mug)
  Stdin.after(2s, "q")
  expect main() == 1
  expect Stdout.out.contains("NOT SAVED") and Stdout.out.contains(`"name":"Mug"`)
}

test "a file that's damaged or breaks a rule is refused, and left alone" {
  run_as_written()
  too_tall = storage.encode(in_first_bisque([mug()])).replace(`"height":80`, `"height":800`)
  (contents, reason) = each((Text("shopping list"), "is damaged"), (too_tall, "15 cm too high"))
  io.make_folders("kiln-plan")
  io.save("kiln-plan/plan.json", contents)
  expect main() == 1 and Log.lines.any(line => line.contains(reason))
  expect io.read_text("kiln-plan/plan.json") == contents
}
