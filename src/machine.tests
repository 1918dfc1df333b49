// These tests run the real main on a simulated machine, where it can be killed or lose power.
import json
import random
import tasks
import extra/tui
import server/scenarios {
  HostProcess, becomes_true, power_loss, read_file, remove_file, run_command, set_disk_fault,
  start_command, write_file,
}
import ./drawn
import ./main as kiln_main
import ./records { Records }
import ./samples { mug, three_empty_firings }
import ./storage

fn on_machine(scene: fn()) { scenarios.run(kiln_main.main, autostart: false, scene) }

fn screen(planner: HostProcess) -> Text {
  var pane = tui.Pane.new(80, 24, 0)
  _ = pane.push(planner.terminal_output().bytes)
  pane.frame(0).text()
}

// Types the keys, and waits for the screen to show the text.
fn press(planner: HostProcess, keys: Str, expected: Str) {
  planner.type_text(keys)
  expect becomes_true(5s, () => screen(planner).contains(expected))
}

fn start_with_mug() -> HostProcess {
  planner = start_command("studio", has_terminal: true)
  press(planner, "aMug\tAna\t12\t9\t8\r", "#1 Mug")
  planner
}

fn saved_piece_count() -> Size {
  json.decode_saved<Records>(
    read_file("studio/plan.json") else panic("there's no plan")
  ).pieces.size
}

test "a second planner is kept out of an open plan" with scenarios {
  on_machine(() => {
    first = start_with_mug()
    second = start_command("studio", has_terminal: true)
    expect second.wait_for_exit(1s) == 1 and screen(second).contains("open in another window")
    first.signal(:kill)
    _ = first.wait_for_exit(1s)
    press(start_command("studio", has_terminal: true), "", "#1 Mug")
  })
}

fn another_plan() -> Text { storage.encode(three_empty_firings([mug(), mug(), mug()])) }

test "a planner that was left open doesn't save over a plan that took its file's place"
    with scenarios {
  on_machine(() => {
    planner = start_with_mug()
    write_file("studio/plan.json", another_plan())
    press(planner, "aJug\t\t10\t\t20\r", "#2 Jug")
    expect saved_piece_count() == 3 and screen(planner).contains("NOT SAVED")
    planner.type_text("q")
    expect planner.wait_for_exit(5s) == 1 and planner.terminal_output().contains(`"name":"Jug"`)
    expect read_file("studio/plan.json") == another_plan()
  })
}

type Event = add_piece | replace_file | remove_file | fill_disk | free_disk

test "a change is saved just when the disk has room and nobody else's plan would be lost" (
  seed: u64,
) with scenarios {
  on_machine(() => {
    planner = start_with_mug()
    var rng = random.new(seed), count = 1, is_saved = true, is_replaced = false, is_full = false
    for _ in 0..30 {
      event = drawn.one_of(edit rng, Event.all)
      match event {
        :add_piece => {
          (count, is_saved) = (count + 1, false)
          press(planner, "aJug\t\t10\t\t20\r", "#{count} Jug")
        }
        :replace_file => {
          write_file("studio/plan.json", another_plan())
          is_replaced = true
        }
        :remove_file => {
          remove_file("studio/plan.json")
          is_replaced = false
        }
        :fill_disk | :free_disk => {
          is_full = event is :fill_disk
          set_disk_fault(if is_full { :full } else { :ok }, optional: true)
        }
      }

      _ = tasks.sleep(3s)
      if is_replaced {
        expect read_file("studio/plan.json") == another_plan()
      } else if not is_saved and not is_full {
        expect saved_piece_count() == count
        is_saved = true
      }

      expect screen(planner).contains("NOT SAVED") == not is_saved
    }
  })
}

test "a save that seemed to fail isn't later taken for someone else's" with scenarios {
  on_machine(() => {
    planner = start_with_mug()
    set_disk_fault(:error_after(each(0..12)), optional: true)
    press(planner, "aJug\t\t10\t\t20\r", "#2 Jug")
    press(planner, "aJug\t\t10\t\t20\r", "#3 Jug")
    set_disk_fault(:ok)
    planner.type_text("q")
    expect planner.wait_for_exit(5s) == 0 and saved_piece_count() == 3
  })
}

test "a change that's on the screen survives a power cut" with scenarios {
  on_machine(() => {
    _planner = start_with_mug()
    power_loss()
    expect saved_piece_count() == 1
  })
}

test "whatever fails during a save, the next run opens the old plan or the new one" with scenarios {
  on_machine(() => {
    planner = start_with_mug()
    exit_code = simulate(() => {
      planner.type_text("aJug\t\t10\t\t20\rq")
      planner.wait_for_exit(10m)
    })

    power_loss()
    count = saved_piece_count()
    expect count == 2 or (count == 1 and exit_code != 0)
    press(start_command("studio", has_terminal: true), "", "#1 Mug")
  })
}

test "a save that fails leaves the old plan, and is made up when the disk has room" with scenarios {
  on_machine(() => {
    planner = start_with_mug()
    set_disk_fault(:full)
    press(planner, "aJug\t\t10\t\t20\r", "NOT SAVED")
    expect saved_piece_count() == 1
    set_disk_fault(:ok)
    expect becomes_true(5s, () => not screen(planner).contains("NOT SAVED"))
    expect saved_piece_count() == 2
  })
}

test "a loading sheet is saved from the planner, or printed by a command beside it" with scenarios {
  on_machine(() => {
    planner = start_with_mug()
    press(planner, "b\rfp", "SHELF 1, on top")
    press(planner, "\r", "Saved studio/firing-1.txt")
    printed = run_command("studio --sheet 1")
    expect printed.exit_code == 0 and printed.stdout.contains("#1 Mug")
    expect read_file("studio/firing-1.txt") == printed.stdout

    missing = run_command("studio --sheet 2")
    expect missing.exit_code == 1 and missing.stderr == "kiln: there's no planned firing 2\n"
  })
}

test "a sheet that can't be saved says so, and the plan is still saved" with scenarios {
  on_machine(() => {
    write_file("studio/firing-1.txt/in-the-way", "")
    planner = start_with_mug()
    press(planner, "b\rfp", "SHELF 1, on top")
    press(planner, "\r", "Can't save the sheet:")
    expect not screen(planner).contains("NOT SAVED")
    planner.type_text("q")
    expect planner.wait_for_exit(5s) == 0 and saved_piece_count() == 1
  })
}

test "the students' list is saved from the planner, or printed by a command beside it"
    with scenarios {
  on_machine(() => {
    press(start_with_mug(), "s\r", "Saved studio/students.txt")
    printed = run_command("studio --students")
    expect printed.exit_code == 0 and printed.stdout.contains("Ana\n  #1 Mug")
    expect read_file("studio/students.txt") == printed.stdout
    expect run_command("studio --students --sheet 1").exit_code == 2
  })
}

test "a mistyped folder doesn't print an empty list" with scenarios {
  on_machine(() => {
    printed = run_command("stduio --students")
    expect printed.exit_code == 1
      and printed.stdout == ""
      and printed.stderr.contains("has no plan")
  })
}
