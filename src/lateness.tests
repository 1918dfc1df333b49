// Which work is marked late. Today is Friday the 8th, and the studio is open on weekdays.
import ./changes
import ./driver { Driver, clear_field }
import ./plan { Plan }
import ./rows { PieceId }
import ./samples {
  bisque_on, bisqued, bisques_on, first_bisque, glaze_on, glazed_mug, january, plain_mug,
  weekday_plan, with_firings,
}
import ./work { Firing, Piece }

fn with_waiting(plan: Plan, piece: Piece) -> Plan {
  changes.put_piece(plan, changes.next_piece_id(plan), piece)
}

// The outline and the students' list have to agree.
fn is_marked_late(plan: Plan, number: Int = 1) -> Bool {
  var driver = Driver(plan, (78, 40))
  is_late =
    driver.screen().lines().any(line => line.contains("#{number} ") and line.contains("late"))
  driver.press("s")
  told = driver.screen().lines().any(line => line.contains("#{number} ") and line.contains("LATE"))
  expect told == is_late
  is_late
}

test "waiting work is late if the kiln is cooling until it's too late" {
  cooling = changes.set_fired(bisques_on([8]), first_bisque, true, january(8))
  expect is_marked_late(with_waiting(cooling, plain_mug(due: each(11, 12))))
  expect not is_marked_late(with_waiting(cooling, plain_mug(due: 13)))
}

fn is_late_beside(firing: Firing) -> Bool {
  is_marked_late(
    with_waiting(with_firings(weekday_plan([]), [firing]), bisqued(glazed_mug(due: 11)))
  )
}

test "a planned firing is a way out for work that it suits, and in the way of the rest" {
  expect not is_late_beside(glaze_on(8))
  expect is_late_beside(each(Firing { ..glaze_on(8), temperature: 1060 }, bisque_on(8)))
}

test "work that a short period leaves out is counted, unless a firing has a place for it" {
  urn = Piece { ..plain_mug(due: 12), width: 450, depth: 450, height: 600 }
  var driver = Driver(weekday_plan([urn, urn, urn, urn]), (78, 40))
  driver.press("n\t{clear_field}2027-01-12\r")
  some(:preview(preview)) = copy driver.app.dialog else panic("there's a preview")
  expect preview.lines[1..13] == [
    "3 unfinished pieces will be late.",
    "",
    "New firing 1: Bisque 1005°C, Fri 8 Jan, out on Mon 11 Jan, gains 1:",
    "  #1",
    "New firing 2: Bisque 1005°C, Mon 11 Jan, out on Wed 13 Jan, gains 1:",
    "  #2",
    "",
    "Late:",
    "  #2 Mug, Ana: due Tue 12 Jan",
    "  #3 Mug, Ana: due Tue 12 Jan",
    "  #4 Mug, Ana: due Tue 12 Jan",
    "",
  ]

  driver.press("\r")
  bead = Piece { ..plain_mug(due: 12), width: 40, depth: 40, height: 20 }
  plan = with_waiting(with_waiting(driver.app.plan, plain_mug(due: 12)), bead)
  expect is_marked_late(plan, 5) and not is_marked_late(plan, 6)
}
