// Presses > in the outline. Today is Friday the 8th, and the studio is open on weekdays.
import ./changes
import ./driver { Driver, down, escape, left }
import ./outline { Row }
import ./rows { PieceId }
import ./samples {
  bisqued, dates, first_bisque, glaze_on, january, no_firings, older_taller_mug, unglazed,
  weekday_bisques, weekdays_only, with_firings,
}
import ./work { Piece }

// Presses the keys, and expects this whole line on the screen.
fn expect_message(edit driver: Driver, keys: Str, message: Str) {
  driver.press(keys)
  expect driver.screen().lines().has(message)
}

test "each press of > puts the firing off a day more, and is one change to undo" {
  var driver = Driver(weekday_bisques([11, 13, 18, 25]))
  expect driver.screen().contains("f fill p print d mark fired > put off e edit x delete")
  expect_message(
    edit driver,
    ">",
    "Now on Tue 12 Jan. 1 other firing moved. No more pieces are late.",
  )
  expect_message(
    edit driver,
    ">",
    "Now on Wed 13 Jan. 1 other firing moved. No more pieces are late.",
  )
  expect_message(
    edit driver,
    ">",
    "Now on Thu 14 Jan. 2 other firings moved. No more pieces are late.",
  )
  expect dates(driver.app.plan) == ["Thu 14 Jan", "Mon 18 Jan", "Wed 20 Jan", "Mon 25 Jan"]
  driver.press("u")
  expect dates(driver.app.plan) == ["Wed 13 Jan", "Fri 15 Jan", "Mon 18 Jan", "Mon 25 Jan"]
}

test "a missed firing that's put off keeps its load, and no longer stops n" {
  plan = weekday_bisques([4, 6, 11], [unglazed(older_taller_mug())])
  var driver = Driver(plan)
  driver.press("n")
  expect driver.screen().contains("firing 1 was missed")
  driver.press(">")
  expect dates(driver.app.plan) == ["Fri 8 Jan", "Mon 11 Jan", "Wed 13 Jan"]
  expect driver.app.plan.records.pieces == plan.records.pieces
    and driver.app.plan.loads == plan.loads
  driver.press("n\r")
  expect driver.app.dialog is some(:preview(_))
}

fn with_second_fired() -> Plan {
  changes.set_fired(
    weekday_bisques([4, 7, 11], [unglazed(older_taller_mug())]),
    FiringId(2),
    true,
    january(8),
  )
}

test "the selection follows the firing past a fired one" {
  var driver = Driver(with_second_fired())
  driver.press(left + ">")
  expect dates(driver.app.plan) == ["Mon 11 Jan", "Thu 7 Jan", "Wed 13 Jan"]
  expect driver.selection().starts_with("▸ Firing 1: Bisque 1000°C, Mon 11 Jan")
  driver.press(">>")
  expect dates(driver.app.plan) == ["Wed 13 Jan", "Thu 7 Jan", "Fri 15 Jan"]
}

test "on any row but an unfired firing's, > isn't offered and changes nothing" {
  plan = changes.put_piece(with_second_fired(), PieceId(2), unglazed(older_taller_mug()))
  var driver = Driver(plan)
  row = each(
    Row.firing(FiringId(2)),
    :shelf(first_bisque, 0),
    :loaded(PieceId(1), first_bisque, 0),
    :queue(:bisque),
    :waiting(PieceId(2), :bisque),
  )
  driver.press(down.repeat(driver.app.rows.find(row) else panic("the row is shown")))
  before = driver.screen()
  expect driver.app.row() == row and not before.contains("put off")
  driver.press(">")
  expect driver.screen() == before and driver.app.plan.records == plan.records
}

test "> doesn't reach the firing through a dialog" {
  var driver = Driver(weekday_bisques([11]))
  driver.press(each("e", "x", "p", "s", "n\r") + ">")
  expect dates(driver.app.plan) == ["Mon 11 Jan"]
}

test "a firing keeps its closed day until it has to move" {
  var driver = Driver(weekday_bisques([12, 16]))
  driver.press(">")
  expect dates(driver.app.plan) == ["Wed 13 Jan", "Sat 16 Jan"]
  expect driver.screen().contains("Firing 2: Bisque 1000°C, Sat 16 Jan closed")
  driver.press(">")
  expect dates(driver.app.plan) == ["Thu 14 Jan", "Mon 18 Jan"]
  expect not driver.screen().contains("closed")
}

test "> counts a piece when it becomes late, and the sheets have the new dates" {
  var driver = Driver(
    with_firings(no_firings(weekdays_only, [bisqued(older_taller_mug(due: 15))]), [glaze_on(13)])
  )
  expect_message(
    edit driver,
    ">",
    "Now on Thu 14 Jan. No other firing moved. 1 more piece is late.",
  )
  driver.press("p")
  expect driver.screen().contains("FIRING 1: Glaze 1240°C on Thu 14 Jan 2027")
  driver.press(escape)
  driver.press("s")
  expect driver.screen().contains("#1 Mug: due Fri 15 Jan, ready Mon 18 Jan (LATE)")
  driver.press(escape)
  expect_message(
    edit driver,
    ">",
    "Now on Fri 15 Jan. No other firing moved. No more pieces are late.",
  )
  driver.press("s")
  expect driver.screen().contains("planned for Fri 15 Jan, out on Mon 18 Jan")
}

test "> counts late pieces in other firings and those still waiting, but none that was late" {
  // The first is late already, the second will wait for its glaze, and the third is in firing 2.
  pieces = [
    unglazed(older_taller_mug(due: 12)),
    older_taller_mug(due: 18),
    Piece { ..unglazed(older_taller_mug(due: 15)), handed_in: january(13) },
  ]
  var driver = Driver(weekday_bisques([11, 13], pieces))
  expect_message(
    edit driver,
    ">",
    "Now on Tue 12 Jan. 1 other firing moved. 2 more pieces are late.",
  )
}

test "the message for > fits in 80 columns, even with millions of pieces" {
  expect "{Report { date: january(13), others_moved: 99_999, newly_late: 9_999_999 }}".size <= 80
}
