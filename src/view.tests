import ./changes
import ./driver { Driver, clear_field, down, left, right, up }
import ./plan { Plan }
import ./records { Records }
import ./rows { PieceId }
import ./samples {
  first_bisque, in_first_bisque, january, mug, numbers_in, second_bisque, three_empty_firings,
}
import ./work { Piece }

fn vase() -> Piece { Piece { ..mug(), name: "Vase", student: "Ben", height: 280 } }

test "the outline shows firings, shelves and pieces, and points out a tall one" {
  screen = Driver(in_first_bisque([mug(), vase(), mug()])).screen()
  expect screen.contains("▾ Firing 1: Bisque 1000°C, Mon 11 Jan ▲1 31/68")
  expect screen.contains("▾ Shelf 1, on top 3 pieces")
  expect screen.contains("#2 Vase, Ben ▲ wastes 20 28 cm") and screen.contains("#1 Mug, Ana 8 cm")
  expect screen.contains("Waiting for bisque 0 pieces")
    and screen.contains("Waiting for glaze 3 pieces")
}

test "a waiting piece shows its wait, and whether it's late or can never fit" {
  huge = Piece { ..vase(), height: 660, handed_in: january(1), due: january(9) }
  screen = Driver(three_empty_firings([mug(), huge])).screen()
  (_, after_vase) = screen.cut_text("#2 Vase, Ben too big late 7 days")
  expect after_vase is some(rest) and rest.contains("#1 Mug, Ana 4 days")
}

test "a firing on a closed day says so until it's fired" {
  var driver = Driver(samples.no_firings(samples.weekdays_only, []))
  driver.press("b\t{clear_field}2027-01-16\r")
  expect driver.selection() == "▾ Firing 1: Bisque 1000°C, Sat 16 Jan closed 0/68"
  driver.app.today = january(17)
  driver.press("")
  expect driver.selection().ends_with("closed past 0/68")
  driver.press("d")
  expect driver.selection() == "▾ Firing 1: Bisque 1000°C, Sat 16 Jan fired"
}

test "Left folds a row or goes to its parent, and Right unfolds" {
  var driver = Driver(in_first_bisque([mug()]))
  driver.press(down + down + left)
  expect driver.selection().contains("▾ Shelf 1")
  driver.press(left + left + left)
  expect driver.selection().contains("▸ Firing 1") and not driver.screen().contains("Shelf 1,")
  driver.press(right)
  expect driver.screen().contains("▸ Shelf 1")
}

test "a fired firing starts folded" {
  var driver = Driver(changes.set_fired(in_first_bisque([mug()]), first_bisque, true, january(11)))
  expect driver.selection() == "▸ Firing 1: Bisque 1000°C, Mon 11 Jan fired"
  driver.press(right + down + down)
  expect driver.selection() == "#1 Mug, Ana 8 cm"
}

test "m and Enter load the waiting pieces one after another" {
  var driver = Driver(three_empty_firings([mug(), mug()]))
  driver.press(down.repeat(4) + "m")
  expect driver.screen().contains("Move #1 Mug to")
    and driver.screen().contains("fits, 11 cm higher")
  driver.press("\r")
  expect driver.selection() == "#2 Mug, Ana 4 days"
  driver.press("m\r")
  expect numbers_in(driver.app.plan, first_bisque) == [[1, 2]]
}

// Presses m on piece #1, on the day of the second bisque. The first was a week ago.
fn moving_a_week_later(plan: Plan) -> Driver {
  var driver = Driver(plan)
  driver.app.today = january(18)
  row = driver.app.rows.find(:waiting(PieceId(1), :bisque)) else panic("it's waiting")
  driver.press(down.repeat(row) + "m")
  driver
}

test "m starts on today's firing, and last week's says past but can be chosen" {
  var driver = moving_a_week_later(three_empty_firings([mug()]))
  expect driver.screen().contains("Firing 1, Mon 11 Jan, new top past fits")
    and driver.screen().contains("Firing 3, Mon 18 Jan, new top fits")
  (keys, firing) = each((Text("\r"), second_bisque), ("{up}\r", first_bisque))
  driver.press(keys)
  expect numbers_in(driver.app.plan, firing) == [[1]]
}

test "if today's firing is full, m and Enter move nothing" {
  urn = Piece { ..mug(), width: 520, depth: 460, height: 650 }
  plan = changes.move_piece(three_empty_firings([mug(), urn]), PieceId(2), second_bisque, :new_top)
  var driver = moving_a_week_later(plan)
  expect driver.selection().contains("Firing 3, Mon 18 Jan, new top")
  driver.press("\r")
  expect driver.app.notice.is_refusal and driver.app.plan.records == plan.records
}

test "a tall piece is moved up to a shelf of its own, and the warning goes" {
  var driver = Driver(in_first_bisque([mug(), vase(), mug()]))
  driver.press(down + down + "+")
  expect numbers_in(driver.app.plan, first_bisque) == [[1, 3], [2]]
  expect driver.selection() == "#2 Vase, Ben 28 cm" and not driver.screen().contains("▲")
  driver.press(left + "-")
  expect numbers_in(driver.app.plan, first_bisque) == [[2], [1, 3]]
  expect driver.selection().contains("Shelf 1, with 30 cm posts")
}

test "a move that breaks a rule says why, and changes nothing" {
  var driver = Driver(in_first_bisque([mug(), Piece { ..vase(), height: 600 }]))
  driver.press(down + down + "+")
  expect driver.screen().contains("Refused: firing 1: the shelves would be 6.5 cm too high.")
  expect numbers_in(driver.app.plan, first_bisque) == [[1, 2]] and driver.app.past.is_empty()
}

test "a refused move names the shelf that's full, and not the one that the piece is alone on" {
  platter = Piece { ..mug(), width: 440, depth: 440, height: 30 }
  plan = changes.put_piece(in_first_bisque([mug()]), PieceId(2), platter)
  var driver = Driver(changes.move_piece(plan, PieceId(2), first_bisque, :new_top))
  driver.press(down.repeat(4) + "+")
  expect driver.app.notice.text == "Refused: firing 1: shelf 2 would run out of room."
  driver.press("m")
  expect driver.screen().contains("shelf 2 shelf 2 would run out of room")
}

test "f fills a firing, w takes a piece out, and d waits for the firing's day" {
  var driver = Driver(three_empty_firings([mug(), mug()]))
  driver.press("f")
  expect driver.screen().contains("Added 2 pieces, with 0 still waiting.")
  driver.press("d")
  expect driver.screen().contains("hasn't come yet")
  driver.press(down + down + "w")
  expect numbers_in(driver.app.plan, first_bisque) == [[2]]
}

test "no run of keys panics, and undo leads back to the start" (choices: List<u8>) {
  plan = changes.fill(
    three_empty_firings([mug(), vase(), mug(), Piece { ..vase(), width: 500 }]),
    first_bisque,
  )
  var driver = Driver(plan)
  driver.app.today = january(15)
  for choice in choices.first_items(40) {
    events = driver.session.active_events().filter(event => event is not :key(:char('q'), _))
    driver.session.send_event(events[choice % events.size])
    driver.press("")
    expect driver.app.rows == outline.visible_rows(driver.app.plan, driver.app.folded)
  }

  latest = driver.app.plan.records
  while not driver.app.past.is_empty() { driver.app.undo() }
  expect driver.app.plan.records
    == Records { ..plan.records, last_piece: latest.last_piece, last_firing: latest.last_firing }
}

test "the keys that are listed are those for the selected row" {
  var driver = Driver(in_first_bisque([mug()]))
  expect driver.screen().contains("f fill p print d mark fired")
    and not driver.screen().contains("m move")
  driver.press(down + down)
  expect driver.screen().contains("m move + up - down w take out")
}
