import random
import ./changes
import ./drawn
import ./driver { Driver, clear_field, down, escape, left, right, up }
import ./model { Model }
import ./outline { Row }
import ./plan { Plan }
import ./records { Records }
import ./rows { PieceId }
import ./samples {
  first_bisque, in_first_bisque, mug, no_firings, numbers_in, three_empty_firings, weekdays_only,
}
import ./work { Piece }

// Each of these makes at most one change. A form that's refused is left by Esc.
const actions: List<Text> = [
  up,
  down,
  down.repeat(3),
  down.repeat(8),
  left,
  right,
  "+",
  "-",
  "w",
  "f",
  "d",
  ">",
  "u",
  "xy",
  "xn",
  "xl",
  "m\r",
  "m{down}\r",
  "e\r",
  "k\r",
  "p\r",
  "sa\r",
  "b\r",
  "g\r",
  "n\r",
  "n\r\r",
  "aJug\tLi\t10\t\t20\r",
  "k{clear_field}40\r",
  "k{clear_field}150\r",
]

// All that the technician can see of a plan.
fn seen(plan: Plan) -> Model { Model { ..Model.of(plan), reserved: Map() } }

test "no key loses a piece or changes the plan unsaved, and undo goes back one change" (seed: u64) {
  set_time_limit(120s)
  var rng = random.new(seed), past = List<Records>()
  var driver = Driver(drawn.plan(edit rng), (rng.between(40, 140), rng.between(12, 50)))
  for _ in 0..50 {
    keys = drawn.one_of(edit rng, actions)
    (before, row, revision) = (driver.app.plan.records, driver.app.row(), driver.app.revision)
    was_seen = seen(driver.app.plan)
    driver.press(keys)
    (after, is_changed) = (driver.app.plan.records, seen(driver.app.plan) != was_seen)
    if keys == "u" {
      expect (driver.app.notice.text == "Undone.") == is_changed
      earlier = past.pop() else before
      expect after
        == Records { ..earlier, last_piece: before.last_piece, last_firing: before.last_firing }
    } else {
      gone = before.pieces.keys().filter(id => not after.pieces.has(id))
      deleted: List<PieceId> = if keys == "xy" and row.piece_id() is some(id) { [id] } else { [] }

      expect gone == deleted
      if is_changed { past.push(before) }
      expect driver.app.past.size == past.size
    }

    // The revision is what tells main to save.
    expect (driver.app.revision > revision) == (after != before)
    if driver.app.notice.is_refusal { expect after == before }
    if driver.app.dialog is not none { driver.press(escape) }
  }
}

fn numbers(records: Records) -> Set<Text> {
  Set.of(
    records.pieces.map((id, _) => "piece {id}") + records.firings.map((id, _) => "firing {id}")
  )
}

test "whatever keys came before, what's added gets a number that nothing has had" (seed: u64) {
  set_time_limit(120s)
  var rng = random.new(seed), driver = Driver(drawn.plan(edit rng))
  var used = numbers(driver.app.plan.records)
  for _ in 0..60 {
    keys: Text = if rng.chance(0.25) { "u" } else { drawn.one_of(edit rng, actions) }
    before = numbers(driver.app.plan.records)
    driver.press(keys)
    added = numbers(driver.app.plan.records).difference(before)

    // Only undo brings back something that was deleted.
    if keys != "u" { expect added.intersection(used).keys() == [] }
    used.add_all(added)
    if driver.app.dialog is not none { driver.press(escape) }
  }
}

test "undo goes back 100 changes, and no further" {
  var driver = Driver(three_empty_firings([mug()]))
  for _ in 0..102 { driver.press("aJug\t\t10\t\t20\r") }
  expect driver.app.plan.records.pieces.size == 103
  driver.press("u".repeat(102))
  expect driver.app.plan.records.pieces.size == 3
}

const bowl = PieceId(2)

// The mug is alone on the bottom shelf.
fn bowl_over_mug() -> Plan {
  plan =
    in_first_bisque([mug(), Piece { ..mug(), name: "Bowl", width: 160, depth: 160, height: 70 }])
  changes.move_piece(plan, bowl, first_bisque, :new_top)
}

fn Driver.press_on(edit self, row: Row, keys: Str) {
  @app.selected = @app.rows.find(row) else panic("the row is shown")
  @press("")
  @press(keys)
  expect not @app.notice.is_refusal and @app.dialog is none
}

test "u brings a deleted mug back, after a fill or a move that changed nothing" {
  var driver = Driver(bowl_over_mug())
  driver.press_on(:loaded(PieceId(1), first_bisque, 0), "xy")
  if each(true, false) {
    driver.press_on(:firing(first_bisque), "f")
    expect driver.app.notice.text.starts_with("Added 0 pieces")
  } else {
    driver.press_on(:loaded(bowl, first_bisque, 0), each("+", "-", "m\r"))
  }

  expect numbers_in(driver.app.plan, first_bisque) == [[2]]
  driver.press("u")
  expect numbers_in(driver.app.plan, first_bisque) == [[1], [2]]
}

test "there's nothing to undo after a piece with a reserved spot is moved to where it is" {
  var driver = Driver(changes.put_piece(bowl_over_mug(), bowl, Piece { ..mug(), height: 70 }))
  driver.press_on(:loaded(bowl, first_bisque, 1), "+u")
  expect driver.app.notice.text == "There's nothing to undo."
}

test "there's nothing to undo after an unchanged form, in a plan that hasn't kept its last number" {
  var driver = Driver(no_firings(weekdays_only, [mug()]))
  driver.press_on(:waiting(PieceId(1), :bisque), each("e\ru", "k\ru"))
  expect driver.app.notice.text == "There's nothing to undo."
}
