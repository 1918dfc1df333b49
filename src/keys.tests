import random
import ./drawn
import ./driver { Driver, clear_field, down, escape, left, right, up }
import ./records { Records }
import ./samples { mug, plan_with }
import ./rows

// Each of these makes at most one change. A form that's refused is left by Esc.
const actions: List<Text> = [
  up,
  down,
  down.repeat(3),
  down.repeat(8),
  left,
  right,
  "+",
  "-",
  "w",
  "f",
  "d",
  ">",
  "u",
  "xy",
  "xn",
  "xl",
  "m\r",
  "m{down}\r",
  "p\r",
  "sa\r",
  "b\r",
  "g\r",
  "n\r",
  "n\r\r",
  "aJug\tLi\t10\t\t20\r",
  "k{clear_field}40\r",
  "k{clear_field}150\r",
]

test "no key loses a piece or changes the plan unsaved, and undo goes back one change" (seed: u64) {
  set_time_limit(120s)
  var rng = random.new(seed), past = List<Records>()
  var driver = Driver(drawn.plan(edit rng), (rng.between(40, 140), rng.between(12, 50)))
  for _ in 0..50 {
    keys = drawn.one_of(edit rng, actions)
    (before, row, revision) = (driver.app.plan.records, driver.app.row(), driver.app.revision)
    driver.press(keys)
    after = driver.app.plan.records
    if keys == "u" {
      earlier = past.pop() else before
      expect after
        == Records { ..earlier, last_piece: before.last_piece, last_firing: before.last_firing }
    } else {
      gone = before.pieces.keys().filter(id => not after.pieces.has(id))
      deleted: List<rows.PieceId> = if keys == "xy" and row.piece_id() is some(id) {
        [id]
      } else {
        []
      }

      expect gone == deleted
      if after != before { past.push(before) }
    }

    // The revision is what tells main to save.
    expect (driver.app.revision > revision) == (after != before)
    if driver.app.notice.is_refusal { expect after == before }
    if driver.app.dialog is not none { driver.press(escape) }
  }
}

fn numbers(records: Records) -> Set<Text> {
  Set.of(
    records.pieces.map((id, _) => "piece {id}") + records.firings.map((id, _) => "firing {id}")
  )
}

test "whatever keys came before, what's added gets a number that nothing has had" (seed: u64) {
  set_time_limit(120s)
  var rng = random.new(seed), driver = Driver(drawn.plan(edit rng))
  var used = numbers(driver.app.plan.records)
  for _ in 0..60 {
    keys: Text = if rng.chance(0.25) { "u" } else { drawn.one_of(edit rng, actions) }
    before = numbers(driver.app.plan.records)
    driver.press(keys)
    added = numbers(driver.app.plan.records).difference(before)

    // Only undo brings back something that was deleted.
    if keys != "u" { expect added.intersection(used).keys() == [] }
    used.add_all(added)
    if driver.app.dialog is not none { driver.press(escape) }
  }
}

test "undo goes back 100 changes, and no further" {
  var driver = Driver(plan_with([mug()]))
  for _ in 0..102 { driver.press("aJug\t\t10\t\t20\r") }
  expect driver.app.plan.records.pieces.size == 103
  driver.press("u".repeat(102))
  expect driver.app.plan.records.pieces.size == 3
}
