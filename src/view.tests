import ./changes
import ./driver { Driver, down, left, right }
import ./samples { first_bisque, january, loaded_with, mug, plan_with }
import ./work { Piece }

fn vase() -> Piece { Piece { ..mug(), name: "Vase", student: "Ben", height: 280 } }

test "the outline shows firings, shelves and pieces, and points out a tall one" {
  screen = Driver(loaded_with([mug(), vase(), mug()])).screen()
  expect screen.contains("▾ Firing 1: Bisque 1000°C, Mon 11 Jan ▲1 31/68")
  expect screen.contains("▾ Shelf 1, on top 3 pieces")
  expect screen.contains("#2 Vase, Ben ▲ wastes 20 28 cm") and screen.contains("#1 Mug, Ana 8 cm")
  expect screen.contains("Waiting for bisque 0 pieces")
    and screen.contains("Waiting for glaze 3 pieces")
}

test "a waiting piece shows its wait, and whether it's late or can never fit" {
  huge = Piece { ..vase(), height: 660, handed_in: january(1), due: january(9) }
  screen = Driver(plan_with([mug(), huge])).screen()
  (_, after_vase) = screen.cut_text("#2 Vase, Ben too big late 7 days")
  expect after_vase is some(rest) and rest.contains("#1 Mug, Ana 4 days")
}

test "Left folds a row or goes to its parent, and Right unfolds" {
  var driver = Driver(loaded_with([mug()]))
  driver.press(down + down + left)
  expect driver.selection().contains("▾ Shelf 1")
  driver.press(left + left + left)
  expect driver.selection().contains("▸ Firing 1") and not driver.screen().contains("Shelf 1,")
  driver.press(right)
  expect driver.screen().contains("▸ Shelf 1")
}

test "a firing that's over starts folded" {
  var driver = Driver(changes.set_fired(loaded_with([mug()]), first_bisque, true, january(11)))
  expect driver.selection() == "▸ Firing 1: Bisque 1000°C, Mon 11 Jan fired"
  driver.press(right + down + down)
  expect driver.selection() == "#1 Mug, Ana 8 cm"
}
