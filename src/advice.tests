import ./changes
import ./rows { Pot }
import ./samples { first_bisque, first_glaze, january, loaded_with, mug, plan_with }
import ./work { Piece }

// Returns the number and the cost of each tall piece, on a shelf of pieces with these heights.
fn costs(heights: [Int], is_top: Bool = false) -> List<(Int, Int)> {
  var pots = List<Pot>()
  for at, height in heights {
    pots.push(Pot { id: PieceId(at + 1), width: 50, depth: 50, height })
  }

  groups: List<List<Pot>> = if is_top { [pots] } else { [pots, [pots[0]]] }
  shelves = stack.build(Kiln.standard(), groups)
  tall_pieces(Kiln.standard(), shelves[0]).map((id, cost) => (Int(id), Int(cost)))
}

test "a tall piece costs the difference between its posts and the others'" {
  expect costs([30, 50, 280, 40]) == [(3, 225)]
  expect costs([30, 280], is_top: true) == [(2, 250)]
  expect costs([30, 30, 280, 180, 30]) == [(3, 250), (4, 150)]
}

test "a piece isn't tall alone, among its like, or for the sake of a few centimeters" {
  expect costs([280]) == [] and costs([200, 280, 240, 30]) == []
  expect costs([30, 30, 60]) == [] and costs([30, 30, 61]) == [(3, 50)]
}

fn is_first_late(plan: Plan, today: Int) -> Bool { is_late(plan, PieceId(1), january(today)) }

test "a piece is ready when its last firing is unloaded" {
  in_bisque = loaded_with([Piece { ..mug(), due: january(17) }])
  in_both = changes.fill(in_bisque, first_glaze)
  expect ready_on(in_bisque, in_bisque.records.pieces[PieceId(1)], january(8)) is none
  expect ready_on(in_both, in_both.records.pieces[PieceId(1)], january(8)) == january(17)
  expect not is_first_late(in_both, 13) and is_first_late(in_both, 30)
  bisqued = changes.set_fired(in_both, first_bisque, true, january(11))
  expect not is_first_late(bisqued, 17) and is_first_late(bisqued, 18)
  expect not is_first_late(changes.set_fired(bisqued, first_glaze, true, january(15)), 30)
  expect is_first_late(loaded_with([Piece { ..mug(), glaze: none, due: january(12) }]), 8)
}

test "a waiting piece is late as soon as there's no time for its firings" {
  waiting = plan_with([mug()])
  expect not is_first_late(waiting, 23) and is_first_late(waiting, 24)
  bisqued = changes.set_fired(changes.fill(waiting, first_bisque), first_bisque, true, january(11))
  expect not is_first_late(bisqued, 27) and is_first_late(bisqued, 28)
}
