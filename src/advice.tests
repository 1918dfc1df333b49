import ./changes
import ./samples { first_bisque, first_glaze, january, loaded_with, mug, plan_with }
import ./work { Piece }

fn is_first_late(plan: Plan, today: Int) -> Bool { is_late(plan, PieceId(1), january(today)) }

test "a piece is ready when its last firing is unloaded" {
  in_bisque = loaded_with([Piece { ..mug(), due: january(17) }])
  in_both = changes.fill(in_bisque, first_glaze)
  expect ready_on(in_bisque, in_bisque.records.pieces[PieceId(1)], january(8)) is none
  expect ready_on(in_both, in_both.records.pieces[PieceId(1)], january(8)) == january(17)
  expect not is_first_late(in_both, 13) and is_first_late(in_both, 30)
  bisqued = changes.set_fired(in_both, first_bisque, true, january(11))
  expect not is_first_late(bisqued, 17) and is_first_late(bisqued, 18)
  expect not is_first_late(changes.set_fired(bisqued, first_glaze, true, january(15)), 30)
  expect is_first_late(loaded_with([Piece { ..mug(), glaze: none, due: january(12) }]), 8)
}

test "a waiting piece is late as soon as there's no time for its firings" {
  waiting = plan_with([mug()])
  expect not is_first_late(waiting, 23) and is_first_late(waiting, 24)
  bisqued = changes.set_fired(changes.fill(waiting, first_bisque), first_bisque, true, january(11))
  expect not is_first_late(bisqued, 27) and is_first_late(bisqued, 28)
}
