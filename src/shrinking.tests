// Makes loaded pieces smaller, and checks that they keep their places.
import ./changes
import ./plan { Plan, Refusal }
import ./rows { PieceId }
import ./samples { first_bisque, first_glaze, january, mug, numbers_in, opened, plan_with }
import ./work { Piece }

const tight_shelf_plan: [u8] = embed "old_plans/tight_shelf.json"

fn crock(width: Int, depth: Int) -> Piece { Piece { ..mug(), width, depth, height: 600 } }

// #1 and #3 share the back row. If #3 were packed after #2, it would need a third row.
fn tight_shelf() -> Plan {
  changes.fill(plan_with([crock(220, 220), crock(520, 210), crock(220, 220)]), first_bisque)
}

fn resized(plan: Plan, number: Int, width: Int, depth: Int) -> Plan {
  id = PieceId(number)
  changes.put_piece(plan, id, Piece { ..plan.records.pieces[id].piece, width, depth })
}

test "a piece on a tight shelf can be made smaller, either way round, but not larger" {
  plan = each(tight_shelf(), opened(tight_shelf_plan))
  expect resized(plan, 3, 300, 300) fails Refusal.misfit(_, :crowded(0))
  (width, depth) = each((220, 200), (200, 220))
  expect numbers_in(resized(plan, 3, width, depth), first_bisque) == [[1, 2, 3]]
}

test "it keeps its place in both firings, and in a fired one that's then reopened" {
  var plan = changes.fill(tight_shelf(), first_glaze)
  plan = changes.set_fired(plan, first_bisque, true, january(11))
  plan = changes.set_fired(resized(plan, 3, 220, 200), first_bisque, false, january(11))
  expect numbers_in(plan, each(first_bisque, first_glaze)) == [[1, 2, 3]]
}
