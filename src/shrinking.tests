// Makes loaded pieces smaller, and checks that they keep their places.
import random
import ./changes
import ./destinations
import ./drawn
import ./model { Model }
import ./plan { Plan, Refusal }
import ./rows { PieceId }
import ./samples {
  first_bisque, first_glaze, january, mug, numbers_in, opened, three_empty_firings,
}
import ./storage
import ./work { Piece }

const tight_shelf_plan: [u8] = embed "old_plans/tight_shelf.json"

fn crock(width: Int, depth: Int) -> Piece { Piece { ..mug(), width, depth, height: 600 } }

// #1 and #3 share the back row. If #3 were packed after #2, it would need a third row.
fn tight_shelf() -> Plan {
  changes.fill(
    three_empty_firings([crock(220, 220), crock(520, 210), crock(220, 220)]),
    first_bisque,
  )
}

fn resized(plan: Plan, number: Int, width: Int, depth: Int) -> Plan {
  id = PieceId(number)
  changes.put_piece(plan, id, Piece { ..plan.records.pieces[id].piece, width, depth })
}

test "a piece on a tight shelf can be made smaller, either way round, but not larger" {
  plan = each(tight_shelf(), opened(tight_shelf_plan))
  expect resized(plan, 3, 300, 300) fails Refusal.misfit(_, :crowded(0))
  (width, depth) = each((220, 200), (200, 220))
  expect numbers_in(resized(plan, 3, width, depth), first_bisque) == [[1, 2, 3]]
}

test "a piece that's made smaller stays in both firings, and in a fired one that's then reopened" {
  var plan = changes.fill(tight_shelf(), first_glaze)
  plan = changes.set_fired(plan, first_bisque, true, january(11))
  plan = changes.set_fired(resized(plan, 3, 220, 200), first_bisque, false, january(11))
  expect numbers_in(plan, each(first_bisque, first_glaze)) == [[1, 2, 3]]
}

test "the room that a smaller piece gives up is free for others, which can then be made smaller too" {
  var plan = three_empty_firings([crock(500, 450), crock(520, 210), crock(220, 220)])
  plan = changes.fill(resized(changes.fill(plan, first_bisque), 1, 220, 220), first_bisque)
  expect numbers_in(resized(plan, 3, 220, 200), first_bisque) == [[1, 2, 3]]
}

test "a shrunk piece isn't offered its own shelf, and an unaltered one is no change" {
  plan = resized(tight_shelf(), 3, 220, 200)
  expect destinations.list(plan, PieceId(3), :bisque, january(8)).all(place => place.slot != :on(0))
  expect resized(plan, 1, 220, 220).records == plan.records
}

test "any run of edits that make pieces smaller moves none, and is saved" (seed: u64) {
  set_time_limit(120s)
  var rng = random.new(seed), plan = drawn.plan(edit rng)
  shelves = Model.of(plan).shelves
  loaded = shelves.values().join([]).flat_map(shelf => shelf.keys())
  for _ in 0..30 {
    id = rng.choice(loaded) else break
    plan = changes.put_piece(plan, id, drawn.smaller(edit rng, plan.records.pieces[id].piece))
    expect Model.of(plan).shelves == shelves and Model.of(plan).keeps_the_rules()
  }

  expect opened(storage.encode(plan)).loads == plan.loads
}
