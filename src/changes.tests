import ./samples {
  bisque_on, first_bisque, first_glaze, glaze_on, in_first_bisque, january, mug, numbers_in,
  second_bisque, three_empty_firings, with_firing_days,
}

const one = PieceId(1)
const two = PieceId(2)

fn mug_in_both_firings() -> Plan {
  move_piece(in_first_bisque([mug()]), one, first_glaze, :new_top)
}

test "pieces move among shelves and firings, and an empty shelf is taken out" {
  var plan = move_piece(in_first_bisque([mug(), mug(), mug()]), two, first_bisque, :new_bottom)
  expect numbers_in(plan, first_bisque) == [[2], [1, 3]]
  plan = swap_shelves(plan, first_bisque, 0, 1)
  expect numbers_in(plan, first_bisque) == [[1, 3], [2]]
  plan = move_piece(plan, two, second_bisque, :new_top)
  expect numbers_in(plan, first_bisque) == [[1, 3]] and numbers_in(plan, second_bisque) == [[2]]
}

test "no change puts a glaze firing too close to its bisque" {
  plan = mug_in_both_firings()
  expect move_piece(plan, one, second_bisque, :new_top) fails Refusal.piece(_, :no_time_to_glaze(7))
  expect put_firing(plan, first_bisque, bisque_on(12)) fails Refusal.piece(_, :no_time_to_glaze(1))
  expect set_kiln(plan, Kiln { ..Kiln.standard(), glazing_days: 3 }) fails Refusal.piece(
    _,
    :no_time_to_glaze(1),
  )
  expect move_piece(three_empty_firings([mug()]), one, first_glaze, :new_top) fails Refusal.piece(
    _, :no_bisque,
  )
}

test "a piece or the kiln can't be edited so that a load stops fitting" {
  plan = in_first_bisque([mug()])
  expect put_piece(plan, one, Piece { ..mug(), height: 651 }) fails Refusal.misfit(_, :too_high(1))
  expect set_kiln(plan, Kiln { ..Kiln.standard(), height: 109 }) fails Refusal.misfit(
    _,
    :too_high(1),
  )
  expect numbers_in(put_piece(plan, one, Piece { ..mug(), height: 650 }), first_bisque) == [[1]]
}

test "a piece that loses its bisque firing loses its glaze firing, and waits" {
  plan = mug_in_both_firings()
  expect take_out(plan, one, :bisque).records.pieces[one] == Entry { piece: mug() }
  expect delete_firing(plan, first_bisque).records.pieces[one] == Entry { piece: mug() }
  expect numbers_in(take_out(plan, one, :glaze), first_bisque) == [[1]]
}

test "a firing that's been fired stays as it was until it's reopened" {
  unfired = put_piece(in_first_bisque([mug()]), two, mug())
  expect set_fired(unfired, first_bisque, true, january(10)) fails Refusal.in_future(_)
  plan = set_fired(unfired, first_bisque, true, january(11))
  expect move_piece(plan, one, second_bisque, :new_top) fails Refusal.fired(_)
  expect move_piece(plan, two, first_bisque, :on(0)) fails Refusal.fired(_)
  expect take_out(plan, one, :bisque) fails Refusal.fired(_)
  expect put_firing(plan, first_bisque, bisque_on(10)) fails Refusal.fired(_)
  expect delete_firing(plan, first_bisque) fails Refusal.fired(_)
  expect set_fired(plan, first_bisque, false, january(11)).records == unfired.records
}

test "lowering the days to fire doesn't bring fired work out sooner" {
  slow = with_firing_days(Plan.empty(Kiln.standard()), 3)
  loaded = fill(put_firing(put_piece(slow, one, mug()), first_bisque, bisque_on(8)), first_bisque)
  plan = with_firing_days(set_fired(loaded, first_bisque, true, january(8)), 2)
  expect put_firing(plan, first_glaze, glaze_on(10)) fails Refusal.overlap(_, _)

  too_soon = put_firing(plan, first_glaze, glaze_on(12))
  expect joining_problem(too_soon, one, first_glaze) == :no_time_to_glaze(1)
  in_time = put_firing(plan, first_glaze, glaze_on(13))
  expect numbers_in(fill(in_time, first_glaze), first_glaze) == [[1]]
}

test "taking a piece out of a bisque that it isn't in leaves its fired glaze alone" {
  unfired = fill(three_empty_firings([Piece { ..mug(), bisqued_on: january(2) }]), first_glaze)
  plan = set_fired(unfired, first_glaze, true, january(15))
  expect take_out(plan, one, :bisque).records == plan.records
}

test "a deleted number isn't used again" {
  plan = delete_firing(delete_piece(three_empty_firings([mug(), mug()]), two), second_bisque)
  expect next_piece_id(plan) == PieceId(3) and next_firing_id(plan) == FiringId(4)
}

test "a deleted number isn't used again in a file that was written by hand, with no last numbers" {
  by_hand = Plan.of(Records {
    ..three_empty_firings([mug(), mug()]).records,
    last_piece: 0,
    last_firing: 0,
  })

  plan = delete_firing(delete_piece(by_hand, two), second_bisque)
  expect next_piece_id(plan) == PieceId(3) and next_firing_id(plan) == FiringId(4)
}

// Only one of these fits in the kiln.
fn urn(handed_in: Int, due: Int = 29) -> Piece {
  Piece {
    ..mug(),
    width: 400,
    depth: 400,
    height: 500,
    handed_in: january(handed_in),
    due: january(due),
  }
}

test "filling takes the longest wait first, and then the earlier due date" {
  expect numbers_in(
    fill(three_empty_firings([urn(6, due: 12), urn(4), urn(5)]), first_bisque),
    first_bisque,
  ) == [[2]]
  expect numbers_in(
    fill(three_empty_firings([urn(4), urn(4, due: 20)]), first_bisque),
    first_bisque,
  ) == [[2]]
}

test "filling passes over what doesn't suit the firing, or wouldn't be ready for it" {
  hot = Piece { ..mug(), bisque: work.Heat { low: 1100, high: 1200 } }
  unglazed = Piece { ..mug(), glaze: none }
  bisqued = Piece { ..mug(), bisqued_on: january(2) }
  var plan = fill(three_empty_firings([hot, mug(), unglazed, bisqued, urn(12)]), first_bisque)
  plan = fill(fill(plan, second_bisque), first_glaze)
  expect numbers_in(plan, first_bisque) == [[2, 3]] and numbers_in(plan, second_bisque) == [[5]]
  expect numbers_in(plan, first_glaze) == [[2, 4]]
  expect queue.waiting(plan.records, :bisque) == [one]
    and queue.waiting(plan.records, :glaze) == [PieceId(5)]
}
