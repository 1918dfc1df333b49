part of rows

proof fn rows_only_grow(kiln: Kiln, all: [Plot], count: Int, width: Int) {
  require 0 <= count <= all.size
  claim last_row(kiln, all[..count], width).front <= last_row(kiln, all, width).front
}

spec fn as_packed(kiln: Kiln, pots: [Pot], sizing: Sizing) -> [Pot] {
  pots.sorted_by(pot => packing_order(kiln, pot, sizing))
}

proof fn pots_are_in_their_plots_order(kiln: Kiln, pots: [Pot], sizing: Sizing) {
  require pots.size <= Size.max_items()

  spec packed = plots(kiln, as_packed(kiln, pots, sizing), sizing)
  claim packed == in_packing_order(plots(kiln, pots, sizing))

  permutation_map(as_packed(kiln, pots, sizing), pots, pot => plot_for(kiln, pot, sizing))
  permutation_sorted(
    packed,
    in_packing_order(plots(kiln, pots, sizing)),
    (a, b) => (a.deep, a.across) > (b.deep, b.across),
  )
}

// What fits still does without some of its pots, in any order, and with or without its posts.
pub proof fn fewer_pots_fit(
  kiln: Kiln,
  fewer: [Pot],
  has_posts: Bool,
  all: [Pot],
  had_posts: Bool,
) {
  require fit(kiln, all, had_posts), had_posts or not has_posts
  require fewer.all_distinct(pot => pot.id), all.all_distinct(pot => pot.id)
  require every pot in fewer { all.has(pot) }
  claim fit(kiln, fewer, has_posts)

  pigeonhole(fewer, pot => pot, all)
  fewer_plots_fit(kiln, fewer, has_posts, all, had_posts, :actual)
  fewer_plots_fit(kiln, fewer, has_posts, all, had_posts, :reserved)
}

proof fn fewer_plots_fit(
  kiln: Kiln,
  fewer: [Pot],
  has_posts: Bool,
  all: [Pot],
  had_posts: Bool,
  sizing: Sizing,
) {
  require fewer.size <= all.size <= Size.max_items(), had_posts or not has_posts
  require fewer.all_distinct(pot => pot.id), all.all_distinct(pot => pot.id)
  require every pot in fewer { all.has(pot) }
  claim if plots_fit(kiln, plots(kiln, all, sizing), had_posts) {
    plots_fit(kiln, plots(kiln, fewer, sizing), has_posts)
  }

  prove every plot in plots(kiln, fewer, sizing) { plots(kiln, all, sizing).has(plot) }

  (wider, width) = (width_for(kiln, has_posts), width_for(kiln, had_posts))
  prove last_row(kiln, in_packing_order(plots(kiln, fewer, sizing)), wider).front
      <= last_row(kiln, in_packing_order(plots(kiln, all, sizing)), width).front by {
    fewer_pots_stay_ahead(kiln, as_packed(kiln, all, sizing), fewer, sizing, wider, width)
    packing_order_is_kept(kiln, fewer, all, sizing)
    pots_are_in_their_plots_order(kiln, all, sizing)
  }
}

spec fn is_packed_before(kiln: Kiln, a: Pot, b: Pot, sizing: Sizing) -> Bool {
  packing_order(kiln, a, sizing) < packing_order(kiln, b, sizing)
}

proof fn packing_order_is_kept(kiln: Kiln, fewer: [Pot], all: [Pot], sizing: Sizing) {
  require fewer.all_distinct(pot => pot.id), all.all_distinct(pot => pot.id)
  require every pot in fewer { all.has(pot) }
  claim as_packed(kiln, fewer, sizing) == as_packed(kiln, all, sizing).filter(pot => fewer.has(pot))

  same_members_sorted(
    as_packed(kiln, fewer, sizing),
    as_packed(kiln, all, sizing).filter(pot => fewer.has(pot)),
    (a, b) => is_packed_before(kiln, a, b, sizing),
  )
}

// The rows of the fewer pots end no further forward. Either their last row has as much room left,
// or they have a whole row in hand for the next pot, which is no deeper than the last one.
proof fn fewer_pots_stay_ahead(
  kiln: Kiln,
  pots: [Pot],
  fewer: [Pot],
  sizing: Sizing,
  wider: Int,
  width: Int,
) {
  require width <= wider
  require every at in 1..pots.size {
    plot_for(kiln, pots[at], sizing).deep <= plot_for(kiln, pots[at - 1], sizing).deep
  }

  spec row = last_row(kiln, plots(kiln, pots, sizing), width)
  spec ahead = last_row(kiln, plots(kiln, pots.filter(pot => fewer.has(pot)), sizing), wider)
  claim ahead.front <= row.front
  claim if pots.last() is some(pot) {
    deep = plot_for(kiln, pot, sizing).deep + kiln.gap
    0 <= row.taken
      and 0 <= row.back
      and row.back + deep <= row.front
      and (ahead == Row { taken: 0, back: 0, front: 0 } or ahead.back + deep <= ahead.front)
      and (ahead.taken <= row.taken or ahead.front + deep <= row.front)
  }

  if pots.size > 0 {
    fewer_pots_stay_ahead(kiln, pots[..pots.size - 1], fewer, sizing, wider, width)
  }
}

// Packed by its reservations, the shelf has the very plots that it had.
proof fn stand_in_keeps_the_plots(kiln: Kiln, pots: [Pot], id: PieceId, smaller: Pot) {
  require pots.all(pot => pot.id != id or is_no_larger(smaller, pot))
  claim plots(kiln, pots.map(pot => pot.unreserved().replaced(id, smaller)), :reserved)
    == plots(kiln, pots, :actual)
  claim plots(kiln, pots.map(pot => pot.replaced(id, smaller)), :reserved)
    == plots(kiln, pots, :reserved)
}

pub spec fn is_released(was: [Pot], now: [Pot]) -> Bool {
  now == was or now == was.map(pot => pot.unreserved())
}

pub proof fn released_pots_fit_as_they_were(kiln: Kiln, was: [Pot], now: [Pot], has_posts: Bool) {
  require is_released(was, now)
  claim if fit(kiln, now, has_posts) { fit(kiln, was, has_posts) }

  prove now == was or every sizing: Sizing { plots(kiln, now, sizing) == plots(kiln, was, :actual) }
}
