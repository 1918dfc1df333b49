part of rows

proof fn rows_only_grow(kiln: Kiln, pots: [Pot], count: Int, width: Int) {
  require 0 <= count <= pots.size
  claim last_row(kiln, pots[..count], width).front <= last_row(kiln, pots, width).front
}

// What fits still does without some of its pots, in any order, and with or without its posts.
pub proof fn fewer_pots_fit(
  kiln: Kiln,
  fewer: [Pot],
  has_posts: Bool,
  all: [Pot],
  had_posts: Bool,
) {
  require fit(kiln, all, had_posts), had_posts or not has_posts
  require fewer.all_distinct(pot => pot.id), all.all_distinct(pot => pot.id)
  require every pot in fewer { all.has(pot) }
  claim fit(kiln, fewer, has_posts)

  packed = in_packing_order(kiln, all)
  packing_order_is_kept(kiln, fewer, all)
  fewer_pots_stay_ahead(kiln, packed, fewer, width_for(kiln, has_posts), width_for(kiln, had_posts))
}

spec fn is_packed_before(kiln: Kiln, a: Pot, b: Pot) -> Bool {
  packing_order(kiln, a) < packing_order(kiln, b)
}

proof fn packing_order_is_kept(kiln: Kiln, fewer: [Pot], all: [Pot]) {
  require fewer.all_distinct(pot => pot.id), all.all_distinct(pot => pot.id)
  require every pot in fewer { all.has(pot) }
  claim in_packing_order(kiln, fewer) == in_packing_order(kiln, all).filter(pot => fewer.has(pot))

  same_members_sorted(
    in_packing_order(kiln, fewer),
    in_packing_order(kiln, all).filter(pot => fewer.has(pot)),
    (a, b) => is_packed_before(kiln, a, b),
  )
}

// The rows of the fewer pots end no further forward. Either their last row has as much room left,
// or they have a whole row in hand for the next pot, which is no deeper than the last one.
proof fn fewer_pots_stay_ahead(kiln: Kiln, pots: [Pot], fewer: [Pot], wider: Int, width: Int) {
  require width <= wider
  require every at in 1..pots.size { turned(kiln, pots[at]).1 <= turned(kiln, pots[at - 1]).1 }

  spec row = last_row(kiln, pots, width)
  spec ahead = last_row(kiln, pots.filter(pot => fewer.has(pot)), wider)
  claim ahead.front <= row.front
  claim if pots.last() is some(pot) {
    deep = turned(kiln, pot).1 + kiln.gap
    0 <= row.taken
      and 0 <= row.back
      and row.back + deep <= row.front
      and (ahead == Row { taken: 0, back: 0, front: 0 } or ahead.back + deep <= ahead.front)
      and (ahead.taken <= row.taken or ahead.front + deep <= row.front)
  }

  if pots.size > 0 {
    fewer_pots_stay_ahead(kiln, pots[..pots.size - 1], fewer, wider, width)
  }
}
