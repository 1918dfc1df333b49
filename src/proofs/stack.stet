part of stack

// `less` is what's left of `all` when some pots are taken out, along with any shelf that's emptied.
pub spec fn is_part_of(less: [List<Pot>], all: [List<Pot>]) -> Bool {
  (every pots in less { pots.size > 0 and pots.all_distinct(pot => pot.id) })
    and (every pots in all { pots.all_distinct(pot => pot.id) })
    and are_among_first(less, less.size, all, all.size)
    and every at, pots in less {
      every other_at, others in less {
        every was, was_with in all {
          every other_was, other_was_with in all {
            if share_a_pot(pots, was_with) and share_a_pot(others, other_was_with) {
              (at < other_at) == (was < other_was)
            }
          }
        }
      }
    }
}

spec fn share_a_pot(pots: [Pot], others: [Pot]) -> Bool {
  any pot in pots { others.has(pot) }
}

spec fn are_among_first(less: [List<Pot>], count: Int, all: [List<Pot>], all_count: Int) -> Bool {
  require 0 <= count <= less.size, 0 <= all_count <= all.size

  every at in 0..count {
    every pot in less[at] {
      any was in 0..all_count { all[was].has(pot) }
    }
  }
}

pub proof fn part_of_a_load_fits(kiln: Kiln, less: [List<Pot>], all: [List<Pot>]) {
  require fits(kiln, all), is_part_of(less, all)
  claim fits(kiln, less)

  first_shelves_fit(kiln, less, less.size, all, all.size)
}

proof fn first_shelves_fit(
  kiln: Kiln,
  less: [List<Pot>],
  count: Int,
  all: [List<Pot>],
  all_count: Int,
) {
  require can_stack(kiln, all), is_part_of(less, all)
  require 0 <= count <= less.size, 0 <= all_count <= all.size
  require are_among_first(less, count, all, all_count)
  require count == less.size or all_count < all.size
  decreases all_count
  claim every at in 0..count { can_stand(kiln, less[at], at < less.size - 1) }
  claim height_of_first(kiln, less, count) <= height_of_first(kiln, all, all_count)

  if count == 0 { return }
  if all[all_count - 1].has(less[count - 1][0]) {
    prove share_a_pot(less[count - 1], all[all_count - 1])
    fewer_pots_stand(
      kiln,
      less[count - 1],
      count < less.size,
      all[all_count - 1],
      all_count < all.size,
    )
    first_shelves_fit(kiln, less, count - 1, all, all_count - 1)
  } else {
    first_shelves_fit(kiln, less, count, all, all_count - 1)
  }
}

proof fn fewer_pots_stand(kiln: Kiln, fewer: [Pot], has_posts: Bool, all: [Pot], had_posts: Bool) {
  require can_stand(kiln, all, had_posts), had_posts or not has_posts
  require fewer.all_distinct(pot => pot.id), all.all_distinct(pot => pot.id)
  require every pot in fewer { all.has(pot) }
  claim can_stand(kiln, fewer, has_posts)
  claim (room_above(kiln, fewer, has_posts) else 0) <= (room_above(kiln, all, had_posts) else 0)

  rows.fewer_pots_fit(kiln, fewer, has_posts, all, had_posts)
}

// The pots fit wherever the others do, and are no taller.
pub spec fn is_no_harder(kiln: Kiln, pots: [Pot], others: [Pot], has_posts: Bool) -> Bool {
  (if rows.fit(kiln, others, has_posts) { rows.fit(kiln, pots, has_posts) }) and every pot in pots {
    any other in others { pot.height <= other.height }
  }
}

pub proof fn easier_shelves_fit(kiln: Kiln, easier: [List<Pot>], groups: [List<Pot>]) {
  require fits(kiln, groups), easier.size == groups.size
  require every at, pots in easier { is_no_harder(kiln, pots, groups[at], at < groups.size - 1) }
  claim fits(kiln, easier)

  first_easier_shelves_fit(kiln, easier, groups, groups.size)
}

proof fn first_easier_shelves_fit(
  kiln: Kiln,
  easier: [List<Pot>],
  groups: [List<Pot>],
  count: Int,
) {
  require can_stack(kiln, groups), easier.size == groups.size, 0 <= count <= groups.size
  require every at, pots in easier { is_no_harder(kiln, pots, groups[at], at < groups.size - 1) }
  claim every at in 0..count { can_stand(kiln, easier[at], at < groups.size - 1) }
  claim height_of_first(kiln, easier, count) <= height_of_first(kiln, groups, count)

  if count == 0 { return }
  prove highest_of(easier[count - 1]) <= highest_of(groups[count - 1])
  first_easier_shelves_fit(kiln, easier, groups, count - 1)
}

pub proof fn a_covered_shelf_fits_at_the_bottom(
  kiln: Kiln,
  below: [List<Pot>],
  pots: [Pot],
  above: [List<Pot>],
) {
  require fits(kiln, below + [pots] + above), above.size > 0
  claim fits(kiln, [pots] + (below + above))

  (between, top) = (above[..above.size - 1], above[above.size - 1])
  prove below + [pots] + above == (below + [pots] + between) + [top]
  prove [pots] + (below + above) == ([pots] + below + between) + [top]
  covered_shelves_add_up(kiln, below + [pots] + between, top)
  covered_shelves_add_up(kiln, [pots] + below + between, top)
}

spec fn height_of(kiln: Kiln, pots: [Pot], has_posts: Bool) -> Int {
  kiln.shelf_thickness + (room_above(kiln, pots, has_posts) else 0)
}

proof fn covered_shelves_add_up(kiln: Kiln, covered: [List<Pot>], top: [Pot]) {
  claim fits(kiln, covered + [top])
    == ((every pots in covered { can_stand(kiln, pots, true) })
      and can_stand(kiln, top, false)
      and covered.sum(pots => height_of(kiln, pots, true)) + height_of(kiln, top, false)
        <= kiln.height)

  all = covered + [top]
  first_shelves_add_up(kiln, all, covered.size)
  prove all[..covered.size] == covered and all[covered.size] == top
}

proof fn first_shelves_add_up(kiln: Kiln, groups: [List<Pot>], count: Int) {
  require 0 <= count < groups.size
  claim height_of_first(kiln, groups, count)
    == groups[..count].sum(pots => height_of(kiln, pots, true))

  if count > 0 { first_shelves_add_up(kiln, groups, count - 1) }
}
