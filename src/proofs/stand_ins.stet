// Why a fill stays fair when an older pot takes the spot that was found for a newer one. Neither
// adding a pot nor releasing reservations ever makes room for a pot that had none.
part of shelving

spec fn accepts_the_smaller(accepted: [Pot], queue: [Pot]) -> Bool {
  every later, pot in queue {
    every earlier in 0..later {
      if accepted.has(pot) and rows.is_no_larger(queue[earlier], pot) {
        accepted.has(queue[earlier])
      }
    }
  }
}

proof fn loaded_are_the_accepted(
  groups: [List<Pot>],
  kept: [List<Pot>],
  accepted: [Pot],
  queue: [Pot],
) {
  require is_made_of(groups, kept, accepted), are_new_to(kept, queue)
  require every pot in accepted { queue.has(pot) }
  claim every pot in queue { has_piece(groups, pot.id) == accepted.has(pot) }

  prove every pots in groups {
    every pot in pots { has_pot(groups, pot.unreserved()) }
  }
}

// Whatever is no larger than the stand-in is no larger than the newer pot, so it's already in.
proof fn the_oldest_stand_in_skips_none(accepted: [Pot], queue: [Pot], at: Int, smaller: Pot) {
  require 0 <= at < queue.size,
    queue.all_distinct(pot => pot.id),
    accepts_the_smaller(accepted, queue)
  require queue[..at].first_where(
    each => rows.is_no_larger(each, queue[at]) and not accepted.has(each)
  ) == smaller
  claim accepts_the_smaller(accepted + [smaller], queue)
}

proof fn a_stand_in_is_accepted(
  was: [List<Pot>],
  now: [List<Pot>],
  kept: [List<Pot>],
  accepted: [Pot],
  pot: Pot,
  smaller: Pot,
) {
  require is_made_of(was, kept, accepted + [pot]), are_new_to(kept, accepted + [pot])
  require has_stand_in(was, now, pot.id, smaller),
    not has_piece(was, smaller.id),
    smaller.reserved is none
  claim is_made_of(now, kept, accepted + [smaller])
}

proof fn a_stand_in_replaces_one(was: [List<Pot>], now: [List<Pot>], id: PieceId, smaller: Pot) {
  require is_tidy(was), has_stand_in(was, now, id, smaller), not has_piece(was, smaller.id)
  claim is_tidy(now)
  claim every pot: Pot {
    has_pot(now, pot)
      == ((pot.id != id and has_pot(was, pot))
        or (pot == smaller.unreserved() and has_piece(was, id)))
  }

  claim every other: PieceId {
    if other != id and has_piece(was, other) { has_piece(now, other) }
  }
}

// An older pot that's still left out had no room without the newer pot. It has none with the
// stand-in there instead.
proof fn a_stand_in_keeps_priority(
  kiln: Kiln,
  was: [List<Pot>],
  now: [List<Pot>],
  older: [Pot],
  pot: Pot,
  smaller: Pot,
) {
  require is_tidy(was), has_stand_in(was, now, pot.id, smaller), not has_piece(was, smaller.id)
  require keeps_priority(kiln, was, older + [pot]), has_piece(was, pot.id)
  require every each in older { each.id != pot.id and each.reserved is none }
  claim keeps_priority(kiln, now, older)

  a_stand_in_replaces_one(was, now, pot.id, smaller)
  prove every at, left in older {
    if not has_piece(now, left.id) {
      not has_place(kiln, without_pots(now, older[at + 1..]), left)
    }
  } by {
    a_stand_in_makes_no_room(kiln, was, now, older[at + 1..], pot, smaller, left)
  }
}

proof fn a_stand_in_makes_no_room(
  kiln: Kiln,
  was: [List<Pot>],
  now: [List<Pot>],
  gone: [Pot],
  pot: Pot,
  smaller: Pot,
  left: Pot,
) {
  require is_tidy(now), has_stand_in(was, now, pot.id, smaller), not has_piece(was, smaller.id)
  require not has_piece(now, left.id),
    left.id != pot.id,
    left.id != smaller.id,
    left.reserved is none
  claim if has_place(kiln, without_pots(now, gone), left) {
    has_place(kiln, without_pots(was, gone + [pot]), left)
  }

  if not has_place(kiln, without_pots(now, gone), left) { return }
  all = gone + [pot, smaller]
  prove has_place(kiln, without_pots(now, all), left) by {
    taking_out_adds_nothing(now, gone)
    fewer_pots_leave_room(kiln, without_pots(now, gone), [pot, smaller], left)
    taking_out_twice(now, gone, [pot, smaller])
  }

  taking_out_a_stand_in(was, now, all, pot, smaller)
  releasing_makes_no_room(kiln, without_pots(was, all), without_pots(now, all), left)
  prove without_pots(was, all) == without_pots(was, gone + [pot]) by {
    taking_out_the_same(
      was,
      id => all.any(each => each.id == id),
      id => (gone + [pot]).any(each => each.id == id),
    )
  }
}

spec fn staying(pots: [Pot], gone: [Pot]) -> [Pot] {
  pots.filter(pot => not gone.any(each => each.id == pot.id))
}

proof fn taking_out_by_shelf(groups: [List<Pot>], at: Int, gone: [Pot]) {
  require 0 <= at < groups.size

  spec below = without_pots(groups[..at], gone)
  spec above = without_pots(groups[at + 1..], gone)
  spec left = staying(groups[at], gone)
  claim without_pots(groups, gone)
    == if left.is_empty() { below + above } else { below + [left] + above }

  taking_out_in_parts(groups[..at], [groups[at]], gone)
  taking_out_in_parts(groups[..at] + [groups[at]], groups[at + 1..], gone)
}

proof fn taking_out_in_parts(below: [List<Pot>], above: [List<Pot>], gone: [Pot]) {
  claim without_pots(below + above, gone) == without_pots(below, gone) + without_pots(above, gone)
}

proof fn taking_out_twice(groups: [List<Pot>], first: [Pot], second: [Pot]) {
  claim without_pots(without_pots(groups, first), second) == without_pots(groups, first + second)

  if groups.is_empty() { return }
  (below, top) = (groups[..groups.size - 1], groups[groups.size - 1])
  taking_out_twice(below, first, second)
  prove groups == below + [top]
  staying_twice(top, first, second)
  prove without_pots(without_pots([top], first), second) == without_pots([top], first + second)
  taking_out_in_parts(below, [top], first)
  taking_out_in_parts(below, [top], first + second)
  taking_out_in_parts(without_pots(below, first), without_pots([top], first), second)
}

proof fn staying_twice(pots: [Pot], first: [Pot], second: [Pot]) {
  claim staying(staying(pots, first), second) == staying(pots, first + second)
}

proof fn what_stays_is_part(groups: [List<Pot>], gone: [Pot]) {
  require is_tidy(groups)
  claim stack.is_part_of(without_pots(groups, gone), groups)

  taking_out_adds_nothing(groups, gone)
}

proof fn what_stays_fits(kiln: Kiln, groups: [List<Pot>], gone: [Pot]) {
  require is_tidy(groups)
  claim if stack.fits(kiln, groups) { stack.fits(kiln, without_pots(groups, gone)) } by {
    what_stays_is_part(groups, gone)
    stack.part_of_a_load_fits(kiln, without_pots(groups, gone), groups)
  }
}

proof fn fewer_pots_leave_room(kiln: Kiln, groups: [List<Pot>], gone: [Pot], pot: Pot) {
  require is_tidy(groups), not has_piece(groups, pot.id), gone.all(each => each.id != pot.id)
  require has_place(kiln, groups, pot)
  claim has_place(kiln, without_pots(groups, gone), pot)

  fewer = without_pots(groups, gone)
  prove without_pots([[pot]], gone) == [[pot]]
  prove if stack.fits(kiln, groups + [[pot]]) { stack.fits(kiln, fewer + [[pot]]) } by {
    what_stays_fits(kiln, groups + [[pot]], gone)
    taking_out_in_parts(groups, [[pot]], gone)
  }

  prove if stack.fits(kiln, [[pot]] + groups) { stack.fits(kiln, [[pot]] + fewer) } by {
    what_stays_fits(kiln, [[pot]] + groups, gone)
  }

  prove every at, pots in groups {
    if stack.fits(kiln, groups.with_item_at(at, pots + [pot])) { has_place(kiln, fewer, pot) }
  } by {
    a_shelf_keeps_its_room(kiln, groups, at, gone, pot)
  }
}

// If the shelf is emptied, the pot has room on a new top or a new bottom.
proof fn a_shelf_keeps_its_room(kiln: Kiln, groups: [List<Pot>], at: Int, gone: [Pot], pot: Pot) {
  require is_tidy(groups), not has_piece(groups, pot.id), gone.all(each => each.id != pot.id)
  require 0 <= at < groups.size, stack.fits(kiln, groups.with_item_at(at, groups[at] + [pot]))
  claim has_place(kiln, without_pots(groups, gone), pot)

  (below, above) = (without_pots(groups[..at], gone), without_pots(groups[at + 1..], gone))
  left = staying(groups[at], gone)
  prove stack.fits(kiln, below + [left + [pot]] + above) by {
    added = groups.with_item_at(at, groups[at] + [pot])
    what_stays_fits(kiln, added, gone)
    taking_out_by_shelf(added, at, gone)
  }

  taking_out_by_shelf(groups, at, gone)
  room_between(kiln, below, left, above, pot)
}

proof fn room_between(kiln: Kiln, below: [List<Pot>], pots: [Pot], above: [List<Pot>], pot: Pot) {
  require stack.fits(kiln, below + [pots + [pot]] + above)
  claim has_place(kiln, if pots.is_empty() { below + above } else { below + [pots] + above }, pot)

  if pots.is_empty() and not above.is_empty() {
    stack.a_covered_shelf_fits_at_the_bottom(kiln, below, [pot], above)
  }
}

spec fn are_released(was: [List<Pot>], now: [List<Pot>]) -> Bool {
  now.size == was.size and every at, pots in was { rows.is_released(pots, now[at]) }
}

proof fn taking_out_a_stand_in(
  was: [List<Pot>],
  now: [List<Pot>],
  gone: [Pot],
  pot: Pot,
  smaller: Pot,
) {
  require has_stand_in(was, now, pot.id, smaller), gone.has(pot), gone.has(smaller)
  claim are_released(without_pots(was, gone), without_pots(now, gone))

  if was.is_empty() { return }
  top = was.size - 1
  taking_out_a_stand_in(was[..top], now[..top], gone, pot, smaller)
  the_rest_are_released(was[top], now[top], gone, pot, smaller)
  taking_out_by_shelf(was, top, gone)
  taking_out_by_shelf(now, top, gone)
}

proof fn the_rest_are_released(was: [Pot], now: [Pot], gone: [Pot], pot: Pot, smaller: Pot) {
  require rows.has_stand_in(was, now, pot.id, smaller), gone.has(pot), gone.has(smaller)
  claim rows.is_released(staying(was, gone), staying(now, gone))

  if every at, each in was { each.id == pot.id or now[at] == each } {
    the_same_stay(was, now, gone, each => each)
  } else {
    the_same_stay(was, now, gone, each => each.unreserved())
  }
}

proof fn the_same_stay(was: [Pot], now: [Pot], gone: [Pot], change: fn(Pot) -> Pot) {
  require now.size == was.size
  require every at, pot in was {
    is_gone = gone.any(each => each.id == pot.id)
    gone.any(each => each.id == now[at].id) == is_gone and (is_gone or now[at] == change(pot))
  }

  claim staying(now, gone) == staying(was, gone).map(change)

  if was.size > 0 {
    the_same_stay(was[..was.size - 1], now[..was.size - 1], gone, change)
  }
}

proof fn releasing_makes_no_room(kiln: Kiln, was: [List<Pot>], now: [List<Pot>], pot: Pot) {
  require are_released(was, now), pot.reserved is none, has_place(kiln, now, pot)
  claim has_place(kiln, was, pot)

  reservations_only_help(kiln, was + [[pot]], now + [[pot]])
  reservations_only_help(kiln, [[pot]] + was, [[pot]] + now)
  prove every at, pots in now {
    if stack.fits(kiln, now.with_item_at(at, pots + [pot])) {
      stack.fits(kiln, was.with_item_at(at, was[at] + [pot]))
    }
  } by {
    prove rows.is_released(was[at] + [pot], pots + [pot])
  }
}

proof fn reservations_only_help(kiln: Kiln, was: [List<Pot>], now: [List<Pot>]) {
  require are_released(was, now)
  claim if stack.fits(kiln, now) { stack.fits(kiln, was) } by {
    prove every at, pots in was { stack.is_no_harder(kiln, pots, now[at], at < was.size - 1) } by {
      rows.released_pots_fit_as_they_were(kiln, pots, now[at], at < was.size - 1)
    }

    stack.easier_shelves_fit(kiln, was, now)
  }
}
