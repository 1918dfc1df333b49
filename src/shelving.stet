// Proposes which pots share a shelf. `stack.build` decides whether a proposal fits.
part terms/shelving, proofs/shelving, proofs/stand_ins

import ./kiln { Kiln }
import ./rows { PieceId, Pot }
import ./stack { Misfit }

// A place in a firing: one of its shelves, counted from the bottom, or a new one.
pub type Slot = on(Size) | new_top | new_bottom

// The pots on each shelf, from the bottom up.
type Proposal = List<List<Pot>>

// Returns the groups with this pot moved to the slot, and without any shelf that's left empty.
pub fn placed(groups: [List<Pot>], pot: Pot, slot: Slot) -> List<List<Pot>> {
  claim if is_tidy(groups) { is_tidy(result) }
  claim every other: Pot {
    holds(result, other) == (other == pot or (other.id != pot.id and holds(groups, other)))
  }

  claim if is_tidy(groups) and not has_piece(groups, pot.id) {
    result == added_at(groups, pot, slot)
  }

  var moved = groups.map(pots => pots.filter(other => other.id != pot.id))
  prove if is_tidy(groups) { has_none_twice(moved) }
  prove if not has_piece(groups, pot.id) { moved == groups } by {
    prove every at, pots in groups { moved[at] == pots } by {
      filter_all(pots, other => other.id != pot.id)
    }
  }

  prove every pots in moved {
    every other in pots { other.id != pot.id }
  }

  match slot {
    :on(shelf) => moved[shelf].push(pot)
    :new_top => moved.push([pot])
    :new_bottom => moved.insert(0, [pot])
  }

  prove if is_tidy(groups) { has_none_twice(moved) }
  proof tidy_without_empty_shelves(moved)
  proof if is_tidy(groups) and not has_piece(groups, pot.id) {
    filter_all(moved, pots => not pots.is_empty())
  }

  moved.retain(pots => not pots.is_empty())
  moved
}

// Takes the reason that `placed` groups don't fit, and numbers its shelf as it was before the move.
// The move is refused, so a shelf that it would have emptied is still there.
pub fn renumbered(misfit: Misfit, groups: [List<Pot>], pot: Pot, slot: Slot) -> Misfit {
  if slot is :new_bottom { return misfit }
  emptied = groups.find_where(pots => pots.all(other => other.id == pot.id)) else return misfit
  match misfit {
    :crowded(shelf) if shelf >= emptied => :crowded(shelf + 1)
    :no_post(shelf) if shelf >= emptied => :no_post(shelf + 1)
    else => misfit
  }
}

// Returns the groups with `smaller` in the spot of piece `id`.
pub fn with_stand_in(
  kiln: Kiln,
  groups: [List<Pot>],
  id: PieceId,
  smaller: Pot,
) -> List<List<Pot>> {
  claim has_stand_in(groups, result, id, smaller)
  claim if stack.fits(kiln, groups) and can_replace(groups, id, smaller) {
    stack.fits(kiln, result)
  } by {
    stack.easier_shelves_fit(kiln, result, groups)
  }

  List.filled_by(
    groups.size,
    at => rows.with_stand_in(kiln, groups[at], at < groups.size - 1, id, smaller),
  )
}

pub fn find(groups: [List<Pot>], id: PieceId) -> Pot? {
  claim (result is not none) == has_piece(groups, id)
  claim if result is some(pot) { pot.id == id and holds(groups, pot) }

  for pots in groups {
    if pots.first_where(pot => pot.id == id) is some(found) { return found }
  }

  none
}

// Returns every slot of a firing that has this many shelves, from the top down.
pub fn slots(shelf_count: Size) -> List<Slot> {
  claim every slot: Slot {
    result.has(slot) == match slot {
      :on(shelf) => shelf < shelf_count
      :new_top => true
      :new_bottom => shelf_count > 0
    }
  }

  var all: List<Slot> = [:new_top]
  for shelf in reverse 0..shelf_count {
    invariant every slot: Slot {
      all.has(slot) == (slot is :new_top or (slot is :on(done) and shelf <= done < shelf_count))
    }

    all.push(:on(shelf))
  }

  if shelf_count > 0 { all.push(:new_bottom) }
  all
}

// Adds each pot of the queue that it can find room for. The pots in `kept` stay on their shelves.
//
// Each pot is accepted or passed over before any later one is looked at. Accepted pots are
// regrouped as more arrive, but never dropped. If there's room for a pot, and one that was passed
// over is no larger, that one gets the spot, and the newer pot tries again.
pub fn filled(kiln: Kiln, kept: [List<Pot>], queue: [Pot]) -> List<List<Pot>> {
  proved require is_tidy(kept), are_new_to(kept, queue)
  claim is_tidy(result)
  claim every pot: Pot {
    if has_pot(kept, pot) { has_pot(result, pot) }
  }

  claim every pot: Pot {
    if has_pot(result, pot) { has_pot(kept, pot) or queue.has(pot) }
  }

  claim if stack.fits(kiln, kept) { stack.fits(kiln, result) }
  claim keeps_priority(kiln, result, queue)
  claim skips_no_smaller(result, queue)

  var groups = copy kept, accepted = List<Pot>(), accepted_regrouped = List<Proposal>(), at = 0
  while at < queue.size {
    invariant every each in accepted { queue[..at].has(each) }
    invariant are_new_to(kept, accepted) and is_made_of(groups, kept, accepted)

    // The shelves are fair after each turn, and not just at the end.
    invariant keeps_priority(kiln, groups, queue[..at]) and accepts_the_smaller(accepted, queue)

    (older, pot) = (queue[..at], queue[at])
    proof loaded_are_the_accepted(groups, kept, accepted, queue)
    with_pot = accepted + [pot]
    regrouped = regroupings(kiln, kept, with_pot)
    chosen = lowest_with(kiln, pot, older, groups, regrouped, accepted_regrouped) else {
      at += 1
      continue
    }

    prove is_made_of(chosen, kept, with_pot)
    if stand_in_for(pot, older, accepted) is some(smaller) {
      groups = with_stand_in(kiln, chosen, pot.id, smaller)
      proof loaded_are_the_accepted(chosen, kept, with_pot, queue)
      proof a_stand_in_is_accepted(chosen, groups, kept, accepted, pot, smaller)
      proof a_stand_in_keeps_priority(kiln, chosen, groups, older, pot, smaller)
      proof the_oldest_stand_in_skips_none(accepted, queue, at, smaller)
      accepted.push(smaller)
      accepted_regrouped = regroupings(kiln, kept, accepted)
    } else {
      (groups, accepted, accepted_regrouped) = (chosen, with_pot, regrouped)
      at += 1
    }
  }

  proof loaded_are_the_accepted(groups, kept, accepted, queue)
  groups
}

// Returns the lowest fair way to add a pot to these groups. `regrouped` has other ways to group
// their pots along with it, and `others_regrouped` without it.
//
// Regrouping can open up room for an older pot that was passed over, so it has to be checked.
// Putting a pot in a slot moves no older pot, so it's fair.
fn lowest_with(
  kiln: Kiln,
  pot: Pot,
  older: [Pot],
  groups: [List<Pot>],
  regrouped: [Proposal],
  others_regrouped: [Proposal],
) -> Proposal? {
  proved require is_tidy(groups), are_new_to(groups, [pot]), keeps_priority(kiln, groups, older)
  proved require every proposal in regrouped { is_made_of(proposal, groups, [pot]) }
  proved require every others in others_regrouped { is_made_of(others, groups, []) }
  claim if result is some(chosen) {
    is_made_of(chosen, groups, [pot])
      and stack.fits(kiln, chosen)
      and keeps_priority(kiln, chosen, older + [pot])
  } else {
    keeps_priority(kiln, groups, older + [pot])
  }

  so_far = older + [pot]
  in_slots = placements(groups, pot)
  proof a_turn_keeps_priority(kiln, groups, older, pot)
  prove every proposal in in_slots + regrouped { is_made_of(proposal, groups, [pot]) }
  chosen = lowest(kiln, in_slots + regrouped, proposal => {
    in_slots.has(proposal) or is_fair(kiln, proposal, so_far)
  })

  if chosen is not none { return chosen }

  // Grouping the others by height, without this pot, may leave a gap that it fits in.
  prove every proposal in in_slots { not stack.fits(kiln, proposal) }
  prove every others in others_regrouped { not has_piece(others, pot.id) } by {
    loaded_are_the_accepted(others, groups, [], [pot])
  }

  in_gaps = others_regrouped.flat_map(others => placements(others, pot))
  prove every proposal in in_gaps { is_made_of(proposal, groups, [pot]) }
  lowest(kiln, in_gaps, proposal => is_fair(kiln, proposal, so_far))
}

// Returns the first of the older pots that was passed over, and is no larger than this one.
fn stand_in_for(pot: Pot, older: [Pot], accepted: [Pot]) -> Pot? {
  claim result == older.first_where(each => rows.is_no_larger(each, pot) and not accepted.has(each))

  loaded = Set.of(accepted)
  older.first_where(each => each.can_stand_in_for(pot) and not loaded.has(each))
}

// Returns whether each pot of the queue that's left out would still have no place, if the pots that
// come after it were taken out.
fn is_fair(kiln: Kiln, groups: [List<Pot>], queue: [Pot]) -> Bool {
  claim if result and is_tidy(groups) { keeps_priority(kiln, groups, queue) }

  loaded = Set.of(groups.flat_map(pots => pots.map(pot => pot.id)))
  prove every id: PieceId { loaded.has(id) == has_piece(groups, id) }

  // Starting with the newest ends most searches early, when many like pots are waiting.
  for at, pot in reverse queue {
    if not loaded.has(pot.id)
        and has_place_in_proposal(kiln, without(groups, queue[at + 1..]), pot) {
      return false
    }
  }

  true
}

fn without(groups: [List<Pot>], gone: [Pot]) -> List<List<Pot>> {
  claim result == without_pots(groups, gone)
  claim if is_tidy(groups) { is_tidy(result) }
  claim every id: PieceId {
    if has_piece(result, id) { has_piece(groups, id) }
  }

  ids = Set.of(gone.map(pot => pot.id))
  left = groups.map(pots => pots.filter(pot => not ids.has(pot.id)))
  prove every at, pots in groups {
    left[at] == pots.filter(pot => not gone.any(other => other.id == pot.id))
  } by {
    filter_same(pots, pot => not ids.has(pot.id), pot => not gone.any(other => other.id == pot.id))
  }

  prove left.filter(pots => not pots.is_empty())
    == taken_out(groups, id => gone.any(pot => pot.id == id))

  proof taking_out_adds_nothing(groups, gone)
  left.filter(pots => not pots.is_empty())
}

// Tests `has_place` by building each of the loads. That's slow, but it's proved to miss no place,
// which a fill's fairness rests on. For a plan's own load, call `stack.has_place_in_load`.
fn has_place_in_proposal(kiln: Kiln, groups: [List<Pot>], pot: Pot) -> Bool {
  claim if is_tidy(groups) and not has_piece(groups, pot.id) and has_place(kiln, groups, pot) {
    result
  }

  lowest(kiln, placements(groups, pot), _ => true) is not none
}

fn placements(groups: [List<Pot>], pot: Pot) -> List<Proposal> {
  claim every proposal in result {
    (if is_tidy(groups) { is_tidy(proposal) }) and every other: Pot {
      holds(proposal, other) == (other == pot or (other.id != pot.id and holds(groups, other)))
    }
  }

  claim if is_tidy(groups) and not has_piece(groups, pot.id) {
    result.has(groups + [[pot]])
      and result.has([[pot]] + groups)
      and (every at, pots in groups { result.has(groups.with_item_at(at, pots + [pot])) })
      and every proposal in result {
        any slot: Slot { proposal == added_at(groups, pot, slot) }
      }
  }

  claim if is_tidy(groups) and are_new_to(groups, [pot]) {
    every proposal in result { is_made_of(proposal, groups, [pot]) }
  }

  all = slots(groups.size)
  prove all.has(:new_top) and (groups.is_empty() or all.has(:new_bottom))
  prove every at, _ in groups { all.has(:on(at)) }
  all.map(slot => placed(groups, pot, slot))
}

// Returns the ways to put these pots on shelves of their own, above or below the kept ones.
fn regroupings(kiln: Kiln, kept: [List<Pot>], pots: [Pot]) -> List<Proposal> {
  proved require is_tidy(kept), are_new_to(kept, pots)
  claim every proposal in result { is_made_of(proposal, kept, pots) }

  var proposals = List<Proposal>()
  if by_height(kiln, pots, is_on_top: true) is some(above) {
    proof stacks_join(kept, above, pots)
    proposals.push(kept + above)
  }

  if not kept.is_empty() and by_height(kiln, pots, is_on_top: false) is some(below) {
    proposals.push(below + kept)
  }

  proposals
}

// Returns the proposal that takes the least height, of those that fit and are allowed. The first
// wins a tie.
fn lowest(kiln: Kiln, proposals: [Proposal], is_allowed: fn(Proposal) -> Bool) -> Proposal? {
  var best: Size? = none, limit = Int(kiln.height)
  for at, groups in proposals {
    invariant if best is some(found) {
      found < at and stack.fits(kiln, proposals[found]) and is_allowed(proposals[found])
    }

    invariant if best is none {
      limit == kiln.height
        and every tried in proposals[..at] { not (stack.fits(kiln, tried) and is_allowed(tried)) }
    }

    height = stack.height_needed(kiln, groups) else continue
    if height > limit { continue }
    _ = stack.build(kiln, groups) catch _ { continue }
    if is_allowed(groups) { (best, limit) = (at, height - 1) }
  }

  proposals[try best]
}

// Groups pots of a like height, with the tallest on the highest shelf. Returns none if one of them
// has no shelf that it can stand on.
fn by_height(kiln: Kiln, pots: [Pot], is_on_top: Bool) -> List<List<Pot>>? {
  claim if result is some(groups) and are_new_to([], pots) { is_made_of(groups, [], pots) }

  // A pot that's too wide to go between the posts needs the top shelf, however short it is.
  from_top = pots.sorted_by(pot => (rows.fits_between_posts(kiln, pot), -pot.height))
  var groups = List<List<Pot>>(), done = 0
  while done < from_top.size {
    invariant if are_new_to([], from_top) { is_made_of(groups, [], from_top[..done]) }

    count = shelf_capacity(kiln, from_top[done..], has_posts: done > 0 or not is_on_top)
    if count == 0 { return none }
    prove every shelf in groups {
      every pot in shelf { has_pot(groups, pot.unreserved()) }
    }

    groups.insert(0, copy from_top[done..done + count])
    done += count
  }

  groups
}

// Returns how many of the first pots fit on one shelf. Fewer pots always fit, so it can bisect.
fn shelf_capacity(kiln: Kiln, pots: [Pot], has_posts: Bool) -> Size {
  var fitting = 0, too_many = pots.size + 1
  while too_many - fitting > 1 {
    count = (fitting + too_many) / 2
    if rows.lay_out(kiln, pots[..count], has_posts) is none {
      too_many = count
    } else {
      fitting = count
    }
  }

  fitting
}
