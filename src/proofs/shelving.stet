part of shelving

// This is `is_tidy`, except that a shelf may be empty.
spec fn has_none_twice(groups: [List<Pot>]) -> Bool {
  (every pots in groups { pots.all_distinct(pot => pot.id) }) and every at in 0..groups.size {
    every below in 0..at { share_none(groups[below], groups[at]) }
  }
}

spec fn share_none(pots: [Pot], others: [Pot]) -> Bool {
  every pot in pots {
    every other in others { pot.id != other.id }
  }
}

proof fn tidy_without_empty_shelves(groups: [List<Pot>]) {
  claim if has_none_twice(groups) { is_tidy(groups.filter(pots => not pots.is_empty())) }
}

proof fn stacks_join(kept: [List<Pot>], new: [List<Pot>], pots: [Pot]) {
  require is_tidy(kept), are_new_to(kept, pots), is_made_of(new, [], pots)
  claim is_made_of(kept + new, kept, pots) and is_made_of(new + kept, kept, pots)

  prove every group in new {
    every pot in group { has_pot(new, pot.unreserved()) }
  }
}

spec fn added_at(groups: [List<Pot>], pot: Pot, slot: Slot) -> [List<Pot>] {
  match slot {
    :on(at) => if at < groups.size { groups.with_item_at(at, groups[at] + [pot]) } else { groups }
    :new_top => groups + [[pot]]
    :new_bottom => [[pot]] + groups
  }
}

// The newest pot may be put in any slot, or left out if it has no room. Neither moves an older pot.
proof fn a_turn_keeps_priority(kiln: Kiln, groups: [List<Pot>], older: [Pot], pot: Pot) {
  require is_tidy(groups), not has_piece(groups, pot.id), keeps_priority(kiln, groups, older)
  claim every slot: Slot {
    keeps_priority(kiln, added_at(groups, pot, slot), older + [pot])
      or added_at(groups, pot, slot) == groups
  }

  claim has_place(kiln, groups, pot) or keeps_priority(kiln, groups, older + [pot])

  queue = older + [pot]
  prove every at in 0..older.size {
    without_pots(groups, queue[at + 1..]) == without_pots(groups, older[at + 1..])
      and every slot: Slot {
        without_pots(added_at(groups, pot, slot), queue[at + 1..])
          == without_pots(groups, older[at + 1..])
      }
  } by {
    taking_out_undoes_adding(groups, older[at + 1..], pot)
  }

  taking_out_nothing(groups)
}

proof fn taking_out_nothing(groups: [List<Pot>]) {
  require every pots in groups { pots.size > 0 }
  claim without_pots(groups, []) == groups
}

proof fn taking_out_undoes_adding(groups: [List<Pot>], gone: [Pot], pot: Pot) {
  require not has_piece(groups, pot.id)
  claim without_pots(groups, gone + [pot]) == without_pots(groups, gone)
  claim every slot: Slot {
    without_pots(added_at(groups, pot, slot), gone + [pot]) == without_pots(groups, gone)
  }

  all = gone + [pot]
  taking_out_the_same(
    groups,
    id => all.any(each => each.id == id),
    id => gone.any(each => each.id == id),
  )
  prove every slot: Slot {
    without_pots(added_at(groups, pot, slot), all) == without_pots(groups, all)
  } by {
    a_pot_leaves_no_trace(groups, pot, slot, id => all.any(each => each.id == id))
  }
}

proof fn a_pot_leaves_no_trace(
  groups: [List<Pot>],
  pot: Pot,
  slot: Slot,
  is_gone: fn(PieceId) -> Bool,
) {
  require is_gone(pot.id)
  claim taken_out(added_at(groups, pot, slot), is_gone) == taken_out(groups, is_gone)

  cases slot
}

pub proof fn taking_out_the_same(
  groups: [List<Pot>],
  is_gone: fn(PieceId) -> Bool,
  is_also_gone: fn(PieceId) -> Bool,
) {
  require every pots in groups {
    every pot in pots { is_gone(pot.id) == is_also_gone(pot.id) }
  }

  claim taken_out(groups, is_gone) == taken_out(groups, is_also_gone)

  prove every pots in groups {
    pots.filter(pot => not is_gone(pot.id)) == pots.filter(pot => not is_also_gone(pot.id))
  } by {
    filter_same(pots, pot => not is_gone(pot.id), pot => not is_also_gone(pot.id))
  }
}

proof fn taking_out_adds_nothing(groups: [List<Pot>], gone: [Pot]) {
  claim if is_tidy(groups) { is_tidy(without_pots(groups, gone)) }
  claim every id: PieceId {
    if has_piece(without_pots(groups, gone), id) { has_piece(groups, id) }
  }

  left = groups.map(pots => pots.filter(pot => not gone.any(other => other.id == pot.id)))
  prove if is_tidy(groups) { has_none_twice(left) }
  tidy_without_empty_shelves(left)
}
