// The terms that the claims in shelving.stet are written in.
part of shelving

pub spec fn holds(groups: [List<Pot>], pot: Pot) -> Bool {
  any pots in groups { pots.has(pot) }
}

// The groups hold this pot, with or without a reservation.
pub spec fn has_pot(groups: [List<Pot>], pot: Pot) -> Bool {
  any pots in groups { pots.any(each => each.unreserved() == pot) }
}

// No shelf is empty, and no piece is there twice.
pub spec fn is_tidy(groups: [List<Pot>]) -> Bool {
  every at, pots in groups {
    pots.size > 0 and pots.all_distinct(pot => pot.id) and every below in 0..at {
      every pot in pots {
        every other in groups[below] { pot.id != other.id }
      }
    }
  }
}

// The pots are all different pieces, and none is on these shelves or has a reservation.
pub spec fn are_new_to(groups: [List<Pot>], pots: [Pot]) -> Bool {
  pots.all_distinct(pot => pot.id) and every pot in pots {
    pot.reserved is none and every others in groups {
      every other in others { other.id != pot.id }
    }
  }
}

// The groups hold the kept pots and the added ones, each once, and no others.
pub spec fn is_made_of(groups: [List<Pot>], kept: [List<Pot>], added: [Pot]) -> Bool {
  is_tidy(groups) and every pot: Pot {
    has_pot(groups, pot) == (has_pot(kept, pot) or added.has(pot))
  }
}

pub spec fn has_piece(groups: [List<Pot>], id: PieceId) -> Bool {
  any pots in groups { pots.any(pot => pot.id == id) }
}

pub spec fn can_replace(groups: [List<Pot>], id: PieceId, smaller: Pot) -> Bool {
  every pots in groups {
    pots.all(pot => pot.id != id or rows.is_no_larger(smaller, pot))
  }
}

// Piece `id` is replaced, and every other pot is where it was.
pub spec fn has_stand_in(was: [List<Pot>], now: [List<Pot>], id: PieceId, smaller: Pot) -> Bool {
  now.size == was.size and every at, pots in was { rows.has_stand_in(pots, now[at], id, smaller) }
}

// The pot fits on one of these shelves, on a new top shelf or on a new bottom one. This is the rule
// in NOTES.md. Code tests it by `stack.has_place_in_load`, or within a fill by
// `has_place_in_proposal`.
pub spec fn has_place(kiln: Kiln, groups: [List<Pot>], pot: Pot) -> Bool {
  opaque

  stack.fits(kiln, groups + [[pot]])
    or stack.fits(kiln, [[pot]] + groups)
    or any at, pots in groups { stack.fits(kiln, groups.with_item_at(at, pots + [pot])) }
}

// A shelf that's emptied is taken out too.
pub spec fn taken_out(groups: [List<Pot>], is_gone: fn(PieceId) -> Bool) -> [List<Pot>] {
  groups.map(pots => pots.filter(pot => not is_gone(pot.id))).filter(pots => not pots.is_empty())
}

// A pot of the queue that's left out would have no place, even without the ones that come after it.
pub spec fn keeps_priority(kiln: Kiln, groups: [List<Pot>], queue: [Pot]) -> Bool {
  every at, pot in queue {
    has_piece(groups, pot.id) or not has_place(kiln, without_pots(groups, queue[at + 1..]), pot)
  }
}

// If a pot of the queue is in, so is each one before it that's no larger.
pub spec fn skips_no_smaller(groups: [List<Pot>], queue: [Pot]) -> Bool {
  every later, pot in queue {
    every earlier in 0..later {
      if has_piece(groups, pot.id) and rows.is_no_larger(queue[earlier], pot) {
        has_piece(groups, queue[earlier].id)
      }
    }
  }
}

pub spec fn without_pots(groups: [List<Pot>], gone: [Pot]) -> [List<Pot>] {
  opaque

  taken_out(groups, id => gone.any(pot => pot.id == id))
}
