// The terms that the claims in changes.stet are written in.
part of changes

spec fn keeps_pieces(was: Records, now: Records, subject: PieceId?) -> Bool {
  every id: PieceId {
    id == subject or now.pieces.get(id)?.piece == was.pieces.get(id)?.piece
  }
}

// The piece is still in each firing that it was in.
spec fn stays_booked(was: Records, now: Records, id: PieceId) -> Bool {
  before = was.pieces.get(id) else return true
  after = now.pieces.get(id) else return false
  (before.bisque is none or after.bisque?.firing == before.bisque?.firing)
    and (before.glaze is none or after.glaze?.firing == before.glaze?.firing)
}

// Every piece is as it was and still in its firings, and every firing and the kiln are as they
// were.
pub spec fn only_adds(was: Records, now: Records) -> Bool {
  identical(now.kiln, was.kiln)
    and keeps_pieces(was, now, none)
    and (every id: PieceId { stays_booked(was, now, id) })
    and every id, firing in was.firings { now.firings.get(id) == firing }
}

pub spec fn holds_work(records: Records, firing: FiringId) -> Bool {
  any _, entry in records.pieces { entry.shelf_in(firing) is not none }
}

// The piece is waiting for this firing, may enter it, and fits the empty kiln.
pub spec fn could_go_alone(records: Records, id: PieceId, firing: FiringId) -> Bool {
  is_waiting_for(records, id, firing)
    and may_join(records, id, firing)
    and records.pieces.get(id) is some(entry)
    and stack.fits(records.kiln, [[entry.pot(id)]])
}

// The groups have this piece, which is in another firing of the same kind.
spec fn is_taken_away(
  records: Records,
  firing: FiringId,
  groups: [List<Pot>],
  id: PieceId,
) -> Bool {
  kind = records.firings.get(firing)?.kind else return false
  from = records.pieces.get(id)?.booking(kind) else return false
  from.firing != firing and shelving.has_piece(groups, id)
}

// A fired firing keeps its heat and date, and no piece enters it, leaves it or changes shelf.
spec fn keeps_fired_loads(was: Records, now: Records) -> Bool {
  every id, firing in was.firings {
    if firing.is_fired {
      now.firings.get(id) is some(kept)
        and (kept.kind, kept.temperature, kept.date)
          == (firing.kind, firing.temperature, firing.date)
        and every piece, entry in now.pieces {
          entry.shelf_in(id) == was.pieces.get(piece)?.shelf_in(id)
        }
    }
  }
}

// A firing that stays marked as fired came out on the same day.
spec fn keeps_unloading_days(was: Records, now: Records) -> Bool {
  every id, firing in was.firings {
    if firing.is_fired and now.firings.get(id) is some(kept) and kept.is_fired {
      kept.unloading_day(now.kiln) == firing.unloading_day(was.kiln)
    }
  }
}

// What's added or deleted is remembered, so that its number isn't given out again.
spec fn frees_no_number(was: Records, now: Records) -> Bool {
  was.last_piece <= now.last_piece
    and was.last_firing <= now.last_firing
    and (every id, _ in now.pieces { was.pieces.has(id) or Int(id) <= now.last_piece })
    and (every id, _ in now.firings { was.firings.has(id) or Int(id) <= now.last_firing })
    and (every id, _ in was.pieces { now.pieces.has(id) or Int(id) <= now.last_piece })
    and every id, _ in was.firings { now.firings.has(id) or Int(id) <= now.last_firing }
}

spec fn differ_by_piece(was: Records, now: Records, id: PieceId, piece: Piece) -> Bool {
  entry = Entry { piece, bisque: was.pieces.get(id)?.bisque, glaze: was.pieces.get(id)?.glaze }
  identical(now.kiln, was.kiln) and identical(now.firings, was.firings) and every other: PieceId {
    now.pieces.get(other) == if other == id { entry } else { was.pieces.get(other) }
  }
}

// The same, except that reservations may change. Every piece is on the shelves that it was on.
spec fn is_edited_in_place(was: Records, now: Records, id: PieceId, piece: Piece) -> Bool {
  identical(now.kiln, was.kiln) and identical(now.firings, was.firings) and every other: PieceId {
    (before, after) = (was.pieces.get(other), now.pieces.get(other))
    after?.piece == (if other == id { piece } else { before?.piece })
      and is_same_shelf(before?.bisque, after?.bisque)
      and is_same_shelf(before?.glaze, after?.glaze)
  }
}

spec fn is_same_shelf(a: Booking?, b: Booking?) -> Bool {
  a?.firing == b?.firing and a?.shelf == b?.shelf
}

pub spec fn differ_by_firing(was: Records, now: Records, id: FiringId, firing: Firing) -> Bool {
  identical(now.kiln, was.kiln) and identical(now.pieces, was.pieces) and every other: FiringId {
    now.firings.get(other) == if other == id { firing } else { was.firings.get(other) }
  }
}

// A piece that's left waiting has no place on these shelves, even if the newer pieces that the fill
// added are taken out.
spec fn is_fair_fill(was: Records, firing: FiringId, groups: [List<Pot>]) -> Bool {
  opaque

  every id, entry in was.pieces {
    if is_waiting_for(was, id, firing)
        and may_join(was, id, firing)
        and not shelving.has_piece(groups, id) {
      not shelving.has_place(was.kiln, without_newer(was, firing, groups, id), entry.pot(id))
    }
  }
}

// No piece that's left waiting, and may enter, is no larger than a newer one that the fill added.
spec fn leaves_no_smaller_waiting(was: Records, now: Records, firing: FiringId) -> Bool {
  opaque

  every older, left in was.pieces {
    every newer, added in was.pieces {
      if is_waiting_for(was, older, firing)
          and may_join(was, older, firing)
          and is_waiting_for(was, newer, firing)
          and queue.is_ahead(was, older, newer)
          and rows.is_no_larger(left.pot(older), added.pot(newer))
          and is_in(now, newer, firing) {
        is_in(now, older, firing)
      }
    }
  }
}

spec fn is_in(records: Records, id: PieceId, firing: FiringId) -> Bool {
  records.pieces.get(id)?.shelf_in(firing) is not none
}

spec fn without_newer(
  was: Records,
  firing: FiringId,
  groups: [List<Pot>],
  id: PieceId,
) -> [List<Pot>] {
  opaque

  shelving.taken_out(
    groups,
    other => is_waiting_for(was, other, firing) and queue.is_ahead(was, id, other),
  )
}

spec fn is_waiting_for(records: Records, id: PieceId, firing: FiringId) -> Bool {
  kind = records.firings.get(firing)?.kind else return false
  records.pieces.get(id) is some(entry) and queue.is_waiting(entry, kind)
}

// The groups hold only the plan's pieces, each once, and include all that's in the firing.
spec fn is_arrangement(records: Records, firing: FiringId, groups: [List<Pot>]) -> Bool {
  shelving.is_tidy(groups)
    and (every pot: Pot {
      if shelving.holds(groups, pot) { records.pieces.get(pot.id)?.pot(pot.id) == pot.unreserved() }
    })
    and every id, entry in records.pieces {
      if entry.shelf_in(firing) is not none { shelving.has_piece(groups, id) }
    }
}

spec fn can_load(records: Records, firing: FiringId, groups: [List<Pot>]) -> Bool {
  stack.fits(records.kiln, groups) and every pot: Pot {
    if shelving.holds(groups, pot) { may_join(records, pot.id, firing) }
  }
}

// The firing's heat and date are right for the piece.
pub spec fn may_join(records: Records, id: PieceId, firing: FiringId) -> Bool {
  opaque

  kind = records.firings.get(firing)?.kind else return false
  entry = records.pieces.get(id) else return false
  schedule.is_allowed(records, with_booking(entry, kind, Booking { firing, shelf: 0 }))
}

spec fn is_marked_fired(records: Records, firing: FiringId) -> Bool {
  records.firings.get(firing)?.is_fired == true
}

spec fn is_deleted_from(records: Records, first: FiringId, id: FiringId) -> Bool {
  from = records.firings.get(first)?.date else return false
  id == first
    or (records.firings.get(id) is some(firing) and not firing.is_fired and firing.date > from)
}

spec fn can_all_leave_for(records: Records, firing: FiringId, groups: [List<Pot>]) -> Bool {
  every pots in groups {
    every pot in pots { can_leave_for(records, pot.id, firing) }
  }
}

// The piece wouldn't have to leave a fired firing to go in this one.
spec fn can_leave_for(records: Records, id: PieceId, firing: FiringId) -> Bool {
  kind = records.firings.get(firing)?.kind else return false
  entry = records.pieces.get(id) else return false
  if entry.booking(kind) is some(from) { not is_marked_fired(records, from.firing) }
}

spec fn with_booking(entry: Entry, kind: Kind, booking: Booking) -> Entry {
  match kind {
    :bisque => Entry { ..entry, bisque: booking }
    :glaze => Entry { ..entry, glaze: booking }
  }
}
