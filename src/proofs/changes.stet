part of changes

// Each of these pots is now booked on its group's shelf, and the other pieces are as they were.
spec fn are_rebooked(
  was: Map<PieceId, Entry>,
  now: Map<PieceId, Entry>,
  kind: Kind,
  firing: FiringId,
  groups: [List<Pot>],
) -> Bool {
  every id: PieceId {
    if any pots in groups { pots.any(pot => pot.id == id) } {
      any shelf, pots in groups {
        any pot in pots {
          booking = Booking { firing, shelf, reserved: pot.reserved }
          pot.id == id and is_rebooked(was.get(id), now.get(id), kind, booking)
        }
      }
    } else {
      now.get(id) == was.get(id)
    }
  }
}

// The same for the pots of one shelf.
spec fn are_booked_on(
  was: Map<PieceId, Entry>,
  now: Map<PieceId, Entry>,
  kind: Kind,
  firing: FiringId,
  shelf: Size,
  pots: [Pot],
) -> Bool {
  every id: PieceId {
    if pots.any(pot => pot.id == id) {
      any pot in pots {
        booking = Booking { firing, shelf, reserved: pot.reserved }
        pot.id == id and is_rebooked(was.get(id), now.get(id), kind, booking)
      }
    } else {
      now.get(id) == was.get(id)
    }
  }
}

spec fn is_rebooked(was: Entry?, now: Entry?, kind: Kind, booking: Booking) -> Bool {
  was is some(entry) and now == with_booking(entry, kind, booking)
}

spec fn is_reshelved(was: Records, now: Records, firing: FiringId, groups: [List<Pot>]) -> Bool {
  kind = was.firings.get(firing)?.kind else return false
  identical(now, Records { ..was, pieces: now.pieces })
    and are_rebooked(was.pieces, now.pieces, kind, firing, groups)
}

proof fn reshelving_is_as_asked(was: Records, now: Records, firing: FiringId, groups: [List<Pot>]) {
  require keep_the_rules(was),
    is_arrangement(was, firing, groups),
    is_reshelved(was, now, firing, groups)
  claim now.is_shelved_as(firing, groups)

  prove every at, pots in groups {
    every pot in pots { now.shelf_of(firing, pot) == at }
  }
}

proof fn reshelving_is_accepted(was: Records, now: Records, firing: FiringId, groups: [List<Pot>]) {
  require keep_the_rules(was),
    is_reshelved(was, now, firing, groups),
    now.is_shelved_as(firing, groups)
  require can_load(was, firing, groups)
  claim keep_the_rules(now)

  fits_within(now, firing, groups)

  prove every id, entry in now.pieces { is_kept_or_moved(was, id, entry, firing) }

  prove every id, entry in now.pieces { schedule.is_allowed(now, entry) } by {
    moved_piece_is_allowed(was, now, id, entry, firing)
  }

  prove every other, _ in now.firings {
    if other != firing { gains_nothing(was, now, other) }
  } by {
    others_gain_nothing(was, now, firing, other)
  }

  change_keeps_the_rules(was, now)
}

spec fn is_kept_or_moved(was: Records, id: PieceId, entry: Entry, firing: FiringId) -> Bool {
  opaque

  kind = was.firings.get(firing)?.kind else return false
  before = was.pieces.get(id) else return false
  entry == before
    or (may_join(was, id, firing)
      and entry.booking(kind) is some(booking)
      and booking.firing == firing
      and entry == with_booking(before, kind, booking))
}

proof fn moved_piece_is_allowed(
  was: Records,
  now: Records,
  id: PieceId,
  entry: Entry,
  firing: FiringId,
) {
  require is_kept_or_moved(was, id, entry, firing), keep_the_rules(was)
  require identical(now.kiln, was.kiln), identical(now.firings, was.firings)
  claim schedule.is_allowed(now, entry)
}

proof fn others_gain_nothing(was: Records, now: Records, firing: FiringId, other: FiringId) {
  require every id, entry in now.pieces { is_kept_or_moved(was, id, entry, firing) }
  require keep_the_rules(was), other != firing
  claim gains_nothing(was, now, other)
}

proof fn own_shelves_can_be_loaded(records: Records, firing: FiringId, groups: [List<Pot>]) {
  require keep_the_rules(records), records.is_shelved_as(firing, groups)
  claim is_arrangement(records, firing, groups)
  claim every id: PieceId { not is_taken_away(records, firing, groups, id) }
  claim every pot: Pot {
    if shelving.holds(groups, pot) { may_join(records, pot.id, firing) }
  }
}

// These pieces are waiting for a firing like this one, and may go in it.
spec fn are_candidates(records: Records, firing: FiringId, pots: [Pot]) -> Bool {
  kind = records.firings.get(firing)?.kind else return false
  pots.all_distinct(pot => pot.id) and every pot in pots {
    records.pieces.get(pot.id) is some(entry)
      and pot == entry.pot(pot.id)
      and queue.is_waiting(entry, kind)
      and may_join(records, pot.id, firing)
  }
}

// No candidate is left out, and they're in the waiting list's order.
spec fn is_whole_queue(records: Records, firing: FiringId, pots: [Pot]) -> Bool {
  opaque

  (every id, entry in records.pieces {
    if is_waiting_for(records, id, firing) and may_join(records, id, firing) {
      pots.has(entry.pot(id))
    }
  })
    and every later in 0..pots.size {
      every earlier in 0..later { queue.is_ahead(records, pots[earlier].id, pots[later].id) }
    }
}

// Of the waiting pieces, the groups have none but these.
spec fn adds_only(records: Records, firing: FiringId, groups: [List<Pot>], pots: [Pot]) -> Bool {
  every group in groups {
    every pot in group {
      pots.has(pot.unreserved()) or not is_waiting_for(records, pot.id, firing)
    }
  }
}

proof fn no_smaller_piece_waits(
  was: Records,
  now: Records,
  firing: FiringId,
  pots: [Pot],
  groups: [List<Pot>],
) {
  require are_candidates(was, firing, pots), is_whole_queue(was, firing, pots)
  require shelving.skips_no_smaller(groups, pots), adds_only(was, firing, groups, pots)
  require now.is_shelved_as(firing, groups)
  claim leaves_no_smaller_waiting(was, now, firing)

  prove every id: PieceId { is_in(now, id, firing) == shelving.has_piece(groups, id) }
}

proof fn priority_is_fair(records: Records, firing: FiringId, pots: [Pot], groups: [List<Pot>]) {
  require are_candidates(records, firing, pots), is_whole_queue(records, firing, pots)
  require shelving.keeps_priority(records.kiln, groups, pots)
  require adds_only(records, firing, groups, pots)
  claim is_fair_fill(records, firing, groups)

  prove every at, pot in pots {
    shelving.without_pots(groups, pots[at + 1..]) == without_newer(records, firing, groups, pot.id)
  } by {
    the_later_pots_are_the_newer(records, firing, pots, groups, at)
  }
}

proof fn the_later_pots_are_the_newer(
  records: Records,
  firing: FiringId,
  pots: [Pot],
  groups: [List<Pot>],
  at: Int,
) {
  require 0 <= at < pots.size
  require are_candidates(records, firing, pots), is_whole_queue(records, firing, pots)
  require adds_only(records, firing, groups, pots)
  claim identical(
    shelving.without_pots(groups, pots[at + 1..]),
    without_newer(records, firing, groups, pots[at].id),
  )

  (id, later) = (pots[at].id, pots[at + 1..])
  shelving.taking_out_the_same(
    groups,
    other => later.any(pot => pot.id == other),
    other => is_waiting_for(records, other, firing) and queue.is_ahead(records, id, other),
  )
}

// If a fill left the firing empty, a piece that fits the empty kiln would have had room.
proof fn a_fair_fill_holds_work(was: Records, now: Records, firing: FiringId, groups: [List<Pot>]) {
  require now.is_shelved_as(firing, groups), is_fair_fill(was, firing, groups)
  claim every id: PieceId {
    if could_go_alone(was, id, firing) { holds_work(now, firing) }
  }

  if not groups.is_empty() { prove now.shelf_of(firing, groups[0][0]) is not none }
}
