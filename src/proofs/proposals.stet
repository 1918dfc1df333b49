// Why a proposed firing is never empty: the piece that proposed it could go in it alone.
part of proposals

// The only firings that are new are unfired, are on this day, and hold work.
pub spec fn adds_a_firing_on(was: Records, now: Records, date: Date) -> Bool {
  changes.only_adds(was, now) and every id, firing in now.firings {
    was.firings.has(id)
      or (not firing.is_fired and firing.date == date and changes.holds_work(now, id))
  }
}

// Each piece that's said to be ready is waiting, and its dates allow a firing on this day.
spec fn are_needs_on(records: Records, needs: [Need], date: Date) -> Bool {
  every need in needs {
    need.stage is :not_ready
      or (records.pieces.get(need.id) is some(entry)
        and queue.is_waiting(entry, need.kind)
        and schedule.is_in_time(records, entry, need.kind, date))
  }
}

spec fn can_go_on(records: Records, id: PieceId, kind: Kind, date: Date) -> Bool {
  opaque

  records.pieces.get(id) is some(entry)
    and queue.is_waiting(entry, kind)
    and schedule.is_in_time(records, entry, kind, date)
    and stack.fits(records.kiln, [[entry.pot(id)]])
}

spec fn can_propose(records: Records, piece: Voter, date: Date) -> Bool {
  can_go_on(records, piece.id, piece.kind, date)
    and records.pieces.get(piece.id) is some(entry)
    and work.suited_heat(entry.piece, piece.kind) == piece.heat
}

spec fn is_proposer(records: Records, id: PieceId, firing: Firing) -> Bool {
  can_go_on(records, id, firing.kind, firing.date)
    and records.pieces.get(id) is some(entry)
    and work.suits(firing, entry.piece)
}

spec fn has_a_proposer(records: Records, firing: Firing) -> Bool {
  not firing.is_fired and any id, _ in records.pieces { is_proposer(records, id, firing) }
}

proof fn the_proposer_could_go_alone(was: Records, now: Records, id: FiringId, firing: Firing) {
  require keep_the_rules(was), not was.firings.has(id), has_a_proposer(was, firing)
  require changes.differ_by_firing(was, now, id, firing)
  claim any piece, _ in now.pieces { changes.could_go_alone(now, piece, id) }

  prove every piece, entry in was.pieces {
    if is_proposer(was, piece, firing) { changes.could_go_alone(now, piece, id) }
  } by {
    prove schedule.is_allowed(was, entry)
    prove changes.may_join(now, piece, id)
  }
}
