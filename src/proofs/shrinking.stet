// Why a plan keeps the rules when a piece that's made smaller reserves its spots.
part of changes

// Each booking of this kind is on the same shelf, and has its pot's reservation if it has a pot.
spec fn are_reserved_as(
  was: Map<PieceId, Entry>,
  now: Map<PieceId, Entry>,
  kind: Kind,
  groups: [List<Pot>],
) -> Bool {
  every id: PieceId {
    (before, after) = (was.get(id)?.booking(kind), now.get(id)?.booking(kind))
    if before is not none and shelving.has_piece(groups, id) {
      is_same_shelf(before, after) and any pots in groups {
        any pot in pots { pot.id == id and after?.reserved == pot.reserved }
      }
    } else {
      after == before
    }
  }
}

spec fn are_shelves_with(records: Records, smaller: Pot, kind: Kind, groups: [List<Pot>]) -> Bool {
  opaque

  firing = records.pieces.get(smaller.id)?.booking(kind)?.firing else return groups.is_empty()
  records.groups(firing) returns _
    and shelving.has_stand_in(records.groups(firing), groups, smaller.id, smaller)
    and if fits_in_kiln(records, firing) { stack.fits(records.kiln, groups) }
}

proof fn shrunk_loads_fit(
  was: Records,
  now: Records,
  id: PieceId,
  piece: Piece,
  kind: Kind,
  groups: [List<Pot>],
) {
  require keep_the_rules(was), is_edited_in_place(was, now, id, piece), was.pieces.has(id)
  require are_shelves_with(was, Entry { piece }.pot(id), kind, groups)
  require are_reserved_as(was.pieces, now.pieces, kind, groups)
  claim every number, firing in was.firings {
    if firing.kind == kind and not firing.is_fired {
      gains_nothing(was, now, number) or fits_in_kiln(now, number)
    }
  }

  own = was.pieces[id].booking(kind)?.firing
  prove every _, entry in was.pieces { schedule.is_suited(was, entry) }
  prove every number, firing in was.firings {
    if firing.kind == kind and number != own { gains_nothing(was, now, number) }
  }

  if own is some(firing)
      and not is_marked_fired(was, firing)
      and was.groups(firing) returns before {
    prove every at, pots in groups {
      every place, pot in pots {
        pot.id == before[at][place].id
          and now.shelf_of(firing, pot) == was.shelf_of(firing, before[at][place])
      }
    } by {
      shrunk_shelf_is_booked(was, now, id, piece, kind, firing, before, groups, at)
    }

    prove every other, entry in now.pieces {
      was.pieces.get(other)?.shelf_in(firing) == entry.shelf_in(firing)
    }

    same_places_are_booked(was, now, firing, before, groups)
    fits_within(now, firing, groups)
  }
}

proof fn same_places_are_booked(
  was: Records,
  now: Records,
  firing: FiringId,
  before: [List<Pot>],
  groups: [List<Pot>],
) {
  require was.is_shelved_as(firing, before), groups.size == before.size
  require every id, entry in now.pieces {
    was.pieces.get(id)?.shelf_in(firing) == entry.shelf_in(firing)
  }

  require every at, pots in groups {
    pots.size == before[at].size and every place, pot in pots {
      pot.id == before[at][place].id
        and now.shelf_of(firing, pot) == was.shelf_of(firing, before[at][place])
    }
  }

  claim plan.is_booked_within(now, firing, groups)
}

proof fn shrunk_shelf_is_booked(
  was: Records,
  now: Records,
  id: PieceId,
  piece: Piece,
  kind: Kind,
  firing: FiringId,
  before: [List<Pot>],
  groups: [List<Pot>],
  at: Int,
) {
  require keep_the_rules(was),
    is_edited_in_place(was, now, id, piece),
    was.firings.get(firing)?.kind == kind
  require was.is_shelved_as(firing, before),
    shelving.has_stand_in(before, groups, id, Entry { piece }.pot(id))
  require are_reserved_as(was.pieces, now.pieces, kind, groups), 0 <= at < groups.size
  claim every place, pot in groups[at] {
    pot.id == before[at][place].id
      and now.shelf_of(firing, pot) == was.shelf_of(firing, before[at][place])
  }

  prove every level, pots in groups {
    pots.size == before[level].size
      and every place, pot in pots { pot.id == before[level][place].id }
  }

  prove shelving.is_tidy(groups)
  prove every place, pot in groups[at] {
    now.shelf_of(firing, pot) == was.shelf_of(firing, before[at][place])
  } by {
    prove schedule.is_suited(was, was.pieces[pot.id])
  }
}

proof fn edited_pieces_are_allowed(was: Records, now: Records, id: PieceId, piece: Piece) {
  require keep_the_rules(was), is_edited_in_place(was, now, id, piece), was.pieces.has(id)
  claim schedule.is_allowed(was, Entry { ..was.pieces[id], piece })
    == every _, entry in now.pieces { schedule.is_allowed(now, entry) }

  prove every other, entry in now.pieces {
    was.pieces.get(other) is some(before)
      and schedule.is_allowed(now, entry)
        == schedule.is_allowed(was, if other == id { Entry { ..before, piece } } else { before })
  }
}
