// How a piece that's made smaller keeps its spots.
part of changes

// Returns whether this edit changes the piece, and leaves it no larger.
fn is_shrinking(records: Records, id: PieceId, piece: Piece) -> Bool {
  entry = records.pieces.get(id) else return false
  piece != entry.piece and Entry { piece }.pot(id).can_stand_in_for(entry.pot(id))
}

// The piece reserves its spots, even in a fired firing, since that may be reopened.
fn keep_spots(edit records: Records, was: Records, id: PieceId, piece: Piece) {
  spec is_shrunk = keep_the_rules(was)
    and is_shrinking(was, id, piece)
    and differ_by_piece(was, old records, id, piece)
  claim if is_shrunk { is_edited_in_place(was, records, id, piece) }
  claim if is_shrunk {
    keep_the_rules(records) == schedule.is_allowed(was, Entry { ..was.pieces[id], piece })
  }

  claim if is_shrunk and keep_the_rules(old records) { keep_the_rules(records) }

  // The piece's heats and dates are as right or as wrong before it reserves anything as after.
  proof if is_shrunk { edited_pieces_are_allowed(was, records, id, piece) }
  smaller = Entry { piece }.pot(id)
  (bisque, glaze) = (shelves_with(was, smaller, :bisque), shelves_with(was, smaller, :glaze))
  reserve_as(edit records.pieces, :bisque, bisque)
  reserve_as(edit records.pieces, :glaze, glaze)
  proof if is_shrunk {
    edited_pieces_are_allowed(was, records, id, piece)
    shrunk_loads_fit(was, records, id, piece, :bisque, bisque)
    shrunk_loads_fit(was, records, id, piece, :glaze, glaze)
    if schedule.is_allowed(was, Entry { ..was.pieces[id], piece }) {
      change_keeps_the_rules(was, records)
    }
  }
}

// Returns the shelves of a piece's firing, if it has one, with the piece made smaller in its spot.
fn shelves_with(records: Records, smaller: Pot, kind: Kind) -> List<List<Pot>> {
  claim if records.pieces.get(smaller.id) is some(entry)
      and rows.is_no_larger(smaller, entry.pot(smaller.id)) {
    are_shelves_with(records, smaller, kind, result)
  }

  booking = records.pieces[smaller.id].booking(kind) else return []
  shelving.with_stand_in(records.kiln, records.groups(booking.firing), smaller.id, smaller)
}

// Gives each of these pots' bookings its pot's reservation, and moves nothing.
fn reserve_as(edit pieces: Map<PieceId, Entry>, kind: Kind, groups: [List<Pot>]) {
  claim every id: PieceId { pieces.get(id)?.piece == (old pieces).get(id)?.piece }
  claim every each: Kind {
    are_reserved_as(old pieces, pieces, each, if each == kind { groups } else { [] })
  }

  for id, edit entry in pieces {
    if shelving.find(groups, id) is some(pot) { entry.reserve(kind, pot.reserved) }
  }
}
