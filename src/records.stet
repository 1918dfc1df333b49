// What the technician has entered and decided. Records may break the rules, and a Plan may not.
import json { Json }
import ./kiln { Kiln }
import ./rows { PieceId, Pot }
import ./work { Firing, Kind, Piece }

pub type FiringId = distinct Int where 1 <= it <= 1_000_000_000

// `shelf` only orders a firing's shelves from the bottom up, so there may be gaps.
pub data Booking { firing: FiringId, shelf: Size }

// A piece holds its own bookings, so it can't be on two shelves, or in two firings of one kind.
pub data Entry { piece: Piece, bisque: Booking? = none, glaze: Booking? = none }

pub data Records {
  kiln: Kiln,
  pieces: Map<PieceId, Entry> = Map(),
  firings: Map<FiringId, Firing> = Map(),
  // A deleted number isn't given out again, since it may be on a sheet that was printed.
  last_piece: Size = 0,
  last_firing: Size = 0,
}

pub Records is Json { is_saved = true }

pub fn Entry.booking(self, kind: Kind) -> Booking? {
  match kind {
    :bisque => @bisque
    :glaze => @glaze
  }
}

pub fn Entry.book(edit self, kind: Kind, booking: Booking?) {
  match kind {
    :bisque => @bisque = booking
    :glaze => @glaze = booking
  }
}

pub fn Records.firing_for(self, entry: Entry, kind: Kind) -> Firing? {
  @firings.get((try entry.booking(kind)).firing)
}

// Returns which shelf of this firing the piece is on, or none if it isn't in that firing.
pub fn Entry.shelf_in(self, firing: FiringId) -> Size? {
  claim (result is not none) == (@bisque?.firing == firing or @glaze?.firing == firing)

  if @bisque is some(booking) and booking.firing == firing { return booking.shelf }
  if @glaze is some(booking) and booking.firing == firing { return booking.shelf }
  none
}

pub fn Entry.pot(self, id: PieceId) -> Pot {
  claim result.id == id and result.height == @piece.height
  claim result.width == @piece.width and result.depth == @piece.depth

  Pot { id, width: @piece.width, depth: @piece.depth, height: @piece.height }
}

// Returns the pots on each of a firing's shelves, from the bottom up. No shelf is empty.
pub fn Records.groups(self, firing: FiringId) -> List<List<Pot>> {
  claim every id, entry in @pieces {
    if entry.shelf_in(firing) is not none {
      any group in result { group.has(entry.pot(id)) }
    }
  }

  claim every group in result {
    every pot in group { @is_booked(firing, pot) }
  }

  var booked = List<(Size, Pot)>(), levels = List<Size>()
  for id, entry in @pieces {
    invariant every each in booked { levels.has(each.0) and @is_booked(firing, each.1) }
    invariant every done_id, done in @pieces {
      if not _rest.has(done_id) and done.shelf_in(firing) is some(shelf) {
        booked.has((shelf, done.pot(done_id)))
      }
    }

    shelf = entry.shelf_in(firing) else continue
    booked.push((shelf, entry.pot(id)))
    levels.push_unique(shelf)
  }

  by_level(booked, levels.sorted())
}

fn by_level(booked: [(Size, Pot)], levels: [Size]) -> List<List<Pot>> {
  claim every each in booked {
    if levels.has(each.0) {
      any group in result { group.has(each.1) }
    }
  }

  claim every group in result {
    every pot in group {
      any each in booked { each.1 == pot }
    }
  }

  levels.map(level => booked.filter(each => each.0 == level).map(each => each.1))
}

pub spec fn Records.is_booked(self, firing: FiringId, pot: Pot) -> Bool {
  @pieces.get(pot.id) is some(entry)
    and entry.shelf_in(firing) is not none
    and pot == entry.pot(pot.id)
}

pub fn Records.firings_by_date(self) -> List<FiringId> {
  @firings.keys().sorted_by(id => @firings[id].date)
}
